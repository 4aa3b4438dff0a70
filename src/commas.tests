test "the commas have the sizes of their ratios" {
  pythagorean = 1200.0 * (531441.0 / 524288.0).log2()
  syntonic = 1200.0 * (81.0 / 80.0).log2()
  expect (Commas { pythagorean: parts_per_comma }.cents() - pythagorean).abs() < 1e-11
  expect (Commas { syntonic: parts_per_comma }.cents() - syntonic).abs() < 1e-11
}

test "an amount is written in lowest terms" {
  expect Commas {}.fractions_text() == "0"
  expect Commas { syntonic: -240 }.fractions_text() == "-2/7 S"
  expect Commas { pythagorean: -840, syntonic: 2310 }.fractions_text() == "+11/4 S -1 P"
}

test "an amount too small to show still has its sign" {
  // Eleven Pythagorean commas are a hair short of twelve syntonic ones.
  hair = Commas { pythagorean: 11, syntonic: -12 }
  expect hair.width() == :narrow and hair.cents_text() == "-0.00"
  expect hair.negated().width() == :wide and hair.negated().cents_text() == "+0.00"
  expect Commas {}.width() == :pure and Commas {}.cents_text() == "0.00"
}
