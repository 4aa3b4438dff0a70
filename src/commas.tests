import big { Integer }

test "the commas have the sizes of their ratios" {
  pythagorean = 1200.0 * (531441.0 / 524288.0).log2()
  syntonic = 1200.0 * (81.0 / 80.0).log2()
  expect (Commas { pythagorean: parts_per_comma }.cents() - pythagorean).abs() < 1e-11
  expect (Commas { syntonic: parts_per_comma }.cents() - syntonic).abs() < 1e-11
}

test "an amount is written in lowest terms" {
  expect Commas {}.fractions_text() == "0"
  expect Commas { syntonic: -240 }.fractions_text() == "-2/7 S"
  expect Commas { pythagorean: -840, syntonic: 2310 }.fractions_text() == "+11/4 S -1 P"
}

test "any amount is read back from its fractions" (pythagorean: i32, syntonic: i32) {
  amount = Commas { pythagorean, syntonic }
  expect read_fractions(amount.fractions_text()) == amount
}

test "what isn't a whole number of parts of a comma isn't read" {
  expect read_fractions(each("", "-1/9 P", "1/0 P", "1/-4 S", "-1/4", "0.5 P", "+1 P +1 P")) is none
  expect read_fractions("+9223372036854775807 S") is none
}

test "an amount too small to show still has its sign" {
  // Eleven Pythagorean commas are a hair short of twelve syntonic ones.
  hair = Commas { pythagorean: 11, syntonic: -12 }
  expect hair.width() == :narrow and hair.cents_text() == "-0.00"
  expect hair.negated().width() == :wide and hair.negated().cents_text() == "+0.00"
  expect Commas {}.width() == :pure and Commas {}.cents_text() == "0.00"
}

// Multiplies out (531441/524288)^pythagorean × (81/80)^syntonic, and compares it with 1.
fn width_by_whole_numbers(amount: Commas) -> Width {
  var above = Integer.from_int(1), below = Integer.from_int(1)
  for (top, bottom, count) in [(531441, 524288, amount.pythagorean), (81, 80, amount.syntonic)] {
    above = above.mul(Integer.from_int(if count > 0 { top } else { bottom }).pow(count.abs()))
    below = below.mul(Integer.from_int(if count > 0 { bottom } else { top }).pow(count.abs()))
  }

  order = above.compare(below)
  if order > 0 { :wide } else if order < 0 { :narrow } else { :pure }
}

test "wide means a larger ratio, even where the two commas all but cancel" {
  // Each of these comes closer to cancelling than any smaller amount does.
  (pythagorean, syntonic) =
    each((0, 0), (1, -1), (11, -12), (1398, -1525), (7001, -7637), (22401, -24436))
  for nudge in -1..=1 {
    amount = Commas { pythagorean, syntonic: syntonic + nudge }
    expect amount.width() == width_by_whole_numbers(amount)
    expect amount.negated().width() == width_by_whole_numbers(amount.negated())
  }
}
