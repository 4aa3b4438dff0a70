fn fifths_in_cents(temperament: Temperament) -> List<Text> {
  Note.all.map(root => temperament.fifth(root).cents_text())
}

// Eleven fifths of one size, with another on G♯.
fn regular(fifth: Str, wolf: Str) -> List<Text> {
  Note.all.map(root => Text(if root == :g_sharp { wolf } else { fifth }))
}

test "the starting points have their textbook fifths" {
  expect fifths_in_cents(Temperament.new(:pure)) == regular("0.00", "-23.46")
  expect fifths_in_cents(Temperament.new(:equal)) == regular("-1.96", "-1.96")
  expect fifths_in_cents(Temperament.new(:meantone)) == regular("-5.38", "+35.68")
}

fn fifths_in_commas(preset: Preset) -> Text {
  Temperament.new(preset).fifths().map(fifth => fifth.fractions_text()).join(", ")
}

test fifths_in_commas {
  :werckmeister => "-1/4 P, -1/4 P, -1/4 P, 0, 0, -1/4 P, 0, 0, 0, 0, 0, 0"
  :kirnberger   => "-1/4 S, -1/4 S, -1/4 S, -1/4 S, 0, 0, +1 S -1 P, 0, 0, 0, 0, 0"
  :vallotti     => "-1/6 P, -1/6 P, -1/6 P, -1/6 P, -1/6 P, 0, 0, 0, 0, 0, 0, -1/6 P"
  :young        => "-1/6 P, -1/6 P, -1/6 P, -1/6 P, -1/6 P, -1/6 P, 0, 0, 0, 0, 0, 0"
}

test "the well temperaments leave nothing over" {
  temperament = Temperament.new(each(:werckmeister, :kirnberger, :vallotti, :young))
  expect temperament.leftover() == Commas {} and temperament.absorber == :g_sharp
}

test "the leftover is a comma, nothing, or meantone's diesis" {
  expect Temperament.new(:pure).leftover().cents_text() == "-23.46"
  expect Temperament.new(:equal).leftover() == Commas {}
  expect Temperament.new(:meantone).leftover().cents_text() == "+41.06"
}

test "six fifths of a sixth of a comma leave nothing over, as in Vallotti's temperament" {
  var temperament = Temperament.new(:pure)
  for root in [Note.f, :c, :g, :d, :a, :e] {
    temperament.set_fifth(root, Commas { pythagorean: -140 })
  }

  expect temperament.leftover() == Commas {} and temperament.fifth(:g_sharp) == Commas {}
}

test "moving meantone's wolf leaves an ordinary fifth behind" {
  var temperament = Temperament.new(:meantone)
  temperament.set_absorber(:c_sharp)
  expect temperament.fifth(:c_sharp).cents_text() == "+35.68"
  expect temperament.fifth(:g_sharp).cents_text() == "-5.38"
}

fn thirds_in_cents(temperament: Temperament) -> Text {
  Note.all.map(root => temperament.third(root).cents_text()).join(" ")
}

test "the starting points have their textbook thirds" {
  expect thirds_in_cents(Temperament.new(:pure))
    == "+21.51 +21.51 +21.51 +21.51 +21.51 -1.95 -1.95 -1.95 -1.95 +21.51 +21.51 +21.51"
  expect thirds_in_cents(Temperament.new(:equal)) == List.filled(12, "+13.69").join(" ")
  expect thirds_in_cents(Temperament.new(:meantone))
    == "0.00 0.00 0.00 0.00 0.00 +41.06 +41.06 +41.06 +41.06 0.00 0.00 0.00"
}
