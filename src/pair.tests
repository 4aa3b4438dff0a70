test "seven of the fifths turn into fourths, and four of the thirds into sixths" {
  fifths = Note.all.map(root => Pair.for_fifth(root))
  expect fifths.filter(pair => pair.interval == :fourth).map(pair => pair.name()).join(" ")
    == "D4–G4 E4–A4 F♯4–B4 C♯4–F♯4 E♭4–G♯4 F4–B♭4 C4–F4"

  thirds = Note.all.map(root => Pair.for_third(root))
  expect thirds.filter(pair => pair.interval == :minor_sixth).map(pair => pair.name()).join(" ")
    == "C♯4–A4 E♭4–B4 C4–G♯4 D4–B♭4"
}

test "each pure interval has the ratio of its partials" {
  interval = each(Interval.all)
  ratio = F64(interval.partials.0) / F64(interval.partials.1)
  cents = 100.0 * F64(interval.semitones) + pure_offset(interval).cents()
  expect (cents - 1200.0 * ratio.log2()).abs() < 1e-10
}

test "meantone's narrow fifths make wide fourths, and its wide wolf a narrow one" {
  meantone = Temperament.new(:meantone)
  expect Pair.for_fifth(:c).error(meantone).width() == :narrow
  expect Pair.for_fifth(:g).error(meantone).width() == :wide
  expect Pair.for_fifth(:g_sharp).error(meantone).width() == :narrow
}
