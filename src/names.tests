test "the spaces around a name are dropped, and an empty one is no name" {
  expect read_name(" \u{a0}Couperin  à Paris ")?.text == "Couperin  à Paris"
  expect read_name(each("", "   ", "\u{a0}")) is none
}

test "a name has up to 30 characters, however many bytes or accents they have" {
  letter = each("a", "é", "e\u{301}", "e\u{323}\u{302}", "調")
  expect read_name("  {letter.repeat(30)}  ")?.text == letter.repeat(30)
  expect read_name(letter.repeat(31)) fails BadName.too_long
}

test "the bench's own eight names are refused, in any capitals" {
  name = each(
    "pure fifths",
    "equal temperament",
    "quarter-comma meantone",
    "Werckmeister III",
    "Kirnberger III",
    "Vallotti",
    "Young II",
    "Untitled",
  )
  for typed in [Text(name), name.upper_ascii(), " {name.lower_ascii()} "] {
    expect read_name(typed) fails BadName.reserved
  }

  expect read_name("{name} 2") is not none
}

test "so is a name that only spacing or an invisible character sets apart from one of them" {
  expect read_name(
    each("Young  II", "Young\u{a0}II", "Val\u{ad}lotti", "Vallotti \u{200b}")
  ) fails BadName.reserved
}

test "a name can't break its line, or send the terminal a command" {
  expect read_name(
    "a{each("\n", "\r", "\t", "\x1b", "\u{2028}", "\u{202e}")}b"
  ) fails BadName.unprintable
}
