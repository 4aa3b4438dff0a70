test "the spaces around a name are dropped, and an empty one is no name" {
  expect read_name(" \u{a0}Couperin  à Paris ")?.text == "Couperin  à Paris"
  expect read_name(each("", "   ", "\u{a0}")) is none
}

test "a name has up to 30 characters, however many bytes or accents they have" {
  letter = each("a", "é", "e\u{301}", "e\u{323}\u{302}", "調")
  expect read_name("  {letter.repeat(30)}  ")?.text == letter.repeat(30)
  expect read_name(letter.repeat(31)) fails BadName.too_long
}

const bench_names: List<Str> = [
  "pure fifths",
  "equal temperament",
  "quarter-comma meantone",
  "Werckmeister III",
  "Kirnberger III",
  "Vallotti",
  "Young II",
  "Untitled",
]

test "the bench's own eight names are refused, in any capitals" {
  name = each(bench_names)
  for typed in [Text(name), name.upper_ascii(), " {name.lower_ascii()} "] {
    expect read_name(typed) fails BadName.reserved
  }

  expect read_name("{name} 2") is not none
}

table Blank         | text: Str {
  space             | " "
  no_break_space    | "\u{a0}"
  thin_space        | "\u{2009}"
  ideographic_space | "\u{3000}"
  soft_hyphen       | "\u{ad}"
  zero_width_space  | "\u{200b}"
  joiner            | "\u{200d}"
  braille_blank     | "\u{2800}"
  hangul_filler     | "\u{3164}"
  byte_order_mark   | "\u{feff}"
}

// Each is a blank and where it goes. With more, the longest name could be refused for its length.
type Insertions = List<(Blank, u8)> where it.size <= 7

test "no blanks, wherever they are, disguise one of the bench's names or spoil another" (
  insertions: Insertions,
) {
  // These four are tried whatever is generated.
  for typed in ["Young  II", "Young\u{a0}II", "Val\u{ad}lotti", "Vallotti \u{200b}"] {
    expect read_name(typed) fails BadName.reserved
  }

  for name in bench_names {
    var pieces = name.replace(" ", "").char_list().map(char => "{char}")
    for (blank, at) in insertions { pieces.insert(at % (pieces.size + 1), blank.text) }
    expect read_name(pieces.join("")) fails BadName.reserved
    other = "({pieces.join("")})"
    expect read_name(other)?.text == other
  }
}

test "a name of nothing but blanks is empty, however long it is" (blanks: List<Blank>) {
  typed = blanks.map(blank => blank.text).join("")
  expect read_name(typed) is none and read_name(typed.repeat(31)) is none
}

test "a name can't break its line, or send the terminal a command" {
  expect read_name(
    "a{each("\n", "\r", "\t", "\x1b", "\u{2028}", "\u{202e}")}b"
  ) fails BadName.unprintable
}
