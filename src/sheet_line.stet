// Takes apart one line of a sheet. Only this module knows the columns of the last table:
//
//     note  Hz      fifth  commas   cents  third  cents   the tuner's own note
//     C4    261.04  C–G    -1/12 P  -1.96  C–E    +19.55  was -1/6 P
//
// A row may have been edited, so its columns are found by the names of its fifth and its third.
import ./commas { Commas, read_fractions }
import ./notes { Note }

// `text` is the line without the tuner's note, and needn't be UTF-8.
pub data Line { text: List<u8>, row: Row? = none }

// `commas_at` is where in the line's text the commas start.
pub data Row { root: Note, commas_at: Size }

// A line is a row if it starts with a note, and has the name of that note's fifth.
pub fn read_line(line: [u8]) -> Line {
  root = Note.all.first_where(each => starts_with_note(line, each)) else return Line { text: line }
  fifth = root.fifth_name()

  // The third's cents end a row. They come just after the third's name, and are also the second
  // figure after the fifth's. Either name may have been spoiled, so both are tried.
  var words = line.words().list()
  if thirds_cents_at(words, root.third_name()) is some(last) { words.truncate(last + 1) }
  fifth_at = words.find(fifth.bytes) else return Line { text: words.join(" ") }
  if next_figure_at(words, fifth_at) is some(first) {
    last = next_figure_at(words, first) else first
    words.truncate(last + 1)
  }

  // The commas follow the first mention of the fifth, even if that's inside another word.
  text = words.join(" ")
  mention_at = text.find_bytes(fifth) else panic("one of the words is the fifth's name")
  Line { text, row: Row { root, commas_at: mention_at + fifth.size } }
}

// A row's commas end with the last S or P, or else are a plain 0. It's none if they aren't an
// amount that the keys can make.
pub fn Line.commas(self) -> Commas? {
  row = try @row
  words = (try @text[row.commas_at..].utf8()).words().list()
  last = words.find_last_where(word => word == "S" or word == "P") else 0
  read_fractions(words.first_items(last + 1).join(" "))
}

fn starts_with_note(line: [u8], note: Note) -> Bool {
  line.strip_prefix(note.label) is some(rest) and rest.starts_with("4")
}

// Unlike an amount of commas, a figure has a decimal point.
fn is_figure(word: [u8]) -> Bool { word.has('.') and word.to_float() is not none }

fn thirds_cents_at(words: [[u8]], third: Str) -> Int? {
  for at in 1..words.size {
    if words[at - 1] == third.bytes and is_figure(words[at]) { return at }
  }

  none
}

fn next_figure_at(words: [[u8]], after: Int) -> Int? {
  after + 1 + try words[after + 1..].find_where(word => is_figure(word))
}
