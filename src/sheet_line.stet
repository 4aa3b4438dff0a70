// Takes apart one line of a sheet. Only this module knows the columns of the last table:
//
//     note  Hz      fifth  commas   cents  third  cents   the tuner's own note
//     C4    261.04  C–G    -1/12 P  -1.96  C–E    +19.55  was -1/6 P
//
// A row may have been edited, so its columns are found by the names of its fifth and its third.
import ./commas { Commas, read_fractions }
import ./notes { Note }

// `text` is the line without the tuner's note, and needn't be UTF-8.
pub data Line { text: List<u8>, row: Row? = none }

// `commas` is none if they aren't an amount that the keys can make.
pub data Row { root: Note, commas: Commas? }

// A line is a row if it starts with a note, and has the name of that note's fifth.
pub fn read_line(line: [u8]) -> Line {
  root = Note.all.first_where(each => starts_with_note(line, each)) else return Line { text: line }
  fifth = root.fifth_name()

  // The third's cents end a row. They come just after the third's name, and are also the second
  // figure after the fifth's. Either name may have been spoiled, so both are tried.
  var words = line.words().list()
  if thirds_cents_at(words, root.third_name()) is some(last) { words.truncate(last + 1) }
  fifth_at = words.find(fifth.bytes) else return Line { text: words.join(" ") }
  if next_figure_at(words, fifth_at) is some(first) {
    last = next_figure_at(words, first) else first
    words.truncate(last + 1)
  }

  text = words.join(" ")
  Line { text, row: Row { root, commas: commas_after(fifth, text) } }
}

fn starts_with_note(line: [u8], note: Note) -> Bool {
  line.strip_prefix(note.label) is some(rest) and rest.starts_with("4")
}

// Unlike an amount of commas, a figure has a decimal point.
fn is_figure(word: [u8]) -> Bool { word.has('.') and word.to_float() is not none }

fn thirds_cents_at(words: [[u8]], third: Str) -> Int? {
  for at in 1..words.size {
    if words[at - 1] == third.bytes and is_figure(words[at]) { return at }
  }

  none
}

fn next_figure_at(words: [[u8]], after: Int) -> Int? {
  after + 1 + try words[after + 1..].find_where(word => is_figure(word))
}

// The commas start at the first mention of the fifth. They end with the last S or P, or else are a
// plain 0.
fn commas_after(fifth: Str, row: [u8]) -> Commas? {
  rest = (try row.utf8()).cut_text(fifth).1 else panic("a row has its fifth's name")
  words = rest.words().list()
  last = words.find_last_where(word => word == "S" or word == "P") else 0
  read_fractions(words.first_items(last + 1).join(" "))
}
