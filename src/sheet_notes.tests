// A note in a place that README.md calls safe never changes whether a sheet opens, or what it opens
// as.
import ./model { Extreme }
import ./names { read_name }
import ./reference { Reference }
import ./sheet
import ./sheet_reader { read_sheet }
import ./temperament { Temperament }
import ./tuning { Tuning }

type Outcome = opens(Tuning) | refused(Text)

fn outcome(text: [u8]) -> Outcome {
  Outcome.opens(read_sheet(text)) catch e { :refused(e.reason) }
}

// The notes most likely to be mistaken for part of a sheet are those copied from another.
fn other_sheet() -> Text {
  sheet.text(Tuning {
    temperament: Temperament.new(:meantone),
    reference: Reference.c5(512),
    name: read_name("Other"),
  })
}

type Piece = bytes(List<u8>) | copied_word(u16) | copied_line(u8)
type Pieces = List<Piece> where it.size <= 6

// One line of any bytes.
fn note_of(pieces: [Piece]) -> List<u8> {
  other = other_sheet()
  (words, lines) = (other.words().list(), other.lines())
  var note = List<u8>()
  for piece in pieces {
    match piece {
      :bytes(bytes) => note.extend(bytes.filter(byte => byte != '\n'))
      :copied_word(at) => note.extend("{words[at % words.size]} ")
      :copied_line(at) => note.extend("{lines[at % lines.size]} ")
    }
  }

  note
}

fn is_heading(line: [u8]) -> Bool {
  line.trim() == "FIFTHS AND FOURTHS" or line.trim() == "THE TEMPERAMENT"
}

// Puts the note in every safe place: after each line between the headings, after each of the last
// twelve rows, and at the end.
fn with_note(text: Str, note: [u8], gap: Str, ending: Str) -> List<u8> {
  lines = text.lines()
  var noted = List<u8>(), is_between = false
  for at, line in lines {
    noted.extend(line)
    if at >= lines.size - 12 { noted.extend(concat([gap, note])) }
    noted.extend(ending)
    if is_heading(line) { is_between = not is_between }
    if is_between and not is_heading(note) { noted.extend(concat([note, ending])) }
  }

  // Without its F–C row a sheet hasn't ended, and the next line may be that row.
  if text.contains("\nF4 ") { noted + note } else { noted }
}

// No note may make up for what a sheet has lost. The first loses nothing, and the last two nothing
// that counts.
const losses: List<(Str, Str)> = [
  ("SHEET", "SHEET"),
  ("Name:", ""),
  ("A4 = ", ""),
  ("Fork:", "Fork"),
  ("Leftover", ""),
  ("G–D ", ""),
  ("\nF4 ", "\n"),
  ("G–B ", "G-B "),
  ("\nC4 ", "\n  C4 ? "),
]

fn expect_no_change(text: Str, note: [u8]) {
  for (from, to) in losses {
    edited = text.replace(from, to)
    for (gap, ending) in [(" ", "\n"), ("\t", "\r\n")] {
      expect outcome(with_note(edited, note, gap, ending)) == outcome(edited)
    }
  }
}

test "no note in a safe place changes any sheet, good or spoiled" (
  extreme: Extreme,
  reference: Reference,
  pieces: Pieces,
) {
  tuning = Tuning { temperament: extreme.temperament(), reference }
  expect outcome(sheet.text(tuning)) == :opens(tuning)
  expect_no_change(sheet.text(tuning), note_of(pieces))
}

test "no line of another sheet changes a sheet, as a note in a safe place" {
  reference = Reference { fork: each(:a, :c), hertz: 440 }
  text = sheet.text(Tuning { temperament: Temperament.new(:kirnberger), reference })
  for line in other_sheet().lines() { expect_no_change(text, line) }
}
