// The twelve keys of an octave, in the order of the circle of fifths. A fifth or a third is known
// by its root, which is the note that it's built on.

// `semitone` is the key's distance above C.
pub table Note | label: Str | semitone: Int {
  c            | "C"        | 0
  g            | "G"        | 7
  d            | "D"        | 2
  a            | "A"        | 9
  e            | "E"        | 4
  b            | "B"        | 11
  f_sharp      | "F♯"       | 6
  c_sharp      | "C♯"       | 1
  g_sharp      | "G♯"       | 8
  e_flat       | "E♭"       | 3
  b_flat       | "B♭"       | 10
  f            | "F"        | 5
}

// Goes around the circle, backward if `count` is negative.
pub fn Note.fifths_up(self, count: Int) -> Note { Note.all[(Int(self) + count).floor_mod(12)] }

pub fn Note.middle_name(self) -> Text { "{@label}4" }

pub fn Note.fifth_name(self) -> Text { "{@label}–{@fifths_up(1).label}" }

pub fn Note.third_name(self) -> Text { "{@label}–{@fifths_up(4).label}" }

test "each note is seven semitones above the one before it" {
  root = each(Note.all)
  expect root.fifths_up(1).semitone == (root.semitone + 7) % 12
  expect root.fifths_up(4).semitone == (root.semitone + 4) % 12
  expect root.fifths_up(1).fifths_up(-1) == root
}
