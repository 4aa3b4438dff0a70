// The exact heights of notes and their partials, which the claims about beats and pulls are stated
// in. A height is the logarithm of a frequency, in the units of `Commas.height`, so a higher note
// has a greater one and an interval is a difference. None of this is built into the program.
import ./commas { Commas, parts_per_comma }
import ./notes { Note }
import ./pair { Pair }
import ./temperament { Temperament }

spec fn octave() -> Int { 1200 * 840 * 100_000_000_000_000_000 }

pub spec fn semitone() -> Int { octave() / 12 }

// How far a string's nth partial is above its fundamental, for those that a tuner listens to. The
// odd ones follow from what the commas are: 3^12 / 2^19, and 3^4 / (2^4 × 5).
pub spec fn harmonic(number: Int) -> Int {
  third = (19 * octave() + Commas { pythagorean: parts_per_comma }.height()) / 12
  match number {
    2 => octave()
    3 => third
    4 => 2 * octave()
    5 => 4 * third - 4 * octave() - Commas { syntonic: parts_per_comma }.height()
    8 => 3 * octave()
    else => 0
  }
}

// How far a note of the middle octave is above A4, given its offset from equal temperament.
pub spec fn pitch(note: Note, offset: Commas) -> Int {
  (note.semitone - Note.a.semitone) * semitone() + offset.height()
}

// The notes are the temperament's: they're measured from A4, and going up from each note to the
// next around the circle, all twelve times, is a ratio of 3 to 2 and that fifth's own tempering.
pub proof fn the_notes_make_the_fifths(temperament: Temperament, root: Note) {
  spec top = root.fifths_up(1)
  spec wrap = if top.semitone < root.semitone { octave() } else { 0 }

  claim pitch(:a, temperament.offset(:a)) == 0
  claim pitch(top, temperament.offset(top)) + wrap - pitch(root, temperament.offset(root))
      == harmonic(3) - harmonic(2) + temperament.fifth(root).height() by {
    cases root
  }
}

// A pair's partials are the ones that coincide: the high note's is above the low note's by just the
// pair's distance from pure.
pub proof fn the_partials_differ_by_the_error(temperament: Temperament, pair: Pair) {
  spec low = pitch(pair.low, temperament.offset(pair.low)) + harmonic(pair.interval.partials.0)
  spec high = pitch(pair.high, temperament.offset(pair.high)) + harmonic(pair.interval.partials.1)

  claim high - low == pair.error(temperament).height()
}
