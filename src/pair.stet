// The two notes that a tuner plays to hear a fifth or a third. Both are in the middle octave, C4 to
// B4, so an interval that would leave the octave is turned upside down.
import ./commas { Commas, parts_per_comma }
import ./notes { Note }
import ./temperament { Temperament }

// `partials` are the partial of the low note and the partial of the high note that coincide.
pub table Interval | title: Str    | short_title: Str | semitones: Int | partials: (Int, Int) {
  fifth            | "fifth"       | "5th"            | 7              | (3, 2)
  fourth           | "fourth"      | "4th"            | 5              | (4, 3)
  major_third      | "major third" | "3rd"            | 4              | (5, 4)
  minor_sixth      | "minor sixth" | "6th"            | 8              | (8, 5)
}

// How much wider the pure interval is than the equal-tempered one.
table pure_offset(interval: Interval) -> Commas {
  :fifth       => Commas { pythagorean: parts_per_comma / 12 }
  :fourth      => Commas { pythagorean: -parts_per_comma / 12 }
  :major_third => Commas { pythagorean: parts_per_comma / 3, syntonic: -parts_per_comma }
  :minor_sixth => Commas { pythagorean: -parts_per_comma / 3, syntonic: parts_per_comma }
}

pub type Pair { pub readonly low: Note, pub readonly high: Note, pub readonly interval: Interval }
  // The interval is the one that those two keys span in the middle octave.
  claim @high.semitone - @low.semitone == @interval.semitones

pub fn Pair.for_fifth(root: Note) -> Pair {
  top = root.fifths_up(1)
  if root.semitone < top.semitone {
    Pair { low: root, high: top, interval: :fifth }
  } else {
    Pair { low: top, high: root, interval: :fourth }
  }
}

pub fn Pair.for_third(root: Note) -> Pair {
  top = root.fifths_up(4)
  if root.semitone < top.semitone {
    Pair { low: root, high: top, interval: :major_third }
  } else {
    Pair { low: top, high: root, interval: :minor_sixth }
  }
}

pub fn Pair.name(self) -> Text { "{@low.middle_name()}–{@high.middle_name()}" }

// How far this pair is from pure. It's worked out from the pitches of its own two notes, and not
// from the fifth or third that it stands for.
pub fn Pair.error(self, temperament: Temperament) -> Commas {
  temperament.offset(@high).minus(temperament.offset(@low)).minus(pure_offset(@interval))
}

// A fourth is as far from pure as the fifth that it stands for, and in the other direction.
pub proof fn a_fourth_mirrors_its_fifth(temperament: Temperament, root: Note) {
  spec pair = Pair.for_fifth(root)
  spec fifth = temperament.fifth(root)

  claim if pair.interval == :fifth {
    pair.low == root and pair.error(temperament) == fifth
  } else {
    pair.interval == :fourth and pair.high == root and pair.error(temperament) == fifth.negated()
  } by {
    cases root
  }
}

// The same goes for a minor sixth and its major third.
pub proof fn a_sixth_mirrors_its_third(temperament: Temperament, root: Note) {
  spec pair = Pair.for_third(root)
  spec third = temperament.third(root)

  claim if pair.interval == :major_third {
    pair.low == root and pair.error(temperament) == third
  } else {
    pair.interval == :minor_sixth
      and pair.high == root
      and pair.error(temperament) == third.negated()
  } by {
    cases root
  }
}
