// A temperament at a reference pitch: the frequencies of its notes, and the beats between them.
// They're floats here, and figures.stet rounds them for printing.
import ./commas { Commas, Width }
import ./heights { harmonic, pitch, semitone }
import ./names { Name, default_name }
import ./notes { Note }
import ./pair { Pair }
import ./reference { Reference }
import ./temperament { Preset, Temperament }

pub data Tuning { temperament: Temperament, reference: Reference, name: Name? = none }

// The partial of `note` that's `number` times its frequency. The first is the note itself.
pub data Partial { note: Note, number: Int, hertz: F64 }

// What a tuner hears in a pair. The partials are the two that nearly coincide.
pub data Beat { tuning: Tuning, pair: Pair, low: Partial, high: Partial, width: Width }

// The name that it goes by, on the screen and on a sheet.
pub fn Tuning.title(self) -> Text {
  // It goes by a starting point's name just when it's exactly that one, and the tuner hasn't named
  // it.
  claim every preset: Preset {
    (result == preset.title) == (@name is none and @temperament == Temperament.new(preset))
  }

  name = @name else return default_name(@temperament)
  name.text
}

// How far `note` is above the key that's set from the fork: so many equal semitones, and an amount
// more. Every frequency comes from here.
pub fn Tuning.above_fork(self, note: Note) -> (Int, Commas) {
  // The fork's own key never moves, whatever the temperament.
  claim if note == (if @reference.fork == :c { Note.c } else { Note.a }) {
    result.0 == 0 and result.1 == Commas {}
  }

  start = @reference.fork.note
  (note.semitone - start.semitone, @temperament.offset(note).minus(@temperament.offset(start)))
}

// The fork changes no interval: any two notes are as far apart as the temperament has them.
pub proof fn the_fork_changes_no_interval(tuning: Tuning, low: Note, high: Note) {
  spec (from, to) = (tuning.above_fork(low), tuning.above_fork(high))
  spec temperament = tuning.temperament

  claim (to.0 - from.0) * semitone() + to.1.height() - from.1.height()
    == pitch(high, temperament.offset(high)) - pitch(low, temperament.offset(low))
}

// The frequency of `note` in the middle octave, in Hz.
pub fn Tuning.frequency(self, note: Note) -> F64 {
  (semitones, amount) = @above_fork(note)
  cents = 100.0 * F64(semitones) + amount.cents()
  F64(@reference.hertz) / F64(@reference.fork.multiple) * (cents / 1200.0).exp2()
}

pub fn Tuning.partial(self, note: Note, number: Int) -> Partial {
  Partial { note, number, hertz: F64(number) * @frequency(note) }
}

pub fn Tuning.beat(self, pair: Pair) -> Beat {
  spec low = pitch(pair.low, @temperament.offset(pair.low)) + harmonic(pair.interval.partials.0)
  spec high = pitch(pair.high, @temperament.offset(pair.high)) + harmonic(pair.interval.partials.1)

  // The pair is wide if its high note's partial is the higher of the two, and narrow if it's lower.
  claim result.pair == pair
  claim (result.width == :wide) == (high > low)
  claim (result.width == :narrow) == (high < low)
  claim (result.width == :pure) == (pair.error(@temperament) == Commas {})

  (low_number, high_number) = pair.interval.partials
  Beat {
    tuning: self,
    pair,
    low: @partial(pair.low, low_number),
    high: @partial(pair.high, high_number),
    // This comes from the exact amounts, since rounding could tip a pure pair's partials either
    // way.
    width: pair.error(@temperament).width(),
  }
}

// Beats a second. A pure pair's partials coincide exactly, even where their floats round apart.
pub fn Beat.rate(self) -> F64 {
  if @width == :pure { 0.0 } else { (@high.hertz - @low.hertz).abs() }
}
