// A temperament at a reference pitch: the frequencies of its notes, and the beats between them.
import ./commas { Commas, Width }
import ./heights { harmonic, pitch, semitone }
import ./names { Name, default_name }
import ./notes { Note }
import ./pair { Pair }
import ./precise
import ./reference { Reference }
import ./temperament { Preset, Temperament }

pub data Tuning { temperament: Temperament, reference: Reference, name: Name? = none }

// What a tuner hears in a pair. The partials are the two that nearly coincide, in Hz.
pub data Beat { tuning: Tuning, pair: Pair, low_partial: F64, high_partial: F64, width: Width }

// The name that it goes by, on the screen and on a sheet.
pub fn Tuning.title(self) -> Text {
  // It goes by a starting point's name just when it's exactly that one, and the tuner hasn't named
  // it.
  claim every preset: Preset {
    (result == preset.title) == (@name is none and @temperament == Temperament.new(preset))
  }

  name = @name else return default_name(@temperament)
  name.text
}

// The other players' A, whichever the fork.
pub fn Tuning.a4_text(self) -> Text {
  if @reference.fork == :a { @reference.text() } else { "A4 = {@frequency_text(:a)} Hz" }
}

// How far `note` is above the key that's set from the fork: so many equal semitones, and an amount
// more. Every frequency comes from here.
pub fn Tuning.above_fork(self, note: Note) -> (Int, Commas) {
  // The fork's own key never moves, whatever the temperament.
  claim if note == (if @reference.fork == :c { Note.c } else { Note.a }) {
    result.0 == 0 and result.1 == Commas {}
  }

  start = @reference.fork.note
  (note.semitone - start.semitone, @temperament.offset(note).minus(@temperament.offset(start)))
}

// The fork changes no interval: any two notes are as far apart as the temperament has them.
pub proof fn the_fork_changes_no_interval(tuning: Tuning, low: Note, high: Note) {
  spec (from, to) = (tuning.above_fork(low), tuning.above_fork(high))
  spec temperament = tuning.temperament

  claim (to.0 - from.0) * semitone() + to.1.height() - from.1.height()
    == pitch(high, temperament.offset(high)) - pitch(low, temperament.offset(low))
}

// The frequency of `note` in the middle octave, in Hz.
pub fn Tuning.frequency(self, note: Note) -> F64 {
  (semitones, amount) = @above_fork(note)
  cents = 100.0 * F64(semitones) + amount.cents()
  F64(@reference.hertz) / F64(@reference.fork.multiple) * (cents / 1200.0).exp2()
}

// With a C fork, C4 and A4 are often exactly halfway between two figures, where a float could go
// either way. An A fork keeps the float's figure, so that its sheets stay the same byte for byte.
pub fn Tuning.frequency_text(self, note: Note) -> Text {
  match @reference.fork {
    :a => @frequency(note).to_fixed(2)
    :c => hundredths_text(precise.cycles(self, note, 100))
  }
}

fn hundredths_text(hundredths: Int) -> Text {
  "{hundredths / 100}.{(hundredths % 100).zero_pad(2)}"
}

pub fn Tuning.beat(self, pair: Pair) -> Beat {
  spec low = pitch(pair.low, @temperament.offset(pair.low)) + harmonic(pair.interval.partials.0)
  spec high = pitch(pair.high, @temperament.offset(pair.high)) + harmonic(pair.interval.partials.1)

  // The pair is wide if its high note's partial is the higher of the two, and narrow if it's lower.
  claim result.pair == pair
  claim (result.width == :wide) == (high > low)
  claim (result.width == :narrow) == (high < low)
  claim (result.width == :pure) == (pair.error(@temperament) == Commas {})

  (low_number, high_number) = pair.interval.partials
  Beat {
    tuning: self,
    pair,
    low_partial: F64(low_number) * @frequency(pair.low),
    high_partial: F64(high_number) * @frequency(pair.high),
    // This comes from the exact amounts, since rounding could tip a pure pair's partials either
    // way.
    width: pair.error(@temperament).width(),
  }
}

// Beats a second. A pure pair's partials coincide exactly, even where their floats round apart.
pub fn Beat.rate(self) -> F64 {
  if @width == :pure { 0.0 } else { (@high_partial - @low_partial).abs() }
}

// Within the limits, a rate's or a partial's float is never off by a hundredth of this many Hz.
pub const max_rate_error = 1e-7

// The cycles in so many seconds, to the nearest whole one. It's none if that's too near halfway for
// a float to tell.
fn rounded_cycles(hertz: F64, seconds: Int) -> Int? {
  estimate = hertz * F64(seconds)
  if (estimate - estimate.floor() - 0.5).abs() <= max_rate_error * F64(seconds) { return none }
  estimate.round().to_int() else panic("the limits keep every partial to thousands of Hz")
}

// The beats in so many seconds, to the nearest whole one. Every printed rate comes from here.
pub fn Beat.count(self, seconds: Int) -> Int {
  rounded_cycles(@rate(), seconds) else precise.count(@tuning, @pair, seconds)
}

pub fn Beat.rate_text(self) -> Text { hundredths_text(@count(100)) }

// As in "4 × D4 = 1174.66 Hz". One that's exactly halfway is rounded up.
fn Tuning.partial_text(self, note: Note, number: Int) -> Text {
  hundredths = rounded_cycles(F64(number) * @frequency(note), 100)
    else precise.cycles(self, note, number * 100)
  "{number} × {note.middle_name()} = {hundredths_text(hundredths)} Hz"
}

// As in "D4–G4 fourth, wide, 1.33/s: 4 × D4 = 1174.66 Hz, 3 × G4 = 1175.99 Hz".
pub fn Beat.explanation(self) -> Text {
  (low_number, high_number) = @pair.interval.partials
  low = @tuning.partial_text(@pair.low, low_number)
  high = @tuning.partial_text(@pair.high, high_number)
  "{@pair.name()} {@pair.interval.title}, {@width.name}, {@rate_text()}/s: {low}, {high}"
}
