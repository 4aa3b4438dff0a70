// Every frequency and beat rate that's printed is rounded here, in one of two ways.
//
// These are rounded exactly, so they're right to the digits shown, and an exact half goes up:
// - beats a second and beats a minute, since the tuner counts them
// - the partials on the screen, or a pure pair could show two different figures
// - a C fork's A4 and the notes on its sheet, which are often exactly halfway
//
// These are rounded from a float, so an exact half may go either way. Rounding them exactly would
// change sheets that have to stay the same byte for byte:
// - the notes on an A fork's sheet
// - a sheet's "Listen at", with either fork
//
// Cents, which commas.stet works out, are also printed from a float. No amount of commas is exactly
// halfway between two figures of cents.
import big { Integer }
import ./notes { Note }
import ./precise
import ./sheet_labels as labels
import ./tuning { Beat, Partial, Tuning }

// Within the limits, the float of a rate or a partial is never off by a hundredth of this many Hz.
const max_float_error = 1e-7

const hundredths_per_hertz = 100
const seconds_per_minute = 60

// The whole number nearest to `scale` times a frequency. Its float decides, unless that's too near
// halfway to tell, and only then is it worked out to sixty places, which is far slower.
fn rounded_exactly(hertz: F64, scale: Int, precise_hertz: fn() -> Integer) -> Int {
  estimate = hertz * F64(scale)
  if (estimate - estimate.floor() - 0.5).abs() <= max_float_error * F64(scale) {
    return precise.rounded(precise_hertz(), scale)
  }

  estimate.round().to_int() else panic("the limits keep every partial to thousands of Hz")
}

fn two_exact_decimals(hertz: F64, precise_hertz: fn() -> Integer) -> Text {
  count = rounded_exactly(hertz, hundredths_per_hertz, precise_hertz)
  "{count / hundredths_per_hertz}.{(count % hundredths_per_hertz).zero_pad(2)}"
}

pub fn beats_a_second(beat: Beat) -> Text {
  two_exact_decimals(beat.rate(), () => precise.rate(beat.tuning, beat.pair))
}

pub fn beats_a_minute(beat: Beat) -> Text {
  "{rounded_exactly(beat.rate(), seconds_per_minute, () => precise.rate(beat.tuning, beat.pair))}"
}

fn partial_hertz(tuning: Tuning, partial: Partial) -> Text {
  two_exact_decimals(partial.hertz, () => precise.partial(tuning, partial.note, partial.number))
}

pub fn note_hertz(tuning: Tuning, note: Note) -> Text {
  match tuning.reference.fork {
    :a => tuning.frequency(note).to_fixed(2)
    :c => partial_hertz(tuning, tuning.partial(note, 1))
  }
}

// Where the beats are heard, as in "1316 Hz (4:3)".
pub fn listen_at(beat: Beat) -> Text {
  "{beat.low.hertz.to_fixed(0)} Hz ({beat.low.number}:{beat.high.number})"
}

// The other players' A, whichever the fork.
pub fn a4_text(tuning: Tuning) -> Text {
  if tuning.reference.fork == :a { return tuning.reference.text() }
  "{labels.a4}{note_hertz(tuning, :a)} {labels.hertz}"
}

// As in "D4–G4 fourth, wide, 1.33/s: 4 × D4 = 1174.66 Hz, 3 × G4 = 1175.99 Hz".
pub fn explanation(beat: Beat) -> Text {
  partials = [beat.low, beat.high].map(partial => {
    "{partial.number} × {partial.note.middle_name()} = {partial_hertz(beat.tuning, partial)} Hz"
  })

  heard = "{beat.pair.interval.title}, {beat.width.name}, {beats_a_second(beat)}/s"
  "{beat.pair.name()} {heard}: {partials.join(", ")}"
}
