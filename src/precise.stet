// Counts beats and cycles to some sixty places, for figures that a float is too coarse to round.
import big { Integer }
import ./commas { parts_per_comma }
import ./notes { Note }
import ./pair { Pair }
import ./tuning { Tuning }

// Each Integer here has this many binary places.
const places = 256
const one = Integer.from_int(1).shl(places)

// Far more than the error in a count, so that an exact half is always rounded up.
const slack = one.shr(200)

const log_octave = log(2, 1)
const log_pythagorean = log(531441, 524288)
const log_syntonic = log(81, 80)

fn divided(number: Integer, divisor: Int) -> Integer {
  number.div_rounded(Integer.from_int(divisor), :down) else panic("no divisor is 0")
}

// The natural logarithm of top / bottom, which is 2 (z + z³/3 + z⁵/5 + …).
fn log(top: Int, bottom: Int) -> Integer {
  (z_top, z_bottom) = (top - bottom, top + bottom)
  var sum = Integer.from_int(0), term = divided(one.mul_int(2 * z_top), z_bottom), power = 1
  while not term.is_zero() {
    sum = sum.add(divided(term, power))
    term = divided(term.mul_int(z_top * z_top), z_bottom * z_bottom)
    power += 2
  }

  sum
}

// 1 + x + x²/2! + x³/3! + …
fn exp(x: Integer) -> Integer {
  var sum = Integer.from_int(0), term = one, power = 0
  while not term.is_zero() {
    sum = sum.add(term)
    power += 1
    term = divided(term.mul(x).shr(places), power)
  }

  sum
}

// The frequency of `note` in the middle octave, in Hz.
fn frequency(tuning: Tuning, note: Note) -> Integer {
  (semitones, amount) = tuning.above_fork(note)
  equal = divided(log_octave.mul_int(semitones), 12)
  parts = log_pythagorean.mul_int(amount.pythagorean).add(log_syntonic.mul_int(amount.syntonic))
  ratio = exp(equal.add(divided(parts, parts_per_comma)))
  divided(ratio.mul_int(tuning.reference.hertz.units), 1000 * tuning.reference.fork.multiple)
}

fn rounded(number: Integer) -> Int {
  whole = number.add(one.shr(1)).add(slack).shr(places)
  whole.to_int() else panic("the limits keep every partial to thousands of Hz")
}

// How often the string of `note` vibrates in so many seconds, to the nearest whole cycle.
pub fn cycles(tuning: Tuning, note: Note, seconds: Int) -> Int {
  rounded(frequency(tuning, note).mul_int(seconds))
}

// How often `pair` beats in so many seconds, to the nearest whole beat.
pub fn count(tuning: Tuning, pair: Pair, seconds: Int) -> Int {
  low = frequency(tuning, pair.low).mul_int(pair.interval.partials.0)
  high = frequency(tuning, pair.high).mul_int(pair.interval.partials.1)
  rounded(high.sub(low).abs().mul_int(seconds))
}
