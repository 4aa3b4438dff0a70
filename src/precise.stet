// Partials and beat rates to some sixty places, for figures that a float is too coarse to round.
import big { Integer }
import ./commas { parts_per_comma }
import ./notes { Note }
import ./pair { Pair }
import ./reference { Hertz }
import ./tuning { Tuning }

// Each Integer here has this many binary places.
const places = 256
const one = Integer.from_int(1).shl(places)

// Far more than the error in a figure, so that an exact half is always rounded up.
const slack = one.shr(200)

const units_per_hertz = Hertz(1).units

const log_octave = log(2, 1)
const log_pythagorean = log(531441, 524288)
const log_syntonic = log(81, 80)

fn divided(number: Integer, divisor: Int) -> Integer {
  number.div_rounded(Integer.from_int(divisor), :down) else panic("no divisor is 0")
}

// The natural logarithm of top / bottom, which is 2 (z + z³/3 + z⁵/5 + …).
fn log(top: Int, bottom: Int) -> Integer {
  (z_top, z_bottom) = (top - bottom, top + bottom)
  var sum = Integer.from_int(0), term = divided(one.mul_int(2 * z_top), z_bottom), power = 1
  while not term.is_zero() {
    sum = sum.add(divided(term, power))
    term = divided(term.mul_int(z_top * z_top), z_bottom * z_bottom)
    power += 2
  }

  sum
}

// 1 + x + x²/2! + x³/3! + …
fn exp(x: Integer) -> Integer {
  var sum = Integer.from_int(0), term = one, power = 0
  while not term.is_zero() {
    sum = sum.add(term)
    power += 1
    term = divided(term.mul(x).shr(places), power)
  }

  sum
}

// The frequency of `note` in the middle octave, in Hz.
fn frequency(tuning: Tuning, note: Note) -> Integer {
  (semitones, amount) = tuning.above_fork(note)
  equal = divided(log_octave.mul_int(semitones), 12)
  parts = log_pythagorean.mul_int(amount.pythagorean).add(log_syntonic.mul_int(amount.syntonic))
  ratio = exp(equal.add(divided(parts, parts_per_comma)))
  divided(
    ratio.mul_int(tuning.reference.hertz.units),
    units_per_hertz * tuning.reference.fork.multiple,
  )
}

// The frequency of one of the partials of `note`, in Hz.
pub fn partial(tuning: Tuning, note: Note, number: Int) -> Integer {
  frequency(tuning, note).mul_int(number)
}

// How often `pair` beats in a second.
pub fn rate(tuning: Tuning, pair: Pair) -> Integer {
  low = partial(tuning, pair.low, pair.interval.partials.0)
  high = partial(tuning, pair.high, pair.interval.partials.1)
  high.sub(low).abs()
}

// The whole number nearest to `scale` times `hertz`.
pub fn rounded(hertz: Integer, scale: Int) -> Int {
  whole = hertz.mul_int(scale).add(one.shr(1)).add(slack).shr(places)
  whole.to_int() else panic("the limits keep every partial to thousands of Hz")
}
