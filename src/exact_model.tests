// Beat rates to 45 places, by multiplying out ratios in whole numbers. It uses no floats,
// so it can say which digits are right.
import big { Integer }
import ./notes { Note }
import ./pair { Pair }
import ./tuning { Tuning }

const ten = Integer.from_int(10)

// Ratios and frequencies count in units of 10^-60.
const one = ten.pow(60)

// The 840th roots of the two commas.
const pythagorean_part = whole("1000016132312717637599794969533773029865892589206718237911907")
const syntonic_part = whole("1000014788823637570763517920735656517927448518837664879628130")

fn whole(digits: Str) -> Integer { Integer.parse_decimal(digits) else panic("not a number") }

fn divided(top: Integer, bottom: Integer) -> Integer {
  top.div_rounded(bottom, :half_up) else panic("divided by 0")
}

fn times(a: Integer, b: Integer) -> Integer { divided(a.mul(b), one) }

// This is 1 for a count that's 0 or less.
fn power(base: Integer, count: Int) -> Integer {
  if count <= 0 { return one }
  even = power(times(base, base), count / 2)
  if count % 2 == 0 { even } else { times(even, base) }
}

// Goes up by fifths to `key`, from A4 or from half of C5, dropping an octave to stay in the middle
// one.
fn frequency(tuning: Tuning, key: Note) -> Integer {
  (start, divisor) = if tuning.reference.fork == :c { (Note.c, 2) } else { (Note.a, 1) }
  var note = start, above = 1, below = divisor, pythagorean = 0, syntonic = 0
  while note != key {
    pythagorean += tuning.temperament.fifth(note).pythagorean
    syntonic += tuning.temperament.fifth(note).syntonic
    above *= 3
    below *= if note.semitone + 7 >= 12 { 4 } else { 2 }
    note = note.fifths_up(1)
  }

  raised = times(power(pythagorean_part, pythagorean), power(syntonic_part, syntonic))
  lowered = times(power(pythagorean_part, -pythagorean), power(syntonic_part, -syntonic))
  figure = divided(one.mul_int(tuning.reference.hertz.units), ten.pow(3))
  divided(figure.mul(raised).mul_int(above), lowered.mul_int(below))
}

// The last fifteen places aren't reliable, and mustn't decide how an exact half is rounded.
fn rounded(number: Integer) -> Text { divided(divided(number, ten.pow(15)), ten.pow(45)).decimal() }

fn two_decimals(number: Integer) -> Text {
  digits = rounded(number.mul_int(100)).pad_start(3, '0')
  "{digits[..digits.size - 2]}.{digits[digits.size - 2..]}"
}

pub fn frequency_text(tuning: Tuning, key: Note) -> Text { two_decimals(frequency(tuning, key)) }

pub fn partial_text(tuning: Tuning, key: Note, number: Int) -> Text {
  two_decimals(frequency(tuning, key).mul_int(number))
}

// What should be printed for a pair: its beats a second, and its beats a minute.
pub fn rate_texts(tuning: Tuning, pair: Pair) -> (Text, Text) {
  low = frequency(tuning, pair.low).mul_int(pair.interval.partials.0)
  high = frequency(tuning, pair.high).mul_int(pair.interval.partials.1)
  rate = high.sub(low).abs()
  (two_decimals(rate), rounded(rate.mul_int(60)))
}

test "the parts multiply up to the two commas" {
  for (part, top, bottom) in [(pythagorean_part, 531441, 524288), (syntonic_part, 81, 80)] {
    error = power(part, 840).sub(divided(one.mul_int(top), Integer.from_int(bottom)))
    expect error.abs().compare(Integer.from_int(1000)) < 0
  }
}
