// Exact amounts of tempering. They're counted in whole parts of the two commas, so that no number
// of key presses can build up a rounding error, and a pure interval is exactly pure.

// Every whole number up to 8 divides this, and so do 12 and 24.
pub const parts_per_comma = 840

// The sizes of the commas, 531441/524288 and 81/80, in units of 10^-17 cents.
const pythagorean_size = 2_346_001_038_464_901_293
const syntonic_size = 2_150_628_959_671_485_353
const units_per_cent = 1e17

// So many parts of each comma. A positive amount widens an interval, or raises a note.
pub data Commas { pythagorean: Int = 0, syntonic: Int = 0 }

// How an interval compares with a pure one.
pub type Width = narrow | pure | wide

pub fn Commas.plus(self, other: Commas) -> Commas {
  Commas { pythagorean: @pythagorean + other.pythagorean, syntonic: @syntonic + other.syntonic }
}

pub fn Commas.minus(self, other: Commas) -> Commas {
  Commas { pythagorean: @pythagorean - other.pythagorean, syntonic: @syntonic - other.syntonic }
}

// For amounts from a file, which may be too large to subtract.
pub fn Commas.checked_minus(self, other: Commas) -> Commas? {
  Commas {
    pythagorean: try @pythagorean.checked_sub(other.pythagorean),
    syntonic: try @syntonic.checked_sub(other.syntonic),
  }
}

pub fn Commas.negated(self) -> Commas { Commas {}.minus(self) }

fn Commas.scaled_size(self) -> i128 {
  i128(@pythagorean) * pythagorean_size + i128(@syntonic) * syntonic_size
}

pub fn Commas.cents(self) -> F64 { F64(@scaled_size()) / units_per_cent / F64(parts_per_comma) }

// How much an amount raises a note, in 840ths of 10^-17 cents. The claims have their own copy of
// the commas' sizes, so that a slip in the code's can't change both.
pub spec fn Commas.height(self) -> Int {
  @pythagorean * 23_46001038464901293 + @syntonic * 21_50628959671485353
}

// The width of an interval that differs from pure by this amount.
pub fn Commas.width(self) -> Width {
  // It's wide if the amount raises its top note, and narrow if it lowers it.
  claim (result == :wide) == (@height() > 0)
  claim (result == :narrow) == (@height() < 0)

  // Whatever the commas' sizes, adding them never narrows, and taking them away never widens.
  claim if @pythagorean >= 0 and @syntonic >= 0 { result != :narrow }
  claim if @pythagorean <= 0 and @syntonic <= 0 { result != :wide }

  // Nothing that's tempered is called pure. With more parts than this, the rounded sizes of the two
  // commas could cancel.
  claim if -1_000_000_000_000_000_000 <= @pythagorean <= 1_000_000_000_000_000_000 {
    (result == :pure) == (@pythagorean == 0 and @syntonic == 0)
  } by {
    small_amounts_never_cancel(self)
  }

  size = @scaled_size()
  if size < 0 { :narrow } else if size == 0 { :pure } else { :wide }
}

// The two sizes have no common factor, as these multipliers from Euclid's algorithm show.
proof fn small_amounts_never_cancel(amount: Commas) {
  spec multiple =
    -56_527_167_742_640_299 * amount.pythagorean - 51_819_654_792_258_036 * amount.syntonic

  claim if amount.height() == 0 and -syntonic_size < amount.pythagorean < syntonic_size {
    amount.pythagorean == 0
  }

  if amount.height() == 0 {
    prove amount.pythagorean == multiple * syntonic_size
    prove multiple <= -1 or multiple == 0 or multiple >= 1
  }
}

// As in "-5.38", with a sign unless it's exactly zero.
pub fn Commas.cents_text(self) -> Text {
  sign = match @width() {
    :narrow => "-"
    :pure => ""
    :wide => "+"
  }

  "{sign}{@cents().abs().to_fixed(2)}"
}

// As in "+11/4 S -1 P", where S is the syntonic comma and P the Pythagorean.
pub fn Commas.fractions_text(self) -> Text {
  var terms = List<Text>()
  if @syntonic != 0 { terms.push("{signed_fraction(@syntonic)} S") }
  if @pythagorean != 0 { terms.push("{signed_fraction(@pythagorean)} P") }
  if terms.is_empty() { "0" } else { terms.join(" ") }
}

fn signed_fraction(parts: Int) -> Text {
  sign = if parts < 0 { "-" } else { "+" }
  common = parts.abs().gcd(parts_per_comma)
  (numerator, denominator) = (parts.abs() / common, parts_per_comma / common)
  if denominator == 1 { "{sign}{numerator}" } else { "{sign}{numerator}/{denominator}" }
}

// Reads what `fractions_text` writes. It's none unless each comma comes to a whole number of parts,
// as every amount that the keys make does.
pub fn read_fractions(text: Str) -> Commas? {
  match text.words().list() {
    ["0"] => Commas {}
    [s, "S"] => Commas { syntonic: try read_parts(s) }
    [p, "P"] => Commas { pythagorean: try read_parts(p) }
    [s, "S", p, "P"] | [p, "P", s, "S"] => Commas {
      pythagorean: try read_parts(p),
      syntonic: try read_parts(s),
    }
    else => none
  }
}

fn read_parts(fraction: Str) -> Int? {
  (above, below) = fraction.cut('/')
  scaled = i128(try above.to_int()) * parts_per_comma
  denominator = i128(try (below else "1").parse_digits(10))
  if denominator == 0 or scaled % denominator != 0 { return none }
  Int.of(scaled / denominator)
}
