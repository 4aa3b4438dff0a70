// A plain model of tuning by frequency ratios, and generated temperaments to compare with it. It
// shares no arithmetic with the program, and knows notes only by their names.
import ./commas { Commas }
import ./notes { Note }
import ./reference { Reference }
import ./temperament { Preset, Temperament }

const circle = ["A", "E", "B", "F♯", "C♯", "G♯", "E♭", "B♭", "F", "C", "G", "D"]
const keyboard = ["C", "C♯", "D", "E♭", "E", "F", "F♯", "G", "G♯", "A", "B♭", "B"]

// Up to two of each comma, either way.
type Parts = Int where -1680 <= it <= 1680
pub type Edit = set(Note, Parts, Parts) | absorb(Note)

pub fn edited(preset: Preset, edits: [Edit]) -> Temperament {
  var temperament = Temperament.new(preset)
  for change in edits {
    match change {
      :absorb(root) => temperament.set_absorber(root)
      :set(root, pythagorean, syntonic) => if root != temperament.absorber {
        temperament.set_fifth(root, Commas { pythagorean, syntonic })
      }
    }
  }

  temperament
}

// Any temperament that the tuner is allowed: up to five of each comma on every fifth.
type AllowedParts = Int where -4200 <= it <= 4200
pub data Extreme { settings: [(AllowedParts, AllowedParts); 12], absorber: Note }

pub fn Extreme.temperament(self) -> Temperament {
  var temperament = Temperament.new(:pure)
  for at, (pythagorean, syntonic) in @settings {
    temperament.set_absorber(Note.all[at].fifths_up(1))
    temperament.set_fifth(Note.all[at], Commas { pythagorean, syntonic })
  }

  temperament.set_absorber(@absorber)
  temperament
}

fn key_number(name: Str) -> Int { keyboard.find(name) else panic("{name} isn't a key") }

// The frequency of each key from "C4" to "B4". The absorber's own size is never asked for: it's
// whatever the other eleven leave of seven octaves.
pub fn frequencies(temperament: Temperament, a4: F64) -> Map<Text, F64> {
  var ratios = Map<Text, F64>(), rest = 128.0
  for root in Note.all {
    if root == temperament.absorber { continue }
    amount = temperament.fifth(root)
    ratio = 1.5 * (531441.0 / 524288.0).pow(F64(amount.pythagorean) / 840.0)
      * (81.0 / 80.0).pow(F64(amount.syntonic) / 840.0)
    ratios[root.label] = ratio
    rest /= ratio
  }

  ratios[temperament.absorber.label] = rest

  var hertz = Map<Text, F64>(), frequency = a4
  for name in circle {
    hertz["{name}4"] = frequency
    frequency *= ratios[name]
    if key_number(name) + 7 >= 12 { frequency /= 2.0 }
  }

  hertz
}

// The same from either fork. With a C fork, C4 is half of the figure.
pub fn frequencies_at(temperament: Temperament, reference: Reference) -> Map<Text, F64> {
  figure = F64(reference.hertz)
  frequencies(temperament, match reference.fork {
    :a => figure
    :c => figure / 2.0 / frequencies(temperament, 1.0)["C4"]
  })
}

// Of the two partials that nearly coincide, which one of its note each is, and its frequency.
pub data Partial { number: F64, hertz: F64 }
pub data Heard { interval: Text, width: Text, rate: F64, low: Partial, high: Partial }

// Listens to two keys, given as "D4–G4".
pub fn listen(hertz: Map<Text, F64>, keys: Str) -> Heard {
  (low, high) = two_keys(keys)
  (interval, above, below) = match key_number(high.trim_suffix("4"))
      - key_number(low.trim_suffix("4")) {
    4 => ("major third", 5.0, 4.0)
    5 => ("fourth", 4.0, 3.0)
    7 => ("fifth", 3.0, 2.0)
    8 => ("minor sixth", 8.0, 5.0)
    else => panic("{keys} isn't an interval to tune by")
  }

  excess = below * hertz[high] - above * hertz[low]
  width = if excess.abs() < 1e-9 * hertz[low] {
    "pure"
  } else if excess > 0.0 {
    "wide"
  } else {
    "narrow"
  }

  Heard {
    interval,
    width,
    rate: excess.abs(),
    low: Partial { number: above, hertz: above * hertz[low] },
    high: Partial { number: below, hertz: below * hertz[high] },
  }
}

// The twelve intervals of so many semitones, such as "C–G", in the order of the circle from C.
pub fn names_around_circle(semitones: Int) -> List<Text> {
  List.filled_by(12, at => "{keyboard[at * 7 % 12]}–{keyboard[(at * 7 + semitones) % 12]}")
}

fn two_keys(name: Str) -> (Text, Text) {
  (root, some(top)) = name.cut_text("–") else panic("{name} isn't an interval")
  (root, top)
}

// The keys of the middle octave that stand for an interval, such as "D4–G4" for "G–D".
pub fn keys_to_play(name: Str) -> Text {
  (root, top) = two_keys(name)
  if key_number(root) < key_number(top) { "{root}4–{top}4" } else { "{top}4–{root}4" }
}

fn ratio_in_cents(ratio: F64) -> F64 { 1200.0 * ratio.log2() }

// How much wider than pure a fifth or a major third is, given as "G–D" or "C–E".
pub fn cents_from_pure(hertz: Map<Text, F64>, name: Str) -> F64 {
  (root, top) = two_keys(name)
  semitones = key_number(top) - key_number(root)
  pure = match semitones.floor_mod(12) {
    4 => 1.25
    7 => 1.5
    else => panic("{name} isn't a fifth or a major third")
  }

  top_hertz = hertz["{top}4"] * if semitones < 0 { 2.0 } else { 1.0 }
  ratio_in_cents(top_hertz / hertz["{root}4"] / pure)
}

pub fn number(text: Str) -> F64 { text.to_float() else panic("{text} isn't a number") }

// Whether `text` is `exact`, rounded to so many decimal places.
pub fn is_rounded(text: Str, exact: F64, places: Int = 2) -> Bool {
  (number(text) - exact).abs() <= 0.5001 / 10.0.powi(places)
}

// Whether `text` gives `cents`, with the right sign even where it rounds to zero.
pub fn shows_cents(text: Str, cents: F64) -> Bool {
  if cents.abs() < 1e-8 { return text == "0.00" }
  text.starts_with(if cents > 0.0 { "+" } else { "-" }) and is_rounded(text, cents)
}

// Whether fractions of commas, such as "+11/4 S -1 P" or "0", add up to `cents`.
pub fn shows_commas(text: Str, cents: F64) -> Bool {
  var total = 0.0, fraction = 0.0
  for word in text.words() {
    (numerator, denominator) = word.cut('/')
    match word {
      "P" => total += fraction * ratio_in_cents(531441.0 / 524288.0)
      "S" => total += fraction * ratio_in_cents(81.0 / 80.0)
      else => fraction = number(numerator) / number(denominator else "1")
    }
  }

  (total - cents).abs() < 1e-8
}
