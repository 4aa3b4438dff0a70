// A plain model of tuning by frequency ratios, and generated temperaments to compare with it. It
// shares no arithmetic with the program, and knows notes only by their names.
import ./commas { Commas }
import ./notes { Note }
import ./temperament { Preset, Temperament }

const circle = ["A", "E", "B", "F♯", "C♯", "G♯", "E♭", "B♭", "F", "C", "G", "D"]
const keyboard = ["C", "C♯", "D", "E♭", "E", "F", "F♯", "G", "G♯", "A", "B♭", "B"]

// Up to two of each comma, either way.
type Parts = Int where -1680 <= it <= 1680
pub type Edit = set(Note, Parts, Parts) | absorb(Note)

pub fn edited(preset: Preset, edits: [Edit]) -> Temperament {
  var temperament = Temperament.new(preset)
  for change in edits {
    match change {
      :absorb(root) => temperament.set_absorber(root)
      :set(root, pythagorean, syntonic) => if root != temperament.absorber {
        temperament.set_fifth(root, Commas { pythagorean, syntonic })
      }
    }
  }

  temperament
}

fn key_number(name: Str) -> Int { keyboard.find(name) else panic("{name} isn't a key") }

// The frequency of each key from "C4" to "B4". The absorber's own size is never asked for: it's
// whatever the other eleven leave of seven octaves.
pub fn frequencies(temperament: Temperament, a4: F64) -> Map<Text, F64> {
  var ratios = Map<Text, F64>(), rest = 128.0
  for root in Note.all {
    if root == temperament.absorber { continue }
    amount = temperament.fifth(root)
    ratio = 1.5 * (531441.0 / 524288.0).pow(F64(amount.pythagorean) / 840.0)
      * (81.0 / 80.0).pow(F64(amount.syntonic) / 840.0)
    ratios[root.label] = ratio
    rest /= ratio
  }

  ratios[temperament.absorber.label] = rest

  var hertz = Map<Text, F64>(), frequency = a4
  for name in circle {
    hertz["{name}4"] = frequency
    frequency *= ratios[name]
    if key_number(name) + 7 >= 12 { frequency /= 2.0 }
  }

  hertz
}

pub data Heard { interval: Text, width: Text, rate: F64 }

// Listens to two keys, given as "D4–G4".
pub fn listen(hertz: Map<Text, F64>, keys: Str) -> Heard {
  (low, some(high)) = keys.cut_text("–") else panic("{keys} isn't a pair")
  (interval, above, below) = match key_number(high.trim_suffix("4"))
      - key_number(low.trim_suffix("4")) {
    4 => ("major third", 5.0, 4.0)
    5 => ("fourth", 4.0, 3.0)
    7 => ("fifth", 3.0, 2.0)
    8 => ("minor sixth", 8.0, 5.0)
    else => panic("{keys} isn't an interval to tune by")
  }

  excess = below * hertz[high] - above * hertz[low]
  width = if excess.abs() < 1e-9 * hertz[low] {
    "pure"
  } else if excess > 0.0 {
    "wide"
  } else {
    "narrow"
  }

  Heard { interval, width, rate: excess.abs() }
}
