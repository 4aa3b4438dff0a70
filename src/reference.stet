// The pitch that the tuner starts from: which fork, and what's stamped on it.
import ./notes { Note }
import ./sheet_labels as labels

pub type Hertz = Decimal(3)

const min_hertz: Hertz = 100
const max_hertz: Hertz = 1000

pub type ForkHertz = Hertz where min_hertz <= it <= max_hertz

// What a ForkHertz may be, for a refusal to say.
pub const allowed_hertz =
  "{figure_text(min_hertz)} to {figure_text(max_hertz)} Hz, with up to {Hertz.places} decimals"

fn figure_text(hertz: Hertz) -> Text { hertz.text().without_trailing_zeros() }

// `note` is the key of the middle octave that's set from the fork, and the fork's frequency is
// `multiple` times that key's.
pub table Fork | label: Str | note: Note | multiple: Int {
  a            | labels.a4  | :a         | 1
  c            | labels.c5  | :c         | 2
}

pub data Reference { fork: Fork, hertz: ForkHertz }

// Whatever code sets the reference, it can't be outside the owner's range. The claim has its own
// copy of the limits.
pub proof fn the_reference_is_in_range(reference: Reference) {
  claim 100 <= reference.hertz <= 1000
}

pub fn Reference.a4(hertz: ForkHertz) -> Reference { Reference { fork: :a, hertz } }

pub fn Reference.c5(hertz: ForkHertz) -> Reference { Reference { fork: :c, hertz } }

pub fn Reference.text(self) -> Text { "{@fork.label}{figure_text(@hertz)} {labels.hertz}" }

pub fn read_hertz(text: Str) -> ForkHertz? { ForkHertz.of(try Hertz.read(text.trim())) }

// Reads what the tuner has typed: a figure, which may have its fork's letter before it.
pub fn read_reference(typed: Str) -> Reference? {
  text = typed.trim().lower_ascii()
  if text.strip_prefix("c") is some(figure) { return Reference.c5(try read_hertz(figure)) }
  Reference.a4(try read_hertz(text.trim_prefix("a")))
}
