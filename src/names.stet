// What a temperament is called.
import unicode
import ./temperament { Preset, Temperament }

const untitled = "Untitled"

// A letter with its accents counts as one.
pub const max_characters = 30

// A name that the tuner has given. Only `read_name` makes one.
pub type Name { pub readonly text: Text }
  claim @text != untitled and every preset: Preset { @text != preset.title }

pub table BadName | message: Str {
  too_long        | "A name can have up to {max_characters} characters."
  unprintable     | "A name can't have control characters."
  reserved        | "Only the bench gives that name."
}

// Reads a name that was typed, or is on a sheet. One with nothing to see is no name.
pub fn read_name(typed: Str) -> Name? {
  text = unicode.trim(typed)
  if text.chars.all(char => is_blank(char)) { return none }
  if unicode.grapheme_count(text) > max_characters { fail BadName.too_long }
  if text.chars.any(char => char.is_unsafe_to_print()) { fail BadName.unprintable }
  if is_reserved(text) { fail BadName.reserved }
  Name { text }
}

// Whether `text` would pass for one of the names that `default_name` gives.
fn is_reserved(text: Str) -> Bool {
  key = likeness(text)
  key == likeness(untitled) or Preset.all.any(preset => key == likeness(preset.title))
}

// This is the same for names that differ only in capitals, spacing or invisible characters.
fn likeness(text: Str) -> Text {
  var visible = ""
  for char in text.chars {
    if not is_blank(char) { visible.push_char(char) }
  }

  unicode.name_key(visible)
}

// Whether `char` is a space or is invisible. Unicode doesn't count the empty Braille cell as
// either.
fn is_blank(char: Char) -> Bool {
  char.is_space() or unicode.is_default_ignorable(char) or char == '\u{2800}'
}

// The name that a temperament goes by if the tuner hasn't given it one.
pub fn default_name(temperament: Temperament) -> Str {
  preset = temperament.preset() else return untitled
  preset.title
}
