// A temperament: how far each of the twelve fifths is from pure.
//
// Twelve pure fifths overshoot seven octaves by a Pythagorean comma, so the circle closes when
// their tempering adds up to minus that comma. Each fifth has a setting of its own, and whatever
// the settings leave over is added to one of them, the absorber.
import ./commas { Commas, parts_per_comma }
import ./notes { Note }
import ./sheet_labels as labels

pub table Preset | title: Str {
  pure           | "pure fifths"
  equal          | "equal temperament"
  meantone       | "quarter-comma meantone"
  werckmeister   | "Werckmeister III"
  kirnberger     | "Kirnberger III"
  vallotti       | "Vallotti"
  young          | "Young II"
}

const schisma = Commas { pythagorean: parts_per_comma, syntonic: -parts_per_comma }

// A starting point's setting for the fifth on `root`.
table starting_setting(preset: Preset, root: Note) -> Commas {
  :equal        | _                                => Commas { pythagorean: -parts_per_comma / 12 }
  :meantone     | _                                => Commas { syntonic: -parts_per_comma / 4 }
  :werckmeister | :c or :g or :d or :b             => Commas { pythagorean: -parts_per_comma / 4 }
  :kirnberger   | :c or :g or :d or :a             => Commas { syntonic: -parts_per_comma / 4 }
  :kirnberger   | :f_sharp                         => schisma.negated()
  :vallotti     | :f or :c or :g or :d or :a or :e => Commas { pythagorean: -parts_per_comma / 6 }
  :young        | :c or :g or :d or :a or :e or :b => Commas { pythagorean: -parts_per_comma / 6 }
  _             | _                                => Commas {}
}

pub type Temperament { settings: [Commas; 12], pub readonly absorber: Note }
  // No fifth's own setting is ever past the limit.
  claim every setting in @settings {
    is_allowed(setting.pythagorean) and is_allowed(setting.syntonic)
  }

// Whether so many parts are at most 5 commas, either way. The claims have their own copy of the
// limit.
pub spec fn is_allowed(parts: Int) -> Bool { -5 * 840 <= parts <= 5 * 840 }

// How many of each comma a fifth's own setting may hold, either way. The leftover has no limit.
pub const max_commas = 5

pub type CantSet = is_absorber | past_limit

// The leftover starts on G♯–E♭, where the wolf usually lives.
pub fn Temperament.new(preset: Preset) -> Temperament {
  var settings = [Commas {}; 12]
  for root in Note.all { settings[Int(root)] = starting_setting(preset, root) }
  Temperament { settings, absorber: :g_sharp }
}

pub type BadFifths = past_limit | not_closed

// The temperament that has these fifths and this leftover. The absorber's own setting is whatever
// the leftover doesn't account for.
pub fn Temperament.from_fifths(
  fifths: [Commas; 12],
  absorber: Note,
  leftover: Commas,
) -> Temperament {
  claim if succeeds {
    result.absorber == absorber
      and result.leftover() == leftover
      and every root: Note { result.fifth(root) == fifths[Int(root)] }
  }

  var settings = fifths
  settings[Int(absorber)] =
    fifths[Int(absorber)].checked_minus(leftover) else fail BadFifths.past_limit
  if not settings.all(setting => is_within_limit(setting)) { fail BadFifths.past_limit }
  temperament = Temperament { settings, absorber }
  if temperament.leftover() != leftover { fail BadFifths.not_closed }
  temperament
}

// What a sheet gives of any temperament is never refused, and is enough to bring back all twelve of
// its own settings, the absorber's too.
//
// Nothing calls this: it's here to carry the claim, which README.md relies on. It's a function and
// not a lemma so that it can claim that `from_fifths` succeeds.
pub fn Temperament.survives_a_sheet(self) -> Bool {
  claim succeeds and result

  Temperament.from_fifths(@fifths(), @absorber, @leftover()) == self
}

fn is_within_limit(setting: Commas) -> Bool {
  limit = max_commas * parts_per_comma
  -limit <= setting.pythagorean <= limit and -limit <= setting.syntonic <= limit
}

// The starting point that this is exactly, absorber included.
pub fn Temperament.preset(self) -> Preset? {
  Preset.all.first_where(preset => Temperament.new(preset) == self)
}

// What has to be added to the settings to close the circle.
pub fn Temperament.leftover(self) -> Commas {
  Commas {
    pythagorean: -parts_per_comma - @settings.sum(setting => setting.pythagorean),
    syntonic: -@settings.sum(setting => setting.syntonic),
  }
}

// How far each fifth is from pure, in the order of the circle.
pub fn Temperament.fifths(self) -> [Commas; 12] {
  // The circle closes: twelve fifths make exactly seven octaves.
  claim result.sum(fifth => fifth.pythagorean) == -parts_per_comma
  claim result.sum(fifth => fifth.syntonic) == 0

  // Only the absorber differs from its setting, and it differs by the leftover.
  claim every root: Note {
    if root != @absorber { result[Int(root)] == @settings[Int(root)] }
  }

  claim result[Int(@absorber)] == @settings[Int(@absorber)].plus(@leftover())

  var fifths = @settings
  fifths[Int(@absorber)] = fifths[Int(@absorber)].plus(@leftover())
  fifths
}

pub fn Temperament.fifth(self, root: Note) -> Commas {
  claim if root != @absorber { result == @settings[Int(root)] }

  @fifths()[Int(root)]
}

// Whether every setting but the one on `root` is as it was, and the same fifth has the leftover.
pub spec fn Temperament.differs_only_at(self, root: Note, before: Temperament) -> Bool {
  @absorber == before.absorber and every other: Note {
    if other != root { @settings[Int(other)] == before.settings[Int(other)] }
  }
}

// Sets how far the fifth on `root` is from pure. The absorber's size follows from the other eleven,
// so it can't be set.
pub fn Temperament.set_fifth(edit self, root: Note, amount: Commas) {
  claim succeeds
    == (root != old @absorber and is_allowed(amount.pythagorean) and is_allowed(amount.syntonic))
  claim if fails { self == old self } else { @settings[Int(root)] == amount }
  claim @absorber == old @absorber
  claim every other: Note {
    if other != root { @settings[Int(other)] == (old @settings)[Int(other)] }
  }

  if root == @absorber { fail CantSet.is_absorber }
  if not is_within_limit(amount) { fail CantSet.past_limit }
  @settings[Int(root)] = amount
}

// The fifth that had the leftover goes back to its own setting.
pub fn Temperament.set_absorber(edit self, root: Note) {
  claim @absorber == root and @settings == old @settings

  @absorber = root
}

// How far the major third on `root` is from pure. It spans four fifths, and four pure ones make it
// a syntonic comma wide.
pub fn Temperament.third(self, root: Note) -> Commas {
  Commas { syntonic: parts_per_comma }
    .plus(@fifth(root))
    .plus(@fifth(root.fifths_up(1)))
    .plus(@fifth(root.fifths_up(2)))
    .plus(@fifth(root.fifths_up(3)))
}

// How far `note` is above its pitch in the equal temperament that has the same A.
pub fn Temperament.offset(self, note: Note) -> Commas {
  claim if note == :a { result == Commas {} }

  // The limit on settings keeps every note within a few octaves.
  claim -200 * 840 <= result.pythagorean <= 200 * 840 by { cases note }

  @offset_from_c(note).minus(@offset_from_c(:a))
}

// Adds up how much wider than equal the fifths from C to `note` are.
fn Temperament.offset_from_c(self, note: Note) -> Commas {
  fifths = @fifths()
  chain = fifths[..Int(note)]
  Commas {
    pythagorean: chain.sum(fifth => fifth.pythagorean) + chain.size * parts_per_comma / 12,
    syntonic: chain.sum(fifth => fifth.syntonic),
  }
}

pub fn Temperament.leftover_text(self) -> Text {
  (leftover, name, fifth) = (@leftover(), @absorber.fifth_name(), @fifth(@absorber))
  outcome = if fifth.width() == :pure {
    "pure"
  } else {
    "{fifth.cents().abs().to_fixed(2)}¢ {fifth.width().name}"
  }

  fractions = if leftover == Commas {} { labels.no_leftover } else { leftover.fractions_text() }
  amount = "{leftover.cents_text()}¢ ({fractions})"
  "{labels.leftover}{amount}{labels.goes_to}{name}, which is {outcome}."
}
