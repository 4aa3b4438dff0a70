// The state of the bench, and what the tuner can do to it. It knows nothing of the screen.
import ./commas { Commas }
import ./notes { Note }
import ./step { Step }
import ./temperament { Preset, Temperament }
import ./tuning { Reference, Tuning, read_reference }

// The usual pitch for baroque music.
const first_reference: Reference = 415

// What the tuner is told about the last key.
pub type Notice = done(Text) | refused(Text)

pub data App {
  tuning: Tuning,
  // The root of the fifth that the keys act on.
  selected: Note = :c,
  step: Step,
  notice: Notice? = none,
  // What has been typed, while the tuner is being asked for a reference pitch.
  typed_reference: Text? = none,
}

pub fn App.new() -> App {
  tuning = Tuning { temperament: Temperament.new(:pure), reference: first_reference }
  App { tuning, step: Step.new() }
}

pub fn App.move_selection(edit self, count: Int) { @selected = @selected.fifths_up(count) }

pub fn App.narrow(edit self) {
  @set_fifth(@tuning.temperament.fifth(@selected).minus(@step.amount()))
}

pub fn App.widen(edit self) {
  @set_fifth(@tuning.temperament.fifth(@selected).plus(@step.amount()))
}

pub fn App.make_pure(edit self) { @set_fifth(Commas {}) }

fn App.set_fifth(edit self, amount: Commas) {
  @tuning.temperament.set_fifth(@selected, amount) catch _ {
    name = @selected.fifth_name()
    @notice = :refused("{name} absorbs the leftover. To set it, first press a on another fifth.")
  }
}

pub fn App.absorb_here(edit self) { @tuning.temperament.set_absorber(@selected) }

pub fn App.start_from(edit self, preset: Preset) {
  @tuning.temperament = Temperament.new(preset)
  @notice = :done("Started from {preset.title}.")
}

// Text that isn't a pitch is left as it is, to be corrected.
pub fn App.enter_reference(edit self) {
  typed = @typed_reference else return
  reference = read_reference(typed) else {
    @notice = :refused("Type a number above 0, with up to 3 decimals.")
    return
  }

  @tuning.reference = reference
  @close_reference()
}

pub fn App.close_reference(edit self) { (@typed_reference, @notice) = (none, none) }
