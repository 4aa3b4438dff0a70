// The state of the bench, and what the tuner can do to it. It knows nothing of the screen.
import ./commas { Commas }
import ./notes { Note }
import ./step { Step }
import ./temperament { Preset, Temperament }

// What the tuner is told about the last key.
pub type Notice = done(Text) | refused(Text)

pub data App {
  temperament: Temperament,
  // The root of the fifth that the keys act on.
  selected: Note = :c,
  step: Step,
  notice: Notice? = none,
}

pub fn App.new() -> App {
  App { temperament: Temperament.new(:pure), step: Step.new() }
}

pub fn App.move_selection(edit self, count: Int) { @selected = @selected.fifths_up(count) }

pub fn App.narrow(edit self) {
  @set_fifth(@temperament.fifth(@selected).minus(@step.amount()))
}

pub fn App.widen(edit self) {
  @set_fifth(@temperament.fifth(@selected).plus(@step.amount()))
}

pub fn App.make_pure(edit self) { @set_fifth(Commas {}) }

fn App.set_fifth(edit self, amount: Commas) {
  @temperament.set_fifth(@selected, amount) catch _ {
    name = @selected.fifth_name()
    @notice = :refused("{name} absorbs the leftover. To set it, first press a on another fifth.")
  }
}

pub fn App.absorb_here(edit self) { @temperament.set_absorber(@selected) }

pub fn App.start_from(edit self, preset: Preset) {
  @temperament = Temperament.new(preset)
  @notice = :done("Started from {preset.title}.")
}
