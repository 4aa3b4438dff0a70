// The state of the bench, and what the tuner can do to it. It knows nothing of the screen.
import ./commas { Commas }
import ./names { read_name }
import ./notes { Note }
import ./picker { Picker }
import ./reference { Reference, allowed_hertz, read_reference }
import ./step { Step }
import ./temperament { Preset, Temperament, is_allowed, max_commas }
import ./tuning { Tuning }

// The usual pitch for baroque music.
const first_reference = Reference.a4(415)

// What the tuner is told about the last key.
pub type Notice = done(Text) | refused(Text) | quit_question(Text)

// What the tuner can be asked to type.
pub type Subject = reference | name

// What the keys go to: the fifths, an answer that's being typed, or the list of things to open.
pub type Mode = bench | asking(Subject, Text) | picking(Picker)

// Unsaved work that a starting point or a sheet has replaced, and where it is in the history.
pub data Replaced { temperament: Temperament, at: Size }

pub data App {
  tuning: Tuning,
  // The tunings to go back to, the latest last.
  history: List<Tuning> = [],
  // The temperament of each sheet that has been saved or opened in this run.
  on_sheets: List<Temperament> = [],
  // What has been replaced, and hasn't since been gone back to, saved or opened.
  replaced: List<Replaced> = [],
  // The root of the fifth that the keys act on.
  selected: Note = :c,
  step: Step,
  notice: Notice? = none,
  mode: Mode = :bench,
}

pub fn App.new() -> App {
  tuning = Tuning { temperament: Temperament.new(:pure), reference: first_reference }
  App { tuning, step: Step.new() }
}

pub fn App.move_selection(edit self, count: Int) { @selected = @selected.fifths_up(count) }

// Whether the bench is as it was, apart from the selected fifth and what the absorber makes up.
// With the absorber selected, the tuning has to be just as it was.
spec fn App.changed_only_selected(self, before: App) -> Bool {
  @selected == before.selected
    and @step == before.step
    and @tuning.reference == before.tuning.reference
    and @tuning.name == before.tuning.name
    and @tuning.temperament.differs_only_at(before.selected, before.tuning.temperament)
    and (before.can_set_selected() or @tuning == before.tuning)
}

spec fn App.can_set_selected(self) -> Bool { @selected != @tuning.temperament.absorber }

// Whether the tuner gets a refusal, and the tuning is as it was, with nothing new to undo.
pub spec fn App.has_refused(self, before: App) -> Bool {
  @notice is some(:refused(_)) and @tuning == before.tuning and @history == before.history
}

// Whether the work that was on the bench is one u away, and is marked as replaced after `others`.
pub spec fn App.has_marked(self, before: App, others: [Replaced]) -> Bool {
  @history == before.history + [before.tuning]
    and @replaced
      == others + [Replaced { temperament: before.tuning.temperament, at: before.history.size }]
}

// The marks of replaced work, but for this temperament's.
pub spec fn App.marks_except(self, temperament: Temperament) -> List<Replaced> {
  @replaced.filter(work => work.temperament != temperament)
}

// Whether all the work that had been replaced is still marked, or is on a sheet, or has been gone
// back to.
pub spec fn App.has_forgotten_nothing(self, before: App) -> Bool {
  every work in before.replaced {
    @replaced.has(work) or @on_sheets.has(work.temperament) or @history.size <= work.at
  }
}

// Whether the selected fifth has moved by one step, up if `sign` is 1 and down if it's -1. If
// that's past the limit, or the fifth is the absorber, the step has to be refused.
spec fn App.stepped_or_refused(self, before: App, sign: Int) -> Bool {
  (was, step) = (before.tuning.temperament.fifth(before.selected), before.step.amount())
  (pythagorean, syntonic) =
    (was.pythagorean + sign * step.pythagorean, was.syntonic + sign * step.syntonic)
  if before.can_set_selected() and is_allowed(pythagorean) and is_allowed(syntonic) {
    @tuning.temperament.fifth(@selected) == Commas { pythagorean, syntonic }
      and @notice == before.notice
  } else {
    @has_refused(before)
  }
}

pub fn App.narrow(edit self) {
  claim @changed_only_selected(old self)
  claim @stepped_or_refused(old self, -1)

  @set_fifth(@tuning.temperament.fifth(@selected).minus(@step.amount()))
}

pub fn App.widen(edit self) {
  claim @changed_only_selected(old self)
  claim @stepped_or_refused(old self, 1)

  @set_fifth(@tuning.temperament.fifth(@selected).plus(@step.amount()))
}

pub fn App.make_pure(edit self) {
  claim @changed_only_selected(old self)
  claim if @can_set_selected() {
    @tuning.temperament.fifth(@selected) == Commas {}
  } else {
    @has_refused(old self)
  }

  @set_fifth(Commas {})
}

fn App.set_fifth(edit self, amount: Commas) {
  var changed = copy @tuning
  changed.temperament.set_fifth(@selected, amount) catch reason {
    name = @selected.fifth_name()
    @notice = :refused(match reason {
      :is_absorber => "{name} absorbs the leftover. To set it, first press a on another fifth."
      :past_limit =>
        "The limit is {max_commas} commas of each kind, either way. That would pass it."
    })

    return
  }

  @retune(changed)
}

pub fn App.absorb_here(edit self) {
  var changed = copy @tuning
  changed.temperament.set_absorber(@selected)
  @retune(changed)
}

pub fn App.start_from(edit self, preset: Preset) {
  // Only the temperament is replaced, and its leftover goes to G♯–E♭. The tuner's name goes too.
  claim @tuning.temperament == Temperament.new(preset) and @tuning.temperament.absorber == :g_sharp
  claim @tuning.reference == old @tuning.reference and @step == old @step and @tuning.name is none

  @replace_tuning(Tuning { temperament: Temperament.new(preset), reference: @tuning.reference })
  @notice = :done("Started from {preset.title}.")
}

// Puts the tuning from a sheet on the bench.
pub fn App.open(edit self, file_name: Str, tuning: Tuning) {
  // All of it comes back, and the step and the selected fifth stay.
  claim @tuning == tuning and @step == old @step and @selected == old @selected
  claim @history == if tuning == old @tuning { old @history } else { old @history + [old @tuning] }

  // This comes first, since work that's on this very sheet isn't lost by opening it.
  @record_sheet(tuning.temperament)

  @replace_tuning(tuning)
  @notice = :done("Opened {file_name}.")
}

// A sheet has been saved or opened. That makes its own temperament safe, and no other.
pub fn App.record_sheet(edit self, temperament: Temperament) {
  @on_sheets.push(temperament)
  @replaced.retain(work => work.temperament != temperament)
}

fn App.replace_tuning(edit self, tuning: Tuning) {
  if @has_unsaved_work() {
    @replaced.push(Replaced { temperament: @tuning.temperament, at: @history.size })
  }

  @retune(tuning)
}

// An answer that's refused is left as it is, to be corrected.
pub fn App.enter_answer(edit self) {
  claim if (old @mode) is :asking(:reference, text) and read_reference(text) is none {
    @has_refused(old self) and @mode == old @mode
  }

  // An answer that's refused changes nothing, and none ever changes the temperament.
  claim if @notice is some(:refused(_)) and (old @mode) is :asking(_, _) {
    @has_refused(old self) and @mode == old @mode
  }

  claim @tuning.temperament == old @tuning.temperament and @replaced == old @replaced

  :asking(subject, typed) = @mode else return
  var changed = copy @tuning
  match subject {
    :reference => changed.reference = read_reference(typed) else {
      @notice = :refused("Type {allowed_hertz}. Only A or C may come first.")
      return
    }
    :name => changed.name = read_name(typed) catch problem {
      @notice = :refused(problem.message)
      return
    }
  }

  @retune(changed)
  @return_to_bench()
}

pub fn App.return_to_bench(edit self) { (@mode, @notice) = (:bench, none) }

// Every change to the tuning comes through here, so that it can be undone.
fn App.retune(edit self, changed: Tuning) {
  if changed != @tuning { @history.push(replace(edit @tuning, changed)) }
}

pub fn App.undo(edit self) {
  claim if (old @history).is_empty() { @has_refused(old self) }

  match @history.pop() {
    some(earlier) => @tuning = earlier
    none => @notice = :refused("There's nothing to undo.")
  }

  @replaced.retain(work => work.at < @history.size)
}

// Whether the temperament on the bench is neither on a sheet nor a starting point.
pub fn App.has_unsaved_work(self) -> Bool {
  current = @tuning.temperament
  not @on_sheets.has(current) and current.preset() is none
}
