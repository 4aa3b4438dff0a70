// Presses generated keys, on the real screen and on a plain bench that follows NOTES.md, and
// compares the two after each.
import system { FakeDisk }
import ./app { App }
import ./driver { Driver, Outcome }
import ./model
import ./old_sheet { old_sheet }

with Fs, Disk, FileInfo, FileControl = FakeDisk.new()

table Press   | keys: Str {
  down        | "j"
  up          | "k"
  narrow      | "-"
  widen       | "+"
  make_pure   | "0"
  absorb      | "a"
  finer       | "["
  coarser     | "]"
  comma       | "c"
  all_pure    | "p"
  equal       | "e"
  meantone    | "m"
  kirnberger  | "oj\r"
  young       | "ojjj\r"
  list_closed | "oj\x1b"
  newest      | "ojjjj\r"
  oldest      | "ok\r"
  pitch_440   | "r440\r"
  pitch_392   | "r392.5\r"
  fork_c440   | "rC440\r"
  fork_c523   | "rc 523.3\r"
  pitch_kept  | "r0\r\x1b"
  name        | "nMine\r"
  other_name  | "n pequeño \r"
  no_name     | "n\r"
  name_kept   | "nvallotti\r\x1b"
  undo        | "u"
  save        | "s"
  failed_save | "s"
  quit        | "q"
}

type Presses = List<Press> where it.size <= 40

const pythagorean_cents = 23.460010384649013
const syntonic_cents = 21.506289596714854

// An amount in 840ths of each comma.
data Amount { p: Int = 0, s: Int = 0 }

fn Amount.cents(self) -> F64 {
  (F64(@p) * pythagorean_cents + F64(@s) * syntonic_cents) / 840.0
}

// What undo brings back. Fifths are numbered around the circle from C, so 8 is G♯–E♭.
data Work {
  settings: [Amount; 12],
  absorber: Int = 8,
  reference: (Text, Text) = ("A4", "415"),
  name: Text = "",
}

// `is_lost` marks unsaved work that a starting point or a sheet has replaced.
data Earlier { work: Work, is_lost: Bool }

// What the last key brought up.
type Response = nothing | asks_about_this | asks_about_earlier | asks_about_both | quits

// The folder starts with this sheet from an earlier run.
const first_sheet = Work { settings: tempered([0], Amount { p: -70 }), reference: ("A4", "440") }

data Bench {
  work: Work = Work { settings: [Amount {}; 12] },
  earlier: List<Earlier> = [],
  // The sheets in the folder, oldest first, and those that were saved or opened in this run.
  folder: List<Work> = [first_sheet],
  on_sheets: List<Work> = [],
  response: Response = :nothing,
  selected: Int = 0,
  divisor: Int = 12,
  is_syntonic: Bool = false,
}

// Pure fifths, but for those given.
fn tempered(fifths: [Int], amount: Amount) -> [Amount; 12] {
  var settings = [Amount {}; 12]
  for at in fifths { settings[at] = amount }
  settings
}

// Each starting point's name and settings.
fn starts() -> List<(Text, [Amount; 12])> {
  var kirnberger = tempered([0, 1, 2, 3], Amount { s: -210 })
  kirnberger[6] = Amount { p: -840, s: 840 }
  [
    ("pure fifths", [Amount {}; 12]),
    ("equal temperament", [Amount { p: -70 }; 12]),
    ("quarter-comma meantone", [Amount { s: -210 }; 12]),
    ("Werckmeister III", tempered([0, 1, 2, 5], Amount { p: -210 })),
    ("Kirnberger III", kirnberger),
    ("Vallotti", tempered([11, 0, 1, 2, 3, 4], Amount { p: -140 })),
    ("Young II", tempered([0, 1, 2, 3, 4, 5], Amount { p: -140 })),
  ]
}

fn Work.title(self) -> Text {
  if @name != "" { return @name }
  for (name, settings) in starts() {
    if @settings == settings and @absorber == 8 { return name }
  }

  "Untitled"
}

fn Work.leftover_cents(self) -> F64 {
  -pythagorean_cents - @settings.sum(setting => setting.cents())
}

fn Bench.is_unsaved(self, work: Work) -> Bool {
  safe = starts().map(((_, settings)) => Work { settings }) + @on_sheets
  not safe.any(other => other.settings == work.settings and other.absorber == work.absorber)
}

fn Bench.response_to_first_q(self) -> Response {
  has_lost_work = @earlier.any(before => before.is_lost and @is_unsaved(before.work))
  match (@is_unsaved(@work), has_lost_work) {
    (true, true) => :asks_about_both
    (true, false) => :asks_about_this
    (false, true) => :asks_about_earlier
    (false, false) => :quits
  }
}

fn Bench.press(edit self, press: Press) {
  was_asked = replace(edit @response, :nothing) is not :nothing | :quits
  var work = copy @work
  parts = 840 / @divisor * if press == :narrow { -1 } else { 1 }
  divisors = [2, 3, 4, 5, 6, 7, 8, 12, 24]
  match press {
    :down => @selected = (@selected + 1) % 12
    :up => @selected = (@selected + 11) % 12
    :narrow | :widen | :make_pure if @selected == work.absorber => {}
    :narrow | :widen if @is_syntonic => work.settings[@selected].s += parts
    :narrow | :widen => work.settings[@selected].p += parts
    :make_pure => work.settings[@selected] = Amount {}
    :absorb => work.absorber = @selected
    :finer => @divisor = divisors.first_where(divisor => divisor > @divisor) else 24
    :coarser => @divisor = divisors.last_where(divisor => divisor < @divisor) else 2
    :comma => @is_syntonic = not @is_syntonic
    :all_pure => work = Work { settings: [Amount {}; 12], reference: work.reference }
    :equal => work = Work { settings: [Amount { p: -70 }; 12], reference: work.reference }
    :meantone => work = Work { settings: [Amount { s: -210 }; 12], reference: work.reference }
    :kirnberger => work = Work { settings: starts()[4].1, reference: work.reference }
    :young => work = Work { settings: starts()[6].1, reference: work.reference }
    :newest | :oldest => {
      work = @folder[if press == :newest { @folder.size - 1 } else { 0 }]
      @on_sheets.push(work)
    }
    :pitch_440 => work.reference = ("A4", "440")
    :pitch_392 => work.reference = ("A4", "392.5")
    :fork_c440 => work.reference = ("C5", "440")
    :fork_c523 => work.reference = ("C5", "523.3")
    :name => work.name = "Mine"
    :other_name => work.name = "pequeño"
    :no_name => work.name = ""
    :pitch_kept | :name_kept | :list_closed | :failed_save => {}
    :save => {
      @folder.push(work)
      @on_sheets.push(work)
    }
    :quit => @response = if was_asked { :quits } else { @response_to_first_q() }
    :undo => {
      if @earlier.pop() is some(before) { @work = before.work }
      return
    }
  }

  if work.settings.any(setting => setting.p.abs() > 4200 or setting.s.abs() > 4200) { return }
  is_lost = press is :all_pure | :equal | :meantone | :kirnberger | :young | :newest | :oldest
    and @is_unsaved(@work)
  if work != @work {
    @earlier.push(Earlier { work: replace(edit @work, work), is_lost })
  }
}

fn response_shown(outcome: Outcome) -> Response {
  if outcome.has_quit { return :quits }
  if outcome.text().contains("This isn't saved.") { return :asks_about_this }
  if outcome.text().contains("This isn't saved, nor is earlier work") { return :asks_about_both }
  if outcome.text().contains("Earlier work isn't saved") { return :asks_about_earlier }
  :nothing
}

// Whether `line` gives the name and the fork. After a C fork it has A4, which is three fifths above
// C4 and an octave down.
fn shows_top_row(line: Str, work: Work) -> Bool {
  (fork, figure) = work.reference
  rest = line.strip_prefix("Harpsichord Temperament Bench {work.title()} {fork} = {figure} Hz")
    else return false
  if fork == "A4" { return rest == "" }

  leftover = if work.absorber < 3 { work.leftover_cents() } else { 0.0 }
  cents = work.settings[..3].sum(setting => setting.cents()) + leftover
  a4 = model.number(figure) / 2.0 * 1.5.powi(3) / 2.0 * (cents / 1200.0).exp2()
  [",", "A4", "=", shown, "Hz"] = rest.words().list() else return false
  shown.cut('.').1?.size == 2 and model.is_rounded(shown, a4)
}

// Whether `line` says what's left over, where it goes and what it makes of that fifth.
fn shows_leftover(line: Str, work: Work) -> Bool {
  leftover = work.leftover_cents()
  fifth = work.settings[work.absorber].cents() + leftover
  outcome = if fifth.abs() < 1e-8 {
    "pure"
  } else {
    "{fifth.abs().to_fixed(2)}¢ {if fifth > 0.0 { "wide" } else { "narrow" }}"
  }

  (cents, some(rest)) = line.trim_prefix("* Leftover ").cut_text("¢ (") else return false
  (commas, some(ending)) = rest.cut_text(") ") else return false
  model.shows_cents(cents, leftover)
    and model.shows_commas(if commas == "none" { "0" } else { commas }, leftover)
    and ending == "goes to {model.names_around_circle(7)[work.absorber]}, which is {outcome}."
}

fn expect_same_as_plain_bench(presses: [Press]) {
  Fs.files["tuning-sheet-1.txt"] = copy old_sheet.bytes
  size = (100, 24)
  var driver = Driver.new(App.new(), size), bench = Bench {}
  for press in presses {
    bench.press(press)
    Fs.free_bytes = if press == :failed_save { 0 } else { 1_000_000 }
    outcome = driver.press(press.keys)
    expect response_shown(outcome) == bench.response

    // The keys after a quit go on from the same bench, so that a run can try q many times.
    if outcome.has_quit {
      driver = Driver.new(outcome.app, size)
      continue
    }

    lines = outcome.lines()
    expect shows_top_row(lines[0].words().list().join(" "), bench.work)
    expect shows_leftover(lines[1], bench.work)
    expect outcome.selected_row().contains(model.names_around_circle(7)[bench.selected])

    comma = if bench.is_syntonic { "syntonic comma (S)" } else { "Pythagorean comma (P)" }
    expect outcome.app.step.title() == "1/{bench.divisor} {comma}"
    for at, fifth in outcome.app.tuning.temperament.fifths() {
      if at == bench.work.absorber { continue }
      expect Amount { p: fifth.pythagorean, s: fifth.syntonic } == bench.work.settings[at]
    }
  }
}

test "the bench does what the plain one does, key by key" (presses: Presses) {
  expect_same_as_plain_bench(presses)
}

test "no key disturbs what it isn't for, once everything has been changed" {
  changes = [Press.meantone, :absorb, :down, :coarser, :widen, :comma, :narrow]
  pitch: Press = each(:pitch_440, :fork_c440)
  expect_same_as_plain_bench(changes + [pitch, :name, each(Press.all), :narrow, :undo, :undo])
}

test "every size of step narrows by its own fraction of either comma" {
  var presses: List<Press> = [:finer, each(:finer, :comma)]
  for _ in 0..9 { presses.extend([:narrow, :coarser]) }
  expect_same_as_plain_bench(presses)
}

// Generated keys alone would seldom get so far.
test "the bench does what the plain one does, from a fifth that's at a limit" (
  presses: Presses,
  is_wide: Bool,
) {
  step: Press = if is_wide { :widen } else { :narrow }
  to_limit = List.filled(7, Press.coarser) + List.filled(11, step)
  expect_same_as_plain_bench(to_limit + presses)
}

test "q asks just when the plain bench does, after every key" (presses: Presses) {
  expect_same_as_plain_bench(presses.flat_map(press => [press, Press.quit]))
}

// Among these few keys, work is often replaced twice, or saved and then undone.
const work_presses = [
  Press.narrow,
  :widen,
  :all_pure,
  :equal,
  :undo,
  :undo,
  :save,
  :failed_save,
  :newest,
  :oldest,
]

type Choices = List<u8> where it.size <= 30

test "q asks just when it should, however work is replaced, saved and undone" (choices: Choices) {
  presses = choices.flat_map(choice => [work_presses[choice % work_presses.size], Press.quit])
  expect_same_as_plain_bench([Press.narrow, :equal] + presses)
}
