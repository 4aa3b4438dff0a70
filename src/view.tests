// A Session runs the view with no terminal.
import io
import sim
import system { FakeDisk }
import extra/tui { Frame }
import ./interface
import ./model { Edit, Extreme }
import ./notes { Note }
import ./reference { Reference }
import ./sheet
import ./temperament { Preset }

with Fs, Disk, FileInfo, FileControl = FakeDisk.new()

const up = "\x1b[A"
const down = "\x1b[B"
const right = "\x1b[C"
const left = "\x1b[D"
const escape = "\x1b"

fn render(edit session: ui.Session, edit app: App) -> Frame {
  session.render((edit provider) => with ui.View = edit provider { interface.update(edit app) })
}

fn type_keys(keys: Str, size: (Int, Int) = (80, 24)) -> (App, Frame) {
  var app = App.new(), session = ui.Session.new(size)
  session.send_keys(keys, uses_alt: false)
  frame = render(edit session, edit app)
  (app, frame)
}

fn screen_after(keys: Str) -> Text { type_keys(keys).1.text() }

fn fifths_after(keys: Str) -> Text {
  type_keys(keys).0.tuning.temperament.fifths().map(fifth => fifth.fractions_text()).join(", ")
}

test "the screen shows the leftover and the fifth that has it" {
  expect screen_after("").contains("Leftover -23.46¢ (-1 P) goes to G♯–E♭, which is 23.46¢ narrow.")
  expect screen_after("").contains("G♯–E♭* -1 P          -23.46")
  expect screen_after("ea").contains("Leftover 0.00¢ (none) goes to C–G, which is 1.96¢ narrow.")
}

// The screen's words, however they're wrapped or padded. A line may also break after a dash.
fn words(frame: Frame) -> Text { frame.text().replace("–\n", "–").words().list().join(" ") }

// These make the step half a comma.
const halves = "]".repeat(7)

// Keys that make a leftover of two octaves, in long fractions of both commas. They take every fifth
// to both limits, and then bring C–G back a little.
const ugly_keys =
  halves + ("+".repeat(10) + "c" + "+".repeat(10) + "cj").repeat(12) + "[[[-c-[[-c-[-c-"

const ugly_leftover =
  "Leftover -2475.57¢ (-15269/280 S -15549/280 P) goes to G♯–E♭, which is 2475.57¢ narrow."

test "the leftover stays in view, however ugly it gets and wherever the selection is" {
  frame = type_keys(ugly_keys + each("", "k"), each((200, 60), (80, 24), (40, 12), (24, 8))).1
  expect words(frame).contains(ugly_leftover)
}

test "the leftover has no limit, and is still shown and saved with every fifth at its own" {
  keys = halves + ("-".repeat(10) + "j").repeat(12)
  leftover = "Leftover +1266.84¢ (+54 P) goes to G♯–E♭, which is 1266.84¢ wide."
  expect words(type_keys(keys + "s", each((80, 24), (24, 8))).1).contains(leftover)
  expect io.read_text("./tuning-sheet-1.txt").contains(leftover)
  expect fifths_after(keys).count("-5 P") == 11
  expect words(type_keys(keys).1).contains("E♭4–G♯4 4th narrow 908.49 │")
}

test "the question about the reference pitch doesn't hide the leftover" {
  screen = words(type_keys("mr0\r", each((40, 8), (24, 8), (80, 24))).1)
  expect screen.contains("Leftover +41.06¢ (+3 S -1 P) goes to G♯–E♭, which is 35.68¢ wide.")
  expect screen.contains("Reference pitch") and screen.contains("Type 100 to 1000 Hz")
}

test "no question or message hides the leftover, down to a screen of 24 by 8" {
  var app = type_keys(ugly_keys).0, session = ui.Session.new((80, 24))
  long = "9".repeat(200) + "\r"
  named = "n" + "調".repeat(30) + "\r"
  session.send_keys(each("", "r", "r0\r", "r" + long, "n" + long, named, "s", "q", "kkkk-", "j+"))
  for columns in [24, 25, 40, 79, 80, 200] {
    for rows in 8..=25 {
      session.resize((columns, rows))
      expect words(render(edit session, edit app)).contains(ugly_leftover)
    }
  }
}

test "each fifth is beside the third on its note, in circle order" {
  rows = screen_after("m").lines().filter(line => line.contains("│"))
  expect rows.size == 13
  expect rows[1].starts_with("> C–G    -1/4 S         -5.38") and rows[1].contains("│ C–E     0.00")
  expect rows[6].starts_with("  B–F♯ ") and rows[6].contains("│ B–E♭  +41.06 ██")
  expect rows[12].starts_with("  F–C ") and rows[12].contains("│ F–A ")
}

test "a third is colored by its distance from pure" {
  runs = type_keys("m").1.runs().flat_map(row => row)
  colors =
    ["C–E", "B–E♭"].map(name => runs.first_where(run => run.text.contains(name))?.style.color)
  expect colors == [tui.Color.numbered(38), tui.Color.numbered(197)]
}

test "the leftover has the color of the fifth that absorbs it" {
  colors = ["e", "m", "-------"].map(keys => {
    type_keys(keys).1.runs()[1].first_where(run => run.text.contains("Leftover"))?.style.color
  })

  expect colors == [tui.Color.numbered(34), tui.Color.numbered(197), tui.Color.numbered(202)]
}

test "a short screen scrolls to the selected fifth" {
  root = each(Note.all)
  frame = type_keys("j".repeat(Int(root)), (40, 16)).1
  expect ui.highlighted_text(frame).contains(root.fifth_name())
}

test "the list of keys never crowds out the selected fifth, down to a screen of 24 by 8" {
  var app = type_keys(each("k", "mjjjjj", "e-")).0, session = ui.Session.new((80, 24))
  for columns in [24, 25, 40, 79, 80, 200] {
    for rows in 8..=25 {
      session.resize((columns, rows))
      expect ui.highlighted_text(render(edit session, edit app)).contains(app.selected.fifth_name())
    }
  }
}

test "the selected fifth stays in view when the leftover or a message takes another row" {
  (keys, size) = each(("-", (24, 8)), ("-s", (24, 9)), ("-kkkk-", (24, 17)))
  (app, frame) = type_keys(keys, size)
  expect ui.highlighted_text(frame).contains(app.selected.fifth_name())
}

test "the question before quitting is whole on a screen of 24 by 8" {
  expect words(type_keys("-q", (24, 8)).1).contains("or q again to quit.")
  expect words(type_keys("-" + each("p", "e", "m") + "q", (24, 8)).1)
    .contains("Earlier work isn't saved: u goes back to it, and q again quits.")
}

// Draws the bench at every height from 8 rows up, and checks what gives way to what.
fn expect_room_for_what_matters(edit app: App, columns: Int) {
  for rows in 8..=32 {
    var session = ui.Session.new((columns, rows))
    frame = render(edit session, edit app)
    screen = words(frame)
    expect screen.contains(app.tuning.temperament.leftover_text())

    leftover_end = frame.text().lines().find_where(line => line.ends_with("."))
      else panic("the leftover has no end")
    rows_left = rows - leftover_end - 1
    (opening, ending) = match app.notice {
      none => ("Step:", "{app.step.amount().cents().to_fixed(2)}¢")
      some(:quit_question(message)) => (message.first_bytes(17), message.last_bytes(16))
      some(:done(message) | :refused(message)) => (message.first_bytes(9), message.last_bytes(7))
    }

    // The status has a row before anything else, and the selected fifth has the next. Only a
    // question may take that one too, and nothing else may cut the status short.
    expect screen.contains(opening) or rows_left == 0
    has_selected = ui.highlighted_text(frame).contains(app.selected.fifth_name())
    is_whole = screen.cut_text(opening).1 is some(rest) and rest.contains(ending)
    if app.notice is some(:quit_question(_)) {
      expect (is_whole or rows_left < 3) and (has_selected or rows_left <= 3)
    } else {
      expect has_selected or rows_left <= 1
      expect is_whole or not ["Fifth", "↑↓", "─"].any(extra => screen.contains(extra))
    }
  }
}

type Columns = Int where 24 <= it <= 130

test "whatever the temperament and the message, the selected fifth and the status come first" (
  preset: Preset,
  edits: List<Edit>,
  selected: Note,
  far: Extreme?,
  columns: Columns,
) {
  set_time_limit(120s)  // Each input draws 250 screens.

  var app = App { ..App.new(), selected }, session = ui.Session.new((80, 24))
  app.tuning.temperament = far?.temperament() else model.edited(preset, edits)

  // These leave no message, a refusal, a failed save, the question and a sheet's name.
  for (keys, free_bytes) in [("j", 0), ("ka-", 0), ("s", 0), ("q", 0), ("s", 1_000_000)] {
    Fs.free_bytes = free_bytes
    session.send_keys(keys)
    _ = render(edit session, edit app)
    for width in [24, columns] { expect_room_for_what_matters(edit app, width) }
  }
}

test "the question about earlier work gets the same room as the other" {
  var app = type_keys(each("-eq", "-mq", ugly_keys + "s-p" + ugly_keys + "q")).0
  expect app.notice is some(:quit_question(_)) and not app.has_unsaved_work()
  for columns in [24, 40, 80] { expect_room_for_what_matters(edit app, columns) }
}

test "so does the question about both" {
  var app = type_keys(each("-e-q", "-m-q", "-p" + ugly_keys + "q")).0
  expect app.notice is some(:quit_question(message)) and message.contains("nor is earlier work")
  for columns in [24, 40, 80] { expect_room_for_what_matters(edit app, columns) }
}

test "a screen of any size can be drawn" (columns: u8, rows: u8) {
  _ = type_keys("m", (Int(columns), Int(rows)))
}

test "the pointer marks the selected fifth alone, for a terminal with no highlighting" {
  root = each(Note.all)
  marked = screen_after("j".repeat(Int(root))).lines().filter(line => line.starts_with(">"))
  expect marked.size == 1 and marked[0].starts_with("> {root.fifth_name()}")
}

test "the list of keys is whole at 80 by 24, and says what each key does" {
  expect screen_after("").replace("\u{a0}", " ").lines().last_items(2) == [
    "↑↓ pick  ← narrow  → widen  0 pure  a absorb here  [ ] step  c comma  p all pure",
    "e equal  m meantone  r reference pitch  n name  u undo  s save  o open  q quit",
  ]
}

test "the selection goes around the circle" {
  expect type_keys(up).0.selected == :f
  expect type_keys(down + "j").0.selected == :d
  expect type_keys("j".repeat(12)).0.selected == :c
}

test "the absorber makes up for a fifth that's narrowed or widened" {
  expect fifths_after(left) == "-1/12 P, 0, 0, 0, 0, 0, 0, 0, -11/12 P, 0, 0, 0"
  expect fifths_after(right + "+") == "+1/6 P, 0, 0, 0, 0, 0, 0, 0, -7/6 P, 0, 0, 0"
  expect fifths_after("---0") == fifths_after("")
}

test "Werckmeister III and Kirnberger III can be typed in" {
  expect fifths_after("]]]]]-j-j-jjj-") == "-1/4 P, -1/4 P, -1/4 P, 0, 0, -1/4 P, 0, 0, 0, 0, 0, 0"
  expect fifths_after("c]]]]]-j-j-j-jjja")
    == "-1/4 S, -1/4 S, -1/4 S, -1/4 S, 0, 0, +1 S -1 P, 0, 0, 0, 0, 0"
}

test "a well temperament that's typed in is a starting point, and so isn't unsaved work" {
  expect quits_after("]]]]]-j-j-jjj-q") and not quits_after("]]]]]-j-j-jjj-aq")
}

// The name in the top row.
fn name_after(keys: Str) -> Text {
  top_row = screen_after(keys).lines()[0].trim_prefix("Harpsichord Temperament Bench")
  top_row.cut_last('A').0.trim()
}

test name_after {
  ""                 => "pure fifths"
  "e"                => "equal temperament"
  "mr440\r"          => "quarter-comma meantone"
  "ea"               => "Untitled"
  "]]]]]-j-j-jjj-"   => "Werckmeister III"
  "]]]]]-j-j-jjj--"  => "Untitled"
  "]]]]]-j-j-jjj--+" => "Werckmeister III"
}

test "my name stays through changes to fifths, absorber and pitch, but not a starting point" {
  expect name_after("n  Couperin à Paris \r-j+0ar440\r") == "Couperin à Paris"
  expect name_after("nMine\r" + each("p", "-p")) == "pure fifths"
  expect name_after("nMine\r" + each("p", "e", "m") + "u") == "Mine"
}

test "an empty name removes mine, Esc leaves it, and u brings it back" {
  expect name_after("-nMine\rn\r") == "Untitled"
  expect name_after("-nMine\r" + each("n\ru", "nOther\ru", "nOther" + escape)) == "Mine"
}

test "a name that's refused is left to be corrected" {
  typed = each("vallotti", "UNTITLED", "a".repeat(31))
  app = type_keys("n{typed}\r").0
  expect app.tuning == App.new().tuning and app.mode == :asking(:name, typed)
  expect type_keys("n{typed}\r" + escape).0 == App.new()
  expect name_after("n{typed}\r\x7f\r") == typed.first_bytes(typed.size - 1)
}

test "one of the bench's names is refused, wherever its spaces are" {
  typed = each("WerckmeisterIII", "youngii", "EqualTemperament", "Val lotti", "Un titled")
  expect shows("n{typed}\r", "Only the bench gives that name.")
  expect name_after("n{typed}\r") == "pure fifths"
  for other in ["Young I", "Werckmeister IV"] { expect name_after("n{other}\r") == other }
}

test "a name that can't be seen removes mine" {
  expect name_after("nMine\rn\u{200b}\r") == "pure fifths"
}

test "the longest name is whole at 80 columns, beside the longest pitch" {
  name = each("é", "e\u{301}", "調").repeat(30)
  top_row = screen_after("n{name}\rr999.999\r").lines()[0]
  expect top_row.contains(name) and top_row.ends_with("  A4 = 999.999 Hz")
}

test "naming alone doesn't make q ask" {
  expect quits_after(each("nMine\rq", "nMine\req", "-snMine\rq"))
}

test "a narrow top row gives up the program's title, then the name, and keeps the pitch" {
  top_rows = [66, 65, 24].map(columns => Text(type_keys("m", (columns, 24)).1.text().lines()[0]))
  expect top_rows == [
    "Harpsichord Temperament Bench  quarter-comma meantone  A4 = 415 Hz",
    "quarter-comma meantone                                A4 = 415 Hz",
    "quarter-co…  A4 = 415 Hz",
  ]
}

test "the step stops at its finest and its coarsest" {
  expect screen_after("[[[").contains("Step: 1/24 Pythagorean comma (P), 0.98¢")
  expect screen_after("c" + "]".repeat(20)).contains("Step: 1/2 syntonic comma (S), 10.75¢")
}

test "the absorber can't be set, and the screen says why until the next key" {
  keys = "jjjjjjjj" + each("-", "+", "0")
  expect type_keys(keys).0.tuning.temperament == Temperament.new(:pure)
  expect screen_after(keys).contains("G♯–E♭ absorbs the leftover.")
  expect not screen_after(keys + "j").contains("absorbs the leftover.")
}

test "a key that's held down stops at 5 commas, where the rate is still right" {
  set_time_limit(120s)  // Each key draws a screen.

  screen = words(type_keys(halves + "-".repeat(5000)).1)
  expect screen.contains("C–G -5 P -117.30 C4–G4 5th narrow 51.72 │")
}

const limit_refusal = "The limit is 5 commas of each kind, either way."

// Presses `step` after `keys`, and expects the limit to refuse it and nothing else to change.
fn expect_stopped_by_limit(keys: Str, step: Str) {
  (app, frame) = type_keys(keys + step)
  expect App { ..app, notice: none } == type_keys(keys).0
  expect frame.text().contains(limit_refusal) and not screen_after(keys).contains(limit_refusal)
}

test "a fifth can be narrowed by exactly 5 commas, and the step past that isn't one to undo" {
  keys = halves + "-".repeat(10)
  screen = words(type_keys(keys).1)
  expect screen.contains("C–G -5 P -117.30 C4–G4 5th narrow 51.72 │")
  expect screen.contains("Leftover +93.84¢ (+4 P)")
  expect_stopped_by_limit(keys, "-")
  expect words(type_keys(keys + "-u").1).contains("C–G -9/2 P -105.57 C4–G4 5th narrow 46.39 │")
}

test "a fifth can be widened by exactly 5 commas" {
  keys = halves + "+".repeat(10)
  expect words(type_keys(keys).1).contains("C–G +5 P +117.30 C4–G4 5th wide 48.33 │")
  expect_stopped_by_limit(keys, "+")
}

test "a step that would pass the limit is refused whole, and a finer one still fits" {
  keys = halves + "-".repeat(9) + "[-"
  expect words(type_keys(keys).1).contains("C–G -29/6 P -113.39 C4–G4 5th narrow 49.94 │")
  expect_stopped_by_limit(keys, "-")
  expect fifths_after(keys + "-[[[-").starts_with("-5 P,")
}

test "each comma has a limit of its own" {
  keys = halves + "-".repeat(10) + "c" + "-".repeat(10)
  expect words(type_keys(keys).1).contains("C–G -5 S -5 P -224.83 C4–G4 5th narrow 102.31 │")
  expect_stopped_by_limit(keys, "-")
}

test "a step back from the limit, and 0, still work" {
  keys = halves + "-".repeat(11)
  expect fifths_after(keys + "+").starts_with("-9/2 P,")
  expect fifths_after(keys + "0") == fifths_after("")
}

test "an absorber that's past the limit is refused for being the absorber" {
  expect screen_after(ugly_keys + "kkkk" + each("-", "+", "0")).contains("absorbs the leftover.")
}

const bold_red = Style { color: :red, bold: true }

fn style_of(message: Str, keys: Str) -> Style? {
  runs = type_keys(keys).1.runs().flat_map(row => row)
  runs.first_where(run => run.text.contains(message))?.style
}

test "every refusal is in bold red" {
  Fs.free_bytes = 0
  expect style_of("absorbs the leftover.", "kkkk" + each("-", "+", "0")) == bold_red
  expect style_of(limit_refusal, halves + each("-", "+").repeat(11)) == bold_red
  expect style_of("nothing to undo.", "u") == bold_red
  expect style_of("Not saved", "s") == bold_red
  expect style_of("Only the bench", "nvallotti\r") == bold_red
  expect style_of("A name can", "n{"a".repeat(31)}\r") == bold_red
  for typed in ["99.999", "1000.001", "44", "4150", "x"] {
    expect style_of("Type 100 to 1000 Hz", "r{typed}\r") == bold_red
  }
}

test "green is for something done, and not for a question" {
  expect style_of("Started from", "e") == Style { color: :green }
  expect style_of("Saved the sheet", "s") == Style { color: :green }
  expect style_of("isn't saved", each("-q", "-eq")) == bold_red
}

test "a starting point replaces the whole temperament" {
  expect type_keys("-jap").0.tuning.temperament == Temperament.new(:pure)
  expect type_keys("-jae").0.tuning.temperament == Temperament.new(:equal)
  expect type_keys("-jam").0.tuning.temperament == Temperament.new(:meantone)
}

test "a starting point leaves the step as it is" {
  expect screen_after("c]]]]]" + each("p", "e", "m") + "j").contains("Step: 1/4 syntonic comma (S)")
}

test "the other keys for a job do the same as the first" {
  (first, other) = each(("k", up), ("j", down), ("-", left), ("-", "h"), ("+", "l"), ("+", "="))
  expect type_keys(other).0 == type_keys(first).0
}

test "a narrow fifth that's played as a fourth is shown as a wide fourth" {
  screen = words(type_keys("er440\rj").1)
  expect screen.contains("C–G -1/12 P -1.96 C4–G4 5th narrow 0.89 │")
  expect screen.contains("G–D -1/12 P -1.96 D4–G4 4th wide 1.33 │")
  expect screen.contains("D4–G4 fourth, wide, 1.33/s: 4 × D4 = 1174.66 Hz, 3 × G4 = 1175.99 Hz")
  expect screen.contains("G4–B4 major third, wide, 15.56/s: 5 × G4 = 1959.98 Hz")
}

test "the partials under the table are those of the selected fifth and its third" {
  at = each(0..12)
  (app, frame) = type_keys("m-jjj+r392.5\rkkk" + "j".repeat(at))
  hertz = model.frequencies(app.tuning.temperament, 392.5)
  lines = frame.text().lines().filter(line => line.contains("×"))
  expect lines.size == 2
  for index, semitones in [7, 4] {
    keys = model.keys_to_play(model.names_around_circle(semitones)[at])
    (low_key, some(high_key)) = keys.cut_text("–") else panic("{keys} isn't a pair")
    model.Heard { interval, width, rate, low, high } = model.listen(hertz, keys)
    expect lines[index]
      == "{keys} {interval}, {width}, {rate.to_fixed(2)}/s: "
        + "{low.number} × {low_key} = {low.hertz.to_fixed(2)} Hz, "
        + "{high.number} × {high_key} = {high.hertz.to_fixed(2)} Hz"
  }
}

// These are exactly 1002.375 and 990.045.
test "a partial that's exactly halfway is rounded up, so a pure pair shows one figure twice" {
  expect shows("rC528\rjjjj", "3 × E4 = 1002.38 Hz, 2 × B4 = 1002.38 Hz")
  expect shows("r440.02\rjjjj", "3 × E4 = 990.05 Hz, 2 × B4 = 990.05 Hz")
}

// By an outside calculation, these two rates are 111.32499999999976… and 187.08499999999999799….
test "a rate that's a hair under halfway between two figures is rounded down" {
  keys = "+".repeat(21) + "c" + "+".repeat(55) + "r808.168\rs"
  screen = words(type_keys(keys).1)
  expect screen.contains("C4–G4 5th wide 111.32 │") and screen.contains("wide, 111.32/s")
  sheet = io.read_text("./tuning-sheet-1.txt").words().list().join(" ")
  expect sheet.contains("C4–G4 fifth wide 111.32 6679 ")

  expect screen_after("+".repeat(49) + "c]-r973.5\r").contains("major third, wide, 187.08/s")
}

// These are exactly 330.015 and 931.5.
test "an A fork's notes and the pitch to listen at keep a float's rounding on a sheet" {
  _ = type_keys("r440.02\rs")
  expect io.read_text("./tuning-sheet-1.txt").contains("\nE4    330.01  E–B ")

  _ = type_keys("r414\rs")
  lines = io.read_text("./tuning-sheet-2.txt").lines()
  expect lines.first_where(line => line.contains("E4–B4"))?.ends_with(" 932 Hz (3:2)") == true
}

test "a wide screen has the thirds' beat rates too" {
  screen = words(type_keys("er440\r", (130, 40)).1)
  expect screen.contains("C–E +13.69 C4–E4 3rd wide 10.38")
  expect screen.contains("G♯–C +13.69 C4–G♯4 6th narrow 16.48")
}

test "the reference pitch is typed in, and outlasts a new starting point" {
  expect screen_after("").contains("A4 = 415 Hz")
  expect screen_after("r392.5\rm").contains("A4 = 392.5 Hz")
}

test "a reference may have an exponent or a plus sign" {
  expect shows("r4e2\r", "A4 = 400 Hz") and shows("r+440\r", "A4 = 440 Hz")
}

test "a reference that isn't a pitch is refused, and its keys do nothing else" {
  keys = "r" + each("", "0", "-440", "meq") + "\r"
  expect screen_after(keys).contains("Type 100 to 1000 Hz")
  expect type_keys(keys + escape).0 == App.new()
}

test "the reference can be at either end of its range" {
  expect words(type_keys("er100\r").1).contains("C4–G4 5th narrow 0.20 │")
  expect words(type_keys("er1000\r").1).contains("C4–G4 5th narrow 2.01 │")
}

test "a reference outside 100 to 1000 Hz is left to be corrected, and the range is given" {
  typed = each("99.999", "1000.001", "44", "4150", "9000000000000000")
  (app, frame) = type_keys("er{typed}\r")
  expect app.tuning == type_keys("e").0.tuning and app.mode == :asking(:reference, typed)
  expect frame.text().contains("A4 = 415 Hz") and frame.text().contains("100 to 1000 Hz")
}

test "the reference can be set or left on a screen that has no room to ask for it" {
  size = (each(0, 1, 24), each(0, 1, 2, 5))
  expect type_keys("r440\r", size).0.tuning.reference == Reference.a4(440)
  expect type_keys("r440" + escape, size).0 == App.new()
}

test "a reference that's half typed outlasts a change of size" {
  var app = App.new(), session = ui.Session.new((80, 24))
  for (keys, size) in [("r4", (80, 24)), ("4", (40, 8)), ("0\r", (80, 24))] {
    session.resize(size)
    session.send_keys(keys)
    _ = render(edit session, edit app)
  }

  expect app.tuning.reference == Reference.a4(440)
}

test "a refused reference can be corrected" {
  screen = screen_after("r44o\r\x7f0\r")
  expect screen.contains("A4 = 440 Hz") and not screen.contains("Type 100")
}

test "the question shows how to type both forks, and goes on showing it after a refusal" {
  screen = screen_after(each("r", "r5", "rG392\r"))
  expect screen.contains("440 or A440 for A4, or C523.3 for a C fork's C5")
  expect words(type_keys("r", (24, 8)).1).contains("such as 415 or C523.3")
}

fn shows(keys: Str, text: Str) -> Bool { words(type_keys(keys).1).contains(text) }

test "a C fork outlasts a starting point, which moves A instead" {
  expect shows("rC523.3\re", "equal temperament C5 = 523.3 Hz, A4 = 440.04 Hz * Leftover")
  expect shows("rC523.3\re", "C4–G4 5th narrow 0.89 │")

  keys = "rC523.3\rem"
  expect shows(keys, "C5 = 523.3 Hz, A4 = 437.44 Hz") and quits_after(keys + "q")
  expect shows(keys, "C4–G4 5th narrow 2.43 │") and shows(keys, "D4–G4 4th wide 3.64 │")
}

test "with a C fork, A moves with a fifth between C and A, and not with one beyond" {
  expect shows("rc 512\r", "C5 = 512 Hz, A4 = 432.00 Hz")
  expect shows("rc 512\r-", "C5 = 512 Hz, A4 = 431.51 Hz")
  expect shows("rc 512\r-", "C4–G4 5th narrow 0.87 │")
  expect shows("rc 512\r-jjjjjj-", "C5 = 512 Hz, A4 = 431.51 Hz")
}

test "the figure on a middle C fork is taken as C5" {
  expect shows("rC256\r", "C5 = 256 Hz, A4 = 216.00 Hz")
  expect shows("rC256\r", "C4–E4 major third, wide, 8.00/s: 5 × C4 = 640.00 Hz, 4 × E4 = 648.00 Hz")
}

test "changing forks can be undone, and alone doesn't make q ask" {
  keys = "erC523.3\rra440\r"
  expect shows(keys, "A4 = 440 Hz") and not shows(keys, "C5")
  expect shows(keys + "u", "C5 = 523.3 Hz, A4 = 440.04 Hz")
  expect shows(keys + "uu", "temperament A4 = 415 Hz")
  expect type_keys("erC415\ru").0.tuning == type_keys("e").0.tuning
  expect quits_after(each("rC523.3\rq", "-srC523.3\rq", keys + "q"))
}

test "a fork that's mistyped is refused, and left to be corrected" {
  typed = each("C", "C99.999", "C1000.001", "C523.2511", "G392", "523.3C")
  keys = "r{typed}\r"
  expect type_keys(keys).0.mode == :asking(:reference, typed)
  expect style_of("Type 100 to 1000 Hz, with up to 3 decimals. Only A or C", keys) == bold_red
  expect type_keys(keys + escape).0 == App.new() and shows(keys + escape, "A4 = 415 Hz")
  expect shows(keys + escape + "u", "There's nothing to undo.")
}

test "a name of 30 letters is whole at 80 columns, beside both pitches" {
  name = each("m", "é", "e\u{301}").repeat(30)
  top_row = screen_after("rC999.999\rn{name}\r").lines()[0]
  expect top_row.contains(name) and top_row.ends_with("  C5 = 999.999 Hz, A4 = 843.75 Hz")
}

test "a narrow top row gives up the title, then the name, and then A4 before the C fork" {
  top_rows = [84, 80, 44, 24].map(columns => {
    Text(type_keys("rC523.3\rm", (columns, 24)).1.text().lines()[0])
  })

  expect top_rows == [
    "Harpsichord Temperament Bench  quarter-comma meantone  C5 = 523.3 Hz, A4 = 437.44 Hz",
    "quarter-comma meantone                             C5 = 523.3 Hz, A4 = 437.44 Hz",
    "quarter-comm…  C5 = 523.3 Hz, A4 = 437.44 Hz",
    "…  C5 = 523.3 Hz, A4 = …",
  ]
}

test "s saves the sheet for what's on the screen, once, and names the file" {
  (app, frame) = type_keys("mr440\rs")
  expect frame.text().contains("Saved the sheet as tuning-sheet-1.txt.")
  expect Fs.files.keys() == ["tuning-sheet-1.txt"]
  expect Fs.files["tuning-sheet-1.txt"] == sheet.text(app.tuning).bytes
}

test "a sheet that can't be saved is reported, and leaves no file" {
  Fs.free_bytes = 0
  expect screen_after("s").contains("Not saved") and Fs.files.is_empty()
}

test "whatever the disk does, an old sheet is kept and the screen says if there's a new one" {
  io.save("./tuning-sheet-1.txt", "last week's")
  (app, frame) = simulate(() => type_keys("-s"))
  if frame.text().contains("Not saved") {
    expect app.has_unsaved_work()
  } else {
    expect frame.text().contains("Saved the sheet as tuning-sheet-2.txt.")

    // The power fails as soon as the tuner has been told.
    Disk.restart(Sim.below(9))
    expect io.read_text("./tuning-sheet-2.txt") == sheet.text(app.tuning)
  }

  expect io.read_text("./tuning-sheet-1.txt") == "last week's"
}

test "a failed save is reported in view of the leftover, down to a screen of 24 by 8" {
  Fs.free_bytes = 0
  screen = words(type_keys(ugly_keys + "s", each((24, 8), (40, 8), (24, 25), (80, 24))).1)
  expect screen.contains(ugly_leftover) and screen.contains("Not saved")
}

test "u undoes one change of any kind" {
  change = each("-", "+", "0", "a", "p", "e", "m", "r440\r", "nMine\r")
  expect type_keys("--" + change).0.tuning != type_keys("--").0.tuning
  expect type_keys("--" + change + "u").0.tuning == type_keys("--").0.tuning
}

test "a key that changed nothing leaves nothing to undo" {
  expect screen_after("0pjjjjjjjja-u").contains("There's nothing to undo.")
}

fn quits_after(keys: Str) -> Bool {
  var app = App.new(), session = ui.Session.new((80, 24))
  session.send_keys(keys)
  _ = render(edit session, edit app)
  session.has_quit()
}

test "q asks first if a temperament would be lost" {
  expect quits_after(each("q", "mq", "-uq", "-sq", "-qq", "-qsq"))
  expect not quits_after(each("-q", "-s-q", "-qjq"))
  expect screen_after("-q").contains("q again to quit")
}

test "q quits at once after a refused key, which isn't unsaved work" {
  expect quits_after("kkkk-q")
}

test "a temperament that was saved at any time in this run isn't unsaved work" {
  expect quits_after(each("-s-suq", "-s-sueq", "-s-s+q"))
}

test "a save that failed doesn't count as saved" {
  Fs.free_bytes = 0
  expect not quits_after(each("-sq", "-seq", "-esq"))
}

test "q asks once if a starting point has replaced unsaved work, and says how to get it back" {
  keys = each("-e", "-p", "-m", "-ep", "-e-+", "-er440\r", "-s-p-")
  expect not quits_after(keys + "q") and quits_after(keys + "qq")
  expect screen_after(keys + "q").contains("Earlier work isn't saved: u goes back to it")
}

test "u brings back the work that was replaced, and q then asks about that" {
  expect fifths_after("-equ") == "-1/12 P, 0, 0, 0, 0, 0, 0, 0, -11/12 P, 0, 0, 0"
  expect not quits_after("-equq") and screen_after("-equq") == screen_after("-q")
}

test "q doesn't ask if no unsaved work was replaced, or once that work is saved or all undone" {
  expect quits_after(each("eq", "-seq", "-eusq", "-ep-sq", "-euuq", "-+eq", "r440\req"))
}

test "saving another temperament leaves replaced work unsaved" {
  keys = each("-es", "-o\rs", "-e-mus", "-e-qs")
  expect not quits_after(keys + "q") and quits_after(keys + "qq")
  expect screen_after(keys + "q").contains("Earlier work isn't saved: u goes back to it")
}

test "q asks once about both the bench and replaced work, and doing as it says saves both" {
  expect shows("-e-q", "This isn't saved, nor is earlier work: s saves, u undoes, q again quits.")
  expect not quits_after("-e-q") and quits_after("-e-qq")
  expect shows("-e-qsquu", "C4–G4 5th narrow 0.83") and quits_after("-e-qsquusq")
}

test "q asks until the first of several replacings is undone" {
  expect not quits_after("-e-m" + "u".repeat(each(0..=3)) + "q")
  expect quits_after("-e-muuuuq")
}

type Choices = List<u8> where it.size <= 60

test "after any keys, the screen has the leftover and rates that the plain model hears" (
  choices: Choices,
) {
  keys = "jk-+0a[]cpemu".char_list()
  (app, frame) = type_keys(choices.map(choice => "{keys[choice % keys.size]}").join(""))
  expect frame.text().contains(app.tuning.temperament.leftover_text())

  hertz = model.frequencies(app.tuning.temperament, 415.0)
  rows = frame.text().lines().filter(line => line.contains("│"))
  expect rows.size == 13
  for row in rows[1..] {
    [pair, interval, width, rate] =
      row.cut_text("│").0.words().list().last_items(4) else panic("{row} has no beat rate")
    heard = model.listen(hertz, pair)
    expect (interval == "5th") == (heard.interval == "fifth") and width == heard.width
    expect rate.to_float() is some(shown) and (shown - heard.rate).abs() <= 0.005001
  }
}
