// What the screen shows, from the top down.
import io
import system { FakeDisk }
import ./driver {
  Driver, bold_red, green, halves, limit_refusal, run, run_from, squeezed, ugly_keys,
}
import ./model { Edit, Extreme }
import ./notes { Note }
import ./temperament { Preset }

with Fs, Disk, FileInfo, FileControl = FakeDisk.new()

const ugly_leftover =
  "Leftover -2475.57¢ (-15269/280 S -15549/280 P) goes to G♯–E♭, which is 2475.57¢ narrow."

type Columns = Int where 24 <= it <= 130

type Choices = List<u8> where it.size <= 60

// Draws the bench at every height from 8 rows up, and checks what gives way to what.
fn expect_room_for_what_matters(app: App, columns: Int) {
  for rows in 8..=32 {
    outcome = run_from(app, "", (columns, rows))
    screen = squeezed(outcome.text())
    expect screen.contains(app.tuning.temperament.leftover_text())

    leftover_end =
      outcome.lines().find_where(line => line.ends_with(".")) else panic("the leftover has no end")
    rows_left = rows - leftover_end - 1
    (opening, ending) = match app.notice {
      none => ("Step:", "{app.step.amount().cents().to_fixed(2)}¢")
      some(:quit_question(message)) => (message.first_bytes(17), message.last_bytes(16))
      some(:done(message) | :refused(message)) => (message.first_bytes(9), message.last_bytes(7))
    }

    // The status has a row before anything else, and the selected fifth has the next. Only a
    // question may take that one too, and nothing else may cut the status short.
    expect screen.contains(opening) or rows_left == 0
    has_selected = outcome.selected_row().contains(app.selected.fifth_name())
    is_whole = screen.cut_text(opening).1 is some(rest) and rest.contains(ending)
    if app.notice is some(:quit_question(_)) {
      expect (is_whole or rows_left < 3) and (has_selected or rows_left <= 3)
    } else {
      expect has_selected or rows_left <= 1
      expect is_whole or not ["Fifth", "↑↓", "─"].any(extra => screen.contains(extra))
    }
  }
}

// The top row.

fn name_after(keys: Str) -> Text { run(keys).name() }

test name_after {
  ""                 => "pure fifths"
  "e"                => "equal temperament"
  "mr440\r"          => "quarter-comma meantone"
  "ea"               => "Untitled"
  "]]]]]-j-j-jjj-"   => "Werckmeister III"
  "]]]]]-j-j-jjj--"  => "Untitled"
  "]]]]]-j-j-jjj--+" => "Werckmeister III"
}

test "the longest name is whole at 80 columns, beside the longest pitch" {
  name = each("é", "e\u{301}", "調").repeat(30)
  top_row = run("n{name}\rr999.999\r").lines()[0]
  expect top_row.contains(name) and top_row.ends_with("  A4 = 999.999 Hz")
}

test "a name of 30 letters is whole at 80 columns, beside both pitches" {
  name = each("m", "é", "e\u{301}").repeat(30)
  top_row = run("rC999.999\rn{name}\r").lines()[0]
  expect top_row.contains(name) and top_row.ends_with("  C5 = 999.999 Hz, A4 = 843.75 Hz")
}

test "a narrow top row gives up the program's title, then the name, and keeps the pitch" {
  top_rows = [66, 65, 24].map(columns => run("m", (columns, 24)).lines()[0])
  expect top_rows == [
    "Harpsichord Temperament Bench  quarter-comma meantone  A4 = 415 Hz",
    "quarter-comma meantone                                A4 = 415 Hz",
    "quarter-co…  A4 = 415 Hz",
  ]
}

test "a narrow top row gives up the title, then the name, and then A4 before the C fork" {
  top_rows = [84, 80, 44, 24].map(columns => run("rC523.3\rm", (columns, 24)).lines()[0])
  expect top_rows == [
    "Harpsichord Temperament Bench  quarter-comma meantone  C5 = 523.3 Hz, A4 = 437.44 Hz",
    "quarter-comma meantone                             C5 = 523.3 Hz, A4 = 437.44 Hz",
    "quarter-comm…  C5 = 523.3 Hz, A4 = 437.44 Hz",
    "…  C5 = 523.3 Hz, A4 = …",
  ]
}

// The leftover.

test "the screen shows the leftover and the fifth that has it" {
  expect run("").text().contains("Leftover -23.46¢ (-1 P) goes to G♯–E♭, which is 23.46¢ narrow.")
  expect run("").text().contains("G♯–E♭* -1 P          -23.46")
  expect run("ea").text().contains("Leftover 0.00¢ (none) goes to C–G, which is 1.96¢ narrow.")
}

test "the leftover has the color of the fifth that absorbs it" {
  colors = ["e", "m", "-------"].map(keys => {
    run(keys).frame.runs()[1].first_where(each => each.text.contains("Leftover"))?.style.color
  })

  expect colors == [tui.Color.numbered(34), tui.Color.numbered(197), tui.Color.numbered(202)]
}

test "the leftover has no limit, and is still shown and saved with every fifth at its own" {
  keys = halves + ("-".repeat(10) + "j").repeat(12)
  leftover = "Leftover +1266.84¢ (+54 P) goes to G♯–E♭, which is 1266.84¢ wide."
  expect run(keys + "s", each((80, 24), (24, 8))).shows(leftover)
  expect io.read_text("./tuning-sheet-1.txt").contains(leftover)
  expect run(keys).fifths().count("-5 P") == 11
  expect run(keys).shows("E♭4–G♯4 4th narrow 908.49 │")
}

test "the leftover stays in view, however ugly it gets and wherever the selection is" {
  size = each((200, 60), (80, 24), (40, 12), (24, 8))
  expect run(ugly_keys + each("", "k"), size).shows(ugly_leftover)
}

test "the question about the reference pitch doesn't hide the leftover" {
  outcome = run("mr0\r", each((40, 8), (24, 8), (80, 24)))
  expect outcome.shows("Leftover +41.06¢ (+3 S -1 P) goes to G♯–E♭, which is 35.68¢ wide.")
  expect outcome.shows("Reference pitch") and outcome.shows("Type 100 to 1000 Hz")
}

test "no question or message hides the leftover, down to a screen of 24 by 8" {
  var driver = Driver.new(run(ugly_keys).app)
  long = "9".repeat(200) + "\r"
  named = "n" + "調".repeat(30) + "\r"
  _ = driver.press(each("", "r", "r0\r", "r" + long, "n" + long, named, "s", "q", "kkkk-", "j+"))
  for columns in [24, 25, 40, 79, 80, 200] {
    for rows in 8..=25 { expect driver.resize((columns, rows)).shows(ugly_leftover) }
  }
}

test "a failed save is reported in view of the leftover, down to a screen of 24 by 8" {
  Fs.free_bytes = 0
  outcome = run(ugly_keys + "s", each((24, 8), (40, 8), (24, 25), (80, 24)))
  expect outcome.shows(ugly_leftover) and outcome.shows("Not saved")
}

// The table, and the partials under it.

test "each fifth is beside the third on its note, in circle order" {
  rows = run("m").lines().filter(line => line.contains("│"))
  expect rows.size == 13
  expect rows[1].starts_with("> C–G    -1/4 S         -5.38") and rows[1].contains("│ C–E     0.00")
  expect rows[6].starts_with("  B–F♯ ") and rows[6].contains("│ B–E♭  +41.06 ██")
  expect rows[12].starts_with("  F–C ") and rows[12].contains("│ F–A ")
}

test "the pointer marks the selected fifth alone, for a terminal with no highlighting" {
  root = each(Note.all)
  marked = run("j".repeat(Int(root))).lines().filter(line => line.starts_with(">"))
  expect marked.size == 1 and marked[0].starts_with("> {root.fifth_name()}")
}

test "a third is colored by its distance from pure" {
  colors = ["C–E", "B–E♭"].map(name => run("m").style_of(name)?.color)
  expect colors == [tui.Color.numbered(38), tui.Color.numbered(197)]
}

test "a wide screen has the thirds' beat rates too" {
  outcome = run("er440\r", (130, 40))
  expect outcome.shows("C–E +13.69 C4–E4 3rd wide 10.38")
  expect outcome.shows("G♯–C +13.69 C4–G♯4 6th narrow 16.48")
}

test "a narrow fifth that's played as a fourth is shown as a wide fourth" {
  outcome = run("er440\rj")
  expect outcome.shows("C–G -1/12 P -1.96 C4–G4 5th narrow 0.89 │")
  expect outcome.shows("G–D -1/12 P -1.96 D4–G4 4th wide 1.33 │")
  expect outcome.shows("D4–G4 fourth, wide, 1.33/s: 4 × D4 = 1174.66 Hz, 3 × G4 = 1175.99 Hz")
  expect outcome.shows("G4–B4 major third, wide, 15.56/s: 5 × G4 = 1959.98 Hz")
}

test "after any keys, the screen has the leftover and rates that the plain model hears" (
  choices: Choices,
) {
  keys = "jk-+0a[]cpemu".char_list()
  outcome = run(choices.map(choice => "{keys[choice % keys.size]}").join(""))
  expect outcome.text().contains(outcome.app.tuning.temperament.leftover_text())

  hertz = model.frequencies(outcome.app.tuning.temperament, 415.0)
  rows = outcome.lines().filter(line => line.contains("│"))
  expect rows.size == 13
  for row in rows[1..] {
    [pair, interval, width, rate] =
      row.cut_text("│").0.words().list().last_items(4) else panic("{row} has no beat rate")
    heard = model.listen(hertz, pair)
    expect (interval == "5th") == (heard.interval == "fifth") and width == heard.width
    expect rate.to_float() is some(shown) and (shown - heard.rate).abs() <= 0.005001
  }
}

test "the partials under the table are those of the selected fifth and its third" {
  at = each(0..12)
  outcome = run("m-jjj+r392.5\rkkk" + "j".repeat(at))
  hertz = model.frequencies(outcome.app.tuning.temperament, 392.5)
  lines = outcome.lines().filter(line => line.contains("×"))
  expect lines.size == 2
  for index, semitones in [7, 4] {
    keys = model.keys_to_play(model.names_around_circle(semitones)[at])
    (low_key, some(high_key)) = keys.cut_text("–") else panic("{keys} isn't a pair")
    model.Heard { interval, width, rate, low, high } = model.listen(hertz, keys)
    expect lines[index]
      == "{keys} {interval}, {width}, {rate.to_fixed(2)}/s: "
        + "{low.number} × {low_key} = {low.hertz.to_fixed(2)} Hz, "
        + "{high.number} × {high_key} = {high.hertz.to_fixed(2)} Hz"
  }
}

// These are exactly 1002.375 and 990.045.
test "a partial that's exactly halfway is rounded up, so a pure pair shows one figure twice" {
  expect run("rC528\rjjjj").shows("3 × E4 = 1002.38 Hz, 2 × B4 = 1002.38 Hz")
  expect run("r440.02\rjjjj").shows("3 × E4 = 990.05 Hz, 2 × B4 = 990.05 Hz")
}

// By an outside calculation, these two rates are 111.32499999999976… and 187.08499999999999799….
test "a rate that's a hair under halfway between two figures is rounded down" {
  keys = "+".repeat(21) + "c" + "+".repeat(55) + "r808.168\rs"
  outcome = run(keys)
  expect outcome.shows("C4–G4 5th wide 111.32 │") and outcome.shows("wide, 111.32/s")
  sheet = io.read_text("./tuning-sheet-1.txt").words().list().join(" ")
  expect sheet.contains("C4–G4 fifth wide 111.32 6679 ")

  expect run("+".repeat(49) + "c]-r973.5\r").text().contains("major third, wide, 187.08/s")
}

// The status and the list of keys.

test "every refusal is in bold red" {
  Fs.free_bytes = 0
  expect run("kkkk" + each("-", "+", "0")).style_of("absorbs the leftover.") == bold_red
  expect run(halves + each("-", "+").repeat(11)).style_of(limit_refusal) == bold_red
  expect run("u").style_of("nothing to undo.") == bold_red
  expect run("s").style_of("Not saved") == bold_red
  expect run("nvallotti\r").style_of("Only the bench") == bold_red
  expect run("n{"a".repeat(31)}\r").style_of("A name can") == bold_red
  for typed in ["99.999", "1000.001", "44", "4150", "x"] {
    expect run("r{typed}\r").style_of("Type 100 to 1000 Hz") == bold_red
  }
}

test "green is for something done, and not for a question" {
  expect run("e").style_of("Started from") == green
  expect run("s").style_of("Saved the sheet") == green
  expect run(each("-q", "-eq")).style_of("isn't saved") == bold_red
}

test "the list of keys is whole at 80 by 24, and says what each key does" {
  expect run("").text().replace("\u{a0}", " ").lines().last_items(2) == [
    "↑↓ pick  ← narrow  → widen  0 pure  a absorb here  [ ] step  c comma  p all pure",
    "e equal  m meantone  r reference pitch  n name  u undo  s save  o open  q quit",
  ]
}

// What gives way on a small screen.

test "a screen of any size can be drawn" (columns: u8, rows: u8) {
  _ = run("m", (Int(columns), Int(rows)))
}

test "a short screen scrolls to the selected fifth" {
  root = each(Note.all)
  expect run("j".repeat(Int(root)), (40, 16)).selected_row().contains(root.fifth_name())
}

test "the list of keys never crowds out the selected fifth, down to a screen of 24 by 8" {
  app = run(each("k", "mjjjjj", "e-")).app
  var driver = Driver.new(app)
  for columns in [24, 25, 40, 79, 80, 200] {
    for rows in 8..=25 {
      expect driver.resize((columns, rows)).selected_row().contains(app.selected.fifth_name())
    }
  }
}

test "the selected fifth stays in view when the leftover or a message takes another row" {
  (keys, size) = each(("-", (24, 8)), ("-s", (24, 9)), ("-kkkk-", (24, 17)))
  outcome = run(keys, size)
  expect outcome.selected_row().contains(outcome.app.selected.fifth_name())
}

test "whatever the temperament and the message, the selected fifth and the status come first" (
  preset: Preset,
  edits: List<Edit>,
  selected: Note,
  far: Extreme?,
  columns: Columns,
) {
  set_time_limit(120s)  // Each input draws 250 screens.

  var start = App { ..App.new(), selected }
  start.tuning.temperament = far?.temperament() else model.edited(preset, edits)
  var driver = Driver.new(start)

  // These leave no message, a refusal, a failed save, the question and a sheet's name.
  for (keys, free_bytes) in [("j", 0), ("ka-", 0), ("s", 0), ("q", 0), ("s", 1_000_000)] {
    Fs.free_bytes = free_bytes
    app = driver.press(keys).app
    for width in [24, columns] { expect_room_for_what_matters(app, width) }
  }
}

test "the question before quitting is whole on a screen of 24 by 8" {
  expect run("-q", (24, 8)).shows("or q again to quit.")
  expect run("-" + each("p", "e", "m") + "q", (24, 8))
    .shows("Earlier work isn't saved: u goes back to it, and q again quits.")
}

test "q's question about earlier work comes first on a small screen" {
  app = run(each("-eq", "-mq", ugly_keys + "s-p" + ugly_keys + "q")).app
  expect app.notice is some(:quit_question(_)) and not app.has_unsaved_work()
  for columns in [24, 40, 80] { expect_room_for_what_matters(app, columns) }
}

test "q's question about both the bench and earlier work comes first on a small screen" {
  app = run(each("-e-q", "-m-q", "-p" + ugly_keys + "q")).app
  expect app.notice is some(:quit_question(message)) and message.contains("nor is earlier work")
  for columns in [24, 40, 80] { expect_room_for_what_matters(app, columns) }
}
