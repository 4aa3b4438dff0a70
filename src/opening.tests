// The list that o shows, and opening a starting point or a sheet from it. Each call of `run` is a
// fresh start in the same folder.
import io
import system { FakeDisk }
import extra/term_ui as ui
import extra/tui { Frame, Style }
import ./app { App }
import ./old_sheet { old_sheet }
import ./view

with Fs, Disk, FileInfo, FileControl = FakeDisk.new()

const escape = "\x1b"

data Outcome { app: App, frame: Frame, has_quit: Bool }

fn run_from(take start: App, keys: Str, size: (Int, Int) = (80, 24)) -> Outcome {
  var app = start, session = ui.Session.new(size)
  session.send_keys(keys, uses_alt: false)
  frame = session.render((edit provider) => with ui.View = edit provider { view.show(edit app) })
  Outcome { app, frame, has_quit: session.has_quit() }
}

fn run(keys: Str, size: (Int, Int) = (80, 24)) -> Outcome { run_from(App.new(), keys, size) }

fn squeezed(text: Str) -> Text { text.replace("–\n", "–").words().list().join(" ") }

fn Outcome.shows(self, text: Str) -> Bool { squeezed(@frame.text()).contains(text) }

fn Outcome.style_of(self, text: Str) -> Style? {
  @frame.runs().flat_map(row => row).first_where(each => each.text.contains(text))?.style
}

fn Outcome.selected_row(self) -> Text { squeezed(ui.highlighted_text(@frame)) }

// The rows between the screen's two rules.
fn Outcome.rows(self) -> List<Text> {
  lines = @frame.text().lines()[3..].map(line => squeezed(line))
  lines[..lines.find_where(line => line == "" or line.starts_with("─")) else lines.size]
}

fn put_sheet(number: Int, text: Str) { io.save("./tuning-sheet-{number}.txt", text) }

test "the four starting points open, at the pitch that's set, and aren't unsaved work" {
  (keys, top_row, one, other) = each(
    ("o\r", "Werckmeister III A4 = 415", "C4–G4 5th narrow 2.52", "F♯4–B4 4th wide 4.74"),
    ("oj\r", "Kirnberger III A4 = 415", "│ C–E 0.00", "C♯4–F♯4 4th wide 1.18"),
    ("ojjj\r", "Young II A4 = 415", "C4–F4 4th pure", "F♯4–B4 4th wide 3.15"),
    ("r440\rojj\r", "Vallotti A4 = 440", "C4–G4 5th narrow 1.78", "C4–F4 4th wide 2.37"),
  )
  outcome = run(keys)
  expect outcome.shows(top_row) and outcome.shows(one) and outcome.shows(other)
  expect outcome.shows("Leftover 0.00¢ (none) goes to G♯–E♭") and run(keys + "q").has_quit
  expect outcome.style_of("Started from") == Style { color: :green }
}

test "the list has the starting points, then the sheets from the highest number, and no more" {
  _ = run("snMine\rr392.5\rs")
  io.rename("./tuning-sheet-1.txt", "./tuning-sheet-10.txt")
  put_sheet(9, old_sheet)
  io.save("./notes.txt", old_sheet)
  expect run("o").rows() == [
    "> Werckmeister III",
    "Kirnberger III",
    "Vallotti",
    "Young II",
    "10 pure fifths A4 = 415 Hz",
    "9 Untitled A4 = 440 Hz",
    "2 Mine A4 = 392.5 Hz",
  ]
}

test "the list is read afresh, and starts on its first row" {
  rows = run("ojj{escape}so").rows()
  expect rows[0] == "> Werckmeister III" and rows[4] == "1 pure fifths A4 = 415 Hz"
}

test "the keys that pick a fifth pick a row, around the list" {
  expect run("o" + each("j", "\x1b[B", "kkk", "jj\x1b[A")).selected_row() == "> Kirnberger III"
}

test "Esc leaves the bench as it was, and its keys do nothing in the list" {
  outcome = run("-ojj-+0a[]cpemrnusoq" + escape)
  expect outcome.app == run("-").app and not outcome.has_quit and Fs.files.is_empty()
}

test "the list scrolls, under the leftover, down to a screen of 24 by 8" {
  for number in 1..=40 { put_sheet(number, old_sheet) }
  (keys, row) = each(("o", "> Werck"), ("ok", "> 1 Untitled"), ("o" + "j".repeat(24), "> 20 Unt"))
  app = run(keys).app
  for columns in [24, 40, 80, 200] {
    for rows in 8..=25 {
      outcome = run_from(app, "", (columns, rows))
      expect outcome.selected_row().starts_with(row)
      expect outcome.shows(app.tuning.temperament.leftover_text())
    }
  }
}

test "a folder that can't be listed is reported, and the starting points still open" {
  Fs.denied = ["."]
  expect run("o").style_of("Can't list") == Style { color: :red, bold: true }
  expect run("o\r").shows("Werckmeister III A4 = 415")
}
