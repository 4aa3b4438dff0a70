// The list that o shows, and opening a starting point or a sheet from it.
import io
import system { FakeDisk }
import ./app { App }
import ./driver { Outcome, bold_red, down, escape, green, run, run_from, squeezed, up }
import ./old_sheet { old_sheet }
import ./reference { Reference }

with Fs, Disk, FileInfo, FileControl = FakeDisk.new()

// The rows between the screen's two rules.
fn Outcome.rows(self) -> List<Text> {
  lines = @lines()[3..].map(line => squeezed(line))
  lines[..lines.find_where(line => line == "" or line.starts_with("─")) else lines.size]
}

fn put_sheet(number: Int, text: [u8]) { io.save("./tuning-sheet-{number}.txt", text) }

test "the four starting points open, at the pitch that's set, and aren't unsaved work" {
  (keys, top_row, one, other) = each(
    ("o\r", "Werckmeister III A4 = 415", "C4–G4 5th narrow 2.52", "F♯4–B4 4th wide 4.74"),
    ("oj\r", "Kirnberger III A4 = 415", "│ C–E 0.00", "C♯4–F♯4 4th wide 1.18"),
    ("ojjj\r", "Young II A4 = 415", "C4–F4 4th pure", "F♯4–B4 4th wide 3.15"),
    ("r440\rojj\r", "Vallotti A4 = 440", "C4–G4 5th narrow 1.78", "C4–F4 4th wide 2.37"),
  )
  outcome = run(keys)
  expect outcome.shows(top_row) and outcome.shows(one) and outcome.shows(other)
  expect outcome.shows("Leftover 0.00¢ (none) goes to G♯–E♭") and run(keys + "q").has_quit
  expect outcome.style_of("Started from") == green
}

test "the list has the starting points, then the sheets from the highest number, and no more" {
  _ = run("snMine\rr392.5\rs")
  io.rename("./tuning-sheet-1.txt", "./tuning-sheet-10.txt")
  put_sheet(9, old_sheet)
  io.save("./notes.txt", old_sheet)
  expect run("o").rows() == [
    "> Werckmeister III",
    "Kirnberger III",
    "Vallotti",
    "Young II",
    "10 pure fifths A4 = 415 Hz",
    "9 Untitled A4 = 440 Hz",
    "2 Mine A4 = 392.5 Hz",
  ]
}

test "the newest sheet is listed first, even if an older one has been deleted" {
  _ = run("-s-s-s")
  io.remove("./tuning-sheet-1.txt")
  expect run("nNewest\r-s").shows("Saved the sheet as tuning-sheet-4.txt.")
  expect run("o").rows()[4..]
    == ["4 Newest A4 = 415 Hz", "3 Untitled A4 = 415 Hz", "2 Untitled A4 = 415 Hz"]
}

test "a spoiled sheet's number counts toward the next, and another file's doesn't" {
  put_sheet(2, old_sheet)
  put_sheet(9, "")
  io.save("./notes-50.txt", "")
  expect run("s").shows("Saved the sheet as tuning-sheet-10.txt.")
}

test "a row's pitch stays in view beside a long name" {
  _ = run("n{each("é", "調").repeat(30)}\rr999.999\rs")
  expect run("ok", (each(44, 80), 24)).selected_row().ends_with(" A4 = 999.999 Hz")
}

test "the list is read afresh, and starts on its first row" {
  rows = run("ojj{escape}so").rows()
  expect rows[0] == "> Werckmeister III" and rows[4] == "1 pure fifths A4 = 415 Hz"
}

test "the keys that pick a fifth pick a row, around the list" {
  expect run("o" + each("j", down, "kkk", "jj" + up)).selected_row() == "> Kirnberger III"
}

test "Esc leaves the bench as it was, and its keys do nothing in the list" {
  outcome = run("-ojj-+0a[]cpemrnusoq" + escape)
  expect outcome.app == run("-").app and not outcome.has_quit and Fs.files.is_empty()
}

test "the list scrolls, under the leftover, down to a screen of 24 by 8" {
  for number in 1..=40 { put_sheet(number, old_sheet) }
  (keys, row) = each(("o", "> Werck"), ("ok", "> 1 Untitled"), ("o" + "j".repeat(24), "> 20 Unt"))
  app = run(keys).app
  for columns in [24, 40, 80, 200] {
    for rows in 8..=25 {
      outcome = run_from(app, "", (columns, rows))
      expect outcome.selected_row().starts_with(row)
      expect outcome.shows(app.tuning.temperament.leftover_text())
    }
  }
}

test "a folder that can't be listed is reported, and the starting points still open" {
  Fs.denied = ["."]
  expect run("o").style_of("Can't list") == bold_red
  expect run("o\r").shows("Werckmeister III A4 = 415")
}

test "a sheet brings back its name, pitch, absorber and settings, and saves the same again" {
  _ = run("r392\rmjajjj+n  Couperin à Paris \rs")
  saved = io.read_text("./tuning-sheet-1.txt")
  expect saved.lines()[1] == "Name: Couperin à Paris"
  expect run("o").rows()[4] == "1 Couperin à Paris A4 = 392 Hz"

  opened = run("ojjjj\r")
  expect opened.shows("Couperin à Paris A4 = 392 Hz * Leftover +39.10¢ (+3 S -13/12 P) goes to G–D")
  expect opened.shows("D4–G4 4th narrow 20.23")
  expect opened.style_of("Opened tuning-sheet-1.txt.") == green

  moved = run_from(opened.app, "sjjja")
  expect io.read_text("./tuning-sheet-2.txt") == saved
  expect moved.shows("goes to A–E") and moved.shows("G–D -1/4 S -5.38 D4–G4 4th wide 3.26")
  expect moved.shows("Couperin à Paris")
    and run_from(moved.app, "uu").app.tuning == App.new().tuning
}

test "a sheet brings back its C fork, and saves the same again" {
  before = run("rC523.3\rojj\rs")
  saved = io.read_text("./tuning-sheet-1.txt")
  expect saved.contains("\nA4 = 438.55 Hz.") and saved.contains("\nFork: C5 = 523.3 Hz\n")
  expect run("o").rows()[4] == "1 Vallotti C5 = 523.3 Hz"

  opened = run("ok\rs")
  expect opened.app.tuning == before.app.tuning and io.read_text("./tuning-sheet-2.txt") == saved
  expect opened.shows("Vallotti C5 = 523.3 Hz, A4 = 438.55 Hz")
  expect run_from(opened.app, "u").app.tuning == App.new().tuning
}

test "a sheet with no fork's line brings back an A fork" {
  put_sheet(1, old_sheet)
  expect run("rC523.3\rok\r").shows("Bench Untitled A4 = 440 Hz * Leftover")
}

test "back on an A fork, a sheet is just what it was before there were C forks" {
  _ = run("erC523.3\rra440\rs")
  _ = run("er440\rs")
  expect Fs.files["tuning-sheet-1.txt"] == Fs.files["tuning-sheet-2.txt"]

  _ = run("rC523.3\rra440\r-s")
  expect io.read_text("./tuning-sheet-3.txt").replace("Name: Untitled\n", "") == old_sheet
}

test "opening leaves the step and the selected fifth" {
  put_sheet(1, old_sheet)
  (before, after) = (run("c]]jjj").app, run("c]]jjjok\r").app)
  expect after.step == before.step and after.selected == before.selected
}

test "a sheet from before there were names opens, also with Windows line endings and a note" {
  put_sheet(1, each(Text(old_sheet), old_sheet.replace("\n", "\r\n") + "A4 = 442 Hz next time\r\n"))
  opened = run("ojjjj\r")
  expect opened.shows("Untitled A4 = 440 Hz * Leftover -21.51¢ (-11/12 P) goes to G♯–E♭")
  expect opened.shows("C4–G4 5th narrow 0.88") and opened.app.tuning == run("r440\r-").app.tuning
}

// The sheet that `keys` save in an empty folder.
fn sheet_from(keys: Str) -> Text {
  _ = run(keys)
  io.read_text("./tuning-sheet-1.txt")
}

test "notes after the last table's rows don't count, and don't hide a change to a row" {
  saved = sheet_from("-s")
  noted = saved.bytes
    .replace("\nD4 ", "  was -1/6 P\nD4 ")
    .replace("\nE4 ", concat(["  tr", [0xe8], "s bien\nE4 "]))
    .replace("F–A    +19.55", "F–A    +19.55  try -1/6 P next time")
  expect ["was", "bien", "try"].all(word => noted.contains(word))

  put_sheet(1, noted)
  opened = run("ok\rs")
  expect opened.shows("Untitled A4 = 415 Hz * Leftover") and opened.shows("C4–G4 5th narrow 0.83")
  expect io.read_text("./tuning-sheet-2.txt") == saved

  put_sheet(1, noted.replace("-1/12 P", "-1/6 P"))
  expect run("ok\r").shows("its fifths don't close the circle.")
}

const notes_between_tables: List<Text> = [
  "F4 string is false, so count F–C twice",
  "C4 drifts, so check C–G again",
  "Fork: C5 = 523.3 Hz next time",
  "A4 = 442 Hz next time",
  "Name: ask the client",
  "Leftover wire is in the case",
]

test "notes between the tables don't count, with either fork" {
  (keys, pitch) = each(("-s", "A4 = 415 Hz"), ("rC512\r-s", "C5 = 512 Hz"))
  notes = each(notes_between_tables + [notes_between_tables.join("\n")])
  put_sheet(1, sheet_from(keys).replace("THIRDS AND", "{notes}\nTHIRDS AND"))
  expect run("ok").selected_row() == "> 1 Untitled {pitch}"
  expect run("ok\r").app.tuning == run(keys).app.tuning
}

test "a sheet opens with edited amounts that close the circle, in any terms" {
  saved = sheet_from("-s")
  put_sheet(1, saved.replace("-1/12 P", "-1/6 P").replace("-11/12 P", "-5/6 P"))
  expect run("ok\r").shows("C4–G4 5th narrow 1.67") and run("ok\r").shows("Leftover -19.55¢")

  put_sheet(1, saved.replace("-1/12 P", "-2/24 P"))
  expect run("ok\r").shows("C–G -1/12 P")
}

// With a byte order mark, and the low byte first. Every character of a sheet fits in two bytes.
fn utf16(text: Str) -> List<u8> {
  var bytes: List<u8> = [0xff, 0xfe]
  for char in text.chars { bytes.put_le16(u16(Int(char))) }
  bytes
}

test "a sheet whose lines end in CR alone, or that's in UTF-16, is refused for having no pitch" {
  saved = sheet_from("-s")
  put_sheet(1, each(utf16(saved), saved.replace("\n", "\r").into_bytes()))
  expect run("ok").selected_row() == "> 1 can't be opened"
  expect run("ok\r").shows("Can't open tuning-sheet-1.txt: it has no pitch.")
}

test "a sheet's number keeps its leading zeros, and the next sheet's has none" {
  _ = run("-s")
  io.rename("./tuning-sheet-1.txt", "./tuning-sheet-007.txt")
  expect run("ok").selected_row() == "> 007 Untitled A4 = 415 Hz"
  expect run("ok\r").shows("Opened tuning-sheet-007.txt.")
  expect run("ok\rs").shows("Saved the sheet as tuning-sheet-8.txt.")
}

test "a spoiled sheet is marked, and refused by name, and changes nothing" {
  put_sheet(5, "")
  put_sheet(4, old_sheet.cut_text("F4    348.05").0)
  put_sheet(3, old_sheet.replace("-1/12 P", "-1/6 P"))
  put_sheet(2, old_sheet.replace("440 Hz", "44 Hz"))
  put_sheet(1, old_sheet)
  (files, changes) = (copy Fs.files, Fs.changes_tried)
  (number, reason) = each(
    (5, "it has no pitch."),
    (4, "it has no row for F–C."),
    (3, "its fifths don't close the circle."),
    (2, "its pitch isn't 100 to 1000 Hz, with up to 3 decimals."),
  )
  keys = "o" + "k".repeat(number)
  expect run(keys).selected_row() == "> {number} can't be opened"

  refused = run(keys + "\r")
  expect refused.shows("Can't open tuning-sheet-{number}.txt: {reason}")
  expect refused.style_of("Can't open") == bold_red
  expect refused.selected_row() == "> {number} can't be opened"
  expect run(keys + "\r" + escape).app == App.new()
  expect run(keys + "\r" + "j".repeat(number - 1) + "\r").shows("Untitled A4 = 440 Hz * Leftover")
  expect Fs.files == files and Fs.changes_tried == changes
}

test "a refusal leaves the leftover and the selected row in view, down to a screen of 24 by 8" {
  put_sheet(1, old_sheet.replace("440 Hz", "44 Hz"))
  refused = run("mok\r", (each(24, 40, 80), each(8, 12, 22, 24)))
  expect refused.shows(refused.app.tuning.temperament.leftover_text())
  expect refused.selected_row().starts_with("> 1 ") and refused.shows("Can't open")
}

test "Enter opens what the file holds now" {
  put_sheet(1, old_sheet)
  listed = run("ok").app
  io.remove("./tuning-sheet-1.txt")
  refused = run_from(listed, "\r")
  expect refused.shows("no such file") and refused.selected_row() == "> 1 can't be opened"
  put_sheet(1, old_sheet.replace("440 Hz", "442 Hz"))
  expect run_from(refused.app, "\r").app.tuning.reference == Reference.a4(442)
}

test "a starting point's name on a sheet lasts only while it's that temperament" {
  _ = run("ojj\rs")
  expect io.read_text("./tuning-sheet-1.txt").lines()[1] == "Name: Vallotti"
  expect run("ojjjj\r").shows("Bench Vallotti") and run("ojjjj\r-").shows("Bench Untitled")
}

test "a sheet that was saved with a borrowed or blank name opens without it" {
  put_sheet(1, sheet_from("-s").replace("Untitled", each("YoungII", "\u{200b}")))
  expect run("ok\r").shows("Bench Untitled A4 = 415 Hz * Leftover")
}

test "a name that looks like a pitch is only a name" {
  _ = run("-nA4 = 440 Hz\rs")
  expect run("ojjjj\r" + each("", "n\ru")).shows("Bench A4 = 440 Hz A4 = 415 Hz")
  expect run("ojjjj\rn\r").shows("Bench Untitled A4 = 415 Hz")
}
