// Types into the built program, PROGRAM, on a terminal of its own, and checks what it draws.
//
// Whole screens are tested in src/view.tests.
import exec
import io
import net
import settings
import tasks
import extra/tui

// Plays the program's output on `screen`, which is a terminal emulator, until that shows `text`.
fn wait_for(terminal: net.Conn, edit screen: tui.Pane, text: Str) {
  while not screen.frame(0).text().contains(text) {
    output = tasks.limit_waits(10s, () => terminal.next()) catch _ { none }
    _ = screen.push(output else panic("it didn't show {text}, but {screen.frame(0).text()}"))
  }
}

fn main() {
  program = settings.program("PROGRAM") else panic("PROGRAM isn't set")
  options = exec.Start {
    input: :terminal,
    output: :terminal,
    rows: 24,
    columns: 80,
    input_permit: exec.any_input(),
  }

  // To pass arguments, write "{program} ARG" in place of `program`.
  :started(child) = exec.start(program, options) else panic("it didn't start")
  terminal = Exec.stream(child, :input) else panic("it has no terminal")
  var screen = tui.Pane.new(80, 24, 0)
  wait_for(terminal, edit screen, "Leftover -23.46¢")
  terminal.add("m".bytes)
  wait_for(terminal, edit screen, "Leftover +41.06¢")
  terminal.add("r440\rs".bytes)
  wait_for(terminal, edit screen, "Saved the sheet as tuning-sheet-1.txt.")
  if not io.read_text("tuning-sheet-1.txt").contains("A4 = 440 Hz") {
    panic("it's the wrong sheet")
  }

  // Holds a key down on each fifth, far past its limit of each comma, and at the highest pitch.
  terminal.add("r1000\r]]]]]]]".bytes)
  for fifth in 0..12 {
    for _ in 0..2 {
      terminal.add("+".repeat(100).bytes)
      wait_for(terminal, edit screen, if fifth == 8 { "absorbs the" } else { "The limit is 5" })
      terminal.add("c".bytes)
      wait_for(terminal, edit screen, "Step: 1/2")
    }

    terminal.add("j".bytes)
  }

  // Eleven fifths have gone from meantone's -1/4 S to +19/4 S, and to +5 P.
  wait_for(terminal, edit screen, "(-52 S -56 P)")
  terminal.add("s".bytes)
  wait_for(terminal, edit screen, "Saved the sheet as tuning-sheet-2.txt.")

  // The list has a thousand more sheets, and appears within about a second.
  saved = io.read_text("tuning-sheet-2.txt")
  for number in 3..=1002 {
    copy_text = saved.replace("Name: Untitled", "Name: Copy {number}")
    io.save("./tuning-sheet-{number}.txt", copy_text, durable: false)
  }

  start = Clock.monotonic()
  terminal.add("o".bytes)
  wait_for(terminal, edit screen, "1002  Copy 1002")
  if Clock.monotonic() - start > 1s { panic("the list was slow to appear") }
  terminal.add("k\r".bytes)
  wait_for(terminal, edit screen, "Opened tuning-sheet-1.txt.")
  wait_for(terminal, edit screen, "Leftover +41.06¢")

  // The sheet at the limits opens, and is saved again as it was.
  terminal.add("ojjjj\rn\rs".bytes)
  wait_for(terminal, edit screen, "Saved the sheet as tuning-sheet-1003.txt.")
  if io.read_text("tuning-sheet-1003.txt") != saved { panic("it opened as another tuning") }

  // So does one from a C fork, whose A4 is then far past any fork's range.
  terminal.add("rC1000\rs".bytes)
  wait_for(terminal, edit screen, "Saved the sheet as tuning-sheet-1004.txt.")
  terminal.add("r415\rojjjj\rs".bytes)
  wait_for(terminal, edit screen, "Saved the sheet as tuning-sheet-1005.txt.")
  wait_for(terminal, edit screen, "C5 = 1000 Hz, A4 = 1234.16 Hz")
  if io.read("tuning-sheet-1005.txt") != io.read("tuning-sheet-1004.txt") {
    panic("the C fork's sheet opened as another tuning")
  }

  terminal.add("-eq".bytes)
  wait_for(terminal, edit screen, "Earlier work isn't saved")
  terminal.add("q".bytes)

  // Read to the end, since it can't end while the terminal's buffer is full.
  while tasks.limit_waits(10s, () => terminal.next()) is not none {}
  if not exec.wait_for_end(child) is :exited(0) { panic("it didn't end cleanly") }
}
