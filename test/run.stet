// Types into the built program, PROGRAM, on a terminal of its own, and checks what it draws. Each
// check starts it afresh in an empty folder.
//
// Whole screens are tested in src/view.tests.
import exec
import io
import settings
import tasks
import extra/tui

// The running program. `screen` is a terminal emulator, on which its output is played.
type Bench { child: exec.Child, screen: tui.Pane, folder: Path }

fn with_bench<E>(check: fn(edit Bench) fails E) {
  program = settings.program("PROGRAM") else panic("PROGRAM isn't set")
  io.with_temp_folder(folder => {
    options = exec.Start {
      input: :terminal,
      output: :terminal,
      rows: 24,
      columns: 80,
      folder,
      input_permit: exec.any_input(),
    }

    :started(child) = exec.start(program, options) else panic("it didn't start")
    var bench = Bench { child, screen: tui.Pane.new(80, 24, 0), folder }
    bench.wait_for("Leftover -23.46¢")
    check(edit bench)
  })
}

fn Bench.send(self, keys: Str) {
  terminal = Exec.stream(@child, :input) else panic("it has no terminal")
  terminal.add(keys.bytes)
}

// It's none once the program has ended.
fn Bench.next_output(self) -> List<u8>? {
  terminal = Exec.stream(@child, :input) else panic("it has no terminal")
  tasks.limit_waits(10s, () => terminal.next())
}

fn Bench.wait_for(edit self, text: Str) {
  while not @screen.frame(0).text().contains(text) {
    output = @next_output() catch _ { none }
    _ = @screen.push(output else panic("it didn't show {text}, but {@screen.frame(0).text()}"))
  }
}

fn Bench.press(edit self, keys: Str, expected: Str) {
  @send(keys)
  @wait_for(expected)
}

// Types `keys` and then s, and returns the sheet, which has to get this number.
fn Bench.save(edit self, keys: Str, number: Int) -> Text {
  @press(keys + "s", "Saved the sheet as tuning-sheet-{number}.txt.")
  io.read_text("{@folder}/tuning-sheet-{number}.txt")
}

// The newest sheet is listed just below the four starting points.
const open_newest = "ojjjj\r"

// Holds a key down on each fifth, far past its limit of each comma, and at the highest pitch.
fn go_to_the_limits(edit bench: Bench) {
  bench.press("mr1000\r]]]]]]]", "Step: 1/2 ")
  for fifth in 0..12 {
    for _ in 0..2 {
      bench.press("+".repeat(100), if fifth == 8 { "absorbs the" } else { "The limit is 5" })
      bench.press("c", "Step: 1/2")
    }

    bench.send("j")
  }

  // Eleven fifths have gone from meantone's -1/4 S to +19/4 S, and to +5 P.
  bench.wait_for("(-52 S -56 P)")
}

fn check_saving(edit bench: Bench) {
  bench.press("m", "Leftover +41.06¢")
  if not bench.save("r440\r", 1).contains("A4 = 440 Hz") { panic("it's the wrong sheet") }
}

// A sheet at the limits opens, and is saved again as it was. So does one from a C fork, whose A4 is
// then far past any fork's range.
fn check_sheets_at_the_limits(edit bench: Bench) {
  go_to_the_limits(edit bench)
  saved = bench.save("", 1)
  if bench.save("r440\rm" + open_newest, 2) != saved { panic("it opened as another tuning") }

  from_c_fork = bench.save("rC1000\r", 3)
  saved_again = bench.save("r415\r" + open_newest, 4)
  bench.wait_for("C5 = 1000 Hz, A4 = 1234.16 Hz")
  if saved_again != from_c_fork { panic("the C fork's sheet opened as another tuning") }
}

// A list of a thousand sheets appears within a second, and those at both its ends open.
fn check_a_long_list(edit bench: Bench) {
  _ = bench.save("mr440\r", 1)
  go_to_the_limits(edit bench)
  saved = bench.save("", 2)
  for number in 3..=1002 {
    copy_text = saved.replace("Name: Untitled", "Name: Copy {number}")
    io.save("{bench.folder}/tuning-sheet-{number}.txt", copy_text, durable: false)
  }

  start = Clock.monotonic()
  bench.press("o", "1002  Copy 1002")
  if Clock.monotonic() - start > 1s { panic("the list was slow to appear") }

  bench.press("k\r", "Opened tuning-sheet-1.txt.")
  bench.wait_for("Leftover +41.06¢")
  if bench.save(open_newest + "n\r", 1003) != saved { panic("the newest opened as another tuning") }
}

fn check_quitting(edit bench: Bench) {
  bench.press("-eq", "Earlier work isn't saved")
  bench.send("q")

  // Read to the end, since it can't end while the terminal's buffer is full.
  while bench.next_output() is not none {}
  if not exec.wait_for_end(bench.child) is :exited(0) { panic("it didn't end cleanly") }
}

fn main() {
  with_bench(check_saving)
  with_bench(check_sheets_at_the_limits)
  with_bench(check_a_long_list)
  with_bench(check_quitting)
}
