// When q asks, and what it says. plain_bench.tests tries the same on generated keys.
import io
import system { FakeDisk }
import ./driver { run, run_from }
import ./old_sheet { old_sheet }

with Fs, Disk, FileInfo, FileControl = FakeDisk.new()

// Work on the bench.

test "q asks first if a temperament would be lost" {
  expect run(each("q", "mq", "-uq", "-sq", "-qq", "-qsq")).has_quit
  expect not run(each("-q", "-s-q", "-qjq")).has_quit
  expect run("-q").text().contains("q again to quit")
}

test "q quits at once after a refused key, which isn't unsaved work" {
  expect run("kkkk-q").has_quit
}

test "a well temperament that's typed in is a starting point, and so isn't unsaved work" {
  expect run("]]]]]-j-j-jjj-q").has_quit and not run("]]]]]-j-j-jjj-aq").has_quit
}

test "naming alone doesn't make q ask" {
  expect run(each("nMine\rq", "nMine\req", "-snMine\rq")).has_quit
}

test "changing forks alone doesn't make q ask" {
  expect run(each("rC523.3\rq", "-srC523.3\rq", "erC523.3\rra440\rq")).has_quit
}

test "a temperament that was saved at any time in this run isn't unsaved work" {
  expect run(each("-s-suq", "-s-sueq", "-s-s+q")).has_quit
}

test "a save that failed doesn't count as saved" {
  Fs.free_bytes = 0
  expect not run(each("-sq", "-seq", "-esq")).has_quit
}

// Work that a starting point has replaced.

test "q asks once if a starting point has replaced unsaved work, and says how to get it back" {
  keys = each("-e", "-p", "-m", "-ep", "-e-+", "-er440\r", "-s-p-")
  expect not run(keys + "q").has_quit and run(keys + "qq").has_quit
  expect run(keys + "q").text().contains("Earlier work isn't saved: u goes back to it")
}

test "u brings back the work that was replaced, and q then asks about that" {
  expect run("-equ").fifths() == "-1/12 P, 0, 0, 0, 0, 0, 0, 0, -11/12 P, 0, 0, 0"
  expect not run("-equq").has_quit and run("-equq").text() == run("-q").text()
}

test "q doesn't ask if no unsaved work was replaced, or once that work is saved or all undone" {
  expect run(each("eq", "-seq", "-eusq", "-ep-sq", "-euuq", "-+eq", "r440\req")).has_quit
}

test "saving another temperament leaves replaced work unsaved" {
  keys = each("-es", "-o\rs", "-e-mus", "-e-qs")
  expect not run(keys + "q").has_quit and run(keys + "qq").has_quit
  expect run(keys + "q").text().contains("Earlier work isn't saved: u goes back to it")
}

test "q asks once about both the bench and replaced work, and doing as it says saves both" {
  expect run("-e-q")
    .shows("This isn't saved, nor is earlier work: s saves, u undoes, q again quits.")
  expect not run("-e-q").has_quit and run("-e-qq").has_quit
  expect run("-e-qsquu").shows("C4–G4 5th narrow 0.83") and run("-e-qsquusq").has_quit
}

test "q asks until the first of several replacings is undone" {
  expect not run("-e-m" + "u".repeat(each(0..=3)) + "q").has_quit
  expect run("-e-muuuuq").has_quit
}

// Work that's opened, or that opening has replaced.

test "q asks if opening has replaced unsaved work, and u brings that back" {
  (keys, fifth) = each(("-o\rq", "C–G -1/12 P"), ("-s-ojjjj\rq", "C–G -1/6 P"))
  asked = run(keys)
  expect not asked.has_quit and asked.shows("u goes back to it")
  expect run_from(asked.app, "u").shows(fifth)
}

test "a temperament that's been opened isn't unsaved work, on the bench or replaced" {
  expect run("-sojjjj\rq").has_quit
  expect run(each("ok\rq", "ok\r-+q", "ok\req", "-ok\rq", "-eok\rq", "-r440\rok\ruq")).has_quit
}

test "opening a sheet isn't a save of any other work" {
  io.save("./tuning-sheet-1.txt", old_sheet)
  expect not run(each("--eok\rq", "-e-ok\rq", "--p-eok\rq", "-p--eok\rq", "ok\r-q")).has_quit
}
