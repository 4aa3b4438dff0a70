// What s saves, and what the screen says of it.
import io
import sim
import system { FakeDisk }
import ./driver { run }
import ./sheet

with Fs, Disk, FileInfo, FileControl = FakeDisk.new()

test "s saves the sheet for what's on the screen, once, and names the file" {
  outcome = run("mr440\rs")
  expect outcome.text().contains("Saved the sheet as tuning-sheet-1.txt.")
  expect Fs.files.keys() == ["tuning-sheet-1.txt"]
  expect Fs.files["tuning-sheet-1.txt"] == sheet.text(outcome.app.tuning).bytes
}

// These are exactly 330.015 and 931.5.
test "an A fork's notes and the pitch to listen at keep a float's rounding on a sheet" {
  _ = run("r440.02\rs")
  expect io.read_text("./tuning-sheet-1.txt").contains("\nE4    330.01  E–B ")

  _ = run("r414\rs")
  lines = io.read_text("./tuning-sheet-2.txt").lines()
  expect lines.first_where(line => line.contains("E4–B4"))?.ends_with(" 932 Hz (3:2)") == true
}

test "a sheet that can't be saved is reported, and leaves no file" {
  Fs.free_bytes = 0
  expect run("s").text().contains("Not saved") and Fs.files.is_empty()
}

test "whatever the disk does, an old sheet is kept and the screen says if there's a new one" {
  io.save("./tuning-sheet-1.txt", "last week's")
  outcome = simulate(() => run("-s"))
  if outcome.text().contains("Not saved") {
    expect outcome.app.has_unsaved_work()
  } else {
    expect outcome.text().contains("Saved the sheet as tuning-sheet-2.txt.")

    // The power fails as soon as the tuner has been told.
    Disk.restart(Sim.below(9))
    expect io.read_text("./tuning-sheet-2.txt") == sheet.text(outcome.app.tuning)
  }

  expect io.read_text("./tuning-sheet-1.txt") == "last week's"
}
