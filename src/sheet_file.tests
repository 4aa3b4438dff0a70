import system { FakeDisk }
import tasks

with Fs, Disk, FileInfo, FileControl = FakeDisk.new()

test "a sheet never replaces a file" {
  Fs.files["tuning-sheet-1.txt"] = copy "last week's".bytes
  expect save("today's") == "tuning-sheet-2.txt"
  expect io.read_text("tuning-sheet-1.txt") == "last week's"
  expect io.read_text("tuning-sheet-2.txt") == "today's"
}

test "a name that a folder has is passed over, and a gap in the numbers is used" {
  io.make_folders("./tuning-sheet-1.txt")
  io.save("./tuning-sheet-3.txt", "")
  expect [save("one"), save("two")] == ["tuning-sheet-2.txt", "tuning-sheet-4.txt"]
  expect io.read_text("./tuning-sheet-3.txt") == ""
}

test "sheets that are saved at the same moment each get a file" {
  sheets = ["pure", "equal", "meantone"]
  names = simulate(only: [], () => tasks.map(sheets, sheet => save(sheet)))
  for index, name in names { expect io.read_text("./{name}") == sheets[index] }
}
