import file_details
import system { FakeDisk }
import tasks
import ./old_sheet { old_sheet }

with Fs, Disk, FileInfo, FileControl = FakeDisk.new()

test "a sheet never replaces a file" {
  Fs.files["tuning-sheet-1.txt"] = copy "last week's".bytes
  expect save("today's") == "tuning-sheet-2.txt"
  expect io.read_text("tuning-sheet-1.txt") == "last week's"
  expect io.read_text("tuning-sheet-2.txt") == "today's"
}

test "a name that a folder has is passed over, and so is a gap in the numbers" {
  io.save("./tuning-sheet-1.txt", "")
  io.make_folders("./tuning-sheet-3.txt")
  expect [save("one"), save("two")] == ["tuning-sheet-4.txt", "tuning-sheet-5.txt"]
}

test "deleting the highest sheet frees its number" {
  _ = save("one")
  io.remove("./{save("two")}")
  expect save("three") == "tuning-sheet-2.txt"
}

test "if the next number is too large, the lowest free one is used" {
  io.make_folders("./tuning-sheet-1.txt")
  io.save("./tuning-sheet-3.txt", "")
  io.save("./{file_name(each("{Int.max_value()}", "9".repeat(30)))}", "")
  expect [save("one"), save("two")] == ["tuning-sheet-2.txt", "tuning-sheet-4.txt"]
  expect io.read_text("./tuning-sheet-3.txt") == ""
}

test "if the folder can't be listed, a sheet gets the lowest free number" {
  for number in ["1", "3"] { io.save("./{file_name(number)}", "last week's") }
  Fs.list.answer_next(:failed(:denied))
  expect save("today's") == "tuning-sheet-2.txt"
  expect io.read_text("./tuning-sheet-1.txt") == "last week's"
}

type FolderChange = save | delete(u8) | add_spoiled(u8) | add_padded(u8) | add_other(u8)
type FolderChanges = List<FolderChange> where it.size <= 12

test "whatever has come and gone, a new sheet is listed first, and destroys no file" (
  changes: FolderChanges,
) {
  for change in changes + [FolderChange.save] {
    before = list().map(sheet => sheet.number)
    match change {
      :delete(at) => if not before.is_empty() {
        io.remove("./{file_name(before[at % before.size])}")
      }
      :add_spoiled(number) => io.save("./tuning-sheet-{number}.txt", "spoiled")
      :add_padded(number) => io.save("./tuning-sheet-00{number}.txt", old_sheet)
      :add_other(number) => io.save("./tuning-sheet-+{number}.txt", old_sheet)
      :save => {
        highest = (before.first() else "0").to_int() else panic("these numbers are small")
        var files = copy Fs.files
        files[save("new")] = copy "new".bytes
        expect list().map(sheet => sheet.number) == ["{highest + 1}"] + before
        expect Fs.files == files
      }
    }
  }
}

test "sheets that are saved at the same moment each get a file" {
  // In the last of these folders, only one of them can have a higher number.
  io.save("./{each("notes.txt", file_name("7"), file_name("{Int.max_value() - 1}"))}", "")
  sheets = ["pure", "equal", "meantone"]
  names = simulate(only: [], () => tasks.map(sheets, sheet => save(sheet)))
  for index, name in names { expect io.read_text("./{name}") == sheets[index] }
}

test "only sheets are listed, by their numbers, highest first" {
  huge = "9".repeat(30)
  for number in ["2", "9", "10", "007", huge, "", "old", "-3", "+3", "3 copy"] {
    Fs.files[file_name(number)] = copy old_sheet.bytes
  }

  for name in ["notes.txt", "tuning-sheet-4.txt.bak", "old/tuning-sheet-5.txt"] {
    Fs.files[name] = copy old_sheet.bytes
  }

  expect list().map(sheet => sheet.number) == [huge, "10", "9", "007", "2"]
  expect list().all(sheet => sheet.tuning == read_sheet(old_sheet))
}

test "a folder, a link and a file that's denied are listed, and can't be opened" {
  for name in ["notes.txt", file_name("1"), file_name("4")] { io.save("./{name}", old_sheet) }
  io.make_folders("./tuning-sheet-2.txt")
  file_details.make_symlink("notes.txt", "./tuning-sheet-3.txt")
  Fs.denied = [file_name("4")]
  expect list().map(sheet => sheet.tuning is not none) == [false, false, false, true]
  reasons = ["2", "3", "4", "5"].map(number => "{open(number).title()}" catch e { e.reason })
  expect reasons == [
    "it can't be read (it's a folder)",
    "it can't be read (it's a symbolic link, which isn't followed)",
    "it can't be read (access is denied)",
    "it can't be read (no such file or folder)",
  ]
}

test "whatever the disk does, listing and opening change no file, and give no wrong tuning" {
  io.save("./tuning-sheet-1.txt", old_sheet)
  io.save("./tuning-sheet-2.txt", "spoiled")
  (files, changes) = (copy Fs.files, Fs.changes_tried)
  sheets = simulate(() => list() catch _ { [] })
  expect sheets.all(sheet => {
    sheet.tuning is none or (sheet.number == "1" and sheet.tuning == read_sheet(old_sheet))
  })

  expect Fs.files == files and Fs.changes_tried == changes
}

test "a sheet that another run is saving is listed whole, or not at all" {
  _ = simulate(only: [], () => tasks.map([true, false, true, false], is_saving => {
    if is_saving { _ = save(old_sheet) }
    expect list().all(sheet => sheet.tuning == read_sheet(old_sheet))
    true
  }))
}
