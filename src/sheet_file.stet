// Where sheets are saved and found: in the working folder, each under a name of its own.
import io
import ./sheet_reader { BadSheet, read_sheet }
import ./tuning { Tuning }

// A sheet in the folder. `number` is as its file's name spells it, and `tuning` is none if it can't
// be opened.
pub data Listed { number: Text, tuning: Tuning? }

pub fn file_name(number: Str) -> Text { "tuning-sheet-{number}.txt" }

fn number_in(name: Str) -> Text? {
  number = try (try name.strip_prefix("tuning-sheet-")).strip_suffix(".txt")
  if number.is_empty() or not number.bytes.all(byte => byte.is_digit()) { return none }
  Text(number)
}

// The numbers of the sheets in the folder, highest first.
fn list_numbers() -> List<Text> {
  var numbers = io.list_names(".").filter_map(name => number_in(name))

  // They're compared as digits, since a number may be too large for an Int.
  numbers.sort_by(number => (number.trim_start_chars("0").size, number.trim_start_chars("0")))
  numbers.reversed()
}

// Every sheet in the folder, highest number first.
pub fn list() -> List<Listed> {
  claim never uses files except [io.list_names, open]

  list_numbers().map(number => Listed { number, tuning: open(number) catch _ { none } })
}

// The tuning on the sheet with this number. A Folder won't follow a link, or wait on a pipe.
pub fn open(number: Str) -> Tuning {
  claim never uses files except [io.Folder.open_to_read, io.Folder.read]
  claim before io.Folder.read(_, name, _) { name == "tuning-sheet-{number}.txt" }

  bytes = io.Folder.open_to_read(".").read(file_name(number)) catch e {
    fail BadSheet { reason: "it can't be read ({e.reason})" }
  }

  read_sheet(bytes)
}

// It's none if there's no sheet, the folder can't be listed or the number is too large for an Int.
fn highest_number() -> Int? {
  numbers = list_numbers() catch _ { return none }
  (try numbers.first()).to_int()
}

// Saves the sheet under the first free number above the highest, or failing that the lowest free
// one, and returns its file's name.
pub fn save(sheet: Str) -> Text {
  // The only way that it writes is one that can't replace a file, and success means that it wrote
  // this sheet.
  claim never uses files except [files.read, io.save_new]
  claim if succeeds {
    any io.save_new(_, written, _) returned _ { written == sheet.bytes }
  }

  var number = highest_number() else 0
  loop {
    number = number.checked_add(1) else 1
    name = file_name("{number}")

    // Looking is far quicker than a save that's refused, but another run may still get in first.
    if io.exists("./{name}") { continue }
    io.save_new("./{name}", sheet) catch io.Error { reason: :exists, .. } { continue }
    return name
  }
}
