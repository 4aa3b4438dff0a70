// Where sheets are saved: in the working folder, each under a name of its own.
import io

// Saves the sheet under the first free name, and returns that name.
pub fn save(sheet: Str) -> Text {
  // The only way that it writes is one that can't replace a file, and success means that it wrote
  // this sheet.
  claim never uses files except [files.read, io.save_new]
  claim if succeeds {
    any io.save_new(_, written, _) returned _ { written == sheet.bytes }
  }

  var number = 0
  loop {
    number += 1
    name = "tuning-sheet-{number}.txt"

    // Looking is far quicker than a save that's refused, but another run may still get in first.
    if io.exists("./{name}") { continue }
    io.save_new("./{name}", sheet) catch io.Error { reason: :exists, .. } { continue }
    return name
  }
}
