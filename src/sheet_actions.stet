// Saves, lists and opens sheets for the bench, and tells the tuner how it went.
import ./app { App }
import ./picker { Picker }
import ./sheet
import ./sheet_file { Listed }

pub fn save_sheet(edit app: App) {
  // What's saved is the sheet for the tuning on the bench, and saving leaves that as it is.
  claim before sheet_file.save(written) { written == sheet.text(old app.tuning) }
  claim app.tuning == old app.tuning

  // The tuner is told that it's saved only if it is. If not, that's said, and it stays unsaved.
  claim if sheet_file.save returned _ {
    app.notice is some(:done(_)) and app.on_sheets == old app.on_sheets + [app.tuning.temperament]
  } else {
    app.notice is some(:refused(_)) and app.on_sheets == old app.on_sheets
  }

  name = sheet_file.save(sheet.text(app.tuning)) catch e {
    app.notice = :refused("Not saved: {e}")
    return
  }

  app.record_sheet(app.tuning.temperament)
  app.notice = :done("Saved the sheet as {name}.")
}

pub fn show_picker(edit app: App) {
  sheets = sheet_file.list() catch e {
    app.notice = :refused("Can't list the sheets: {e.reason}.")
    []
  }

  app.mode = :picking(Picker.new(sheets))
}

pub fn open_sheet(edit app: App, number: Str) {
  // It's reported as done only if the sheet was read, and then that's the tuning on the bench.
  claim if sheet_file.open returned _ {
    app.notice is some(:done(_)) and any sheet_file.open(_) returned found { app.tuning == found }
  } else {
    app.has_refused(old app)
  }

  // One u undoes it all.
  claim app.tuning == old app.tuning or app.history == old app.history + [old app.tuning]

  name = sheet_file.file_name(number)
  tuning = sheet_file.open(number) catch e {
    app.notice = :refused("Can't open {name}: {e.reason}.")
    if edit app.mode is :picking(picker) { picker.update_selected(Listed { number, tuning: none }) }
    return
  }

  app.return_to_bench()
  app.open(name, tuning)
}
