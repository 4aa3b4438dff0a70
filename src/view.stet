// What the screen shows, and what each key does.
import extra/term_ui as ui
import ./app { App }
import ./notes { Note }

pub fn show(edit app: App) {
  ui.label("Leftover {app.temperament.leftover().cents_text()}¢")
  for root in Note.all {
    fifth = app.temperament.fifth(root)
    ui.label("{root.fifth_name()} {fifth.fractions_text()} {fifth.cents_text()}")
  }

  ui.spacer()
  if ui.is_pressed(:char('q'), help: "quit") { ui.quit() }
  ui.key_help()
}
