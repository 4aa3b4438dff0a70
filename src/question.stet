// The question that r or n asks at the foot of the screen. Its field is a widget, so it takes its
// own keys, and those don't go through keys.stet.
import extra/term_ui as ui
import extra/tui { Style }
import ./app { App, Subject }
import ./names { max_characters }
import ./palette { refusal_style }

table title(subject: Subject) -> Str {
  :reference => "Reference pitch in Hz: 440 or A440 for A4, or C523.3 for a C fork's C5"
  :name      => "Name of this temperament"
}

table placeholder(subject: Subject) -> Text {
  :reference => "such as 415 or C523.3"
  :name      => "up to {max_characters} characters, or none to remove your name"
}

pub fn ask(edit app: App, subject: Subject, has_border: Bool) {
  if has_border {
    ui.panel(title(subject), () => answer_input(edit app))
  } else {
    ui.label(title(subject), style: Style { bold: true })
    answer_input(edit app)
  }
}

fn answer_input(edit app: App) {
  :asking(subject, typed) = edit app.mode else return
  if ui.text_input(subject.name, edit typed, placeholder(subject)) { app.enter_answer() }
  if ui.is_pressed(:escape) { app.return_to_bench() }
  if app.notice is some(:refused(message)) { ui.text(message, style: refusal_style) }
  ui.label("Enter sets it, and Esc leaves it as it is.", style: Style { dim: true })
}
