// Lays out the screen.
import extra/term_ui as ui
import extra/tui { Run, Style }
import ./app { App, Subject }
import ./circle_table { absorber_mark }
import ./pair { Pair }
import ./palette { fifth_style }
import ./picker { Picker }
import ./picker_table
import ./temperament { Temperament }
import ./tuning { Tuning }

// With fewer rows than this, or if they'd take over half, the screen does without its trimmings.
const roomy_rows = 20

const program_title = "Harpsichord Temperament Bench"

table question(subject: Subject) -> Str {
  :reference => "Reference pitch in Hz: 440 or A440 for A4, or C523.3 for a C fork's C5"
  :name      => "Name of this temperament"
}

table placeholder(subject: Subject) -> Str {
  :reference => "such as 415 or C523.3"
  :name      => "up to 30 characters, or none to remove your name"
}

const refusal_style = Style { color: :red, bold: true }

const key_hints: List<(Str, Str)> = [
  ("↑↓", "pick"),
  ("←", "narrow"),
  ("→", "widen"),
  ("0", "pure"),
  ("a", "absorb here"),
  ("[ ]", "step"),
  ("c", "comma"),
  ("p", "all pure"),
  ("e", "equal"),
  ("m", "meantone"),
  ("r", "reference pitch"),
  ("n", "name"),
  ("u", "undo"),
  ("s", "save"),
  ("o", "open"),
  ("q", "quit"),
]

const picker_hints: List<(Str, Str)> = [("↑↓", "pick"), ("Enter", "open"), ("Esc", "close")]

pub fn draw(edit app: App) {
  title_line(app.tuning)
  leftover_line(app.tuning.temperament)

  // The rest gets only the room that the leftover doesn't need. None of it may be a dialog or an
  // overlay, since those float and could cover the leftover.
  ui.with_size((columns, rows) => {
    if app.mode is :picking(picker) {
      picker_and_help(app, picker, columns, rows)
      return
    }

    partials = partials_text(app)
    trimming_rows = 2 + wrapped_rows(partials, columns)
    is_roomy = rows >= roomy_rows and trimming_rows <= rows / 2
    if is_roomy { ui.separator() }
    circle_table.show(app)
    if is_roomy {
      ui.separator()
      ui.text(partials)
    }

    if app.mode is :asking(subject, _) {
      ask(edit app, subject, is_roomy)
    } else {
      free_rows = if is_roomy { rows - trimming_rows } else { rows }
      max_help_rows = if is_roomy { rows / 4 } else { rows }
      status_and_help(app, columns, free_rows, max_help_rows)
    }
  })
}

fn ask(edit app: App, subject: Subject, is_roomy: Bool) {
  if is_roomy {
    ui.panel(question(subject), () => answer_input(edit app))
  } else {
    ui.label(question(subject), style: Style { bold: true })
    answer_input(edit app)
  }
}

fn answer_input(edit app: App) {
  :asking(subject, typed) = edit app.mode else return
  if ui.text_input(subject.name, edit typed, placeholder(subject)) { app.enter_answer() }
  if ui.is_pressed(:escape) { app.return_to_bench() }
  if app.notice is some(:refused(message)) { ui.text(message, style: refusal_style) }
  ui.label("Enter sets it, and Esc leaves it as it is.", style: Style { dim: true })
}

// The program's title is left out unless there's room for it beside the whole name.
fn title_line(tuning: Tuning) {
  (name, reference) = (tuning.title(), pitches_text(tuning))
  (gap, style) = (2, Style { bold: true })
  ui.column(height: :fixed(1), () => ui.with_size((columns, _) => ui.row(gap: gap, () => {
    room = columns - tui.display_width(name) - tui.display_width(reference) - 2 * gap
    if program_title.size <= room { ui.label(program_title, style) }
    ui.label(name, Style { ..style, color: :cyan }, width: :fill)
    ui.label(reference, style)
  })))
}

fn pitches_text(tuning: Tuning) -> Text {
  fork = tuning.reference.text()
  if tuning.reference.fork == :a { fork } else { "{fork}, {tuning.a4_text()}" }
}

// This wraps, so that no part of it is ever cut off.
fn leftover_line(temperament: Temperament) {
  style = fifth_style(temperament.fifth(temperament.absorber))
  ui.text("{absorber_mark} {temperament.leftover_text()}", style: Style { ..style, bold: true })
}

fn partials_text(app: App) -> Text {
  pairs = [Pair.for_fifth(app.selected), Pair.for_third(app.selected)]
  pairs.map(pair => app.tuning.beat(pair).explanation()).join("\n")
}

fn wrapped_rows(text: Str, columns: Size) -> Size { tui.wrap([Run { text }], columns).size }

fn picker_and_help(app: App, picker: Picker, columns: Size, rows: Size) {
  is_roomy = rows >= roomy_rows
  if is_roomy { ui.separator() }
  picker_table.show(picker)
  if is_roomy { ui.separator() }
  status_and_help(app, columns, if is_roomy { rows - 2 } else { rows }, rows)
}

// These share `rows` with the table, which gets whatever they leave.
fn status_and_help(app: App, columns: Size, rows: Size, max_help_rows: Size) {
  Run { text, style, .. } = status(app)

  // The status leaves a row for the selected fifth, unless there's only one or it's a question.
  room = if app.notice is some(:quit_question(_)) { rows } else { max(rows - 1, 1) }
  status_rows = min(wrapped_rows(text, columns), room)
  ui.column(height: :at_most(status_rows), () => ui.text(text, style))

  // The list of keys comes last, after the table's titles too.
  help_rows = (rows - status_rows - 2).clamp(0, max_help_rows)
  hints = if app.mode is :picking(_) { picker_hints } else { key_hints }
  ui.column(height: :at_most(help_rows), () => key_help(hints))
}

fn status(app: App) -> Run {
  match app.notice {
    none if app.mode is :picking(picker) => Run {
      text: "Open: row {picker.selected + 1} of {picker.choices.size}",
    }
    none => Run { text: "Step: {app.step.title()}, {app.step.amount().cents().to_fixed(2)}¢" }
    some(:done(message)) => Run { text: message, style: Style { color: :green } }
    some(:refused(message) | :quit_question(message)) => Run { text: message, style: refusal_style }
  }
}

// The spaces inside a hint don't break, so a key stays on the same line as its meaning.
fn key_help(hints: [(Str, Str)]) {
  var runs = List<Run>()
  for (keys, meaning) in hints {
    runs.push(Run { text: keys.replace(" ", "\u{a0}"), style: Style { bold: true } })
    runs.push(Run { text: " {meaning}".replace(" ", "\u{a0}") + "  ", style: Style { dim: true } })
  }

  ui.styled_text(runs)
}
