// Lays out the screen. From the top, it has the title, the leftover, a table, and then either a
// question, or the status and the list of keys.
import extra/term_ui as ui
import extra/tui { Run, Style }
import ./app { App, Notice }
import ./circle_table { absorber_mark }
import ./figures
import ./pair { Pair }
import ./palette { done_style, fifth_style, refusal_style }
import ./picker_table
import ./question
import ./step { Step }
import ./temperament { Temperament }
import ./tuning { Tuning }

// With fewer rows than this, or if they'd take over half, a table does without its trimmings.
const roomy_rows = 20

// One is above the table, and one below.
const rule_rows = 2

// The table's titles and its selected row come before the list of keys.
const selected_rows = 1
const title_rows = 1

const program_title = "Harpsichord Temperament Bench"

const key_hints: List<(Str, Str)> = [
  ("↑↓", "pick"),
  ("←", "narrow"),
  ("→", "widen"),
  ("0", "pure"),
  ("a", "absorb here"),
  ("[ ]", "step"),
  ("c", "comma"),
  ("p", "all pure"),
  ("e", "equal"),
  ("m", "meantone"),
  ("r", "reference pitch"),
  ("n", "name"),
  ("u", "undo"),
  ("s", "save"),
  ("o", "open"),
  ("q", "quit"),
]

const picker_hints: List<(Str, Str)> = [("↑↓", "pick"), ("Enter", "open"), ("Esc", "close")]

// What's left for a table, the status and the list of keys to share.
data Room { columns: Size, rows: Size, has_trimmings: Bool }

pub fn draw(edit app: App) {
  title_line(app.tuning)
  leftover_line(app.tuning.temperament)

  // The rest gets only the room that the leftover doesn't need. None of it may be a dialog or an
  // overlay, since those float and could cover the leftover.
  ui.with_size((columns, rows) => match app.mode {
    :bench => {
      room = circle_and_partials(app, columns, rows)
      max_help_rows = if room.has_trimmings { rows / 4 } else { rows }
      status_and_help(app.notice, step_text(app.step), key_hints, room, max_help_rows)
    }
    :asking(subject, _) => {
      room = circle_and_partials(app, columns, rows)
      question.ask(edit app, subject, has_border: room.has_trimmings)
    }
    :picking(picker) => {
      room = with_trimmings(columns, rows, none, () => picker_table.show(picker))
      position = "Open: row {picker.selected + 1} of {picker.choices.size}"
      status_and_help(app.notice, position, picker_hints, room, max_help_rows: rows)
    }
  })
}

// The program's title is left out unless there's room for it beside the whole name.
fn title_line(tuning: Tuning) {
  (name, reference) = (tuning.title(), pitches_text(tuning))
  (gap, style) = (2, Style { bold: true })
  ui.column(height: :fixed(1), () => ui.with_size((columns, _) => ui.row(gap: gap, () => {
    room = columns - tui.display_width(name) - tui.display_width(reference) - 2 * gap
    if program_title.size <= room { ui.label(program_title, style) }
    ui.label(name, Style { ..style, color: :cyan }, width: :fill)
    ui.label(reference, style)
  })))
}

fn pitches_text(tuning: Tuning) -> Text {
  fork = tuning.reference.text()
  if tuning.reference.fork == :a { fork } else { "{fork}, {figures.a4_text(tuning)}" }
}

// This wraps, so that no part of it is ever cut off.
fn leftover_line(temperament: Temperament) {
  style = fifth_style(temperament.fifth(temperament.absorber))
  ui.text("{absorber_mark} {temperament.leftover_text()}", style: Style { ..style, bold: true })
}

fn circle_and_partials(app: App, columns: Size, rows: Size) -> Room {
  pairs = [Pair.for_fifth(app.selected), Pair.for_third(app.selected)]
  partials = pairs.map(pair => figures.explanation(app.tuning.beat(pair))).join("\n")
  with_trimmings(columns, rows, partials, () => circle_table.show(app))
}

// Draws a table, with its trimmings if they fit: a rule on each side, and any caption below.
fn with_trimmings(columns: Size, rows: Size, caption: Str?, draw_table: fn()) -> Room {
  trimming_rows = rule_rows + (caption.map(text => wrapped_rows(text, columns)) else 0)
  if rows < roomy_rows or trimming_rows > rows / 2 {
    draw_table()
    return Room { columns, rows, has_trimmings: false }
  }

  ui.separator()
  draw_table()
  ui.separator()
  if caption is some(text) { ui.text(text) }
  Room { columns, rows: rows - trimming_rows, has_trimmings: true }
}

fn wrapped_rows(text: Str, columns: Size) -> Size { tui.wrap([Run { text }], columns).size }

fn step_text(step: Step) -> Text { "Step: {step.title()}, {step.amount().cents().to_fixed(2)}¢" }

// The status is the notice, or `usual_status` if there's none. The table gets whatever rows these
// leave.
fn status_and_help(
  notice: Notice?,
  usual_status: Str,
  hints: [(Str, Str)],
  room: Room,
  max_help_rows: Size,
) {
  (text, style) = match notice {
    none => (usual_status, Style {})
    some(:done(message)) => (message, done_style)
    some(:refused(message) | :quit_question(message)) => (message, refusal_style)
  }

  // The status leaves the selected row in view, unless there's only one row or it's a question.
  is_question = notice is some(:quit_question(_))
  max_status_rows = if is_question { room.rows } else { max(room.rows - selected_rows, 1) }
  status_rows = min(wrapped_rows(text, room.columns), max_status_rows)
  ui.column(height: :at_most(status_rows), () => ui.text(text, style))

  help_rows = (room.rows - status_rows - selected_rows - title_rows).clamp(0, max_help_rows)
  ui.column(height: :at_most(help_rows), () => key_help(hints))
}

// The spaces inside a hint don't break, so a key stays on the same line as its meaning.
fn key_help(hints: [(Str, Str)]) {
  var runs = List<Run>()
  for (keys, meaning) in hints {
    runs.push(Run { text: keys.replace(" ", "\u{a0}"), style: Style { bold: true } })
    runs.push(Run { text: " {meaning}".replace(" ", "\u{a0}") + "  ", style: Style { dim: true } })
  }

  ui.styled_text(runs)
}
