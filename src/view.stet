// What the screen shows, and what each key does.
import extra/term_ui as ui
import extra/tui { Key, Run, Style }
import ./app { App, Subject }
import ./circle_table { absorber_mark }
import ./pair { Pair }
import ./palette { fifth_style }
import ./picker { Picker }
import ./picker_table
import ./sheet
import ./sheet_file { Listed }
import ./temperament { Temperament }
import ./tuning { Tuning }

// With fewer rows than this, or if they'd take over half, the screen does without its trimmings.
const roomy_rows = 20

const program_title = "Harpsichord Temperament Bench"

table question(subject: Subject) -> Str {
  :reference => "Reference pitch in Hz: 440 or A440 for A4, or C523.3 for a C fork's C5"
  :name      => "Name of this temperament"
}

table placeholder(subject: Subject) -> Str {
  :reference => "such as 415 or C523.3"
  :name      => "up to 30 characters, or none to remove your name"
}

const refusal_style = Style { color: :red, bold: true }

const key_hints: List<(Str, Str)> = [
  ("↑↓", "pick"),
  ("←", "narrow"),
  ("→", "widen"),
  ("0", "pure"),
  ("a", "absorb here"),
  ("[ ]", "step"),
  ("c", "comma"),
  ("p", "all pure"),
  ("e", "equal"),
  ("m", "meantone"),
  ("r", "reference pitch"),
  ("n", "name"),
  ("u", "undo"),
  ("s", "save"),
  ("o", "open"),
  ("q", "quit"),
]

const picker_hints: List<(Str, Str)> = [("↑↓", "pick"), ("Enter", "open"), ("Esc", "close")]

pub fn show(edit app: App) {
  title_line(app.tuning)
  leftover_line(app.tuning.temperament)

  // The rest gets only the room that the leftover doesn't need. None of it may be a dialog or an
  // overlay, since those float and could cover the leftover.
  ui.with_size((columns, rows) => {
    if app.mode is :picking(picker) {
      picker_and_help(app, picker, columns, rows)
      return
    }

    partials = partials_text(app)
    trimming_rows = 2 + wrapped_rows(partials, columns)
    is_roomy = rows >= roomy_rows and trimming_rows <= rows / 2
    if is_roomy { ui.separator() }
    circle_table.show(app)
    if is_roomy {
      ui.separator()
      ui.text(partials)
    }

    if app.mode is :asking(subject, _) {
      ask(edit app, subject, is_roomy)
    } else {
      free_rows = if is_roomy { rows - trimming_rows } else { rows }
      max_help_rows = if is_roomy { rows / 4 } else { rows }
      status_and_help(app, columns, free_rows, max_help_rows)
    }
  })

  if app.mode is :asking(_, _) { return }

  ui.intercept_keys(event => {
    :key(key, :plain) = event else return false
    if app.mode is :bench { press(edit app, key) } else { press_in_picker(edit app, key) }
    true
  })
}

fn press(edit app: App, key: Key) {
  spec is_at_risk = (old app).has_unsaved_work() or not (old app).replaced.is_empty()
  spec should_ask = is_at_risk and not (old app).notice is some(:quit_question(_))

  // Only q asks or quits. It asks once if any work would be lost, and otherwise it quits.
  claim (app.notice is some(:quit_question(_))) == (key is :char('q') and should_ask)
  claim (ui.quit called) == (key is :char('q') and not should_ask)

  claim app.has_forgotten_nothing(old app)

  // Unsaved work is marked just when a starting point replaces it. The mark stays until that work
  // is saved, or u goes back to it.
  claim if key is :char('p' | 'e' | 'm') and (old app).has_unsaved_work() {
    app.has_marked(old app, (old app).replaced)
  } else if sheet_file.save returned _ {
    app.replaced == (old app).replaced.filter(work => work.temperament != app.tuning.temperament)
  } else if key is :char('u') {
    app.replaced == (old app).replaced.filter(work => work.at < app.history.size)
  } else {
    app.replaced == (old app).replaced
  }

  // Only a starting point or a sheet that was saved is reported as done, and no refused key changes
  // the tuning.
  claim (app.notice is some(:done(_)))
    == (key is :char('p' | 'e' | 'm') or sheet_file.save returned _)
  claim if app.notice is some(:refused(_)) { app.has_refused(old app) }

  // Only u can change the fork or its figure from here, so no change to the temperament does.
  claim if key is not :char('u') { app.tuning.reference == (old app).tuning.reference }

  was_asked = app.notice is some(:quit_question(_))
  app.notice = none
  match key {
    :up | :char('k') => app.move_selection(-1)
    :down | :char('j') => app.move_selection(1)
    :left | :char('h' | '-') => app.narrow()
    :right | :char('l' | '+' | '=') => app.widen()
    :char('0') => app.make_pure()
    :char('a') => app.absorb_here()
    :char('[') => app.step.make_finer()
    :char(']') => app.step.make_coarser()
    :char('c') => app.step.switch_comma()
    :char('p') => app.start_from(:pure)
    :char('e') => app.start_from(:equal)
    :char('m') => app.start_from(:meantone)
    :char('r') => app.mode = :asking(:reference, "")
    :char('n') => app.mode = :asking(:name, "")
    :char('u') => app.undo()
    :char('s') => save_sheet(edit app)
    :char('o') => show_picker(edit app)
    :char('q') if was_asked => ui.quit()
    :char('q') => ask_or_quit(edit app)
    else => {}
  }
}

fn show_picker(edit app: App) {
  sheets = sheet_file.list() catch e {
    app.notice = :refused("Can't list the sheets: {e.reason}.")
    []
  }

  app.mode = :picking(Picker.new(sheets))
}

fn press_in_picker(edit app: App, key: Key) {
  spec before = old app

  // Unless something is reported as opened, the bench is as it was. A refusal leaves the list open.
  claim app.step == before.step and app.selected == before.selected
  claim if not app.notice is some(:done(_)) {
    app.tuning == before.tuning
      and app.history == before.history
      and app.replaced == before.replaced
      and app.on_sheets == before.on_sheets
  }

  claim if app.notice is some(:refused(_)) { app.mode is :picking(_) }

  // Only a sheet brings its own fork.
  claim app.tuning.reference == before.tuning.reference or sheet_file.open returned _

  claim app.has_forgotten_nothing(before)

  // Unsaved work that's replaced is marked, and earlier marks stay, but for the sheet's own work.
  claim if app.notice is some(:done(_)) {
    spec others = before.replaced.filter(work => work.temperament != app.tuning.temperament)
    spec kept = if sheet_file.open returned _ { others } else { before.replaced }
    if before.has_unsaved_work() and app.tuning.temperament != before.tuning.temperament {
      app.has_marked(before, kept)
    } else {
      app.replaced == kept
    }
  }

  app.notice = none
  :picking(picker) = edit app.mode else return
  match key {
    :up | :char('k') => picker.move_selection(-1)
    :down | :char('j') => picker.move_selection(1)
    :escape => app.return_to_bench()
    :enter => match picker.choice() {
      :start(preset) => {
        app.return_to_bench()
        app.start_from(preset)
      }
      :sheet(listed) => open_sheet(edit app, listed.number)
    }
    else => {}
  }
}

fn open_sheet(edit app: App, number: Str) {
  // It's reported as done only if the sheet was read, and then that's the tuning on the bench.
  claim if sheet_file.open returned _ {
    app.notice is some(:done(_)) and any sheet_file.open(_) returned found { app.tuning == found }
  } else {
    app.has_refused(old app)
  }

  // One u undoes it all.
  claim app.tuning == old app.tuning or app.history == old app.history + [old app.tuning]

  name = sheet_file.file_name(number)
  tuning = sheet_file.open(number) catch e {
    app.notice = :refused("Can't open {name}: {e.reason}.")
    if edit app.mode is :picking(picker) { picker.update_selected(Listed { number, tuning: none }) }
    return
  }

  app.return_to_bench()
  app.open(name, tuning)
}

// Each question fits in three rows of the narrowest screen.
fn ask_or_quit(edit app: App) {
  app.notice = :quit_question(match (app.has_unsaved_work(), not app.replaced.is_empty()) {
    (true, true) => "This isn't saved, nor is earlier work: s saves, u undoes, q again quits."
    (true, false) => "This isn't saved. Press s to save a sheet, or q again to quit."
    (false, true) => "Earlier work isn't saved: u goes back to it, and q again quits."
    (false, false) => return ui.quit()
  })
}

fn save_sheet(edit app: App) {
  // What's saved is the sheet for the tuning on the bench, and saving leaves that as it is.
  claim before sheet_file.save(written) { written == sheet.text(old app.tuning) }
  claim app.tuning == old app.tuning

  // The tuner is told that it's saved only if it is. If not, that's said, and it stays unsaved.
  claim if sheet_file.save returned _ {
    app.notice is some(:done(_)) and app.on_sheets == old app.on_sheets + [app.tuning.temperament]
  } else {
    app.notice is some(:refused(_)) and app.on_sheets == old app.on_sheets
  }

  name = sheet_file.save(sheet.text(app.tuning)) catch e {
    app.notice = :refused("Not saved: {e}")
    return
  }

  app.record_sheet(app.tuning.temperament)
  app.notice = :done("Saved the sheet as {name}.")
}

fn ask(edit app: App, subject: Subject, is_roomy: Bool) {
  if is_roomy {
    ui.panel(question(subject), () => answer_input(edit app))
  } else {
    ui.label(question(subject), style: Style { bold: true })
    answer_input(edit app)
  }
}

fn answer_input(edit app: App) {
  :asking(subject, typed) = edit app.mode else return
  if ui.text_input(subject.name, edit typed, placeholder(subject)) { app.enter_answer() }
  if ui.is_pressed(:escape) { app.return_to_bench() }
  if app.notice is some(:refused(message)) { ui.text(message, style: refusal_style) }
  ui.label("Enter sets it, and Esc leaves it as it is.", style: Style { dim: true })
}

// The program's title is left out unless there's room for it beside the whole name.
fn title_line(tuning: Tuning) {
  (name, reference) = (tuning.title(), pitches_text(tuning))
  (gap, style) = (2, Style { bold: true })
  ui.column(height: :fixed(1), () => ui.with_size((columns, _) => ui.row(gap: gap, () => {
    room = columns - tui.display_width(name) - tui.display_width(reference) - 2 * gap
    if program_title.size <= room { ui.label(program_title, style) }
    ui.label(name, Style { ..style, color: :cyan }, width: :fill)
    ui.label(reference, style)
  })))
}

fn pitches_text(tuning: Tuning) -> Text {
  fork = tuning.reference.text()
  if tuning.reference.fork == :a { fork } else { "{fork}, {tuning.a4_text()}" }
}

// This wraps, so that no part of it is ever cut off.
fn leftover_line(temperament: Temperament) {
  style = fifth_style(temperament.fifth(temperament.absorber))
  ui.text("{absorber_mark} {temperament.leftover_text()}", style: Style { ..style, bold: true })
}

fn partials_text(app: App) -> Text {
  pairs = [Pair.for_fifth(app.selected), Pair.for_third(app.selected)]
  pairs.map(pair => app.tuning.beat(pair).explanation()).join("\n")
}

fn wrapped_rows(text: Str, columns: Size) -> Size { tui.wrap([Run { text }], columns).size }

fn picker_and_help(app: App, picker: Picker, columns: Size, rows: Size) {
  is_roomy = rows >= roomy_rows
  if is_roomy { ui.separator() }
  picker_table.show(picker)
  if is_roomy { ui.separator() }
  status_and_help(app, columns, if is_roomy { rows - 2 } else { rows }, rows)
}

// These share `rows` with the table, which gets whatever they leave.
fn status_and_help(app: App, columns: Size, rows: Size, max_help_rows: Size) {
  Run { text, style, .. } = status(app)

  // The status leaves a row for the selected fifth, unless there's only one or it's a question.
  room = if app.notice is some(:quit_question(_)) { rows } else { max(rows - 1, 1) }
  status_rows = min(wrapped_rows(text, columns), room)
  ui.column(height: :at_most(status_rows), () => ui.text(text, style))

  // The list of keys comes last, after the table's titles too.
  help_rows = (rows - status_rows - 2).clamp(0, max_help_rows)
  hints = if app.mode is :picking(_) { picker_hints } else { key_hints }
  ui.column(height: :at_most(help_rows), () => key_help(hints))
}

fn status(app: App) -> Run {
  match app.notice {
    none if app.mode is :picking(picker) => Run {
      text: "Open: row {picker.selected + 1} of {picker.choices.size}",
    }
    none => Run { text: "Step: {app.step.title()}, {app.step.amount().cents().to_fixed(2)}¢" }
    some(:done(message)) => Run { text: message, style: Style { color: :green } }
    some(:refused(message) | :quit_question(message)) => Run { text: message, style: refusal_style }
  }
}

// The spaces inside a hint don't break, so a key stays on the same line as its meaning.
fn key_help(hints: [(Str, Str)]) {
  var runs = List<Run>()
  for (keys, meaning) in hints {
    runs.push(Run { text: keys.replace(" ", "\u{a0}"), style: Style { bold: true } })
    runs.push(Run { text: " {meaning}".replace(" ", "\u{a0}") + "  ", style: Style { dim: true } })
  }

  ui.styled_text(runs)
}
