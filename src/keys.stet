// What each key does.
import extra/term_ui as ui
import extra/tui { Key }
import ./app { App }
import ./sheet_actions { open_sheet, save_sheet, show_picker }
import ./sheet_file

// Hands each key to the bench or the list. A question's field takes its own keys.
pub fn listen(edit app: App) {
  if app.mode is :asking(_, _) { return }

  ui.intercept_keys(event => {
    :key(key, :plain) = event else return false
    if app.mode is :bench { press(edit app, key) } else { press_in_picker(edit app, key) }
    true
  })
}

fn press(edit app: App, key: Key) {
  spec is_at_risk = (old app).has_unsaved_work() or not (old app).replaced.is_empty()
  spec should_ask = is_at_risk and not (old app).notice is some(:quit_question(_))

  // Only q asks or quits. It asks once if any work would be lost, and otherwise it quits.
  claim (app.notice is some(:quit_question(_))) == (key is :char('q') and should_ask)
  claim (ui.quit called) == (key is :char('q') and not should_ask)

  claim app.has_forgotten_nothing(old app)

  // Unsaved work is marked just when a starting point replaces it. The mark stays until that work
  // is saved, or u goes back to it.
  claim if key is :char('p' | 'e' | 'm') and (old app).has_unsaved_work() {
    app.has_marked(old app, (old app).replaced)
  } else if sheet_file.save returned _ {
    app.replaced == (old app).marks_except(app.tuning.temperament)
  } else if key is :char('u') {
    app.replaced == (old app).replaced.filter(work => work.at < app.history.size)
  } else {
    app.replaced == (old app).replaced
  }

  // Only a starting point or a sheet that was saved is reported as done, and no refused key changes
  // the tuning.
  claim (app.notice is some(:done(_)))
    == (key is :char('p' | 'e' | 'm') or sheet_file.save returned _)
  claim if app.notice is some(:refused(_)) { app.has_refused(old app) }

  // Only u can change the fork or its figure from here, so no change to the temperament does.
  claim if key is not :char('u') { app.tuning.reference == (old app).tuning.reference }

  was_asked = app.notice is some(:quit_question(_))
  app.notice = none
  match key {
    :up | :char('k') => app.move_selection(-1)
    :down | :char('j') => app.move_selection(1)
    :left | :char('h' | '-') => app.narrow()
    :right | :char('l' | '+' | '=') => app.widen()
    :char('0') => app.make_pure()
    :char('a') => app.absorb_here()
    :char('[') => app.step.make_finer()
    :char(']') => app.step.make_coarser()
    :char('c') => app.step.switch_comma()
    :char('p') => app.start_from(:pure)
    :char('e') => app.start_from(:equal)
    :char('m') => app.start_from(:meantone)
    :char('r') => app.mode = :asking(:reference, "")
    :char('n') => app.mode = :asking(:name, "")
    :char('u') => app.undo()
    :char('s') => save_sheet(edit app)
    :char('o') => show_picker(edit app)
    :char('q') if was_asked => ui.quit()
    :char('q') => ask_or_quit(edit app)
    else => {}
  }
}

// Each question fits in three rows of the narrowest screen.
fn ask_or_quit(edit app: App) {
  app.notice = :quit_question(match (app.has_unsaved_work(), not app.replaced.is_empty()) {
    (true, true) => "This isn't saved, nor is earlier work: s saves, u undoes, q again quits."
    (true, false) => "This isn't saved. Press s to save a sheet, or q again to quit."
    (false, true) => "Earlier work isn't saved: u goes back to it, and q again quits."
    (false, false) => return ui.quit()
  })
}

fn press_in_picker(edit app: App, key: Key) {
  spec before = old app

  // Unless something is reported as opened, the bench is as it was. A refusal leaves the list open.
  claim app.step == before.step and app.selected == before.selected
  claim if not app.notice is some(:done(_)) {
    app.tuning == before.tuning
      and app.history == before.history
      and app.replaced == before.replaced
      and app.on_sheets == before.on_sheets
  }

  claim if app.notice is some(:refused(_)) { app.mode is :picking(_) }

  // Only a sheet brings its own fork.
  claim app.tuning.reference == before.tuning.reference or sheet_file.open returned _

  claim app.has_forgotten_nothing(before)

  // Unsaved work that's replaced is marked, and earlier marks stay, but for the sheet's own work.
  claim if app.notice is some(:done(_)) {
    spec others = before.marks_except(app.tuning.temperament)
    spec kept = if sheet_file.open returned _ { others } else { before.replaced }
    if before.has_unsaved_work() and app.tuning.temperament != before.tuning.temperament {
      app.has_marked(before, kept)
    } else {
      app.replaced == kept
    }
  }

  app.notice = none
  :picking(picker) = edit app.mode else return
  match key {
    :up | :char('k') => picker.move_selection(-1)
    :down | :char('j') => picker.move_selection(1)
    :escape => app.return_to_bench()
    :enter => match picker.choice() {
      :start(preset) => {
        app.return_to_bench()
        app.start_from(preset)
      }
      :sheet(listed) => open_sheet(edit app, listed.number)
    }
    else => {}
  }
}
