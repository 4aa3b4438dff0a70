// What the screen shows, and what each key does.
import extra/term_ui as ui
import extra/tui { Key, Run, Style }
import ./app { App }
import ./circle_table { absorber_mark }
import ./palette { fifth_style }
import ./temperament { Temperament }

// With fewer rows than this, the screen does without its trimmings.
const roomy_rows = 18

const key_hints: List<(Str, Str)> = [
  ("↑↓", "pick"),
  ("←", "narrow"),
  ("→", "widen"),
  ("0", "pure"),
  ("a", "absorb here"),
  ("[ ]", "step"),
  ("c", "comma"),
  ("p", "all pure"),
  ("e", "equal"),
  ("m", "meantone"),
  ("q", "quit"),
]

pub fn show(edit app: App) {
  ui.label("Harpsichord Temperament Bench", style: Style { bold: true })
  leftover_line(app.temperament)

  // The rest gets only the room that the leftover doesn't need.
  ui.with_size((_, rows) => {
    is_roomy = rows >= roomy_rows
    if is_roomy { ui.separator() }
    circle_table.show(app)
    if is_roomy { ui.separator() }
    status_line(app)
    key_help()
  })

  ui.intercept_keys(event => {
    :key(key, :plain) = event else return false
    press(edit app, key)
    true
  })
}

fn press(edit app: App, key: Key) {
  app.notice = none
  match key {
    :up | :char('k') => app.move_selection(-1)
    :down | :char('j') => app.move_selection(1)
    :left | :char('h' | '-') => app.narrow()
    :right | :char('l' | '+' | '=') => app.widen()
    :char('0') => app.make_pure()
    :char('a') => app.absorb_here()
    :char('[') => app.step.make_finer()
    :char(']') => app.step.make_coarser()
    :char('c') => app.step.switch_comma()
    :char('p') => app.start_from(:pure)
    :char('e') => app.start_from(:equal)
    :char('m') => app.start_from(:meantone)
    :char('q') => ui.quit()
    else => {}
  }
}

// This wraps, so that no part of it is ever cut off.
fn leftover_line(temperament: Temperament) {
  style = fifth_style(temperament.fifth(temperament.absorber))
  ui.text("{absorber_mark} {temperament.leftover_text()}", style: Style { ..style, bold: true })
}

fn status_line(app: App) {
  match app.notice {
    none => ui.text("Step: {app.step.title()}, {app.step.amount().cents().to_fixed(2)}¢")
    some(:done(message)) => ui.text(message, style: Style { color: :green })
    some(:refused(message)) => ui.text(message, style: Style { color: :red, bold: true })
  }
}

// The spaces inside a hint don't break, so a key stays on the same line as its meaning.
fn key_help() {
  var runs = List<Run>()
  for (keys, meaning) in key_hints {
    runs.push(Run { text: keys.replace(" ", "\u{a0}"), style: Style { bold: true } })
    runs.push(Run { text: " {meaning}".replace(" ", "\u{a0}") + "  ", style: Style { dim: true } })
  }

  ui.styled_text(runs)
}
