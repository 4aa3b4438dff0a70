// Types keys into the whole program with no terminal, for the tests of the screen and the keys.
import extra/term_ui as ui
import extra/tui { Frame, Style }
import ./app { App }
import ./interface

pub const up = "\x1b[A"
pub const down = "\x1b[B"
pub const right = "\x1b[C"
pub const left = "\x1b[D"
pub const escape = "\x1b"

// These make the step half a comma.
pub const halves = "]".repeat(7)

// Keys that make a leftover of two octaves, in long fractions of both commas. They take every fifth
// to both limits, and then bring C–G back a little.
pub const ugly_keys =
  halves + ("+".repeat(10) + "c" + "+".repeat(10) + "cj").repeat(12) + "[[[-c-[[-c-[-c-"

pub const limit_refusal = "The limit is 5 commas of each kind, either way."

pub const bold_red = Style { color: :red, bold: true }
pub const green = Style { color: :green }

// How things stand after some keys.
pub data Outcome { app: App, frame: Frame, has_quit: Bool }

// Each call is a fresh start in the same folder.
pub fn run(keys: Str, size: (Int, Int) = (80, 24)) -> Outcome { run_from(App.new(), keys, size) }

pub fn run_from(take start: App, keys: Str, size: (Int, Int) = (80, 24)) -> Outcome {
  var driver = Driver.new(start, size)
  driver.press(keys)
}

// A program that stays running, for a test that looks at it more than once.
pub type Driver { app: App, session: ui.Session }

pub fn Driver.new(take app: App, size: (Int, Int) = (80, 24)) -> Driver {
  Driver { app, session: ui.Session.new(size) }
}

pub fn Driver.press(edit self, keys: Str) -> Outcome {
  @session.send_keys(keys, uses_alt: false)
  @render()
}

pub fn Driver.resize(edit self, size: (Int, Int)) -> Outcome {
  @session.resize(size)
  @render()
}

fn Driver.render(edit self) -> Outcome {
  frame =
    @session.render((edit provider) => with ui.View = edit provider { interface.update(edit @app) })

  Outcome { app: @app, frame, has_quit: @session.has_quit() }
}

// The words of `text`, however they're wrapped or padded. A line may also break after a dash.
pub fn squeezed(text: Str) -> Text { text.replace("–\n", "–").words().list().join(" ") }

// The screen just as it's drawn.
pub fn Outcome.text(self) -> Text { @frame.text() }

pub fn Outcome.lines(self) -> List<Text> { @text().lines().map(line => Text(line)) }

// Whether the screen has these words, however they're wrapped or padded.
pub fn Outcome.shows(self, words: Str) -> Bool { squeezed(@text()).contains(words) }

pub fn Outcome.style_of(self, text: Str) -> Style? {
  @frame.runs().flat_map(row => row).first_where(each => each.text.contains(text))?.style
}

pub fn Outcome.selected_row(self) -> Text { squeezed(ui.highlighted_text(@frame)) }

// The name in the top row.
pub fn Outcome.name(self) -> Text {
  @lines()[0].trim_prefix("Harpsichord Temperament Bench").cut_last('A').0.trim()
}

// The commas of the twelve fifths, from C–G.
pub fn Outcome.fifths(self) -> Text {
  @app.tuning.temperament.fifths().map(fifth => fifth.fractions_text()).join(", ")
}
