// The table of the twelve fifths, each beside the major third on the same note.
import extra/term_ui as ui
import extra/tui { Run, Style }
import ./app { App }
import ./figures
import ./notes { Note }
import ./pair { Pair }
import ./palette { fifth_style, third_bar, third_style }
import ./tuning { Tuning }

// Marks the fifth that absorbs the leftover.
pub const absorber_mark = "*"

const min_bar_width = 3

// A narrow screen gives up every part of the table but the core.
type Part = core | fifth_beats | commas | third_beats

// `cells` has one for each note. `width` is enough for everyday values, so that the columns hold
// still while a key is pressed, and it grows for others.
type Column { part: Part, title: Text, cells: List<Run>, width: Size, is_number: Bool }

fn Column.new(
  part: Part,
  title: Str,
  width: Size,
  is_number: Bool = false,
  cell: fn(Note) -> Run,
) -> Column {
  cells = Note.all.map(root => cell(root))
  widest = cells.map(run => tui.display_width(run.text)).max() else panic("there are twelve")
  Column { part, title, cells, width: max(width, widest), is_number }
}

fn all_columns(app: App) -> List<Column> {
  temperament = app.tuning.temperament
  [
    Column(:core, "  Fifth", 8, cell: root => fifth_name(app, root)),
    Column(:commas, "Commas", 13, cell: root => {
      Run {
        text: temperament.fifth(root).fractions_text(),
        style: fifth_style(temperament.fifth(root)),
      }
    }),
    Column(:core, "Cents", 6, is_number: true, cell: root => {
      Run {
        text: temperament.fifth(root).cents_text(),
        style: fifth_style(temperament.fifth(root)),
      }
    }),
    pair_column(:fifth_beats, app.tuning, Pair.for_fifth),
    rate_column(:fifth_beats, app.tuning, Pair.for_fifth),
    Column(:core, "│", 1, cell: _ => Run { text: "│", style: Style { dim: true } }),
    Column(:core, "Third", 5, cell: root => {
      Run { text: root.third_name(), style: third_style(temperament.third(root)) }
    }),
    Column(:core, "Cents", 6, is_number: true, cell: root => {
      Run {
        text: temperament.third(root).cents_text(),
        style: third_style(temperament.third(root)),
      }
    }),
    pair_column(:third_beats, app.tuning, Pair.for_third),
    rate_column(:third_beats, app.tuning, Pair.for_third),
  ]
}

// "Wide" or "narrow" is only ever written beside the two notes that it's true of.
fn pair_column(part: Part, tuning: Tuning, pair_on: fn(Note) -> Pair) -> Column {
  Column(part, " Play", 19, cell: root => {
    beat = tuning.beat(pair_on(root))
    Run {
      text: " {beat.pair.name().pad_end(7)} {beat.pair.interval.short_title} {beat.width.name}",
    }
  })
}

fn rate_column(part: Part, tuning: Tuning, pair_on: fn(Note) -> Pair) -> Column {
  Column(part, "Beats/s", 7, is_number: true, cell: root => {
    Run { text: figures.beats_a_second(tuning.beat(pair_on(root))), style: Style { bold: true } }
  })
}

fn fifth_name(app: App, root: Note) -> Run {
  pointer = if root == app.selected { ">" } else { " " }
  mark = if root == app.tuning.temperament.absorber { absorber_mark } else { "" }
  Run {
    text: "{pointer} {root.fifth_name()}{mark}",
    style: Style { reverse: root == app.selected },
  }
}

// The columns that fit in `width`, with the thirds' bars in whatever room is left.
fn fitted_columns(app: App, width: Size, gap: Size) -> List<Column> {
  var columns = all_columns(app)
  for part in [Part.third_beats, :commas, :fifth_beats] {
    if room_left(columns, width, gap) < 0 { columns.retain(column => column.part != part) }
  }

  bar_width = room_left(columns, width, gap) - gap
  if bar_width >= min_bar_width {
    columns.push(Column(:core, "", 0, cell: root => {
      third = app.tuning.temperament.third(root)
      Run { text: third_bar(third, bar_width), style: third_style(third) }
    }))
  }

  columns
}

fn room_left(columns: [Column], width: Size, gap: Size) -> Int {
  width - columns.sum(column => column.width) - gap * (columns.size - 1)
}

fn draw_row(columns: [Column], gap: Size, cell: fn(Column) -> Run) {
  var runs = List<Run>()
  for index, column in columns {
    if index > 0 { runs.push(Run { text: " ".repeat(gap) }) }
    Run { text, style, .. } = cell(column)
    padded = if column.is_number {
      text.pad_start(column.width)
    } else {
      text.pad_end(column.width)
    }

    runs.push(Run { text: padded, style })
  }

  ui.styled_text(runs, wraps: false)
}

// The rows spread out on a tall screen, and scroll with the selection on a short one.
pub fn show(app: App) {
  ui.with_size((width, height) => {
    gap = if width >= 120 { 2 } else { 1 }
    columns = fitted_columns(app, width, gap)
    room = max(height - 1, 1)
    shown = min(room, 12)
    first = (Int(app.selected) - shown / 2).clamp(0, 12 - shown)
    if height > 1 {
      draw_row(columns, gap, column => Run { text: column.title, style: Style { dim: true } })
    }

    ui.column(gap: room / shown - 1, () => {
      for row in first..first + shown { draw_row(columns, gap, column => column.cells[row]) }
    })
  })
}
