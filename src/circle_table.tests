// Reads the table back off a screen, and compares every cell and its color with the plain model.
import extra/tui { Color }
import ./model { Edit }
import ./reference { Reference }
import ./temperament { Preset, Temperament }

data Word { text: Text, color: Color }

// One row's words on each side of the line down the middle, without the pointer or the bar.
data Row { fifth: List<Word>, third: List<Word>, bar: Word? }

// The lines of the table, with its titles first.
fn draw(temperament: Temperament, columns: Int) -> List<List<Word>> {
  app = App { ..App.new(), tuning: Tuning { temperament, reference: Reference.a4(415) } }
  var session = ui.Session.new((columns, 13))
  frame = session.render((edit provider) => with ui.View = edit provider { show(app) })
  frame.runs().map(runs => runs.flat_map(run => {
    run.text.words().map(text => Word { text, color: run.style.color })
  }))
}

fn joined(words: [Word]) -> Text { words.map(word => word.text).join(" ") }

// The rows of a table that's wide enough for every column.
fn read_rows(temperament: Temperament) -> List<Row> {
  draw(temperament, 200)[1..].map(line => {
    words = line.filter(word => word.text != ">")
    middle = words.find_where(word => word.text == "│") else panic("{joined(words)} isn't a row")
    Row { fifth: words[..middle], third: words[middle + 1..middle + 7], bar: words.get(middle + 7) }
  })
}

// Whether words such as "D4–G4 4th wide 1.33" are the right ones for the interval called `name`.
fn shows_beat(words: [Word], hertz: Map<Text, F64>, name: Str) -> Bool {
  [pair, interval, width, rate] = words.map(word => word.text) else return false
  heard = model.listen(hertz, pair)
  [("5th", "fifth"), ("4th", "fourth"), ("3rd", "major third"), ("6th", "minor sixth")].any(
    ((short, long)) => interval == short and heard.interval == long
  )
    and pair == model.keys_to_play(name)
    and width == heard.width
    and model.is_rounded(rate, heard.rate)
}

test "every cell is true of the fifth or the third that it's beside" (
  preset: Preset,
  edits: List<Edit>,
) {
  temperament = model.edited(preset, edits)
  hertz = model.frequencies(temperament, 415.0)
  rows = read_rows(temperament)
  expect rows.size == 12
  for at, row in rows {
    (fifth, third) = (model.names_around_circle(7)[at], model.names_around_circle(4)[at])
    expect row.fifth[0].text == if at == Int(temperament.absorber) { "{fifth}*" } else { fifth }

    cents_at = row.fifth.size - 5
    expect model.shows_commas(joined(row.fifth[1..cents_at]), model.cents_from_pure(hertz, fifth))
    expect model.shows_cents(row.fifth[cents_at].text, model.cents_from_pure(hertz, fifth))
    expect shows_beat(row.fifth.last_items(4), hertz, fifth)

    expect row.third[0].text == third
    expect model.shows_cents(row.third[1].text, model.cents_from_pure(hertz, third))
    expect shows_beat(row.third.last_items(4), hertz, third)
  }
}

// Blue, green, yellow, orange and red, and where each but the last ends.
const colors: List<Color> = [
  :numbered(38),
  :numbered(34),
  :numbered(178),
  :numbered(202),
  :numbered(197),
]

const fifth_limits = [0.5, 2.5, 6.0, 12.0]
const third_limits = [2.5, 8.5, 14.5, 22.5]

fn color_for(cents: F64, limits: [F64]) -> Color {
  colors[limits.count(limit => cents.abs() > limit)]
}

// A bar's last block is as wide as its share of a cell, and the arrow means that there's more.
fn bar_eighths(bar: Word?) -> Int {
  blocks = "▏▎▍▌▋▊▉█»".char_list()
  (bar?.text else "").char_list().sum(block => 1 + (blocks.find(block) else panic("not a bar")))
}

fn expect_colors_and_bars(temperament: Temperament) {
  hertz = model.frequencies(temperament, 415.0)
  var bars = List<(F64, Int)>()
  for at, row in read_rows(temperament) {
    fifth = model.cents_from_pure(hertz, model.names_around_circle(7)[at])
    for word in row.fifth[1..row.fifth.size - 4] {
      expect word.color == color_for(fifth, fifth_limits)
    }

    third = model.cents_from_pure(hertz, model.names_around_circle(4)[at])
    for word in row.third[..2] { expect word.color == color_for(third, third_limits) }
    if row.bar is some(bar) { expect bar.color == color_for(third, third_limits) }
    bars.push((third.abs(), bar_eighths(row.bar)))
  }

  // A third that's further from pure never has a shorter bar.
  expect bars.sorted_by(bar => bar.0).map(bar => bar.1).is_sorted()
}

test "each fifth and each third is colored by its own distance from pure" (
  preset: Preset,
  edits: List<Edit>,
) {
  expect_colors_and_bars(model.edited(preset, edits))
}

// Generated temperaments are mostly red, so this walks a fifth and its thirds through every color.
test "the colors change at their limits, on both sides of pure" {
  for parts in -900..=900 by 12 {
    expect_colors_and_bars(model.edited(:pure, [:set(:c, 0, parts)]))
  }
}

test "a narrow screen drops the thirds' beats, then the commas, then the fifths' beats" {
  titles = [130, 80, 60, 40].map(columns => joined(draw(Temperament.new(:meantone), columns)[0]))
  expect titles == [
    "Fifth Commas Cents Play Beats/s │ Third Cents Play Beats/s",
    "Fifth Commas Cents Play Beats/s │ Third Cents",
    "Fifth Cents Play Beats/s │ Third Cents",
    "Fifth Cents │ Third Cents",
  ]
}
