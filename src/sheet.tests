import ./model { Edit }
import ./temperament { Preset, Temperament }

// The cells of each row of the table whose first title is `title`.
fn table_rows(sheet: Str, title: Str) -> List<List<Text>> {
  lines = sheet.lines()
  start = lines.find_where(line => line.starts_with("{title}  ")) else panic("no {title} table")
  lines[start + 1..start + 13].map(line => {
    line.split_text("  ").filter(cell => not cell.is_blank()).map(cell => Text(cell.trim()))
  })
}

fn number(cell: Str) -> F64 { cell.to_float() else panic("{cell} isn't a number") }

test "the meantone sheet starts from A and ends at the wolf, within 80 columns" {
  sheet = text(Tuning { temperament: Temperament.new(:meantone), reference: 440 })
  rows = table_rows(sheet, "From pure").map(cells => cells.join(", "))
  expect rows[0] == "lower E4, E4–A4, fourth, wide, 4.09, 246, 1316 Hz (4:3)"
  expect rows[5] == "raise D4, D4–A4, fifth, narrow, 2.74, 164, 883 Hz (3:2)"
  expect rows[11] == "check, E♭4–G♯4, fourth, narrow, 25.69, 1541, 1259 Hz (4:3)"
  expect sheet.contains("A4 = 440 Hz") and sheet.contains("Leftover +41.06¢")
  expect sheet.lines().all(line => line.char_count() <= 80)
}

test "every line of a sheet is true of the notes that it names" (
  preset: Preset,
  edits: List<Edit>,
) {
  temperament = model.edited(preset, edits)
  sheet = text(Tuning { temperament, reference: 415 })
  hertz = model.frequencies(temperament, 415.0)
  for cells in table_rows(sheet, "From pure") + table_rows(sheet, "Third") {
    heard = model.listen(hertz, cells[1])
    expect cells[2] == heard.interval and cells[3] == heard.width
    expect (number(cells[4]) - heard.rate).abs() <= 0.005001
    expect (number(cells[5]) - heard.rate * 60.0).abs() <= 0.5001
  }

  for cells in table_rows(sheet, "Note") {
    expect (number(cells[1]) - hertz[cells[0]]).abs() <= 0.005001
  }
}

test "a tuner who does just what the sheet says ends up in the temperament" (
  preset: Preset,
  edits: List<Edit>,
) {
  temperament = model.edited(preset, edits)
  var strings = Map<Text, F64>()
  strings["A4"] = 415.0
  for cells in table_rows(text(Tuning { temperament, reference: 415 }), "From pure")[..11] {
    (verb, some(note)) = cells[0].cut(' ') else panic("no note to tune")
    (low, some(high)) = cells[1].cut_text("–") else panic("no pair to play")
    (low_partial, high_partial) = if cells[2] == "fifth" { (3.0, 2.0) } else { (4.0, 3.0) }
    pull = number(cells[4]) * match verb {
      "raise" => 1.0
      "lower" => -1.0
      else => 0.0
    }

    strings[note] = if note == high {
      (strings[low] * low_partial + pull) / high_partial
    } else {
      (strings[high] * high_partial + pull) / low_partial
    }
  }

  // Each of up to eleven rates was rounded to a hundredth.
  for note, hertz in model.frequencies(temperament, 415.0) {
    expect (strings[note] - hertz).abs() < 0.05
  }
}
