import ./commas { Commas }
import ./exact_model
import ./model { Edit, Extreme, number }
import ./reference { Fork, ForkHertz, Hertz, Reference }
import ./temperament { Preset, Temperament }

// The cells of each row of the table whose first title is `title`.
fn table_rows(sheet: Str, title: Str) -> List<List<Text>> {
  lines = sheet.lines()
  start = lines.find_where(line => line.starts_with("{title}  ")) else panic("no {title} table")
  lines[start + 1..start + 13].map(line => {
    line.split_text("  ").filter(cell => not cell.is_blank()).map(cell => Text(cell.trim()))
  })
}

test "the meantone sheet starts from A and ends at the wolf, within 80 columns" {
  sheet = text(Tuning { temperament: Temperament.new(:meantone), reference: Reference.a4(440) })
  rows = table_rows(sheet, "From pure").map(cells => cells.join(", "))
  expect rows[0] == "lower E4, E4–A4, fourth, wide, 4.09, 246, 1316 Hz (4:3)"
  expect rows[5] == "raise D4, D4–A4, fifth, narrow, 2.74, 164, 883 Hz (3:2)"
  expect rows[11] == "check, E♭4–G♯4, fourth, narrow, 25.69, 1541, 1259 Hz (4:3)"
  expect sheet.contains("A4 = 440 Hz") and sheet.contains("Leftover +41.06¢")
  expect sheet.lines().all(line => line.char_count() <= 80)
}

// Each row of the order, as in "lower G4 C4–G4 narrow 1.77".
fn order(sheet: Str) -> List<Text> {
  table_rows(sheet, "From pure").map(cells => "{cells[0]} {cells[1]} {cells[3]} {cells[4]}")
}

test "from a C fork, Vallotti goes up the circle to the absorber and then down, within 80 columns" {
  sheet = text(Tuning { temperament: Temperament.new(:vallotti), reference: Reference.c5(523.3) })
  expect sheet.lines()[3].starts_with("A4 = 438.55 Hz.")
  expect sheet.lines()[4] == "Fork: C5 = 523.3 Hz"
  expect table_rows(sheet, "Note")[0][..2] == ["C4", "261.65"]
  expect order(sheet) == [
    "lower G4 C4–G4 narrow 1.77",
    "lower D4 D4–G4 wide 2.65",
    "lower A4 D4–A4 narrow 1.98",
    "lower E4 E4–A4 wide 2.97",
    "lower B4 E4–B4 narrow 2.22",
    "tune F♯4 F♯4–B4 pure 0.00",
    "tune C♯4 C♯4–F♯4 pure 0.00",
    "tune G♯4 C♯4–G♯4 pure 0.00",
    "raise F4 C4–F4 wide 2.37",
    "tune B♭4 F4–B♭4 pure 0.00",
    "tune E♭4 E♭4–B♭4 pure 0.00",
    "check E♭4–G♯4 pure 0.00",
  ]

  expect sheet.lines().all(line => line.char_count() <= 80)
}

test "from a C fork with the wolf on C–G, the whole order goes down the circle" {
  temperament = model.edited(:meantone, [:absorb(:c)])
  sheet = text(Tuning { temperament, reference: Reference.c5(523.3) })
  rows = order(sheet)
  expect sheet.contains("A4 = 447.94 Hz") and rows[0] == "raise F4 C4–F4 wide 3.26"
  expect rows[..11].map(row => row.words().list()[1]).join(" ")
    == "F4 B♭4 E♭4 G♯4 C♯4 F♯4 B4 E4 A4 D4 G4"
  expect rows[10..] == ["raise G4 D4–G4 wide 3.73", "check C4–G4 wide 16.35"]
}

test "a sheet gives the temperament's name under its heading" {
  (absorber, name) = each((Note.g_sharp, "Vallotti"), (Note.c, "Untitled"))
  sheet = text(Tuning {
    temperament: model.edited(:vallotti, [:absorb(absorber)]),
    reference: Reference.a4(415),
  })

  expect sheet.lines()[..2] == ["HARPSICHORD TUNING SHEET", "Name: {name}"]
}

test "every line of a sheet is true of the notes that it names" (
  preset: Preset,
  edits: List<Edit>,
  reference: Reference,
) {
  temperament = model.edited(preset, edits)
  sheet = text(Tuning { temperament, reference })
  hertz = model.frequencies_at(temperament, reference)
  for cells in table_rows(sheet, "From pure") + table_rows(sheet, "Third") {
    heard = model.listen(hertz, cells[1])
    expect cells[2] == heard.interval and cells[3] == heard.width
    expect (number(cells[4]) - heard.rate).abs() <= 0.005001
    expect (number(cells[5]) - heard.rate * 60.0).abs() <= 0.5001
    [listen_at, "Hz", partials] = cells[6].words().list() else panic("{cells[6]} isn't a pitch")
    expect model.is_rounded(listen_at, heard.low.hertz, places: 0)
    expect partials == "({heard.low.number}:{heard.high.number})"
  }

  for cells in table_rows(sheet, "Note") {
    expect (number(cells[1]) - hertz[cells[0]]).abs() <= 0.005001
  }
}

test "a C fork is just under its A4, and that and every note are right to the digits shown" (
  extreme: Extreme,
  c5: ForkHertz,
) {
  for temperament in [extreme.temperament(), Temperament.new(:pure)] {
    tuning = Tuning { temperament, reference: Reference.c5(c5) }
    sheet = text(tuning)
    expect sheet.lines()[3].starts_with("A4 = {exact_model.frequency_text(tuning, :a)} Hz. Every")
    expect sheet.lines()[4] == "Fork: C5 = {c5.text().without_trailing_zeros()} Hz"
    expect table_rows(sheet, "Note").map(cells => cells[1])
      == Note.all.map(note => exact_model.frequency_text(tuning, note))
  }
}

// Compares all 24 pairs with the exact model, on the sheet and as the screen gives them.
fn expect_right_digits(tuning: Tuning) {
  sheet = text(tuning)
  rows = table_rows(sheet, "From pure") + table_rows(sheet, "Third")
  for root in Note.all {
    for pair in [Pair.for_fifth(root), Pair.for_third(root)] {
      (a_second, a_minute) = exact_model.rate_texts(tuning, pair)
      cells = rows.first_where(row => row[1] == pair.name()) else panic("no {pair.name()}")
      expect cells[4] == a_second and cells[5] == a_minute
      expect figures.beats_a_second(tuning.beat(pair)) == a_second
    }
  }
}

type ManyCommas = Int where -5000 <= it <= 5000

test "whatever setting and reference are taken, every rate is right to the digits shown" (
  extreme: Extreme,
  far: (Note, ManyCommas, ManyCommas),
  reference: Reference,
) {
  var temperament = extreme.temperament()
  amount = Commas { pythagorean: far.1 * 840, syntonic: far.2 * 840 }
  temperament.set_fifth(far.0, amount) catch _ {}  // If it's refused, there's nothing to get wrong.
  expect_right_digits(Tuning { temperament, reference })
}

// The reference at which `pair` comes nearest to a count and a half in so many seconds.
fn hardest_reference(temperament: Temperament, fork: Fork, pair: Pair, seconds: F64) -> Reference {
  hertz = model.frequencies_at(temperament, Reference { fork, hertz: 1000 })
  per_unit = model.listen(hertz, pair.name()).rate * seconds / 1_000_000.0
  var best = 100_000, best_gap = 1.0
  for units in 100_000..=1_000_000 {
    gap = ((per_unit * F64(units)).floor_mod(1.0) - 0.5).abs()
    if gap < best_gap { (best, best_gap) = (units, gap) }
  }

  Reference { fork, hertz: ForkHertz.of(Hertz.units(best)) else panic("it's in range") }
}

test "a rate is right even at the reference that makes it hardest to round" (
  extreme: Extreme,
  fork: Fork,
  root: Note,
  is_third: Bool,
  is_minute: Bool,
) {
  temperament = extreme.temperament()
  pair = if is_third { Pair.for_third(root) } else { Pair.for_fifth(root) }
  reference = hardest_reference(temperament, fork, pair, if is_minute { 60.0 } else { 100.0 })
  expect_right_digits(Tuning { temperament, reference })
}

type FewCommas = Int where -1 <= it <= 1

// Whole commas make exact fractions, so many of these rates are exactly halfway.
test "a rate that's exactly halfway is rounded up" (commas: [FewCommas; 12], reference: Reference) {
  edits: List<Edit> = Note.all.map(root => :set(root, 0, commas[Int(root)] * 840))
  temperament = model.edited(:pure, edits)
  for hertz in [reference.hertz, 392, 415, 440, 442] {
    expect_right_digits(Tuning { temperament, reference: Reference { ..reference, hertz } })
  }
}

test "each third is named beside its own two notes" {
  sheet =
    text(Tuning { temperament: Temperament.new(each(Preset.all)), reference: Reference.a4(415) })
  (rows, thirds) = (table_rows(sheet, "Third"), model.names_around_circle(4))
  expect rows.map(cells => cells[0]) == thirds
  expect rows.map(cells => cells[1]) == thirds.map(third => model.keys_to_play(third))
}

test "the last table has each note's own fifth and third, and how far they are from pure" (
  preset: Preset,
  edits: List<Edit>,
) {
  temperament = model.edited(preset, edits)
  hertz = model.frequencies(temperament, 415.0)
  rows = table_rows(text(Tuning { temperament, reference: Reference.a4(415) }), "Note")
  expect rows.map(cells => cells[2]) == model.names_around_circle(7)
  expect rows.map(cells => cells[5]) == model.names_around_circle(4)
  for cells in rows {
    [note, _, fifth, commas, fifth_cents, third, third_cents] = cells else panic("{cells}")
    expect note == "{fifth.cut_text("–").0}4"
    expect model.shows_commas(commas, model.cents_from_pure(hertz, fifth))
    expect model.shows_cents(fifth_cents, model.cents_from_pure(hertz, fifth))
    expect model.shows_cents(third_cents, model.cents_from_pure(hertz, third))
  }
}

test "the pair that's only a check is the absorber's, wherever that is" {
  absorber = each(Note.all)
  temperament = model.edited(:meantone, [:absorb(absorber)])
  sheet = text(Tuning { temperament, reference: each(Reference.a4(415), Reference.c5(523.3)) })
  name = model.names_around_circle(7)[Int(absorber)]
  expect table_rows(sheet, "From pure")[11][..2] == ["check", model.keys_to_play(name)]
  expect sheet.contains("Leftover +41.06¢ (+3 S -1 P) goes to {name}, which is 35.68¢ wide.")
}

test "a pair that's off by too little to count still says which way to pull" {
  instructions = [(11, -12), (0, 0), (-11, 12)].map(((pythagorean, syntonic)) => {
    temperament = model.edited(:pure, [:set(:a, pythagorean, syntonic)])
    table_rows(text(Tuning { temperament, reference: Reference.a4(415) }), "From pure")[0][..5]
      .join(", ")
  })

  expect instructions == [
    "lower E4, E4–A4, fourth, wide, 0.00",
    "tune E4, E4–A4, fourth, pure, 0.00",
    "raise E4, E4–A4, fourth, narrow, 0.00",
  ]
}

test "the titles say what's in each column" {
  sheet = text(Tuning { temperament: Temperament.new(:equal), reference: Reference.a4(415) })
  lines = sheet.lines().map(line => line.words().list().join(" "))
  expect lines.has("From pure Play Interval Is Beats/s A minute Listen at")
  expect lines.has("Third Play Interval Is Beats/s A minute Listen at")
  expect lines.has("Note Hz Fifth Commas Cents Third Cents")
}

// The tuner below doesn't read the instructions, so change the two together.
test "the instructions are to start each pair from pure" {
  (reference, first) = each(
    (Reference.a4(415), "Set A4 to the reference."),
    (Reference.c5(523.3), "Set C4 a pure octave below the fork."),
  )
  sheet = text(Tuning { temperament: Temperament.new(:equal), reference })
  expected = "FOURTHS {first} Then, in this order, tune each pair pure, and raise or "
    + "lower the note shown until it beats at the rate given."
  expect sheet.words().list().join(" ").contains(expected)
}

// The tuner sets one string from the fork, and can only tune by strings that are already set.
fn expect_sheet_leads_there(tuning: Tuning, first_note: Str, first_hertz: F64) {
  var strings = Map<Text, F64>()
  strings[first_note] = first_hertz
  for cells in table_rows(text(tuning), "From pure")[..11] {
    (verb, some(note)) = cells[0].cut(' ') else panic("no note to tune")
    (low, some(high)) = cells[1].cut_text("–") else panic("no pair to play")
    (low_partial, high_partial) = if cells[2] == "fifth" { (3.0, 2.0) } else { (4.0, 3.0) }
    pull = number(cells[4]) * match verb {
      "raise" => 1.0
      "lower" => -1.0
      else => 0.0
    }

    expect not strings.has(note)
    strings[note] = if note == high {
      (strings[low] * low_partial + pull) / high_partial
    } else {
      (strings[high] * high_partial + pull) / low_partial
    }
  }

  // Each of up to eleven rates was rounded to a hundredth.
  for note, hertz in model.frequencies_at(tuning.temperament, tuning.reference) {
    expect (strings[note] - hertz).abs() < 0.05
  }
}

test "a tuner who does just what the sheet says ends up in the temperament" (
  preset: Preset,
  edits: List<Edit>,
) {
  temperament = model.edited(preset, edits)
  expect_sheet_leads_there(Tuning { temperament, reference: Reference.a4(415) }, "A4", 415.0)
  expect_sheet_leads_there(Tuning { temperament, reference: Reference.c5(523.3) }, "C4", 261.65)
}
