import ./model { Edit, Extreme }
import ./old_sheet { old_sheet }
import ./sheet
import ./temperament { Preset }

fn old_tuning() -> Tuning {
  Tuning { temperament: model.edited(:pure, [:set(:c, -70, 0)]), reference: Reference.a4(440) }
}

fn expect_round_trip(tuning: Tuning) {
  text = sheet.text(tuning)
  expect read_sheet(text) == tuning
  expect read_sheet(text.replace("\n", "\r\n")) == tuning

  // Sheets used to be the same, but for the name's line.
  expect read_sheet(text.replace("Name: {tuning.title()}\n", "")) == Tuning { ..tuning, name: none }
}

test "any sheet opens as exactly the tuning that it was saved from" (
  extreme: Extreme,
  preset: Preset,
  edits: List<Edit>,
  reference: Reference,
  typed: Text,
) {
  name = read_name(typed) catch _ { none }
  for temperament in [extreme.temperament(), model.edited(preset, edits), Temperament.new(preset)] {
    expect_round_trip(Tuning { temperament, reference, name })
  }
}

test "a sheet opens exactly with every setting at its limits, the absorber's too" {
  parts = (each(-4200, 4200), each(-4200, 4200))
  temperament = Extreme { settings: [parts; 12], absorber: each(Note.all) }.temperament()
  reference = Reference { fork: each(:a, :c), hertz: each(100, 1000) }
  expect_round_trip(Tuning { temperament, reference })
}

test "a name isn't taken for any other part of a sheet" {
  typed = each("A4 = 442 Hz", "Name: x", "Leftover (none) goes to C–G,", "F4 1 F–C 0", "\u{fffd}")
  expect_round_trip(Tuning { ..old_tuning(), name: read_name(typed) })
}

fn c_fork_tuning() -> Tuning { Tuning { ..old_tuning(), reference: Reference.c5(523.3) } }

test "neither a name nor a note at the end is taken for the fork" {
  line = "Fork: C5 = 512 Hz"
  tuning = Tuning { ..each(old_tuning(), c_fork_tuning()), name: read_name(line) }
  expect read_sheet(sheet.text(tuning) + line) == tuning
}

test "with a C fork, the sheet's A4 doesn't count" {
  text = sheet.text(c_fork_tuning())
  expect text.contains("A4 = 441.04 Hz")
  expect read_sheet(text.replace("A4 = 441.04 Hz", each("A4 = 415 Hz", ""))) == c_fork_tuning()
}

test "a sheet that has lost its fork's label opens with an A fork" {
  text = sheet.text(c_fork_tuning()).replace("Fork:", each("Fork", ""))
  expect read_sheet(text) == Tuning { ..c_fork_tuning(), reference: Reference.a4(441.04) }
}

test "a spoiled fork is refused, and the sheet's A4 never stands in for it" {
  out_of_range = "its pitch isn't 100 to 1000 Hz, with up to 3 decimals"
  (fork, reason) = each(
    ("C5 = 99.999 Hz", out_of_range),
    ("C5 = 523.2511 Hz", out_of_range),
    ("C5 = A440 Hz", out_of_range),
    ("C5 = 523", "it has no pitch in Hz"),
    ("G4 = 392 Hz", "its fork isn't a C5"),
    ("", "its fork isn't a C5"),
    ("C5 = 523.3 Hz\nFork: C5 = 512 Hz", "it gives the fork twice"),
  )
  spoiled = sheet.text(c_fork_tuning()).replace("C5 = 523.3 Hz", fork)
  expect (read_sheet(spoiled).title() catch e { e.reason }) == reason
}

test "a sheet from before there were names opens, whatever its line endings and notes" {
  expect sheet.text(old_tuning()).replace("Name: Untitled\n", "") == old_sheet
  notes = each("", "A4 = 442 Hz next time", "Name: Mine\n", old_sheet.replace("440", "415"))
  text = each("", "\u{feff}") + old_sheet + notes
  expect read_sheet(text.replace("\n", each("\n", "\r\n"))) == old_tuning()
}

test "no bytes that are added at a sheet's end change what it opens as" (notes: List<u8>) {
  expect read_sheet(concat([old_sheet, notes])) == old_tuning()
}

test "a sheet's rates and cents don't count when it's opened" {
  changed = old_sheet.replace("0.88", "9.99").replace("21.51", "1.00").replace("261.04", "?")
  expect read_sheet(changed) == old_tuning()
}

test "a name that only the bench gives isn't kept" {
  line = "Name: " + each("Vallotti", "PURE FIFTHS", "Untitled", "")
  expect read_sheet(old_sheet.replace("SHEET\n", "SHEET\n{line}\n")) == old_tuning()
}

// Why the old sheet is refused, once `from` is changed. The notes at its end never fill a gap.
fn refusal(from: Str, to: Str) -> Text {
  notes = "A4 = 442 Hz\nLeftover -21.51¢ (-11/12 P) goes to G♯–E♭,\n"
  _ = read_sheet(old_sheet.replace(from, to) + notes) catch e { return e.reason }
  "it opens"
}

test refusal {
  "A4 = 440 Hz.", ""                        => "it has no pitch"
  "440 Hz", "44 Hz"                         => "its pitch isn't 100 to 1000 Hz, with up to 3 decimals"
  "440 Hz", "440.0001 Hz"                   => "its pitch isn't 100 to 1000 Hz, with up to 3 decimals"
  "440 Hz", "C523.3 Hz"                     => "its pitch isn't 100 to 1000 Hz, with up to 3 decimals"
  "SHEET", "SHEET\nA4 = 442 Hz"             => "it gives the pitch twice"
  "SHEET", "SHEET\nName: " + "a".repeat(31) => "its name is too long"
  "SHEET", "SHEET\nName: a\x1b[2J"          => "its name has a control character"
  "Leftover", ""                            => "it has no leftover"
  "(-11/12 P)", ""                          => "it has no leftover in commas"
  "(-11/12 P)", "(-1/9 P)"                  => "its leftover isn't an amount that the keys can make"
  "(-11/12 P)", "(-6 P)"                    => "a fifth's own setting is past 5 commas"
  "to G♯–E♭", "to G♯–C"                     => "it doesn't say which fifth has the leftover"
  "G–D ", ""                                => "it has no row for G–D"
  "-1/12 P", ""                             => "its C–G isn't an amount that the keys can make"
  "-1/12 P", "-1/16 P"                      => "its C–G isn't an amount that the keys can make"
  "-1/12 P", "-1/6 P"                       => "its fifths don't close the circle"
  "-1/12 P", "+1 S -1/12 P"                 => "its fifths don't close the circle"
}

test "outside the safe places, a note that reads as part of the sheet counts" {
  expect refusal("FIFTHS AND", "A4 = 442 Hz\nFIFTHS AND") == "it gives the pitch twice"
  expect refusal("P is the", "A4 = 442 Hz\nP is the") == "it gives the pitch twice"
  expect refusal("\nG4 ", "\nC4 drifts, so check C–G again\nG4 ") == "it gives C–G twice"
  expect refusal("0.00  G–B", each("was -1/6 P 0.00 G–B", "0.00 was -1/6 P G–B"))
    == "its G–D isn't an amount that the keys can make"
}

test "a row's commas start at the first mention of its fifth, even inside another word" {
  expect refusal("261.04  C–G", "261.04 (C–G) C–G")
    == "its C–G isn't an amount that the keys can make"
  expect refusal("261.04  C–G", "261.04 (C–G)") == "it has no row for C–G"
}

test "a row ends at the figure after its third's name, even if that comes before its fifth's" {
  expect refusal("261.04  C–G", "C–E 261.04  C–G") == "it has no row for C–G"
}

test "the spacing of a sheet's A4 doesn't count" {
  expect refusal("A4 = 440 Hz", "A4\t=   440 Hz") == "it opens"
}

test "a row that has lost its third's cents still takes a note" {
  row_end = each("0.00", "0.00  G–B", "0.00  G–B ?")
  expect read_sheet(old_sheet.replace("0.00  G–B    +21.51", "{row_end} was -1/6 P"))
    == old_tuning()
}

test "a sheet opens without a heading or with a spare one, and with another sheet at its end" {
  heading = each("FIFTHS AND FOURTHS", "THE TEMPERAMENT")
  edited = each(old_sheet.replace(heading, ""), "{heading}\n{old_sheet}")
  expect read_sheet(edited + each("", old_sheet.replace("-1/12 P", "0"))) == old_tuning()
}

test "a line that has more than a heading is only a note" {
  line = each("THE TEMPERAMENT is sour", "see THE TEMPERAMENT", "FIFTHS AND FOURTHS first")
  notes = "Name: one\n{line}\nName: two\n"
  expect read_sheet(old_sheet.replace("THIRDS AND", notes + "THIRDS AND")) == old_tuning()
}

test "a fifth past its limit is refused, even if the circle closes" {
  spoiled = old_sheet.replace("-1/12 P", "-61/12 P").replace("-11/12 P", "+49/12 P")
  expect read_sheet(spoiled) fails BadSheet { reason: "a fifth's own setting is past 5 commas" }
}

test "a sheet that's cut off anywhere before its last commas is refused" {
  end = old_sheet.bytes.find_last_bytes("F–C    0") else panic("it has that row")
  for size in 0..end + "F–C    0".size {
    expect read_sheet(old_sheet.bytes[..size]) fails BadSheet { .. }
  }
}

test "no amount is too large to be refused" (fifth: Int, leftover: Int) {
  spoiled = old_sheet.replace("-1/12 P", "{fifth}/840 P").replace("(-11/12 P", "({leftover}/840 P")
  if fifth != -70 or not -4970 <= leftover <= 3430 { expect read_sheet(spoiled) fails _ }
}
