// The sheet that the tuner takes to the instrument, as plain text.
import unicode { format_table }
import unicode/wrapping
import ./figures
import ./notes { Note }
import ./pair { Pair }
import ./reference { Fork }
import ./sheet_labels as labels
import ./tuning { Beat, Tuning }
import ./tuning_order { tuning_order }

const page_columns = 80.0

const beat_titles: List<Text> = ["Play", "Interval", "Is", "Beats/s", "A minute", "Listen at"]
const beat_alignments: List<unicode.Align> = [:left, :left, :left, :right, :right, :right]

pub fn text(tuning: Tuning) -> Text {
  """
    HARPSICHORD TUNING SHEET
    {labels.name} {tuning.title()}

    {pitch_lines(tuning)}
    {tuning.temperament.leftover_text()}

    {labels.fifths_heading}
    {instructions(tuning.reference.fork)}

    {fifths_table(tuning)}
    THIRDS AND SIXTHS, TO CHECK BY

    {thirds_table(tuning)}
    {labels.temperament_heading}
    P is the Pythagorean comma and S the syntonic. Cents are from pure.

    {circle_table(tuning)}
    """
}

fn pitch_lines(tuning: Tuning) -> Text {
  a4 = "{figures.a4_text(tuning)}. Every note is in the middle octave, from middle C (C4) to B4."
  if tuning.reference.fork == :a { a4 } else { "{a4}\n{labels.fork} {tuning.reference.text()}" }
}

table first_instruction(fork: Fork) -> Str {
  :a => "Set A4 to the reference."
  :c => "Set C4 a pure octave below the fork."
}

fn instructions(fork: Fork) -> Text {
  paragraph = "{first_instruction(fork)} Then, in this order, tune each pair pure, and raise or "
    + "lower the note shown until it beats at the rate given. The last is only a check."
  wrapping.at_spaces(paragraph, page_columns, word => F64(word.char_count())).join("\n")
}

fn beat_cells(beat: Beat) -> List<Text> {
  [
    beat.pair.name(),
    beat.pair.interval.title,
    beat.width.name,
    figures.beats_a_second(beat),
    figures.beats_a_minute(beat),
    figures.listen_at(beat),
  ]
}

// A table of pairs, each after a cell that says what it's for.
fn beats_table(tuning: Tuning, title: Str, pairs: [(Text, Pair)]) -> Text {
  var rows: List<List<Text>> = [[Text(title)] + beat_titles]
  for (purpose, pair) in pairs { rows.push([purpose] + beat_cells(tuning.beat(pair))) }
  format_table(rows, [unicode.Align.left] + beat_alignments)
}

fn fifths_table(tuning: Tuning) -> Text {
  absorber = tuning.temperament.absorber
  var pairs = tuning_order(tuning.reference.fork.note, absorber).map(move => {
    name = move.note.middle_name()
    instruction = match move.pull(tuning.temperament) {
      :lower => "lower {name}"
      :leave => "tune {name}"
      :raise => "raise {name}"
    }

    (instruction, move.pair)
  })

  pairs.push(("check", Pair.for_fifth(absorber)))
  beats_table(tuning, "From pure", pairs)
}

fn thirds_table(tuning: Tuning) -> Text {
  beats_table(tuning, "Third", Note.all.map(root => (root.third_name(), Pair.for_third(root))))
}

// sheet_line.stet reads these rows back, and depends on the order of their columns.
fn circle_table(tuning: Tuning) -> Text {
  var rows: List<List<Text>> = [["Note", "Hz", "Fifth", "Commas", "Cents", "Third", "Cents"]]
  for root in Note.all {
    fifth = tuning.temperament.fifth(root)
    rows.push([
      root.middle_name(),
      figures.note_hertz(tuning, root),
      root.fifth_name(),
      fifth.fractions_text(),
      fifth.cents_text(),
      root.third_name(),
      tuning.temperament.third(root).cents_text(),
    ])
  }

  format_table(rows, [:left, :right, :left, :left, :right, :left, :right])
}
