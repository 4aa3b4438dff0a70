// Reads a tuning back from a sheet. Only the name, the pitch, the leftover and the fifths' commas
// count, since everything else follows from them.
import ./commas { Commas, read_fractions }
import ./names { Name, read_name }
import ./notes { Note }
import ./reference { ForkHertz, Reference, allowed_hertz, read_hertz }
import ./sheet_labels as labels
import ./sheet_line { Line, read_line }
import ./temperament { Temperament, max_commas }
import ./tuning { Tuning }

// Why a sheet can't be opened, as the end of a sentence.
pub data BadSheet { reason: Text }

fn bad_sheet(reason: Str) -> BadSheet { BadSheet { reason } }

pub fn read_sheet(sheet: [u8]) -> Tuning {
  lines = lines_without_notes(sheet)
  (name, reference) = (find_name(lines), find_reference(lines))
  (leftover, absorber) = find_leftover(lines)
  var fifths = [Commas {}; 12]
  for root in Note.all { fifths[Int(root)] = find_fifth(lines, root) }

  temperament = Temperament.from_fifths(fifths, absorber, leftover) catch problem {
    fail bad_sheet(match problem {
      :past_limit => "a fifth's own setting is past {max_commas} commas"
      :not_closed => "its fifths don't close the circle"
    })
  }

  Tuning { temperament, reference, name }
}

// The tuner's notes needn't even be UTF-8. They may be between the headings, after a row of the
// last table, or below the F–C row, which ends the sheet.
fn lines_without_notes(sheet: [u8]) -> List<Line> {
  headings = find_headings(sheet)
  var lines = List<Line>()
  for at, bytes in sheet.split('\n') {
    if headings is some((upper, lower)) and upper < at < lower { continue }
    line = read_line(bytes.trim())
    is_last = line.row?.root == :f
    lines.push(line)
    if is_last { break }
  }

  lines
}

// The line numbers of the two headings that nothing counts between. A sheet opens without them, and
// a second sheet may be pasted at its end, so they're a pair only if no other comes between.
fn find_headings(sheet: [u8]) -> (Int, Int)? {
  var upper: Int? = none
  for at, line in sheet.split('\n') {
    if line.trim() == labels.fifths_heading { upper = at }
    if line.trim() == labels.temperament_heading and upper is some(above) { return (above, at) }
  }

  none
}

// The line that gives `what`, if there is one. Of two, there's no telling which is meant.
fn find_line(lines: [Line], what: Str, gives_it: fn(Line) -> Bool) -> Line? {
  found = lines.filter(line => gives_it(line))
  if found.size > 1 { fail bad_sheet("it gives {what} twice") }
  line = try found.first()
  if line.text.utf8() is none { fail bad_sheet("{what} isn't UTF-8 text") }
  line
}

// What follows `label`, on the line that starts with it.
fn find_labeled(lines: [Line], what: Str, label: Str) -> Text? {
  line = try find_line(lines, what, each => each.text.starts_with(label))
  text = line.text.utf8() else panic("find_line has checked that")
  Text(text.trim_prefix(label))
}

// Older sheets have no name, and one that only the bench gives isn't the tuner's.
fn find_name(lines: [Line]) -> Name? {
  name = try find_labeled(lines, "the name", labels.name)
  read_name(name) catch problem {
    match problem {
      :reserved => none
      :too_long => fail bad_sheet("its name is too long")
      :unprintable => fail bad_sheet("its name has a control character")
    }
  }
}

// With a C fork, the sheet's A4 doesn't count. It's rounded, and may be outside a fork's range.
fn find_reference(lines: [Line]) -> Reference {
  if find_labeled(lines, "the fork", labels.fork) is some(fork) {
    pitch = fork.strip_prefix(" {labels.c5}") else fail bad_sheet("its fork isn't a C5")
    return Reference.c5(read_pitch(pitch))
  }

  pitch = find_labeled(lines, "the pitch", labels.a4) else fail bad_sheet("it has no pitch")
  Reference.a4(read_pitch(pitch))
}

// As in "440 Hz", whatever follows that.
fn read_pitch(text: Str) -> ForkHertz {
  (figure, some(_)) = text.cut_text(labels.hertz) else fail bad_sheet("it has no pitch in Hz")
  read_hertz(figure) else fail bad_sheet("its pitch isn't {allowed_hertz}")
}

// As in "Leftover -21.51¢ (-11/12 P) goes to G♯–E♭, which is 21.51¢ narrow."
fn find_leftover(lines: [Line]) -> (Commas, Note) {
  line =
    find_labeled(lines, "the leftover", labels.leftover) else fail bad_sheet("it has no leftover")
  (commas, some(rest)) =
    (line.cut('(').1 else "").cut(')') else fail bad_sheet("it has no leftover in commas")
  leftover = read_fractions(if commas == labels.no_leftover { "0" } else { commas })
    else fail bad_sheet("its leftover isn't an amount that the keys can make")
  fifth_name = rest.trim_prefix(labels.goes_to).cut(',').0
  absorber = Note.all.first_where(root => root.fifth_name() == fifth_name)
    else fail bad_sheet("it doesn't say which fifth has the leftover")
  (leftover, absorber)
}

fn find_fifth(lines: [Line], root: Note) -> Commas {
  name = root.fifth_name()
  line = find_line(lines, name, each => each.row?.root == root)
    else fail bad_sheet("it has no row for {name}")
  line.commas() else fail bad_sheet("its {name} isn't an amount that the keys can make")
}
