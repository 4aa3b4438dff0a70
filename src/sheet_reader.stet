// Reads a tuning back from a sheet. Only the name, the pitch, the leftover and the fifths' commas
// count, since everything else follows from them.
import ./commas { Commas, read_fractions }
import ./names { Name, read_name }
import ./notes { Note }
import ./reference { ForkHertz, Reference, read_hertz }
import ./temperament { Temperament, max_commas }
import ./tuning { Tuning }

// Why a sheet can't be opened, as the end of a sentence.
pub data BadSheet { reason: Text }

fn bad_sheet(reason: Str) -> BadSheet { BadSheet { reason } }

pub fn read_sheet(sheet: [u8]) -> Tuning {
  lines = lines_without_notes(sheet)
  (name, reference) = (find_name(lines), find_reference(lines))
  (leftover, absorber) = find_leftover(lines)
  var fifths = [Commas {}; 12]
  for root in Note.all { fifths[Int(root)] = find_fifth(lines, root) }

  temperament = Temperament.from_fifths(fifths, absorber, leftover) catch problem {
    fail bad_sheet(match problem {
      :past_limit => "a fifth's own setting is past {max_commas} commas"
      :not_closed => "its fifths don't close the circle"
    })
  }

  Tuning { temperament, reference, name }
}

// The tuner's notes needn't even be UTF-8. They may be between the headings, after a row of the
// last table, or below the F–C row, which ends the sheet.
fn lines_without_notes(sheet: [u8]) -> List<List<u8>> {
  headings = find_headings(sheet)
  var lines = List<List<u8>>()
  for at, line in sheet.split('\n') {
    if headings is some((upper, lower)) and upper < at < lower { continue }
    kept = up_to_last_figure(line.trim())
    lines.push(kept)
    if is_row(kept, :f) { break }
  }

  lines
}

// The line numbers of the two headings that nothing counts between. A sheet opens without them, and
// a second sheet may be pasted at its end, so they're a pair only if no other comes between.
fn find_headings(sheet: [u8]) -> (Int, Int)? {
  var upper: Int? = none
  for at, line in sheet.split('\n') {
    if line.trim() == "FIFTHS AND FOURTHS" { upper = at }
    if line.trim() == "THE TEMPERAMENT" and upper is some(above) { return (above, at) }
  }

  none
}

// Drops the note from a row of the last table, and leaves any other line. A row's last figure is
// the second after its fifth's name, and comes just after its third's. Either name will do to find
// it, in case the other has been spoiled.
fn up_to_last_figure(line: [u8]) -> List<u8> {
  root = Note.all.first_where(each => starts_with_root(line, each)) else return line
  (fifth, third) = (root.fifth_name(), root.third_name())
  words = line.words().list()
  fifth_at = words.find(fifth.bytes) else words.size
  var end = words.size, figures = 0
  for at in 1..words.size {
    follows_third = words[at - 1] == third.bytes
    if is_figure(words[at]) and (at > fifth_at or follows_third) {
      end = at + 1
      figures += 1
      if figures == 2 or follows_third { break }
    }
  }

  words[..end].join(" ")
}

// Unlike an amount of commas, a figure has a decimal point.
fn is_figure(word: [u8]) -> Bool { word.has('.') and word.to_float() is not none }

fn starts_with_root(line: [u8], root: Note) -> Bool {
  line.strip_prefix(root.label) is some(rest) and rest.starts_with("4")
}

// Whether `line` is the last table's row for `root`, as in "C4  261.04  C–G  -1/12 P  -1.96 …".
fn is_row(line: [u8], root: Note) -> Bool {
  starts_with_root(line, root) and line.words().any(word => word == root.fifth_name().bytes)
}

// The line that gives `what`, if there is one. Of two, there's no telling which is meant.
fn find_line(lines: [List<u8>], what: Str, gives_it: fn([u8]) -> Bool) -> Text? {
  found = lines.filter(line => gives_it(line))
  if found.size > 1 { fail bad_sheet("it gives {what} twice") }
  line = (try found.first()).utf8() else fail bad_sheet("{what} isn't UTF-8 text")
  Text(line)
}

// Older sheets have no name, and one that only the bench gives isn't the tuner's.
fn find_name(lines: [List<u8>]) -> Name? {
  line = try find_line(lines, "the name", each => each.starts_with("Name:"))
  read_name(line.trim_prefix("Name:")) catch problem {
    match problem {
      :reserved => none
      :too_long => fail bad_sheet("its name is too long")
      :unprintable => fail bad_sheet("its name has a control character")
    }
  }
}

// With a C fork, the sheet's A4 doesn't count. It's rounded, and may be outside a fork's range.
fn find_reference(lines: [List<u8>]) -> Reference {
  if find_line(lines, "the fork", each => each.starts_with("Fork:")) is some(fork_line) {
    pitch = fork_line.strip_prefix("Fork: C5 = ") else fail bad_sheet("its fork isn't a C5")
    return Reference.c5(read_pitch(pitch))
  }

  line = find_line(lines, "the pitch", each => each.starts_with("A4 = "))
    else fail bad_sheet("it has no pitch")
  Reference.a4(read_pitch(line.trim_prefix("A4 = ")))
}

// As in "440 Hz", whatever follows that.
fn read_pitch(text: Str) -> ForkHertz {
  (figure, some(_)) = text.cut_text("Hz") else fail bad_sheet("it has no pitch in Hz")
  read_hertz(figure) else fail bad_sheet("its pitch isn't 100 to 1000 Hz, with up to 3 decimals")
}

// As in "Leftover -21.51¢ (-11/12 P) goes to G♯–E♭, which is 21.51¢ narrow."
fn find_leftover(lines: [List<u8>]) -> (Commas, Note) {
  line = find_line(lines, "the leftover", each => each.starts_with("Leftover "))
    else fail bad_sheet("it has no leftover")
  (commas, some(rest)) =
    (line.cut('(').1 else "").cut(')') else fail bad_sheet("it has no leftover in commas")
  leftover = read_fractions(if commas == "none" { "0" } else { commas })
    else fail bad_sheet("its leftover isn't an amount that the keys can make")
  fifth_name = rest.trim_prefix(" goes to ").cut(',').0
  absorber = Note.all.first_where(root => root.fifth_name() == fifth_name)
    else fail bad_sheet("it doesn't say which fifth has the leftover")
  (leftover, absorber)
}

fn find_fifth(lines: [List<u8>], root: Note) -> Commas {
  name = root.fifth_name()
  line = find_line(lines, name, each => is_row(each, root))
    else fail bad_sheet("it has no row for {name}")

  // The commas come after the fifth's name, and end with the last S or P, or else are a plain 0.
  words = line.cut_text(name).1?.words().list() else panic("a row has its fifth's name")
  last = words.find_last_where(word => word == "S" or word == "P") else 0
  read_fractions(words.first_items(last + 1).join(" "))
    else fail bad_sheet("its {name} isn't an amount that the keys can make")
}
