// The order to tune in, and which way to pull each string.
import ./notes { Note }
import ./pair { Pair }
import ./temperament { Temperament }

// One note to tune, by a pair whose other note is already in tune.
pub data Move { note: Note, pair: Pair } where note == pair.low or note == pair.high

// Which way a string has to go from where its pair is pure.
pub type Pull = lower | leave | raise

// Works outward from A in both directions, as far as the absorber. That fifth is never tuned, since
// it's what remains between the two ends.
pub fn tuning_order(absorber: Note) -> List<Move> {
  var moves = List<Move>()
  fifths_above = (Int(absorber) - Int(Note.a)).floor_mod(12)
  for count in 0..fifths_above {
    root = Note.a.fifths_up(count)
    moves.push(Move { note: root.fifths_up(1), pair: Pair.for_fifth(root) })
  }

  for count in 1..12 - fifths_above {
    root = Note.a.fifths_up(-count)
    moves.push(Move { note: root, pair: Pair.for_fifth(root) })
  }

  moves
}

pub fn Move.pull(self, temperament: Temperament) -> Pull {
  is_high_note = @note == @pair.high
  match @pair.error(temperament).width() {
    :wide => if is_high_note { :raise } else { :lower }
    :narrow => if is_high_note { :lower } else { :raise }
    :pure => :leave
  }
}

test "every note but A is tuned once, from one that's already in tune" {
  absorber = each(Note.all)
  var tuned = Set.of([Note.a])
  for move in tuning_order(absorber) {
    expect not tuned.has(move.note) and (tuned.has(move.pair.low) or tuned.has(move.pair.high))
    expect move.pair != Pair.for_fifth(absorber)
    tuned.add(move.note)
  }

  expect tuned.size == 12
}
