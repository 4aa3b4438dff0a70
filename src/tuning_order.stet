// The order to tune in, and which way to pull each string.
import ./heights { harmonic, pitch }
import ./notes { Note }
import ./pair { Pair }
import ./temperament { Temperament }

// One note to tune, by a pair whose other note is already in tune.
pub data Move { note: Note, pair: Pair } where note == pair.low or note == pair.high

// Which way a string has to go from where its pair is pure.
pub type Pull = lower | leave | raise

// Works outward from `start` in both directions, as far as the absorber. That fifth is never tuned,
// since it's what remains between the two ends.
pub fn tuning_order(start: Note, absorber: Note) -> List<Move> {
  // Each note but the first is tuned once, and the first is left as the fork set it.
  claim every note: Note {
    times_tuned(result, note) == if note == start { 0 } else { 1 }
  }

  claim goes_by_tuned_notes(start, result)

  var moves = List<Move>()
  fifths_above = (Int(absorber) - Int(start)).floor_mod(12)
  for count in 0..fifths_above {
    invariant has_tuned(start, moves, count, 0) and goes_by_tuned_notes(start, moves)

    root = start.fifths_up(count)
    moves.push(Move { note: root.fifths_up(1), pair: Pair.for_fifth(root) })
  }

  for count in 1..12 - fifths_above {
    invariant has_tuned(start, moves, fifths_above, count - 1) and goes_by_tuned_notes(start, moves)

    root = start.fifths_up(-count)
    moves.push(Move { note: root, pair: Pair.for_fifth(root) })
  }

  moves
}

spec fn times_tuned(moves: [Move], note: Note) -> Int { moves.count(move => move.note == note) }

// Whether the other note of each move's pair is `start`, or was tuned by an earlier move.
spec fn goes_by_tuned_notes(start: Note, moves: [Move]) -> Bool {
  every at, move in moves {
    spec other = if move.note == move.pair.low { move.pair.high } else { move.pair.low }
    other == start or times_tuned(moves[..at], other) > 0
  }
}

// Whether the moves tune so many notes up the circle from `start` and so many down, once each.
spec fn has_tuned(start: Note, moves: [Move], up: Int, down: Int) -> Bool {
  every note: Note {
    spec fifths = (Int(note) - Int(start)).floor_mod(12)
    times_tuned(moves, note) == if 1 <= fifths <= up or fifths >= 12 - down { 1 } else { 0 }
  }
}

pub fn Move.pull(self, temperament: Temperament) -> Pull {
  spec low = pitch(@pair.low, temperament.offset(@pair.low)) + harmonic(@pair.interval.partials.0)
  spec high =
    pitch(@pair.high, temperament.offset(@pair.high)) + harmonic(@pair.interval.partials.1)

  // When the pair is pure, this string's partial is level with the other's. It's raised if it has
  // to end up above that, and lowered if below.
  spec rise = if @note == @pair.low { low - high } else { high - low }
  claim (result == :raise) == (rise > 0)
  claim (result == :lower) == (rise < 0)

  is_high_note = @note == @pair.high
  match @pair.error(temperament).width() {
    :wide => if is_high_note { :raise } else { :lower }
    :narrow => if is_high_note { :lower } else { :raise }
    :pure => :leave
  }
}

// Turning a fifth into a fourth never has the tuner pull the wrong way. However it's played, a
// fifth is narrowed by raising its root or lowering its other note, and widened by the opposite.
pub proof fn a_fourth_is_pulled_as_its_fifth_is(temperament: Temperament, root: Note, move: Move) {
  require move.pair == Pair.for_fifth(root)

  spec tempering = temperament.fifth(root).height()
  spec pull = move.pull(temperament)

  claim if tempering < 0 {
    pull == if move.note == root { :raise } else { :lower }
  }

  claim if tempering > 0 {
    pull == if move.note == root { :lower } else { :raise }
  }

  claim if tempering == 0 { pull == :leave }

  pair.a_fourth_mirrors_its_fifth(temperament, root)
}

test "every note but the first is tuned once, from one that's already in tune" {
  (start, absorber) = (each(Note.a, Note.c), each(Note.all))
  var tuned = Set.of([start])
  for move in tuning_order(start, absorber) {
    expect not tuned.has(move.note) and (tuned.has(move.pair.low) or tuned.has(move.pair.high))
    expect move.pair != Pair.for_fifth(absorber)
    tuned.add(move.note)
  }

  expect tuned.size == 12
}
