import ./exact_model
import ./model { Extreme }
import ./reference { Reference }
import ./tuning { max_rate_error }

// The program seldom needs this module, so the tests of its output seldom reach it.
test "every count of beats to sixty places is the exact model's" (
  extreme: Extreme,
  reference: Reference,
  root: Note,
) {
  tuning = Tuning { temperament: extreme.temperament(), reference }
  for pair in [Pair.for_fifth(root), Pair.for_third(root)] {
    (a_second, a_minute) = exact_model.rate_texts(tuning, pair)
    expect a_second.replace(".", "").to_int() == count(tuning, pair, 100)
    expect a_minute.to_int() == count(tuning, pair, 60)
  }
}

test "a float is only trusted where its error is far too small to matter" (
  extreme: Extreme,
  reference: Reference,
  root: Note,
) {
  tuning = Tuning { temperament: extreme.temperament(), reference }
  for pair in [Pair.for_fifth(root), Pair.for_third(root)] {
    rate = F64(count(tuning, pair, 1_000_000_000_000)) / 1e12
    expect (tuning.beat(pair).rate() - rate).abs() < max_rate_error / 100.0
  }

  // The eighth is the highest partial that's shown.
  partial = F64(cycles(tuning, root, 8_000_000_000_000)) / 1e12
  expect (8.0 * tuning.frequency(root) - partial).abs() < max_rate_error / 100.0
}
