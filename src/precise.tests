import ./exact_model
import ./model { Extreme }
import ./reference { Reference }

// The program seldom needs this module, so the tests of its output seldom reach it.
test "every count of beats to sixty places is the exact model's" (
  extreme: Extreme,
  reference: Reference,
  root: Note,
) {
  tuning = Tuning { temperament: extreme.temperament(), reference }
  for pair in [Pair.for_fifth(root), Pair.for_third(root)] {
    (a_second, a_minute) = exact_model.rate_texts(tuning, pair)
    expect a_second.replace(".", "").to_int() == rounded(rate(tuning, pair), 100)
    expect a_minute.to_int() == rounded(rate(tuning, pair), 60)
  }
}

test "every note to sixty places is the exact model's" (extreme: Extreme, reference: Reference) {
  tuning = Tuning { temperament: extreme.temperament(), reference }
  for note in Note.all {
    hundredths = exact_model.frequency_text(tuning, note).replace(".", "").to_int()
    expect hundredths == rounded(partial(tuning, note, 1), 100)
  }
}
