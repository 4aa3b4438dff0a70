import ./exact_model
import ./model { Extreme }
import ./pair { Pair }
import ./reference { Fork, ForkHertz, Reference, read_hertz }
import ./temperament { Temperament }

// In pure fifths A4 is 27/32 of C5, so 524 gives 442.125 and 516 gives 435.375.
test "the A4 of a C fork has two decimals, and is rounded up from exactly halfway" {
  (c5, a4) = each((ForkHertz(512), "432.00"), (524, "442.13"), (516, "435.38"), (100, "84.38"))
  tuning = Tuning { temperament: Temperament.new(:pure), reference: Reference.c5(c5) }
  expect a4_text(tuning) == "A4 = {a4} Hz"
}

test "a float is only trusted where its error is far too small to matter" (
  extreme: Extreme,
  reference: Reference,
  root: Note,
) {
  tuning = Tuning { temperament: extreme.temperament(), reference }
  for pair in [Pair.for_fifth(root), Pair.for_third(root)] {
    rate = F64(precise.rounded(precise.rate(tuning, pair), 1_000_000_000_000)) / 1e12
    expect (tuning.beat(pair).rate() - rate).abs() < max_float_error / 100.0
  }

  // The eighth is the highest partial that's shown.
  partial = F64(precise.rounded(precise.partial(tuning, root, 8), 1_000_000_000_000)) / 1e12
  expect (tuning.partial(root, 8).hertz - partial).abs() < max_float_error / 100.0
}

fn expect_exact_partials(tuning: Tuning) {
  for root in Note.all {
    for pair in [Pair.for_fifth(root), Pair.for_third(root)] {
      beat = tuning.beat(pair)
      shown = explanation(beat).split_text(" = ").map(part => Text(part.cut(' ').0))
      expect shown[1] == exact_model.partial_text(tuning, pair.low, pair.interval.partials.0)
      expect shown[2] == exact_model.partial_text(tuning, pair.high, pair.interval.partials.1)
      expect beat.width != :pure or shown[1] == shown[2]
    }
  }
}

test "every partial is right to the digits shown" (extreme: Extreme, reference: Reference) {
  for temperament in [extreme.temperament(), Temperament.new(:pure)] {
    expect_exact_partials(Tuning { temperament, reference })
  }
}

// With pure fifths or pure thirds, many of these pitches put a partial exactly halfway.
test "every partial is right at each of a run of pitches, with either fork" {
  (temperament, fork) = (Temperament.new(each(:pure, :meantone)), each(Fork.all))
  for hundredths in 0..50 {
    hertz = read_hertz("528.{hundredths.zero_pad(2)}") else panic("that's in range")
    expect_exact_partials(Tuning { temperament, reference: Reference { fork, hertz } })
  }
}
