import ./commas { Commas }
import ./figures
import ./model { Edit, Extreme }
import ./reference { ForkHertz }
import ./temperament { Preset }

fn describe(preset: Preset, a4: ForkHertz, pair: Pair) -> Text {
  beat = Tuning { temperament: Temperament.new(preset), reference: Reference.a4(a4) }.beat(pair)
  "{pair.name()} {beat.width.name} {figures.beats_a_second(beat)}"
}

test "equal temperament beats at the rates in the piano tuners' tables" {
  expect describe(:equal, 440, Pair.for_fifth(:c)) == "C4–G4 narrow 0.89"
  expect describe(:equal, 440, Pair.for_fifth(:d)) == "D4–A4 narrow 0.99"
  expect describe(:equal, 440, Pair.for_fifth(:f)) == "C4–F4 wide 1.18"
  expect describe(:equal, 440, Pair.for_fifth(:a)) == "E4–A4 wide 1.49"
  expect describe(:equal, 440, Pair.for_third(:c)) == "C4–E4 wide 10.38"
  expect describe(:equal, 440, Pair.for_third(:g_sharp)) == "C4–G♯4 narrow 16.48"
}

test "a pure interval doesn't beat" {
  expect describe(:pure, 415, Pair.for_fifth(:a)) == "E4–A4 pure 0.00"
  expect describe(:meantone, 415, Pair.for_third(:c)) == "C4–E4 pure 0.00"
  expect describe(:meantone, 415, Pair.for_third(:a)) == "C♯4–A4 pure 0.00"
}

test "a pure interval doesn't beat beside a fifth that's at its limits" {
  var temperament = Temperament.new(:pure)
  temperament.set_fifth(:c, Commas { pythagorean: -4200, syntonic: -4200 })
  beat = Tuning { temperament, reference: Reference.a4(415) }.beat(Pair.for_fifth(:e_flat))
  expect beat.width == :pure and beat.rate() == 0.0 and figures.beats_a_second(beat) == "0.00"
}

test "A4 is at the reference pitch wherever the leftover goes" {
  temperament = model.edited(each(Preset.all), [:absorb(each(Note.all))])
  expect Tuning { temperament, reference: Reference.a4(392.5) }.frequency(:a) == 392.5
}

test "with a C fork, C4 is exactly half of it in any temperament" (
  extreme: Extreme,
  c5: ForkHertz,
) {
  tuning = Tuning { temperament: extreme.temperament(), reference: Reference.c5(c5) }
  expect tuning.frequency(:c) == F64(c5) / 2.0
}

test "every pair beats as it does in the plain model" (
  preset: Preset,
  edits: List<Edit>,
  reference: Reference,
) {
  tuning = Tuning { temperament: model.edited(preset, edits), reference }
  hertz = model.frequencies_at(tuning.temperament, reference)
  for root in Note.all {
    expect (tuning.frequency(root) / hertz[root.middle_name()] - 1.0).abs() < 1e-12
    for pair in [Pair.for_fifth(root), Pair.for_third(root)] {
      (beat, heard) = (tuning.beat(pair), model.listen(hertz, pair.name()))
      expect pair.interval.title == heard.interval and beat.width.name == heard.width
      expect (beat.rate() - heard.rate).abs() < 1e-11 * F64(reference.hertz)
    }
  }
}

// The margin is a share of the rate itself, so a pair that doesn't beat is allowed none.
test "every rate is right to four figures, however high or low the notes have gone" (
  extreme: Extreme,
  reference: Reference,
) {
  temperament = extreme.temperament()
  hertz = model.frequencies_at(temperament, reference)
  for root in Note.all {
    for pair in [Pair.for_fifth(root), Pair.for_third(root)] {
      beat = Tuning { temperament, reference }.beat(pair)
      heard = model.listen(hertz, pair.name())
      rate = if heard.width == "pure" { 0.0 } else { heard.rate }
      expect beat.width.name == heard.width and (beat.rate() - rate).abs() <= 1e-4 * rate
    }
  }
}
