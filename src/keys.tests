// The keys that change the temperament. Those that ask, save, open and quit are in question.tests,
// saving.tests, opening.tests and quitting.tests.
import ./driver { down, halves, left, limit_refusal, right, run, ugly_keys, up }
import ./temperament { Temperament }

// Presses `step` after `keys`, and expects the limit to refuse it and nothing else to change.
fn expect_stopped_by_limit(keys: Str, step: Str) {
  outcome = run(keys + step)
  expect App { ..outcome.app, notice: none } == run(keys).app
  expect outcome.text().contains(limit_refusal) and not run(keys).text().contains(limit_refusal)
}

// Picking a fifth, and setting it.

test "the selection goes around the circle" {
  expect run(up).app.selected == :f
  expect run(down + "j").app.selected == :d
  expect run("j".repeat(12)).app.selected == :c
}

test "the arrows, h, l and = do the same as k, j, - and +" {
  (first, other) = each(("k", up), ("j", down), ("-", left), ("-", "h"), ("+", "l"), ("+", "="))
  expect run(other).app == run(first).app
}

test "the absorber makes up for a fifth that's narrowed or widened" {
  expect run(left).fifths() == "-1/12 P, 0, 0, 0, 0, 0, 0, 0, -11/12 P, 0, 0, 0"
  expect run(right + "+").fifths() == "+1/6 P, 0, 0, 0, 0, 0, 0, 0, -7/6 P, 0, 0, 0"
  expect run("---0").fifths() == run("").fifths()
}

test "the absorber can't be set, and the screen says why until the next key" {
  keys = "jjjjjjjj" + each("-", "+", "0")
  expect run(keys).app.tuning.temperament == Temperament.new(:pure)
  expect run(keys).text().contains("G♯–E♭ absorbs the leftover.")
  expect not run(keys + "j").text().contains("absorbs the leftover.")
}

test "the step stops at its finest and its coarsest" {
  expect run("[[[").text().contains("Step: 1/24 Pythagorean comma (P), 0.98¢")
  expect run("c" + "]".repeat(20)).text().contains("Step: 1/2 syntonic comma (S), 10.75¢")
}

test "Werckmeister III and Kirnberger III can be typed in" {
  expect run("]]]]]-j-j-jjj-").fifths() == "-1/4 P, -1/4 P, -1/4 P, 0, 0, -1/4 P, 0, 0, 0, 0, 0, 0"
  expect run("c]]]]]-j-j-j-jjja").fifths()
    == "-1/4 S, -1/4 S, -1/4 S, -1/4 S, 0, 0, +1 S -1 P, 0, 0, 0, 0, 0"
}

// The limit on a fifth.

test "a fifth can be narrowed by exactly 5 commas, and the step past that isn't one to undo" {
  keys = halves + "-".repeat(10)
  outcome = run(keys)
  expect outcome.shows("C–G -5 P -117.30 C4–G4 5th narrow 51.72 │")
  expect outcome.shows("Leftover +93.84¢ (+4 P)")
  expect_stopped_by_limit(keys, "-")
  expect run(keys + "-u").shows("C–G -9/2 P -105.57 C4–G4 5th narrow 46.39 │")
}

test "a fifth can be widened by exactly 5 commas" {
  keys = halves + "+".repeat(10)
  expect run(keys).shows("C–G +5 P +117.30 C4–G4 5th wide 48.33 │")
  expect_stopped_by_limit(keys, "+")
}

test "a key that's held down stops at 5 commas, where the rate is still right" {
  set_time_limit(120s)  // Each key draws a screen.

  outcome = run(halves + "-".repeat(5000))
  expect outcome.shows("C–G -5 P -117.30 C4–G4 5th narrow 51.72 │")
}

test "a step that would pass the limit is refused whole, and a finer one still fits" {
  keys = halves + "-".repeat(9) + "[-"
  expect run(keys).shows("C–G -29/6 P -113.39 C4–G4 5th narrow 49.94 │")
  expect_stopped_by_limit(keys, "-")
  expect run(keys + "-[[[-").fifths().starts_with("-5 P,")
}

test "each comma has a limit of its own" {
  keys = halves + "-".repeat(10) + "c" + "-".repeat(10)
  expect run(keys).shows("C–G -5 S -5 P -224.83 C4–G4 5th narrow 102.31 │")
  expect_stopped_by_limit(keys, "-")
}

test "a step back from the limit, and 0, still work" {
  keys = halves + "-".repeat(11)
  expect run(keys + "+").fifths().starts_with("-9/2 P,")
  expect run(keys + "0").fifths() == run("").fifths()
}

test "an absorber that's past the limit is refused for being the absorber" {
  expect run(ugly_keys + "kkkk" + each("-", "+", "0")).text().contains("absorbs the leftover.")
}

// Starting points, and undoing.

test "a starting point replaces the whole temperament" {
  expect run("-jap").app.tuning.temperament == Temperament.new(:pure)
  expect run("-jae").app.tuning.temperament == Temperament.new(:equal)
  expect run("-jam").app.tuning.temperament == Temperament.new(:meantone)
}

test "a starting point leaves the step as it is" {
  expect run("c]]]]]" + each("p", "e", "m") + "j").text().contains("Step: 1/4 syntonic comma (S)")
}

test "u undoes one change of any kind" {
  change = each("-", "+", "0", "a", "p", "e", "m", "r440\r", "nMine\r")
  expect run("--" + change).app.tuning != run("--").app.tuning
  expect run("--" + change + "u").app.tuning == run("--").app.tuning
}

test "a key that changed nothing leaves nothing to undo" {
  expect run("0pjjjjjjjja-u").text().contains("There's nothing to undo.")
}
