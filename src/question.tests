import ./driver { Driver, bold_red, escape, run }
import ./reference { Reference }

// The reference pitch.

test "the reference pitch is typed in, and outlasts a new starting point" {
  expect run("").text().contains("A4 = 415 Hz")
  expect run("r392.5\rm").text().contains("A4 = 392.5 Hz")
}

test "a reference may have an exponent or a plus sign" {
  expect run("r4e2\r").shows("A4 = 400 Hz") and run("r+440\r").shows("A4 = 440 Hz")
}

test "the reference can be at either end of its range" {
  expect run("er100\r").shows("C4–G4 5th narrow 0.20 │")
  expect run("er1000\r").shows("C4–G4 5th narrow 2.01 │")
}

test "a reference that isn't a pitch is refused, and its keys do nothing else" {
  keys = "r" + each("", "0", "-440", "meq") + "\r"
  expect run(keys).text().contains("Type 100 to 1000 Hz")
  expect run(keys + escape).app == App.new()
}

test "a reference outside 100 to 1000 Hz is left to be corrected, and the range is given" {
  typed = each("99.999", "1000.001", "44", "4150", "9000000000000000")
  outcome = run("er{typed}\r")
  expect outcome.app.tuning == run("e").app.tuning
    and outcome.app.mode == :asking(:reference, typed)
  expect outcome.text().contains("A4 = 415 Hz") and outcome.text().contains("100 to 1000 Hz")
}

test "a refused reference can be corrected" {
  screen = run("r44o\r\x7f0\r").text()
  expect screen.contains("A4 = 440 Hz") and not screen.contains("Type 100")
}

test "the reference can be set or left on a screen that has no room to ask for it" {
  size = (each(0, 1, 24), each(0, 1, 2, 5))
  expect run("r440\r", size).app.tuning.reference == Reference.a4(440)
  expect run("r440" + escape, size).app == App.new()
}

test "a reference that's half typed outlasts a change of size" {
  var driver = Driver.new(App.new())
  _ = driver.press("r4")
  _ = driver.resize((40, 8))
  _ = driver.press("4")
  _ = driver.resize((80, 24))
  expect driver.press("0\r").app.tuning.reference == Reference.a4(440)
}

// A C fork.

test "the question shows how to type both forks, and goes on showing it after a refusal" {
  screen = run(each("r", "r5", "rG392\r")).text()
  expect screen.contains("440 or A440 for A4, or C523.3 for a C fork's C5")
  expect run("r", (24, 8)).shows("such as 415 or C523.3")
}

test "a C fork outlasts a starting point, which moves A instead" {
  expect run("rC523.3\re").shows("equal temperament C5 = 523.3 Hz, A4 = 440.04 Hz * Leftover")
  expect run("rC523.3\re").shows("C4–G4 5th narrow 0.89 │")

  keys = "rC523.3\rem"
  expect run(keys).shows("C5 = 523.3 Hz, A4 = 437.44 Hz") and run(keys + "q").has_quit
  expect run(keys).shows("C4–G4 5th narrow 2.43 │") and run(keys).shows("D4–G4 4th wide 3.64 │")
}

test "with a C fork, A moves with a fifth between C and A, and not with one beyond" {
  expect run("rc 512\r").shows("C5 = 512 Hz, A4 = 432.00 Hz")
  expect run("rc 512\r-").shows("C5 = 512 Hz, A4 = 431.51 Hz")
  expect run("rc 512\r-").shows("C4–G4 5th narrow 0.87 │")
  expect run("rc 512\r-jjjjjj-").shows("C5 = 512 Hz, A4 = 431.51 Hz")
}

test "the figure on a middle C fork is taken as C5" {
  expect run("rC256\r").shows("C5 = 256 Hz, A4 = 216.00 Hz")
  expect run("rC256\r")
    .shows("C4–E4 major third, wide, 8.00/s: 5 × C4 = 640.00 Hz, 4 × E4 = 648.00 Hz")
}

test "changing forks can be undone" {
  keys = "erC523.3\rra440\r"
  expect run(keys).shows("A4 = 440 Hz") and not run(keys).shows("C5")
  expect run(keys + "u").shows("C5 = 523.3 Hz, A4 = 440.04 Hz")
  expect run(keys + "uu").shows("temperament A4 = 415 Hz")
  expect run("erC415\ru").app.tuning == run("e").app.tuning
}

test "a fork that's mistyped is refused, and left to be corrected" {
  typed = each("C", "C99.999", "C1000.001", "C523.2511", "G392", "523.3C")
  keys = "r{typed}\r"
  expect run(keys).app.mode == :asking(:reference, typed)
  expect run(keys).style_of("Type 100 to 1000 Hz, with up to 3 decimals. Only A or C") == bold_red
  expect run(keys + escape).app == App.new() and run(keys + escape).shows("A4 = 415 Hz")
  expect run(keys + escape + "u").shows("There's nothing to undo.")
}

// The name.

test "my name stays through changes to fifths, absorber and pitch, but not a starting point" {
  expect run("n  Couperin à Paris \r-j+0ar440\r").name() == "Couperin à Paris"
  expect run("nMine\r" + each("p", "-p")).name() == "pure fifths"
  expect run("nMine\r" + each("p", "e", "m") + "u").name() == "Mine"
}

test "an empty name removes mine, Esc leaves it, and u brings it back" {
  expect run("-nMine\rn\r").name() == "Untitled"
  expect run("-nMine\r" + each("n\ru", "nOther\ru", "nOther" + escape)).name() == "Mine"
}

test "a name that can't be seen removes mine" {
  expect run("nMine\rn\u{200b}\r").name() == "pure fifths"
}

test "the question and the refusal both give the limit on a name" {
  expect run("n").shows("up to 30 characters, or none to remove your name")
  expect run("n{"a".repeat(31)}\r").shows("A name can have up to 30 characters.")
}

test "a name that's refused is left to be corrected" {
  typed = each("vallotti", "UNTITLED", "a".repeat(31))
  app = run("n{typed}\r").app
  expect app.tuning == App.new().tuning and app.mode == :asking(:name, typed)
  expect run("n{typed}\r" + escape).app == App.new()
  expect run("n{typed}\r\x7f\r").name() == typed.first_bytes(typed.size - 1)
}

test "one of the bench's names is refused, wherever its spaces are" {
  typed = each("WerckmeisterIII", "youngii", "EqualTemperament", "Val lotti", "Un titled")
  expect run("n{typed}\r").shows("Only the bench gives that name.")
  expect run("n{typed}\r").name() == "pure fifths"
  for other in ["Young I", "Werckmeister IV"] { expect run("n{other}\r").name() == other }
}
