# Notes

## Open questions
- **Which octave is "the middle octave"?** It's taken to be C4 to B4, from middle C up. Some tuners
  set their bearings from F3 to F4, where other fifths turn into fourths.
- **Which comma?** The spec doesn't say, and its starting points need both: equal temperament
  divides the Pythagorean comma, and meantone the syntonic. The tuner can step by either.
- **What happens to a fifth that stops absorbing the leftover?** It goes back to its own setting,
  so moving meantone's wolf leaves an ordinary quarter-comma fifth behind.
- **Should tempering have a limit?** It has none. After some 3,000 half commas one way, a note is
  thirty octaves off, and a tempered pair's rate has more digits than a float gets right. After some
  100,000 its frequency no longer fits in a float at all. Such rates then read "Infinity" or "NaN",
  against rule 4, though the leftover, the cents and "wide" or "narrow" are still right.

## Rules that must always hold
1. The circle always closes: my twelve fifths make exactly seven octaves.
2. I can always see the leftover, and which fifth has it, however ugly it gets.
3. Changing a fifth changes only that fifth and the one that absorbs the leftover.
4. Every beat rate is the difference between the coinciding partials of the two notes named, at
   my reference pitch, and both notes are in the middle octave.
5. "Wide" and "narrow" are true of the two notes named. A narrow fifth that's turned into a fourth
   is a wide fourth, with the fourth's own rate.
6. Saving a sheet never destroys a file, and I'm told if it wasn't saved.

## Other rules
- The bench opens on pure fifths. Each starting point puts the leftover on G♯–E♭, and leaves the
  reference pitch and the step as they are.
- The absorber can't be narrowed, widened or made pure, since its size follows from the other
  eleven. The screen says so.
- Nothing limits how far a fifth may be tempered.
- A key keeps its usual name wherever the wolf is, so the third on B is written B–E♭.
- A third that would leave the middle octave is played as a minor sixth, by its partials 8 and 5.
- Strings are taken to be harmonic: the nth partial is n times the fundamental.
- Only an exactly pure pair is called pure. One that's off by too little to show still says which
  way.
- The reference pitch is any number above 0 with up to three decimals. It's asked for at the foot of
  the screen, in place of the list of keys.
- The sheet tunes outward from A4 both ways, and the absorber's pair is only a check.
- `q` asks once if the temperament is neither a starting point nor the one last saved. Ctrl-C
  doesn't ask.
- A sheet is for reading. The program doesn't load one.
- A narrow screen drops the thirds' beat rates, then the commas, then the fifths' beat rates. A
  short one scrolls. To keep the selected fifth in view, it gives up the partials and the list of
  keys, and then cuts a message down to one row. Only a question may take that fifth's place.
