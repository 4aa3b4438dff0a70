# Notes

## Open questions
- **Which octave is "the middle octave"?** It's taken to be C4 to B4, from middle C up. Some tuners
  set their bearings from F3 to F4, where other fifths turn into fourths.
- **Which comma?** The spec doesn't say, and its starting points need both: equal temperament
  divides the Pythagorean comma, and meantone the syntonic. The tuner can step by either.
- **What happens to a fifth that stops absorbing the leftover?** It goes back to its own setting,
  so moving meantone's wolf leaves an ordinary quarter-comma fifth behind.

## Rules that must always hold
1. The circle always closes: my twelve fifths make exactly seven octaves.
2. I can always see the leftover, and which fifth has it, however ugly it gets.
3. Changing a fifth changes only that fifth and the one that absorbs the leftover.
4. Every beat rate is the difference between the coinciding partials of the two notes named, at
   my reference pitch, and both notes are in the middle octave.
5. "Wide" and "narrow" are true of the two notes named. A narrow fifth that's turned into a fourth
   is a wide fourth, with the fourth's own rate.
6. Saving a sheet never destroys a file, and I'm told if it wasn't saved.
