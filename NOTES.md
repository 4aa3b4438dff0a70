# Notes

## Rules that must always hold
1. The circle always closes: my twelve fifths make exactly seven octaves.
2. I can always see the leftover, and which fifth has it, however ugly it gets.
3. Changing a fifth changes only that fifth and the one that absorbs the leftover.
4. Every beat rate is the difference between the coinciding partials of the two notes named, at
   my reference pitch, and both notes are in the middle octave. It's right to the digits shown, on
   the screen and on a sheet.
5. "Wide" and "narrow" are true of the two notes named. A narrow fifth that's turned into a fourth
   is a wide fourth, with the fourth's own rate.
6. Saving a sheet never destroys a file, even when two runs save at once, and I'm told if it wasn't
   saved.
7. No keys take a fifth's own setting or the reference pitch past its limit, and a refused key
   leaves the tuning as it was.
8. `q` asks before it quits while there's replaced work that I haven't gone back to, saved or
   opened.
9. A refusal is shown in the refusal's style, bold red, and never in the green of something done.
10. Any sheet that the program has ever saved within today's limits opens as exactly the tuning
    that it was saved from, but for a name that now counts as the bench's own or as empty.
11. Listing and opening never change a file, and a refused sheet leaves the bench as it was.
12. No temperament goes by the name of a starting point that it isn't.
13. With a C fork, no change to the temperament moves C.
14. With either fork, a sheet has me tune each other note once, from one that's already in tune.
15. A note in a place that README.md calls safe never changes whether a sheet opens, or what it
    opens as.

## Other rules
- The middle octave is C4 to B4, from middle C up.
- A step may be of either comma, the Pythagorean or the syntonic.
- A fifth that stops absorbing the leftover goes back to its own setting, so moving meantone's wolf
  leaves an ordinary quarter-comma fifth behind.
- The bench opens on pure fifths. Each starting point puts the leftover on G♯–E♭, removes my name,
  and leaves the reference pitch and the step as they are.
- The absorber can't be narrowed, widened or made pure, since its size follows from the other
  eleven. The screen says so.
- A step that would take a fifth's own setting past its limit is refused whole, and leaves nothing
  new to undo. The refusal gives the limit.
- A key keeps its usual name wherever the wolf is, so the third on B is written B–E♭.
- A third that would leave the middle octave is played as a minor sixth, by its partials 8 and 5.
- Strings are taken to be harmonic: the nth partial is n times the fundamental.
- A beat rate that's exactly halfway between two figures is rounded up. So is a partial on the
  screen, with either fork.
- Only an exactly pure pair is called pure. One that's off by too little to show still says which
  way.
- The reference pitch is a fork, A4 or C5, and its figure. Changing forks is a change of pitch, even
  at the same figure. The limit is on that figure, so the A4 that follows from a C fork has none.
- The reference pitch is asked for at the foot of the screen, in place of the list of keys, and the
  question shows how to type both forks. Anything but a pitch in range is left there to be
  corrected, with a refusal that gives the range.
- With a C fork, A4 always has two decimals. If it's exactly halfway between two figures it's
  rounded up, as is each note in that sheet's last table.
- The sheet tunes outward from A4, or from C4 with a C fork: up the circle as far as the absorber,
  and then down. The absorber's pair is only a check.
- `q` asks once if the temperament is neither a starting point nor one that I've saved or opened at
  any time in this run. A change of reference pitch or of name alone doesn't make it ask, and Ctrl-C
  never asks.
- `q` also asks once if a starting point or an opened sheet has replaced such a temperament. That
  work stays unsaved until I undo the replacing, or save or open a sheet of that very temperament,
  whatever its name and pitch. A failed save doesn't count. The question mentions earlier work and
  `u`, and also `s` if the bench is unsaved too. Going back takes one `u` for each change since.
- A name is asked for as the pitch is, starting from an empty field. A letter with its accents is
  one character, however it was typed. A name with a control character, such as a pasted tab, is
  refused, since it couldn't be shown as it is. One of nothing but spaces and invisible characters
  is empty, however long it is.
- The seven starting points' names and "Untitled" are refused in any capitals. Spaces and invisible
  characters count for nothing there, wherever they are. A sheet with such a name, or an empty one,
  opens without my name.
- The name stays through changes to fifths, absorber and pitch, and naming can be undone.
- If the top row is short of room, the program's title gives way first, and then the name. So with a
  C fork, a very wide name is cut short, and both pitches stay.
- A new sheet's number is too large to use if it's past 9,223,372,036,854,775,807.
- The list that `o` shows takes the place of the fifths, below the leftover. It goes around from its
  last row to its first, and ignores the bench's other keys. If the folder can't be listed, it says
  so, and still has the starting points. A sheet's row gives the pitch of its fork alone.
- Enter reads a sheet again, so it opens what the file holds now. Opening leaves the step and the
  selected fifth, is reported as done, and takes one `u` to undo.
- Only a sheet's name, pitch, leftover with its fifth, and twelve fifths' commas count. Outside the
  places that README.md calls safe, a note that reads as one of those is taken for it.
- A heading may have spaces around it. A sheet that has lost FIFTHS AND FOURTHS or THE TEMPERAMENT
  still opens, but then has no safe place between them.
- A sheet's pitch is on its "Fork:" line, which has to give C5, and then its "A4 = " line doesn't
  count. A sheet with no such line opens with an A fork, whichever fork was on the bench.
- A sheet can't be opened if it can't be read, lacks any of those but the name, gives one twice, has
  something that the keys would refuse or couldn't make, or has fifths that don't close the circle.
  Nor can a link, which might lead to some other file. Each is listed and marked, and Enter refuses
  it by its file's name, says why, and leaves the list open.
- A narrow screen drops the thirds' beat rates, then the commas, then the fifths' beat rates. A
  short one scrolls. To keep the selected fifth in view, it gives up the partials and the list of
  keys, and then cuts a message down to one row. Only a question may take that fifth's place.
