# Notes

## Rules that must always hold
1. The circle always closes: my twelve fifths make exactly seven octaves.
2. I can always see the leftover, and which fifth has it, however ugly it gets.
3. Changing a fifth changes only that fifth and the one that absorbs the leftover.
4. Every beat rate is the difference between the coinciding partials of the two notes named, at
   my reference pitch, and both notes are in the middle octave.
5. Every beat rate is right to the digits shown, on the screen and on a sheet. So are the partials
   on the screen, a C fork's A4, which always has two decimals, and the notes on that fork's sheet.
   One that's exactly halfway between two figures is rounded up.
6. "Wide" and "narrow" are true of the two notes named. A narrow fifth that's turned into a fourth
   is a wide fourth, with the fourth's own rate.
7. Saving a sheet never destroys a file, even when two runs save at once, and I'm told if it wasn't
   saved. Listing and opening never change a file.
8. No keys take a fifth's own setting or the reference pitch past its limit.
9. A key or a sheet that's refused leaves the bench as it was, with nothing new to undo. The refusal
   says why, and gives the limit if that's the reason. It's in bold red, and never in the green of
   something done. A refused pitch or name is left to be corrected, and a refused sheet is named,
   and leaves the list open.
10. `q` asks once before it quits if there's unsaved work, and Ctrl-C never asks.
    - A temperament is unsaved unless it's a starting point, or I've saved or opened a sheet of it
      at any time in this run, whatever its name and pitch. A failed save doesn't count.
    - It counts while it's on the bench. If a starting point or a sheet replaces it, it still counts
      until I go back to it, which takes one `u` for each change since.
    - The question mentions `s` if the bench is unsaved, and earlier work and `u` if that is.
11. Any sheet that the program has ever saved within today's limits opens as exactly the tuning
    that it was saved from, but for a name that now counts as the bench's own or as empty.
12. A note in a place that README.md calls safe never changes whether a sheet opens, or what it
    opens as.
13. No temperament goes by the name of a starting point that it isn't.
14. With a C fork, no change to the temperament moves C.
15. With either fork, a sheet has me tune each other note once, from one that's already in tune.

## Other rules
### Fifths and beats
- A fifth that stops absorbing the leftover goes back to its own setting, so moving meantone's wolf
  leaves an ordinary quarter-comma fifth behind.
- A key keeps its usual name wherever the wolf is, so the third on B is written B–E♭.
- A third that would leave the middle octave is played as a minor sixth, by its partials 8 and 5.
- Strings are taken to be harmonic: the nth partial is n times the fundamental.
- Only an exactly pure pair is called pure. One that's off by too little to show still says which
  way.
- The sheet tunes from the fork's note up the circle as far as the absorber, and then down. The
  absorber's pair is the one that's only a check.

### The pitch and the name
- Each is asked for at the foot of the screen, in place of the list of keys, starting from an empty
  field. The question about the pitch shows how to type both forks.
- The pitch is a fork, A4 or C5, and its figure. Changing forks is a change of pitch, even at the
  same figure. The limit is on that figure, so the A4 that follows from a C fork has none.
- A letter with its accents is one character of a name, however it was typed. A name with a control
  character, such as a pasted tab, is refused, since it couldn't be shown as it is.
- Invisible characters count as spaces do: a name of nothing else is empty, however long it is, and
  they never set a name apart from one of the bench's own.
- The name stays through changes to fifths, absorber and pitch, and naming can be undone.

### Sheets
- A new sheet's number is too large to use if it's past 9,223,372,036,854,775,807.
- The list that `o` shows takes the place of the fifths, below the leftover. It goes around from its
  last row to its first, and ignores the bench's other keys. If the folder can't be listed, it says
  so, and still has the starting points. A sheet's row gives the pitch of its fork alone.
- Enter reads a sheet again, so it opens what the file holds now.
- Only a sheet's name, pitch, leftover with its fifth, and twelve fifths' commas count. Outside the
  places that README.md calls safe, a note that reads as one of those is taken for it.
- A sheet whose name is empty, or is one of the bench's own, opens without my name.
- A sheet's "Fork:" line, if it has one, has to give C5, and then its "A4 = " line doesn't count.
- A heading may have spaces around it. A sheet that has lost FIFTHS AND FOURTHS or THE TEMPERAMENT
  still opens, but then has no safe place between them.
- A sheet can't be opened if it can't be read, lacks anything that counts but the name, gives one of
  those twice, has something that the keys would refuse or couldn't make, or has fifths that don't
  close the circle. Nor can a link, which might lead to some other file.

### Small screens
- If the top row is short of room, the program's title gives way first, and then the name. So with a
  C fork, a very wide name is cut short, and both pitches stay.
- A narrow screen drops the thirds' beat rates, then the commas, then the fifths' beat rates. A
  short one scrolls. To keep the selected fifth in view, it gives up the partials and the list of
  keys, and then cuts a message down to one row. Only a question may take that fifth's place.
