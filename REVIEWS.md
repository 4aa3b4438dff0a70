# Reviews

## 2027-01-06, at e7f2a78
Three small bugs. I found no wrong beat rate, width or pull, and no panic.

Each input starts afresh at 80 by 24, in an empty folder. ⏎ is Enter.

### Bugs, worst first
1. **A note at the end of a sheet's last row can stop it from opening.**
   - Input: `-s`. In tuning-sheet-1.txt, add `  try -1/6 P next time` at the end of the last row,
     F–C, after its last figure. Then `ok⏎`.
   - Right answer: it opens. README.md allows notes at the end of a sheet, and NOTES.md says that of
     these rows only the fifths' commas count. Those are untouched.
   - It did: "Can't open tuning-sheet-1.txt: its F–C isn't an amount that the keys can make.", though
     F–C is still 0. It opens with `try narrower next time` there, or with the first note on a line
     of its own.
2. **A starting point's name is accepted with a space left out or put in.**
   - Input: `nWerckmeisterIII⏎s`. Likewise `KirnbergerIII`, `YoungII`, `EqualTemperament` and
     `Val lotti`.
   - Right answer: a refusal. NOTES.md says that those names are refused "also when only spacing or
     invisible characters differ".
   - It did: pure fifths go by "WerckmeisterIII", in the top row and on the sheet.
3. **A pure pair can be shown with two different partials.** This is cosmetic: the rate is right.
   - Input: `rC528⏎jjjj`.
   - Right answer: the same figure twice, since both partials are exactly 1002.375 Hz.
   - It did: "E4–B4 fifth, pure, 0.00/s: 3 × E4 = 1002.38 Hz, 2 × B4 = 1002.37 Hz".

### For the owner to decide
These follow the rules as written, but could cost a tuner something.
- A C fork's sheet whose word "Fork:" is damaged, as by losing its colon, opens with an A fork and
  no warning. Spoil the sheet from `rC523.3⏎es` that way, open it and press `m`, and C4 moves from
  261.65 to 263.21. Editing the "A4 = " line of a C fork's sheet is ignored, also without a word.
- `q` doesn't ask after `-snMine⏎`, which loses the name, or after `-u`, and there's no redo. Nor
  does it ask after `-s` if that sheet has since been deleted.
- Saving any sheet ends the warning about replaced work, so `-esq` saves equal temperament and loses
  the work. An earlier ticket asked for this.
- `rC261.6⏎`, the figure on a middle C fork, is taken as C5, which halves every rate. The top row
  shows A4 = 220.73 Hz, but nothing warns.
- `r` takes a plus sign and an exponent, so `4e2`, a slip for 442 or 432, sets A4 to 400 Hz.
- With a C fork, a name of 30 Chinese characters is cut to 24, as NOTES.md's open question says.

### What I tried
All of it was typed into the built program.
- 480 tunings from random keys, with both forks, undo and the limits, against a separate model in
  frequency ratios to 70 digits. Every rate, width, pull and C fork's A4 agreed. Each sheet tuned
  every other note once from a tuned one, and opened and saved again byte for byte. With an A fork,
  a note's Hz that's exactly halfway may be rounded down, which NOTES.md allows.
- About 30 odd pitches and 30 odd names, including pasted ones and names that look like a sheet's
  own lines.
- Sheets that were cut short, doubled, joined, replaced after listing, given huge fractions, or
  followed by 100 MB of notes. A link, a pipe and a folder under a sheet's name. A working folder
  that was deleted, or reached by a link. Two runs saving 100 sheets each at once.
- Replacing work and getting it back, 10,000 changes in one run, and resizing down to 1 by 1.

I didn't try saving on a shared folder, which README.md warns of.
