# Reviews

## 2027-01-06, at e7f2a78
Three small bugs. I found no wrong beat rate, width or pull, and no panic.

Each input starts afresh at 80 by 24, in an empty folder. ⏎ is Enter.

### Bugs, worst first
1. **A note at the end of a sheet's last row can stop it from opening.**
   - Input: `-s`. In tuning-sheet-1.txt, add `  try -1/6 P next time` at the end of the last row,
     F–C, after its last figure. Then `ok⏎`.
   - Right answer: it opens. README.md allows notes at the end of a sheet, and NOTES.md says that of
     these rows only the fifths' commas count. Those are untouched.
   - It did: "Can't open tuning-sheet-1.txt: its F–C isn't an amount that the keys can make.", though
     F–C is still 0. It opens with `try narrower next time` there, or with the first note on a line
     of its own.
2. **A starting point's name is accepted with a space left out or put in.**
   - Input: `nWerckmeisterIII⏎s`. Likewise `KirnbergerIII`, `YoungII`, `EqualTemperament` and
     `Val lotti`.
   - Right answer: a refusal. NOTES.md says that those names are refused "also when only spacing or
     invisible characters differ".
   - It did: pure fifths go by "WerckmeisterIII", in the top row and on the sheet.
3. **A pure pair can be shown with two different partials.** This is cosmetic: the rate is right.
   - Input: `rC528⏎jjjj`.
   - Right answer: the same figure twice, since both partials are exactly 1002.375 Hz.
   - It did: "E4–B4 fifth, pure, 0.00/s: 3 × E4 = 1002.38 Hz, 2 × B4 = 1002.37 Hz".

### For the owner to decide
These follow the rules as written, but could cost a tuner something.
- A C fork's sheet whose word "Fork:" is damaged, as by losing its colon, opens with an A fork and
  no warning. Spoil the sheet from `rC523.3⏎es` that way, open it and press `m`, and C4 moves from
  261.65 to 263.21. Editing the "A4 = " line of a C fork's sheet is ignored, also without a word.
- `q` doesn't ask after `-snMine⏎`, which loses the name, or after `-u`, and there's no redo. Nor
  does it ask after `-s` if that sheet has since been deleted.
- Saving any sheet ends the warning about replaced work, so `-esq` saves equal temperament and loses
  the work. An earlier ticket asked for this.
- `rC261.6⏎`, the figure on a middle C fork, is taken as C5, which halves every rate. The top row
  shows A4 = 220.73 Hz, but nothing warns.
- `r` takes a plus sign and an exponent, so `4e2`, a slip for 442 or 432, sets A4 to 400 Hz.
- With a C fork, a name of 30 Chinese characters is cut to 24, as NOTES.md's open question says.

### What I tried
All of it was typed into the built program.
- 480 tunings from random keys, with both forks, undo and the limits, against a separate model in
  frequency ratios to 70 digits. Every rate, width, pull and C fork's A4 agreed. Each sheet tuned
  every other note once from a tuned one, and opened and saved again byte for byte. With an A fork,
  a note's Hz that's exactly halfway may be rounded down, which NOTES.md allows.
- About 30 odd pitches and 30 odd names, including pasted ones and names that look like a sheet's
  own lines.
- Sheets that were cut short, doubled, joined, replaced after listing, given huge fractions, or
  followed by 100 MB of notes. A link, a pipe and a folder under a sheet's name. A working folder
  that was deleted, or reached by a link. Two runs saving 100 sheets each at once.
- Replacing work and getting it back, 10,000 changes in one run, and resizing down to 1 by 1.

I didn't try saving on a shared folder, which README.md warns of.

## 2027-01-06, a second review, at d9b520e
Two more small bugs, each a sheet that's wrongly refused. Again I found no wrong beat rate or width,
and no panic. The code hasn't changed, so the three bugs above are still open.

Inputs start as above. "The sheet" is the tuning-sheet-1.txt that `-s` saves, and `ok⏎` opens it.

### Bugs, worst first
1. **A note between a sheet's tables can stop it from opening, for a reason that's false.**
   - Input: add the line `F4 string is false, so count F–C twice` above the sheet's "THIRDS AND
     SIXTHS", and open it.
   - Right answer: it opens. README.md offers notes only at the end, but NOTES.md says that only the
     name, pitch, leftover and fifths' commas count. Each of those is still there, once.
   - It did: "Can't open tuning-sheet-1.txt: it has no row for C–G.", though that row is untouched.
     With `The ` before the same note, it opens.
   - Likewise, `C4 drifts, so check C–G again` there gets "it gives C–G twice". Sorting the last
     table's rows by pitch, with no note added, gets "it has no row for G–D".
2. **A sheet whose lines end in CR alone doesn't open.** Few editors save that way now.
   - Input: change every LF in the sheet to CR, and open it.
   - Right answer: it opens, since NOTES.md says that line endings don't count. The ticket asked only
     for Windows endings, which work.
   - It did: "Can't open tuning-sheet-1.txt: it has no pitch."

The first review's bug 1 goes further than it says. `  was -1/6 P` at the end of the G–D row is
refused in the same way. `  très bien` in Latin-1 at the end of the F–C row gets "F–C isn't UTF-8
text", though it's fine on the next line.

### For the owner to decide
- An A fork's sheet with the note `Fork: C5 = 523.3 Hz next time` between its tables opens with that
  C fork, at A4 = 441.04 Hz in place of 415. Only the top row shows it.
- Doing as `q` says can lose work. `-e-q` says "This isn't saved. Press s to save a sheet", and
  nothing of the work that `e` replaced. `sq` then quits without that work. This is the gap of `-esq`
  above, but here the program suggests the `s`.
- Holding `q` down answers its own question, and the work is gone.
- A deleted sheet's number is used again. Save three, delete the first and save again: the newest is
  sheet 1, at the foot of the list, and may share its number with an old printout.
- A name that's only a zero-width space (U+200B) is taken, and leaves the name blank in the top row,
  the list and the sheet.
- With 16 colors, as under TERM=xterm, orange becomes the wolf's red. Thirds of +21.51 and +41.06
  cents then have one color, though the wolf is bold.
- A sheet that an editor has saved as UTF-16 is refused with "it has no pitch".

### What I tried
All of it was typed into the built program, in tmux.
- 300 runs of random keys, with saving, opening, naming, both forks and undo, on screens from 80 to
  200 columns wide. On 900 screens, the name and the table's cents, widths and rates, the thirds' too,
  agreed with a separate model. In every run, `q` quit or asked just as NOTES.md says.
- 120 sheets saved by builds of three earlier versions (550a5cc, d2b54f3 and 9996a1d). Each opened
  over a C fork, and saved again byte for byte, but for the name's line. The same keys still save
  that same sheet.
- About 25 edited sheets: notes that resemble the sheet's own lines, tabs, indenting, other encodings
  and line endings. Sheet numbers with leading zeros or 90 digits, and a dangling link in a save's way.
- 20 names with other scripts, emoji, invisible characters or look-alike letters. Each that was taken
  came back from its sheet.
- Saves that fail, in a folder that can't be written and past a limit on file size. Each was refused,
  left no part of a sheet, and kept `q` asking.
- Pastes at the bench, clicks, Tab and editing keys in a question, Ctrl-Z and a resize in the middle of
  an answer, signals, a closed terminal, no terminal, no color, and questions on screens down to 24
  by 8.

Saving on a shared folder is still untried, since I had none.
