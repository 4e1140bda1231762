# Reviews

## 2027-01-09, at 929f8c9

Two bugs, both in reading a file with `--first` and `--second`. None found in the shuffling, the counting
or the picture.

### What was tried
- 8,000 generated studies (paired or not, averages and medians, each tail, ties, outliers, up to 16
  decimals) against a separate exact model. The summary's numbers, the far-out lists, the counts of
  complete runs, the dots, the shading and the lack of overlap were all right. Each study gave the same
  bytes when picked from a wider sheet, with any of the four separators and awkward cells around it.
- About 80 odd files and options by hand: shifted rows, quotes, line endings, encodings, markup and control
  characters in names, 400-digit numbers, a sheet pasted twice or cut short, and the SVG piped back in.
- `--out` through a link, a pipe and standard input, and onto a folder. Printing to a full disk.
- Six finished pictures and six moments of an animation, in Chromium.
- Random shares over 200 seeds, which averaged within 0.03 of a percentage point of the exact ones.
- A million shuffles of a class's data (at most 6 s), 100,000 measurements (7 s), and all 982,101
  arrangements of 2 against 1,400 (46 s and 3 GB, within what README.md says).

### Bugs, worst first
**1. A row that's longer than the first row can be read from the wrong cells, with no warning.** Here the
rows are numbered, and the numbers have no heading:

    Long,Short
    1,2.41,2.18
    2,2.73,2.24
    3,2.58,2.25
    4,2.66,2.29

Without options it's refused, with the advice to "pick two by name with --first and --second". So run it
with `--first Long --second Short`.
- Right: exit 1 at line 2, by rule 6 in NOTES.md (nothing is misread, and we're told where a file is
  unclear). With a comma put before `Long`, the answer is +0.355, "2 of 70 shuffles (2.9%) … Luck alone
  seldom does this."
- Seen: exit 0, with the row numbers as Long and Long's times as Short: "Long: 4 measurements, averaging
  2.50", −0.10, "62 of 70 shuffles (88.6%) … It could easily be luck." The same happens with tabs.

Two more, with the same options. Each should be refused at its long row, and exits with 0:
- Under `Date,Long,Short`, the row `Jan 8, 2027,2.41,2.18` is read as 2027 and 2.41.
- Under `Student,Long,Short`, the row `Bo,,2.73,2.24` puts 2.73 in Short, and drops 2.24.

These follow NOTES.md's detailed rule for stray commas, and so meet the claims. But they break rule 6, which
that rule is there to keep, so they bear on the open question in NOTES.md.

**2. Names that no column has can be accepted, and the numbers cut at their decimal commas.** This needs
both wrong names to be pieces of the first row, so it should be rare. The last ticket's author saw it too.

    Time, long;Time, short
    2,41;2,18
    2,73;2,24

Run it with `--first Time --second short`.
- Right: exit 1, listing "Time, long" and "Time, short". A name has to match in full, and this file uses
  semicolons, as README.md asks. With the full names, the difference is +0.360.
- Seen: exit 0, "Time: 2 measurements, averaging 2.0", "short: 2 measurements, averaging 21.0", and −19.0.

### For the owner to decide
Each of these is a named gap or looks deliberate, but was seen and could hurt a user.
1. **Ditto marks in an ignored column lose a student.** Under `Student,Long,Short,Notes`, the hand-typed rows
   `Bo,2.73,2.24,"` and `Cy,2.58,2.25,"` are well-formed CSV, in which Cy's row is part of Bo's note. Cy is
   dropped without a word, even with `--paired`. Should a note that seems to hold a row be refused?
2. **One decimal comma can pass unseen.** Under the same names, `Ann,2.41,2,18` is read as 2.41 and 2, and
   `Ann,2,41,,windy` as 2 and 41. Likewise `Ann,1,200.5,980.5` under `Student,Long,Short` is read as 1 and
   200.5. README.md warns of decimal commas and thousands marks.
3. **The check for stray commas also refuses good rows,** although the ticket says that other columns are
   ignored. Under `Student,Long,Short,Age`, the row `Ann,241,218,9,` is refused for its empty last cell.
   So is `Ann,12,14,9,windy, cold` under `Student,Long,Short,Age,Notes`.
4. **A row labeled `Average` counts as a student,** as README.md warns, and the summary gives no hint
   beyond the number of measurements.
5. **`--out` can destroy the sheet when a pipe changes it,** as NOTES.md says. `grep -v Dee sheet.csv |
   tmp/main --first Long --second Short -o sheet.csv` replaces it with the SVG. Filtering out a row of totals
   is a natural use for such a pipe. Should `--out` refuse any existing file that isn't an SVG?
6. **README.md's three limits each give a wrong answer with exit 0.** With tabs, `1.200` beside `980` is 1.2.
   A first row of `1.5 s,2 s` is lost as names, and so is `−2.4,−1` with typeset minus signs. One column of
   decimal commas under `Time, s` becomes two groups.
7. **Names that look alike may not match.** With a no-break space in the file's name for it, the message is
   `no column is named "Long wings", and the first row has "Long wings", "Short"`. The same goes for a `ü`
   that's stored as two characters.

## 2027-01-09, at a6f63da

A second look at the same code, where the review above didn't go. Two bugs, both in what's written for the
class to read. Neither changes a count or a verdict. The findings above are still open.

### What was tried
- 120 generated animations, stepped through in Chromium: 1,583 scenes and 970 steps of the counting. Group
  sizes, partners, their lines, rings, labels, each acted-out shuffle's dot and the running count were right.
- 14 finished pictures of odd studies: all equal, yes-and-no, an outlier, groups far apart, one shuffle,
  large numbers, long units and right-to-left names. Playing in real time, with up to a million dots.
- 4,000 generated files with one planted mistake, among blank lines and cells of several lines, picked or
  not. Each was refused at the right line, except that lines ending in a bare CR are refused for that first.
- 500 studies for rule 10, where the moved measurement also gains decimals, which the proof leaves out. It held.
- About 40 odd files and options, and 28 ways to read and save: a hard link, `<(…)`, closed streams, a write
  that fails part way, and six runs onto one file. `--out` never harmed the input or left half a picture.
- Time and memory for 11 large studies, such as 1 against 20,000, or a million shuffles with 16 decimals and
  an outlier. Each took under 6 s and 1 GB, and medians were never slower than averages.

### Bugs, worst first
**1. Pairs that change little can be rounded so far that the picture contradicts itself.** Ten things of
different sizes are weighed twice. Run this with `--paired --unit g`:

    Before,After
    152,151
    480,479
    311,311
    205,204
    398,398
    267,266
    176,176
    433,432
    350,349
    289,289

- Right: the averages are 306.1 and 305.5, and the difference is +0.6 g. A label should agree with the place
  that it marks on the number line, and the slow shuffles should show the differences that their dots record.
  NOTES.md doesn't say how many decimals an average gets, but a class can't follow or check these.
- Seen: the summary has "averaging 306 g" for both groups, and then "The real difference is +1 g." In the
  picture, the line labeled "real difference +1 g" stands on the tick labeled +0.6. All 42 shuffles that are
  acted out read "difference 0 g", over a pile that runs from −0.6 to +0.6. The count, 32 of 1,024, is right.

**2. A long title in capitals is cut off at both ends.** This is small, and depends on the viewer's font. Run
examples/helicopters.csv with `--title "DO LONGER WINGS MAKE A PAPER HELICOPTER COME DOWN MORE SLOWLY?"`.
- Right: the whole title shows, as a longer one in small letters does, by shrinking.
- Seen: in Chromium, with DejaVu Sans as the system's font, it's 1,259 pixels wide in a picture of 1,200, and
  reads "O LONGER WINGS … MORE SLOWLY". It fits in Liberation Sans, which has Arial's widths.

### For the owner to decide
Each of these is a named gap or looks deliberate, but was seen and could hurt a user.
1. **A spreadsheet's rounding breaks ties, and can change the verdict.** With medians, 10, 5, 5, 10, 8, 7
   against 4, 6, 4, 7, 4, 7 gives 15.2%, "It could be luck." Make each an average of three tries, by dividing
   by 3 and exporting 15 digits (`3.33333333333333`), and it's 4.1%, "Luck alone seldom does this." With
   averages, 8, 9, 5, 8, 8, 6 against 7, 5, 5, 7, 4, 5 goes from 7.1% to 3.9%. The verdict changed in 46 of
   1,500 such small studies. That follows SPEC.md and rule 4. Should README.md advise using the totals?
2. **A row that's too short is misread too,** which bears on the open question in NOTES.md. Under
   `Student,Long,Short`, picking `Long` and `Short` without `--paired`, the nameless row `2.73,2.24` puts 2.24
   in Long and drops 2.73. With the other three rows of the first review's bug 1, given names, 2.9% becomes 14.3%.
3. **Any two columns of numbers are taken for two groups.** Under `Group,Time`, with the groups coded 1 and 2,
   the codes are compared with the times: "Luck alone hardly ever does this." README.md doesn't warn of that layout.
4. **A big difference against the chosen `--tail` "could easily be luck".** Where every Long beats every Short,
   `--tail lower` gives 70 of 70, and nothing points out that the difference went the other way. Swapping
   `--first` and `--second` is enough to cause it.
5. **Large runs are worse than "jerky".** Chromium played 2,000 dots at 60 frames a second, and 92,378 at two or
   three. It hadn't loaded a million after 100 s. With all 184,756 arrangements of 10 against 10, a dot is
   half a pixel wide, and the 38 red ones of one study couldn't be seen.
