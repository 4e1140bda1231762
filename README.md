# Could It Be Luck

Two groups of students timed their paper helicopters, and one average is higher. Could that be luck? This
command shuffles the measurements between the groups many times, and makes an animated SVG of it. Each
shuffle drops a dot on a pile, which shows how unusual the real difference is.

## An example
examples/helicopters.csv has a column of made-up times under each group's name:

    Long wings,Short wings
    2.41,2.18
    2.73,2.44
    2.19,1.96
    2.58,2.31
    2.86,2.62
    2.35,2.07
    2.64,2.52
    2.27,2.23
    2.50,2.38
    2.69,

Build the command, and run it on that file:

    stet build
    tmp/main examples/helicopters.csv --unit s -o tmp/helicopters.svg

It saves the picture, and writes this summary to standard error:

    Long wings: 10 measurements, averaging 2.522 s.
    Short wings: 9 measurements, averaging 2.301 s.
    The real difference is +0.221 s.
    2,000 random shuffles, from 92,378 possible arrangements.
    A shuffle counts if its difference is at least as big as the real one, either way. Ties count too.
    87 of 2,000 shuffles (4.4%) are at least as extreme. Luck alone seldom does this.

The share, 4.4%, is about how often luck would make a difference this big if the wings didn't matter. A
small share gives the class a reason to think that they do. A large one means that these flights can't tell,
and not that the wings make no difference. The verdict puts the share into words. Up to 1% it says "hardly
ever", up to 5% "seldom", up to 20% "could be luck", and above that "could easily be luck".

Open the SVG in a browser. It plays once, in about 45 seconds, and at the end the dots that count turn red.
Reload it to play it again. A viewer that doesn't animate shows the final picture.

## Options
The command reads a CSV file, or standard input. Its first row names the columns, and there have to be just
two, unless you pick two. The groups may differ in size.

| Option | What it does |
|-|-|
| `--first NAME`, `--second NAME` | Pick two columns by their full names, capitals included. Give both or neither. |
| `--paired` | Each row is a pair, as in examples/paper-clips.csv, and only swaps within itself. |
| `--compare averages\|medians` | Compares averages, by default, or medians. A median is a group's middle measurement, or halfway between the middle two. |
| `--tail both\|higher\|lower` | Says which differences count. A difference is the first group's average or median minus the second's, for pairs too. |
| `-n`, `--shuffles N` | Makes at most `N` shuffles, 2,000 by default. If that covers every arrangement, each is tried once. Otherwise they're random, and the share is an estimate. |
| `--seed N` | Gives other shuffles. The same seed always gives the same picture. |
| `--unit`, `--title` | Label the picture. |
| `-o`, `--out FILE` | Saves the SVG in place of printing it, but never over the input file, or one that holds just what was read. |

Choose `--compare` and `--tail` before you look at the data, since trying both ways gives luck two chances.

The command exits with 1 for a mistake in the measurements or their names, 2 for a wrong option, too many
shuffles or a file that can't be read, and 3 if the picture can't be written.

**A class's sheet.** examples/class-sheet.csv has the columns Student, Long, Short and Notes, and each
student flew both helicopters. This picks two of them, and ignores the others:

    tmp/main examples/class-sheet.csv --first Long --second Short --paired -o tmp/class.svg

**One bad flight.** In examples/bad-flight.csv, one helicopter caught a draft. That brings the averages
level, so every shuffle counts. It hardly moves the medians, and with them only 4.0% do:

    tmp/main examples/bad-flight.csv --compare medians --unit s -o tmp/bad-flight.svg

Either way, the summary points out a measurement that's far from the rest of its group. On clean data,
medians need more measurements than averages to show a difference, especially for pairs or yes-and-no data.

## Limits
No rule can always guess what a file meant, so check the summary's counts and averages against your sheet.
These can give a wrong answer with no warning:
- Thousands marks must be taken out. `1.200` is usually read as 1.2.
- Decimal commas need semicolons between the cells, or `2,41` is read as two cells.
- A file without names can lose its first row if that row has units, since `1.5 s,2 s` is read as names.
- A row of totals or averages is read as one more student's, so take it out first.
- A row that lacks a cell, or whose stray comma doesn't make it too long, can be misread.
- Each group needs its own column. Under `Group,Time`, codes such as 1 and 2 are taken for measurements.
- A spreadsheet's rounded averages, such as 3.33333333333333, can break ties and change the verdict. With
  equal numbers of tries, use the totals.
- A big difference against the chosen `--tail` "could easily be luck", and nothing says that it went the
  other way. Swapping `--first` and `--second` is enough to cause that.

With picked columns, these can get a sheet refused:
- A row can't have more cells than the first, so give every column a heading, and quote a note with a comma.
- Ditto marks (`"`) have to be written out.
- If every row has a semicolon outside quotes, commas don't separate the cells.
- Names that look alike may not match, as when one has a no-break space, or a `ü` stored as two characters.

Running and saving have limits too:
- A run that would make over 1,000,000 shuffles is refused, and many more than 2,000 make the animation
  jerky. Each shuffle takes about 700 bytes of memory, and up to 2 more for each measurement.
- `--out` can overwrite the measurements' file if a pipe has changed them on the way.

## What's proved
These hold for every run that finishes. They start from the cells as Stet's CSV library splits them, so they
don't show that a file is read as you meant it. They stop at the numbers, before any words or picture.

- **Reading.** A file is accepted exactly when it follows the rules here and in NOTES.md, with one of the
  separators that were found possible. Each filled cell then becomes one measurement, with exactly its
  value, in its own column's group. Partners come from the same row. src/sheet_spec.stet spells this out.
- **Picking.** The two names have to differ, and each has to be that of exactly one column. Those columns
  are read as a file of just the two would be, in the order picked, except that a row that's too long or a
  cell that looks like two ditto marks is refused.
- **Shuffling.** Every shuffle puts each measurement in one group, keeps both groups' sizes, and keeps
  partners in opposite groups. The shuffles and their order are the same for averages and medians.
- **The number of shuffles.** The arrangements are counted correctly. If `--shuffles` covers them, each is
  tried exactly once, the real one isn't first, and at least one counts. Otherwise there are exactly
  `--shuffles`. No run makes over 1,000,000, and the check for too many is exact.
- **Counting.** Each shuffle's averages or medians are worked out from all of its measurements, with no
  rounding. It counts exactly when its difference is at least as extreme as the real one, ties included, and
  the total is the number that count.
- **Bad flights.** With medians and at least three measurements in each group, making the study's largest
  larger or its smallest smaller, with the same decimals, doesn't change which shuffles count. Changing any
  other still can. Given a group in order of size, the far-out check finds just what NOTES.md describes.
- **Rounding.** A real difference is only rounded to zero if it is zero. Medians and their differences need
  no rounding if no measurement has over four decimals. Rounding moves other differences by at most a
  tenth of the step that's worked out for the pile's ticks.
- **The pile.** It has one dot for each shuffle, and no two dots of a stack get the same place. Given stacks
  in the order of their differences, splitting them at the dashed line leaves none with both colors, makes
  none fuller, and moves no dot further than the next stack.
- **Saving.** Only `--out` is written, and only after the check that it isn't the measurements' file.

## What's only tested
- **Reading.** Tests cover finding a semicolon in every row, that the rule for ditto marks catches them
  wherever they're typed, and that picking gives the same summary and picture as a file of two columns.
- **Mistakes.** They cover which mistake is reported first, with its line, its words and its exit code.
- **Options.** They check that the options other than `--shuffles` reach the proved code, and that the check on
  `--out` recognizes the measurements' file, even through links and standard input.
- **Shuffles.** They check that random shuffles are evenly spread and follow the seed. Counts are compared
  with a plain model, and with Fisher's answers for the tea tasting and Darwin's maize.
- **The summary.** They cover its words, rounded numbers and verdict, and that the far-out check is given
  each real group in order of size.
- **The picture.** They read the SVG against its own number lines. That covers each scene's averages, medians
  and rings, the written differences, the ticks' step, each dot's color and place, the order of the stacks,
  the real difference's marks, the shading, and that no dots overlap in piles of up to 1,000,000.
- **The browser.** They check the timing and the motion, and that long words show in full in DejaVu Sans and
  Liberation Sans, though a wider font could cut them. These use only Chromium, and are skipped without it.

## What's checked as it runs
Indexes, overflow and rules such as that a fraction's bottom is positive are checked wherever they aren't
proved. A check that fails stops the command before it writes a picture.
