# Could It Be Luck

Two groups timed their paper helicopters, and one average is higher. Could that be luck? This command
reshuffles the measurements between the groups, and makes an animated SVG of it. Each shuffle drops
one dot on a pile, slowly at first and then faster. At the end the real difference is marked, and the
shuffles that are at least as extreme are counted. Their dots turn red, and are the ones in the shading.

## Running it

    stet build
    tmp/main examples/helicopters.csv --unit s -o tmp/helicopters.svg
    tmp/main examples/paper-clips.csv --paired --tail higher --title "Does a clip matter?" > tmp/clips.svg

Open the SVG in a browser. It plays once, in about 45 seconds, and reloading plays it again. A viewer
that doesn't animate shows the final picture. The result is also written to standard error.

The input is a CSV file, or standard input, with two columns under the groups' names, or a wider sheet
to pick two from. The groups may differ in size. The examples are made up.

    Long wings,Short wings
    2.41,2.18
    2.73,2.44
    2.19,

No rule can always guess what a file meant, so there are limits:
- Thousands marks must be taken out. `1.200` is usually read as 1.2.
- A file without names can lose its first row if that row has units, since `1.5 s,2 s` is read as names.
- Decimal commas need semicolons between the cells, or `2,41` is read as two cells.
- A row that lacks a cell, such as its student's name, or whose stray comma doesn't make it too long, can
  be misread.
- Each group needs its own column. Under `Group,Time`, codes such as 1 and 2 are taken for measurements.
- A spreadsheet's rounded averages, such as 3.33333333333333, can break ties and change the verdict. With
  equal numbers of tries, use the totals.

| Option | What it does |
|-|-|
| `--first NAME`, `--second NAME` | Pick the two groups' columns from a wider sheet, by their names in the first row. Give both or neither. |
| `--paired` | Each row is a pair, whose measurements only swap with each other. |
| `--compare averages\|medians` | What to compare, averages by default. A median is a group's middle measurement, or halfway between the middle two. Choose before you see the result. |
| `-n`, `--shuffles N` | The most shuffles to make, 2,000 by default. If there are no more arrangements than that, each is tried once. Otherwise the shuffles are random, and the share is an estimate. A run makes at most 1,000,000, so it's refused if both `N` and the number of arrangements are above that. Many more dots than the default make the animation jerky. Each shuffle takes about 700 bytes of memory, and up to 2 more for each measurement. |
| `--tail both\|higher\|lower` | Which differences count. They're the first group's average or median minus the second's, for pairs too. Choose before you look at the data. |
| `--seed N` | Gives other shuffles. The same seed always gives the same picture. |
| `--unit`, `--title` | Label the picture. |
| `-o`, `--out FILE` | Saves the SVG in place of printing it. It refuses to overwrite the input file, or any file that holds just what was read, which covers standard input. |

It exits with 1 for a mistake in the measurements or their names, 2 for a wrong option, too many shuffles
or a file that can't be read, and 3 if the picture can't be written.

## A class's sheet
In examples/class-sheet.csv, each student flew both helicopters:

    Student,Long,Short,Notes
    Ann,2.41,2.18,
    Bo,2.73,2.44,windy
    Cy,2.19,2.25,
    Dee,,,absent
    …

Pick the two columns to compare. The difference is `--first` minus `--second`, wherever they stand.

    tmp/main examples/class-sheet.csv --first Long --second Short --paired --unit s -o tmp/class.svg

    Long: 7 measurements, averaging 2.531 s.
    Short: 7 measurements, averaging 2.327 s.
    The real difference is +0.204 s.
    All 128 possible arrangements, once each.
    A shuffle counts if its difference is at least as big as the real one, either way. Ties count too.
    6 of 128 shuffles (4.7%) are at least as extreme. Luck alone seldom does this.

A name has to match in full, capitals included. Put it in quotes if it has a space, as in
`--first "Long wings"`. The other columns are ignored, and a row that's blank in both picked columns,
such as Dee's, is skipped.

A row with more cells than the first row is refused, so give every column a heading, and put quotes around
a note that has a comma. Ditto marks (`"`) are refused too, and have to be written out. If every row has a
semicolon outside quotes, commas don't separate the cells.

**Take out any row of totals or averages first,** or it's read as one more student's measurements.

## One bad flight
In examples/bad-flight.csv, a short-winged helicopter caught a draft and stayed up for 5.90 s. That
pulls its group's average level with the other's, and all 1,716 shuffles count. It hardly moves the median:

    tmp/main examples/bad-flight.csv --compare medians --unit s -o tmp/bad-flight.svg

    Long: 6 measurements, with a median of 2.67 s.
    Short: 7 measurements, with a median of 2.21 s.
    Far out in Short: 5.90 s. Check for a mistake.
    The real difference is +0.46 s.
    All 1,716 possible arrangements, once each.
    A shuffle counts if its difference is at least as big as the real one, either way. Ties count too.
    69 of 1,716 shuffles (4.0%) are at least as extreme. Luck alone seldom does this.

The picture rings the measurements that make each median. With either comparison, the summary points
out any that are far from the rest of their group, by the rule in NOTES.md. They're still shuffled and
counted like the others.

Choose the comparison before you see the result, since trying both gives luck two chances. On clean
data, medians need more measurements than averages do to show the same difference, especially for pairs
or yes-and-no data.

## What's proved
Each of these is about a run that finishes. None says that there's enough memory or time for it. The
proofs stop at the numbers: all that turns them into words or a picture is only tested.

- **Reading.** A file is accepted exactly when it follows the rules here and in NOTES.md. Then every filled cell
  under the two names becomes one measurement, with exactly the value that's written, in its own column's
  group, and partners come from the same row. src/sheet_spec.stet spells this out. With picked columns,
  commas don't separate the cells of a sheet that's found to have a semicolon in every row. Finding that
  is only tested.
- **Picking.** Each name has to be that of exactly one column, and the groups come in the order that they
  were picked. The two columns are read as a file of just those two would be, except that a sheet is refused
  if a row that isn't blank has more cells than the first row, or if a cell looks like two ditto marks, by
  the rule in NOTES.md. That this rule catches ditto marks wherever they're typed is only tested. A name
  that's alone, empty or the same as the other is refused. That the summary and picture come out the same
  as that file's is only tested.
- **Shuffling.** Every shuffle puts each measurement in one group, keeps both groups' sizes, and keeps
  partners in opposite groups.
- **Every arrangement.** The number of arrangements is worked out correctly. If it's no more than
  `--shuffles`, each is tried exactly once, the real one isn't first, and at least one counts as
  extreme. Otherwise there are exactly `--shuffles` shuffles.
- **The limit.** No run makes more than 1,000,000 shuffles, and none is cut short to fit. The check for too
  many is exact. The refusal's exit code, and that it comes second to a mistake in the file, are only tested.
- **Counting.** The averages or medians of each shuffle's own groups, and their difference, are worked
  out with no rounding. A shuffle counts exactly when its difference is at least as extreme as the real
  one, ties included, and the total is the number that count. Every measurement takes part, far out or
  not, and the shuffles and their order are the same for averages and medians.
- **Medians and a bad flight.** With at least three measurements in each group, making the whole study's
  largest measurement larger, or its smallest smaller, doesn't change which shuffles count. The proof
  supposes that the number of decimals stays the same. A bad flight in place of any other measurement
  can still change the count, and the verdict.
- **Far out.** The check finds just the measurements that NOTES.md calls far out. That it's given each real
  group, in order of size, is only tested.
- **Rounding.** A real difference is only rounded to zero if it is zero. Medians and their differences get
  enough decimals to need no rounding, if no measurement has more than four. Other differences get enough
  that rounding moves them by at most a tenth of the step that's worked out for the pile's ticks. That
  the ticks are drawn at that step is only tested.
- **The pile** has one dot for each shuffle, and no two dots of a stack get the same place in it. Where
  those places are drawn, and so that no dot hides another, is only tested.
- **Red and gray dots.** A stack at the dashed line that would have both colors is split, so that none has
  both, none gets fuller, and no dot moves further than the next stack. That supposes that the stacks came
  in the order of their differences, which is only tested.
- **Saving.** The only file that's written is `--out`, and only after a check that it isn't the
  measurements' file. That the check recognizes that file is only tested. It can't if a pipe has changed
  the measurements on the way.

**It isn't proved that a file is read as you meant it.** The proofs take cells and rows as Stet's CSV library
splits them, with any separator that fits the rules. So the limits under "Running it" can put the wrong
numbers under a name with no warning. Check the summary's counts and averages against your sheet.

## What's only tested
- That the options, apart from `--shuffles`, reach the code above, and that the check on `--out` sees
  through links and standard input.
- Which mistake is reported, and its line number, with each separator and way of quoting.
- That a wrong `--first` or `--second` is reported before any mistake in the file, and which names are
  listed when one is missing.
- That random shuffles are evenly spread, and follow the seed.
- The counts against a plain model, and against Fisher's answers for the tea tasting and for
  Darwin's maize.
- The words, the rounded numbers and the verdict.
- The finished SVG, read against its own number lines. Each scene shows its own shuffle's averages or
  medians, which slide from the last ones with their labels. Each shuffle has one circle, of the right color and
  near its difference. The real difference and its mirror are marked at their values.
- That the rings are on the measurements that make each median, whenever the upper card is at rest.
- That the shading holds the center of every dot that counts and of no other, for every tail, and that
  its edge only leaves its line to go around a dot.
- That no circles overlap, in piles of up to 1,000,000, and that rounding can't make smaller ones do so.
- That every written difference agrees with the pile's number line, to a tenth of a step.
- That long titles, names and units show in full, in Chromium with DejaVu Sans and Liberation Sans. A
  wider font could still cut them.
- The timing, and that things really move. The animation has only been played in Chromium, and those
  tests are skipped where Chromium is missing.

## What's checked as it runs
Indexes, overflow, and rules such as that a fraction's bottom is positive are checked wherever they
aren't proved. A check that fails stops the command before it writes a picture.
