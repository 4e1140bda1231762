# Notes

## Open questions about the spec
None.

## Rules that must always hold
1. Every shuffle uses each of our measurements once, and leaves both groups the size they were.
2. A paired measurement only ever swaps with its partner.
3. When it says that it tried every arrangement, it tried each one exactly once.
4. A shuffle counts if its difference is at least as extreme as ours. A tie counts, a near miss
   doesn't, and neither rounding nor the column that its dot lands in has any say.
5. The pile has one dot for each shuffle, and no dot hides another.
6. No measurement of ours is dropped or misread. If the file is unclear, we're told where.
7. In the finished picture, a dot's center is in the shading exactly when its shuffle counts.
8. We get the shuffles that we asked for, or every arrangement, or a refusal, and never a run that's
   quietly cut short. No run makes more than 1,000,000.
9. Every median that's shown or counted is the true median of that arrangement's own group, and is
   compared exactly.
10. With medians, and at least three measurements in each group, making the study's largest
    measurement larger or its smallest smaller never changes which shuffles count.
11. A far-out measurement is only pointed out. It's shuffled and counted like any other.
12. Picking two columns gives the same summary and picture as a file with just those two, in that order,
    unless the sheet is refused.
13. Partners come from the same row, whether or not their columns were picked.
14. With picked columns, neither a row that's too long nor a ditto mark ever gives us an answer.
15. Every written difference agrees with its place on the pile's number line, to a tenth of a step.

## Other rules
- A file needs exactly two columns, unless `--first` and `--second` pick two, and a first row that names
  them. A group's name can't be just a number, since a file with no names would then lose a row. But
  `10 cm,5 cm` and `1.5 s,2 s` are rows of names.
- A picked name has to be that of exactly one column, in the first row that isn't wholly blank. Spaces are
  tidied in both before they're compared, so a name of only spaces is empty. The rules below for blanks
  and numbers then look only at the picked columns, but the whole file has to be well-formed CSV.
- With picked columns, a row is too long if it has more cells than the first row, even empty ones, unless
  it's wholly blank. A blank heading counts as a cell. The cells that a shorter row lacks are blank.
- With picked columns, a quoted cell is taken for two ditto marks (`"`) if its text, spaces aside, begins
  with the separator or a line break. In a picked column it has to end with one too. That holds in every
  row, even the first or an otherwise blank one, and is reported before the row's length. A ditto mark
  that has no partner is refused as a misplaced quote.
- Commas, semicolons, tabs or bars separate cells. Blank rows are skipped, and so are blank cells,
  except that half a pair is refused.
- With picked columns, commas don't separate the cells if every row that isn't blank has a semicolon
  outside quotes, even if those are all in headings and notes. A row of only commas counts as blank.
- A measurement is a plain decimal of any length, with no unit, exponent or thousands mark. Its
  decimal mark is a point, or also a comma in a file that's separated by semicolons. There, a number
  with exactly three decimals is refused if its mark could be for thousands: if the file has both marks,
  or if it has a bare whole number and all the others are whole or from 1.000 to 999.999 with three
  decimals. Anywhere else, `1.200` is 1.2.
- The real arrangement is one of "every arrangement", but never the first. Random shuffles may repeat,
  and the real one isn't added to their pile or their count.
- The shuffles and their order are the same with medians as with averages, and a large run takes at
  most about twice as long.
- Averages and their differences all have the same decimals. They start with the measurements' own, up to
  four, and gain more until the measurements' spread is 200 of the last place, though for that never over
  two more than the measurements have. They gain more again until the step between the pile's ticks is at
  least five of the last place, even if the new digits are zeros.
- Medians and their differences have as many decimals as the study's most precise measurement, and one
  more if they end in a half. If a measurement is written with over four decimals, they're rounded as
  averages are.
- Wherever the upper card comes to rest, the measurements that make each median are ringed: one in an
  odd group and two in an even one, even among repeats. No ring shows while measurements change lanes.
  Where dots overlap, a ringed one is drawn on top, and if the middle two are equal, the first and the
  last of those repeats are ringed, so that the rings stay apart.
- The quartiles are the medians of a real group's lower and upper halves, and an odd group's middle
  measurement is in neither. A measurement is far out if it's beyond a quartile by more than three times
  the distance between them. A group has none if it has fewer than six measurements, or equal quartiles.
- A group's far-out measurements are listed straight after its line of the summary, from low to high,
  with repeats, and with as many decimals as the most precise measurement in either group. After five,
  the rest are only counted.
- The verdict is "hardly ever" up to 1%, "seldom" up to 5%, "could be luck" up to 20%, and "could
  easily be luck" above that. For random shuffles it's judged with one extreme shuffle added, so
  that a handful can't look like strong evidence.
- A share is only written as 0% or 100% if it's exactly that, and a real difference is only written as
  zero if it is.
- Equal differences may stand in a block that's centered on their value, up to 150 pixels wide.
- The real difference's line and its dashed mirror are at their exact values. The shading starts at
  them, unless a dot's center would be on its edge or on the wrong side. Then the edge moves just far
  enough to go around those dots, such as a block of ties.
- Red and gray dots never share a column. Where they would, at the dashed line, the red ones move one
  bin outward (at most 24 pixels), with any that are in their way. No dot shrinks to make room.
- Once shuffles come faster than four a second, the upper card only acts out some of them, and fewer
  for a large study. It always shows the first three and the last.
- Measurements show their values when there's room, and are otherwise plain dots. They keep the color
  of their real group.
- A long title, name or unit shrinks until it would fit in DejaVu Sans Bold, and is never cut or wrapped.
  Letters outside English are allowed more room than most of them need, so they shrink sooner.
- A wrong `--first` or `--second` is reported first (one alone, an empty name, or the same name twice),
  then a mistake in the file, then too many shuffles, and then a bad `--out`.
- `--out` never overwrites the input file, or any file that holds just what was read, which covers
  standard input. It can't know the source of input that a pipe has changed on the way.
