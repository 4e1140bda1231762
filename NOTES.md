# Notes

## Open questions about the spec
None.

## Rules that must always hold
1. Every shuffle uses each of our measurements once, even a far-out one, and leaves both groups the size
   they were.
2. Partners come from the same row, and a paired measurement only ever swaps with its partner.
3. We get the shuffles that we asked for, or every arrangement exactly once, or a refusal. No run is
   quietly cut short, and none makes more than 1,000,000 shuffles.
4. A shuffle counts if its difference is at least as extreme as ours. The averages or medians that are
   shown or counted are the true ones of that shuffle's own groups, and are compared exactly. A tie counts,
   a near miss doesn't, and neither rounding nor the column that its dot lands in has any say.
5. The pile has one dot for each shuffle, and no dot hides another.
6. No measurement of ours is dropped or misread, except as README.md's limits warn. If the file is unclear,
   we're told where. Picking two columns gives the same summary and picture as a file with just those two,
   in that order, or else a refusal, which a row that's too long or a ditto mark always gets.
7. In the finished picture, a dot's center is in the shading exactly when its shuffle counts.
8. With medians, and at least three measurements in each group, making the study's largest
   measurement larger or its smallest smaller never changes which shuffles count.
9. Every written difference agrees with its place on the pile's number line, to a tenth of a step.

## Other rules
These add to what SPEC.md and README.md say.

### Reading a file
- Commas, semicolons, tabs or bars separate cells. Blank rows are skipped, and so are blank cells,
  except that half a pair is refused.
- A group's name can't be just a number, since a file with no names would then lose a row.
- A measurement is a plain decimal of any length, with no unit or exponent. Its decimal mark is a point.
- In a file that's separated by semicolons, the decimal mark may also be a comma. There, a number
  with exactly three decimals is refused if its mark could be for thousands: if the file has both marks,
  or if it has a bare whole number and all the others are whole or from 1.000 to 999.999 with three
  decimals.
- A wrong `--first` or `--second` is reported first (one alone, an empty name, or the same name twice),
  then a mistake in the file, then too many shuffles, and then a bad `--out`.

### Picked columns
- A picked name has to be that of exactly one column, in the first row that isn't wholly blank. Spaces are
  tidied in both before they're compared, so a name of only spaces is empty.
- The rules for blanks and numbers look only at the picked columns, but the whole file has to be
  well-formed CSV.
- Empty cells and blank headings count toward a row's length, but a wholly blank row is never too long.
  The cells that a short row lacks are blank.
- A quoted cell is taken for two ditto marks if its text, spaces aside, begins with the separator or a line
  break. In a picked column it has to end with one too. That holds in every row, even the first or an
  otherwise blank one, and is reported before the row's length. A ditto mark that has no partner is
  refused as a misplaced quote.
- The search for a semicolon in every row includes headings and notes, and passes over rows that are
  blank or have only commas.

### Shuffling and counting
- Random shuffles may repeat, and the real arrangement isn't added to their pile or their count. But their
  verdict is judged with one extreme shuffle added, so that a handful can't look like strong evidence.
- A share is only written as 0% or 100% if it's exactly that.
- A large run takes at most about twice as long with medians as with averages.

### Decimals
- **Medians in full.** If no measurement has over four decimals, medians and their differences have as many
  as the most precise measurement, and one more if they end in a half. Otherwise they're rounded as
  averages are.
- **The measurements' own.** Averages and their differences all have the same decimals, which start as the
  measurements' own, up to four.
- **The spread.** They gain more until the measurements' spread is 200 of the last place, though for that
  never over two more than the measurements have.
- **The ticks' step.** They gain more until the step between the pile's ticks is at least five of the last
  place, even if the new digits are zeros.
- **Never zero.** They gain more until the real difference isn't written as zero, unless it is zero.

### Far-out measurements
- The quartiles are the medians of a real group's lower and upper halves, and an odd group's middle
  measurement is in neither. A measurement is far out if it's beyond a quartile by more than three times
  the distance between them. A group has none if it has fewer than six measurements, or equal quartiles.
- A group's far-out measurements are listed straight after its line of the summary, from low to high,
  with repeats, and with as many decimals as the most precise measurement in either group. After five,
  the rest are only counted.

### The picture
- Measurements show their values when there's room, and are otherwise plain dots. They keep the color
  of their real group.
- Once shuffles come faster than four a second, the upper card only acts out some of them, and fewer
  for a large study. It always shows the first three and the last.
- Wherever the upper card comes to rest, the measurements that make each median are ringed: one in an
  odd group and two in an even one, even among repeats. No ring shows while measurements change lanes.
  Where dots overlap, a ringed one is drawn on top, and if the middle two are equal, the first and the
  last of those repeats are ringed, so that the rings stay apart.
- Equal differences may stand in a block that's centered on their value, up to 150 pixels wide.
- The real difference's line and its dashed mirror are at their exact values. The shading starts at
  them, unless a dot's center would be on its edge or on the wrong side. Then the edge moves just far
  enough to go around those dots, such as a block of ties.
- Red and gray dots never share a column. Where they would, at the dashed line, the red ones move one
  bin outward (at most 24 pixels), with any that are in their way. No dot shrinks to make room.
- A long title, name or unit shrinks until it would fit in DejaVu Sans Bold, and is never cut or wrapped.
  Letters outside English are allowed more room than most of them need, so they shrink sooner.
