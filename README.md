# Could It Be Luck

Two groups timed their paper helicopters, and one average is higher. Could that be luck? This command
reshuffles the measurements between the groups, and makes an animated SVG of it. Each shuffle drops
one dot on a pile, slowly at first and then faster. At the end the real difference is marked, and the
shuffles that are at least as extreme are counted.

## Running it

    stet build
    tmp/main examples/helicopters.csv --unit s -o tmp/helicopters.svg
    tmp/main examples/paper-clips.csv --paired --tail higher --title "Does a clip matter?" > tmp/clips.svg

Open the SVG in a browser. It plays once, in about 45 seconds, and reloading plays it again. A viewer
that doesn't animate shows the final picture. The result is also written to standard error.

The input is a CSV file, or standard input, with two columns under the groups' names. The groups may
differ in size. The examples are made up.

    Long wings,Short wings
    2.41,2.18
    2.73,2.44
    2.19,

| Option | What it does |
|-|-|
| `--paired` | Each row is a pair, whose measurements only swap with each other. |
| `-n`, `--shuffles N` | The most shuffles to make, 2,000 by default. If there are no more arrangements than that, each is tried once. Otherwise the shuffles are random, and the share is an estimate. Many more dots make the animation jerky. |
| `--tail both\|higher\|lower` | Which differences count. They're the first average minus the second. Choose before you look at the data. |
| `--seed N` | Gives other shuffles. The same seed always gives the same picture. |
| `--unit`, `--title` | Label the picture. |
| `-o`, `--out FILE` | Saves the SVG in place of printing it. |

It exits with 1 for a mistake in the measurements, 2 for a wrong option or a file that can't be read,
and 3 if the picture can't be written.

## What's proved
- Every shuffle puts each measurement in one group, keeps both groups' sizes, and keeps partners in
  opposite groups.
- When it says that it tried every arrangement, it tried each exactly once, and at least one counts
  as extreme.
- Each shuffle's difference is worked out with no rounding, and it counts exactly when that's at
  least as extreme as the real one, ties included.
- The pile lays out one dot for each shuffle. Turning that into circles that never overlap is only
  tested.

## What's only tested
- Reading the file, choosing between every arrangement and random ones, and that random ones are
  evenly spread.
- The counts against a plain model, and against Fisher's answers for the tea tasting and for
  Darwin's maize.
- The words and rounded numbers, where dots and measurements are drawn, and that the SVG has each dot
  once and in the right color.
- The timing. The animation has only been played in Chromium.
