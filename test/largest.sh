#!/bin/sh
# Runs the built program on far more than a class would give it.
set -eu

. "$(dirname "$0")/checks.sh"

# Every arrangement of 17 pairs. With equal differences, only swapping none or all is as extreme.
awk 'BEGIN { print "A,B"; for (i = 0; i < 17; i++) print i ".5," i }' > pairs.csv
"$PROGRAM" pairs.csv --paired -n 131072 -o out.svg 2> summary
grep -q '^2 of 131,072 shuffles' summary
[ "$(count dot)" = 131072 ]
[ "$(count 'dot extreme')" = 2 ]
no_circles_overlap
just_red_dots_are_shaded

# Ten thousand measurements.
awk 'BEGIN { print "A,B"; for (i = 0; i < 5000; i++) print (i * 37 % 300) / 100 "," (i * 91 % 300) / 100 }' > many.csv
"$PROGRAM" many.csv -o out.svg 2> summary
[ "$(count dot)" = 2000 ]
no_circles_overlap
just_red_dots_are_shaded
tr -d , < summary | grep -q "^$(count 'dot extreme') of 2000 shuffles"

# The most lopsided groups whose arrangements are all tried without being asked.
awk 'BEGIN { print "A,B"; print "1991,1"; for (i = 2; i <= 2000; i++) if (i != 1991) print "," i }' > one.csv
"$PROGRAM" one.csv --tail higher -o out.svg 2> summary
grep -q '^10 of 2,000 shuffles' summary
no_circles_overlap
just_red_dots_are_shaded

# An outlier crowds nearly all the dots into one bin, where they're about a tenth of a pixel wide.
awk 'BEGIN { print "A,B\n2.5,250\n2.3,\n2.3,"; for (i = 0; i < 400; i++) print "," 2 + i % 37 / 100 }' > crowd.csv
"$PROGRAM" crowd.csv -n 395000 -o out.svg 2> summary
[ "$(count dot)" = 395000 ]
no_circles_overlap
just_red_dots_are_shaded

# Medians of ten thousand measurements.
"$PROGRAM" many.csv --compare medians -o out.svg 2> summary
[ "$(count dot)" = 2000 ]
no_circles_overlap
just_red_dots_are_shaded

# Pairs that all differ alike have many differences of medians, which tie in great numbers.
awk 'BEGIN { print "A,B"; for (i = 0; i < 17; i++) printf "%.4f,%.4f\n", 8 + sin(i), 3 + sin(i) }' > alike.csv
"$PROGRAM" alike.csv --paired --compare medians -n 131072 -o out.svg 2> summary
grep -q '^2 of 131,072 shuffles' summary
[ "$(count dot)" = 131072 ]
no_circles_overlap
just_red_dots_are_shaded

# The same ten thousand measurements, in the other order, at the ends of a sheet of 200 columns.
awk -F , '{ printf "%s", $2; for (i = 0; i < 198; i++) printf ",%s", i % 2 ? i : "a note"; print "," $1 }' many.csv > wide.csv
"$PROGRAM" many.csv --paired -n 200 -o two.svg 2> two-summary
"$PROGRAM" wide.csv --first A --second B --paired -n 200 -o out.svg 2> summary
cmp out.svg two.svg
cmp summary two-summary
