#!/bin/sh
# Makes the most shuffles that a run may, and asks for one more.
set -eu

. "$(dirname "$0")/checks.sh"

# Two outliers bring the two lines together.
awk 'BEGIN { print "A,B\n270,270"; for (i = 1; i < 15; i++) print 2 + i * 37 % 90 / 100 "," 2 + i * 23 % 70 / 100 }' > most.csv
"$PROGRAM" most.csv -n 1000000 -o out.svg 2> summary
[ "$(count dot)" = 1000000 ]
no_circles_overlap
just_red_dots_are_shaded

code=0
"$PROGRAM" most.csv -n 1000001 -o more.svg 2> error || code=$?
[ "$code" = 2 ]
[ ! -e more.svg ]
grep -q '1,000,000' error
