#!/bin/sh
# Runs the built program, $PROGRAM, in an empty folder.
set -eu

printf 'Long,Short\n2.5,2.0\n2.7,2.3\n2.2,2.1\n' > in.csv
"$PROGRAM" in.csv -o out.svg 2> summary
grep -q 'Long: 3' summary
[ "$(grep -c "class='dot" out.svg)" = 20 ]

code=0
"$PROGRAM" missing.csv 2> error || code=$?
[ "$code" = 2 ]
grep -q 'no such file or folder' error
