#!/bin/sh
# Runs the built program, $PROGRAM, in an empty folder.
set -eu

printf 'Long,Short\n2.5,2.0\n2.7,2.3\n2.2,2.1\n' > in.csv
"$PROGRAM" in.csv -o out.svg 2> summary
grep -q 'Long: 3' summary
[ "$(grep -c "class='dot" out.svg)" = 20 ]

code=0
"$PROGRAM" missing.csv 2> error || code=$?
[ "$code" = 2 ]
grep -q 'no such file or folder' error

# The measurements are safe under any other name too.
cp in.csv kept.csv
ln -s in.csv soft.csv
ln in.csv hard.csv
for names in 'in.csv -o soft.csv' 'soft.csv -o in.csv' 'in.csv -o hard.csv'; do
  code=0
  "$PROGRAM" $names 2> error || code=$?
  [ "$code" = 2 ]
  grep -q 'would overwrite the measurements' error
  cmp in.csv kept.csv
done

# And when they come from standard input.
code=0
"$PROGRAM" -o in.csv < in.csv 2> error || code=$?
cmp in.csv kept.csv
[ "$code" = 2 ]
