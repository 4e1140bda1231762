#!/bin/sh
# Plays a picture of medians in a browser, and checks when its rings are in view.
set -eu

. "$(dirname "$0")/browser.sh"

printf 'A,B\n1,2\n4,3\n4,4\n9,8\n,7\n' > in.csv
"$PROGRAM" in.csv --compare medians -o out.svg 2> summary

check_animation <<'END'
const moments = { resting: 0, moving: 0 }
for (let time = 3; time <= 45000; time += 110) {
  seek(time)
  const isMoving = inView(".hop").some(it => getComputedStyle(it).transform != "none")
  moments[isMoving ? "moving" : "resting"] += 1
  check(inView(".ring").length == (isMoving ? 0 : 3), "the rings are right at " + time)
}

check(moments.resting > 0 && moments.moving > 0, "it both rests and moves")
animations.forEach(each => each.cancel())
check(inView(".ring").length == 3, "the rings are there without animation")
END
