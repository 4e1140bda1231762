#!/bin/sh
# Plays a picture of medians in a browser, and checks when its rings are in view.
set -eu

if ! command -v chromium > /dev/null; then
  echo "chromium isn't installed" > "$SKIP_FILE"
  exit 0
fi

printf 'A,B\n1,2\n4,3\n4,4\n9,8\n,7\n' > in.csv
"$PROGRAM" in.csv --compare medians -o out.svg 2> summary

sed '$d' out.svg > played.svg
cat >> played.svg <<'END'
<script><![CDATA[
const animations = document.getAnimations()
const inView = selector =>
  [...document.querySelectorAll(selector)].filter(it => getComputedStyle(it).visibility == "visible")
const problems = []
const check = (holds, rule) => holds || problems.push(rule)

const moments = { resting: 0, moving: 0 }
for (let time = 3; time <= 45000; time += 110) {
  animations.forEach(each => { each.pause(); each.currentTime = time })
  const isMoving = inView(".hop").some(it => getComputedStyle(it).transform != "none")
  moments[isMoving ? "moving" : "resting"] += 1
  check(inView(".ring").length == (isMoving ? 0 : 3), "the rings are right at " + time)
}

check(moments.resting > 0 && moments.moving > 0, "it both rests and moves")
animations.forEach(each => each.cancel())
check(inView(".ring").length == 3, "the rings are there without animation")
document.documentElement.replaceChildren("problems: [" + problems.join("; ") + "]")
]]></script></svg>
END

timeout 50 chromium --headless --no-sandbox --user-data-dir="$PWD/profile" --dump-dom played.svg \
  > report 2> browser.log
grep -qF 'problems: []' report || { head -c 2000 report browser.log; exit 1; }
