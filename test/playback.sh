#!/bin/sh
# Plays the built program's SVG in a browser, and checks what's in view as time passes.
set -eu

if ! command -v chromium > /dev/null; then
  echo "chromium isn't installed" > "$SKIP_FILE"
  exit 0
fi

printf 'A & <B>,C\n1,2\n4,3\n6,5\n9,8\n' > in.csv
"$PROGRAM" in.csv -o out.svg 2> summary
extremes=$(sed -n 's/^\([0-9]*\) of 70 shuffles.*/\1/p' summary)

sed '$d' out.svg > played.svg
cat >> played.svg <<END
<script><![CDATA[
const animations = document.getAnimations()
const seek = time => animations.forEach(each => { each.pause(); each.currentTime = time })
const inView = selector =>
  [...document.querySelectorAll(selector)].filter(it => getComputedStyle(it).visibility == "visible")
const red = () => inView(".dot").filter(it => getComputedStyle(it).fill == "rgb(214, 31, 105)").length
const problems = []
const check = (holds, rule) => holds || problems.push(rule)

let dots = 0
for (let time = 0; time <= 50000; time += 125) {
  seek(time)
  check(inView(".scene").length == 1, "one deal is in view at " + time)
  check(inView(".dot").length >= dots, "no dot has gone at " + time)
  dots = inView(".dot").length
  check(time > 5000 || dots == 0, "the pile is empty at " + time)
  check(time > 16000 || dots <= 3, "it's still slow at " + time)
  check(dots == 70 || red() + inView(".limit").length == 0, "nothing is marked yet at " + time)
}

const isFinal = () => inView(".dot").length == 70 && red() == $extremes && inView(".limit").length == 2
  && inView(".scene").length == 1 && inView(".brief").length == 0
check(isFinal(), "it ends on the whole result")
animations.forEach(each => each.cancel())
check(isFinal(), "the result is there without animation")
document.documentElement.replaceChildren("problems: [" + problems.join("; ") + "]")
]]></script></svg>
END

timeout 50 chromium --headless --no-sandbox --user-data-dir="$PWD/profile" --dump-dom played.svg \
  > report 2> browser.log
grep -qF 'problems: []' report || { head -c 2000 report browser.log; exit 1; }
