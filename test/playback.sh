#!/bin/sh
# Plays the built program's SVG in a browser, and checks what's in view as time passes.
set -eu

. "$(dirname "$0")/browser.sh"

printf 'A & <B>,C\n1,2\n4,3\n6,5\n9,8\n' > in.csv
"$PROGRAM" in.csv -o out.svg 2> summary
extremes=$(sed -n 's/^\([0-9]*\) of 70 shuffles.*/\1/p' summary)

check_animation <<END
const red = () => inView(".dot").filter(it => getComputedStyle(it).fill == "rgb(214, 31, 105)").length

let dots = 0
for (let time = 0; time <= 50000; time += 125) {
  seek(time)
  check(inView(".scene").length == 1, "one deal is in view at " + time)
  check(inView(".dot").length >= dots, "no dot has gone at " + time)
  dots = inView(".dot").length
  check(time > 5000 || dots == 0, "the pile is empty at " + time)
  check(time > 16000 || dots <= 3, "it's still slow at " + time)
  check(dots == 70 || red() + inView(".limit").length == 0, "nothing is marked yet at " + time)
}

// In each slow shuffle, things start where the last scene left them, and travel with no jump.
const corner = it => {
  const box = it.getBBox()
  const point = new DOMPoint(box.x + box.width, box.y).matrixTransform(it.getScreenCTM())
  return [point.x, point.y]
}
const distance = (a, b) => Math.hypot(a[0] - b[0], a[1] - b[1])
const labels = () => inView(".before, .after").filter(it => getComputedStyle(it).opacity == 1)
  .map(it => it.textContent).join()
for (const selector of [".average", ".after rect", ".stretch", ".chip rect"]) {
  let furthest = 0
  for (const start of [4500, 8500, 12500]) {
    const path = []
    for (let time = start - 25; time < start + 4000; time += 50) {
      seek(time)
      path.push(inView(selector).map(corner))
    }

    path[0].forEach((from, which) => {
      const trip = distance(from, path.at(-1)[which])
      const steps = path.slice(1).map((places, at) => distance(places[which], path[at][which]))
      check(Math.max(...steps) <= trip / 5 + 0.1, selector + " doesn't jump after " + start)
      furthest = Math.max(furthest, trip)
    })
  }

  check(furthest > 10, selector + " moves")
}

const labelsAt = time => { seek(time); return labels() }
check(labelsAt(4400) == labelsAt(5500), "the labels keep their numbers until they slide")
check(labelsAt(7000) == inView(".after").map(it => it.textContent).join(), "the labels then change")

// The first dot is followed from the upper card, and the last only drops.
const circles = [...document.querySelectorAll(".dot")]
for (const dot of [circles[0], circles.at(-1)]) {
  const start = parseFloat(dot.style.getPropertyValue("--at"))
  const [early, late] = [start + 50, 50000].map(time => { seek(time); return corner(dot)[1] })
  check(early < late - 5, "a dot falls after " + start)
}

seek(50000)
const isFinal = () => inView(".dot").length == 70 && red() == $extremes && inView(".limit").length == 2
  && inView(".dot").every(it => parseFloat(getComputedStyle(it).strokeWidth) == 0)
  && inView(".scene").length == 1 && inView(".brief").length == 0
check(isFinal(), "it ends on the whole result")
animations.forEach(each => each.cancel())
check(isFinal(), "the result is there without animation")
END
