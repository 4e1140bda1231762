// These tests read the lower card of the finished SVG.
import ./helpers { Sample, drawn_trial, tenths, trial_of }
import ./study { Group }
import ./trial { Tail }
import ./viewer { is_near, reads_as, view }

// Works out a deal's difference of averages afresh, in floats.
fn plain_difference(values: [Int], deal: [Group]) -> F64 {
  var difference = 0.0
  for at, group in deal {
    share = F64(values[at]) / 10.0 / F64(deal.count(other => other == group))
    difference += if group == :first { share } else { -share }
  }

  difference
}

fn expect_every_circle_in_view(trial: Trial) {
  svg = view(trial)
  (card, floor_y) = (svg.lower_card(), svg.only("floor").path()[1])
  label_box = svg.only("accent")
  circles = svg.all("dot")
    .map(dot => (dot.number("cx"), dot.number("cy"), dot.number("r")))
    .sorted_by(circle => circle.0)
  expect circles.size == trial.shuffles.size
  for at, (x, y, radius) in circles {
    expect radius > 1.0 and radius == circles[0].2
    expect radius < x - card.number("x") < card.number("width") - radius
    expect label_box.number("y") + label_box.number("height") < y - radius and y + radius < floor_y
    for (other_x, other_y, _) in circles[at + 1..] {
      if other_x - x >= 2.0 * radius { break }
      expect (other_x - x).hypot(other_y - y) >= 2.0 * radius
    }
  }
}

test "no circle hides another or leaves the card" (firsts: Sample, seconds: Sample, tail: Tail) {
  expect_every_circle_in_view(trial_of(tenths(firsts), tenths(seconds), tail: tail, limit: 30))
}

test "no circle hides another in a crowded pile" {
  (firsts, seconds) = each(
    ("1 ".repeat(7), "1 ".repeat(7)),
    ("1 0 0 1 1 0 1 1 1", "0 0 0 1 0 1 0 0 0"),
    ("250 2.51 2.62 2.33 2.74 2.15 2.96", "2.17 2.28 2.09 2.40 2.31 2.22 2.03"),
    ("2.51 2.62 2.33 2.74 2.15 2.96 2.48", "2.17 2.28 2.09 2.40 2.31 2.62 2.03"),
  )
  expect_every_circle_in_view(trial_of(firsts, seconds))
}

test "rounding never makes neighbors overlap, however small they are" (size: u8, offset: u8) {
  found = trial_of("1 2 3", "4 5 6")
  diameter = 0.011 + F64(size) * 0.0013
  centers = List.filled_by(found.shuffles.size, at => {
    along = F64(offset) * 0.0007 + F64(at) * diameter
    Point { x: 600.0 + along, y: floor - along }
  })

  pile = Pile { ..Pile.of(found), diameter, dots: centers }
  sources = Sources { gaps: Map(), real_label: centers[0] }
  drawn = dots(found, pile, Timeline.of(centers.size, 6, found.extreme_count()), sources)
  circles = viewer.parse("<g>{Html.join(drawn).xml()}</g>").all("dot")
  for at in 1..centers.size {
    for along in ["cx", "cy"] {
      gap = (circles[at].number(along) - circles[at - 1].number(along)).abs()
      expect 0.0 < 2.0 * circles[at].number("r") < gap + 0.000001
    }
  }
}

test "equal differences stand in a block that's centered on their value" {
  (firsts, seconds) = ([1, 0, 0, 1, 1, 1], [0, 0, 0, 1, 0])
  found = trial_of(tenths(firsts), tenths(seconds), tail: each(Tail.all))
  svg = view(found)
  (ruler, dots) = (svg.lower_ruler(), svg.all("dot"))
  var blocks = Map<Text, List<F64>>()
  for at, shuffle in found.shuffles {
    offset = dots[at].number("cx") - ruler.x(plain_difference(firsts[..] + seconds, shuffle.deal))
    blocks.get_or_insert("{shuffle.score}", []).push(offset)
  }

  expect blocks.size == 6
  for _, offsets in blocks {
    sorted = offsets.sorted_by(offset => offset)
    expect sorted[0].abs() <= 75.0
    if offsets.size >= 30 { expect is_near(sorted[0], -sorted[sorted.size - 1]) }
  }
}

test "a column of unequal differences stands at their middle" {
  // Swapping these pairs makes 1,024 evenly spaced differences.
  (firsts, seconds) = (List.filled_by(10, at => 2.pow(at)), List.filled(10, 0))
  found = trial_of(tenths(firsts), tenths(seconds), is_paired: true, tail: each(Tail.all))
  svg = view(found)
  ruler = svg.lower_ruler()
  var columns = Map<Text, List<F64>>()
  for at, dot in svg.all("dot") {
    offset = dot.number("cx") - ruler.x(plain_difference(firsts + seconds, found.shuffles[at].deal))
    if found.tail == :both and found.shuffles[at].score == found.real_score.neg() {
      // This tie has moved one dot outward, from a gray column that was within half a dot of it.
      expect -3.3 * dot.number("r") < offset < -1.0 * dot.number("r")
      continue
    }

    columns.get_or_insert("{dot.number("cx")}", []).push(offset)
  }

  // Only the columns at the two ends can be partly filled.
  expect 20 < columns.size < 200
  expect columns.count((_, offsets) => not is_near(offsets.sum() / F64(offsets.size), 0.0)) <= 2
}

test "the real difference is marked at its own value, on its own side of zero" (
  firsts: Sample,
  seconds: Sample,
  tail: Tail,
) {
  expect_real_mark(firsts, seconds, tail)
}

test "a negative difference is marked left of zero" {
  expect_real_mark([1, 2], [3, 4], each(Tail.all))
}

fn expect_real_mark(firsts: [Int], seconds: [Int], tail: Tail) {
  svg = view(trial_of(tenths(firsts), tenths(seconds), tail: tail, limit: 4))
  real_deal = List.filled(firsts.size, Group.first) + List.filled(seconds.size, Group.second)
  real = plain_difference(firsts + seconds, real_deal)
  ruler = svg.lower_ruler()

  solid = svg.all("limit").filter(line => not line.has_class("mirror"))
  expect solid.size == 1 and is_near(solid[0].path()[0], ruler.x(real))
  expect svg.all("mirror").size == Int(tail == :both)
  expect svg.all("mirror").all(line => is_near(line.path()[0], ruler.x(-real)))
  expect reads_as(svg.only("carry").text, real)
  expect is_near(svg.only("accent").center().0, ruler.x(real))

  (low, high) = (svg.only("floor").path()[0], svg.only("floor").path()[2])
  shaded: List<F64> = match tail {
    :both => [low, ruler.x(-real.abs()), ruler.x(real.abs()), high]
    :higher => [ruler.x(real), high]
    :lower => [low, ruler.x(real)]
  }

  edges = svg.all("zone").flat_map(it => [it.number("x"), it.number("x") + it.number("width")])
  expect edges.size == shaded.size
  expect edges.map(edge => px(edge)).is_sorted()
  for at, edge in edges {
    // An edge only leaves its line to go around a dot, and goes no further than it has to.
    expect is_near(edge, shaded[at]) or svg.all("dot").any(dot => {
      x = dot.number("cx")
      min(edge, shaded[at]) - 0.03 < x < max(edge, shaded[at]) + 0.03
        and (edge - x).abs() < 1.1 * dot.number("r")
    })
  }
}

// Returns how many dots have their center in the shading, and how many dots there are. Those in it
// have to be the shuffles that count, and no center may be left in doubt on an edge.
fn shaded_share(trial: Trial) -> (Int, Int) {
  svg = view(trial)
  zones = svg.all("zone").map(zone => (zone.number("x"), zone.number("x") + zone.number("width")))
  var shaded = List<Bool>()
  for dot in svg.all("dot") {
    x = dot.number("cx")
    is_shaded = zones.any(((from, to)) => from <= x <= to)
    expect is_shaded == trial.shuffles[shaded.size].is_extreme
    expect is_shaded == dot.has_class("extreme")
    expect zones.all(((from, to)) => min((x - from).abs(), (x - to).abs()) > 0.005)
    shaded.push(is_shaded)
  }

  (shaded.count(is_shaded => is_shaded), shaded.size)
}

test "in any study, the dots in the shading are the shuffles that count" (seed: Int) {
  for tail in Tail.all {
    found = drawn_trial(seed, tail)
    expect shaded_share(found) == (found.extreme_count(), found.shuffles.size)
  }
}

test "with medians too, the dots in the shading are the shuffles that count" (
  seed: Int,
  tail: Tail,
) {
  found = drawn_trial(seed, tail, :medians)
  expect shaded_share(found) == (found.extreme_count(), found.shuffles.size)
}

test "the shading holds just the red dots, on whichever side the real difference is" {
  (firsts, seconds) = each(("1 4 6 9", "2 3 5 7"), ("2 3 5 7", "1 4 6 9"))
  found = trial_of(firsts, seconds, tail: each(Tail.all))
  expect shaded_share(found) == (found.extreme_count(), 70)
}

test "a bad flight's pile of medians is shaded as it's counted, over an axis that says so" {
  found = trial_of(
    "2.70 2.58 2.64 2.81 2.49 2.97",
    "2.21 1.86 2.12 2.36 5.90 2.13 2.30",
    comparison: :medians,
  )
  expect shaded_share(found) == (69, 1716)
  expect_every_circle_in_view(found)

  svg = view(found)
  expect svg.children.any(it => it.text == "median of A − median of B (s)")
  expect svg.only("carry").text == "real difference +0.46 s"
  expect is_near(svg.only("accent").center().0, svg.lower_ruler().x(0.46))
}

test "the shading holds just the red dots when a decimal point was forgotten" {
  found = trial_of("270 2.28 2.64 2.35 2.45 2.97", "2.76 1.86 2.12 2.56 1.90 2.13")
  expect shaded_share(found) == (70, 924)
}

test "the shading leaves out a gray block that lies across the dashed line" {
  expect shaded_share(trial_of("2.4 2.8 2.3 2.5", "2.2 2.4 2.2 2.4 2.4 2.7 2.5")) == (141, 330)
}

test "the shading holds the whole of a block of ties" {
  expect shaded_share(trial_of("1 1 1 1 0 1", "1 0 0 0 1 0")) == (224, 924)
}

test "the shading holds the ties of pairs, in one tail" {
  (firsts, seconds) = ("2.3 2.1 2.4 2.2 2.6 2.0 2.5 2.3 2.2", "2.4 2.3 2.3 2.4 2.6 2.1 2.4 2.5 2.3")
  expect shaded_share(trial_of(firsts, seconds, is_paired: true, tail: :lower)) == (38, 512)
}

test "the gray dots keep their size, outside the shading, when the two lines nearly touch" {
  found = trial_of("270 2.28 2.64 2.35 2.45 2.47", "270 2.31 2.12 2.56 2.20 2.13")
  expect shaded_share(found) == (484, 924)
  expect view(found).all("dot").all(dot => dot.number("r") >= 1.5)
}

test "a slow shuffle's dot flies from the gap between its averages to their difference" {
  // With groups of one size, the middle of the gap is the same in every shuffle.
  (firsts, seconds) = ([1, 14, 26, 49], [2, 33, 5, 17])
  (size, is_paired) = each((4, true), (4, false), (2, false))
  found = trial_of(tenths(firsts), tenths(seconds[..size]), is_paired: is_paired)
  svg = view(found)
  for at, dot in svg.all("dot").first_items(3) {
    scene = svg.all("scene")[at + 1]
    (first, second) = (scene.only("average first").path(), scene.only("average second").path())
    expect is_near(dot.number("cx") + dot.variable("--dx"), (first[0] + second[0]) / 2.0)
    expect is_near(dot.number("cy") + dot.variable("--dy"), first[1])

    landing =
      svg.lower_ruler().x(plain_difference(firsts[..] + seconds[..size], found.shuffles[at].deal))
    expect (dot.number("cx") - landing).abs() < 2.2 * dot.number("r")

    // The averages have stopped sliding at 60% of the scene, and the dot lands before the next.
    (start, span) = (scene.variable("--start"), scene.variable("--span"))
    expect dot.variable("--at") >= start + 0.6 * span
    expect dot.variable("--at") + dot.variable("--for") <= start + span
  }
}

test "a slow shuffle's dot waits for its averages, even if the scene stays in view for longer" {
  svg = view(trial_of("1 4 6 9", "2 3 5 8", limit: each(1, 3, 6)))
  for at, dot in svg.all("dot") {
    scene = svg.all("scene")[at + 1]
    expect dot.variable("--at") >= scene.variable("--start") + 0.6 * scene.variable("--span")
  }
}

test "every dot comes from above, and sets off after the one before" {
  dots = view(trial_of("1 4 6 9", "2 3 5 8")).all("dot")
  expect dots.all(dot => dot.variable("--dy") < 0.0)
  expect dots.map(dot => dot.variable("--at")).is_sorted()
}

test "in a class's pile, the red dots start just at the real difference's line" {
  (high, low) =
    ("2.51 2.62 2.33 2.74 2.15 2.96 2.48 2.57", "2.17 2.28 2.09 2.40 2.31 2.62 2.03 2.45")
  (side, tail) = each((1.0, Tail.both), (-1.0, Tail.both), (1.0, Tail.higher), (-1.0, Tail.lower))
  svg = view(
    if side > 0.0 { trial_of(high, low, tail: tail) } else { trial_of(low, high, tail: tail) }
  )
  (zero, line) = (svg.lower_ruler().zero, svg.only("accent").center().0)
  for dot in svg.all("dot").filter(it => side * (it.number("cx") - zero) > 0.0) {
    expect dot.has_class("extreme") == (side * (dot.number("cx") - line) > -0.03)
  }
}

test "the real difference's label comes from the upper card, to an axis that says what it shows" {
  svg = view(trial_of("1 4 6", "2 3"))
  home = svg.all("scene").last()?.all("after") else panic("there's a scene")
  ((x, y), (home_x, home_y)) = (svg.only("accent").center(), home[2].only("ink").center())
  expect is_near(x + svg.only("carry").variable("--dx"), home_x)
  expect is_near(y + svg.only("carry").variable("--dy"), home_y)
  expect svg.children.any(it => it.text == "average of A − average of B (s)")
}

test "the counter names the shuffle that's being acted out" {
  found = trial_of("1 4 6 9", "2 3 5 8")
  svg = view(found)
  (briefs, lane) = (svg.all("brief"), svg.only("lane first"))
  counters = briefs.filter(brief => brief.text.starts_with("Shuffle "))
  expect counters.size == svg.all("scene").size - 2
  expect counters[0].text == "Shuffle 1 of 70" and counters.last()?.text == "Shuffle 70 of 70"
  for counter in counters {
    [shown] = briefs.filter(it => it.all("scene").size == 1 and it.tag == counter.tag)
      else panic("a scene is in view for just as long")
    shuffle = viewer.numbers_in(counter.text)[0].to_int() else panic("it's a whole number")
    expect shown.all("chip").map(chip => lane.spans_y(chip.children[0].center().1))
      == found.shuffles[shuffle - 1].deal.map(group => group == :first)
  }
}

test "the dots land, then the real difference is marked, and then the dots are counted" {
  svg = view(trial_of("1 4 6 9", "2 3 5 8", limit: each(1, 4, 70)))
  [mark] = svg.all("later").filter(it => it.all("carry").size == 1) else panic("it's marked once")
  [verdict] = svg.all("later").filter(it => it.text.contains("at least as extreme"))
    else panic("it concludes once")
  motion = mark.children[0]
  expect mark.variable("--at") == motion.variable("--start")
  for dot in svg.all("dot") {
    expect dot.variable("--at") + dot.variable("--for") < mark.variable("--at")
  }

  marked = motion.variable("--start") + motion.variable("--span")
  expect marked <= verdict.variable("--at")
  for dot in svg.all("extreme") {
    expect marked <= dot.variable("--lit") < verdict.variable("--at")
  }
}
