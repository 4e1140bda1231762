// These tests read the upper card of the finished SVG.
import ./helpers { Sample, central, tenths, trial_of }
import ./timeline { Timeline }
import ./trial { Comparison }
import ./viewer { Element, is_near, numbers_in, reads_as, view }

// Returns the picture, and the measurements in the order of their chips.
fn view_of(
  firsts: [Int],
  seconds: [Int],
  is_paired: Bool,
  comparison: Comparison = :averages,
) -> (Element, List<F64>) {
  most = if is_paired { min(firsts.size, seconds.size) } else { 5 }
  (left, right) = (firsts.first_items(most), seconds.first_items(most))
  found =
    trial_of(tenths(left), tenths(right), is_paired: is_paired, limit: 4, comparison: comparison)
  (view(found), (left + right).map(value => F64(value) / 10.0))
}

fn chip_centers(scene: Element) -> List<(F64, F64)> {
  scene.all("chip").map(chip => chip.children[0].center())
}

// Of the measurements whose chips are in a lane, returns those whose average is its center. That's
// all of them, or for a median the middle one or two.
fn central_in(lane: Element, scene: Element, values: [F64], comparison: Comparison) -> List<F64> {
  var in_tenths = List<Int>()
  for at, (_, y) in chip_centers(scene) {
    if lane.spans_y(y) {
      in_tenths.push((10.0 * values[at]).round().to_int() else panic("it's small"))
    }
  }

  central(in_tenths, comparison).map(value => F64(value) / 10.0)
}

// The box and the text that a scene ends with, for an average or, in ink, for the difference.
fn label(scene: Element, class: Str) -> Element {
  scene.all("after").first_where(it => it.all(class).size == 1) else panic("{class} has a label")
}

test "each chip is at its own value, in its real group's color" (
  firsts: Sample,
  seconds: Sample,
  is_paired: Bool,
) {
  (svg, values) = view_of(firsts, seconds, is_paired)
  ruler = svg.upper_ruler()
  first_size = if is_paired { values.size / 2 } else { firsts.size }
  for scene in svg.all("scene") {
    expect scene.all("chip").size == values.size
    for at, chip in scene.all("chip") {
      expect is_near(chip.children[0].center().0, ruler.x(values[at]))
      expect chip.text.is_empty() or numbers_in(chip.text) == [values[at]]
      expect chip.has_class(if at < first_size { "first" } else { "second" })
    }
  }
}

test "the chips act out the real shuffles, without jumping or changing their values" {
  found = trial_of("1 4 6 9 9", "2 3 5 7 9", is_paired: each(true, false))
  real = deals.real_deal(found.study.design)
  acted = Timeline.of(found.shuffles.size, 10, 0).frames.map(it => found.shuffles[it.shuffle].deal)
  scenes = view(found).all("scene")
  centers = scenes.map(scene => chip_centers(scene))
  expect centers.map(chips => chips.map(((_, y)) => Group.all[Int(y > middle)]))
    == [real] + acted + [real]

  for at in 1..scenes.size {
    for which, chip in scenes[at].all("chip") {
      (x, y) = centers[at][which]
      expect x == centers[0][which].0
      expect is_near(y + (chip.find_variable("--dy") else 0.0), centers[at - 1][which].1)
    }
  }
}

// An average may be rounded, but a median is written in full.
fn expect_written(text: Str, value: F64, comparison: Comparison) {
  expect reads_as(text, value)
  if comparison == :medians { expect (numbers_in(text)[0] - value).abs() < 1e-9 }
}

fn expect_centers_shown(firsts: [Int], seconds: [Int], is_paired: Bool, comparison: Comparison) {
  (noun, other_noun) = match comparison {
    :averages => ("average", "median")
    :medians => ("median", "average")
  }

  (svg, values) = view_of(firsts, seconds, is_paired, comparison)
  ruler = svg.upper_ruler()
  for scene in svg.all("scene") {
    var centers = List<F64>()
    for group in ["first", "second"] {
      lane = svg.only("lane {group}")
      made_of = central_in(lane, scene, values, comparison)
      center = made_of.sum() / F64(made_of.size)
      line = scene.only("average {group}").path()
      expect is_near(line[0], ruler.x(center)) and lane.spans_y(line[2])
      expect label(scene, group).text.starts_with("{noun} ")
      expect_written(label(scene, group).text, center, comparison)
      centers.push(center)
    }

    expect_written(label(scene, "ink").text, centers[0] - centers[1], comparison)
    bar = numbers_in(scene.only("stretch").tag.get("transform") else "")
    expect is_near(bar[0], ruler.x(centers[1])) and is_near(bar[0] + bar[1], ruler.x(centers[0]))
    expect not scene.text.contains(other_noun)
  }
}

test "each scene shows the averages of its own lanes, and their difference" (
  firsts: Sample,
  seconds: Sample,
  is_paired: Bool,
) {
  expect_centers_shown(firsts, seconds, is_paired, :averages)
}

test "each scene shows the medians of its own lanes, and their difference, with no rounding" (
  firsts: Sample,
  seconds: Sample,
  is_paired: Bool,
) {
  expect_centers_shown(firsts, seconds, is_paired, :medians)
}

// Returns the chips that have a ring around them. Each ring has to go around exactly one.
fn ringed_in(scene: Element) -> List<Size> {
  boxes = scene.all("chip").map(chip => chip.children[0])
  scene.all("ring").map(ring => {
    (x, y) = ring.center()
    [at] = List
        .filled_by(boxes.size, at => Size(at))
        .filter(at => is_near(boxes[at].center().0, x) and is_near(boxes[at].center().1, y))
      else panic("a ring is centered on one chip")
    for side in ["width", "height"] {
      expect 0.0 <= ring.number(side) - ring.number("stroke-width") - boxes[at].number(side) < 1.0
    }

    at
  })
}

fn expect_medians_ringed(svg: Element, values: [F64]) {
  lanes = svg.all("lane")
  for scene in svg.all("scene") {
    (ringed, centers) = (ringed_in(scene), chip_centers(scene))
    expect Set.of(ringed).size == ringed.size
    for lane in lanes {
      expect ringed.filter(at => lane.spans_y(centers[at].1)).map(at => values[at])
        == central_in(lane, scene, values, :medians)
    }
  }
}

test "each scene rings its medians' measurements, without covering them" (
  firsts: Sample,
  seconds: Sample,
  is_paired: Bool,
) {
  (svg, values) = view_of(firsts, seconds, is_paired, :medians)
  expect_medians_ringed(svg, values)
  expect svg.all("ring").all(it => it.tag.get("class") == "ring" and it.tag.get("fill") == "none")
}

test "among repeats, the rings are on the middle of the stack" {
  (svg, _) = view_of([3, 3, 3, 3], [3, 3, 3, 3, 3], false, :medians)
  expect ringed_in(svg.all("scene")[0]) == [1, 2, 6]
}

test "in a crowd of repeats, the rings keep apart and show their measurements' colors" {
  (firsts, seconds) = (List.filled(50, 1) + List.filled(10, 0), List.filled(41, 1))
  svg = view(trial_of(tenths(firsts), tenths(seconds), limit: 3, comparison: :medians))
  expect_medians_ringed(svg, (firsts + seconds).map(value => F64(value) / 10.0))
  for scene in svg.all("scene") {
    rings = scene.all("ring")
    expect (rings[0].number("y") - rings[1].number("y")).abs() > 2.0 * rings[0].number("height")
    for which, at in ringed_in(scene) {
      expect rings[which].has_class(if at < firsts.size { "first" } else { "second" })
    }
  }
}

test "averages have no rings" {
  expect view_of([1, 2, 3], [4, 5], false).0.all("ring").is_empty()
}

// Where a sliding line or label ends up.
fn final_x(slide: Element) -> F64 {
  if slide.all("average") is [line] { return line.path()[0] }
  slide.only("after").children[0].center().0
}

test "the averages slide from where the last scene left them" {
  (svg, _) = view_of([1, 4, 6, 9], [2, 3, 5, 15], each(true, false))
  scenes = svg.all("scene")
  for at, scene in scenes {
    previous = scenes[max(at - 1, 0)]
    (slides, earlier) = (scene.all("slide"), previous.all("slide"))
    expect slides.size == 5  // Two lines, and three labels.
    for which, slide in slides {
      expect is_near(final_x(slide) + slide.variable("--dx"), final_x(earlier[which]))
    }

    expect scene.all("before").map(it => it.text) == previous.all("after").map(it => it.text)
    (bar, old_bar) = (scene.only("stretch"), previous.only("stretch"))
    expect bar.variable("--old-x") == old_bar.variable("--x")
    expect bar.variable("--old-width") == old_bar.variable("--width")
    expect numbers_in(bar.tag.get("transform") else "")
      == [bar.variable("--x"), bar.variable("--width"), 1.0]

    for group in ["first", "second"] {
      expect is_near(
        label(scene, group).only(group).center().0,
        scene.only("average {group}").path()[0],
      )
    }
  }

  expect scenes[1].all("slide").all(slide => slide.variable("--dx").abs() > 10.0)
}

test "the difference's label stays in the picture when the groups are far apart" {
  (svg, _) = view_of([10, 10, 11, 11], [29, 30, 30, 30], false)
  slide = svg.all("scene")[1].all("slide")[4]
  expect slide.only("before").only("ink").number("x") + slide.variable("--dx") > 0.0
}

// Checks that `box` sets off from the middle of `earlier` as `mover` carries it, and is on the
// card.
fn expect_start_at(earlier: Element, box: Element, mover: Element, card: Element) {
  start = box.center().0 + mover.variable("--dx")
  expect is_near(start, earlier.center().0)
  expect (start - card.center().0).abs() + earlier.number("width") / 2.0
    < card.number("width") / 2.0
}

test "every label sets off from where it was last seen, wherever the averages are" (
  firsts: Sample,
  seconds: Sample,
  unit_size: u8,
) {
  svg = view(trial_of(tenths(firsts), tenths(seconds), limit: 4), "s".repeat(unit_size % 20))
  (card, scenes) = (svg.upper_card(), svg.all("scene"))
  for at, scene in scenes {
    for class in ["first", "second", "ink"] {
      [slide] =
        scene.all("slide").filter(it => it.all(class).size == 2) else panic("a label slides")
      earlier = label(scenes[max(at - 1, 0)], class).only(class)
      for box in slide.all(class) { expect_start_at(earlier, box, slide, card) }
    }
  }

  home = label(scenes[scenes.size - 1], "ink").only("ink")
  expect_start_at(home, svg.only("accent"), svg.only("carry"), card)
}

test "a tether joins two partners, before a swap and after it" (firsts: Sample, seconds: Sample) {
  (svg, values) = view_of(firsts, seconds, true)
  pairs = values.size / 2
  scenes = svg.all("scene")
  for at, scene in scenes {
    (chips, earlier) = (chip_centers(scene), chip_centers(scenes[max(at - 1, 0)]))
    expect scene.all("tether").size == pairs
    for pair, tether in scene.all("tether") {
      for end, chip in [pair, pairs + pair] {
        (x, y) = (tether.path()[2 * end], tether.path()[2 * end + 1])
        expect is_near(x, chips[chip].0) and is_near(y, chips[chip].1)
        expect is_near(tether.variable("--dy") + tether.variable("--scale") * y, earlier[chip].1)
      }
    }
  }
}

test "each lane has its group's name and size" {
  (svg, _) = view_of([1, 2, 3], [4], false)
  for (group, name) in [("first", "A (3)"), ("second", "B (1)")] {
    heading = svg.only("bold {group}")
    expect heading.text == name and svg.only("lane {group}").spans_y(heading.number("y"))
  }
}

test "chips keep clear of each other and of the lane's edges, however they're dealt" {
  // The first is most crowded in its real groups, and the second once it's shuffled.
  (firsts, seconds) = each(("1 ".repeat(6), "9 ".repeat(6)), ("1 9 ".repeat(4), "1 9 ".repeat(4)))
  svg = view(trial_of(firsts, seconds, limit: each(2, 30)))
  lanes = svg.all("lane")
  for scene in svg.all("scene") {
    boxes = scene.all("chip").map(chip => chip.children[0])
    for at, box in boxes {
      (top, height) = (box.number("y"), box.number("height"))
      expect lanes.any(lane => lane.spans_y(top) and lane.spans_y(top + height))
      expect boxes[..at].all(
        other => other.number("x") != box.number("x") or (other.number("y") - top).abs() >= height
      )
    }
  }
}
