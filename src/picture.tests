// These tests read the finished SVG, as a viewer would.
import big { Integer }
import html
import random
import ./fraction { Fraction }
import ./helpers { Sample, tenths, trial_of }
import ./trial { Comparison, Tail }
import ./study
import ./viewer { has_class, number, numbers_in, svg_of, tags_of, variable, view }

test "each shuffle has one dot, which is red if it's extreme" (
  firsts: Sample,
  seconds: Sample,
  tail: Tail,
) {
  found = trial_of(tenths(firsts), tenths(seconds), tail: tail, limit: 20)
  svg = svg_of(found)
  dots = tags_of(svg).filter(tag => has_class(tag, "dot"))
  expect dots.map(dot => has_class(dot, "extreme")) == found.shuffles.map(it => it.is_extreme)
  expect svg.contains(">{found.extreme_count()} of {dots.size} shuffles (")
  expect not svg.contains("NaN")
}

test "a tie and a near miss stand side by side, and only the tie is red" {
  // A bin always starts at the real difference, so they only fall in one at its mirror image.
  found = trial_of("1", "0.999999 -0.999999 -1")
  dots = tags_of(svg_of(found)).filter(tag => has_class(tag, "dot") and number(tag, "cx") < 600.0)
  [tie, miss] = dots.sorted_by(dot => number(dot, "cx")) else panic("two dots are on the left")
  expect 0.0 < number(miss, "cx") - number(tie, "cx") < 24.03
  expect has_class(tie, "extreme") and not has_class(miss, "extreme")
}

test "the shading covers the red dots that are beyond the real difference, and no gray ones" {
  (firsts, seconds) = each(("1 4 6 9", "2 3 5 7"), ("2 3 5 7", "1 4 6 9"))
  tags = tags_of(svg_of(trial_of(firsts, seconds, tail: each(Tail.all))))
  zones = tags.filter(tag => has_class(tag, "zone"))
  for dot in tags.filter(tag => has_class(tag, "dot")) {
    x = number(dot, "cx")
    is_shaded = zones.any(zone => 0.0 < x - number(zone, "x") < number(zone, "width"))
    expect is_shaded == has_class(dot, "extreme")
  }
}

test "the user's words can't become markup" {
  var found = trial_of("1", "2")
  found.study.first_name = "<script>&\u{1}"
  svg = draw(found, Notation.of(found, "<script>"), "</title><script>")
  expect not svg.contains("<script") and not svg.contains("\u{1}")
}

test "a title only shrinks if it's long, and sooner if its letters are wide" {
  found = trial_of("1", "2")
  (title, size) =
    each(("", 32.0), ("W".repeat(30), 32.0), ("n".repeat(50), 32.0), ("W".repeat(60), 17.29))
  tags = tags_of(draw(found, Notation.of(found, ""), title))
  expect tags.first_where(tag => tag.name == "text").map(tag => number(tag, "font-size")) == size
}

test "the real groups are shown with their averages, and only pairs are tied together" {
  is_paired = each(true, false)
  svg = svg_of(trial_of("1.5 4", "2 2.5", is_paired: is_paired))
  for text in [
    "1.5", "4.0", "2.0", "2.5", "average 2.75 s", "average 2.25 s", "difference +0.50 s",
  ] {
    expect svg.contains(">{text}</text>")
  }

  expect tags_of(svg).any(tag => has_class(tag, "tether")) == is_paired
}

type DrawnChip { x: F64, y: F64, start_y: F64 }

fn drawn_scenes(svg: Str) -> List<List<DrawnChip>> {
  tags = tags_of(svg)
  var scenes = List<List<DrawnChip>>()
  for at, tag in tags {
    if has_class(tag, "scene") { scenes.push([]) }
    if not has_class(tag, "chip") { continue }
    (x, y) = (number(tags[at + 1], "x"), number(tags[at + 1], "y"))
    scenes[scenes.size - 1].push(DrawnChip { x, y, start_y: y + (variable(tag, "--dy") else 0.0) })
  }

  scenes
}

test "the chips act out the real shuffles, without jumping or changing their values" {
  found = trial_of("1 4 6 9 9", "2 3 5 7 9", is_paired: each(true, false))
  real = deals.real_deal(found.study.design)
  acted = Timeline.of(found.shuffles.size, 10, 0).frames.map(it => found.shuffles[it.shuffle].deal)
  scenes = drawn_scenes(svg_of(found))
  expect scenes.map(chips => chips.map(it => study.Group.all[Int(it.y > middle)]))
    == [real] + acted + [real]

  for at in 1..scenes.size {
    for which, chip in scenes[at] {
      expect chip.x == scenes[0][which].x
      expect (chip.start_y - scenes[at - 1][which].y).abs() < 0.03
    }
  }
}

test "the count on screen is always the number of dots that have lit up" {
  found = trial_of("1 4 6 9", "2 3 5 8", tail: each(Tail.all))
  svg = svg_of(found)
  lit = tags_of(svg)
    .filter(tag => has_class(tag, "extreme"))
    .filter_map(it => variable(it, "--lit"))
  var now = 0.0, last_count = 0
  for token in html.tokens(svg) {
    if token is :start(tag) and variable(tag, "--at") is some(at) { now = at }
    if token is :text(text) and text.strip_prefix("Counting: ") is some(rest) {
      last_count = rest.cut(' ').0.to_int() else panic("the count comes first")
      expect lit.count(time => time <= now) == last_count
    }
  }

  expect last_count == found.extreme_count()
}

// Draws a study whose pile may be far narrower than its measurements are spread. Its rows change
// little, or are many, or hold one wild value that no median sees.
fn narrow_trial(seed: Int, is_paired: Bool, comparison: Comparison) -> Trial {
  var rng = random.new(seed), firsts = List<Text>(), seconds = List<Text>()
  (spread, change) = (10.pow(rng.below(8)), 1 + 10.pow(rng.below(3)))
  places = [0, 1, 2, 6][rng.below(4)]
  for row in 0..[1, 3, 7, 30][rng.below(4)] {
    size = rng.below(spread) + if row == 2 and rng.below(2) == 0 { 10_000_000 } else { 0 }
    firsts.push(Fraction.of(size, 10.pow(places)).to_fixed(places))
    seconds.push(Fraction.of(size + rng.below(change), 10.pow(places)).to_fixed(places))
  }

  trial_of(firsts.join(" "), seconds.join(" "), is_paired, limit: 3, comparison: comparison)
}

fn decimals_in(text: Str) -> Int {
  (text.cut('.').1 else "").bytes.count(byte => byte.is_digit())
}

test "every written difference agrees with the pile's number line, to a tenth of a step" (
  seed: Int,
  is_paired: Bool,
  comparison: Comparison,
) {
  found = narrow_trial(seed, is_paired, comparison)
  svg = view(found)
  ruler = svg.ruler(svg.all("card")[1])
  scores = [found.real_score] + found.shuffles.map(it => it.score) + [found.real_score]
  var written = [(svg.only("carry").text, found.real_score)] + List<(Text, Integer)>()
  for at, scene in svg.all("scene") {
    [first, second, gap] = scene.all("after") else panic("a scene has three labels")
    written.push((gap.text, scores[at]))
    if comparison == :averages or found.study.places > 4 {
      expect [first, second].all(center => decimals_in(center.text) == decimals_in(gap.text))
    }
  }

  for (text, score) in written {
    exact = found.difference(score)
    place = exact.top.divide_to_float(exact.bottom) else panic("it's small")
    expect (numbers_in(text)[0] - place).abs() < 0.100001 * ruler.step
  }

  expect svg.children[1].text.contains(
    svg.only("carry").text.replace("difference", "difference is")
  )
}
