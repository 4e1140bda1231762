// These tests read the finished SVG, as a viewer would.
import big { Integer }
import random
import ./fraction { Fraction }
import ./helpers { Sample, tenths, trial_of }
import ./trial { Comparison, Tail }
import ./viewer { numbers_in, parse, svg_of, view }

test "each shuffle has one dot, which is red if it's extreme" (
  firsts: Sample,
  seconds: Sample,
  tail: Tail,
) {
  found = trial_of(tenths(firsts), tenths(seconds), tail: tail, limit: 20)
  markup = svg_of(found)
  svg = parse(markup)
  dots = svg.all("dot")
  expect dots.map(dot => dot.has_class("extreme")) == found.shuffles.map(it => it.is_extreme)
  tally = "{found.extreme_count()} of {dots.size} shuffles ("
  expect svg.all("bold").any(line => line.text.starts_with(tally))
  expect not markup.contains("NaN")
}

test "a tie and a near miss stand side by side, and only the tie is red" {
  // A bin always starts at the real difference, so they only fall in one at its mirror image.
  found = trial_of("1", "0.999999 -0.999999 -1")
  dots = view(found).all("dot").filter(dot => dot.number("cx") < center_x)
  [tie, miss] = dots.sorted_by(dot => dot.number("cx")) else panic("two dots are on the left")
  expect 0.0 < miss.number("cx") - tie.number("cx") < 24.03
  expect tie.has_class("extreme") and not miss.has_class("extreme")
}

test "the user's words can't become markup" {
  var found = trial_of("1", "2")
  found.study.first_name = "<script>&\u{1}"
  svg = draw(found, Notation.of(found, "<script>"), "</title><script>")
  expect not svg.contains("<script") and not svg.contains("\u{1}")
}

test "a title only shrinks if it's long, and sooner if its letters are wide" {
  found = trial_of("1", "2")
  (title, size) =
    each(("", 32.0), ("W".repeat(30), 32.0), ("n".repeat(50), 32.0), ("W".repeat(60), 17.29))
  svg = parse(draw(found, Notation.of(found, ""), title))
  expect svg.children.first_where(it => it.tag.name == "text")?.number("font-size") == size
}

test "the real groups are shown with their averages, and only pairs are tied together" {
  is_paired = each(true, false)
  svg = view(trial_of("1.5 4", "2 2.5", is_paired: is_paired))
  for text in [
    "1.5", "4.0", "2.0", "2.5", "average 2.75 s", "average 2.25 s", "difference +0.50 s",
  ] {
    expect svg.shows(text)
  }

  expect svg.all("tether").is_empty() != is_paired
}

test "the count on screen is always the number of dots that have lit up" {
  found = trial_of("1 4 6 9", "2 3 5 8", tail: each(Tail.all))
  svg = view(found)
  lit = svg.all("extreme").map(dot => dot.variable("--lit"))
  var last_count = 0
  for caption in svg.all("brief") {
    rest = caption.children[0].text.strip_prefix("Counting: ") else continue
    last_count = rest.cut(' ').0.to_int() else panic("the count comes first")
    expect lit.count(time => time <= caption.variable("--at")) == last_count
  }

  expect last_count == found.extreme_count()
}

// Draws a study whose pile may be far narrower than its measurements are spread. Its rows change
// little, or are many, or hold one wild value that no median sees.
fn narrow_trial(seed: Int, is_paired: Bool, comparison: Comparison) -> Trial {
  var rng = random.new(seed), firsts = List<Text>(), seconds = List<Text>()
  (spread, change) = (10.pow(rng.below(8)), 1 + 10.pow(rng.below(3)))
  places = [0, 1, 2, 6][rng.below(4)]
  for row in 0..[1, 3, 7, 30][rng.below(4)] {
    size = rng.below(spread) + if row == 2 and rng.below(2) == 0 { 10_000_000 } else { 0 }
    firsts.push(Fraction.of(size, 10.pow(places)).to_fixed(places))
    seconds.push(Fraction.of(size + rng.below(change), 10.pow(places)).to_fixed(places))
  }

  trial_of(firsts.join(" "), seconds.join(" "), is_paired, limit: 3, comparison: comparison)
}

fn decimals_in(text: Str) -> Int {
  (text.cut('.').1 else "").bytes.count(byte => byte.is_digit())
}

test "every written difference agrees with the pile's number line, to a tenth of a step" (
  seed: Int,
  is_paired: Bool,
  comparison: Comparison,
) {
  found = narrow_trial(seed, is_paired, comparison)
  svg = view(found)
  ruler = svg.lower_ruler()
  scores = [found.real_score] + found.shuffles.map(it => it.score) + [found.real_score]
  var written = [(svg.only("carry").text, found.real_score)] + List<(Text, Integer)>()
  for at, scene in svg.all("scene") {
    [first, second, gap] = scene.all("after") else panic("a scene has three labels")
    written.push((gap.text, scores[at]))
    if comparison == :averages or found.study.places > 4 {
      expect [first, second].all(center => decimals_in(center.text) == decimals_in(gap.text))
    }
  }

  for (text, score) in written {
    exact = found.difference(score)
    place = exact.top.divide_to_float(exact.bottom) else panic("it's small")
    expect (numbers_in(text)[0] - place).abs() < 0.100001 * ruler.step
  }

  expect svg.children[1].text.contains(
    svg.only("carry").text.replace("difference", "difference is")
  )
}
