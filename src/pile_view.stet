// The lower card: the pile of dots, and the real difference that they're compared with.
import markup
import ./drawing { center_x, px }
import ./notation { Notation, signed_number }
import ./pile { Pile, Point, Side, direction_of, floor, sides_of }
import ./timeline { Frame, Span, Timeline }
import ./trial { Trial }

const top = floor - pile.height - 14.0
const left = 44.0
const right = drawing.width - left

fn backdrop(trial: Trial, pile: Pile, notation: Notation) -> Html {
  noun = trial.comparison.noun
  title = "{noun} of {trial.study.first_name} − {noun} of {trial.study.second_name}"
  Html.join([
    drawing.card(510.0, 884.0),
    drawing.grid(pile.axis, top, floor, signed_number),
    "<path class='floor' d='M{left} {floor + 1.0}H{right}'/>\n",
    drawing.line(notation.axis_title(title), center_x, floor + 45.0, 15.0, "quiet middle"),
  ])
}

// The places in the upper card that things fly from: the gap of each shuffle that it acts out, and
// the label of the real difference.
pub data Sources { gaps: Map<Size, Point>, real_label: Point }

// A dot that's followed flies in from `source`, with a halo if it's too small to see well. The
// others drop from the top of the card. Only an extreme dot has a time to light up.
fn dot(center: Point, radius: F64, fall: Span, source: Point?, lit: Int?) -> Html {
  (x, y, drop) = (px(center.x), px(center.y), px(top - center.y))
  class = if lit is none { "dot" } else { "dot extreme" }
  light = lit else 0
  start = source else {
    return """
      <circle class='{class}' cx='{x}' cy='{y}' r='{radius}'
      style='--at:{fall.start}ms;--for:{fall.length}ms;--lit:{light}ms;--dy:{drop}px'/>

      """
  }

  halo = if radius < 6.0 { px(18.0 - 2.0 * radius) } else { 0.0 }
  """
    <circle class='{class} followed' cx='{x}' cy='{y}' r='{radius}'
    style='--at:{fall.start}ms;--for:{fall.length}ms;--lit:{light}ms;--drop:{drop}px;
    --dx:{px(start.x - x)}px;--dy:{px(start.y - y)}px;--halo:{halo}px'/>

    """
}

// Returns when each extreme shuffle's dot lights up. They're counted from left to right.
fn lighting_times(trial: Trial, pile: Pile, timeline: Timeline) -> Map<Size, Int> {
  extremes = List
    .filled_by(pile.dots.size, at => Size(at))
    .filter(at => trial.shuffles[at].is_extreme)
    .sorted_by(at => pile.dots[at].x)
  var times = Map<Size, Int>()
  for (span, count) in timeline.counting_steps(extremes.size) {
    for at in extremes[times.size..count] { times[at] = span.start }
  }

  times
}

fn dots(trial: Trial, pile: Pile, timeline: Timeline, sources: Sources) -> List<Html> {
  require pile.dots.size == trial.shuffles.size
  claim result.size == trial.shuffles.size

  // Centers are rounded to hundredths, which can bring two neighbors this close.
  closest = (pile.diameter * 100.0).floor() / 100.0
  radius = min(px(0.46 * pile.diameter), closest / 2.0)
  lighting = lighting_times(trial, pile, timeline)
  var drawn = List<Html>()
  for at, center in pile.dots {
    drop = timeline.drops[at]
    source = if drop.is_followed { sources.gaps.get(at) } else { none }
    drawn.push(dot(center, radius, drop.fall, source, lighting.get(at)))
  }

  drawn
}

fn counter(trial: Trial, frame: Frame) -> Html {
  text = "Shuffle {(frame.shuffle + 1).with_commas()} of {trial.shuffles.size.with_commas()}"
  drawing.during(frame.shown, drawing.line(text, left, top - 8.0, 17.0, "bold"))
}

fn zone(from: F64, to: F64) -> Html {
  "<rect class='zone' x='{px(from)}' y='{top}' width='{px(to - from)}' height='{floor - top}'/>\n"
}

// Returns where the shading starts for one side's dots, which lie `outward` of all the others.
// That's on its line, unless a dot's center is on the line or on the wrong side. Then it goes
// around that dot.
fn edge(pile: Pile, sides: [Side], side: Side, line: F64, outward: F64) -> F64 {
  var shift = 0.0
  for at, center in pile.dots {
    past = outward * (px(center.x) - line)
    if sides[at] == side and past <= 0.0 { shift = min(shift, past - pile.diameter / 2.0) }
    if sides[at] != side and past >= 0.0 { shift = max(shift, past + pile.diameter / 2.0) }
  }

  px(line + outward * shift)
}

// Shades the dots that count, and no others.
fn zones(trial: Trial, pile: Pile) -> Html {
  (real, sides, outward) = (trial.real_difference(), sides_of(trial), F64(direction_of(trial)))
  real_edge = edge(pile, sides, :real, px(pile.axis.x(real)), outward)
  match trial.tail {
    :higher => zone(real_edge, right)
    :lower => zone(left, real_edge)
    :both => {
      mirror = px(pile.axis.x(real.negated()))
      mirror_edge = edge(pile, sides, :mirror, mirror, -outward)

      // If every shuffle counts, the two sides may meet, and mustn't be shaded twice.
      (low, high) = if outward > 0.0 {
        (min(mirror_edge, real_edge), real_edge)
      } else {
        (real_edge, max(mirror_edge, real_edge))
      }

      Html.join([
        zone(left, low),
        zone(high, right),
        "<path class='limit mirror' d='M{mirror} {top}V{floor}'/>\n",
      ])
    }
  }
}

// The label comes down from the upper card, and then its line and the shading appear.
fn real_mark(trial: Trial, pile: Pile, notation: Notation, motion: Span, source: Point) -> Html {
  real = trial.real_difference()
  (x, y) = (px(pile.axis.x(real)), top - 11.0)
  text = "real difference {notation.difference(real)}"
  label_x = drawing.pill_middle(text, x)
  label = drawing.pill(text, label_x, y, "accent")
  mark: Html = """
    <g style='--start:{motion.start}ms;--span:{motion.length}ms'>
    <g class='reveal'>{zones(trial, pile)}<path class='limit' d='M{x} {top}V{floor}'/></g>
    <g class='carry' style='--dx:{px(source.x - label_x)}px;--dy:{px(source.y - y)}px'>{label}</g></g>

    """
  drawing.from(motion.start, mark)
}

pub fn draw(trial: Trial, notation: Notation, timeline: Timeline, sources: Sources) -> Html {
  pile = Pile.of(trial)
  Html.join([
    backdrop(trial, pile, notation),
    Html.join(timeline.frames.map(frame => counter(trial, frame))),
    real_mark(trial, pile, notation, timeline.marking, sources.real_label),
    Html.join(dots(trial, pile, timeline, sources)),
  ])
}
