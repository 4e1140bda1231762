// The lower card: the pile of dots, and the real difference that they're compared with.
import markup
import ./drawing { px }
import ./pile { Pile, Point, floor }
import ./timeline { Frame, Span, Timeline }
import ./trial { Trial }
import ./wording { Notation }

const top = floor - pile.height - 14.0
const left = 44.0
const right = drawing.width - left

fn backdrop(trial: Trial, pile: Pile, notation: Notation) -> Html {
  title = "average of {trial.study.first_name} − average of {trial.study.second_name}"
  Html.join([
    drawing.card(510.0, 884.0),
    drawing.grid(pile.axis, top, floor, wording.signed_number),
    "<path class='floor' d='M{left} {floor + 1.0}H{right}'/>\n",
    drawing.line(notation.axis_title(title), 600.0, floor + 45.0, 15.0, "quiet middle"),
  ])
}

// A dot that's followed flies in from `source`. The others drop from the top of the card.
fn dot(center: Point, radius: F64, is_extreme: Bool, fall: Span, source: Point?) -> Html {
  class = if is_extreme { "dot extreme" } else { "dot" }
  (x, y, drop) = (px(center.x), px(center.y), px(top - center.y))
  start = source
    else return "<circle class='{class}' cx='{x}' cy='{y}' r='{radius}' style='--at:{fall.start}ms;--for:{fall.length}ms;--dy:{drop}px'/>\n"

  """
    <circle class='{class} followed' cx='{x}' cy='{y}' r='{radius}'
    style='--at:{fall.start}ms;--for:{fall.length}ms;--dx:{px(start.x - x)}px;--dy:{px(start.y - y)}px;--drop:{drop}px'/>

    """
}

fn dots(trial: Trial, pile: Pile, timeline: Timeline, sources: Map<Size, Point>) -> List<Html> {
  require pile.dots.size == trial.shuffles.size
  claim result.size == trial.shuffles.size

  radius = px(0.46 * pile.diameter)
  var drawn = List<Html>()
  for at, center in pile.dots {
    drop = timeline.drops[at]
    source = if drop.is_followed { sources.get(at) } else { none }
    drawn.push(dot(center, radius, trial.shuffles[at].is_extreme, drop.fall, source))
  }

  drawn
}

fn counter(trial: Trial, frame: Frame) -> Html {
  text = "Shuffle {(frame.shuffle + 1).with_commas()} of {trial.shuffles.size.with_commas()}"
  drawing.during(frame.shown, drawing.line(text, left, top - 8.0, 17.0, "bold"))
}

fn zone(from: F64, to: F64) -> Html {
  "<rect class='zone' x='{px(from)}' y='{top}' width='{px(to - from)}' height='{floor - top}'/>\n"
}

// Shades where the extreme differences are.
fn zones(trial: Trial, pile: Pile) -> Html {
  real = trial.real_difference()
  match trial.tail {
    :higher => zone(pile.axis.x(real), right)
    :lower => zone(left, pile.axis.x(real))
    :both => {
      mirror = px(pile.axis.x(real.negated()))
      Html.join([
        zone(left, pile.axis.x(real.abs().negated())),
        zone(pile.axis.x(real.abs()), right),
        "<path class='limit mirror' d='M{mirror} {top}V{floor}'/>\n",
      ])
    }
  }
}

fn real_mark(trial: Trial, pile: Pile, notation: Notation) -> Html {
  real = trial.real_difference()
  x = px(pile.axis.x(real))
  label = drawing.pill("real difference {notation.difference(real)}", x, top - 11.0, "accent")
  "<path class='limit' id='real' d='M{x} {top}V{floor}'/>{label}"
}

// `sources` has where the upper card shows the difference of each shuffle that it acts out.
pub fn draw(
  trial: Trial,
  notation: Notation,
  timeline: Timeline,
  sources: Map<Size, Point>,
) -> Html {
  pile = Pile.of(trial)
  Html.join([
    backdrop(trial, pile, notation),
    Html.join(timeline.frames.map(frame => counter(trial, frame))),
    drawing.from(timeline.marking.start, zones(trial, pile)),
    drawing.from(timeline.marking.start, real_mark(trial, pile, notation)),
    Html.join(dots(trial, pile, timeline, sources)),
  ])
}
