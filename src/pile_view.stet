// The lower card: the pile of dots, and the real difference that they're compared with.
import markup
import ./drawing { px }
import ./pile { Pile, floor }
import ./trial { Trial }
import ./wording { Notation }

const top = floor - pile.height - 14.0
const left = 44.0
const right = drawing.width - left

fn backdrop(trial: Trial, pile: Pile, notation: Notation) -> Html {
  title = "average of {trial.study.first_name} − average of {trial.study.second_name}"
  Html.join([
    drawing.card(510.0, 884.0),
    drawing.grid(pile.axis, top, floor, wording.signed_number),
    "<path class='floor' d='M{left} {floor + 1.0}H{right}'/>\n",
    drawing.line(notation.axis_title(title), 600.0, floor + 45.0, 15.0, "quiet middle"),
  ])
}

fn dots(trial: Trial, pile: Pile) -> List<Html> {
  require pile.dots.size == trial.shuffles.size
  claim result.size == trial.shuffles.size

  radius = px(0.46 * pile.diameter)
  var drawn = List<Html>()
  for at, dot in pile.dots {
    class = if trial.shuffles[at].is_extreme { "dot extreme" } else { "dot" }
    drawn.push("<circle class='{class}' cx='{px(dot.x)}' cy='{px(dot.y)}' r='{radius}'/>\n")
  }

  drawn
}

fn zone(from: F64, to: F64) -> Html {
  "<rect class='zone' x='{px(from)}' y='{top}' width='{px(to - from)}' height='{floor - top}'/>\n"
}

// Shades where the extreme differences are.
fn zones(trial: Trial, pile: Pile) -> Html {
  real = trial.real_difference()
  match trial.tail {
    :higher => zone(pile.axis.x(real), right)
    :lower => zone(left, pile.axis.x(real))
    :both => {
      mirror = px(pile.axis.x(real.negated()))
      Html.join([
        zone(left, pile.axis.x(real.abs().negated())),
        zone(pile.axis.x(real.abs()), right),
        "<path class='limit mirror' d='M{mirror} {top}V{floor}'/>\n",
      ])
    }
  }
}

fn real_mark(trial: Trial, pile: Pile, notation: Notation) -> Html {
  real = trial.real_difference()
  x = px(pile.axis.x(real))
  label = drawing.pill("real difference {notation.difference(real)}", x, top - 11.0, "accent")
  "<path class='limit' id='real' d='M{x} {top}V{floor}'/>{label}"
}

pub fn draw(trial: Trial, notation: Notation) -> Html {
  pile = Pile.of(trial)
  Html.join([
    backdrop(trial, pile, notation),
    zones(trial, pile),
    real_mark(trial, pile, notation),
    Html.join(dots(trial, pile)),
  ])
}
