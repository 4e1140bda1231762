// The upper card: the measurements in their groups, the two averages and the gap between them.
import markup
import ./deals
import ./drawing { px }
import ./lanes { Lanes, inner_edge, middle, outer_edge, y_at }
import ./pile { Point }
import ./study { Group }
import ./trial { Trial }
import ./wording { Notation }

pub data Readout { x: F64, text: Text }

// Where everything is for one deal.
pub data Scene { chips: List<Point>, first: Readout, second: Readout, gap: Readout }

pub fn Scene.of(trial: Trial, lanes: Lanes, notation: Notation, deal: [Group]) -> Scene {
  (first, second) = (trial.average(deal, :first), trial.average(deal, :second))
  (first_x, second_x) = (lanes.axis.x(first), lanes.axis.x(second))

  // The difference is written beside the gap, on the right unless that's too near the edge.
  text = "difference {notation.difference(first.minus(second))}"
  clearance = drawing.pill_width(text) / 2.0 + 10.0
  on_right = max(first_x, second_x) + clearance
  fits = on_right + clearance < drawing.width - 24.0
  Scene {
    chips: lanes.place(deal),
    first: Readout { x: first_x, text: "average {notation.amount(first)}" },
    second: Readout { x: second_x, text: "average {notation.amount(second)}" },
    gap: Readout { x: if fits { on_right } else { min(first_x, second_x) - clearance }, text },
  }
}

fn lane(trial: Trial, group: Group) -> Html {
  top = min(y_at(group, inner_edge), y_at(group, outer_edge))
  name = "{trial.study.name_of(group)} ({trial.study.design.size_of(group).with_commas()})"
  Html.join([
    "<rect class='lane {group.name}' x='32' y='{top}' width='{drawing.width - 64.0}' height='{outer_edge - inner_edge}' rx='9'/>\n",
    drawing.line(name, 44.0, y_at(group, outer_edge - 14.0) + 5.5, 16.0, "bold {group.name}"),
  ])
}

pub fn backdrop(trial: Trial, lanes: Lanes) -> Html {
  Html.join([
    drawing.card(96.0, 438.0),
    drawing.grid(lanes.axis, middle - outer_edge, middle + outer_edge, wording.number),
    lane(trial, :first),
    lane(trial, :second),
  ])
}

// A chip keeps the color of the group that it was really in.
fn chip(lanes: Lanes, at: Size, origin: Group, center: Point) -> Html {
  (width, height) = (lanes.chip.width - 1.0, lanes.chip.height - 1.0)
  size = px(min(13.0, 0.8 * height))
  var label: Html = ""
  if lanes.chip.is_labeled {
    label = "<text x='{px(center.x)}' y='{px(center.y + 0.36 * size)}' font-size='{size}'>{lanes.labels[at]}</text>"
  }

  "<g class='chip {origin.name}'><rect x='{px(center.x - width / 2.0)}' y='{px(center.y - height / 2.0)}' width='{px(width)}' height='{px(height)}' rx='{px(height / 2.0)}'/>{label}</g>\n"
}

fn tether(one: Point, partner: Point) -> Html {
  "<path class='tether' d='M{px(one.x)} {px(one.y)}L{px(partner.x)} {px(partner.y)}'/>\n"
}

fn average_line(group: Group, average: Readout) -> Html {
  "<path class='average {group.name}' d='M{px(average.x)} {middle}V{y_at(group, outer_edge - 24.0)}'/>\n"
}

fn gap_bar(scene: Scene) -> Html {
  "<rect class='ink' y='{middle - 3.0}' width='1' height='6' transform='translate({px(scene.second.x)}) scale({px(scene.first.x - scene.second.x)} 1)'/>\n"
}

fn readout(shown: Readout, y: F64, class: Str) -> Html {
  drawing.pill(shown.text, shown.x, y, class)
}

pub fn draw(trial: Trial, lanes: Lanes, scene: Scene) -> Html {
  design = trial.study.design
  var parts: List<Html> = [average_line(:first, scene.first), average_line(:second, scene.second)]
  if design.is_paired {
    for pair in 0..design.first_size {
      parts.push(tether(scene.chips[pair], scene.chips[design.first_size + pair]))
    }
  }

  for at, origin in deals.real_deal(design) { parts.push(chip(lanes, at, origin, scene.chips[at])) }

  parts.push(gap_bar(scene))
  parts.push(readout(scene.first, y_at(:first, 24.0), "first"))
  parts.push(readout(scene.second, y_at(:second, 24.0), "second"))
  parts.push(readout(scene.gap, middle, "ink"))
  Html.join(parts)
}
