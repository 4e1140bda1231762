// The upper card: the measurements in their groups, the two centers and the gap between them.
import markup
import ./deals
import ./drawing { px }
import ./lanes { Lanes, inner_edge, middle, outer_edge, y_at }
import ./notation { Notation, number }
import ./pile { Point }
import ./ranking
import ./study { Group }
import ./timeline { Span }
import ./trial { Trial }

pub data Readout { x: F64, text: Text }

pub fn Readout.label_x(self) -> F64 { drawing.pill_middle(@text, @x) }

// Where everything is for one deal. `ringed` says which chips make the medians.
pub data Scene {
  chips: List<Point>,
  ringed: List<Int>,
  first: Readout,
  second: Readout,
  gap: Readout,
}

// Returns the chips that make a group's median. Where chips overlap, the rings of two neighboring
// repeats would look like one, so the first and the last of those repeats stand in for them.
fn middle_chips(trial: Trial, lanes: Lanes, deal: [Group], group: Group) -> List<Int> {
  (values, lineup) = (trial.study.values, ranking.members(trial.lineup, deal, group))
  central = ranking.middle(lineup)
  if lanes.chip.overlaps() and central is [low, high] and values[low] == values[high] {
    repeats = lineup.filter(at => values[at] == values[low])
    return [repeats[0], repeats[repeats.size - 1]]
  }

  central
}

pub fn Scene.of(trial: Trial, lanes: Lanes, notation: Notation, deal: [Group]) -> Scene {
  (first, second) = (trial.center(deal, :first), trial.center(deal, :second))
  (first_x, second_x) = (lanes.axis.x(first), lanes.axis.x(second))

  // The difference is written beside the gap, on the right unless that's too near the edge.
  text = "difference {notation.difference(first.minus(second))}"
  clearance = drawing.pill_width(text) / 2.0 + 10.0
  on_right = max(first_x, second_x) + clearance
  fits = on_right + clearance < drawing.width - 24.0
  Scene {
    chips: lanes.place(deal),
    ringed: match trial.comparison {
      :averages => []
      :medians => Group.all.flat_map(group => middle_chips(trial, lanes, deal, group))
    },
    first: Readout { x: first_x, text: "{trial.comparison.noun} {notation.amount(first)}" },
    second: Readout { x: second_x, text: "{trial.comparison.noun} {notation.amount(second)}" },
    gap: Readout { x: if fits { on_right } else { min(first_x, second_x) - clearance }, text },
  }
}

pub fn Scene.gap_center(self) -> Point { Point { x: (@first.x + @second.x) / 2.0, y: middle } }

fn lane(trial: Trial, group: Group) -> Html {
  top = min(y_at(group, inner_edge), y_at(group, outer_edge))
  name = "{trial.study.name_of(group)} ({trial.study.design.size_of(group).with_commas()})"
  name_y = y_at(group, outer_edge - 14.0) + 5.5
  Html.join([
    "<rect class='lane {group.name}' x='32' y='{top}' width='{drawing.width - 64.0}' height='{outer_edge - inner_edge}' rx='9'/>\n",
    drawing.line(name, 44.0, name_y, 16.0, "bold {group.name}", room: drawing.width - 88.0),
  ])
}

pub fn backdrop(trial: Trial, lanes: Lanes) -> Html {
  Html.join([
    drawing.card(96.0, 438.0),
    drawing.grid(lanes.axis, middle - outer_edge, middle + outer_edge, number),
    lane(trial, :first),
    lane(trial, :second),
  ])
}

// A chip keeps the color of the group that it was really in.
fn chip(lanes: Lanes, at: Size, origin: Group, before: Point, center: Point) -> Html {
  (width, height) = (lanes.chip.width - 1.0, lanes.chip.height - 1.0)
  var shape: Html = "<rect x='{px(center.x - width / 2.0)}' y='{px(center.y - height / 2.0)}' width='{px(width)}' height='{px(height)}' rx='{px(height / 2.0)}'/>"
  if lanes.chip.is_labeled {
    size = px(min(13.0, 0.8 * height))
    shape.add(
      "<text x='{px(center.x)}' y='{px(center.y + 0.36 * size)}' font-size='{size}'>{lanes.labels[at]}</text>"
    )
  }

  if before.y == center.y { return "<g class='chip {origin.name}'>{shape}</g>\n" }
  "<g class='chip {origin.name} hop' style='--dy:{px(before.y - center.y)}px'>{shape}</g>\n"
}

// A ring goes around the outside of its chip. Where that may be buried under others, the ring is
// filled with its color.
fn ring(lanes: Lanes, origin: Group, center: Point) -> Html {
  thickness = min(2.0, lanes.chip.height / 5.0)
  (width, height) = (lanes.chip.width + thickness / 2.0, lanes.chip.height + thickness / 2.0)
  class = if lanes.chip.overlaps() { "ring {origin.name}" } else { "ring" }
  "<rect class='{class}' x='{px(center.x - width / 2.0)}' y='{px(center.y - height / 2.0)}' width='{px(width)}' height='{px(height)}' rx='{px(height / 2.0)}' fill='none' stroke='#111827' stroke-width='{px(thickness)}'/>\n"
}

// The rings wait for the chips to land, which style.html gives 35% of the motion.
fn rings(lanes: Lanes, origins: [Group], before: Scene, after: Scene, motion: Span) -> Html {
  drawn = Html.join(after.ringed.map(at => ring(lanes, origins[at], after.chips[at])))
  if after.ringed.is_empty() or before.chips == after.chips { return drawn }
  drawing.from(motion.start + (motion.length * 35).ceil_div(100), drawn)
}

// The line between two partners. Scaling it vertically keeps its ends on both chips as they move.
fn tether(before: Scene, after: Scene, one: Size, partner: Size) -> Html {
  (start, end) = (after.chips[one], after.chips[partner])
  scale = (before.chips[partner].y - before.chips[one].y) / (end.y - start.y)
  shift = before.chips[one].y - scale * start.y
  "<path class='tether' d='M{px(start.x)} {px(start.y)}L{px(end.x)} {px(end.y)}' style='--dy:{px(shift)}px;--scale:{scale}'/>\n"
}

fn sliding(from_x: F64, to_x: F64, content: Html) -> Html {
  "<g class='slide' style='--dx:{px(from_x - to_x)}px'>{content}</g>\n"
}

fn center_line(before: Readout, after: Readout, group: Group) -> Html {
  end = y_at(group, outer_edge - 24.0)
  sliding(
    before.x,
    after.x,
    "<path class='average {group.name}' d='M{px(after.x)} {middle}V{end}'/>",
  )
}

fn gap_bar(before: Scene, after: Scene) -> Html {
  (old_x, old_width) = (px(before.second.x), px(before.first.x - before.second.x))
  (x, width) = (px(after.second.x), px(after.first.x - after.second.x))
  """
    <rect class='ink stretch' y='{middle - 3.0}' width='1' height='6' transform='translate({x}) scale({width} 1)'
    style='--old-x:{old_x}px;--old-width:{old_width};--x:{x}px;--width:{width}'/>

    """
}

// The text changes halfway through the slide.
fn readout(before: Readout, after: Readout, y: F64, class: Str) -> Html {
  x = after.label_x()
  old_pill = drawing.pill(before.text, x, y, class)
  new_pill = drawing.pill(after.text, x, y, class)
  sliding(
    before.label_x(),
    x,
    "<g class='before' opacity='0'>{old_pill}</g><g class='after'>{new_pill}</g>",
  )
}

// Draws `after`. During `motion` the chips get there from `before`, and then the centers do.
pub fn draw(trial: Trial, lanes: Lanes, before: Scene, after: Scene, motion: Span) -> Html {
  design = trial.study.design
  var parts = List<Html>()
  parts.push(center_line(before.first, after.first, :first))
  parts.push(center_line(before.second, after.second, :second))
  if design.is_paired {
    for pair in 0..design.first_size {
      parts.push(tether(before, after, pair, design.first_size + pair))
    }
  }

  origins = deals.real_deal(design)
  for at, origin in origins {
    parts.push(chip(lanes, at, origin, before.chips[at], after.chips[at]))
  }

  parts.push(rings(lanes, origins, before, after, motion))
  parts.push(gap_bar(before, after))
  parts.push(readout(before.first, after.first, y_at(:first, 24.0), "first"))
  parts.push(readout(before.second, after.second, y_at(:second, 24.0), "second"))
  parts.push(readout(before.gap, after.gap, middle, "ink"))
  "<g class='scene' style='--start:{motion.start}ms;--span:{motion.length}ms'>\n{parts}</g>\n"
}
