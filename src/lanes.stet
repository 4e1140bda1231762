// Where the measurements sit in the upper card. Each group has a lane, and both share a number
// line, so a shuffle only ever moves a measurement up or down.
import ./axis { Axis }
import ./deals { Deal }
import ./fraction { Fraction }
import ./lettering
import ./notation
import ./pile { Point }
import ./study { Group, Study }

// The lanes mirror each other around this line, and their centers are shown between them.
pub const middle = 257.0
pub const inner_edge = 39.0
pub const outer_edge = 153.0

const stack_height = 88.0
const max_chip_height = 22.0
const min_labeled_height = 14.0
const max_labeled_width = 84.0

// A chip stands for one measurement. They're stacked up to `rows` deep, `pitch` apart.
pub data ChipShape { width: F64, height: F64, rows: Int, pitch: F64, is_labeled: Bool }

pub fn ChipShape.overlaps(self) -> Bool { @pitch < @height }

pub data Lanes { axis: Axis, xs: List<F64>, labels: List<Text>, chip: ChipShape }

// Returns the y that's this far from the middle, on a group's side.
pub fn y_at(group: Group, distance: F64) -> F64 {
  match group {
    :first => middle - distance
    :second => middle + distance
  }
}

fn axis_for(study: Study) -> Axis {
  (low, high) = study.extent()
  margin = if low.is_below(high) { Fraction.of(0) } else { study.last_place() }
  Axis { low: low.minus(margin), high: high.plus(margin), left: 110, right: 1090 }
}

// Puts each chip in the first row of its lane that has room for it.
fn rows_for(xs: [F64], deal: [Group], width: F64) -> List<Int> {
  var rows = List.filled(xs.size, 0)
  from_left = List.filled_by(xs.size, at => at).sorted_by(at => xs[at])
  for group in Group.all {
    var in_the_way = Deque<Int>(), free_rows = Heap<Int>()
    for at in from_left {
      if deal[at] != group { continue }
      while in_the_way.first() is some(earlier) and xs[at] - xs[earlier] >= width {
        free_rows.push(rows[earlier], (a, b) => a < b)
        _ = in_the_way.pop_front()
      }

      rows[at] = free_rows.pop((a, b) => a < b) else in_the_way.size
      in_the_way.push_back(at)
    }
  }

  rows
}

// Returns the most rows that chips this wide take in any of these deals.
fn rows_needed(xs: [F64], deals: [Deal], width: F64) -> Int {
  1 + (deals.flat_map(deal => rows_for(xs, deal, width)).max() else panic("a deal is shown"))
}

// Chips show their values if there's room. If not, they're dots, which overlap as a last resort.
fn chip_shape(xs: [F64], labels: [Text], deals: [Deal]) -> ChipShape {
  var width = max_chip_height
  for label in labels {
    width = max(width, lettering.estimated_width(label, 13.0) + 12.0)
  }

  if width <= max_labeled_width {
    rows = rows_needed(xs, deals, width)
    pitch = min(max_chip_height, stack_height / F64(rows))
    if pitch >= min_labeled_height {
      return ChipShape { width, height: pitch, rows, pitch, is_labeled: true }
    }
  }

  var size = 16.0
  loop {
    rows = rows_needed(xs, deals, size)
    pitch = min(size, stack_height / F64(rows))
    if pitch == size or size <= 6.0 {
      return ChipShape { width: size, height: size, rows, pitch, is_labeled: false }
    }

    size -= 2.0
  }
}

// `deals` are all those that will be shown, so that chips keep one shape throughout.
pub fn Lanes.of(study: Study, deals: [Deal]) -> Lanes {
  axis = axis_for(study)
  measurements = study.measurements()
  xs = measurements.map(value => axis.x(value))
  labels = measurements.map(value => notation.number(value, study.places))
  Lanes { axis, xs, labels, chip: chip_shape(xs, labels, deals) }
}

// Returns the center of each measurement's chip.
pub fn Lanes.place(self, deal: [Group]) -> List<Point> {
  rows = rows_for(@xs, deal, @chip.width)
  spare = stack_height - F64(@chip.rows) * @chip.pitch
  nearest = inner_edge + 2.0 + spare / 2.0 + @chip.height / 2.0
  List.filled_by(rows.size, at => Point {
    x: @xs[at],
    y: y_at(deal[at], nearest + F64(rows[at]) * @chip.pitch),
  })
}
