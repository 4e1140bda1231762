// Where each shuffle's dot comes to rest. This has no say in which shuffles are extreme.
import big { Integer }
import ./axis { Axis }
import ./drawing
import ./fraction { Fraction }
import ./trial { Shuffle, Trial }

pub const floor = 824.0
pub const height = 262.0

const left = 150
const right = 1050
const max_diameter = 22.0
const max_block_width = 150.0

pub data Point { x: F64, y: F64 }

// A shuffle counts by reaching the real difference or its mirror image, or else it doesn't count.
pub type Side = mirror | neither | real

// `dots` has the center of each shuffle's dot, in the order of the shuffles.
pub data Pile { axis: Axis, diameter: F64, dots: List<Point> }

// Scores only come in multiples of some step. A bin holds a whole number of steps, since otherwise
// some bins would hold more than others, and the pile would look like a comb. Steps are counted
// from the real score toward the extreme ones, so that bin 0 starts where the counting does.
type Steps { counts: List<Integer>, size: Fraction, direction: F64 }

// The dots of a bin are stacked in rows of `columns`.
type Packing {
  steps_per_bin: Integer,
  bin_width: F64,
  is_one_step: Bool,
  columns: Int,
  diameter: F64,
}

// Zero is in the middle, and the real difference always fits.
fn axis_for(trial: Trial) -> Axis {
  (_, furthest) =
    fraction.extent(trial.shuffles.map(shuffle => shuffle.score.abs()) + [trial.real_score.abs()])
  high = if furthest.is_zero() { trial.study.last_place() } else { trial.difference(furthest) }
  Axis { low: high.negated(), high, left, right }
}

// Returns the step between the ticks of the pile's number line.
pub fn tick_step(trial: Trial) -> Fraction { axis_for(trial).step(drawing.tick_spacing).value }

// Returns 1 if differences beyond the real one are to its right, or -1 if they're to its left.
pub fn direction_of(trial: Trial) -> Int {
  match trial.tail {
    :both => if trial.real_score.negative { -1 } else { 1 }
    :higher => 1
    :lower => -1
  }
}

fn past_real(trial: Trial, shuffle: Shuffle) -> Integer {
  shuffle.score.sub(trial.real_score).mul_int(direction_of(trial))
}

pub fn sides_of(trial: Trial) -> List<Side> {
  trial.shuffles.map(shuffle => {
    if not shuffle.is_extreme { return Side.neither }
    if past_real(trial, shuffle).negative { Side.mirror } else { Side.real }
  })
}

fn steps_of(trial: Trial) -> Steps {
  claim result.counts.size == trial.shuffles.size

  direction = direction_of(trial)
  offsets = trial.shuffles.map(shuffle => past_real(trial, shuffle))
  var common = big.Nat.zero()
  for offset in offsets { common = common.gcd(offset.magnitude) }
  if common.is_zero() {
    return Steps { counts: offsets, size: trial.study.last_place(), direction: F64(direction) }
  }

  step = common.to_integer()
  Steps {
    counts: offsets.map(offset => floor_divide(offset, step)),
    size: trial.difference(step),
    direction: F64(direction),
  }
}

fn floor_divide(top: Integer, bottom: Integer) -> Integer {
  Fraction { top, bottom }.rounded(:floor)
}

// Returns each dot's place in its bin, which is the number of dots that got there first.
fn places_in(bins: [Int]) -> List<Int> {
  claim result.size == bins.size
  claim every at, place in result { place == bins[..at].count_of(bins[at]) }

  // No dot lands on another.
  claim every later in 0..bins.size {
    every earlier in 0..later {
      bins[earlier] != bins[later] or result[earlier] < result[later]
    }
  }

  var counts = Map<Int, Int>(), places = List<Int>()
  for at, bin in bins {
    invariant places.size == at
    invariant every other: Int { (counts.get(other) else 0) == bins[..at].count_of(other) }
    invariant every done in 0..at { places[done] < (counts.get(bins[done]) else 0) }
    invariant every later in 0..at {
      every earlier in 0..later {
        bins[earlier] != bins[later] or places[earlier] < places[later]
      }
    }

    place = counts.get(bin) else 0
    places.push(place)
    counts[bin] = place + 1
  }

  places
}

fn largest_dot(width: F64, columns: Int, count: Int) -> F64 {
  min(max_diameter, min(width / F64(columns), height / F64(count.ceil_div(columns))))
}

fn bin_of(count: Integer, steps_per_bin: Integer) -> Int {
  floor_divide(count, steps_per_bin).to_int() else panic("the axis holds few bins")
}

// Packs the dots in bins of about `target` pixels, or of one step if that's wider. `ties` has the
// number of dots at each count of steps.
fn pack(steps: Steps, ties: Map<Integer, Int>, axis: Axis, target: Fraction) -> Packing {
  fitting = axis.amount(target).over(steps.size).rounded(:floor)
  steps_per_bin = if fitting.is_zero() { Integer.from_int(1) } else { fitting }
  var sizes = Map<Int, Int>()
  for count, dots in ties { sizes.get_or_insert(bin_of(count, steps_per_bin), 0) += dots }

  bin_width = axis.length(steps.size.times(Fraction.whole(steps_per_bin)))
  fullest = sizes.values().max() else panic("there's a shuffle")

  var columns = 1, diameter = largest_dot(bin_width, 1, fullest)
  block_width = min(0.9 * bin_width, max_block_width)
  for more in 2..=fullest {
    fitted = largest_dot(block_width, more, fullest)
    if fitted > diameter { (columns, diameter) = (more, fitted) }
  }

  Packing { steps_per_bin, bin_width, is_one_step: steps_per_bin.to_int() == 1, columns, diameter }
}

// Larger dots are better. But a wide bin of unequal scores blurs where each belongs, so its dots
// have to be much larger to be worth it.
fn Packing.merit(self) -> F64 {
  if @columns == 1 or @is_one_step { @diameter } else { 0.6 * @diameter }
}

fn best_packing(steps: Steps, axis: Axis) -> Packing {
  // Medians tie in great numbers, which makes for small dots, and so for many widths to try.
  var ties = Map<Integer, Int>()
  for count in steps.counts { ties.increment(count) }

  var hundredths = 2400
  var best = pack(steps, ties, axis, Fraction.of(hundredths, 100))
  var is_finest = best.is_one_step
  while not is_finest and F64(hundredths) / 100.0 > best.merit() and hundredths > 10 {
    hundredths = hundredths * 9 / 10
    narrower = pack(steps, ties, axis, Fraction.of(hundredths, 100))
    is_finest = narrower.is_one_step
    if narrower.merit() > best.merit() { best = narrower }
  }

  best
}

// The real side has the bins from 0 up, and no gray dot is further out than one of the mirror's.
spec fn is_in_order(bins: [Int], sides: [Side]) -> Bool {
  sides.size == bins.size and every at in 0..bins.size {
    (sides[at] == :real) == (bins[at] >= 0) and every gray in 0..bins.size {
      if sides[at] == :mirror and sides[gray] == :neither { bins[at] <= bins[gray] }
    }
  }
}

// A bin may lie across the real difference's mirror image. If it has dots from both sides, those
// that count move one bin outward, and push the bins there along as far as the first empty one.
fn split_at_mirror(bins: [Int], sides: [Side]) -> List<Int> {
  require sides.size == bins.size
  claim result.size == bins.size
  claim every at, bin in result {
    bin == bins[at] or (sides[at] == :mirror and bin == bins[at] - 1)
  }

  // No bin is left with both colors, and none gets fuller, so the dots can keep their size.
  claim if is_in_order(bins, sides) {
    every one in 0..bins.size {
      every other in 0..bins.size {
        if result[one] == result[other] { sides[one] == sides[other] and bins[one] == bins[other] }
      }
    }
  }

  var last_gray = 0
  for at, bin in bins {
    invariant every done in 0..at { sides[done] != :neither or last_gray <= bins[done] }

    if sides[at] == :neither { last_gray = min(last_gray, bin) }
  }

  var mirrored = Set<Int>()
  for at, bin in bins {
    invariant every done in 0..at { sides[done] != :mirror or mirrored.has(bins[done]) }

    if sides[at] == :mirror { mirrored.add(bin) }
  }

  var empty = last_gray
  while mirrored.has(empty) { empty -= 1 }
  List.filled_by(bins.size, at => {
    if sides[at] == :mirror and bins[at] > empty { bins[at] - 1 } else { bins[at] }
  })
}

// Fills a row from its middle outward, and returns the distance from the middle in dots.
fn offset_in_row(place: Int, columns: Int) -> F64 {
  turn = place % columns
  column = (columns - 1) / 2 + if turn % 2 == 1 { (turn + 1) / 2 } else { -turn / 2 }
  F64(column) - F64(columns - 1) / 2.0
}

pub fn Pile.of(trial: Trial) -> Pile {
  claim result.dots.size == trial.shuffles.size

  axis = axis_for(trial)
  steps = steps_of(trial)
  Packing { steps_per_bin, bin_width, columns, diameter, .. } = best_packing(steps, axis)
  even_bins = steps.counts.map(count => bin_of(count, steps_per_bin))
  bins = split_at_mirror(even_bins, sides_of(trial))
  real_x = axis.x(trial.real_difference())
  first_middle = (bin_width - axis.length(steps.size)) / 2.0

  var dots = List<Point>()
  for at, place in places_in(bins) {
    middle = real_x + steps.direction * (first_middle + F64(bins[at]) * bin_width)
    dots.push(Point {
      x: middle + offset_in_row(place, columns) * diameter,
      y: floor - (F64(place / columns) + 0.5) * diameter,
    })
  }

  Pile { axis, diameter, dots }
}
