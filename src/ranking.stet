// Measurements in order of size, and the middle of them. A study is sorted just once, and each
// shuffle's groups are then read off in that order.
import big { Integer }
import ./study { Group }

// A group's measurements, from the lowest to the highest.
pub spec fn sorted_group(values: [Integer], deal: [Group], group: Group) -> [Int] {
  range_list(0, values.size)
    .filter(at => deal.get(at) == group)
    .map(at => values[at].value())
    .sorted()
}

// Twice the middle number, or the sum of the middle two. Doubling keeps a half whole.
pub spec fn exact_double_median(sorted: [Int]) -> Int {
  half = sorted.size / 2
  if sorted.size == 0 { return 0 }
  if sorted.size % 2 == 1 { 2 * sorted[half] } else { sorted[half - 1] + sorted[half] }
}

// Measurements from the lowest to the highest, each given by its position in the study's values.
pub type Lineup = List<Size>

// Repeats stay in the order that they were written in.
pub fn line_up(values: [Integer]) -> Lineup {
  var lineup = List.filled_by(values.size, at => Size(at))
  lineup.sort_with((one, other) => values[one].compare(values[other]) < 0)
  lineup
}

// Keeps those that are dealt to `group`.
pub fn members(lineup: [Size], deal: [Group], group: Group) -> Lineup {
  lineup.filter(at => deal[at] == group)
}

// Returns the middle measurement, or the middle two.
pub fn middle(lineup: [Size]) -> [Size] {
  require lineup.size > 0

  lineup[(lineup.size - 1) / 2..lineup.size / 2 + 1]
}

pub fn double_median(values: [Integer], lineup: [Size]) -> Integer {
  central = middle(lineup)
  values[central[0]].add(values[central[central.size - 1]])
}

// Returns those that are beyond a quartile by over three times the distance between the quartiles.
pub fn far_out(values: [Integer], lineup: [Size]) -> Lineup {
  if lineup.size < 6 { return [] }

  // All of these are doubled.
  half = lineup.size / 2
  lower = double_median(values, lineup[..half])
  upper = double_median(values, lineup[lineup.size - half..])
  reach = upper.sub(lower).mul_int(3)
  if reach.is_zero() { return [] }

  (low, high) = (lower.sub(reach), upper.add(reach))
  lineup.filter(at => {
    doubled = values[at].mul_int(2)
    doubled.compare(low) < 0 or doubled.compare(high) > 0
  })
}
