// Measurements in order of size, and the middle of them. A study is sorted just once, and each
// shuffle's groups are then read off in that order.
part ranking_proofs

import big { Integer }
import ./study { Group }

spec fn value_at(values: [Integer], at: Int) -> Int {
  if 0 <= at < values.size { values[at].value() } else { 0 }
}

// Sorts numbers of any size.
spec fn ascending(numbers: [Int]) -> [Int] {
  claim is_permutation(result, numbers) and result.size == numbers.size
  claim result.sorted((one, other) => one < other)

  last = numbers.last() else return []
  rest = ascending(numbers[..numbers.size - 1])
  place = rest.find_where(number => number > last) else rest.size
  rest[..place] + [last] + rest[place..]
}

// A group's measurements, from the lowest to the highest.
pub spec fn sorted_group(values: [Integer], deal: [Group], group: Group) -> [Int] {
  ascending(
    range_list(0, values.size).filter(at => deal.get(at) == group).map(at => value_at(values, at))
  )
}

// Twice the middle number, or the sum of the middle two. Doubling keeps a half whole.
pub spec fn exact_double_median(sorted: [Int]) -> Int {
  half = sorted.size / 2
  if sorted.size == 0 { return 0 }
  if sorted.size % 2 == 1 { 2 * sorted[half] } else { sorted[half - 1] + sorted[half] }
}

// Measurements from the lowest to the highest, each given by its position in the study's values.
pub type Lineup = List<Int>

pub spec fn values_along(values: [Integer], lineup: [Int]) -> [Int] {
  lineup.map(at => value_at(values, at))
}

// It has each measurement once, in order.
pub spec fn is_full_lineup(lineup: [Int], values: [Integer]) -> Bool {
  is_permutation(lineup, range_list(0, values.size))
    and lineup.sorted((one, other) => value_at(values, one) < value_at(values, other))
}

// Repeats stay in the order that they were written in.
pub fn line_up(values: [Integer]) -> Lineup {
  claim is_full_lineup(result, values)

  var lineup = List.filled_by(values.size, at => at)
  lineup.sort_with((one, other) => values[one].compare(values[other]) < 0)
  lineup
}

// Keeps those that are dealt to `group`.
pub fn members(lineup: [Int], deal: [Group], group: Group) -> Lineup {
  claim result == lineup.filter(at => deal.get(at) == group)

  lineup.filter(at => deal[at] == group)
}

// Sorting the whole study once does as well as sorting each group.
pub proof fn members_are_sorted(values: [Integer], lineup: [Int], deal: [Group], group: Group) {
  claim if is_full_lineup(lineup, values) {
    values_along(values, lineup.filter(at => deal.get(at) == group))
      == sorted_group(values, deal, group)
  }

  if is_full_lineup(lineup, values) {
    lined_up = lineup.filter(at => deal.get(at) == group)
    permutation_filter(lineup, range_list(0, values.size), at => deal.get(at) == group)
    prove lined_up.sorted((one, other) => value_at(values, one) < value_at(values, other))
    permutation_sorted(
      values_along(values, lined_up),
      sorted_group(values, deal, group),
      (one, other) => one < other,
    )
  }
}

// Returns the middle measurement, or the middle two.
pub fn middle(lineup: [Int]) -> [Int] {
  require lineup.size > 0

  lineup[(lineup.size - 1) / 2..lineup.size / 2 + 1]
}

pub fn double_median(values: [Integer], lineup: [Int]) -> Integer {
  claim result.value() == exact_double_median(values_along(values, lineup))

  central = middle(lineup)
  values[central[0]].add(values[central[central.size - 1]])
}

// Far out is beyond a quartile by over three times the distance between the quartiles.
pub spec fn is_far_out(value: Int, sorted: [Int]) -> Bool {
  lower = exact_double_median(sorted[..sorted.size / 2])
  upper = exact_double_median(sorted[(sorted.size + 1) / 2..])
  sorted.size >= 6
    and lower != upper
    and max(lower - 2 * value, 2 * value - upper) > 3 * (upper - lower)
}

pub fn far_out(values: [Integer], lineup: [Int]) -> Lineup {
  claim result
    == lineup.filter(at => is_far_out(value_at(values, at), values_along(values, lineup)))

  if lineup.size < 6 { return [] }

  // All of these are doubled.
  half = lineup.size / 2
  lower = double_median(values, lineup[..half])
  upper = double_median(values, lineup[lineup.size - half..])
  reach = upper.sub(lower).mul_int(3)
  if reach.is_zero() { return [] }

  (low, high) = (lower.sub(reach), upper.add(reach))
  lineup.filter(at => {
    doubled = values[at].mul_int(2)
    doubled.compare(low) < 0 or doubled.compare(high) > 0
  })
}
