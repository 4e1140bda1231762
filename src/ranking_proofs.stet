// Why a median doesn't depend on how far out the furthest measurement is.
part of ranking

// Whether `moved` is `values` with just one changed: a largest made larger, or a smallest smaller.
pub spec fn is_pushed_out(values: [Integer], moved: [Integer], pushed: Int) -> Bool {
  (from, to) = (value_at(values, pushed), value_at(moved, pushed))
  others = range_list(0, values.size).filter(at => at != pushed)
  moved.size == values.size
    and others.all(at => value_at(moved, at) == value_at(values, at))
    and if to > from {
      others.all(at => value_at(values, at) <= from)
    } else {
      others.all(at => value_at(values, at) >= from)
    }
}

proof fn largest_stays_last(numbers: [Int], at: Int, larger: Int) {
  require 0 <= at < numbers.size,
    every number in numbers { number <= numbers[at] },
    numbers[at] <= larger
  claim ascending(numbers.with_item_at(at, larger))
    == ascending(numbers).with_item_at(numbers.size - 1, larger)

  (sorted, changed) = (ascending(numbers), numbers.with_item_at(at, larger))
  prove sorted[numbers.size - 1] == numbers[at]
  prove is_permutation(changed, sorted.with_item_at(numbers.size - 1, larger))
  permutation_sorted(
    ascending(changed),
    sorted.with_item_at(numbers.size - 1, larger),
    (one, other) => one < other,
  )
}

proof fn smallest_stays_first(numbers: [Int], at: Int, smaller: Int) {
  require 0 <= at < numbers.size,
    every number in numbers { number >= numbers[at] },
    numbers[at] >= smaller
  claim ascending(numbers.with_item_at(at, smaller)) == ascending(numbers).with_item_at(0, smaller)

  (sorted, changed) = (ascending(numbers), numbers.with_item_at(at, smaller))
  prove sorted[0] == numbers[at]
  prove is_permutation(changed, sorted.with_item_at(0, smaller))
  permutation_sorted(
    ascending(changed),
    sorted.with_item_at(0, smaller),
    (one, other) => one < other,
  )
}

// A group has as many positions as its size, and none of them twice.
proof fn positions_of(deal: [Group], group: Group) {
  claim range_list(0, deal.size).filter(at => deal.get(at) == group).size == deal.count_of(group)
  claim range_list(0, deal.size).filter(at => deal.get(at) == group).all_distinct(at => at)
}

pub proof fn median_stays(
  values: [Integer],
  moved: [Integer],
  pushed: Int,
  deal: [Group],
  group: Group,
) {
  require is_pushed_out(values, moved, pushed), deal.size == values.size, deal.count_of(group) >= 3
  claim exact_double_median(sorted_group(moved, deal, group))
    == exact_double_median(sorted_group(values, deal, group))

  positions_of(deal, group)
  dealt = range_list(0, values.size).filter(at => deal.get(at) == group)
  (before, after) = (values_along(values, dealt), values_along(moved, dealt))
  if dealt.find(pushed) is some(place) {
    prove after == before.with_item_at(place, after[place])
    if after[place] > before[place] {
      largest_stays_last(before, place, after[place])
    } else {
      smallest_stays_first(before, place, after[place])
    }
  } else {
    prove after == before
  }
}
