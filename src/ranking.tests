import ./helpers { Small, central }

fn far_out_of(group: [Int]) -> List<Int> {
  values = group.map(value => Integer.from_int(value))
  far_out(values, line_up(values)).map(at => group[at])
}

test "exactly three times the distance between the quartiles isn't far out" {
  expect far_out_of([2, 11, 12, 13, 14, 23]) == []
  expect far_out_of([24, 11, 12, 13, 14, 1]) == [1, 24]
}

test "an odd group's middle measurement is in neither half" {
  // With the 20 in both halves, the quartiles would be 15 and 25.
  expect far_out_of([0, 10, 20, 20, 20, 30, 90]) == []
  expect far_out_of([0, 10, 20, 20, 20, 30, 91]) == [91]
}

test "a small group has none, and nor has one whose quartiles are equal" {
  expect far_out_of([1, 2, 3, 4, 1000]) == []
  expect far_out_of([0, 5, 5, 5, 5, 1000]) == []
}

fn plain_median(group: [Int]) -> F64 {
  made_of = central(group, :medians)
  F64(made_of.sum()) / F64(made_of.size)
}

test "far-out measurements match a plain model" (usual: List<Small>, wild: [i8; 3]) {
  group = usual.map(it => Int(it)) + wild.map(it => Int(it) / 4)
  (sorted, half) = (group.sorted(), group.size / 2)
  (lower, upper) = (plain_median(sorted.first_items(half)), plain_median(sorted.last_items(half)))
  expect far_out_of(group) == sorted.filter(value => {
    beyond = max(lower - F64(value), F64(value) - upper)
    group.size >= 6 and lower != upper and beyond > 3.0 * (upper - lower)
  })
}
