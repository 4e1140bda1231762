import ./helpers { Sample, central, tenths, trial_of }

fn Trial.tally(self) -> (Int, Int) { (@extreme_count(), @shuffles.size) }

test "Fisher's tea tasting has the published answers" {
  expect trial_of("1 1 1 1", "0 0 0 0", tail: :higher).tally() == (1, 70)
  expect trial_of("1 1 1 0", "1 0 0 0", tail: :higher).tally() == (17, 70)
  expect trial_of("1 1 1 0", "1 0 0 0", tail: :lower).tally() == (69, 70)
  expect trial_of("1 1 1 0", "1 0 0 0").tally() == (34, 70)
}

test "Darwin's pairs of maize plants have the answer that Fisher counted" {
  differences = "49 -67 8 16 6 23 28 41 14 29 56 24 75 60 -48"
  expect trial_of(differences, "0 ".repeat(15), is_paired: true, limit: 32_768).tally()
    == (1726, 32_768)
}

test "a tie counts, though floats would miss it" {
  expect trial_of("0.1 0.2", "0.3 0", tail: :higher).tally() == (4, 6)
}

test "a near miss doesn't count, though floats would call it a tie" {
  expect trial_of("1.000000000000000000000001", "1 1", tail: :higher).tally() == (1, 3)
}

test "with no real difference, every shuffle is as extreme" {
  expect trial_of("1 4", "2 3").tally() == (6, 6)
  expect trial_of("5 5", "5 5", is_paired: each(true, false)).shuffles.all(it => it.is_extreme)
}

test "a score stands for the difference of the centers" (
  firsts: Sample,
  seconds: Sample,
  comparison: Comparison,
) {
  found = trial_of(tenths(firsts), tenths(seconds), limit: 10, comparison: comparison)
  for shuffle in found.shuffles {
    gap = found.center(shuffle.deal, :first).minus(found.center(shuffle.deal, :second))
    expect gap.minus(found.difference(shuffle.score)).sign() == 0
  }
}

// The difference of the centers, in sixtieths, since every size up to five divides 60.
fn plain_gap(firsts: [Int], seconds: [Int], comparison: Comparison) -> Int {
  (left, right) = (central(firsts, comparison), central(seconds, comparison))
  left.sum() * 60 / left.size - right.sum() * 60 / right.size
}

fn plain_tally(gaps: [Int], real: Int, tail: Tail) -> (Int, Int) {
  extreme = match tail {
    :both => gaps.count(gap => gap.abs() >= real.abs())
    :higher => gaps.count(gap => gap >= real)
    :lower => gaps.count(gap => gap <= real)
  }

  (extreme, gaps.size)
}

test "separate groups match a plain model" (
  firsts: Sample,
  seconds: Sample,
  tail: Tail,
  comparison: Comparison,
) {
  var gaps = List<Int>()
  for bits in 0..(1 << (firsts.size + seconds.size)) {
    var left = List<Int>(), right = List<Int>()
    for at, value in firsts + seconds {
      if ((bits >> at) & 1) == 1 { left.push(value) } else { right.push(value) }
    }

    if left.size == firsts.size { gaps.push(plain_gap(left, right, comparison)) }
  }

  expect trial_of(tenths(firsts), tenths(seconds), tail: tail, comparison: comparison).tally()
    == plain_tally(gaps, plain_gap(firsts, seconds, comparison), tail)
}

test "pairs match a plain model" (
  some_firsts: Sample,
  some_seconds: Sample,
  tail: Tail,
  comparison: Comparison,
) {
  pairs = min(some_firsts.size, some_seconds.size)
  (firsts, seconds) = (some_firsts[..pairs], some_seconds[..pairs])
  var gaps = List<Int>()
  for bits in 0..(1 << pairs) {
    var left = List<Int>(), right = List<Int>()
    for at in 0..pairs {
      is_swapped = ((bits >> at) & 1) == 1
      left.push(if is_swapped { seconds[at] } else { firsts[at] })
      right.push(if is_swapped { firsts[at] } else { seconds[at] })
    }

    gaps.push(plain_gap(left, right, comparison))
  }

  expect trial_of(
    tenths(firsts),
    tenths(seconds),
    is_paired: true,
    tail: tail,
    comparison: comparison,
  ).tally() == plain_tally(gaps, plain_gap(firsts, seconds, comparison), tail)
}

test "a tie of medians counts, and a near miss doesn't" {
  expect trial_of("0.1 0.2", "0.3 0", tail: :higher, comparison: :medians).tally() == (4, 6)
  expect trial_of("1.000000000000000000000001", "1 1", tail: :higher, comparison: :medians).tally()
    == (1, 3)
}

test "pairs are compared by their groups' medians, and not by the median of their differences" {
  found = trial_of("1 5 9", "0 8 7", is_paired: true, comparison: :medians)
  expect found.real_difference().to_fixed(1) == "-2.0"
}

test "medians get the same shuffles as averages, in the same order" {
  (is_paired, limit) = (each(true, false), each(5, 2000))
  dealt = Comparison.all.map(comparison => {
    trial_of("1 4 6 90", "2 3 5 8", is_paired, :both, limit, comparison).shuffles.map(it => it.deal)
  })

  expect dealt[0] == dealt[1]
}

test "with medians, moving the largest or the smallest further out changes no shuffle's count" (
  firsts: [helpers.Small; 4],
  seconds: [helpers.Small; 4],
  tail: Tail,
  further: u8,
) {
  for (first_size, second_size, is_paired) in [(3, 3, true), (3, 4, false), (4, 4, true)] {
    values = (firsts[..first_size] + seconds[..second_size]).map(value => Int(value))
    counted = counted_by_medians(values, first_size, is_paired, tail)
    for at, value in values {
      for outward in [-1, 1] {
        if values.any(other => outward * other > outward * value) { continue }
        var moved = copy values
        moved[at] += outward * (1 + Int(further))
        expect counted_by_medians(moved, first_size, is_paired, tail) == counted
      }
    }
  }
}

fn counted_by_medians(values: [Int], first_size: Int, is_paired: Bool, tail: Tail) -> List<Bool> {
  (firsts, seconds) = (tenths(values[..first_size]), tenths(values[first_size..]))
  trial_of(firsts, seconds, is_paired, tail, comparison: :medians).shuffles.map(it => it.is_extreme)
}
