import ./helpers { Sample, tenths, trial_of }

fn Trial.tally(self) -> (Int, Int) { (@extreme_count(), @shuffles.size) }

test "Fisher's tea tasting has the published answers" {
  expect trial_of("1 1 1 1", "0 0 0 0", tail: :higher).tally() == (1, 70)
  expect trial_of("1 1 1 0", "1 0 0 0", tail: :higher).tally() == (17, 70)
  expect trial_of("1 1 1 0", "1 0 0 0", tail: :lower).tally() == (69, 70)
  expect trial_of("1 1 1 0", "1 0 0 0").tally() == (34, 70)
}

test "Darwin's pairs of maize plants have the answer that Fisher counted" {
  differences = "49 -67 8 16 6 23 28 41 14 29 56 24 75 60 -48"
  expect trial_of(differences, "0 ".repeat(15), is_paired: true, limit: 32_768).tally()
    == (1726, 32_768)
}

test "a tie counts, though floats would miss it" {
  expect trial_of("0.1 0.2", "0.3 0", tail: :higher).tally() == (4, 6)
}

test "a near miss doesn't count, though floats would call it a tie" {
  expect trial_of("1.000000000000000000000001", "1 1", tail: :higher).tally() == (1, 3)
}

test "with no real difference, every shuffle is as extreme" {
  expect trial_of("1 4", "2 3").tally() == (6, 6)
  expect trial_of("5 5", "5 5", is_paired: each(true, false)).shuffles.all(it => it.is_extreme)
}

test "a score stands for the difference of the averages" (firsts: Sample, seconds: Sample) {
  found = trial_of(tenths(firsts), tenths(seconds), limit: 10)
  for shuffle in found.shuffles {
    gap = found.average(shuffle.deal, :first).minus(found.average(shuffle.deal, :second))
    expect gap.minus(found.difference(shuffle.score)).sign() == 0
  }
}

// The difference of the averages, in sixtieths, since every size up to five divides 60.
fn plain_gap(firsts: [Int], seconds: [Int]) -> Int {
  firsts.sum() * 60 / firsts.size - seconds.sum() * 60 / seconds.size
}

fn plain_tally(gaps: [Int], real: Int, tail: Tail) -> (Int, Int) {
  extreme = match tail {
    :both => gaps.count(gap => gap.abs() >= real.abs())
    :higher => gaps.count(gap => gap >= real)
    :lower => gaps.count(gap => gap <= real)
  }

  (extreme, gaps.size)
}

test "separate groups match a plain model" (firsts: Sample, seconds: Sample, tail: Tail) {
  var gaps = List<Int>()
  for bits in 0..(1 << (firsts.size + seconds.size)) {
    var left = List<Int>(), right = List<Int>()
    for at, value in firsts + seconds {
      if ((bits >> at) & 1) == 1 { left.push(value) } else { right.push(value) }
    }

    if left.size == firsts.size { gaps.push(plain_gap(left, right)) }
  }

  expect trial_of(tenths(firsts), tenths(seconds), tail: tail).tally()
    == plain_tally(gaps, plain_gap(firsts, seconds), tail)
}

test "pairs match a plain model" (some_firsts: Sample, some_seconds: Sample, tail: Tail) {
  pairs = min(some_firsts.size, some_seconds.size)
  (firsts, seconds) = (some_firsts[..pairs], some_seconds[..pairs])
  var gaps = List<Int>()
  for bits in 0..(1 << pairs) {
    var left = List<Int>(), right = List<Int>()
    for at in 0..pairs {
      is_swapped = ((bits >> at) & 1) == 1
      left.push(if is_swapped { seconds[at] } else { firsts[at] })
      right.push(if is_swapped { firsts[at] } else { seconds[at] })
    }

    gaps.push(plain_gap(left, right))
  }

  expect trial_of(tenths(firsts), tenths(seconds), is_paired: true, tail: tail).tally()
    == plain_tally(gaps, plain_gap(firsts, seconds), tail)
}
