import ./helpers { Sample, drawn_trial, tenths, trial_of }
import ./trial { Tail }

const slack = 0.001

fn expect_sound_pile(trial: Trial) {
  pile = Pile.of(trial)
  expect pile.dots.size == trial.shuffles.size
  for at, dot in pile.dots {
    expect 60.0 < dot.x < 1140.0
    expect floor - height - slack < dot.y - pile.diameter / 2.0 < floor

    // A dot is in a block that's centered on its own difference, or else close to it.
    expect (dot.x - pile.axis.x(trial.difference(trial.shuffles[at].score))).abs()
      <= max_block_width / 2.0
  }

  room = pile.diameter - slack
  sorted = pile.dots.sorted_by(dot => dot.x)
  for at, dot in sorted {
    for other in sorted[at + 1..] {
      if other.x - dot.x >= room { break }
      expect (other.y - dot.y).abs() >= room
    }
  }
}

test "dots stay in the picture and never overlap" (firsts: Sample, seconds: Sample, tail: Tail) {
  expect_sound_pile(trial_of(tenths(firsts), tenths(seconds), tail: tail, limit: 60))
}

test "any study makes a sound pile" (seed: Int) { expect_sound_pile(drawn_trial(seed, :both)) }

test "any study's medians make a sound pile" (seed: Int, tail: Tail) {
  expect_sound_pile(drawn_trial(seed, tail, :medians))
}

test "dots only move out of a bin that has both colors, and only push those in their way" {
  sides: List<Side> = [:mirror, :mirror, :mirror, :neither, :real]
  expect split_at_mirror([-6, -4, -3, -2, 0], sides) == [-6, -4, -3, -2, 0]
  expect split_at_mirror([-5, -3, -2, -2, 0], sides) == [-5, -4, -3, -2, 0]
  expect split_at_mirror([-1, 0], [:mirror, :real]) == [-1, 0]
}

test "ties, outliers and fine measurements make sound piles" {
  (firsts, seconds) = each(
    ("1 ".repeat(9), "1 ".repeat(9)),
    ("1 0 0 1 1 0 1 1 1", "0 0 0 1 0 1 0 0 0"),
    ("250 2.51 2.62 2.33 2.74 2.15 2.96", "2.17 2.28 2.09 2.40 2.31 2.22 2.03"),
    ("1.000000000000000000000001 2 3 4 5 6", "1 2 3 4 5 7"),
  )
  expect_sound_pile(trial_of(firsts, seconds, is_paired: each(true, false), limit: each(1, 600)))
}

test "a class's pile has single columns, each within a dot of its difference" {
  (high, low) =
    ("2.51 2.62 2.33 2.74 2.15 2.96 2.48 2.57", "2.17 2.28 2.09 2.40 2.31 2.62 2.03 2.45")
  found = if each(true, false) { trial_of(high, low) } else { trial_of(low, high) }
  expect_sound_pile(found)
  pile = Pile.of(found)
  expect pile.diameter > 4.0
  for at, dot in pile.dots {
    expect (dot.x - pile.axis.x(found.difference(found.shuffles[at].score))).abs() < pile.diameter
  }
}
