import ./helpers { Sample, tenths, trial_of }

test "chips stay in their own lane, and never overlap" (firsts: Sample, seconds: Sample) {
  found = trial_of(tenths(firsts + firsts), tenths(seconds), limit: 4)
  shown = found.shuffles.map(shuffle => shuffle.deal)
  lanes = Lanes.of(found.study, shown)
  for deal in shown {
    chips = lanes.place(deal)
    for at, chip in chips {
      expect (chip.y < middle) == (deal[at] == :first)
      expect inner_edge < (chip.y - middle).abs() < outer_edge
      expect chips[..at].all(
        other => (other.x - chip.x).abs() >= lanes.chip.width
          or (other.y - chip.y).abs() > lanes.chip.height - 0.001
      )
    }
  }
}

fn lanes_for(firsts: Str) -> Lanes {
  found = trial_of(firsts, "2", limit: 1).study
  Lanes.of(found, [deals.real_deal(found.design)])
}

expect lanes_for("1.5 1.5 3").chip.is_labeled
expect not lanes_for("1.5 ".repeat(7)).chip.is_labeled
expect not lanes_for("1.3333333333333333").chip.is_labeled

test "a crowd of equal measurements is squeezed into its lane" {
  lanes = lanes_for("1 ".repeat(500))
  deal = List.filled(500, Group.first) + [Group.second]
  expect lanes.place(deal).all(chip => (chip.y - middle).abs() < outer_edge)
}
