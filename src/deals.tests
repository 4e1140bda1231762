fn separate(firsts: Int, seconds: Int) -> Design {
  Design { first_size: firsts, second_size: seconds, is_paired: false }
}

fn paired(pairs: Int) -> Design {
  Design { first_size: pairs, second_size: pairs, is_paired: true }
}

// Tries each measurement in each group, and keeps the deals that the spec allows.
fn allowed_deals(design: Design) -> List<Deal> {
  var allowed = List<Deal>()
  for bits in 0..(1 << design.size()) {
    deal = List.filled_by(design.size(), at => Group.all[(bits >> at) & 1])
    if deal.count(group => group == :first) != design.first_size { continue }
    if design.is_paired {
      pairs = design.first_size
      if List.filled_by(pairs, at => deal[at] == deal[pairs + at]).has(true) { continue }
    }

    allowed.push(deal)
  }

  allowed
}

fn small_design() -> Design {
  size = each(1..=5)
  if each(true, false) { paired(size) } else { separate(size, each(1..=5)) }
}

expect arrangements(separate(10, 10)).decimal() == "184756"
expect arrangements(separate(50, 50)).decimal() == "100891344545564193334812497256"
expect arrangements(paired(64)).decimal() == "18446744073709551616"

test "every arrangement is tried once when they just fit the limit" {
  design = small_design()
  allowed = allowed_deals(design)
  shuffles = shuffle(design, allowed.size, 1)
  expect shuffles.is_complete
  expect shuffles.deals.size == allowed.size
  expect Set.of(shuffles.deals) == Set.of(allowed)
}

test "with one arrangement too many, the shuffles are random and still fair" {
  design = small_design()
  allowed = allowed_deals(design)
  shuffles = shuffle(design, allowed.size - 1, 1)
  expect not shuffles.is_complete
  expect shuffles.deals.size == allowed.size - 1
  expect shuffles.deals.all(deal => allowed.has(deal))
}

test "random deals favor no arrangement" {
  design = each(separate(2, 3), paired(3))
  allowed = allowed_deals(design)
  var rng = random.new(7), counts = Map<Deal, Int>()
  for _ in 0..1000 * allowed.size { counts.increment(random_deal(design, edit rng)) }

  // Each count has a standard deviation of about 30.
  expect counts.size == allowed.size
  expect counts.all((_, count) => 880 < count < 1120)
}

test "a random run is spread evenly over the arrangements, from its start to its end" {
  design = each(separate(7, 7), paired(12))
  deals = shuffle(design, 2000, 1).deals

  // Of 2,000 draws from about 3,400 or 4,100, about 1,520 or 1,580 differ, give or take 15.
  expect 1450 < Set.of(deals).size < 1650
  for half in deals.chunks(1000) {
    for at in 0..design.size() { expect 430 < half.count(deal => deal[at] == :first) < 570 }
  }
}

test "the seed decides the shuffles" {
  design = each(separate(3, 3), separate(9, 9), paired(9))
  expect shuffle(design, 20, 1) == shuffle(design, 20, 1)
  expect shuffle(design, 20, 1) != shuffle(design, 20, 2)
}
