// The ways to deal a study's measurements into groups. Nothing here can see their values.
import big { Integer }
import random
import ./study { Design, Group }

// The group that each measurement goes to, in the order of the study's values. So a deal has no way
// to lose, repeat or change one.
pub type Deal = List<Group>

spec fn has_sizes(deal: [Group], firsts: Int, seconds: Int) -> Bool {
  deal.size == firsts + seconds
    and deal.count_of(:first) == firsts
    and deal.count_of(:second) == seconds
}

spec fn keeps_partners_apart(deal: [Group], pairs: Int) -> Bool {
  deal.size == 2 * pairs and every pair in 0..pairs { deal[pair] != deal[pairs + pair] }
}

pub spec fn is_fair(deal: [Group], design: Design) -> Bool {
  has_sizes(deal, design.first_size, design.second_size)
    and (not design.is_paired or keeps_partners_apart(deal, design.first_size))
}

spec fn has_no_repeats(deals: [Deal]) -> Bool { deals.all_distinct(deal => deal) }

// Pascal's triangle: the last measurement goes to one group or the other.
spec fn split_count(firsts: Int, seconds: Int) -> Int {
  decreases firsts + seconds
  claim result >= 1

  if firsts <= 0 or seconds <= 0 { return 1 }
  split_count(firsts - 1, seconds) + split_count(firsts, seconds - 1)
}

// `every_deal` proves that this really is their number, by listing each of them once.
pub spec fn fair_deal_count(design: Design) -> Int {
  if design.is_paired {
    big.power(2, design.first_size)
  } else {
    split_count(design.first_size, design.second_size)
  }
}

// The groups as they really were.
pub fn real_deal(design: Design) -> Deal {
  claim is_fair(result, design)
  claim every at, group in result { (group == :first) == (at < design.first_size) }

  List.filled(design.first_size, Group.first) + List.filled(design.second_size, Group.second)
}

// Completes a paired deal, given where each pair's first measurement goes.
fn with_partners(groups: [Group]) -> Deal {
  claim has_sizes(result, groups.size, groups.size) and keeps_partners_apart(result, groups.size)
  claim result == groups + groups.map(group => group.other())

  var deal = copy groups
  for group in groups { deal.push(group.other()) }
  deal
}

// Every fair deal is as likely as any other.
fn random_deal(design: Design, edit rng: random.Rng) -> Deal {
  claim is_fair(result, design)

  if design.is_paired {
    var tosses = List<Group>()
    for _ in 0..design.first_size {
      tosses.push(if rng.below(2) == 0 { :first } else { :second })
    }

    return with_partners(tosses)
  }

  var deal = real_deal(design)
  rng.shuffle(edit deal)
  deal
}

fn each_followed_by(take deals: List<Deal>, group: Group) -> List<Deal> {
  claim result.size == (old deals).size
  claim every at, deal in result { deal == (old deals)[at] + [group] }
  claim every deal: Deal {
    result.has(deal) == (deal.last() == group and (old deals).has(deal[..deal.size - 1]))
  }

  claim if has_no_repeats(old deals) { has_no_repeats(result) }

  for edit deal in deals { deal.push(group) }
  deals
}

fn every_split(firsts: Size, seconds: Size) -> List<Deal> {
  claim every deal in result { has_sizes(deal, firsts, seconds) }
  claim every deal: Deal {
    if has_sizes(deal, firsts, seconds) { result.has(deal) }
  }

  claim has_no_repeats(result)
  claim result.size == split_count(firsts, seconds)

  if firsts == 0 { return [List.filled(seconds, Group.second)] }
  if seconds == 0 { return [List.filled(firsts, Group.first)] }
  each_followed_by(every_split(firsts - 1, seconds), :first)
    + each_followed_by(every_split(firsts, seconds - 1), :second)
}

fn every_toss(count: Size) -> List<Deal> {
  claim every tosses in result { tosses.size == count }
  claim every tosses: Deal {
    if tosses.size == count { result.has(tosses) }
  }

  claim has_no_repeats(result)
  claim result.size == big.power(2, count)

  if count == 0 { return [[]] }
  shorter = every_toss(count - 1)
  each_followed_by(shorter, :first) + each_followed_by(shorter, :second)
}

fn every_deal(design: Design) -> List<Deal> {
  claim every deal in result { is_fair(deal, design) }
  claim every deal: Deal {
    if is_fair(deal, design) { result.has(deal) }
  }

  claim has_no_repeats(result)
  claim result.size == fair_deal_count(design)

  if design.is_paired {
    every_toss(design.first_size).map(tosses => with_partners(tosses))
  } else {
    every_split(design.first_size, design.second_size)
  }
}

proof fn split_count_is_symmetric(firsts: Int, seconds: Int) {
  decreases firsts + seconds
  claim split_count(firsts, seconds) == split_count(seconds, firsts)

  if firsts > 0 and seconds > 0 {
    split_count_is_symmetric(firsts - 1, seconds)
    split_count_is_symmetric(firsts, seconds - 1)
  }
}

// Steps along a row of Pascal's triangle, which is why `arrangements` divides with no remainder.
proof fn next_in_row(firsts: Int, seconds: Int) {
  require firsts >= 1, seconds >= 1
  decreases firsts + seconds
  claim split_count(firsts, seconds - 1) * firsts == split_count(firsts - 1, seconds) * seconds

  if firsts > 1 { next_in_row(firsts - 1, seconds) }
  if seconds > 1 { next_in_row(firsts, seconds - 1) }
}

// The number of fair deals.
pub fn arrangements(design: Design) -> Integer {
  claim result.value() == fair_deal_count(design)

  if design.is_paired { return Integer.from_int(2).pow(design.first_size) }

  var ways = Integer.from_int(1)
  for chosen in 1..min(design.first_size, design.second_size) + 1 {
    invariant ways.value() == split_count(chosen - 1, design.size() - chosen + 1)

    proof next_in_row(chosen, design.size() - chosen + 1)
    ways = ways.mul_int(design.size() - chosen + 1).div_rounded(Integer.from_int(chosen), :down)
      else panic("chosen is at least 1")
  }

  proof split_count_is_symmetric(design.first_size, design.second_size)
  ways
}

pub type ShuffleCount = Int where it >= 1

pub const max_shuffles = 1_000_000

// Whether a run would make more shuffles than any may.
pub fn is_too_many(design: Design, limit: ShuffleCount) -> Bool {
  claim result == (min(fair_deal_count(design), limit) > 1_000_000)

  limit > max_shuffles and arrangements(design).compare(Integer.from_int(max_shuffles)) > 0
}

pub data Shuffles { deals: List<Deal>, is_complete: Bool }

// Returns every arrangement if there are at most `limit`, or else `limit` random ones.
pub fn shuffle(design: Design, limit: ShuffleCount, seed: Int) -> Shuffles {
  proved require min(fair_deal_count(design), limit) <= 1_000_000
  claim every deal in result.deals { is_fair(deal, design) }
  claim result.is_complete == (fair_deal_count(design) <= limit)
  claim result.deals.size == min(fair_deal_count(design), limit)
  claim if result.is_complete {
    has_no_repeats(result.deals) and every deal: Deal {
      if is_fair(deal, design) { result.deals.has(deal) }
    }
  }

  // The animation teaches by its first shuffle, so that one has to move something.
  claim if result.is_complete { result.deals[0] != real_deal(design) }

  var rng = random.new(seed)
  if arrangements(design).to_int() is some(count) and count <= limit {
    // In their own order, the first shuffles would look alike and the pile would grow lopsided.
    var deals = every_deal(design)
    rng.shuffle(edit deals)
    if deals[0] == real_deal(design) { deals.swap(0, deals.size / 2) }
    return Shuffles { deals, is_complete: true }
  }

  var deals = List<Deal>()
  for _ in 0..limit { deals.push(random_deal(design, edit rng)) }
  Shuffles { deals, is_complete: false }
}
