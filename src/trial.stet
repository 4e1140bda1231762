// The test itself: each shuffle's difference, and whether it's as extreme as the real one.
import big { Integer }
import ./deals { Deal, ShuffleCount }
import ./fraction { Fraction, power_of_ten }
import ./ranking { Lineup, double_median, exact_double_median, members, sorted_group }
import ./study { Design, Group, Study }

// What stands for the center of a group.
pub table Comparison | noun: Str {
  averages           | "average"
  medians            | "median"
}

// Which way a difference has to go to count. The first group's center is the higher or lower one.
pub type Tail = both | higher | lower

// `score` is the first group's center minus the second's, multiplied by `score_factor`. That
// factor is the same for every shuffle, and makes it a whole number of the last decimal place.
pub data Shuffle { deal: Deal, score: Integer, is_extreme: Bool }

pub data Trial {
  study: Study,
  lineup: Lineup,  // All of the study's measurements.
  comparison: Comparison,
  tail: Tail,
  real_score: Integer,
  shuffles: List<Shuffle>,
  is_complete: Bool,  // Every arrangement was tried.
}

spec fn exact_total(values: [Integer], deal: [Group], group: Group) -> Int {
  range_list(0, values.size).sum(at => if deal.get(at) == group { values[at].value() } else { 0 })
}

spec fn score_factor(design: Design, comparison: Comparison) -> Int {
  match comparison {
    :averages => design.first_size * design.second_size
    :medians => 2
  }
}

spec fn exact_score(study: Study, comparison: Comparison, deal: [Group]) -> Int {
  match comparison {
    :averages => exact_total(study.values, deal, :first) * deal.count_of(:second)
      - exact_total(study.values, deal, :second) * deal.count_of(:first)
    :medians => exact_double_median(sorted_group(study.values, deal, :first))
      - exact_double_median(sorted_group(study.values, deal, :second))
  }
}

spec fn counts(score: Int, real: Int, tail: Tail) -> Bool {
  match tail {
    :both => score >= max(real, -real) or score <= min(real, -real)
    :higher => score >= real
    :lower => score <= real
  }
}

fn total(values: [Integer], deal: [Group], group: Group) -> Integer {
  require deal.size == values.size
  claim result.value() == exact_total(values, deal, group)

  var sum = Integer.from_int(0)
  for at, value in values {
    if deal[at] == group { sum = sum.add(value) }
  }

  sum
}

fn score_of(study: Study, lineup: [Int], comparison: Comparison, deal: [Group]) -> Integer {
  proved require deals.is_fair(deal, study.design), ranking.is_full_lineup(lineup, study.values)
  claim result.value() == exact_score(study, comparison, deal)

  // Both groups come out of the lineup in order.
  proof ranking.members_are_sorted(study.values, lineup, deal, :first)
  proof ranking.members_are_sorted(study.values, lineup, deal, :second)
  match comparison {
    :averages => total(study.values, deal, :first)
      .mul_int(study.design.second_size)
      .sub(total(study.values, deal, :second).mul_int(study.design.first_size))
    :medians => double_median(study.values, members(lineup, deal, :first))
      .sub(double_median(study.values, members(lineup, deal, :second)))
  }
}

fn is_as_extreme(score: Integer, real: Integer, tail: Tail) -> Bool {
  claim result == counts(score.value(), real.value(), tail)

  match tail {
    :both => score.abs().compare(real.abs()) >= 0
    :higher => score.compare(real) >= 0
    :lower => score.compare(real) <= 0
  }
}

pub fn run(
  study: Study,
  comparison: Comparison,
  tail: Tail,
  limit: ShuffleCount,
  seed: Int,
) -> Trial {
  proved require min(deals.fair_deal_count(study.design), limit) <= 1_000_000
  claim result.study == study and result.comparison == comparison and result.tail == tail
  claim ranking.is_full_lineup(result.lineup, study.values)
  claim result.real_score.value() == exact_score(study, comparison, deals.real_deal(study.design))
  claim every shuffle in result.shuffles {
    deals.is_fair(shuffle.deal, study.design)
      and shuffle.score.value() == exact_score(study, comparison, shuffle.deal)
      and shuffle.is_extreme == counts(shuffle.score.value(), result.real_score.value(), tail)
  }

  claim result.shuffles.map(shuffle => shuffle.deal)
    == deals.shuffle(study.design, limit, seed).deals
  claim result.is_complete == deals.shuffle(study.design, limit, seed).is_complete
  claim result.is_complete == (deals.fair_deal_count(study.design) <= limit)
  claim result.shuffles.size == min(deals.fair_deal_count(study.design), limit)

  // The number that the class is told comes from the measurements alone.
  claim result.extreme_count() == result.shuffles.count(shuffle => {
    counts(
      exact_score(study, comparison, shuffle.deal),
      exact_score(study, comparison, deals.real_deal(study.design)),
      tail,
    )
  })

  // The class is never told that its own result can't happen.
  claim if result.is_complete { result.shuffles.any(shuffle => shuffle.is_extreme) }

  lineup = ranking.line_up(study.values)
  real_score = score_of(study, lineup, comparison, deals.real_deal(study.design))
  dealt = deals.shuffle(study.design, limit, seed)
  var shuffles = List<Shuffle>()
  for deal in dealt.deals {
    score = score_of(study, lineup, comparison, deal)
    shuffles.push(Shuffle { deal, score, is_extreme: is_as_extreme(score, real_score, tail) })
  }

  Trial { study, lineup, comparison, tail, real_score, shuffles, is_complete: dealt.is_complete }
}

pub fn Trial.extreme_count(self) -> Size { @shuffles.count(shuffle => shuffle.is_extreme) }

// Returns a group's average or its median, whichever is compared.
pub fn Trial.center(self, deal: [Group], group: Group) -> Fraction {
  claim if deals.is_fair(deal, @study.design) {
    match @comparison {
      :averages => result.has_parts(
        exact_total(@study.values, deal, group),
        deal.count_of(group) * big.power(10, @study.places),
      )
      :medians => not ranking.is_full_lineup(@lineup, @study.values)
        or result.has_parts(
          exact_double_median(sorted_group(@study.values, deal, group)),
          2 * big.power(10, @study.places),
        )
    }
  }

  proof ranking.members_are_sorted(@study.values, @lineup, deal, group)
  (top, count) = match @comparison {
    :averages => (total(@study.values, deal, group), Int(@study.design.size_of(group)))
    :medians => (double_median(@study.values, members(@lineup, deal, group)), 2)
  }

  Fraction { top, bottom: power_of_ten(@study.places).mul_int(count) }
}

// Turns a score into the difference that it stands for.
pub fn Trial.difference(self, score: Integer) -> Fraction {
  claim result.has_parts(
    score.value(),
    big.power(10, @study.places) * score_factor(@study.design, @comparison),
  )

  factor = match @comparison {
    :averages => Fraction.of(@study.design.first_size).times(Fraction.of(@study.design.second_size))
    :medians => Fraction.of(2)
  }

  Fraction.decimal(score, @study.places).over(factor)
}

pub fn Trial.real_difference(self) -> Fraction {
  claim result.has_parts(
    @real_score.value(),
    big.power(10, @study.places) * score_factor(@study.design, @comparison),
  )

  @difference(@real_score)
}

// Dots are placed and judged by their scores, while the class is shown averages or medians. The two
// agree.
pub proof fn score_stands_for_centers(trial: Trial, deal: Deal, score: Integer) {
  require ranking.is_full_lineup(trial.lineup, trial.study.values)
  require deals.is_fair(deal, trial.study.design),
    score.value() == exact_score(trial.study, trial.comparison, deal)
  claim if trial.center(deal, :first) returns first {
    if trial.center(deal, :second) returns second {
      trial.difference(score).is_difference_of(first, second)
    }
  }

  match trial.comparison {
    :averages => prove if trial.center(deal, :first) returns first {
      if trial.center(deal, :second) returns second {
        trial.difference(score).is_difference_of(first, second)
      }
    }
    :medians => prove if trial.center(deal, :first) returns first {
      if trial.center(deal, :second) returns second {
        trial.difference(score)
            .has_parts(first.top.value() - second.top.value(), first.bottom.value())
          and first.bottom.value() == second.bottom.value()
      }
    }
  }
}

// With three in each group, it makes no difference to any score how far out the furthest
// measurement is.
pub proof fn medians_ignore_how_far_out(study: Study, moved: Study, at: Size, deal: Deal) {
  require deals.is_fair(deal, study.design),
    study.design.first_size >= 3,
    study.design.second_size >= 3
  require ranking.is_pushed_out(study.values, moved.values, at)
  claim exact_score(moved, :medians, deal) == exact_score(study, :medians, deal)

  // Neither group's median moves.
  ranking.median_stays(study.values, moved.values, at, deal, :first)
  ranking.median_stays(study.values, moved.values, at, deal, :second)
}
