// Writes numbers: how many decimals they get, and their sign and unit.
import big { Integer }
import ./fraction { Fraction }
import ./pile
import ./study { Study }
import ./trial { Trial }

// How averages, medians and differences are written. With `keeps_halves`, a value that's halfway
// between two of the last place gets one place more.
pub data Notation { places: Size, keeps_halves: Bool, unit: Text }

const usual_max_places = 4  // A spreadsheet's formula may have written sixteen.
const spread_in_last_places = 200
const max_places_added_for_spread = 2

// Follows the five rules under "Decimals" in NOTES.md. Each has its own function below, in order.
pub fn Notation.of(trial: Trial, unit: Str) -> Notation {
  claim if result.places_for(trial.real_difference()) returns places {
    if trial.real_difference().digits(places) returns digits {
      if digits.is_zero() { trial.real_score.is_zero() }
    }
  }

  claim if trial.comparison == :medians and trial.study.places <= 4 {
    result.keeps_halves and result.places == trial.study.places
  }

  // Nothing is rounded by more than a tenth of the step between the pile's ticks.
  claim if trial.comparison == :averages or trial.study.places > 4 {
    if pile.tick_step(trial) returns step {
      not result.keeps_halves and step.dwarfs_rounding_to(result.places)
    }
  }

  real = trial.real_difference()
  if has_medians_in_full(trial) {
    prove real.is_halves(trial.real_score.value(), trial.study.places)
    return Notation { places: trial.study.places, keeps_halves: true, unit }
  }

  tick_step = pile.tick_step(trial)
  own = measurements_own_places(trial.study)
  for_spread = enough_for_spread(own, trial.study)
  for_ticks = enough_for_ticks(for_spread, tick_step)
  places = enough_to_avoid_zero(for_ticks, real)
  proof fraction.more_places_round_less(tick_step, for_ticks, places)
  Notation { places, keeps_halves: false, unit }
}

// Medians aren't rounded, so that they can be checked by hand.
fn has_medians_in_full(trial: Trial) -> Bool {
  trial.comparison == :medians and trial.study.places <= usual_max_places
}

fn measurements_own_places(study: Study) -> Size { min(study.places, usual_max_places) }

// Averages of measurements that lie close together need more places, to be told apart.
fn enough_for_spread(least: Size, study: Study) -> Size {
  (low, high) = study.extent()
  spread = high.minus(low)
  var places = least
  while places < study.places + max_places_added_for_spread
      and Fraction.whole(spread.digits(places)).is_below(Fraction.of(spread_in_last_places)) {
    places += 1
  }

  places
}

// The pile's number line can be far narrower than the spread. Rounding moves a value by up to half
// of the last place, so for that to be a tenth of a step, the step has to span five of those.
fn enough_for_ticks(least: Size, step: Fraction) -> Size {
  claim step.dwarfs_rounding_to(result)

  var places = least
  while step.is_below(Fraction.decimal(Integer.from_int(5), places)) { places += 1 }
  places
}

// A real difference is only written as zero if it is.
fn enough_to_avoid_zero(least: Size, real: Fraction) -> Size {
  claim result >= least
  claim if real.digits(result) returns digits { real.sign() == 0 or not digits.is_zero() }

  var places = least
  while real.sign() != 0 and real.digits(places).is_zero() { places += 1 }
  places
}

fn Notation.places_for(self, value: Fraction) -> Size {
  // No whole number of halves is rounded.
  claim every halves: Int {
    if @keeps_halves and value.is_halves(halves, @places) { value.is_exact_to(result) }
  }

  if @keeps_halves and not value.fits(@places) { @places + 1 } else { @places }
}

pub fn number(value: Fraction, places: Size) -> Text { value.to_fixed(places).replace("-", "−") }

pub fn signed_number(value: Fraction, places: Size) -> Text {
  "{if value.digits(places).sign() > 0 { "+" } else { "" }}{number(value, places)}"
}

pub fn Notation.with_unit(self, digits: Str) -> Text {
  if @unit.is_empty() { digits } else { "{digits} {@unit}" }
}

pub fn Notation.amount(self, value: Fraction) -> Text {
  @with_unit(number(value, @places_for(value)))
}

pub fn Notation.difference(self, value: Fraction) -> Text {
  @with_unit(signed_number(value, @places_for(value)))
}

pub fn Notation.axis_title(self, title: Str) -> Text {
  if @unit.is_empty() { title } else { "{title} ({@unit})" }
}
