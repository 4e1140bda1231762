// Puts a trial into words, for the picture and the terminal alike.
import ./deals
import ./fraction { Fraction }
import ./notation { Notation, number }
import ./ranking
import ./study { Group }
import ./trial { Tail, Trial }

// Only none is 0%, and only all is 100%.
fn percentage(part: Size, whole: Size) -> Text {
  if part == 0 { return "0%" }
  if part == whole { return "100%" }
  if part * 1000 < whole { return "under 0.1%" }
  if (whole - part) * 1000 < whole { return "over 99.9%" }
  "{Fraction.of(100 * part, whole).to_fixed(1)}%"
}

// Says how the shuffles were chosen.
pub fn method(trial: Trial) -> Text {
  count = trial.shuffles.size
  if trial.is_complete {
    return "All {count.with_commas()} possible arrangements, once each"
  }

  chosen = count.with_noun("random shuffle", "random shuffles")
  if deals.arrangements(trial.study.design).to_int() is some(all) and all <= 1_000_000_000_000 {
    return "{chosen}, from {all.with_commas()} possible arrangements"
  }

  "{chosen}, from over a trillion possible arrangements"
}

// Says which shuffles count. It gives no number, since a rounded one would draw the line elsewhere.
pub fn criterion(tail: Tail) -> Text {
  comparison = match tail {
    :both => "at least as big as the real one, either way"
    :higher => "at least as high as the real one"
    :lower => "at least as low as the real one"
  }

  "A shuffle counts if its difference is {comparison}. Ties count too."
}

pub fn count_so_far(trial: Trial, counted: Size) -> Text {
  "{counted.with_commas()} of {trial.shuffles.size.with_noun("shuffle", "shuffles")}"
}

fn tally(trial: Trial) -> Text {
  count = trial.extreme_count()
  share = percentage(count, trial.shuffles.size)
  "{count_so_far(trial, count)} ({share}) {if count == 1 { "is" } else { "are" }} at least as extreme"
}

fn verdict(trial: Trial) -> Str {
  // Random shuffles may miss the real arrangement, so it's added. Otherwise a handful of shuffles
  // with no extreme one would pass for strong evidence.
  real = if trial.is_complete { 0 } else { 1 }
  (extreme, all) = (trial.extreme_count() + real, trial.shuffles.size + real)
  if extreme * 100 <= all { return "Luck alone hardly ever does this." }
  if extreme * 20 <= all { return "Luck alone seldom does this." }
  if extreme * 5 <= all { return "It could be luck." }
  "It could easily be luck."
}

pub fn conclusion(trial: Trial) -> Text { "{tally(trial)}. {verdict(trial)}" }

const max_listed = 5

// Points out a real group's far-out measurements, if it has any.
fn far_out_line(trial: Trial, notation: Notation, group: Group) -> Text? {
  study = trial.study
  real_group = ranking.members(trial.lineup, deals.real_deal(study.design), group)
  far = ranking.far_out(study.values, real_group)
  if far.is_empty() { return none }

  listed = far.first_items(max_listed).map(at => {
    notation.with_unit(number(Fraction.decimal(study.values[at], study.places), study.places))
  })

  rest = if far.size > max_listed {
    " and {(far.size - max_listed).with_commas()} more"
  } else {
    ""
  }

  "Far out in {study.name_of(group)}: {listed.join(", ")}{rest}. Check for a mistake."
}

pub fn summary(trial: Trial, notation: Notation) -> Text {
  study = trial.study
  lead_in = match trial.comparison {
    :averages => "averaging"
    :medians => "with a median of"
  }

  var lines = List<Text>()
  for group in Group.all {
    size = study.design.size_of(group).with_noun("measurement", "measurements")
    center = trial.center(deals.real_deal(study.design), group)
    lines.push("{study.name_of(group)}: {size}, {lead_in} {notation.amount(center)}.")
    if far_out_line(trial, notation, group) is some(line) { lines.push(line) }
  }

  lines.push("The real difference is {notation.difference(trial.real_difference())}.")
  lines.push("{method(trial)}.")
  lines.push(criterion(trial.tail))
  lines.push(conclusion(trial))
  lines.join("\n")
}
