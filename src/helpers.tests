import random
import ./sheet
import ./trial { Comparison, Tail, Trial }

// Runs a trial on two groups that are written as "1 2 3".
pub fn trial_of(
  firsts: Str,
  seconds: Str,
  is_paired: Bool = false,
  tail: Tail = :both,
  limit: Int = 2000,
  comparison: Comparison = :averages,
) -> Trial {
  (left, right) = (firsts.words().list(), seconds.words().list())
  var text = "A,B\n"
  for row in 0..max(left.size, right.size) {
    text.add("{left.get(row) else ""},{right.get(row) else ""}\n")
  }

  trial.run(sheet.read(text, is_paired), comparison, tail, limit, 1)
}

pub type Small = Int where -4 <= it <= 4
pub type Sample = List<Small> where 1 <= it.size <= 5

// Writes each value as that many tenths, which floats can't hold exactly.
pub fn tenths(sample: [Int]) -> Text { sample.map(n => (F64(n) / 10.0).to_fixed(1)).join(" ") }

// Draws a study of any kind. It has many ties or hardly any, and up to two wild measurements, which
// crowd the dots against a line or bring the two lines together.
pub fn drawn_trial(seed: Int, tail: Tail, comparison: Comparison = :averages) -> Trial {
  var rng = random.new(seed)
  (is_paired, firsts) = (rng.below(3) == 0, 1 + rng.below(7))
  seconds = if is_paired { firsts } else { 1 + rng.below(7) }
  spread = [2, 6, 40, 10_000][rng.below(4)]
  var values = List<Int>()
  for _ in 0..firsts + seconds { values.push(rng.below(spread)) }
  for _ in 0..rng.below(3) { values[rng.below(values.size)] += 100 * spread }
  limit = [1, 4, 40, 130][rng.below(4)]
  trial_of(tenths(values[..firsts]), tenths(values[firsts..]), is_paired, tail, limit, comparison)
}

// Returns the values whose average is the group's center. For a median, that's what's left when the
// lowest and the highest have been crossed off in pairs, as a student would.
pub fn central(group: [Int], comparison: Comparison) -> List<Int> {
  var left = group.sorted()
  while comparison == :medians and left.size > 2 { left = left[1..left.size - 1] }
  left
}
