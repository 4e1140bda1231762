import ./sheet
import ./trial { Tail, Trial }

// Runs a trial on two groups that are written as "1 2 3".
pub fn trial_of(
  firsts: Str,
  seconds: Str,
  is_paired: Bool = false,
  tail: Tail = :both,
  limit: Int = 2000,
) -> Trial {
  (left, right) = (firsts.words().list(), seconds.words().list())
  var text = "A,B\n"
  for row in 0..max(left.size, right.size) {
    text.add("{left.get(row) else ""},{right.get(row) else ""}\n")
  }

  trial.run(sheet.read(text, is_paired), tail, limit, 1)
}

pub type Small = Int where -4 <= it <= 4
pub type Sample = List<Small> where 1 <= it.size <= 5

// Writes each value as that many tenths, which floats can't hold exactly.
pub fn tenths(sample: [Int]) -> Text { sample.map(n => (F64(n) / 10.0).to_fixed(1)).join(" ") }
