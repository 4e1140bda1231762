import ./helpers { trial_of }
import ./trial { Comparison }

expect percentage(0, 5000) == "0%"
expect percentage(1, 5000) == "under 0.1%"
expect percentage(1, 1000) == "0.1%"
expect percentage(2, 3) == "66.7%"
expect percentage(999, 1000) == "99.9%"
expect percentage(4999, 5000) == "over 99.9%"
expect percentage(7, 7) == "100%"

test "a share is rounded to a tenth, and never to 0% or 100%" {
  whole = each(2, 3, 999, 1000, 1001, 1999, 2000, 2001, 4000)
  for part in 1..whole {
    (written, share) = (percentage(part, whole), 100.0 * F64(part) / F64(whole))
    if written.trim_suffix("%").to_float() is some(rounded) {
      expect 0.0 < rounded < 100.0 and (rounded - share).abs() < 0.0501
    } else {
      expect written == if share < 50.0 { "under 0.1%" } else { "over 99.9%" }
      expect share < 0.1 or share > 99.9
    }
  }
}

fn far_out_lines(firsts: Str, seconds: Str) -> List<Text> {
  found = trial_of(firsts, seconds, limit: 1, comparison: each(Comparison.all))
  summary(found, Notation.of(found, "s")).lines().filter_map(line => {
    (try line.strip_prefix("Far out in ")).strip_suffix(". Check for a mistake.").map(it => "{it}")
  })
}

test "each group is judged alone, and written as precisely as the finest measurement" {
  expect far_out_lines("1 2 3 4 5 -100", "100 101 102 103 104 3.000001")
    == ["A: −100.000000 s", "B: 3.000001 s"]
  expect far_out_lines("1 2 3 4 5 6", "1000") == []
}

test "five far-out measurements are listed from low to high, and the rest are counted" {
  usual = "1 2 ".repeat(20)
  expect far_out_lines("90 70 {usual} -8 70 100", "1") == ["A: −8 s, 70 s, 70 s, 90 s, 100 s"]
  expect far_out_lines("90 70 {usual} -8 70 100 9", "1")
    == ["A: −8 s, 9 s, 70 s, 70 s, 90 s and 1 more"]
}

expect criterion(:higher).contains("as high as") and criterion(:lower).contains("as low as")

expect method(trial_of("1 2 3", "4 5 6", limit: 1))
  == "1 random shuffle, from 20 possible arrangements"

expect method(trial_of("1 ".repeat(40), "2 ".repeat(40), limit: 5))
  == "5 random shuffles, from over a trillion possible arrangements"

test "the verdict follows the share of extreme shuffles" {
  expect verdict(trial_of("9", "0 ".repeat(99))) == "Luck alone hardly ever does this."
  expect verdict(trial_of("9", "0 ".repeat(each(19, 98)))) == "Luck alone seldom does this."
  expect verdict(trial_of("9", "0 ".repeat(each(4, 18)))) == "It could be luck."
  expect verdict(trial_of("9", "0 0 0")) == "It could easily be luck."
}

test "a handful of random shuffles isn't strong evidence" {
  found = trial_of("9 ".repeat(10), "0 ".repeat(10), limit: 5)
  expect found.extreme_count() == 0
  expect verdict(found) == "It could be luck."
}

test "random shuffles are judged with one extreme shuffle added" {
  (shuffles, expected) = each(
    (3, "It could easily be luck."),
    (4, "It could be luck."),
    (18, "It could be luck."),
    (19, "Luck alone seldom does this."),
    (98, "Luck alone seldom does this."),
    (99, "Luck alone hardly ever does this."),
  )
  found = trial_of("9 ".repeat(20), "0 ".repeat(20), limit: shuffles)
  expect conclusion(found) == "0 of {shuffles} shuffles (0%) are at least as extreme. {expected}"
}
