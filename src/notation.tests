import ./deals
import ./helpers { trial_of }
import ./study { Group }

fn written_difference(firsts: Str, seconds: Str) -> Text {
  found = trial_of(firsts, seconds)
  Notation.of(found, "s").difference(found.real_difference())
}

expect written_difference("2.15 2.90", "2.00 2.41") == "+0.320 s"
expect written_difference("120 340", "200 500") == "−120 s"
expect written_difference("0 1000.001", "0 1000") == "+0.001 s"
expect written_difference("2.51 250", "2.25 2.30") == "+123.98 s"
expect written_difference("1.3333333333333333", "0") == "+1.3333 s"
expect written_difference("3 3", "3") == "0.00 s"

test "a real difference that's too small for the usual places isn't written as zero" {
  expect written_difference("0 0 1000.001", "0 0 1000") == "+0.0003 s"
  expect written_difference("0 1000", "0 1000.00000002") == "−0.00000001 s"
}

// Returns the two medians and their difference.
fn written_medians(firsts: Str, seconds: Str) -> Text {
  found = trial_of(firsts, seconds, comparison: :medians)
  (notation, real) = (Notation.of(found, ""), deals.real_deal(found.study.design))
  medians = Group.all.map(group => notation.amount(found.center(real, group)))
  "{medians.join(" ")} {notation.difference(found.real_difference())}"
}

test "medians are written in full, up to measurements of four decimals" {
  expect written_medians("2.70 2.64", "2.2") == "2.67 2.20 +0.47"
  expect written_medians("2.70 2.65", "2.20 2.21") == "2.675 2.205 +0.47"
  expect written_medians("-1 0", "1000") == "−0.5 1000 −1000.5"
  expect written_medians("1.0001 1.0002", "900") == "1.00015 900.0000 −898.99985"
  expect written_medians("3 3", "3") == "3 3 0"
}

test "medians of finer measurements are rounded, but a real difference never to zero" {
  expect written_medians("1.33333", "0") == "1.3333 0.0000 +1.3333"
  expect written_medians("0 1.00001", "0 1") == "0.50001 0.50000 +0.00001"
}
