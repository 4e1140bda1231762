expect Fraction.of(2, 3).to_fixed(3) == "0.667"
expect Fraction.of(-1, 8).to_fixed(2) == "-0.13"
expect Fraction.of(-1, 1000).to_fixed(2) == "0.00"
expect Fraction.of(25, 2).to_fixed(0) == "13"
expect Fraction.decimal(Integer.from_int(5), 30).to_fixed(30) == "0.{"0".repeat(29)}5"

test "a tenth and two tenths make exactly three tenths" {
  expect Fraction.of(1, 10).plus(Fraction.of(2, 10)).minus(Fraction.of(3, 10)).sign() == 0
}

test "arithmetic agrees with whole numbers" (a: i16, b: i16, below: u8) {
  bottom = Int(below) + 1
  (x, y) = (Fraction.of(a, bottom), Fraction.of(b, bottom))
  expect x.minus(y).times(Fraction.of(bottom)).to_fixed(0) == "{Int(a) - b}"
  expect x.abs().over(Fraction.of(1, bottom)).to_fixed(0) == "{Int(a).abs()}"
  expect x.is_below(y) == (a < b)
  expect x.rounded(:floor).to_int() == Int(a).floor_div(bottom)
}
