fn labels(low: Fraction, high: Fraction) -> Text {
  Axis { low, high, left: 0, right: 500 }.ticks(100, 20)
    .map(tick => tick.value.to_fixed(tick.places))
    .join(" ")
}

expect labels(Fraction.of(0), Fraction.of(5)) == "0 1 2 3 4 5"
expect labels(Fraction.of(201, 100), Fraction.of(290, 100)) == "2.0 2.2 2.4 2.6 2.8"
expect labels(Fraction.of(-1, 1000), Fraction.of(1, 1000)) == "-0.0010 -0.0005 0.0000 0.0005 0.0010"
expect labels(Fraction.of(-1200), Fraction.of(900)) == "-1000 -500 0 500"

test "values that floats can't tell apart are drawn apart" {
  low = Fraction.whole(fraction.power_of_ten(400))
  axis = Axis { low, high: low.plus(Fraction.of(4)), left: 100, right: 500 }
  expect axis.x(low.plus(Fraction.of(1))) == 200.0
}
