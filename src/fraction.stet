// Exact fractions of any size. Averages stay in this form until they're written or drawn.
import big { Integer }

pub data Fraction { top: Integer, bottom: Integer } where bottom.sign() > 0

pub spec fn Fraction.has_parts(self, top: Int, bottom: Int) -> Bool {
  @top.value() == top and @bottom.value() == bottom
}

// Whether this is the same number as `first` minus `second`.
pub spec fn Fraction.is_difference_of(self, first: Fraction, second: Fraction) -> Bool {
  @top.value() * (first.bottom.value() * second.bottom.value())
    == (first.top.value() * second.bottom.value() - second.top.value() * first.bottom.value())
      * @bottom.value()
}

// Whether it has no more than this many decimals.
pub spec fn Fraction.is_exact_to(self, places: Int) -> Bool {
  (@top.value() * big.power(10, places)) % @bottom.value() == 0
}

// Whether it's this many halves of the last of these decimals.
pub spec fn Fraction.is_halves(self, halves: Int, places: Int) -> Bool {
  2 * @top.value() * big.power(10, places) == halves * @bottom.value()
}

// Whether half of the last of these decimals, which is the most that `digits` moves any number, is
// no more than a tenth of this.
pub spec fn Fraction.dwarfs_rounding_to(self, places: Int) -> Bool {
  10 * @bottom.value() <= 2 * big.power(10, places) * @top.value()
}

pub proof fn more_places_round_less(step: Fraction, fewer: Size, more: Size) {
  require fewer <= more, step.dwarfs_rounding_to(fewer)
  claim step.dwarfs_rounding_to(more)

  if fewer < more { more_places_round_less(step, fewer, more - 1) }
}

pub fn Fraction.of(top: Int, bottom: Int = 1) -> Fraction {
  Fraction { top: Integer.from_int(top), bottom: Integer.from_int(bottom) }
}

pub fn Fraction.whole(top: Integer) -> Fraction { Fraction { top, bottom: Integer.from_int(1) } }

pub fn power_of_ten(exponent: Size) -> Integer {
  claim result.value() == big.power(10, exponent)

  Integer.from_int(10).pow(exponent)
}

// Returns the number that has these digits, with `places` of them after the point.
pub fn Fraction.decimal(digits: Integer, places: Size) -> Fraction {
  Fraction { top: digits, bottom: power_of_ten(places) }
}

pub fn Fraction.plus(self, other: Fraction) -> Fraction {
  Fraction {
    top: @top.mul(other.bottom).add(other.top.mul(@bottom)),
    bottom: @bottom.mul(other.bottom),
  }
}

pub fn Fraction.minus(self, other: Fraction) -> Fraction {
  claim result.is_difference_of(self, other)

  @plus(other.negated())
}

pub fn Fraction.times(self, other: Fraction) -> Fraction {
  Fraction { top: @top.mul(other.top), bottom: @bottom.mul(other.bottom) }
}

pub fn Fraction.over(self, divisor: Fraction) -> Fraction {
  require divisor.sign() > 0

  Fraction { top: @top.mul(divisor.bottom), bottom: @bottom.mul(divisor.top) }
}

pub fn Fraction.negated(self) -> Fraction { Fraction { top: @top.neg(), bottom: @bottom } }

pub fn Fraction.abs(self) -> Fraction { Fraction { top: @top.abs(), bottom: @bottom } }

pub fn Fraction.sign(self) -> Int { @top.sign() }

pub fn Fraction.is_below(self, other: Fraction) -> Bool { @minus(other).sign() < 0 }

pub fn Fraction.rounded(self, rounding: Round) -> Integer {
  @top.div_rounded(@bottom, rounding) else panic("the bottom of a fraction isn't 0")
}

// Returns the digits that `to_fixed` writes, as a whole number.
pub fn Fraction.digits(self, places: Size) -> Integer {
  // No other whole number is nearer.
  claim 2 * (result.value() * @bottom.value() - @top.value() * big.power(10, places)).abs()
    <= @bottom.value()
  claim if @is_exact_to(places) {
    result.value() * @bottom.value() == @top.value() * big.power(10, places)
  }

  Fraction { top: @top.mul(power_of_ten(places)), bottom: @bottom }.rounded(:half_up)
}

// Whether this many places are enough to write it without rounding.
pub fn Fraction.fits(self, places: Size) -> Bool {
  claim result == @is_exact_to(places)

  @digits(places).mul(@bottom).compare(@top.mul(power_of_ten(places))) == 0
}

// Rounds halves away from zero, as a class would, and never writes a negative zero.
pub fn Fraction.to_fixed(self, places: Size) -> Text {
  rounded = @digits(places)
  sign = if rounded.negative { "-" } else { "" }
  padded = rounded.abs().decimal().pad_start(places + 1, '0')
  point = padded.size - places
  if places == 0 { "{sign}{padded}" } else { "{sign}{padded[..point]}.{padded[point..]}" }
}

// Returns the lowest and the highest of some whole numbers.
pub fn extent(numbers: [Integer]) -> (Integer, Integer) {
  require numbers.size > 0

  var low = numbers[0], high = numbers[0]
  for number in numbers {
    if number.compare(low) < 0 { low = number }
    if number.compare(high) > 0 { high = number }
  }

  (low, high)
}
