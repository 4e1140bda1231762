// A number line across the picture.
import big { Integer }
import ./fraction { Fraction }

// `low` is drawn at `left` and `high` at `right`, and the line goes on beyond them.
pub data Axis { low: Fraction, high: Fraction, left: Int, right: Int }
  where low.is_below(high), left < right

pub data Tick { value: Fraction, places: Size }

// Returns how many pixels this much of the line takes.
pub fn Axis.length(self, amount: Fraction) -> F64 {
  pixels = amount.over(@high.minus(@low)).times(Fraction.of(@right - @left))
  pixels.top.divide_to_float(pixels.bottom) else panic("what's drawn is near the line")
}

// Returns how much of the line this many pixels cover.
pub fn Axis.amount(self, pixels: Fraction) -> Fraction {
  @high.minus(@low).times(pixels).over(Fraction.of(@right - @left))
}

pub fn Axis.x(self, value: Fraction) -> F64 { F64(@left) + @length(value.minus(@low)) }

// Returns the smallest step of 1, 2 or 5 times a power of ten that's at least `least`.
fn round_step(least: Fraction) -> Tick {
  require least.sign() > 0

  var exponent = least.top.decimal().size - least.bottom.decimal().size - 1
  loop {
    places = max(-exponent, 0)
    for multiple in [1, 2, 5] {
      value = Fraction.decimal(fraction.power_of_ten(max(exponent, 0)).mul_int(multiple), places)
      if not value.is_below(least) { return Tick { value, places } }
    }

    exponent += 1
  }
}

// Returns the step between ticks that are at least `spacing` pixels apart.
pub fn Axis.step(self, spacing: Int) -> Tick { round_step(@amount(Fraction.of(spacing))) }

// Returns round numbers at least `spacing` pixels apart, up to `overhang` pixels past each end.
pub fn Axis.ticks(self, spacing: Int, overhang: Int) -> List<Tick> {
  step = @step(spacing)
  margin = @amount(Fraction.of(overhang))
  var count: Integer = @low.minus(margin).over(step.value).rounded(:ceiling)
  var ticks = List<Tick>()
  loop {
    value = Fraction.whole(count).times(step.value)
    if @high.plus(margin).is_below(value) { return ticks }
    ticks.push(Tick { value, places: step.places })
    count = count.add_int(1)
  }
}
