// Exact arithmetic for pulls in twelve directions.
//
// The sine and cosine of every multiple of 30° is half of `a + b√3`, for whole a and b. Sums of
// whole weights keep that form, so balance never depends on rounding.

// A direction, as on a clock that's seen from above. Hour 0 is twelve o'clock, at the back.
pub type Hour = Int where 0 <= it < 12

pub fn hour_after(hour: Int, steps: Int) -> Hour {
  claim result == (hour + steps).floor_mod(12)

  (hour.floor_mod(12) + steps.floor_mod(12)) % 12
}

// The number `(whole + roots × √3) / 2`.
pub data Surd { whole: Int = 0, roots: Int = 0 }

pub data Pull { east: Surd = Surd {}, north: Surd = Surd {} }

table sine(hour: Hour) -> Surd {
  0 or 6  => Surd {}
  1 or 5  => Surd { whole: 1 }
  2 or 4  => Surd { roots: 1 }
  3       => Surd { whole: 2 }
  7 or 11 => Surd { whole: -1 }
  8 or 10 => Surd { roots: -1 }
  else    => Surd { whole: -2 }
}

// A pull of length one.
pub fn toward(hour: Hour) -> Pull { Pull { east: sine(hour), north: sine(hour_after(hour, 3)) } }

fn Surd.plus(self, other: Surd) -> Surd {
  Surd { whole: @whole + other.whole, roots: @roots + other.roots }
}

fn Surd.times(self, factor: Int) -> Surd { Surd { whole: @whole * factor, roots: @roots * factor } }

pub fn Pull.plus(self, other: Pull) -> Pull {
  Pull { east: @east.plus(other.east), north: @north.plus(other.north) }
}

pub fn Pull.times(self, factor: Int) -> Pull {
  Pull { east: @east.times(factor), north: @north.times(factor) }
}

pub fn Pull.minus(self, other: Pull) -> Pull {
  claim result.is_zero() == (self == other)

  @plus(other.times(-1))
}

// `only_zero_cancels` shows that no other pull has a length of zero.
pub fn Pull.is_zero(self) -> Bool { self == Pull {} }

// Where a pull points. `past` is between that hour and the next one clockwise.
pub type Bearing = nowhere | at(Hour) | past(Hour)

pub fn Pull.bearing(self) -> Bearing {
  claim (result == :nowhere) == @is_zero()
  claim if result is :at(hour) { is_in_line(self, toward(hour)) }
  claim if result is :past(hour) {
    not is_in_line(self, toward(hour)) and not is_in_line(self, toward(hour_after(hour, 1)))
  }

  if @is_zero() { return :nowhere }
  for hour in 0..12 {
    if @side_of(hour) >= 0 and @side_of(hour_after(hour, 1)) < 0 {
      return if @side_of(hour) == 0 { :at(hour) } else { :past(hour) }
    }
  }

  panic("a pull points somewhere")
}

// 1 if this is clockwise of the hour, -1 if it's counterclockwise, and 0 if it's in line with it.
fn Pull.side_of(self, hour: Hour) -> Int {
  hand = toward(hour)
  @east.twice_times(hand.north).plus(@north.twice_times(hand.east).times(-1)).sign()
}

// The product itself may need quarters, which a Surd doesn't have.
fn Surd.twice_times(self, other: Surd) -> Surd {
  Surd {
    whole: @whole * other.whole + 3 * @roots * other.roots,
    roots: @whole * other.roots + @roots * other.whole,
  }
}

// The part with the larger square outweighs the other.
fn Surd.sign(self) -> Int {
  if self == Surd {} { return 0 }
  larger = if @whole * @whole > 3 * @roots * @roots { @whole } else { @roots }
  if larger > 0 { 1 } else { -1 }
}

// Their cross product is zero, in both its whole part and its roots.
spec fn is_in_line(a: Pull, b: Pull) -> Bool {
  a.east.whole * b.north.whole + 3 * a.east.roots * b.north.roots
      == a.north.whole * b.east.whole + 3 * a.north.roots * b.east.roots
    and a.east.whole * b.north.roots + a.east.roots * b.north.whole
      == a.north.whole * b.east.roots + a.north.roots * b.east.whole
}

// Floats are only for showing a pull. They never decide whether it's zero.
pub fn Surd.approximate(self) -> F64 { (F64(@whole) + F64(@roots) * 3.0.sqrt()) / 2.0 }

pub fn Pull.length(self) -> F64 { @east.approximate().hypot(@north.approximate()) }

// The table of sines is right: twelve o'clock points north, and each hour is the one before it,
// turned clockwise by 30°. That takes (x, y) to ((√3 x + y) / 2, (√3 y - x) / 2).
pub proof fn hours_are_30_degrees_apart(hour: Hour) {
  spec x = toward(hour).east
  spec y = toward(hour).north
  spec next = toward(hour_after(hour, 1))
  claim toward(0) == Pull { north: Surd { whole: 2 } }
  claim 2 * next.east.whole == 3 * x.roots + y.whole and 2 * next.east.roots == x.whole + y.roots
  claim 2 * next.north.whole == 3 * y.roots - x.whole and 2 * next.north.roots == y.whole - x.roots
}

// If `whole + roots × √3` is zero, then whole² = 3 roots². Since √3 is irrational, that happens
// only when both are zero, so `is_zero` never misses a true balance.
pub proof fn only_zero_cancels(number: Surd) {
  require number.whole * number.whole == 3 * number.roots * number.roots
  claim number == Surd {}

  no_square_is_thrice_another(magnitude(number.whole), magnitude(number.roots))
}

spec fn magnitude(n: Int) -> Int {
  if n < 0 { -n } else { n }
}

proof fn no_square_is_thrice_another(whole: Int, roots: Int) {
  require whole >= 0 and roots >= 0
  require whole * whole == 3 * roots * roots
  claim whole == 0 and roots == 0
  decreases whole

  // Any other solution would give a smaller one, and so on for ever.
  if whole > 0 {
    prove whole % 3 == 0
    prove roots < whole
    no_square_is_thrice_another(roots, whole / 3)
  }
}
