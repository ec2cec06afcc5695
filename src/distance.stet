// Exact distances, from places that needn't be at whole meters.
import big
import ./geometry { Fraction, Point, Vector }

// The square of a distance. It's exact, as rounding would let an added fix move the nearest spot.
pub type Distance { numerator: big.Integer, denominator: big.Integer }

pub fn between(a: Point, b: Point) -> Distance {
  Distance {
    numerator: big.Integer.from_int(geometry.dot(a.to(b), a.to(b))),
    denominator: big.Integer.from_int(1),
  }
}

pub fn Distance.divided_by(self, parts: Int) -> Distance {
  Distance { ..self, denominator: @denominator.mul(big.Integer.from_int(parts * parts)) }
}

pub fn Distance.is_less_than(self, other: Distance) -> Bool {
  @numerator.mul(other.denominator).compare(other.numerator.mul(@denominator)) < 0
}

pub fn Distance.is_within(self, meters: Int) -> Bool {
  @numerator.compare(@denominator.mul(big.Integer.from_int(meters * meters))) <= 0
}

// Returns whole meters.
pub fn Distance.rounded_up(self) -> Int {
  division = @numerator.div_rem_floor(@denominator) else panic("a fraction's whole isn't 0")
  squared = division.quotient.to_int() else panic("the map is small")
  meters = squared.isqrt()
  if @is_within(meters) { meters } else { meters + 1 }
}

// The place that's this far along the straight path between two points.
pub data ExactPoint { from: Point, to: Point, along: Fraction }

pub fn ExactPoint.distance(self, point: Point) -> Distance {
  offset = point.to(@from)
  step = @from.to(@to)
  x = big.Integer.from_i128(i128(offset.x) * @along.whole + i128(step.x) * @along.part)
  y = big.Integer.from_i128(i128(offset.y) * @along.whole + i128(step.y) * @along.part)
  whole = big.Integer.from_int(@along.whole)
  Distance { numerator: x.mul(x).add(y.mul(y)), denominator: whole.mul(whole) }
}

// Returns how far it is from the straight stretch between two points, which have to differ.
pub fn ExactPoint.distance_from_line(self, a: Point, b: Point) -> Distance {
  line = a.to(b)
  if @scaled_dot(a, line) <= 0 { return @distance(a) }
  if @scaled_dot(b, line) >= 0 { return @distance(b) }

  area = big.Integer.from_i128(@scaled_dot(a, Vector { x: -line.y, y: line.x }))
  whole = big.Integer.from_int(@along.whole)
  length = big.Integer.from_int(geometry.dot(line, line))
  Distance { numerator: area.mul(area), denominator: whole.mul(whole).mul(length) }
}

// The dot product of `direction` and the way from `origin` to this place, times `along.whole`.
pub fn ExactPoint.scaled_dot(self, origin: Point, direction: Vector) -> i128 {
  Fraction { part, whole } = @along
  i128(geometry.dot(origin.to(@from), direction)) * (whole - part)
    + i128(geometry.dot(origin.to(@to), direction)) * part
}
