// Exact geometry in whole meters, with x to the east and y to the north.
part geometry_proofs

// More than twice around the Earth, and small enough that no product overflows.
pub const max_coordinate = 100_000_000

pub type Coordinate = Int where -max_coordinate <= it <= max_coordinate
pub data Point { x: Coordinate, y: Coordinate }

// There's room for the sum of two steps between points.
type Offset = Int where -4 * max_coordinate <= it <= 4 * max_coordinate
pub data Vector { x: Offset, y: Offset }

pub fn Point.to(self, other: Point) -> Vector { Vector { x: other.x - @x, y: other.y - @y } }

// Rounds to whole meters.
pub fn midpoint(a: Point, b: Point) -> Point { Point { x: (a.x + b.x) / 2, y: (a.y + b.y) / 2 } }

// Positive if `b` points to the left of `a`, negative if to the right, and 0 if they're parallel.
pub fn cross(a: Vector, b: Vector) -> Int { a.x * b.y - a.y * b.x }

// Positive if the angle between the two is less than a right angle.
pub fn dot(a: Vector, b: Vector) -> Int { a.x * b.x + a.y * b.y }

// The point is exactly this far along the straight path from `from` to `to`.
pub spec fn is_along(point: Point, from: Point, to: Point, along: Fraction) -> Bool {
  (point.x - from.x) * along.whole == (to.x - from.x) * along.part
    and (point.y - from.y) * along.whole == (to.y - from.y) * along.part
}

// Whether the point is on the straight path from `from` to `to`, including its ends.
pub fn Point.lies_between(self, from: Point, to: Point) -> Bool {
  claim every along: Fraction {
    if is_along(self, from, to, along) { result }
  }

  claim if result { is_along(self, from, to, @nearest_along(from, to)) }

  min(from.x, to.x) <= @x <= max(from.x, to.x)
    and min(from.y, to.y) <= @y <= max(from.y, to.y)
    and cross(from.to(to), from.to(self)) == 0
}

// Whether the point is in the smallest upright box around the path, once that's widened all round.
pub fn Point.is_in_box(self, from: Point, to: Point, meters: Int) -> Bool {
  min(from.x, to.x) - meters <= @x <= max(from.x, to.x) + meters
    and min(from.y, to.y) - meters <= @y <= max(from.y, to.y) + meters
}

// How far something is along a straight path, from 0 at its beginning to 1 at its end.
pub data Fraction { part: Int, whole: Int } where 0 <= part <= whole and whole > 0

pub const beginning = Fraction { part: 0, whole: 1 }
pub const end = Fraction { part: 1, whole: 1 }

pub fn Fraction.is_less_than(self, other: Fraction) -> Bool {
  i128(@part) * other.whole < i128(other.part) * @whole
}

// Returns the number that is this far from `from` to `to`, rounded down.
pub fn Fraction.between(self, from: Int, to: Int) -> Int {
  Int(from + ((i128(to) - from) * @part).floor_div(@whole))
}

// Returns where the straight path from `from` to `to` comes nearest to the point.
pub fn Point.nearest_along(self, from: Point, to: Point) -> Fraction {
  step = from.to(to)
  part = dot(step, from.to(self))
  whole = dot(step, step)
  if part <= 0 { beginning } else if part >= whole { end } else { Fraction { part, whole } }
}
