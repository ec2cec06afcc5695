// The distances at which the rules for blame decide. Each is a share of a distance on the course,
// and is compared exactly.
import ./course { Course }
import ./distance
import ./geometry { Fraction, Point, cross, dot }
import ./track { Spot, Track }

// A boat is near a buoy within one of this many parts of the way to another point.
const near_parts = 4

// Where a boat is near the buoy: at most a quarter as far from it as `other` is.
pub data Vicinity { buoy: Point, other: Point }

// Claims use this, which has its own quarter so that it checks `near_parts`.
pub spec fn Vicinity.has(self, sailed: Track, spot: Spot) -> Bool {
  if spot.index >= sailed.fixes.size { return false }
  (from, to) = sailed.step(spot.index)
  Fraction { part, whole } = spot.along
  x = (from.point.x - @buoy.x) * whole + (to.point.x - from.point.x) * part
  y = (from.point.y - @buoy.y) * whole + (to.point.y - from.point.y) * part
  16 * (x * x + y * y) <= dot(@buoy.to(@other), @buoy.to(@other)) * (whole * whole)
}

pub fn Vicinity.contains(self, sailed: Track, spot: Spot) -> Bool {
  claim if result { @has(sailed, spot) }

  reach = distance.between(@buoy, @other).divided_by(near_parts)
  not reach.is_less_than(sailed.distance(spot, @buoy))
}

// Whether the straight path from `from` to `to` comes into it. This takes no big numbers.
fn Vicinity.meets_path(self, from: Point, to: Point) -> Bool {
  leg = i128(dot(@buoy.to(@other), @buoy.to(@other)))
  along = @buoy.nearest_along(from, to)
  if along == geometry.beginning or along == geometry.end {
    offset = @buoy.to(if along == geometry.end { to } else { from })
    return near_parts * near_parts * i128(dot(offset, offset)) <= leg
  }

  step = from.to(to)
  area = i128(cross(step, from.to(@buoy)))
  near_parts * near_parts * area * area <= leg * dot(step, step)
}

// Returns some spot on the boat's first visit from `first` to `last`, no later than where that
// visit is nearest. An added fix may move it.
pub fn Vicinity.spot_on_first_visit(self, sailed: Track, first: Spot, last: Spot) -> Spot? {
  claim if result is some(spot) { @has(sailed, spot) }

  for index in first.index..=last.index {
    // This rules out most steps without the cost of a Distance.
    (from, to) = sailed.step(index)
    if not @meets_path(from.point, to.point) { continue }

    spot = sailed.nearest_on_step(index, @buoy, first, last)
    if @contains(sailed, spot) { return spot }
  }

  none
}

// Returns where that first visit begins, which an added fix doesn't move. That needn't be a
// fraction of its step, so it's rounded up to one of about 2^60 parts. If it is one, its
// denominator divides `unit`, and it's exact.
pub fn Vicinity.beginning_of_first_visit(self, sailed: Track, first: Spot, last: Spot) -> Spot? {
  near = try @spot_on_first_visit(sailed, first, last)
  (from, to) = sailed.step(near.index)
  step = from.point.to(to.point)
  unit = max(near_parts * dot(step, step), 1)
  whole = (1 << 60) / unit * unit

  var low = 0, high = whole
  while low < high {
    middle = Spot { index: near.index, along: Fraction { part: (low + high) / 2, whole } }
    if middle.is_before(near) and not @contains(sailed, middle) {
      low = middle.along.part + 1
    } else {
      high = middle.along.part
    }
  }

  spot = Spot { index: near.index, along: Fraction { part: low, whole } }
  if spot.is_before(first) { first } else if near.is_before(spot) { near } else { spot }
}

// Whether, from `first` to `last`, the boat gets more than half as far from `origin` as `goal` is.
pub fn goes_halfway(sailed: Track, origin: Point, goal: Point, first: Spot, last: Spot) -> Bool {
  halfway = distance.between(origin, goal).divided_by(2)
  for index in first.index..last.index {
    if halfway.is_less_than(sailed.distance(Spot { index, along: geometry.end }, origin)) {
      return true
    }
  }

  [first, last].any(spot => halfway.is_less_than(sailed.distance(spot, origin)))
}

// Whether her race begins further from the start line's middle than half the way to the first mark.
pub fn is_late(course: Course, sailed: Track) -> Bool {
  spot = course.race_beginning(sailed)
  goes_halfway(sailed, course.plan.point(0), course.plan.point(1), spot, spot)
}

// Whether the boat is at most three quarters as far from the point at `later` as she is at `spot`.
pub fn gains_a_quarter(sailed: Track, point: Point, spot: Spot, later: Spot) -> Bool {
  not sailed.distance(spot, point)
    .divided_by(4)
    .is_less_than(sailed.distance(later, point).divided_by(3))
}
