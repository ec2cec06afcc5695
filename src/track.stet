// A boat's track. She is taken to sail straight, at a steady speed, from each fix to the next.
import ./distance { Distance, ExactPoint }
import ./geometry { Fraction, Point }

// Seconds since the midnight before the race.
pub type Time = Int where it >= 0

pub data Fix { time: Time, point: Point }

pub data Track { fixes: List<Fix> }
  where fixes.size > 0 and every i in 1..fixes.size { fixes[i - 1].time <= fixes[i].time }

// An exact place on a track, part of the way from the fix with this index to the next. A boat
// reaches a place before she leaves it, whether or not it has a fix.
pub data Spot { index: Size, along: Fraction, is_leaving: Bool = false }

pub const first_spot = Spot { index: 0, along: geometry.beginning }

pub fn Spot.is_before(self, other: Spot) -> Bool {
  spec ahead = other.along.part * @along.whole - @along.part * other.along.whole
  claim if @index < other.index or (@index == other.index and ahead > 0) { result }
  claim if @index > other.index or (@index == other.index and ahead < 0) { not result }

  if @index != other.index { return @index < other.index }
  if other.is_leaving and not @is_leaving { return not other.along.is_less_than(@along) }
  @along.is_less_than(other.along)
}

pub fn Spot.leaving(self) -> Spot { Spot { ..self, is_leaving: true } }

pub fn Track.last_spot(self) -> Spot { Spot { index: @fixes.size - 1, along: geometry.end } }

// Returns a fix and the next one. The boat stays at her last fix, so that one is its own next.
pub fn Track.step(self, index: Size) -> (Fix, Fix) {
  claim result.0 == @fixes[index] and result.1 == (@fixes.get(index + 1) else result.0)

  (@fixes[index], @fixes[min(index + 1, @fixes.size - 1)])
}

// The boat gets to the spot exactly at this time, or after it.
pub spec fn Track.is_from(self, time: Int, spot: Spot) -> Bool {
  if spot.index >= @fixes.size { return false }
  (from, to) = @step(spot.index)
  (to.time - from.time) * spot.along.part >= (time - from.time) * spot.along.whole
}

// She gets to the spot exactly at this time, or before it. Leaving where she then is takes longer,
// unless her next fix has that time too.
pub spec fn Track.is_by(self, time: Int, spot: Spot) -> Bool {
  if spot.index >= @fixes.size { return false }
  (from, to) = @step(spot.index)
  lateness = (to.time - from.time) * spot.along.part - (time - from.time) * spot.along.whole
  to.time <= time or lateness < 0 or (lateness == 0 and not spot.is_leaving)
}

// Returns when the boat was at this spot, rounded down to seconds.
pub fn Track.time_at(self, spot: Spot) -> Time {
  claim every time: Time { (result >= time) == @is_from(time, spot) }
  claim every time: Time {
    if @is_by(time, spot) { result <= time }
  }

  (from, to) = @step(spot.index)
  spot.along.between(from.time, to.time)
}

pub proof fn time_goes_forward(sailed: Track, time: Int, earlier: Spot, later: Spot) {
  require not later.is_before(earlier), later.index < sailed.fixes.size
  claim if sailed.is_from(time, earlier) { sailed.is_from(time, later) }

  if earlier.index < later.index { fixes_go_forward(sailed, earlier.index + 1, later.index) }
}

proof fn fixes_go_forward(sailed: Track, earlier: Int, later: Int) {
  require 0 <= earlier <= later < sailed.fixes.size
  claim sailed.fixes[earlier].time <= sailed.fixes[later].time
}

// Returns when and where the boat was at this spot, rounded down to seconds and meters.
pub fn Track.fix_at(self, spot: Spot) -> Fix {
  (from, to) = @step(spot.index)
  Fix {
    time: @time_at(spot),
    point: Point {
      x: spot.along.between(from.point.x, to.point.x),
      y: spot.along.between(from.point.y, to.point.y),
    },
  }
}

// Returns where the boat first was at this time, or the track's end that is nearest to it.
pub fn Track.spot_at(self, time: Time) -> Spot {
  claim every later: Time {
    if max(time, @fixes[0].time) <= later { @is_by(later, result) }
  }

  next = @fixes.find_where(fix => fix.time >= time) else return @last_spot()
  if next == 0 { return first_spot }
  (from, to) = @step(next - 1)
  Spot { index: next - 1, along: Fraction { part: time - from.time, whole: to.time - from.time } }
}

// Returns where the boat last was at this time, or the track's end that is nearest to it.
pub fn Track.last_spot_at(self, time: Time) -> Spot {
  claim if time < @fixes[0].time { result == first_spot }
  claim every spot: Spot {
    if @fixes[0].time <= time and spot.index < @fixes.size and not result.is_before(spot) {
      @is_by(time, spot)
    }
  }

  claim every spot: Spot {
    if spot.index < @fixes.size - 1 and @is_by(time, spot) { not result.is_before(spot) }
  }

  next = @fixes.partition_point(fix => fix.time <= time)
  prove every i in 0..@fixes.size { (@fixes[i].time <= time) == (i < next) }
  if next == @fixes.size { return @last_spot() }
  if next == 0 { return first_spot }
  (from, to) = @step(next - 1)
  Spot { index: next - 1, along: Fraction { part: time - from.time, whole: to.time - from.time } }
}

// The point is at one of the fixes, or on the straight path between two in a row.
pub spec fn Track.passes_through(self, point: Point) -> Bool {
  point == @fixes[@fixes.size - 1].point
    or any i in 0..@fixes.size - 1 { point.lies_between(@fixes[i].point, @fixes[i + 1].point) }
}

// Returns where the track first passes exactly through the point.
pub fn Track.first_touch(self, point: Point) -> Spot? {
  claim (result is not none) == @passes_through(point)

  for index in 0..@fixes.size {
    (from, to) = @step(index)
    if point.lies_between(from.point, to.point) {
      return Spot { index, along: point.nearest_along(from.point, to.point) }
    }
  }

  none
}

pub fn Track.exact_point(self, spot: Spot) -> ExactPoint {
  (from, to) = @step(spot.index)
  ExactPoint { from: from.point, to: to.point, along: spot.along }
}

pub fn Track.distance(self, spot: Spot, point: Point) -> Distance {
  @exact_point(spot).distance(point)
}

// Returns the spot from `first` to `last` that is nearest to the point, or the earliest in a tie.
pub fn Track.nearest(self, point: Point, first: Spot, last: Spot) -> Spot {
  var nearest = first, least = @distance(first, point)
  for index in first.index..=last.index {
    spot = @nearest_on_step(index, point, first, last)
    away = @distance(spot, point)
    if away.is_less_than(least) {
      nearest = spot
      least = away
    }
  }

  nearest
}

pub fn Track.nearest_on_step(self, index: Size, point: Point, first: Spot, last: Spot) -> Spot {
  claim result == first or not last.is_before(result)

  (from, to) = @step(index)
  spot = Spot { index, along: point.nearest_along(from.point, to.point) }
  if spot.is_before(first) { first } else if last.is_before(spot) { last } else { spot }
}

pub spec fn Track.is_within(self, spot: Spot, point: Point, meters: Int) -> Bool {
  if spot.index >= @fixes.size { return false }
  (from, to) = @step(spot.index)
  Fraction { part, whole } = spot.along
  x = (from.point.x - point.x) * whole + (to.point.x - from.point.x) * part
  y = (from.point.y - point.y) * whole + (to.point.y - from.point.y) * part
  x * x + y * y <= (whole * whole) * (meters * meters)
}

// A visit is an unbroken stretch of the track, from `first` to `last`, within this many meters of
// the point. Returns where each one first comes nearest to it.
pub fn Track.visits(self, point: Point, meters: Int, first: Spot, last: Spot) -> List<Spot> {
  claim every spot in result { @is_within(spot, point, meters) }
  claim every spot in result { spot == first or not last.is_before(spot) }

  var visits = List<Spot>()
  var least: Distance? = none  // This is none between visits.
  for index in first.index..=last.index {
    // This rules out most steps without the cost of a Distance.
    (from, to) = @step(index)
    if not point.is_in_box(from.point, to.point, meters) { continue }

    spot = @nearest_on_step(index, point, first, last)
    away = @distance(spot, point)
    if not away.is_within(meters) { continue }
    prove @is_within(spot, point, meters)
    if least is none or (least is some(before) and away.is_less_than(before)) {
      if least is not none { _ = visits.pop() }
      visits.push(spot)
      least = away
    }

    if not distance.between(point, to.point).is_within(meters) { least = none }
  }

  visits
}

// Returns the earliest and the latest spot that pass the test, of these two and the fixes between.
pub fn span(first: Spot, last: Spot, passes: fn(Spot) -> Bool) -> (Spot, Spot)? {
  var from = first, to = last
  while not passes(from) {
    if from == last { return none }
    from = if from.index < last.index {
      Spot { index: from.index + 1, along: geometry.beginning }
    } else {
      last
    }
  }

  while not passes(to) {
    to = if from.index < to.index {
      Spot { index: to.index - 1, along: geometry.end }
    } else {
      from
    }
  }

  (from, to)
}
