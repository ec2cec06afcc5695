// A gate is what a boat has to cross: a ray drawn from a mark, or a line between two buoys.
part crossing_proofs, gate_proofs, meeting_proofs, reach_proofs

import ./geometry { Fraction, Point, Vector, cross, dot }
import ./track { Fix, Spot, Track }

// The side of the boat that a buoy is on as she passes it.
pub type Side = port | starboard

pub type Shape = ray | start_line | finish_line

// A gate reaches from its buoy in `direction`: without end for a ray, and exactly that far for a
// line. A boat crosses it forward if she leaves the buoy on `side`.
pub data Gate { shape: Shape, buoy: Point, direction: Vector, side: Side }
  where direction.x != 0 or direction.y != 0,
    shape == :ray
      or max((buoy.x + direction.x).abs(), (buoy.y + direction.y).abs()) <= geometry.max_coordinate

pub fn Gate.far_end(self) -> Point? {
  if @shape == :ray { return none }
  Point { x: @buoy.x + @direction.x, y: @buoy.y + @direction.y }
}

// Positive if the point is beyond the gate, negative if it's short of it, and 0 if it's in line.
pub fn Gate.lead(self, point: Point) -> Int {
  leftward = cross(@direction, @buoy.to(point))
  if @side == :port { leftward } else { -leftward }
}

// Whether a boat that gets beyond the gate at `first` is beyond it all the way to `last`. Going
// around its end takes her back, though it's no crossing.
pub fn Gate.stays_crossed(self, sailed: Track, first: Spot, last: Spot) -> Bool {
  @is_beyond_at(sailed, last)
    and sailed.fixes[first.index + 1..last.index + 1].all(fix => @lead(fix.point) > 0)
}

pub fn Gate.is_beyond_at(self, sailed: Track, spot: Spot) -> Bool { @scaled_lead(sailed, spot) > 0 }

// The spot's lead, times its `whole`.
fn Gate.scaled_lead(self, sailed: Track, spot: Spot) -> i128 {
  (from, to) = sailed.step(spot.index)
  Fraction { part, whole } = spot.along
  i128(@lead(from.point)) * (whole - part) + i128(@lead(to.point)) * part
}

// The boat is in line with the gate or beyond that line, on either side of the buoy.
pub spec fn Gate.is_reached_at(self, sailed: Track, spot: Spot) -> Bool {
  if spot.index >= sailed.fixes.size { return false }
  (from, to) = sailed.step(spot.index)
  Fraction { part, whole } = spot.along
  @lead(from.point) * (whole - part) + @lead(to.point) * part >= 0
}

// Returns the first spot from `first` to `last` at which the boat has drawn level with the gate, on
// either side of its buoy. She hasn't at a spot where she's leaving its line backward.
pub fn Gate.first_level(self, sailed: Track, first: Spot, last: Spot) -> Spot? {
  claim if result is some(spot) { @is_reached_at(sailed, spot) }

  lead = @scaled_lead(sailed, first)
  is_going_back = first.is_leaving and @lead(sailed.step(first.index).1.point) < 0
  if lead > 0 or (lead == 0 and not is_going_back) { return first }

  for index in first.index..=last.index {
    (from, to) = sailed.step(index)
    (before, after) = (@lead(from.point), @lead(to.point))
    if not (before < 0 <= after) { continue }
    spot = Spot { index, along: Fraction { part: -before, whole: after - before } }
    if not last.is_before(spot) { return spot }
  }

  none
}

// A point in line with a gate counts as being on one side, so a track that has a fix there crosses
// just once. A boat that waits on the start line hasn't started, and one that reaches any other
// gate has crossed it.
fn Gate.is_past(self, point: Point) -> Bool {
  if @shape == :start_line { @lead(point) > 0 } else { @lead(point) >= 0 }
}

// Whether a boat that stops on the gate only crosses it when she moves off.
fn Gate.is_crossed_on_leaving(self, is_forward: Bool) -> Bool {
  is_forward == (@shape == :start_line)
}

// Whether the gate reaches the endless line through `point`, which mustn't be parallel to it.
fn Gate.reaches(self, point: Point, heading: Vector) -> Bool {
  // They meet at `needed / length` times `direction` from the buoy.
  needed = cross(@buoy.to(point), heading)
  length = cross(@direction, heading)
  if length > 0 {
    needed >= 0 and (@shape == :ray or needed <= length)
  } else {
    needed <= 0 and (@shape == :ray or needed >= length)
  }
}

// Returns where the straight path crosses the gate, and whether it does so forward.
fn Gate.crossing(self, from: Point, to: Point) -> (Fraction, Bool)? {
  // The path crosses just if it changes sides, and has a place on the gate.
  claim (result is not none)
    == (@is_past(from) != @is_past(to)
      and any along: Fraction { @has(place_along(from, to, along)) })
  claim if result is some((along, _)) { @has(place_along(from, to, along)) }

  // Forward is with the buoy on the required side of the boat.
  claim if result is some((_, is_forward)) {
    to_port = cross(from.to(to), from.to(@buoy))
    to_port == 0 or is_forward == ((to_port > 0) == (@side == :port))
  }

  proof crossing_is_on_the_gate(self, from, to)
  if @is_past(from) == @is_past(to) or not @reaches(from, from.to(to)) { return none }
  (Fraction { part: @lead(from).abs(), whole: (@lead(to) - @lead(from)).abs() }, @is_past(to))
}

fn Gate.contains(self, point: Point) -> Bool {
  if @far_end() is some(far_end) { return point.lies_between(@buoy, far_end) }
  @lead(point) == 0 and dot(@direction, @buoy.to(point)) >= 0
}

fn Gate.contains_end_of(self, other: Gate) -> Bool {
  @contains(other.buoy) or (other.far_end() is some(far_end) and @contains(far_end))
}

// A place in the water that needn't be at whole meters: (x / scale, y / scale).
pub spec data Place { x: Int, y: Int, scale: Int }

// The place is `out / place.scale` times `direction` from the buoy, and the gate reaches that far.
pub spec fn Gate.has_at(self, place: Place, out: Int) -> Bool {
  place.scale > 0
    and 0 <= out
    and (@shape == :ray or out <= place.scale)
    and place.x == @buoy.x * place.scale + @direction.x * out
    and place.y == @buoy.y * place.scale + @direction.y * out
}

// How far out along a gate a place is, as in `has_at`.
spec data Extent { out: Int }

spec fn Gate.has(self, place: Place) -> Bool {
  any extent: Extent { @has_at(place, extent.out) }
}

spec fn place_along(from: Point, to: Point, along: Fraction) -> Place {
  Place {
    x: from.x * along.whole + (to.x - from.x) * along.part,
    y: from.y * along.whole + (to.y - from.y) * along.part,
    scale: along.whole,
  }
}

pub spec data Meeting { place: Place, out: Int, other_out: Int }

pub spec fn Gate.meets_at(self, other: Gate, meeting: Meeting) -> Bool {
  @has_at(meeting.place, meeting.out) and other.has_at(meeting.place, meeting.other_out)
}

pub spec fn Gate.is_apart_from(self, other: Gate) -> Bool {
  every meeting: Meeting { not @meets_at(other, meeting) }
}

// The place is strictly on the side of the line that its leg is on.
spec fn Gate.has_on_course_side(self, place: Place) -> Bool {
  leftward = @direction.x * (place.y - @buoy.y * place.scale)
    - @direction.y * (place.x - @buoy.x * place.scale)
  if (@side == :port) == (@shape == :start_line) { leftward > 0 } else { leftward < 0 }
}

// There's somewhere to cross this gate on the course side of the line, which is taken as extended.
pub spec fn Gate.is_within_reach(self, line: Gate) -> Bool {
  any place: Place { @has(place) and line.has_on_course_side(place) }
}

// Like `lead`, but positive on the side of a line that its leg is on.
fn Gate.course_lead(self, point: Point) -> Int {
  if @shape == :start_line { @lead(point) } else { -@lead(point) }
}

// Whether this ray's mark takes a boat off the course side of the line. It does if it isn't on that
// side itself, unless the straight leg between the line's middle and `corner` crosses the ray.
pub fn Gate.leads_over(self, line: Gate, corner: Point) -> Bool {
  require @shape == :ray, line.shape != :ray, line.course_lead(corner) > 0
  claim result or @is_within_reach(line)

  // This is twice as long, as the middle needn't be at whole meters.
  to_end = @buoy.to(line.buoy)
  to_middle = Vector { x: 2 * to_end.x + line.direction.x, y: 2 * to_end.y + line.direction.y }
  to_corner = @buoy.to(corner)

  // Seen from the mark, a boat on the leg swings past the ray, counterclockwise if it's to port.
  is_counterclockwise = (@side == :port) == (line.shape == :start_line)
  (first, last) = if is_counterclockwise { (to_middle, to_corner) } else { (to_corner, to_middle) }
  is_crossed =
    cross(first, last) > 0 and cross(first, @direction) > 0 and cross(@direction, last) > 0
  proof if is_crossed { heads_for_the_course_side(self, line, first, last) }
  proof reaches_the_course_side(self, line)
  line.course_lead(@buoy) <= 0 and not is_crossed
}

// Whether the two gates have any point in common.
pub fn Gate.meets(self, other: Gate) -> Bool {
  claim result == not @is_apart_from(other)

  proof meetings_are_found(self, other)
  proof found_ends_are_meetings(self, other)
  proof found_ends_are_meetings(other, self)
  proof found_crossing_is_a_meeting(self, other)
  if cross(@direction, other.direction) == 0 {
    return @contains_end_of(other) or other.contains_end_of(self)
  }

  @reaches(other.buoy, other.direction) and other.reaches(@buoy, @direction)
}

// `position` is the gate's, in the course. A boat is given a crossing for a close call.
pub data Crossing { position: Size, is_forward: Bool, spot: Spot, is_given: Bool = false }

pub fn Crossing.turn(self) -> Int {
  if @is_forward { 1 } else { -1 }
}

// The track's step crosses the gate, at that spot and in that direction.
pub spec fn Crossing.is_made(self, gates: [Gate], sailed: Track) -> Bool {
  if @is_given or @position >= gates.size or @spot.index >= sailed.fixes.size { return false }
  (from, to) = sailed.step(@spot.index)
  gates[@position].crossing(from.point, to.point) == (@spot.along, @is_forward)
    and @spot.is_leaving == gates[@position].is_crossed_on_leaving(@is_forward)
}

// Crossings at the very same spot are in the order of their gates, and then her own come first.
pub spec fn Crossing.precedes(self, other: Crossing) -> Bool {
  is_first_in_tie =
    @position < other.position or (@position == other.position and other.is_given and not @is_given)
  @spot.is_before(other.spot) or (not other.spot.is_before(@spot) and is_first_in_tie)
}

pub fn Crossing.is_before(self, other: Crossing) -> Bool {
  claim result == @precedes(other)

  if @spot.is_before(other.spot) { return true }
  not other.spot.is_before(@spot) and (@position, @is_given) < (other.position, other.is_given)
}

pub spec fn are_in_order(crossings: [Crossing]) -> Bool {
  every j in 0..crossings.size {
    every i in 0..j { crossings[i].precedes(crossings[j]) }
  }
}

// `part` is `all` with any number left out, given that `all` is in order.
pub spec fn are_some_of(part: [Crossing], all: [Crossing]) -> Bool {
  are_in_order(part) and every crossing in part { all.has(crossing) }
}

// Puts her own crossings and those that she's given into one list.
pub fn merged(own: [Crossing], given: [Crossing]) -> List<Crossing> {
  proved require are_in_order(own), are_in_order(given)
  proved require own.all(each => not each.is_given), given.all(each => each.is_given)
  claim are_in_order(result) and (given.size > 0 or result == own)
  claim every crossing: Crossing {
    result.has(crossing) == (own.has(crossing) or given.has(crossing))
  }

  var all = List<Crossing>(), next_own = 0, next_given = 0
  while next_own < own.size or next_given < given.size {
    invariant next_own <= own.size and next_given <= given.size and are_in_order(all)
    invariant every crossing: Crossing {
      all.has(crossing) == (own[..next_own].has(crossing) or given[..next_given].has(crossing))
    }

    invariant every done in all {
      (every i in next_own..own.size { done.precedes(own[i]) })
        and every i in next_given..given.size { done.precedes(given[i]) }
    }

    if next_given == given.size
        or (next_own < own.size and own[next_own].is_before(given[next_given])) {
      all.push(own[next_own])
      next_own += 1
    } else {
      all.push(given[next_given])
      next_given += 1
    }
  }

  all
}

// Returns every crossing of any of the gates, in the order in which the boat made them.
pub fn crossings(gates: [Gate], sailed: Track) -> List<Crossing> {
  claim every crossing: Crossing { result.has(crossing) == crossing.is_made(gates, sailed) }
  claim are_in_order(result)

  var found = List<Crossing>()
  for index in 0..sailed.fixes.size {
    // What has been found is just the crossings of the earlier steps, in order.
    invariant are_in_order(found) and every crossing: Crossing {
      found.has(crossing) == (crossing.is_made(gates, sailed) and crossing.spot.index < index)
    }

    (from, to) = sailed.step(index)
    earlier = found.size
    spec before = found
    for position, gate in gates {
      invariant earlier <= found.size and found[..earlier] == before
      invariant every crossing: Crossing {
        found[earlier..].has(crossing)
          == (crossing.is_made(gates, sailed)
            and crossing.spot.index == index
            and crossing.position < position)
      }

      if gate.crossing(from.point, to.point) is some((along, is_forward)) {
        spot = Spot { index, along, is_leaving: gate.is_crossed_on_leaving(is_forward) }
        found.push(Crossing { position, is_forward, spot })
      }
    }

    spec unsorted = found[earlier..]
    found[earlier..].sort_with((a, b) => a.spot.is_before(b.spot))
    proof spots_are_ordered(unsorted)
    proof sorted_step_is_in_order(unsorted, found[earlier..])

    // This step's crossings all come after those of the earlier steps.
    proof step_is_added(gates, sailed, index, before, found[earlier..])
  }

  found
}
