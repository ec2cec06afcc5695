// Proves that `meets` finds any place that two gates have in common, and finds nothing else.
part of gate

proof fn meetings_are_found(gate: Gate, other: Gate) {
  spec is_parallel = cross(gate.direction, other.direction) == 0
  spec is_found = if is_parallel {
    gate.contains(other.buoy) or other.contains_end_of(gate)
  } else {
    gate.reaches(other.buoy, other.direction) and other.reaches(gate.buoy, gate.direction)
  }

  claim is_found or gate.is_apart_from(other)

  prove every meeting: Meeting {
    if gate.meets_at(other, meeting) { is_found }
  } by {
    if is_parallel {
      overlap_holds_an_end(gate, other, meeting)
    } else {
      // Each of the two reaches the other's line.
      reaches_the_meeting(gate, other, meeting)
      reaches_the_meeting(other, gate, meeting.swapped())
    }
  }
}

proof fn reaches_the_meeting(gate: Gate, other: Gate, meeting: Meeting) {
  require gate.meets_at(other, meeting), cross(gate.direction, other.direction) != 0
  claim gate.reaches(other.buoy, other.direction)

  needed = cross(gate.buoy.to(other.buoy), other.direction)
  length = cross(gate.direction, other.direction)
  prove needed * meeting.place.scale == length * meeting.out
}

// The point is `part / whole` times `direction` from the buoy.
proof fn contains_what_it_reaches(gate: Gate, point: Point, part: Int, whole: Int) {
  require whole > 0, 0 <= part, gate.shape == :ray or part <= whole
  require (point.x - gate.buoy.x) * whole == gate.direction.x * part
  require (point.y - gate.buoy.y) * whole == gate.direction.y * part
  claim gate.contains(point)
}

// Where parallel gates overlap, one of them has an end of the other.
proof fn overlap_holds_an_end(gate: Gate, other: Gate, meeting: Meeting) {
  require gate.meets_at(other, meeting), cross(gate.direction, other.direction) == 0
  claim gate.contains(other.buoy) or other.contains_end_of(gate)

  // The other's direction is `part / whole` of this gate's.
  part = dot(gate.direction, other.direction)
  whole = dot(gate.direction, gate.direction)
  prove other.direction.x * whole == gate.direction.x * part

  // Its buoy is `out / (scale * whole)` of the way out along this gate.
  scale = meeting.place.scale
  out = meeting.out * whole - meeting.other_out * part
  if whole == 0 {
    contains_what_it_reaches(other, gate.buoy, meeting.other_out, scale)
  } else if out < 0 {
    contains_what_it_reaches(other, gate.buoy, -out, scale * part)
  } else if gate.far_end() is some(far_end) and out > scale * whole {
    contains_what_it_reaches(other, far_end, out - scale * whole, -scale * part)
  } else {
    contains_what_it_reaches(gate, other.buoy, out, scale * whole)
  }
}

spec fn Meeting.swapped(self) -> Meeting {
  Meeting { place: @place, out: @other_out, other_out: @out }
}

spec fn Gate.place_at(self, out: Int, scale: Int) -> Place {
  Place { x: @buoy.x * scale + @direction.x * out, y: @buoy.y * scale + @direction.y * out, scale }
}

proof fn found_crossing_is_a_meeting(gate: Gate, other: Gate) {
  spec length = cross(gate.direction, other.direction)
  spec is_found = length != 0
    and gate.reaches(other.buoy, other.direction)
    and other.reaches(gate.buoy, gate.direction)
  claim if is_found { not gate.is_apart_from(other) }

  if is_found {
    out = cross(gate.buoy.to(other.buoy), other.direction).abs()
    other_out = cross(other.buoy.to(gate.buoy), gate.direction).abs()
    prove gate.meets_at(other, Meeting { place: gate.place_at(out, length.abs()), out, other_out })
  }
}

proof fn found_ends_are_meetings(gate: Gate, other: Gate) {
  claim if gate.contains_end_of(other) {
    not gate.is_apart_from(other) and not other.is_apart_from(gate)
  }

  if gate.contains(other.buoy) {
    found_end_is_a_meeting(gate, other, other.buoy, 0)
  } else if other.far_end() is some(far_end) and gate.contains(far_end) {
    found_end_is_a_meeting(gate, other, far_end, 1)
  }
}

proof fn found_end_is_a_meeting(gate: Gate, other: Gate, point: Point, end: Int) {
  require gate.contains(point)
  require (end == 0 and point == other.buoy) or (end == 1 and other.far_end() == point)
  claim not gate.is_apart_from(other) and not other.is_apart_from(gate)

  (out, scale) = if gate.far_end() is some(far_end) {
    along = point.nearest_along(gate.buoy, far_end)
    (along.part, along.whole)
  } else {
    (dot(gate.direction, gate.buoy.to(point)), dot(gate.direction, gate.direction))
  }

  meeting = Meeting { place: gate.place_at(out, scale), out, other_out: end * scale }
  prove meeting.place.x == point.x * scale and meeting.place.y == point.y * scale
  prove gate.meets_at(other, meeting) and other.meets_at(gate, meeting.swapped())
}
