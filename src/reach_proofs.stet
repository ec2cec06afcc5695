// Proves that a ray which the straight leg crosses can be crossed on the course side of its line.
part of gate

// How much further a step takes a boat to the course side of the line.
spec fn Gate.gain(self, step: Vector) -> Int {
  leftward = cross(@direction, step)
  if (@side == :port) == (@shape == :start_line) { leftward } else { -leftward }
}

// The ray points between two steps, of which one gains and neither loses. So it gains too.
proof fn heads_for_the_course_side(ray: Gate, line: Gate, first: Vector, last: Vector) {
  require cross(first, last) > 0, cross(first, ray.direction) > 0, cross(ray.direction, last) > 0
  claim if line.gain(first) >= 0
      and line.gain(last) >= 0
      and line.gain(first) + line.gain(last) > 0 {
    line.gain(ray.direction) > 0
  }

  prove cross(first, last) * line.gain(ray.direction)
    == cross(ray.direction, last) * line.gain(first) + cross(first, ray.direction) * line.gain(last)
}

proof fn reaches_the_course_side(ray: Gate, line: Gate) {
  require ray.shape == :ray

  spec lead = line.course_lead(ray.buoy)
  claim if lead > 0 or line.gain(ray.direction) > 0 { ray.is_within_reach(line) }

  out = max(1 - lead, 0)
  place = ray.place_at(out, 1)
  prove ray.has_at(place, Extent { out }.out)
}
