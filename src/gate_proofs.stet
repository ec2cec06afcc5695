// Proves that adding a point along a track leaves its crossings as they were.
part of gate

// A fix that's added between two others neither makes nor loses a crossing, nor turns one around.
pub proof fn added_fix_keeps_the_crossing(gate: Gate, from: Point, added: Point, to: Point) {
  require added.lies_between(from, to)
  claim gate.crossing(from, added) is none or gate.crossing(added, to) is none
  claim gate.crossing(from, to).map(found => found.1)
    == (gate.crossing(from, added) else gate.crossing(added, to)).map(found => found.1)

  along = added.nearest_along(from, to)
  prove geometry.is_along(added, from, to, along)
  prove gate.lead(added) * along.whole
    == gate.lead(from) * (along.whole - along.part) + gate.lead(to) * along.part
  prove min(gate.lead(from), gate.lead(to))
    <= gate.lead(added)
    <= max(gate.lead(from), gate.lead(to))

  prove if along.part > 0 {
    gate.reaches(from, from.to(added)) == gate.reaches(from, from.to(to))
  } by {
    reaches_the_same_line(gate, from, from.to(to), from, from.to(added), along.part, along.whole)
  }

  prove if along.part < along.whole {
    gate.reaches(added, added.to(to)) == gate.reaches(from, from.to(to))
  } by {
    reaches_the_same_line(
      gate,
      from,
      from.to(to),
      added,
      added.to(to),
      along.whole - along.part,
      along.whole,
    )
  }
}

// `shorter` is `part / whole` of `heading`, and `other` is on the same line as `point`.
proof fn reaches_the_same_line(
  gate: Gate,
  point: Point,
  heading: Vector,
  other: Point,
  shorter: Vector,
  part: Int,
  whole: Int,
) {
  require part > 0, whole > 0, cross(point.to(other), heading) == 0
  require shorter.x * whole == heading.x * part, shorter.y * whole == heading.y * part
  claim gate.reaches(other, shorter) == gate.reaches(point, heading)

  prove cross(gate.direction, shorter) * whole == cross(gate.direction, heading) * part

  same_order(
    cross(gate.buoy.to(other), shorter),
    0,
    cross(gate.buoy.to(point), heading),
    0,
    part,
    whole,
  )
}

proof fn same_order(a: Int, b: Int, scaled_a: Int, scaled_b: Int, part: Int, whole: Int) {
  require part > 0, whole > 0, a * whole == scaled_a * part, b * whole == scaled_b * part
  claim (a < b) == (scaled_a < scaled_b) and (a > b) == (scaled_a > scaled_b)
}
