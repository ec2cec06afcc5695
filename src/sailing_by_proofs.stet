// The terms that the claims about sailing by are made in.
part of sailing_by

// The boat did come near both the mark and the next. Drawing level only counts for a mark to pass,
// and only in moving on from one.
spec fn Departure.is_from(self, course: Course, sailed: Track, position: Int) -> Bool {
  if not (1 <= position < course.plan.marks.size) { return false }
  (here, next) = (course.plan.marks[position - 1], course.plan.marks[position])
  (Vicinity { buoy: here.buoy.point, other: next.buoy.point }.has(sailed, @came_near)
      or (here.manner == :pass and course.gates[position].is_reached_at(sailed, @came_near)))
    and (Vicinity { buoy: next.buoy.point, other: here.buoy.point }.has(sailed, @moved_on)
      or (here.manner == :pass
        and next.manner == :pass
        and course.gates[position + 1].is_reached_at(sailed, @moved_on)))
}

// Each is of two marks in a row, and only lets her draw level where `is_from` does.
pub spec fn are_pairs_of(pairs: [MarkPair], course: Course) -> Bool {
  every index, pair in pairs { pair.position == index + 1 and pair.is_on(course) }
}

spec fn MarkPair.is_on(self, course: Course) -> Bool {
  if not (1 <= @position < course.plan.marks.size) { return false }
  (here, next) = (course.plan.marks[@position - 1], course.plan.marks[@position])
  @here.vicinity == Vicinity { buoy: here.buoy.point, other: next.buoy.point }
    and @next.vicinity == Vicinity { buoy: next.buoy.point, other: here.buoy.point }
    and (@here.abeam is none or (here.manner == :pass and @here.abeam == course.gates[@position]))
    and (@next.abeam is none
      or (here.manner == :pass
        and next.manner == :pass
        and @next.abeam == course.gates[@position + 1]))
}

spec fn Nearness.has(self, sailed: Track, spot: Spot) -> Bool {
  @vicinity.has(sailed, spot) or (@abeam is some(ray) and ray.is_reached_at(sailed, spot))
}

// After this crossing, she crosses the next ray forward and never back.
spec fn is_followed_by_pass(crossing: Crossing, crossings: [Crossing]) -> Bool {
  (any later in crossings {
    later.position == crossing.position + 1 and crossing.precedes(later)
  })
    and every later in crossings {
      later.position != crossing.position + 1 or not crossing.precedes(later) or later.is_forward
    }
}

spec fn Departure.may_leave_out(self, crossing: Crossing, crossings: [Crossing]) -> Bool {
  not crossing.spot.is_before(@moved_on) and not is_followed_by_pass(crossing, crossings)
}

// If she never crosses the next ray forward after moving on, none of this mark's ray counts since.
spec fn Departure.is_obeyed(
  self,
  position: Int,
  crossings: [Crossing],
  counted: [Crossing],
) -> Bool {
  (any later in crossings {
    later.position == position + 1 and later.is_forward and not later.spot.is_before(@moved_on)
  })
    or every crossing in counted {
      crossing.position != position or crossing.spot.is_before(@moved_on)
    }
}

// From this index on, the next ray is crossed forward and never back.
spec fn passes_from(crossings: [Crossing], position: Int, first: Int) -> Bool {
  first >= 0
    and (any i in first..crossings.size { crossings[i].position == position + 1 })
    and every i in first..crossings.size {
      crossings[i].position != position + 1 or crossings[i].is_forward
    }
}

spec fn never_passes(crossings: [Crossing], position: Int) -> Bool {
  every crossing in crossings { crossing.position != position + 1 or not crossing.is_forward }
}
