// Finds where a boat came near enough to a mark or a line to be given the benefit of the doubt.
import ./course { Course, Margin }
import ./gate { Crossing }
import ./geometry { Point }
import ./track { Spot, Track }

// She may be given this crossing. She was `meters` from the buoy, rounded up, or from the start
// line if there's no buoy.
pub data CloseCall { crossing: Crossing, buoy: Point?, meters: Int }

// She's within the margin of the gate's buoy or its other end, or over the start line at the gun,
// and the limit hasn't passed.
pub spec fn is_close(crossing: Crossing, course: Course, sailed: Track) -> Bool {
  margin = course.plan.margin else return false
  drawn = course.gates.get(crossing.position) else return false
  spot = crossing.spot
  crossing.is_given
    and spot.index < sailed.fixes.size
    and course.is_in_time(sailed, spot)
    and (sailed.is_within(spot, drawn.buoy, margin)
      or (drawn.far_end() is some(end) and sailed.is_within(spot, end, margin))
      or (crossing.position == 0
        and course.plan.gun is some(gun)
        and sailed.time_at(spot) == gun
        and drawn.is_beyond_at(sailed, spot)))
}

pub spec fn are_in_order(calls: [CloseCall]) -> Bool {
  every j in 0..calls.size {
    every i in 0..j { calls[i].crossing.precedes(calls[j].crossing) }
  }
}

pub spec fn are_offered(calls: [CloseCall], course: Course, sailed: Track) -> Bool {
  every call in calls {
    call.crossing.is_forward and is_close(call.crossing, course, sailed)
  }
}

spec fn are_within(
  visits: Map<Point, List<(Spot, Int)>>,
  course: Course,
  sailed: Track,
  margin: Int,
) -> Bool {
  every buoy, found in visits {
    every visit in found {
      sailed.is_within(visit.0, buoy, margin) and course.is_in_time(sailed, visit.0)
    }
  }
}

// Returns every close call that her track offers, in order, whether or not its gate is due.
pub fn offers(course: Course, sailed: Track) -> List<CloseCall> {
  claim are_in_order(result)
  claim are_offered(result, course, sailed)

  margin = course.plan.margin else return []
  if not course.is_racing(sailed.time_at(sailed.last_spot())) { return [] }
  if course.plan.limit is some(limit) and limit < sailed.fixes[0].time { return [] }
  (first, last) = (course.race_beginning(sailed), course.race_end(sailed))

  var found = List<CloseCall>()
  if start_at_gun(course, sailed, margin) is some(call) { found.push(call) }

  // A course of many laps has few buoys.
  var visits = Map<Point, List<(Spot, Int)>>()
  for position, drawn in course.gates {
    invariant are_offered(found, course, sailed) and are_within(visits, course, sailed, margin)

    for buoy in [some(drawn.buoy), drawn.far_end()].filter_map(end => end) {
      invariant are_offered(found, course, sailed) and are_within(visits, course, sailed, margin)

      if not visits.has(buoy) {
        visits[buoy] = sailed.visits(buoy, margin, first, last)
          .map(spot => (spot, sailed.distance(spot, buoy).rounded_up()))
      }

      for (spot, meters) in visits[buoy] {
        invariant are_offered(found, course, sailed)

        found.push(CloseCall { crossing: given(position, spot), buoy, meters })
      }
    }
  }

  in_order(found)
}

pub fn given(position: Size, spot: Spot) -> Crossing {
  Crossing { position, is_forward: true, spot, is_given: true }
}

fn start_at_gun(course: Course, sailed: Track, margin: Margin) -> CloseCall? {
  claim if result is some(call) and course.plan.margin is not none {
    call.crossing.is_forward and is_close(call.crossing, course, sailed)
  }

  gun = try course.plan.gun
  spot = sailed.spot_at(gun)
  if sailed.time_at(spot) != gun or not course.gates[0].is_beyond_at(sailed, spot) { return none }

  (a, b) = course.plan.start.ends
  distance = sailed.exact_point(spot).distance_from_line(a.point, b.point)
  if not distance.is_within(margin) { return none }
  CloseCall { crossing: given(0, spot), buoy: none, meters: distance.rounded_up() }
}

// If a line is offered twice at one spot, this keeps the nearer.
fn in_order(take calls: List<CloseCall>) -> List<CloseCall> {
  claim are_in_order(result)
  claim every call in result { (old calls).has(call) }

  calls.sort_with((a, b) => {
    a.crossing.is_before(b.crossing)
      or (a.meters < b.meters and not b.crossing.is_before(a.crossing))
  })

  var kept = List<CloseCall>()
  for call in calls {
    invariant are_in_order(kept) and every each in kept { calls.has(each) }

    if kept.last() is some(last) {
      if not last.crossing.is_before(call.crossing) { continue }
      prove every each in kept { each.crossing.precedes(call.crossing) }
    }

    kept.push(call)
  }

  kept
}
