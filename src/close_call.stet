// Finds where a boat came near enough to a mark or a line to be given the benefit of the doubt.
import ./course { Course, Margin }
import ./gate { Crossing }
import ./geometry { Point }
import ./track { Spot, Track }

// She may be given this crossing. She was `meters` from the buoy, rounded up, or from the start
// line if there's no buoy.
pub data CloseCall { crossing: Crossing, buoy: Point?, meters: Int }

// Returns every close call that her track offers, in order, whether or not its gate is due.
pub fn offers(course: Course, sailed: Track) -> List<CloseCall> {
  margin = course.plan.margin else return []
  if not course.is_racing(sailed.time_at(sailed.last_spot())) { return [] }
  gun = sailed.spot_at(course.plan.gun else 0)

  var found = List<CloseCall>()
  if start_at_gun(course, sailed, margin) is some(call) { found.push(call) }

  // A course of many laps has few buoys.
  var visits = Map<Point, List<(Spot, Int)>>()
  for position, drawn in course.gates {
    for buoy in [some(drawn.buoy), drawn.far_end()].filter_map(end => end) {
      if not visits.has(buoy) {
        visits[buoy] = sailed.visits(buoy, margin, gun)
          .map(spot => (spot, sailed.distance(spot, buoy).rounded_up()))
      }

      for (spot, meters) in visits[buoy] {
        found.push(CloseCall { crossing: given(position, spot), buoy, meters })
      }
    }
  }

  in_order(found)
}

pub fn given(position: Size, spot: Spot) -> Crossing {
  Crossing { gate: position, is_forward: true, spot, is_given: true }
}

fn start_at_gun(course: Course, sailed: Track, margin: Margin) -> CloseCall? {
  gun = try course.plan.gun
  spot = sailed.spot_at(gun)
  if sailed.time_at(spot) != gun or not course.gates[0].is_beyond_at(sailed, spot) { return none }

  (a, b) = course.plan.start.ends
  distance = sailed.distance_from_line(spot, a.point, b.point)
  if not distance.is_within(margin) { return none }
  CloseCall { crossing: given(0, spot), buoy: none, meters: distance.rounded_up() }
}

// If a line is offered twice at one spot, this keeps the nearer.
fn in_order(take calls: List<CloseCall>) -> List<CloseCall> {
  calls.sort_with((a, b) => a.crossing.precedes(b.crossing))
  var kept = List<CloseCall>()
  for call in calls {
    if edit kept.last() is some(last) and not last.crossing.precedes(call.crossing) {
      if call.meters < last.meters { last = call }
    } else {
      kept.push(call)
    }
  }

  kept
}
