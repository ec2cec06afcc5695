// Tells when a boat that crosses the finish line is only racing on to her next mark.
//
// The string can't tell: a boat on her way up a later lap looks like one that's a lap short.
import ./course { Course }
import ./gate { Crossing, Gate }
import ./geometry { dot }
import ./taut { TautString }
import ./thresholds { Vicinity, gains_a_quarter }
import ./track { Spot, Track }

// A boat's way to the gate at this position.
data Leg { position: Int, began: Spot }

// `over_line` has a wrong boat's forward crossings of the finish line, since the last mark that she
// got right. Returns the last that isn't just on her way to a mark.
pub fn last_finish(
  course: Course,
  sailed: Track,
  string: TautString,
  crossings: [Crossing],
  over_line: [Crossing],
) -> Spot? {
  claim if result is some(spot) {
    any crossing in over_line { crossing.spot == spot }
  }

  last = (try over_line.last()).spot
  leg = leg_at(string, last)
  if not is_beyond_line(course, leg.position)
      or leg.has_mistake_by(string, last)
      or leg.rounds_another_by(course, sailed, crossings, last) {
    return last
  }

  // `nearest` is where she comes nearest to the mark from `until` on.
  buoy = course.plan.point(leg.position)
  var until = course.race_end(sailed), nearest = until
  for crossing in reverse over_line {
    spot = crossing.spot
    if not leg.began.is_before(spot) { break }
    earlier = sailed.nearest(buoy, spot, until)
    if sailed.distance(earlier, buoy).is_less_than(sailed.distance(nearest, buoy)) {
      nearest = earlier
    }

    if not gains_a_quarter(sailed, buoy, spot, nearest) { return spot }
    until = spot
  }

  none
}

fn is_beyond_line(course: Course, position: Int) -> Bool {
  mark = course.plan.mark(position) else return false
  course.gates[course.plan.finish_position()].lead(mark.buoy.point) > 0
}

// She may have been on a later leg than the string's, if she has since gone back past a mark.
fn leg_at(string: TautString, spot: Spot) -> Leg {
  retreat = string.retreats.first_where(each => {
    each.made.position >= string.due()
      and each.made.spot.is_before(spot)
      and spot.is_before(each.undone.spot)
  })

  if retreat?.made is some(passed) {
    return Leg { position: passed.position + 1, began: passed.spot }
  }

  Leg { position: string.due(), began: string.leg_began() else panic("she has started") }
}

// A mistake that she unwinds, however much later, isn't among the strays.
fn Leg.has_mistake_by(self, string: TautString, spot: Spot) -> Bool {
  string.strays.any(stray => stray.spot.is_before(spot)) or string.retreats.any(each => {
    each.made.position == @position
      and @began.is_before(each.made.spot)
      and each.undone.spot.is_before(spot)
  })
}

// A rounding that she later unwinds isn't one.
fn Leg.rounds_another_by(
  self,
  course: Course,
  sailed: Track,
  crossings: [Crossing],
  spot: Spot,
) -> Bool {
  plan = course.plan
  lasting = rounded(course, sailed, crossings, @began, course.race_end(sailed))
  rounded(course, sailed, crossings, @began, spot).any(position => {
    // In leaving her last mark, she may cross the ray that its buoy has on another lap.
    buoy = plan.point(position)
    lasting.has(position)
      and buoy != plan.point(@position)
      and (position == @position - 1 or buoy != plan.point(@position - 1))
  })
}

// Whether a boat that crosses the finish line at this spot races on to the mark at this position.
// She does if she heads for it, and rounds it or later any other. If not, the rest of her track is
// her way home.
pub fn sails_another_leg(
  course: Course,
  sailed: Track,
  crossings: [Crossing],
  position: Int,
  spot: Spot,
) -> Bool {
  (buoy, end) = (course.plan.point(position), course.race_end(sailed))
  nearest = sailed.nearest(buoy, spot, end)
  if not gains_a_quarter(sailed, buoy, spot, nearest) { return false }

  // Her track may end in the middle of the rounding.
  line = course.plan.point(course.plan.finish_position())
  Vicinity { buoy, other: line }.contains(sailed, end)
    or rounded(course, sailed, crossings, spot, end).has(position)
    or not rounded(course, sailed, crossings, nearest, end).is_empty()
}

// Returns the positions of the marks that she rounds, either way, from `first` to `last`. A ray may
// run across her leg, so crossing it only counts if she comes from behind its buoy and goes back
// behind it.
fn rounded(
  course: Course,
  sailed: Track,
  crossings: [Crossing],
  first: Spot,
  last: Spot,
) -> Set<Int> {
  var positions = Set<Int>()
  for position, at_ray in between(crossings, first, last).group_by(each => each.position) {
    if course.plan.mark(position)?.manner != :round { continue }

    // She has to be further behind than any margin, or going close by the buoy would be rounding
    // it.
    Gate { buoy, direction, .. } = course.gates[position]
    depth = i128(course.plan.margin else 0) * (dot(direction, direction).isqrt() + 1)
    (from, to) = track.span(first, last, spot => {
      sailed.exact_point(spot).scaled_dot(buoy, direction) < -depth * spot.along.whole
    }) else continue

    if between(at_ray, from, to).sum(each => each.turn()) != 0 { positions.add(position) }
  }

  positions
}

fn between(crossings: [Crossing], first: Spot, last: Spot) -> List<Crossing> {
  crossings.filter(each => first.is_before(each.spot) and each.spot.is_before(last))
}
