// How the model boats in this folder steer. They go by angles, and know nothing about rays or
// canceling.
import math { pi, tau }
import ../course { Mark }
import ../geometry { Point }
import ../helpers { Points, at }

pub type Cell = Int where -6 <= it <= 6

// How far a boat gets along one straight part of her track.
pub type Tenths = Int where 1 <= it <= 9

// This is near a mark, even on the shortest leg.
pub const radius = 10.0

fn bearing(from: Point, to: Point) -> F64 { F64(to.y - from.y).atan2(F64(to.x - from.x)) }

fn whole(meters: F64) -> Int { meters.round().to_int() else panic("the course is small") }

// Returns where the legs begin and end, on a course whose line has its middle at (0, 0).
pub fn corners_of(marks: [Mark]) -> List<Point> {
  rounded = marks.filter(each => each.manner == :round)
  [at(0, 0)] + rounded.map(each => each.buoy.point) + [at(0, 0)]
}

// Returns how far to steer around a mark, in its required direction, from the leg before it to the
// leg after. Going straight on takes half a circle. A bend away from the mark takes less, but one
// of a right angle or more is made by going the long way around.
pub fn sweep(from: Point, mark: Mark, to: Point) -> F64 {
  leftward = bearing(mark.buoy.point, to) - bearing(from, mark.buoy.point)
  var turn = if mark.side == :port { leftward } else { -leftward }
  while turn <= -pi / 2.0 + 1e-9 { turn += tau }
  while turn > 1.5 * pi + 1e-9 { turn -= tau }
  pi + turn
}

// Returns points around a mark, beginning on the leg before it.
pub fn arc(from: Point, mark: Mark, angle: F64) -> Points {
  center = mark.buoy.point
  leftward = if mark.side == :port { angle } else { -angle }
  List.filled_by(17, i => {
    toward = bearing(center, from) + leftward * F64(i) / 16.0
    (center.x + whole(radius * toward.cos()), center.y + whole(radius * toward.sin()))
  })
}

// A boat's mistake. Each model draws from those that it can judge. A proper rounding is `none`.
pub type Slip =
  | cuts_inside  // She goes just by the buoy's wrong side.
  | turns_short  // She turns with a ninth of the leg to go.
  | wrong_way    // She goes right around it, backward.
  | extra_circle
  | unwinds  // She cuts inside, goes on to the next mark, retraces that and rounds properly.
  | turns_back_early  // She heads for the finish from part of the way along a leg.
  | lap_short  // She heads for the finish straight from a mark.
  | retires  // She stops on her way to a mark.

// Returns her way at a mark that she should steer `angle` around.
pub fn way_around(from: Point, mark: Mark, angle: F64, slip: Slip?) -> Points {
  here = mark.buoy.point
  made = slip else return arc(from, mark, angle)
  match made {
    :cuts_inside => arc(from, mark, angle - tau)
    :wrong_way => arc(from, mark, angle - 2.0 * tau)
    :extra_circle => arc(from, mark, angle + tau)
    :turns_short => [(here.x + (from.x - here.x) / 9, here.y + (from.y - here.y) / 9)]
    :unwinds | :turns_back_early | :lap_short | :retires =>
      panic("that slip takes more than a way around one mark")
  }
}

pub fn part_way(from: (Int, Int), to: (Int, Int), tenths: Int) -> (Int, Int) {
  (from.0 + (to.0 - from.0) * tenths / 10, from.1 + (to.1 - from.1) * tenths / 10)
}

// Returns how far along the step it's nearest to the buoy, if that's within this many meters.
pub fn passes_within(meters: F64, buoy: Point, step: ((Int, Int), (Int, Int))) -> F64? {
  ((x, y), (to_x, to_y)) = step
  (east, north) = (F64(to_x - x), F64(to_y - y))
  ahead = F64(buoy.x - x) * east + F64(buoy.y - y) * north
  part = (ahead / max(east * east + north * north, 1.0)).clamp(0.0, 1.0)
  least = (F64(x - buoy.x) + part * east).hypot(F64(y - buoy.y) + part * north)
  if least <= meters + 1e-6 { part } else { none }
}
