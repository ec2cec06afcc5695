// Decides whether a boat sailed the course.
import ./course { Buoy, Course }
import ./gate { Crossing }
import ./taut { TautString }
import ./track { Spot, Track }

// A place where a track passes exactly through a buoy.
pub data Touch { buoy: Buoy, spot: Spot }

// `wrong` has the first gate that the boat's string doesn't go through as it should.
pub type Verdict = sailed | wrong(gate: Int) | review(Touch)

pub data Judgment {
  verdict: Verdict,
  start: Spot?,
  finish: Spot?,
  crossings: List<Crossing>,  // All of them, including any before the gun.
  string: TautString,
}

pub fn judge(course: Course, sailed: Track) -> Judgment {
  crossings = gate.crossings(course.gates, sailed)
  racing = crossings.filter(crossing => course.is_racing(sailed.fix_at(crossing.spot).time))
  string = race(course.gates.size, racing)

  verdict: Verdict = if first_touch(course.plan.buoys, sailed) is some(touch) {
    :review(touch)
  } else if string.is_finished() {
    :sailed
  } else {
    :wrong(string.due())
  }

  start = string.passed.last_where(crossing => crossing.gate == 0)?.spot
  Judgment { verdict, start, finish: finish(string, racing), crossings, string }
}

fn first_touch(buoys: [Buoy], sailed: Track) -> Touch? {
  var first: Touch? = none
  for buoy in buoys {
    spot = sailed.first_touch(buoy.point) else continue
    if first is some(earlier) and not spot.is_before(earlier.spot) { continue }
    first = Touch { buoy, spot }
  }

  first
}

// Returns the string to judge a boat by. For one that didn't finish, it takes some care to tell
// whether she started, since she may have crossed the start line later in the race.
fn race(gate_count: Size, crossings: [Crossing]) -> TautString {
  string = taut.pull_tight(gate_count, crossings)
  if string.is_finished() { return string }

  // If she'd have got further with a free start, she set off around the course without one.
  free_start = Crossing { gate: 0, is_forward: true, spot: track.first_spot }
  excused = taut.pull_tight(gate_count, [free_start] + crossings.filter(other => other.gate != 0))
  if excused.due() > max(string.due(), 1) { return taut.pull_tight(gate_count, []) }

  // If she started, and came home over the same line with no mark rounded, she still started.
  if string.due() == 0 and excused.strays.is_empty() and string.retreats.last() is some(home) {
    return taut.pull_tight(
      gate_count,
      crossings.filter(crossing => crossing.spot.is_before(home.undone.spot)),
    )
  }

  string
}

// A boat that started and went wrong is given her last crossing of the finish line since then.
fn finish(string: TautString, crossings: [Crossing]) -> Spot? {
  last_passed = try string.passed.last()
  if string.is_finished() { return last_passed.spot }

  crossings.last_where(crossing => {
    crossing.gate == string.gate_count - 1
      and crossing.is_forward
      and last_passed.spot.is_before(crossing.spot)
  })?.spot
}
