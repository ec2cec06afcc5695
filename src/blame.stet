// Decides which string a boat is judged by. If she didn't finish, the gate that's due on it is
// blamed.
import ./course { Course }
import ./gate { Crossing }
import ./laps
import ./racing_on
import ./sailing_by { Counted }
import ./taut { TautString }
import ./track { Spot, Track }

// These are described in `verdict.Judgment`.
pub data Ruling {
  string: TautString,
  finish: Spot?,
  sailed_on: Spot?,
  approach: Spot?,
  counted: ProofOnly<Counted?>,
}

pub spec fn is_forward_at(crossings: [Crossing], position: Int, spot: Spot) -> Bool {
  any crossing in crossings {
    crossing.gate == position and crossing.is_forward and crossing.spot == spot
  }
}

// A boat that `needs_review` isn't blamed, and only gets her times and corrections from this.
// They're for a person to check, and go without the finer rules that NOTES.md lists.
pub fn rule(course: Course, sailed: Track, crossings: [Crossing], needs_review: Bool) -> Ruling {
  proved require gate.are_in_order(crossings)
  spec plain = taut.pull_tight(course.gates.size, crossings)
  claim if plain.is_finished() {
    result.string == plain and result.sailed_on is none and result.finish is not none
  } else {
    0 <= result.string.due() < course.gates.size
  }

  claim if result.sailed_on is some(spot) {
    any first in 0..=crossings.size {
      laps.has_sailed_on(course, crossings[first..], result.string, spot)
    }
  }

  claim if not plain.is_finished() and result.sailed_on is none {
    result.counted is some(counted)
      and result.string.due() == gate_to_blame(course.gates.size, counted.crossings)
      and gate.are_some_of(counted.crossings, crossings)
      and any first in 0..=crossings.size { counted.is_fair(course, sailed, crossings[first..]) }
  }

  claim result.string.is_made_of(crossings)
  claim if result.finish is some(spot) { is_forward_at(crossings, course.gates.size - 1, spot) }

  var string = taut.pull_tight(course.gates.size, crossings)
  var sailed_on: Spot? = none, approach: Spot? = none
  var blamed_by: ProofOnly<Counted?> = proof_only(none)
  if not string.is_finished() {
    since_way_in = if needs_review { crossings } else { without_way_in(course, sailed, crossings) }
    race = since_fresh_start(course.gates.size, since_way_in)
    if laps.first_sailed_on(course, sailed, race else crossings, needs_review) is some(found) {
      prove laps.has_sailed_on(
        course,
        crossings[crossings.size - (race else crossings).size..],
        found.string,
        found.spot,
      )
      string = found.string
      sailed_on = found.spot
    } else {
      counted = sailing_by.leave_out(course, sailed, race else [], needs_review)
      string = with_true_start(course, sailed, counted)
      approach =
        counted.approach(course, sailed, string.due(), string.leg_began() else track.first_spot)
      blamed_by = proof_only(counted)

      // That string isn't finished, so what's due on it is one of the course's gates.
      proof taut.never_runs_off_the_course(course.gates.size, counted.crossings)
      prove counted.is_fair(course, sailed, crossings[crossings.size - (race else []).size..])
    }
  }

  finished = finish(course, sailed, string, crossings, needs_review)
  Ruling { string, finish: finished, sailed_on, approach, counted: blamed_by }
}

// A boat may go the wrong way past the first mark on her way in. That isn't setting off without a
// start, so her race begins at her first one.
fn without_way_in(course: Course, sailed: Track, crossings: [Crossing]) -> [Crossing] {
  claim result.size <= crossings.size and result == crossings[crossings.size - result.size..]

  gate_count = course.gates.size
  first = crossings.find_where(each => each.gate == 0 and each.is_forward) else return crossings
  way_in = taut.with_free_start(gate_count, crossings[..first])
  if way_in.due() > 1 or way_in.strays.is_empty() { return crossings }

  // One that did set off without a start may only cross the line on her way home, and go back.
  due = taut.pull_tight(gate_count, crossings).due()
  if due == 0 and not course.is_late(sailed) { return crossings }

  // Unwinding that wrong rounding mustn't be taken for a pass.
  race = crossings[first..]
  if taut.with_free_start(gate_count, race).due() > max(due, 1) { crossings } else { race }
}

// A boat may sail the whole course without a start, and then retrace it. Her turn at the line can
// look like a start, and the way back like mistakes, so her race begins at her next start after
// that. Returns none if she has no such start.
fn since_fresh_start(gate_count: Size, crossings: [Crossing]) -> [Crossing]? {
  claim if result is some(race) { taut.due_after(gate_count, race) != gate_count }
  claim if result is some(race) {
    race.size <= crossings.size and race == crossings[crossings.size - race.size..]
  }

  var excused = taut.with_free_start(gate_count, []), has_finished = false, first = 0
  for index, crossing in crossings {
    if crossing.gate != 0 {
      excused.add(crossing)
    } else if excused.due() == gate_count {
      has_finished = true
    } else if has_finished and crossing.is_forward and excused.is_slack() {
      has_finished = false
      first = index
    }
  }

  if has_finished { return none }

  // This only decides the blame, and never clears her.
  if taut.pull_tight(gate_count, crossings[first..]).is_finished() { return none }
  crossings[first..]
}

// The gate that's due, unless she's taken to have set off without a start or to have kept one.
pub spec fn gate_to_blame(gate_count: Int, crossings: [Crossing]) -> Int {
  (own, free) = (taut.pulled_shape(gate_count, crossings), taut.free_shape(gate_count, crossings))
  if free.due > max(own.due, 1) { return 0 }

  is_slack = own.due <= 1 and free.due <= 1 and own.strays.size == 0 and free.strays.size == 0
  has_started = any crossing in crossings { crossing.gate == 0 and crossing.is_forward }
  if is_slack and has_started { 1 } else { own.due }
}

// It takes some care to tell whether and when a boat that didn't finish started, since she may have
// crossed the start line later in the race. Returns the string to blame her by.
fn with_true_start(course: Course, sailed: Track, counted: Counted) -> TautString {
  proved require gate.are_in_order(counted.crossings)
  claim result.due() == gate_to_blame(course.gates.size, counted.crossings)
  claim result.is_made_of(counted.crossings) and result.gate_count >= course.gates.size

  gate_count = course.gates.size
  crossings = counted.crossings
  string = taut.pull_tight(gate_count, crossings)

  // If she'd have got further with a free start, she set off around the course without one.
  excused = taut.with_free_start(gate_count, crossings)
  if excused.due() > max(string.due(), 1) { return taut.pull_tight(gate_count, []) }

  // If she never got to the first mark, coming home over the line doesn't undo or renew her start.
  if string.is_slack()
      and excused.is_slack()
      and start_toward_first_mark(course, sailed, counted) is some(start) {
    return taut.with_start(gate_count, start, crossings)
  }

  string
}

// Returns the start from which the boat got nearest to the mark, before she moved on from it.
fn start_toward_first_mark(course: Course, sailed: Track, counted: Counted) -> Crossing? {
  claim (result is not none)
    == any crossing in counted.crossings { crossing.gate == 0 and crossing.is_forward }
  claim if result is some(start) {
    start.gate == 0 and start.is_forward and counted.crossings.has(start)
  }

  starts = counted.crossings.filter(crossing => crossing.gate == 0 and crossing.is_forward)
  first = try starts.first()
  nearest = counted.approach(course, sailed, 1, first.spot)
    else sailed.nearest(course.plan.point(1), first.spot, course.race_end(sailed))
  starts.last_where(start => start.spot.is_before(nearest)) else first
}

// A boat that started and went wrong is given her last crossing of the finish line since then.
fn finish(
  course: Course,
  sailed: Track,
  string: TautString,
  crossings: [Crossing],
  needs_review: Bool,
) -> Spot? {
  proved require string.is_made_of(crossings),
    not string.is_finished() or string.due() == course.gates.size
  claim if result is some(spot) { is_forward_at(crossings, course.gates.size - 1, spot) }
  claim if string.is_finished() { result is not none }

  if string.is_finished() { return string.passed.last()?.spot }
  since = try string.leg_began()

  // On the last leg, a crossing that only unwinds a backward one isn't a finish.
  finish_gate = course.plan.finish_position()
  candidates = if string.due() == finish_gate { string.strays[..] } else { crossings }
  over_line = candidates.filter(crossing => {
    crossing.gate == finish_gate and crossing.is_forward and since.is_before(crossing.spot)
  })

  if needs_review { return over_line.last()?.spot }
  racing_on.last_finish(course, sailed, string, crossings, over_line)
}
