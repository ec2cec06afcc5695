// Tells where a wrong boat's race begins, and whether and when she started.
//
// The string can't tell: it takes any forward crossing of the start line for a start, and any
// backward one for undoing it, even on a later lap or on her way home. So `blame.rule` takes three
// steps, in this order:
// 1. `without_way_in` drops a wrong rounding of the first mark that she made before any start.
// 2. `since_fresh_start` drops a whole course that she sailed without a start and then retraced.
//    What's left is her race, which the rules for laps and for sailing by look at.
// 3. `with_true_start` settles her start, from the crossings that count after sailing by. She has
//    none if she `sets_off_without_start`. If she never got past the first mark, she has the one
//    that `start_toward_first_mark` picks. A boat that sailed on to another lap skips this step, as
//    the rule for laps finds her start itself.
import ./course { Course }
import ./gate { Crossing }
import ./sailing_by { Counted }
import ./taut { TautString }
import ./thresholds { is_late }
import ./track { Track }

// Whether these crossings show her going around the course without a start. They do if a free start
// would take her past a mark that she still owes, which is any from the gate that's `due` on.
pub fn sets_off_without_start(gate_count: Size, crossings: [Crossing], due: Int) -> Bool {
  first_owed = max(due, 1)
  taut.with_free_start(gate_count, crossings).due() > first_owed
}

// A boat may go the wrong way past the first mark on her way in. That isn't setting off without a
// start, so her race begins at her first one.
pub fn without_way_in(course: Course, sailed: Track, crossings: [Crossing]) -> [Crossing] {
  claim result.size <= crossings.size and result == crossings[crossings.size - result.size..]

  gate_count = course.gates.size
  first = crossings.find_where(each => each.position == 0 and each.is_forward) else return crossings
  (way_in, race) = (crossings[..first], crossings[first..])
  has_wrong_rounding = not taut.with_free_start(gate_count, way_in).strays.is_empty()
  if not has_wrong_rounding or sets_off_without_start(gate_count, way_in, due: 0) {
    return crossings
  }

  // One that did set off without a start may only cross the line on her way home, and go back.
  due = taut.pull_tight(gate_count, crossings).due()
  if due == 0 and not is_late(course, sailed) { return crossings }

  // Unwinding that wrong rounding mustn't be taken for a pass.
  if sets_off_without_start(gate_count, race, due) { crossings } else { race }
}

// A boat may sail the whole course without a start, and then retrace it. Her turn at the line can
// look like a start, and the way back like mistakes, so her race begins at her next start after
// that. Returns none if she has no such start.
pub fn since_fresh_start(gate_count: Size, crossings: [Crossing]) -> [Crossing]? {
  claim if result is some(race) { taut.due_after(gate_count, race) != gate_count }
  claim if result is some(race) {
    race.size <= crossings.size and race == crossings[crossings.size - race.size..]
  }

  var excused = taut.with_free_start(gate_count, []), has_finished = false, first = 0
  for index, crossing in crossings {
    if crossing.position != 0 {
      excused.add(crossing)
    } else if excused.due() == gate_count {
      has_finished = true
    } else if has_finished and crossing.is_forward and excused.is_slack() {
      has_finished = false
      first = index
    }
  }

  if has_finished { return none }

  // This only decides the blame, and never clears her.
  if taut.pull_tight(gate_count, crossings[first..]).is_finished() { return none }
  crossings[first..]
}

// The gate that's due, unless she's taken to have set off without a start or to have kept one.
pub spec fn position_to_blame(gate_count: Int, crossings: [Crossing]) -> Int {
  (own, free) = (taut.pulled_shape(gate_count, crossings), taut.free_shape(gate_count, crossings))
  if free.due > max(own.due, 1) { return 0 }

  is_slack = own.due <= 1 and free.due <= 1 and own.strays.size == 0 and free.strays.size == 0
  has_started = any crossing in crossings { crossing.position == 0 and crossing.is_forward }
  if is_slack and has_started { 1 } else { own.due }
}

// Returns the string to blame her by, which has the start that she really made, or none.
pub fn with_true_start(course: Course, sailed: Track, counted: Counted) -> TautString {
  proved require gate.are_in_order(counted.crossings)
  claim result.due() == position_to_blame(course.gates.size, counted.crossings)
  claim result.is_made_of(counted.crossings) and result.gate_count >= course.gates.size

  gate_count = course.gates.size
  crossings = counted.crossings
  string = taut.pull_tight(gate_count, crossings)

  // If she never got to the first mark, coming home over the line doesn't undo or renew her start.
  if string.is_slack()
      and taut.with_free_start(gate_count, crossings).is_slack()
      and start_toward_first_mark(course, sailed, counted) is some(start) {
    return taut.with_start(gate_count, start, crossings)
  }

  if sets_off_without_start(gate_count, crossings, string.due()) {
    return taut.pull_tight(gate_count, [])
  }

  string
}

// Returns the start from which the boat got nearest to the mark, before she moved on from it.
fn start_toward_first_mark(course: Course, sailed: Track, counted: Counted) -> Crossing? {
  claim (result is not none)
    == any crossing in counted.crossings { crossing.position == 0 and crossing.is_forward }
  claim if result is some(start) {
    start.position == 0 and start.is_forward and counted.crossings.has(start)
  }

  starts = counted.crossings.filter(crossing => crossing.position == 0 and crossing.is_forward)
  first = try starts.first()
  nearest = counted.approach(sailed, 1, first.spot)
    else sailed.nearest(course.plan.point(1), first.spot, course.race_end(sailed))
  starts.last_where(start => start.spot.is_before(nearest)) else first
}
