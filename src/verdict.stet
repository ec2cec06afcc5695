// Decides whether a boat sailed the course.
part verdict_proofs

import ./benefit { Benefit }
import ./close_call { CloseCall }
import ./course { Buoy, Course }
import ./gate { Addition, Crossing }
import ./laps
import ./sailing_by { Counted }
import ./taut { Detour, TautString }
import ./track { Spot, Track }

// A place where a track passes exactly through a buoy.
pub data Touch { buoy: Buoy, spot: Spot }

// `wrong` has the first gate that the boat's string doesn't go through as it should.
pub type Verdict = sailed | wrong(gate: Int) | review(Touch) | too_close

pub data Judgment {
  verdict: Verdict,
  start: Spot?,
  finish: Spot?,
  early: List<Crossing>,   // The crossings before the gun.
  racing: List<Crossing>,  // The rest.
  // Those, and the ones that she's given for close calls.
  credited: List<Crossing>,
  close_calls: List<CloseCall>,  // The ones that she needs before any mistake.
  string: TautString,
  // If she sailed on to another lap after her mistake, where she passed the next mark. The string
  // ends there.
  sailed_on: Spot?,
  // If she moved on from the mark that's blamed, where she came nearest to it before that.
  approach: Spot?,
  // If she went wrong and didn't sail on, the crossings that she's blamed by.
  counted: ProofOnly<Counted?>,
}

// The track makes this crossing, at the gun or after it.
pub spec fn is_in_race(crossing: Crossing, course: Course, sailed: Track) -> Bool {
  crossing.is_made(course.gates, sailed) and sailed.is_from(course.plan.gun else 0, crossing.spot)
}

// These are all of the crossings that the boat made in the race, each once and in order.
pub spec fn is_record_of(crossings: [Crossing], course: Course, sailed: Track) -> Bool {
  gate.are_in_order(crossings) and every crossing: Crossing {
    crossings.has(crossing) == is_in_race(crossing, course, sailed)
  }
}

pub spec fn is_forward_at(crossings: [Crossing], position: Int, spot: Spot) -> Bool {
  any crossing in crossings {
    crossing.gate == position and crossing.is_forward and crossing.spot == spot
  }
}

pub fn judge(course: Course, sailed: Track) -> Judgment {
  claim is_record_of(result.racing, course, sailed)
  claim (result.verdict is :review(_))
    == any buoy in course.plan.buoys { sailed.passes_through(buoy.point) }
  claim if result.verdict is not :review(_) {
    (result.verdict is :sailed) == taut.pull_tight(course.gates.size, result.racing).is_finished()
  }

  claim if result.verdict is :sailed {
    taut.crossed_in_order(0, result.racing) >= course.gates.size
  }

  // Close calls only add to her own crossings, and only if she'd otherwise be called wrong.
  claim result.credited.filter(crossing => not crossing.is_given) == result.racing
  claim if course.plan.margin is none or result.verdict is :sailed | :review(_) {
    result.credited == result.racing
      and result.close_calls.is_empty()
      and result.verdict is not :too_close
  }

  // The rules for blame leave a cleared boat's string alone.
  claim if result.verdict is :sailed {
    result.sailed_on is none and result.string == taut.pull_tight(course.gates.size, result.racing)
  }

  claim if result.verdict is :wrong(blamed) {
    blamed == result.string.due() and 0 <= blamed < course.gates.size
  }

  // Her race is all of her crossings, unless she made a fresh start.
  claim if result.sailed_on is some(spot) {
    any first in 0..=result.credited.size {
      laps.has_sailed_on(course, result.credited[first..], result.string, spot)
    }
  }

  claim if result.verdict is :wrong(blamed) and result.sailed_on is none {
    result.counted is some(counted)
      and blamed == gate_to_blame(course.gates.size, counted.crossings)
      and gate.are_some_of(counted.crossings, result.credited)
      and any first in 0..=result.credited.size {
        counted.is_fair(course, sailed, result.credited[first..])
      }
  }

  // However the string is reworked, she's never credited with or blamed for a crossing that she
  // didn't make or wasn't given, and never has gates out of their order.
  claim result.string.is_made_of(result.credited)

  // Her times are those of such crossings of the lines, and a cleared boat has both.
  claim if result.start is some(spot) { is_forward_at(result.credited, 0, spot) }
  claim if result.finish is some(spot) {
    is_forward_at(result.credited, course.gates.size - 1, spot)
  }

  claim if result.verdict is :sailed { result.start is not none and result.finish is not none }

  (early, racing) = split_at_gun(course, sailed)
  touch = first_touch(course.plan.buoys, sailed)
  is_cleared = taut.pull_tight(course.gates.size, racing).is_finished()
  Benefit { crossings: credited, calls } = if is_cleared or touch is not none {
    benefit.without_calls(racing)
  } else {
    benefit.of_the_doubt(course, sailed, racing)
  }

  var string = taut.pull_tight(course.gates.size, credited)
  is_finished = string.is_finished()
  var sailed_on: Spot? = none, approach: Spot? = none
  var blamed_by: ProofOnly<Counted?> = proof_only(none)
  if not is_finished {
    race = since_fresh_start(course.gates.size, credited)
    if laps.first_sailed_on(course, sailed, race else credited) is some(found) {
      prove laps.has_sailed_on(
        course,
        credited[credited.size - (race else credited).size..],
        found.string,
        found.spot,
      )
      string = found.string
      sailed_on = found.spot
    } else {
      counted = sailing_by.leave_out(course, sailed, race else [])
      string = with_true_start(course, sailed, counted)
      approach = counted.approach(course, sailed, string.due())
      blamed_by = proof_only(counted)

      // That string isn't finished, so what's due on it is one of the course's gates.
      proof taut.never_runs_off_the_course(course.gates.size, counted.crossings)
      prove counted.is_fair(course, sailed, credited[credited.size - (race else []).size..])
    }
  }

  verdict: Verdict = if touch is some(found) {
    :review(found)
  } else if is_cleared {
    :sailed
  } else if is_finished {
    :too_close
  } else {
    :wrong(string.due())
  }

  start = string.start()
  finished = finish(course.plan.finish_position(), string, credited)
  Judgment {
    verdict,
    start,
    finish: finished,
    early,
    racing,
    credited,
    close_calls: calls,
    string,
    sailed_on,
    approach,
    counted: blamed_by,
  }
}

// Returns the crossings before the gun, and the rest.
fn split_at_gun(course: Course, sailed: Track) -> (List<Crossing>, List<Crossing>) {
  claim is_record_of(result.1, course, sailed)

  var early = gate.crossings(course.gates, sailed)
  spec all = early
  spec time = course.plan.gun else 0
  prove every crossing in all { crossing.is_made(course.gates, sailed) }
  gun = early.partition_point(crossing => not course.is_racing(sailed.time_at(crossing.spot)))
  prove gun == 0 or not sailed.is_from(time, all[gun - 1].spot)
  prove gun == all.size or sailed.is_from(time, all[gun].spot)
  prove every i in 0..all.size { sailed.is_from(time, all[i].spot) == (i >= gun) } by {
    // Time never goes backward, so the crossings on each side of the search's answer agree with it.
    if i < gun {
      track.time_goes_forward(sailed, time, all[i].spot, all[gun - 1].spot)
    } else {
      track.time_goes_forward(sailed, time, all[gun].spot, all[i].spot)
    }
  }

  racing = early.split_off(gun)
  (early, racing)
}

fn first_touch(buoys: [Buoy], sailed: Track) -> Touch? {
  claim (result is not none) == any buoy in buoys { sailed.passes_through(buoy.point) }

  var first: Touch? = none
  for buoy in buoys {
    spot = sailed.first_touch(buoy.point) else continue
    if first is some(earlier) and not spot.is_before(earlier.spot) { continue }
    first = Touch { buoy, spot }
  }

  first
}

// A boat may sail the whole course without a start, and then retrace it. Her turn at the line can
// look like a start, and the way back like mistakes, so her race begins at her next start after
// that. Returns none if she has no such start.
fn since_fresh_start(gate_count: Size, crossings: [Crossing]) -> [Crossing]? {
  claim if result is some(race) { taut.due_after(gate_count, race) != gate_count }
  claim if result is some(race) {
    race.size <= crossings.size and race == crossings[crossings.size - race.size..]
  }

  var excused = taut.with_free_start(gate_count, []), has_finished = false, first = 0
  for index, crossing in crossings {
    if crossing.gate != 0 {
      excused.add(crossing)
    } else if excused.due() == gate_count {
      has_finished = true
    } else if has_finished and crossing.is_forward and excused.is_slack() {
      has_finished = false
      first = index
    }
  }

  if has_finished { return none }

  // This only decides the blame, and never clears her.
  if taut.pull_tight(gate_count, crossings[first..]).is_finished() { return none }
  crossings[first..]
}

// The gate that's due, unless she's taken to have set off without a start or to have kept one.
pub spec fn gate_to_blame(gate_count: Int, crossings: [Crossing]) -> Int {
  (own, free) = (taut.pulled_shape(gate_count, crossings), taut.free_shape(gate_count, crossings))
  if free.due > max(own.due, 1) { return 0 }

  is_slack = own.due <= 1 and free.due <= 1 and own.strays.size == 0 and free.strays.size == 0
  has_started = any crossing in crossings { crossing.gate == 0 and crossing.is_forward }
  if is_slack and has_started { 1 } else { own.due }
}

// It takes some care to tell whether and when a boat that didn't finish started, since she may have
// crossed the start line later in the race. Returns the string to blame her by.
fn with_true_start(course: Course, sailed: Track, counted: Counted) -> TautString {
  proved require gate.are_in_order(counted.crossings)
  claim result.due() == gate_to_blame(course.gates.size, counted.crossings)
  claim result.is_made_of(counted.crossings) and result.gate_count >= course.gates.size

  gate_count = course.gates.size
  crossings = counted.crossings
  string = taut.pull_tight(gate_count, crossings)

  // If she'd have got further with a free start, she set off around the course without one.
  excused = taut.with_free_start(gate_count, crossings)
  if excused.due() > max(string.due(), 1) { return taut.pull_tight(gate_count, []) }

  // If she never got to the first mark, coming home over the line doesn't undo or renew her start.
  if string.is_slack()
      and excused.is_slack()
      and start_toward_first_mark(course, sailed, counted) is some(start) {
    return taut.with_start(gate_count, start, crossings)
  }

  string
}

// Returns the start from which the boat got nearest to the mark, before she moved on from it.
fn start_toward_first_mark(course: Course, sailed: Track, counted: Counted) -> Crossing? {
  claim (result is not none)
    == any crossing in counted.crossings { crossing.gate == 0 and crossing.is_forward }
  claim if result is some(start) {
    start.gate == 0 and start.is_forward and counted.crossings.has(start)
  }

  starts = counted.crossings.filter(crossing => crossing.gate == 0 and crossing.is_forward)
  first = try starts.first()
  nearest = counted.approach(course, sailed, 1)
    else sailed.nearest(course.plan.point(1), first.spot, sailed.last_spot())
  starts.last_where(start => start.spot.is_before(nearest)) else first
}

// A boat that started and went wrong is given her last crossing of the finish line since then.
fn finish(finish_gate: Size, string: TautString, crossings: [Crossing]) -> Spot? {
  proved require string.is_made_of(crossings),
    not string.is_finished() or string.due() == finish_gate + 1
  claim if result is some(spot) { is_forward_at(crossings, finish_gate, spot) }
  claim if string.is_finished() { result is not none }

  if string.is_finished() { return string.passed.last()?.spot }
  since = try string.leg_began()

  // On the last leg, a crossing that only unwinds a backward one isn't a finish.
  candidates = if string.due() == finish_gate { string.strays[..] } else { crossings }
  candidates.last_where(crossing => {
    crossing.gate == finish_gate and crossing.is_forward and since.is_before(crossing.spot)
  })?.spot
}
