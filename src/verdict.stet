// Decides whether a boat sailed the course.
part verdict_proofs

import ./benefit { Benefit }
import ./blame { Ruling, is_forward_at }
import ./close_call { CloseCall }
import ./course { Buoy, Course }
import ./gate { Addition, Crossing }
import ./laps
import ./rulebook { Rulebook }
import ./sailing_by { Counted }
import ./taut { Detour, TautString }
import ./track { Spot, Track }
import ./true_start { position_to_blame }

// A place where a track passes exactly through a buoy.
pub data Touch { buoy: Buoy, spot: Spot }

// `wrong` has the position of the first gate that the boat's string doesn't go through as it
// should.
pub type Verdict = sailed | wrong(position: Int) | review(Touch) | too_close

pub data Judgment {
  verdict: Verdict,
  start: Spot?,
  finish: Spot?,
  early: List<Crossing>,   // The crossings before the gun.
  racing: List<Crossing>,  // The rest, up to the limit.
  // Those, and the ones that she's given for close calls.
  credited: List<Crossing>,
  close_calls: List<CloseCall>,  // The ones that she needs before any mistake.
  string: TautString,
  // If she sailed on to another lap after her mistake, where she passed the next mark. The string
  // ends there.
  sailed_on: Spot?,
  // If she moved on from the mark that's blamed, where she came nearest to it before that.
  approach: Spot?,
  // If she went wrong and didn't sail on, the crossings that she's blamed by.
  counted: ProofOnly<Counted?>,
}

// The track makes this crossing, at the gun or after it, and by the limit.
pub spec fn is_in_race(crossing: Crossing, course: Course, sailed: Track) -> Bool {
  crossing.is_made(course.gates, sailed)
    and sailed.is_from(course.plan.gun else 0, crossing.spot)
    and course.is_in_time(sailed, crossing.spot)
}

// These are all of the crossings that the boat made in the race, each once and in order.
pub spec fn is_record_of(crossings: [Crossing], course: Course, sailed: Track) -> Bool {
  gate.are_in_order(crossings) and every crossing: Crossing {
    crossings.has(crossing) == is_in_race(crossing, course, sailed)
  }
}

pub fn judge(course: Course, sailed: Track) -> Judgment {
  claim is_record_of(result.racing, course, sailed)
  claim (result.verdict is :review(_))
    == any buoy in course.plan.buoys { sailed.passes_through(buoy.point) }
  claim if result.verdict is not :review(_) {
    (result.verdict is :sailed) == taut.pull_tight(course.gates.size, result.racing).is_finished()
  }

  claim if result.verdict is :sailed {
    taut.crossed_in_order(0, result.racing) >= course.gates.size
  }

  // Nothing after the limit counts, whether it's her own crossing or a close call.
  claim every crossing in result.credited { course.is_in_time(sailed, crossing.spot) }
  claim if result.finish is some(spot) and course.plan.limit is some(limit) {
    sailed.is_by(limit, spot) and sailed.time_at(spot) <= limit
  }

  // Close calls only add to her own crossings, and only if she'd otherwise be called wrong.
  claim benefit.only_adds_close_calls(result.credited, result.racing, course, sailed)
  claim if course.plan.margin is none or result.verdict is :sailed | :review(_) {
    result.credited == result.racing
      and result.close_calls.is_empty()
      and result.verdict is not :too_close
  }

  // She's only too close to call if the calls that are listed would clear her.
  claim if result.verdict is :too_close {
    result.string == taut.pull_tight(course.gates.size, result.credited)
      and result.string.is_finished()
      and not result.close_calls.is_empty()
      and benefit.lists_each_once(result.close_calls, result.credited)
  }

  // The rules for blame leave a cleared boat's string alone.
  claim if result.verdict is :sailed {
    result.sailed_on is none and result.string == taut.pull_tight(course.gates.size, result.racing)
  }

  claim if result.verdict is :wrong(blamed) {
    blamed == result.string.due() and 0 <= blamed < course.gates.size
  }

  // Her race is all of her crossings, unless she made a fresh start.
  claim if result.sailed_on is some(spot) {
    any first in 0..=result.credited.size {
      laps.has_sailed_on(course, result.credited[first..], result.string, spot)
    }
  }

  claim if result.verdict is :wrong(blamed) and result.sailed_on is none {
    result.counted is some(counted)
      and blamed == position_to_blame(course.gates.size, counted.crossings)
      and gate.are_some_of(counted.crossings, result.credited)
      and any first in 0..=result.credited.size {
        counted.is_fair(course, sailed, result.credited[first..])
      }
  }

  // However the string is reworked, she's never credited with or blamed for a crossing that she
  // didn't make or wasn't given, and never has gates out of their order.
  claim result.string.is_made_of(result.credited)

  // Her times are those of such crossings of the lines, and a cleared boat has both.
  claim if result.start is some(spot) { is_forward_at(result.credited, 0, spot) }
  claim if result.finish is some(spot) {
    is_forward_at(result.credited, course.gates.size - 1, spot)
  }

  claim if result.verdict is :sailed { result.start is not none and result.finish is not none }

  (early, racing) = split_at_gun(course, sailed)
  touch = first_touch(course.plan.buoys, sailed)
  is_cleared = taut.pull_tight(course.gates.size, racing).is_finished()
  Benefit { crossings: credited, calls } = if is_cleared or touch is not none {
    benefit.without_calls(racing)
  } else {
    benefit.of_the_doubt(course, sailed, racing)
  }

  rules: Rulebook = if touch is none { :full } else { :through_buoy }
  Ruling { string, finish, sailed_on, approach, counted } =
    blame.rule(course, sailed, credited, rules)
  verdict: Verdict = if touch is some(found) {
    :review(found)
  } else if is_cleared {
    :sailed
  } else if taut.pull_tight(course.gates.size, credited).is_finished() {
    :too_close
  } else {
    :wrong(string.due())
  }

  start = string.start()
  Judgment {
    verdict,
    start,
    finish,
    early,
    racing,
    credited,
    close_calls: calls,
    string,
    sailed_on,
    approach,
    counted,
  }
}

// Returns the crossings before the gun, and those from then to the limit.
fn split_at_gun(course: Course, sailed: Track) -> (List<Crossing>, List<Crossing>) {
  claim is_record_of(result.1, course, sailed)

  var early = gate.crossings(course.gates, sailed)
  spec all = early
  spec time = course.plan.gun else 0
  prove every crossing in all { crossing.is_made(course.gates, sailed) }
  gun = early.partition_point(crossing => not course.is_racing(sailed.time_at(crossing.spot)))
  prove gun == 0 or not sailed.is_from(time, all[gun - 1].spot)
  prove gun == all.size or sailed.is_from(time, all[gun].spot)
  prove every i in 0..all.size { sailed.is_from(time, all[i].spot) == (i >= gun) } by {
    // Time never goes backward, so the crossings on each side of the search's answer agree with it.
    if i < gun {
      track.time_goes_forward(sailed, time, all[i].spot, all[gun - 1].spot)
    } else {
      track.time_goes_forward(sailed, time, all[gun].spot, all[i].spot)
    }
  }

  racing = until_limit(course, sailed, early.split_off(gun))
  (early, racing)
}

fn until_limit(course: Course, sailed: Track, crossings: [Crossing]) -> List<Crossing> {
  proved require gate.are_in_order(crossings)
  proved require every crossing in crossings { crossing.is_made(course.gates, sailed) }
  claim gate.are_in_order(result)
  claim every crossing: Crossing {
    result.has(crossing) == (crossings.has(crossing) and course.is_in_time(sailed, crossing.spot))
  }

  end = course.race_end(sailed)
  crossings.filter(crossing => not end.is_before(crossing.spot))
}

fn first_touch(buoys: [Buoy], sailed: Track) -> Touch? {
  claim (result is not none) == any buoy in buoys { sailed.passes_through(buoy.point) }

  var first: Touch? = none
  for buoy in buoys {
    spot = sailed.first_touch(buoy.point) else continue
    if first is some(earlier) and not spot.is_before(earlier.spot) { continue }
    first = Touch { buoy, spot }
  }

  first
}
