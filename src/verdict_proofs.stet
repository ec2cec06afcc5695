// Proves rules that compare the verdicts on two tracks.
part of verdict

// Two tracks differ by a detour that's unwound. If neither touches a buoy, both or neither is
// cleared.
pub proof fn unwinding_keeps_who_is_cleared(
  course: Course,
  direct: Track,
  roundabout: Track,
  detour: Detour,
) {
  require judge(course, direct) returns _, judge(course, roundabout) returns _

  spec (before, after) = (judge(course, direct), judge(course, roundabout))

  require taut.are_alike(detour.direct, before.racing), detour.roundabout == after.racing
  require detour.is_unwound(course.gates.size)

  claim before.verdict is :review(_)
    or after.verdict is :review(_)
    or (before.verdict is :sailed) == (after.verdict is :sailed)

  taut.unwinding_leaves_no_trace(course.gates.size, detour)
  taut.places_are_ignored(course.gates.size, detour.direct, before.racing)
}

// Nor does one move the blame, if it keeps off the start line and is all that the crossings which
// count differ by. Neither boat is one that the rule for laps blames.
pub proof fn unwinding_keeps_the_blame(
  course: Course,
  direct: Track,
  roundabout: Track,
  detour: Detour,
) {
  require judge(course, direct) returns _, judge(course, roundabout) returns _

  spec (before, after) = (judge(course, direct), judge(course, roundabout))

  require before.verdict is :wrong(_),
    after.verdict is :wrong(_),
    before.sailed_on is none,
    after.sailed_on is none
  require before.counted is some(counted) and taut.are_alike(detour.direct, counted.crossings)
  require after.counted is some(counted) and detour.roundabout == counted.crossings
  require detour.is_unwound(course.gates.size),
    every crossing in detour.out { crossing.position != 0 }

  claim before.verdict == after.verdict

  detour_keeps_the_blame(course.gates.size, detour)
  if before.counted is some(counted) {
    places_keep_the_blame(course.gates.size, detour.direct, counted.crossings)
  }
}

proof fn places_keep_the_blame(gate_count: Int, a: [Crossing], b: [Crossing]) {
  require taut.are_alike(a, b)
  claim position_to_blame(gate_count, a) == position_to_blame(gate_count, b)

  taut.places_are_ignored(gate_count, a, b)
}

proof fn detour_keeps_the_blame(gate_count: Int, detour: Detour) {
  require detour.is_unwound(gate_count), gate_count > 0
  require every crossing in detour.roundabout { crossing.position < gate_count }
  require every crossing in detour.out { crossing.position != 0 }
  claim position_to_blame(gate_count, detour.roundabout)
    == position_to_blame(gate_count, detour.direct)

  taut.unwinding_leaves_no_trace(gate_count, detour)
  taut.unwinding_leaves_no_trace_with_free_start(gate_count, detour)
}

// A fix that's added along a track leaves her with the same crossings in the race, in the same
// order, and doesn't change whether she's cleared or sent for review.
pub proof fn added_fix_keeps_the_verdict(course: Course, addition: Addition) {
  require addition.is_along_track(), addition.is_fair_to(course.plan.gun else 0)
  require if course.plan.limit is some(limit) { addition.is_fair_to_limit(limit) }

  require judge(course, addition.sailed) returns _, judge(course, addition.longer) returns _

  spec before = judge(course, addition.sailed)
  spec after = judge(course, addition.longer)
  claim before.racing.size == after.racing.size
    and every i in 0..before.racing.size { addition.keeps(before.racing[i], after.racing[i]) }
  claim (before.verdict is :review(_)) == (after.verdict is :review(_))
  claim (before.verdict is :sailed) == (after.verdict is :sailed)

  prove every buoy in course.plan.buoys {
    addition.sailed.passes_through(buoy.point) == addition.longer.passes_through(buoy.point)
  } by {
    gate.touches_are_kept(addition, buoy.point)
  }

  records_match(course, addition, before.racing, after.racing)
  taut.places_are_ignored(course.gates.size, before.racing, after.racing)
}

proof fn records_match(course: Course, addition: Addition, before: [Crossing], after: [Crossing]) {
  require addition.is_along_track(), addition.is_fair_to(course.plan.gun else 0)
  require if course.plan.limit is some(limit) { addition.is_fair_to_limit(limit) }
  require is_record_of(before, course, addition.sailed),
    is_record_of(after, course, addition.longer)
  claim before.size == after.size
    and every i in 0..before.size { addition.keeps(before[i], after[i]) }

  prove every was: Crossing {
    every now: Crossing {
      if addition.keeps(was, now) {
        addition.sailed.is_from(course.plan.gun else 0, was.spot)
          == addition.longer.is_from(course.plan.gun else 0, now.spot)
      }
    }
  } by {
    gate.side_of_gun_is_kept(addition, course.plan.gun else 0, was, now)
  }

  prove every was: Crossing {
    every now: Crossing {
      if addition.keeps(was, now) {
        course.is_in_time(addition.sailed, was.spot) == course.is_in_time(addition.longer, now.spot)
      }
    }
  } by {
    if course.plan.limit is some(limit) { gate.side_of_limit_is_kept(addition, limit, was, now) }
  }

  prove every was in before {
    any now in after { addition.keeps(was, now) }
  } by {
    gate.none_is_lost(addition, course.gates, was)
  }

  prove every now in after {
    any was in before { addition.keeps(was, now) }
  } by {
    gate.none_is_gained(addition, course.gates, now)
  }

  gate.lists_match(addition, before, after)
}
