// Decides which string a boat is judged by. If she didn't finish, the gate that's due on it is
// blamed.
import ./course { Course }
import ./gate { Crossing }
import ./laps
import ./rulebook { Rulebook }
import ./sailing_by { Counted }
import ./taut { TautString }
import ./track { Spot, Track }
import ./true_start { position_to_blame }

// These are described in `verdict.Judgment`.
pub data Ruling {
  string: TautString,
  finish: Spot?,
  sailed_on: Spot?,
  approach: Spot?,
  counted: ProofOnly<Counted?>,
}

pub spec fn is_forward_at(crossings: [Crossing], position: Int, spot: Spot) -> Bool {
  any crossing in crossings {
    crossing.position == position and crossing.is_forward and crossing.spot == spot
  }
}

pub fn rule(course: Course, sailed: Track, crossings: [Crossing], rules: Rulebook) -> Ruling {
  proved require gate.are_in_order(crossings)
  spec plain = taut.pull_tight(course.gates.size, crossings)
  claim if plain.is_finished() {
    result.string == plain and result.sailed_on is none and result.finish is not none
  } else {
    0 <= result.string.due() < course.gates.size
  }

  claim if result.sailed_on is some(spot) {
    any first in 0..=crossings.size {
      laps.has_sailed_on(course, crossings[first..], result.string, spot)
    }
  }

  claim if not plain.is_finished() and result.sailed_on is none {
    result.counted is some(counted)
      and result.string.due() == position_to_blame(course.gates.size, counted.crossings)
      and gate.are_some_of(counted.crossings, crossings)
      and any first in 0..=crossings.size { counted.is_fair(course, sailed, crossings[first..]) }
  }

  claim result.string.is_made_of(crossings)
  claim if result.finish is some(spot) { is_forward_at(crossings, course.gates.size - 1, spot) }

  var string = taut.pull_tight(course.gates.size, crossings)
  var sailed_on: Spot? = none, approach: Spot? = none
  var blamed_by: ProofOnly<Counted?> = proof_only(none)
  if not string.is_finished() {
    since_way_in = rules.without_way_in(course, sailed, crossings)
    race = true_start.since_fresh_start(course.gates.size, since_way_in)

    // With no race, she seems to have sailed the course without a start. But so does a boat that
    // started, missed a mark and sailed enough further laps. So the rule for laps looks at all of
    // her crossings, and checks her start itself. If it finds nothing, none of them count, and she
    // didn't start.
    (for_laps, for_sailing_by) = (race else crossings, race else [])
    lapped = laps.first_sailed_on(course, sailed, for_laps, (due, spot) => {
      rules.sails_home(course, sailed, for_laps, due, spot)
    })

    if lapped is some(found) {
      prove laps.has_sailed_on(
        course,
        crossings[crossings.size - for_laps.size..],
        found.string,
        found.spot,
      )
      string = found.string
      sailed_on = found.spot
    } else {
      counted = sailing_by.leave_out(course, sailed, for_sailing_by, rules.mark_pairs(course))
      string = true_start.with_true_start(course, sailed, counted)
      approach = counted.approach(sailed, string.due(), string.leg_began() else track.first_spot)
      blamed_by = proof_only(counted)

      // That string isn't finished, so what's due on it is one of the course's gates.
      proof taut.never_runs_off_the_course(course.gates.size, counted.crossings)
      prove counted.is_fair(course, sailed, crossings[crossings.size - for_sailing_by.size..])
    }
  }

  finish = if string.is_finished() {
    string.passed.last()?.spot
  } else {
    rules.last_finish(
      course,
      sailed,
      string,
      crossings,
      over_finish_line(course, string, crossings),
    )
  }

  Ruling { string, finish, sailed_on, approach, counted: blamed_by }
}

// Returns a wrong boat's forward crossings of the finish line, since the last mark that she got
// right. One that didn't start has none.
fn over_finish_line(course: Course, string: TautString, crossings: [Crossing]) -> List<Crossing> {
  proved require string.is_made_of(crossings)
  claim every crossing in result {
    is_forward_at(crossings, course.gates.size - 1, crossing.spot)
  }

  since = string.leg_began() else return []

  // On the last leg, a crossing that only unwinds a backward one isn't a finish.
  finish = course.plan.finish_position()
  candidates = if string.due() == finish { string.strays[..] } else { crossings }
  candidates.filter(crossing => {
    crossing.position == finish and crossing.is_forward and since.is_before(crossing.spot)
  })
}
