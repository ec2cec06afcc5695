// Explains a wrong verdict: what the boat did wrong first, and where.
import ./course { Course, Plan }
import ./taut { TautString }
import ./thresholds { goes_halfway }
import ./track { Spot, Track }
import ./verdict { Judgment }

// What a boat did when a gate was due.
pub type Fault =
  | missed        // She didn't cross it.
  | early_start   // She crossed it before the gun, and was still over it then.
  | undid         // She crossed it, and later went back through it.
  | wrong_way     // She crossed it backward.
  | extra_circle  // She circled the mark before it.

pub data Mistake { position: Int, fault: Fault, spot: Spot }

pub fn first_mistake(course: Course, sailed: Track, judgment: Judgment) -> Mistake? {
  :wrong(position) = judgment.verdict else return none
  (fault, spot) = match judgment.string.leg_began() {
    some(since) => on_leg(course, sailed, judgment, since)
    none => at_start(course, sailed, judgment)
  }

  Mistake { position, fault, spot }
}

fn at_start(course: Course, sailed: Track, judgment: Judgment) -> (Fault, Spot) {
  since = course.race_beginning(sailed)
  if judgment.early.last_where(crossing => crossing.position == 0) is some(early)
      and early.is_forward
      and course.gates[0].stays_crossed(sailed, early.spot, since) {
    return (:early_start, early.spot)
  }

  first_mark = judgment.credited.first_where(crossing => crossing.position == 1)
  until = first_mark?.spot else course.race_end(sailed)
  (:missed, sailed.nearest(course.plan.point(0), since, until))
}

// `since` is where the boat began the leg on which she went wrong.
fn on_leg(course: Course, sailed: Track, judgment: Judgment, since: Spot) -> (Fault, Spot) {
  plan = course.plan
  string = judgment.string
  due = string.due()

  if string.retreats.last_where(retreat => retreat.made.position == due) is some(retreat)
      and since.is_before(retreat.made.spot) {
    return (:undid, retreat.undone.spot)
  }

  if string.strays.first() is some(stray) {
    if stray.position == due {
      // Any other ray may run across the course, so a boat that passed its mark on the wrong side
      // can cross it backward on a later leg.
      if plan.is_sharp_turn(due) or due == plan.finish_position() {
        return (:wrong_way, stray.spot)
      }
    } else if not sets_out(plan, sailed, string, since, stray.spot) {
      // Coming around the last mark again looks the same on the string, whether she circled it or
      // sailed a lap that left out the next. So it's judged by how far she went.
      return (:extra_circle, stray.spot)
    }
  }

  leg_end = judgment.sailed_on
    else string.strays.first()?.spot
    else judgment.finish
    else course.race_end(sailed)
  (:missed, judgment.approach else sailed.nearest(plan.point(due), since, leg_end))
}

// Whether the boat gets halfway along her leg, other than with an extra circle that she unwinds.
fn sets_out(plan: Plan, sailed: Track, string: TautString, first: Spot, last: Spot) -> Bool {
  (origin, goal) = (plan.point(string.due() - 1), plan.point(string.due()))
  var since = first
  for each in string.corrections {
    if not each.made.is_forward or each.made.spot.is_before(first) { continue }
    if goes_halfway(sailed, origin, goal, since, each.made.spot) { return true }
    since = each.undone.spot
  }

  goes_halfway(sailed, origin, goal, since, last)
}
