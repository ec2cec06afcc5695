// The four finer rules for blame, which a boat that goes exactly through a buoy goes without.
//
// She isn't blamed, and only gets her times and corrections from the rules for blame. Those are for
// a person to check. `blame.rule` asks the rulebook, so the rules themselves know nothing of
// review.
import ./course { Course }
import ./gate { Crossing }
import ./racing_on
import ./sailing_by { MarkPair }
import ./taut { TautString }
import ./track { Spot, Track }
import ./true_start

pub type Rulebook = full | through_buoy

// Going the wrong way past the first mark on her way in counts for nothing.
pub fn Rulebook.without_way_in(
  self,
  course: Course,
  sailed: Track,
  crossings: [Crossing],
) -> [Crossing] {
  claim result.size <= crossings.size and result == crossings[crossings.size - result.size..]

  match self {
    :full => true_start.without_way_in(course, sailed, crossings)
    :through_buoy => crossings
  }
}

// The rule for laps leaves out her way home. This tells whether that begins at `finish`, where the
// gate at position `due` is the one that she'd otherwise have to take next.
pub fn Rulebook.sails_home(
  self,
  course: Course,
  sailed: Track,
  crossings: [Crossing],
  due: Int,
  finish: Spot,
) -> Bool {
  match self {
    :full => not racing_on.sails_another_leg(course, sailed, crossings, due, finish)
    :through_buoy => false
  }
}

// In the rule for sailing by, drawing level with a mark to pass counts as coming near it.
pub fn Rulebook.mark_pairs(self, course: Course) -> List<MarkPair> {
  claim sailing_by.are_pairs_of(result, course)

  match self {
    :full => sailing_by.pairs_with_drawing_level(course)
    :through_buoy => sailing_by.pairs_by_distance(course)
  }
}

// Crossing the finish line on her way to a mark isn't a finish. This picks hers from `over_line`.
pub fn Rulebook.last_finish(
  self,
  course: Course,
  sailed: Track,
  string: TautString,
  crossings: [Crossing],
  over_line: [Crossing],
) -> Spot? {
  claim if result is some(spot) {
    any crossing in over_line { crossing.spot == spot }
  }

  match self {
    :full => racing_on.last_finish(course, sailed, string, crossings, over_line)
    :through_buoy => over_line.last()?.spot
  }
}
