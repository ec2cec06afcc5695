// Decides which close calls a boat is given.
import ./blame
import ./clearing
import ./close_call { CloseCall }
import ./course { Course }
import ./gate { Crossing }
import ./progress
import ./taut { TautString }
import ./track { Track }

// `crossings` are her own and those that she's given. `calls` are the ones that she needs before
// any mistake.
pub data Benefit { crossings: List<Crossing>, calls: List<CloseCall> }

pub fn without_calls(racing: [Crossing]) -> Benefit {
  Benefit { crossings: copy racing, calls: [] }
}

// Her own crossings mustn't finish the course.
pub fn of_the_doubt(course: Course, sailed: Track, racing: [Crossing]) -> Benefit {
  offers = close_call.offers(course, sailed)
  if offers.is_empty() { return without_calls(racing) }

  all = with_calls(racing, offers)
  if clearing.fewest_calls(course.gates.size, all) is some(chosen) {
    calls = offers_of(offers, chosen)
    return Benefit { crossings: with_calls(racing, calls), calls }
  }

  for_blame(course, sailed, all, offers) else without_calls(racing)
}

fn with_calls(racing: [Crossing], calls: [CloseCall]) -> List<Crossing> {
  gate.merged(racing, calls.map(call => call.crossing))
}

fn offers_of(offers: [CloseCall], given: [Crossing]) -> List<CloseCall> {
  wanted = Set.of(given)
  offers.filter(offer => wanted.has(offer.crossing))
}

// `all` has her own crossings and those of every offer. This only decides the blame, so it returns
// none if its guess would finish the course.
fn for_blame(course: Course, sailed: Track, all: [Crossing], offers: [CloseCall]) -> Benefit? {
  passed = try as_if_passed(course, all, progress.likely_calls(course, sailed, all))
  string = blame.rule(course, sailed, passed.crossings).string
  needed = passed.in_turn.filter(call => is_needed(call, string))
  Benefit { crossings: passed.crossings, calls: offers_of(offers, needed) }
}

// `in_turn` has the crossings that she was given while their gates were due.
data Passed { crossings: List<Crossing>, in_turn: List<Crossing> }

// Returns the crossings that she'd have made by passing properly at these calls, or none if they
// finish the course. A pass of a buoy crosses its ray for every lap, which the blame goes by.
fn as_if_passed(course: Course, all: [Crossing], calls: [Crossing]) -> Passed? {
  by_place = Map.of(calls, call => ((call.spot, course.gates[call.gate].buoy), call))
  var string = taut.pull_tight(course.gates.size, [])
  var passed = Passed { crossings: [], in_turn: [] }
  for offered in all {
    var crossing = offered
    if offered.is_given {
      drawn = course.gates[offered.gate]
      call = by_place.get((offered.spot, drawn.buoy)) else continue
      called = course.gates[call.gate]
      if called.shape != drawn.shape { continue }
      crossing.is_forward = called.side == drawn.side

      if crossing.gate == string.due() and crossing.is_forward {
        if passed.in_turn.any(earlier => earlier.gate == crossing.gate) { continue }
        passed.in_turn.push(crossing)
      }
    }

    string.add(crossing)
    passed.crossings.push(crossing)
  }

  if string.is_finished() { none } else { passed }
}

// Whether the call takes her from her start toward the mistake that the string is blamed for. That
// includes a pass that she's blamed for undoing.
fn is_needed(call: Crossing, string: TautString) -> Bool {
  start = string.start() else return false
  last = string.passed[string.passed.size - 1]
  if call.spot.is_before(start) { return false }
  if call.gate == string.due() { return string.retreats.any(retreat => retreat.made == call) }
  call.gate < string.due() and not last.spot.is_before(call.spot)
}
