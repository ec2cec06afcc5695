// Decides which close calls a boat is given.
import ./clearing
import ./close_call { CloseCall }
import ./course { Course }
import ./gate { Crossing }
import ./track { Track }

// `crossings` are her own and those that she's given. `calls` are the ones that she needs before
// any mistake.
pub data Benefit { crossings: List<Crossing>, calls: List<CloseCall> }

pub fn without_calls(racing: [Crossing]) -> Benefit {
  Benefit { crossings: copy racing, calls: [] }
}

// Her own crossings mustn't finish the course.
pub fn of_the_doubt(course: Course, sailed: Track, racing: [Crossing]) -> Benefit {
  offers = close_call.offers(course, sailed)
  if offers.is_empty() { return without_calls(racing) }

  chosen = clearing.fewest_calls(course.gates.size, with_calls(racing, offers))
    else return without_calls(racing)
  wanted = Set.of(chosen)
  calls = offers.filter(offer => wanted.has(offer.crossing))
  Benefit { crossings: with_calls(racing, calls), calls }
}

fn with_calls(racing: [Crossing], calls: [CloseCall]) -> List<Crossing> {
  gate.merged(racing, calls.map(call => call.crossing))
}
