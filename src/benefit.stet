// Decides which close calls a boat is given.
import ./blame { Ruling }
import ./clearing
import ./close_call { CloseCall }
import ./course { Course }
import ./gate { Crossing, Shape }
import ./geometry { Point }
import ./close_call_guess
import ./taut { TautString }
import ./track { Spot, Track }
import ./true_start { sets_off_without_start }

// `crossings` are her own and those that she's given. `calls` are the ones that she needs before
// any mistake.
pub data Benefit { crossings: List<Crossing>, calls: List<CloseCall> }

// All of her own crossings still count, and each of the others is somewhere that she came close.
pub spec fn only_adds_close_calls(
  crossings: [Crossing],
  racing: [Crossing],
  course: Course,
  sailed: Track,
) -> Bool {
  gate.are_in_order(crossings)
    and (every crossing in racing { crossings.has(crossing) })
    and every crossing in crossings {
      racing.has(crossing) or close_call.is_close(crossing, course, sailed)
    }
}

// The calls are just the crossings that she's given, each forward and for a different gate.
pub spec fn lists_each_once(calls: [CloseCall], crossings: [Crossing]) -> Bool {
  (every crossing in crossings {
    not crossing.is_given or any call in calls { call.crossing == crossing }
  })
    and (every call in calls {
      call.crossing.is_given and call.crossing.is_forward and crossings.has(call.crossing)
    })
    and every j in 0..calls.size {
      every i in 0..j { calls[i].crossing.position != calls[j].crossing.position }
    }
}

pub fn without_calls(racing: [Crossing]) -> Benefit {
  Benefit { crossings: copy racing, calls: [] }
}

// Her own crossings mustn't finish the course.
pub fn of_the_doubt(course: Course, sailed: Track, racing: [Crossing]) -> Benefit {
  proved require gate.are_in_order(racing), racing.all(crossing => not crossing.is_given)
  claim only_adds_close_calls(result.crossings, racing, course, sailed)
  claim if course.plan.margin is none { result == without_calls(racing) }
  claim if taut.pull_tight(course.gates.size, result.crossings).is_finished() {
    lists_each_once(result.calls, result.crossings)
      and (result.calls.size > 0 or result.crossings == racing)
  }

  offers = close_call.offers(course, sailed)
  if offers.is_empty() { return without_calls(racing) }

  all = with_calls(racing, offers)
  if clearing.fewest_calls(course.gates.size, all) is some(chosen) {
    calls = offers_of(offers, chosen)
    return Benefit { crossings: with_calls(racing, calls), calls }
  }

  for_blame(course, sailed, all, offers) else without_calls(racing)
}

fn with_calls(racing: [Crossing], calls: [CloseCall]) -> List<Crossing> {
  proved require gate.are_in_order(racing), close_call.are_in_order(calls)
  proved require racing.all(each => not each.is_given), calls.all(call => call.crossing.is_given)
  claim gate.are_in_order(result) and (calls.size > 0 or result == racing)
  claim every crossing: Crossing {
    result.has(crossing)
      == (racing.has(crossing) or any call in calls { call.crossing == crossing })
  }

  gate.merged(racing, calls.map(call => call.crossing))
}

fn offers_of(offers: [CloseCall], given: [Crossing]) -> List<CloseCall> {
  proved require close_call.are_in_order(offers)
  claim close_call.are_in_order(result)
  claim every call in result { offers.has(call) and given.has(call.crossing) }

  wanted = Set.of(given)
  offers.filter(offer => wanted.has(offer.crossing))
}

// `all` has her own crossings and those of every offer. This only decides the blame, so it returns
// none if its guess would finish the course.
fn for_blame(course: Course, sailed: Track, all: [Crossing], offers: [CloseCall]) -> Benefit? {
  proved require gate.are_in_order(all), close_call.are_in_order(offers)
  claim if result is some(found) { is_drawn_from(found.crossings, all, course) }

  var trial =
    try as_if_passed(course, sailed, all, close_call_guess.likely_calls(course, sailed, all))

  // The guess takes each stay at a buoy by itself, so it overlooks a call that's only needed
  // because of what she did there another time.
  while trial.unused_call() is some(call) {
    longer = as_if_passed(course, sailed, all, copy trial.calls + [call]) else break
    if longer.blamed() == trial.blamed() { break }
    trial = longer
  }

  // Nor does it see that a call only unwinds a wrong rounding, and leaves the mark still to pass.
  if trial.unwinding_call() is some(call)
      and as_if_passed(course, sailed, all, trial.calls.filter(each => each.spot != call.spot))
        is some(shorter)
      and shorter.blamed() == trial.blamed() {
    trial = shorter
  }

  needed = trial.in_turn.filter(call => is_needed(call, trial.ruling.string))
  Benefit { crossings: trial.crossings, calls: offers_of(offers, needed) }
}

// These are all of her own crossings and some that are offered, and they don't finish the course.
spec fn is_drawn_from(crossings: [Crossing], all: [Crossing], course: Course) -> Bool {
  taut.due_after(course.gates.size, crossings) != course.gates.size
    and is_taken_from(crossings, all)
}

spec fn is_taken_from(crossings: [Crossing], all: [Crossing]) -> Bool {
  gate.are_in_order(crossings)
    and (every each in all { each.is_given or crossings.has(each) })
    and every each in crossings {
      all.has(each)
        or (each.is_given and all.has(Crossing { ..each, is_forward: not each.is_forward }))
    }
}

// How she's blamed with some of her close calls.
data Trial {
  calls: List<Crossing>,
  crossings: List<Crossing>,
  in_turn: List<Crossing>,  // The crossings that she was given while their gates were due.
  unused: List<Crossing>,   // Those that she could have been.
  ruling: Ruling,
}

// Gives her the crossings that she'd have made by passing properly at these calls, unless they
// finish the course. A pass of a buoy crosses its ray for every lap, which the blame goes by.
fn as_if_passed(
  course: Course,
  sailed: Track,
  all: [Crossing],
  take calls: List<Crossing>,
) -> Trial? {
  proved require gate.are_in_order(all)
  claim if result is some(trial) { is_drawn_from(trial.crossings, all, course) }

  by_place = Map.of(calls, call => (place_of(course, call), course.gates[call.position].side))
  var string = taut.pull_tight(course.gates.size, [])
  var crossings = List<Crossing>(), in_turn = List<Crossing>(), unused = List<Crossing>()
  for done, offered in all {
    invariant string.gate_count == course.gates.size and string.is_pulled_from(crossings)
    invariant is_taken_from(crossings, all[..done])

    var crossing = offered
    if offered.is_given {
      is_due = offered.position == string.due()
      if is_due and in_turn.any(earlier => earlier.position == offered.position) { continue }
      side = by_place.get(place_of(course, offered))
      crossing.is_forward = side == course.gates[offered.position].side
      if is_due
          and not crossing.is_forward
          and string.strays.last()?.position != offered.position - 1 {
        unused.push(offered)
      }

      if side is none { continue }
      if is_due and crossing.is_forward { in_turn.push(crossing) }
    }

    string.add(crossing)
    crossings.push(crossing)
  }

  if string.is_finished() { return none }
  ruling = blame.rule(course, sailed, crossings, :full)
  Trial { calls, crossings, in_turn, unused, ruling }
}

// This is the same for the offers that one visit makes to each mark at its buoy.
fn place_of(course: Course, offered: Crossing) -> (Spot, Point, Shape) {
  (offered.spot, course.gates[offered.position].buoy, course.gates[offered.position].shape)
}

fn Trial.blamed(self) -> Int { @ruling.string.due() }

// Returns her first offer for the gate that's blamed, on the leg where she went wrong.
fn Trial.unused_call(self) -> Crossing? {
  began = @ruling.string.leg_began() else track.first_spot
  call =
    try @unused.first_where(each => each.position == @blamed() and not each.spot.is_before(began))
  if (@ruling.sailed_on else @ruling.finish) is some(end) and end.is_before(call.spot) {
    return none
  }

  // A boat that has set off around the course without a start is no longer on her way to one.
  before = @crossings.filter(each => each.spot.is_before(call.spot))
  if call.position == 0 and sets_off_without_start(@ruling.string.gate_count, before, due: 0) {
    return none
  }

  call
}

fn Trial.unwinding_call(self) -> Crossing? {
  @ruling.string.corrections.first_where(
    each => each.undone.is_given and each.undone.position == @blamed()
  )?.undone
}

// Whether the call takes her from her start toward the mistake that the string is blamed for. That
// includes a pass that she's blamed for undoing.
fn is_needed(call: Crossing, string: TautString) -> Bool {
  start = string.start() else return false
  last = string.passed[string.passed.size - 1]
  if call.spot.is_before(start) { return false }
  if call.position == string.due() { return string.retreats.any(retreat => retreat.made == call) }
  call.position < string.due() and not last.spot.is_before(call.spot)
}
