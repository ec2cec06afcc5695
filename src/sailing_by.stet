// Tells when a boat is only sailing by the buoy of a mark that she has moved on from.
//
// The string can't tell: until she passes the next mark, it takes whatever she does at that buoy
// for going back to it.
part sailing_by_proofs

import ./course { Course }
import ./gate { Crossing, Gate }
import ./taut { TautString }
import ./thresholds { Vicinity }
import ./track { Spot, Track }

// The crossings that count for or against their marks. For the position of each mark that she
// moved on from, `departures` has how she did.
pub type Counted { pub readonly crossings: List<Crossing>, departures: Map<Int, Departure> }

// She came near the first mark of the pair, and then moved on by coming near the second.
type Departure { pair: MarkPair, came_near: Spot, moved_on: Spot }

// The mark at this position and the next one, with what counts as coming near each.
pub type MarkPair { position: Int, here: Nearness, next: Nearness }

// A boat is near a mark in its vicinity, or once she's level with `abeam`.
data Nearness { vicinity: Vicinity, abeam: Gate? = none }

// Returns each two marks in a row, in order.
pub fn pairs_by_distance(course: Course) -> List<MarkPair> {
  claim are_pairs_of(result, course)

  List.filled_by(max(course.plan.marks.size - 1, 0), index => {
    (here, next) = (course.plan.point(index + 1), course.plan.point(index + 2))
    MarkPair {
      position: index + 1,
      here: Nearness { vicinity: Vicinity { buoy: here, other: next } },
      next: Nearness { vicinity: Vicinity { buoy: next, other: here } },
    }
  })
}

// A mark to pass may be left at any distance. So in moving on from one, drawing level with a mark
// to pass counts as coming near it too.
pub fn pairs_with_drawing_level(course: Course) -> List<MarkPair> {
  claim are_pairs_of(result, course)

  var pairs = pairs_by_distance(course)
  for edit pair in pairs {
    if course.plan.mark(pair.position)?.manner != :pass { continue }
    pair.here.abeam = course.gates[pair.position]
    if course.plan.mark(pair.position + 1)?.manner == :pass {
      pair.next.abeam = course.gates[pair.position + 1]
    }
  }

  pairs
}

// All that's left out is at marks that she had moved on from, and wasn't followed by a pass.
pub spec fn Counted.is_fair(self, course: Course, sailed: Track, crossings: [Crossing]) -> Bool {
  (every position, left in @departures {
    left.is_from(course, sailed, position) and left.is_obeyed(position, crossings, @crossings)
  })
    and every crossing in crossings {
      @crossings.has(crossing)
        or (@departures.get(crossing.position) is some(left)
          and left.may_leave_out(crossing, crossings))
    }
}

// Leaves out the crossings that a boat made in sailing by. She mustn't have finished the course.
pub fn leave_out(
  course: Course,
  sailed: Track,
  crossings: [Crossing],
  pairs: [MarkPair],
) -> Counted {
  proved require gate.are_in_order(crossings), are_pairs_of(pairs, course)
  claim gate.are_some_of(result.crossings, crossings)
  claim result.is_fair(course, sailed, crossings)
  claim result.crossings == crossings
    or taut.due_after(course.gates.size, result.crossings) != course.gates.size

  var counted = copy crossings, departures = Map<Int, Departure>()
  for index, pair in pairs {
    invariant gate.are_some_of(counted, crossings)
    invariant every earlier, left in departures {
      earlier <= index
        and left.is_from(course, sailed, earlier)
        and left.is_obeyed(earlier, crossings, counted)
    }

    invariant every crossing in crossings {
      counted.has(crossing)
        or (departures.get(crossing.position) is some(left)
          and left.may_leave_out(crossing, crossings))
    }

    position = pair.position
    left = departure(course, sailed, counted, pair) else continue
    spec before = counted
    prove every crossing in crossings { crossing.position < position or before.has(crossing) }
    prove every crossing in before {
      crossing.position != position
        or is_followed_by_pass(crossing, before) == is_followed_by_pass(crossing, crossings)
    }

    counted = left.counted(course, sailed, counted, pairs.get(index + 1))
    departures[position] = left
  }

  // This only decides the blame, and never clears her.
  if taut.pull_tight(course.gates.size, counted).is_finished() {
    return Counted { crossings: copy crossings, departures: Map() }
  }

  Counted { crossings: counted, departures }
}

// If the boat moved on from the mark, returns where she came nearest to it before that, on the leg
// that `began` there.
pub fn Counted.approach(self, sailed: Track, position: Int, began: Spot) -> Spot? {
  Departure { pair, came_near, moved_on } = try @departures.get(position)
  buoy = pair.here.vicinity.buoy
  if pair.here.abeam is none { return sailed.nearest(buoy, came_near, moved_on) }

  // She may be nearest before she draws level, or at the very moment that she moves on.
  first = if began.is_before(came_near) { began } else { came_near }
  last = pair.next.vicinity.beginning_of_first_visit(sailed, came_near, moved_on) else moved_on
  sailed.nearest(buoy, first, last)
}

// Returns none if she never moved on from the mark. Leaving it with a mistake there to unwind isn't
// moving on, and after that she can only move on with the mark passed.
fn departure(course: Course, sailed: Track, crossings: [Crossing], pair: MarkPair) -> Departure? {
  claim if result is some(left) {
    left.pair == pair
      and pair.here.has(sailed, left.came_near)
      and pair.next.has(sailed, left.moved_on)
  }

  MarkPair { position, here, next } = pair
  var string = taut.pull_tight(course.gates.size, [])
  var since = track.first_spot, came_near: Spot? = none, must_pass = false

  // She's followed from each crossing to the next, so that it's exact which of them came first.
  for index in 0..=crossings.size {
    invariant if came_near is some(near) { here.has(sailed, near) }

    until = crossings.get(index)?.spot else course.race_end(sailed).leaving()
    is_owed =
      must_pass and (string.due() <= position or string.strays.first()?.position == position)
    if came_near is none and has_come_due(string, position) and not is_owed {
      came_near = here.first(sailed, since, until)
    }

    // She may be near the next mark as she draws level with this one, but she passes this first.
    if came_near is some(near) and since.is_before(near.leaving()) { since = near.leaving() }
    if came_near is some(near)
        and not until.is_before(since)
        and next.first(sailed, since, until) is some(moved_on) {
      if not is_owed and not string.strays.any(stray => stray.position == position) {
        return Departure { pair, came_near: near, moved_on }
      }

      must_pass = true
      came_near = none
    }

    if crossings.get(index) is some(crossing) { string.add(crossing) }
    since = until
  }

  none
}

fn Nearness.first(self, sailed: Track, first: Spot, last: Spot) -> Spot? {
  claim if result is some(spot) { @has(sailed, spot) }

  level = if @abeam is some(ray) { ray.first_level(sailed, first, last) } else { none }
  @vicinity.spot_on_first_visit(sailed, first, level else last) else level
}

// A mark isn't due while she has a circle around the one before it to unwind. Going back for that
// would otherwise be moving on, on a course that returns to the same buoy.
fn has_come_due(string: TautString, position: Int) -> Bool {
  string.due() >= position and string.strays.first()?.position != position - 1
}

// Returns the crossings without those of the mark's ray that she made since moving on, and didn't
// follow by passing the next mark.
fn Departure.counted(
  self,
  course: Course,
  sailed: Track,
  crossings: [Crossing],
  next_pair: MarkPair?,
) -> List<Crossing> {
  proved require gate.are_in_order(crossings)
  claim gate.are_some_of(result, crossings) and @is_obeyed(@pair.position, crossings, result)
  claim every crossing in crossings {
    result.has(crossing)
      or (crossing.position == @pair.position and @may_leave_out(crossing, crossings))
  }

  position = @pair.position
  first = crossings.partition_point(crossing => crossing.spot.is_before(@moved_on))
  later = crossings[first..]
  prove every i in 0..crossings.size { crossings[i].spot.is_before(@moved_on) == (i < first) }

  // Follow her on around the course, with no more heed to this mark once she has passed it.
  var onward = copy crossings[..first], is_in_turn = List<Bool>()
  var string = taut.pull_tight(course.gates.size, onward)
  has_passed = string.due() > position
  for crossing in later {
    is_in_turn.push(string.due() <= position + 2)
    if crossing.position == position and has_passed { continue }
    string.add(crossing)
    onward.push(crossing)
  }

  // She can undo a pass of the next mark, but not by sailing by that buoy too. So it's enough that
  // a pass stands when she moves on from there, when that mark's turn is over, or in the end.
  var counts = later.map(crossing => crossing.position != position)
  is_unwound = unwound_on_the_spot(later, position)
  if next_pair is some(pair) and departure(course, sailed, onward, pair) is some(next) {
    is_earlier = later.map(crossing => crossing.spot.is_before(next.moved_on))
    count_before_passes(edit counts, later, position, is_unwound, is_earlier)
  }

  count_before_passes(edit counts, later, position, is_unwound, is_in_turn)
  count_before_passes(edit counts, later, position, is_unwound, List.filled(later.size, true))

  prove every i in 0..later.size {
    if is_followed_by_pass(later[i], crossings) {
      passes_from(later, position, i + 1) or later[i].position != position
    }
  }

  var counted = copy crossings[..first]
  for index, crossing in later {
    invariant gate.are_some_of(counted, crossings[..first + index])

    if counts[index] { counted.push(crossing) }
  }

  counted
}

// Counts each crossing of the mark's ray after which she passes the next mark. That's when the rest
// of her track, pulled tight around the two, crosses the next ray forward. So a detour that she
// unwinds isn't a pass. Only the crossings of the next ray that `is_heeded` picks are looked at.
fn count_before_passes(
  edit counts: [Bool],
  crossings: [Crossing],
  position: Int,
  is_unwound: [Bool],
  is_heeded: [Bool],
) {
  proved require counts.size == crossings.size == is_unwound.size == is_heeded.size
  proved require every i in 0..crossings.size {
    not is_unwound[i] or crossings[i].position == position
  }

  spec is_all_heeded = every i in 0..crossings.size { is_heeded[i] }
  spec is_unpassed = never_passes(crossings, position)
    and every i in 0..crossings.size { crossings[i].position != position or not (old counts)[i] }
  claim every i in 0..crossings.size { counts[i] or not (old counts)[i] }
  claim if is_all_heeded {
    every i in 0..crossings.size {
      crossings[i].position != position or not passes_from(crossings, position, i + 1) or counts[i]
    }
  }

  claim if is_unpassed {
    every i in 0..crossings.size { crossings[i].position != position or not counts[i] }
  }

  var rest = List<Size>(), passes = 0
  for index, crossing in reverse crossings {
    invariant if is_all_heeded and every i in index..crossings.size {
      crossings[i].position != position + 1 or crossings[i].is_forward
    } {
      passes >= 0
        and (passes > 0
          or every i in index..crossings.size { crossings[i].position != position + 1 })
        and every i in rest {
          crossings[i].position != position + 1 or crossings[i].is_forward
        }
    }

    is_next = crossing.position == position + 1 and is_heeded[index]
    if crossing.position != position and not is_next { continue }
    if passes > 0 { counts[index] = true }
    if is_unwound[index] { continue }

    if rest.last() is some(following) and taut.undoes(crossings[following], crossing) {
      // If what she unwinds counts, so does the unwinding.
      if counts[index] { counts[following] = true }
      if is_next and not crossing.is_forward { passes -= 1 }
      _ = rest.pop()
    } else {
      if is_next and crossing.is_forward { passes += 1 }
      rest.push(index)
    }
  }
}

// Finds the crossings of the mark's ray that undo each other, with none of the next ray in between.
// Those are done with, so nothing later retraces either of them.
fn unwound_on_the_spot(crossings: [Crossing], position: Int) -> List<Bool> {
  claim result.size == crossings.size
    and every i in 0..result.size { not result[i] or crossings[i].position == position }

  var is_unwound = List.filled(crossings.size, false), open = List<Size>()
  for index, crossing in crossings {
    if crossing.position == position + 1 { open.clear() }
    if crossing.position != position { continue }
    if open.last() is some(earlier) and taut.undoes(crossing, crossings[earlier]) {
      is_unwound[earlier] = true
      is_unwound[index] = true
      _ = open.pop()
    } else {
      open.push(index)
    }
  }

  is_unwound
}
