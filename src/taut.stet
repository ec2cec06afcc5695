// Pulls a track tight, by canceling crossings that undo each other.
//
// Gate 0 is the start line and the last gate is the finish line. The string is only caught by two
// gates at a time: the one that the boat passed last, and the one that is due. So she can leave
// every other buoy on either side.
part taut_proofs

import ./gate { Crossing }
import ./track { Spot }

// A crossing, and the later one that undid it.
pub data Canceled { made: Crossing, undone: Crossing }

// What remains of the boat's crossings is `passed` followed by `strays`.
pub type TautString {
  pub readonly gate_count: Size,
  // The part that follows the course. It has the start line again for each restart.
  pub readonly passed: List<Crossing> = [],
  // The rest, from the first crossing that doesn't follow the course.
  pub readonly strays: List<Crossing> = [],
  // Mistakes that were fully unwound. These are only for the report.
  pub readonly corrections: List<Canceled> = [],
  // Gates that the boat passed properly, and then went back through. These are too.
  pub readonly retreats: List<Canceled> = [],
}
  // `passed` follows the course: it begins at the start, skips no gate and only goes forward.
  claim every i, crossing in @passed {
    crossing.is_forward
      and if i == 0 {
        crossing.position == 0
      } else {
        crossing.position == @passed[i - 1].position + 1
          or (crossing.position == 0 and @passed[i - 1].position == 0)
      }
  }
  // Nothing is left to cancel, so a string never holds a mistake beside its own unwinding.
  claim every i in 1..@strays.size { not undoes(@strays[i], @strays[i - 1]) }
  claim every correction in @corrections { undoes(correction.undone, correction.made) }

// All that the string holds is among these crossings, and it passes the gates in their order.
pub spec fn TautString.is_made_of(self, crossings: [Crossing]) -> Bool {
  gate.are_in_order(@passed) and @holds_only(crossings)
}

pub spec fn TautString.holds_only(self, crossings: [Crossing]) -> Bool {
  (every crossing in @passed { crossings.has(crossing) })
    and (every crossing in @strays { crossings.has(crossing) })
    and every each in @corrections { crossings.has(each.made) and crossings.has(each.undone) }
}

// The string holds nothing new but this crossing.
pub spec fn TautString.only_adds(self, before: TautString, crossing: Crossing) -> Bool {
  (@passed.is_prefix_of(before.passed) or @passed == before.passed + [crossing])
    and (every stray in @strays { stray == crossing or before.strays.has(stray) })
    and every each in @corrections {
      before.corrections.has(each) or (before.strays.has(each.made) and each.undone == crossing)
    }
}

// Returns the position of the gate that the boat has to cross next.
pub fn TautString.due(self) -> Int {
  if @passed.last() is some(last) { last.position + 1 } else { 0 }
}

pub fn TautString.is_finished(self) -> Bool { @due() == @gate_count }

// Whether the string is caught on no mark.
pub fn TautString.is_slack(self) -> Bool { @due() <= 1 and @strays.is_empty() }

pub fn TautString.start(self) -> Spot? {
  claim (result is none) == @passed.is_empty()
  claim if result is some(spot) {
    any crossing in @passed {
      crossing.position == 0 and crossing.is_forward and crossing.spot == spot
    }
  }

  @passed.last_where(crossing => crossing.position == 0)?.spot
}

// Returns where the boat began the leg that she's on. Going back past its mark and passing that
// again only unwinds a wrong rounding, so her first pass counts. That's the first since she
// started, and since she last undid the mark that's due.
pub fn TautString.leg_began(self) -> Spot? {
  last = try @passed.last()
  start = @start() else panic("a string begins at the start")
  var began = last.spot
  for retreat in reverse @retreats {
    if last.spot.is_before(retreat.undone.spot) { continue }
    if retreat.made.position > last.position or retreat.undone.spot.is_before(start) { break }
    if retreat.made.position == last.position { began = retreat.made.spot }
  }

  began
}

pub fn undoes(later: Crossing, earlier: Crossing) -> Bool {
  later.position == earlier.position and later.is_forward != earlier.is_forward
}

pub fn TautString.add(edit self, crossing: Crossing) {
  claim @gate_count == old @gate_count
  claim @shape() == step(@gate_count, (old self).shape(), letter(crossing))
  claim @only_adds(old self, crossing)

  due = @due()
  if @is_finished() or (crossing.position != due and crossing.position != due - 1) { return }

  // Boats circle the start line freely, so crossing it is never a mistake.
  is_start = crossing.position == 0
  if not @strays.is_empty() {
    if not is_start { @add_stray(crossing) }
  } else if crossing.is_forward and (crossing.position == due or is_start) {
    @passed.push(crossing)
  } else if @passed.last() is some(last) and undoes(crossing, last) {
    @retreats.push(Canceled { made: last, undone: crossing })
    _ = @passed.pop()
  } else if not is_start {
    @strays.push(crossing)
  }
}

fn TautString.add_stray(edit self, crossing: Crossing) {
  if @strays.last() is some(last) and undoes(crossing, last) {
    if @strays.size == 1 { @corrections.push(Canceled { made: last, undone: crossing }) }
    _ = @strays.pop()
  } else {
    @strays.push(crossing)
  }
}

// The gate that's due on the string that these crossings make.
pub spec fn due_after(gate_count: Int, crossings: [Crossing]) -> Int {
  pulled_shape(gate_count, crossings).due
}

pub spec fn TautString.is_pulled_from(self, crossings: [Crossing]) -> Bool {
  @shape() == pulled_shape(@gate_count, crossings)
}

pub fn pull_tight(gate_count: Size, crossings: [Crossing]) -> TautString {
  claim result.gate_count == gate_count
  claim result.shape() == pulled_shape(gate_count, crossings)

  // No gate is passed unless it, and each one before it, was crossed forward and in order.
  claim result.due() <= crossed_in_order(0, crossings)
  claim if gate.are_in_order(crossings) { result.is_made_of(crossings) }

  var string = TautString { gate_count }
  for done, crossing in crossings {
    invariant string.shape() == pulled_shape(gate_count, crossings[..done])
    invariant string.due() <= crossed_in_order(0, crossings[..done])
    invariant if gate.are_in_order(crossings) { string.is_made_of(crossings[..done]) }

    spec before = string
    string.add(crossing)
    proof stays_made_of(before, string, crossings, done)
  }

  string
}

// Returns the string of a boat that's taken to have passed every gate up to and including `last`.
pub fn excused_through(gate_count: Size, last: Size) -> TautString {
  claim result.gate_count == gate_count and (last >= gate_count or result.due() == last + 1)

  free = List.filled_by(last + 1, position => Crossing {
    position,
    is_forward: true,
    spot: track.first_spot,
  })

  proof if last < gate_count { follows_the_course(gate_count, free) }
  pull_tight(gate_count, free)
}

// Returns the string that the boat would have if she didn't need to start.
pub fn with_free_start(gate_count: Size, crossings: [Crossing]) -> TautString {
  claim result.shape() == free_shape(gate_count, crossings)

  with_start(
    gate_count,
    Crossing { position: 0, is_forward: true, spot: track.first_spot },
    crossings,
  )
}

// Returns the string that she would have with this start, whatever she did at the start line. Only
// a true start makes a finish final, so this string has one more gate, which she never crosses.
pub fn with_start(gate_count: Size, start: Crossing, crossings: [Crossing]) -> TautString {
  spec is_start = start.position == 0 and start.is_forward
  claim result.gate_count == gate_count + 1
  claim if is_start { result.shape() == free_shape(gate_count, crossings) }
  claim if is_start { result.passed.size == result.due() }
  claim if is_start {
    result.passed.first() == start and result.holds_only([start] + crossings)
  }

  var string = pull_tight(gate_count + 1, [start])
  for done, crossing in crossings {
    invariant if is_start { string.shape() == free_shape(gate_count, crossings[..done]) }
    invariant if is_start {
      string.passed.first() == start and string.holds_only([start] + crossings)
    }

    if crossing.position != 0 { string.add(crossing) }
  }

  string
}

// Returns the gate that's next, after `first` and as many as possible of those that follow it are
// crossed forward in order, whatever else is crossed in between.
pub spec fn crossed_in_order(first: Int, crossings: [Crossing]) -> Int {
  claim result >= first

  last = crossings.last() else return first
  before = crossed_in_order(first, crossings[..crossings.size - 1])
  if last.position == before and last.is_forward { before + 1 } else { before }
}
