// Searches for the close calls that would clear a boat.
//
// A call that looks needed may not be, as she can go back for the mark. So this follows every
// string that her calls could make, and keeps the best way to each.
import ./gate { Crossing }

// Returns the fewest of the given crossings that would finish the course, and then the earliest.
// Each has to be for the gate that's due, and no two for the same one. Her own crossings all count.
pub fn fewest_calls(gate_count: Size, crossings: [Crossing]) -> List<Crossing>? {
  claim if result is some(calls) {
    every j in 0..calls.size {
      every i in 0..j { calls[i].position != calls[j].position }
    }
  }

  // Remembering every call would keep exponentially many ways apart. One only matters again if she
  // goes back to its gate, so the search remembers no further back than it turns out to need.
  var memory = 1
  loop {
    calls = (try search(gate_count, crossings, memory)).map(index => crossings[index])
    if Set.of(calls.map(call => call.position)).size == calls.size { return calls }
    memory *= 2
  }
}

// A string, and the positions of the gates just behind her that have had their call.
data State { top: Size, spent: List<Int> }

// The indexes of the crossings that she's given.
type Calls = List<Size>

// For each gate, the states in which it's due, and the best way to each.
type Ways { by_due: List<Map<State, Calls>>, memory: Int }

// A gate may get a second call if she has been more than `memory` gates beyond it since the first.
fn search(gate_count: Size, crossings: [Crossing], memory: Int) -> Calls? {
  var strings = Strings {}
  var ways = Ways { by_due: List.filled_by(gate_count + 1, _ => Map()), memory }
  ways.by_due[0][State { top: 0, spent: [] }] = []

  swings = later_swings(gate_count, crossings)
  for index, crossing in crossings {
    var moved = List<(State, Calls)>()
    if crossing.is_given {
      for state, calls in ways.by_due[crossing.position] {
        if state.spent.has(crossing.position) { continue }
        spent = (state.spent + [crossing.position]).sorted()
        moved.push((State { ..state, spent }, calls + [index]))
      }
    } else {
      // Only two gates catch a string, and none catches one that's finished.
      for due in crossing.position..min(crossing.position + 2, gate_count) {
        for state, calls in ways.by_due[due] { moved.push((state, calls)) }
        ways.by_due[due].clear()
      }
    }

    for (state, calls) in take moved {
      top = strings.add(state.top, crossing)
      link = strings.links[top]
      if swings[index].may_unwind(link.stray_turns(crossing.position)) {
        ways.keep(link.due, State { ..state, top }, calls)
      }
    }
  }

  ways.by_due[gate_count].values().min_by(calls => (calls.size, calls))
}

fn Ways.keep(edit self, due: Int, take state: State, take calls: Calls) {
  state.spent.retain(position => position >= due - @memory)
  if @by_due[due].get(state) is some(best) and (best.size, best) <= (calls.size, calls) { return }
  @by_due[due][state] = calls
}

// How far her own later crossings of a gate ever add up to, backward and forward.
data Swing { least: Int = 0, most: Int = 0 }

// Without this test, a string that can never be unwound would be followed for each of her laps. A
// call can add one turn.
fn Swing.may_unwind(self, turns: Int) -> Bool { @least <= -turns <= @most + 1 }

// Returns the swing of each crossing's gate, from just after that crossing.
fn later_swings(gate_count: Size, crossings: [Crossing]) -> List<Swing> {
  var by_gate = List.filled(gate_count, Swing {}), swings = List<Swing>()
  for crossing in reverse crossings {
    later = by_gate[crossing.position]
    swings.push(later)
    if crossing.is_given { continue }
    by_gate[crossing.position] = Swing {
      least: min(later.least + crossing.turn(), 0),
      most: max(later.most + crossing.turn(), 0),
    }
  }

  swings.reverse()
  swings
}

// The last crossing on a string. `below` is the index of the one before it.
data Link {
  below: Size = 0,
  position: Int = -1,
  is_forward: Bool = true,
  is_stray: Bool = false,
  due: Int = 0,
  // What the strays add up to at the gate that's due, and at the one before it.
  turns_ahead: Int = 0,
  turns_behind: Int = 0,
}

fn Link.stray_turns(self, position: Int) -> Int {
  if position == @due { @turns_ahead } else { @turns_behind }
}

// Taut strings without their places. Each is the index of its last link, so that a string of any
// length is quick to copy and compare. The first has no crossings.
type Strings { links: List<Link> = [Link {}], indexes: Map<Link, Size> = Map() }

// Does what `TautString.add` does, with a crossing of one of the two gates that catch the string.
fn Strings.add(edit self, top: Size, crossing: Crossing) -> Size {
  last = @links[top]
  Crossing { position, is_forward, .. } = crossing
  if position == last.position and is_forward != last.is_forward { return last.below }

  var link = Link { ..last, below: top, position, is_forward }
  if not last.is_stray and is_forward and (position == last.due or position == 0) {
    link.due = position + 1
  } else if position == 0 {
    return top
  } else {
    link.is_stray = true
    if position == last.due {
      link.turns_ahead += crossing.turn()
    } else {
      link.turns_behind += crossing.turn()
    }
  }

  if @indexes.get(link) is some(known) { return known }
  @indexes[link] = @links.size
  @links.push(link)
  @links.size - 1
}
