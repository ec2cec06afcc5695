// Proves that the recorded crossings are just the track's own, in order.
part of gate

proof fn spots_are_ordered(crossings: [Crossing]) {
  claim is_strict_weak_order(crossings, (a, b) => a.spot.is_before(b.spot))
}

// The sort is stable, so it leaves crossings at the same spot in the order of their gates.
proof fn sorted_step_is_in_order(unsorted: [Crossing], sorted: [Crossing]) {
  require every j in 0..unsorted.size {
    every i in 0..j { unsorted[i].position < unsorted[j].position }
  }

  require sorted.sorted((a, b) => a.spot.is_before(b.spot))
  require keeps_ties(sorted, unsorted, (a, b) => a.spot.is_before(b.spot))
  claim are_in_order(sorted)
  claim every crossing: Crossing { sorted.has(crossing) == unsorted.has(crossing) }
}

proof fn step_is_added(
  gates: [Gate],
  sailed: Track,
  index: Int,
  before: [Crossing],
  step: [Crossing],
) {
  require are_in_order(before), are_in_order(step)
  require every crossing: Crossing {
    before.has(crossing) == (crossing.is_made(gates, sailed) and crossing.spot.index < index)
  }

  require every crossing: Crossing {
    step.has(crossing) == (crossing.is_made(gates, sailed) and crossing.spot.index == index)
  }

  claim are_in_order(before + step)
  claim every crossing: Crossing {
    (before + step).has(crossing)
      == (crossing.is_made(gates, sailed) and crossing.spot.index <= index)
  }
}

// A path that changes sides is in line with the gate at one place, and `reaches` tests that one.
proof fn crossing_is_on_the_gate(gate: Gate, from: Point, to: Point) {
  spec changes_sides = gate.is_past(from) != gate.is_past(to)
  spec reaches = gate.reaches(from, from.to(to))
  claim if changes_sides and reaches {
    gate.has(place_along(from, to, Fraction {
      part: gate.lead(from).abs(),
      whole: (gate.lead(to) - gate.lead(from)).abs(),
    }))
  }

  claim if changes_sides and not reaches {
    every along: Fraction { not gate.has(place_along(from, to, along)) }
  }

  needed = cross(gate.buoy.to(from), from.to(to))
  if changes_sides and reaches {
    along = Fraction { part: gate.lead(from).abs(), whole: (gate.lead(to) - gate.lead(from)).abs() }
    extent = Extent { out: needed.abs() }
    prove gate.has_at(place_along(from, to, along), extent.out)
  } else if changes_sides {
    prove every along: Fraction {
      every extent: Extent { not gate.has_at(place_along(from, to, along), extent.out) }
    } by {
      reaches_what_it_has(gate, from, to, along, extent.out)
    }
  }
}

proof fn reaches_what_it_has(gate: Gate, from: Point, to: Point, along: Fraction, out: Int) {
  require cross(gate.direction, from.to(to)) != 0
  claim if gate.has_at(place_along(from, to, along), out) { gate.reaches(from, from.to(to)) }

  if gate.has_at(place_along(from, to, along), out) {
    (offset, step) = (gate.buoy.to(from), from.to(to))
    prove cross(offset, step) * along.whole == cross(gate.direction, step) * out
  }
}

// Leaving out some of the crossings from `first` on keeps the rest in order.
pub proof fn filter_keeps_order(crossings: [Crossing], first: Int, keeps: fn(Crossing) -> Bool) {
  require are_in_order(crossings), 0 <= first <= crossings.size
  claim are_in_order(crossings[..first] + crossings[first..].filter(keeps))
  claim every crossing in crossings[..first] + crossings[first..].filter(keeps) {
    crossings.has(crossing)
  }

  if first < crossings.size {
    filter_keeps_order(crossings[..crossings.size - 1], first, keeps)
  }
}
