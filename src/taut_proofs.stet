// Proves that a detour leaves no trace on the string once it's unwound.
part of taut

// A crossing, and a string, without the times and places that no verdict depends on.
pub spec data Letter { position: Int, is_forward: Bool }
pub spec data Shape { passed_count: Int, due: Int, strays: List<Letter> }

spec fn letter(crossing: Crossing) -> Letter {
  Letter { position: crossing.position, is_forward: crossing.is_forward }
}

spec fn Letter.inverse(self) -> Letter {
  Letter { position: @position, is_forward: not @is_forward }
}

pub spec fn TautString.shape(self) -> Shape {
  Shape { passed_count: @passed.size, due: @due(), strays: @strays.map(stray => letter(stray)) }
}

spec fn step(gate_count: Int, shape: Shape, next: Letter) -> Shape {
  if shape.due == gate_count or (next.position != shape.due and next.position != shape.due - 1) {
    return shape
  }

  if shape.strays.size > 0 {
    if next.position == 0 { return shape }
    if shape.strays[shape.strays.size - 1] == next.inverse() {
      return Shape { ..shape, strays: shape.strays[..shape.strays.size - 1] }
    }
  } else if next.is_forward and (next.position == shape.due or next.position == 0) {
    return Shape { ..shape, passed_count: shape.passed_count + 1, due: next.position + 1 }
  } else if not next.is_forward and next.position == shape.due - 1 {
    due = if next.position == 0 and shape.passed_count > 1 { 1 } else { next.position }
    return Shape { ..shape, passed_count: shape.passed_count - 1, due }
  } else if next.position == 0 {
    return shape
  }

  Shape { ..shape, strays: shape.strays + [next] }
}

spec fn steps(gate_count: Int, shape: Shape, crossings: [Crossing]) -> Shape {
  last = crossings.last() else return shape
  step(gate_count, steps(gate_count, shape, crossings[..crossings.size - 1]), letter(last))
}

pub spec fn pulled_shape(gate_count: Int, crossings: [Crossing]) -> Shape {
  steps(gate_count, Shape { passed_count: 0, due: 0, strays: [] }, crossings)
}

// Nothing is left to cancel, and the first stray doesn't follow the course.
spec fn Shape.is_tight(self) -> Bool {
  0 <= @due <= @passed_count
    and (every i in 1..@strays.size { @strays[i] != @strays[i - 1].inverse() })
    and (@strays.size == 0 or @strays[0].is_forward == (@strays[0].position != @due))
}

spec fn Shape.is_racing(self, gate_count: Int) -> Bool { 0 < @due < gate_count }

proof fn stays_tight(gate_count: Int, shape: Shape, crossings: [Crossing]) {
  require shape.is_tight()
  claim steps(gate_count, shape, crossings).is_tight()

  if crossings.size > 0 {
    stays_tight(gate_count, shape, crossings[..crossings.size - 1])
  }
}

proof fn one_after_another(gate_count: Int, shape: Shape, first: [Crossing], second: [Crossing]) {
  claim steps(gate_count, shape, first + second)
    == steps(gate_count, steps(gate_count, shape, first), second)

  if second.size > 0 {
    one_after_another(gate_count, shape, first, second[..second.size - 1])
  }
}

proof fn one_is_undone(gate_count: Int, shape: Shape, next: Letter) {
  require shape.is_tight(),
    shape.is_racing(gate_count),
    step(gate_count, shape, next).is_racing(gate_count)
  claim step(gate_count, step(gate_count, shape, next), next.inverse()) == shape
}

// `back` crosses the same gates as `detour`, the other way and in the opposite order.
spec fn unwinds(back: [Crossing], detour: [Crossing]) -> Bool {
  back.size == detour.size and every i in 0..back.size {
    letter(back[i]) == letter(detour[back.size - 1 - i]).inverse()
  }
}

// The boat has started, and neither finishes nor undoes her start anywhere on the detour.
spec fn keeps_racing(gate_count: Int, shape: Shape, detour: [Crossing]) -> Bool {
  steps(gate_count, shape, detour).is_racing(gate_count)
    and (detour.size == 0 or keeps_racing(gate_count, shape, detour[..detour.size - 1]))
}

proof fn all_are_undone(gate_count: Int, shape: Shape, detour: [Crossing], back: [Crossing]) {
  require shape.is_tight(), keeps_racing(gate_count, shape, detour), unwinds(back, detour)
  claim steps(gate_count, steps(gate_count, shape, detour), back) == shape

  if detour.last() is some(last) {
    shorter = detour[..detour.size - 1]

    // The first crossing of the way back undoes the last of the way out, as the string is tight.
    stays_tight(gate_count, shape, shorter)
    one_is_undone(gate_count, steps(gate_count, shape, shorter), letter(last))
    one_after_another(gate_count, steps(gate_count, shape, detour), back[..1], back[1..])
    all_are_undone(gate_count, shape, shorter, back[1..])
  }
}

// `roundabout` is `direct` with a detour after the first `fork` crossings, and its way back.
pub spec data Detour {
  direct: [Crossing],
  roundabout: [Crossing],
  fork: Int,
  out: [Crossing],
  back: [Crossing],
}

pub spec fn Detour.is_unwound(self, gate_count: Int) -> Bool {
  0 <= @fork <= @direct.size
    and @roundabout == @direct[..@fork] + @out + @back + @direct[@fork..]
    and unwinds(@back, @out)
    and keeps_racing(gate_count, pulled_shape(gate_count, @direct[..@fork]), @out)
}

proof fn is_skipped(
  gate_count: Int,
  first: Shape,
  before: [Crossing],
  out: [Crossing],
  back: [Crossing],
  after: [Crossing],
) {
  require first.is_tight(),
    unwinds(back, out),
    keeps_racing(gate_count, steps(gate_count, first, before), out)
  claim steps(gate_count, first, before + out + back + after)
    == steps(gate_count, first, before + after)

  // The string is tight at the fork, so the way back restores it.
  stays_tight(gate_count, first, before)
  all_are_undone(gate_count, steps(gate_count, first, before), out, back)
  one_after_another(gate_count, first, before + out, back)
}

// However wrong a detour is, the same gate is due in the end if it's fully unwound.
pub proof fn unwinding_leaves_no_trace(gate_count: Int, detour: Detour) {
  require detour.is_unwound(gate_count)
  claim pulled_shape(gate_count, detour.roundabout) == pulled_shape(gate_count, detour.direct)

  (before, after) = (detour.direct[..detour.fork], detour.direct[detour.fork..])
  is_skipped(gate_count, pulled_shape(gate_count, []), before, detour.out, detour.back, after)
}

spec fn without_starts(crossings: [Crossing]) -> [Crossing] {
  crossings.filter(crossing => crossing.position != 0)
}

spec fn started() -> Shape { Shape { passed_count: 1, due: 1, strays: [] } }

// The string of a boat that's given her start, whatever she did at the start line.
pub spec fn free_shape(gate_count: Int, crossings: [Crossing]) -> Shape {
  steps(gate_count + 1, started(), without_starts(crossings))
}

// She can't undo that start, and never crosses the gate that would make her finish final.
proof fn free_string_keeps_racing(gate_count: Int, shape: Shape, crossings: [Crossing]) {
  require shape.is_racing(gate_count + 1),
    every crossing in crossings { 0 < crossing.position < gate_count }
  claim keeps_racing(gate_count + 1, shape, crossings)

  if crossings.size > 0 {
    free_string_keeps_racing(gate_count, shape, crossings[..crossings.size - 1])
  }
}

// Nor does a detour that keeps off the start line leave a trace on that string.
pub proof fn unwinding_leaves_no_trace_with_free_start(gate_count: Int, detour: Detour) {
  require detour.is_unwound(gate_count), gate_count > 0
  require every crossing in detour.roundabout { crossing.position < gate_count }
  require every crossing in detour.out { crossing.position != 0 }
  claim free_shape(gate_count, detour.roundabout) == free_shape(gate_count, detour.direct)
  claim every crossing in detour.back { crossing.position != 0 }

  (before, after) = (detour.direct[..detour.fork], detour.direct[detour.fork..])
  prove every i in 0..detour.back.size {
    detour.back[i].position == detour.out[detour.back.size - 1 - i].position
  }

  prove without_starts(detour.roundabout)
    == without_starts(before) + detour.out + detour.back + without_starts(after)
  free_string_keeps_racing(gate_count, started(), without_starts(before))
  free_string_keeps_racing(gate_count, free_shape(gate_count, before), detour.out)
  is_skipped(
    gate_count + 1,
    started(),
    without_starts(before),
    detour.out,
    detour.back,
    without_starts(after),
  )
}

// Crossing each gate forward, in order, finishes the course.
pub proof fn the_course_finishes(crossings: [Crossing]) {
  require every i, crossing in crossings { crossing.position == i and crossing.is_forward }
  claim pull_tight(crossings.size, crossings).is_finished()

  follows_the_course(crossings.size, crossings)
}

proof fn follows_the_course(gate_count: Int, crossings: [Crossing]) {
  require crossings.size <= gate_count
  require every i, crossing in crossings { crossing.position == i and crossing.is_forward }
  claim pulled_shape(gate_count, crossings)
    == Shape { passed_count: crossings.size, due: crossings.size, strays: [] }

  if crossings.size > 0 {
    follows_the_course(gate_count, crossings[..crossings.size - 1])
  }
}

// The same gates are crossed the same ways and in the same order, wherever and whenever that is.
pub spec fn are_alike(a: [Crossing], b: [Crossing]) -> Bool {
  a.size == b.size and every i in 0..a.size {
    a[i].position == b[i].position and a[i].is_forward == b[i].is_forward
  }
}

pub proof fn places_are_ignored(gate_count: Int, a: [Crossing], b: [Crossing]) {
  require are_alike(a, b)
  claim pulled_shape(gate_count, a) == pulled_shape(gate_count, b)
  claim free_shape(gate_count, a) == free_shape(gate_count, b)

  if a.last() is some(a_last) and b.last() is some(b_last) {
    (a_rest, b_rest) = (a[..a.size - 1], b[..b.size - 1])
    places_are_ignored(gate_count, a_rest, b_rest)
    prove without_starts(a)
      == without_starts(a_rest) + if a_last.position != 0 { [a_last] } else { [] }

    // The other list ends the same way.
    prove without_starts(b)
      == without_starts(b_rest) + if b_last.position != 0 { [b_last] } else { [] }
  }
}

pub proof fn stays_made_of(
  before: TautString,
  after: TautString,
  crossings: [Crossing],
  done: Int,
) {
  require 0 <= done < crossings.size, after.only_adds(before, crossings[done])
  claim if gate.are_in_order(crossings) and before.is_made_of(crossings[..done]) {
    after.is_made_of(crossings[..done + 1])
  }
}

pub proof fn never_runs_off_the_course(gate_count: Size, crossings: [Crossing]) {
  claim 0 <= due_after(gate_count, crossings) <= gate_count

  if crossings.size > 0 {
    never_runs_off_the_course(gate_count, crossings[..crossings.size - 1])
  }
}
