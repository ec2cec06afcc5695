import ./helpers { mark, plan_with }

fn directions(marks: [Mark]) -> List<(Int, Int)> {
  Course(plan_with(marks)).gates[1..=marks.size]
    .map(gate => (Int(gate.direction.x), Int(gate.direction.y)))
}

test "a sharp turn's ray points out of the course, whichever side is required" {
  expect directions([mark(:round, 0, 500, each(Side.all))]) == [(0, 1000)]
  expect directions([mark(:round, 0, 500, :port), mark(:round, -400, 200, :port)])
    == [(400, 800), (-800, -100)]
}

test "any other ray is square to the way that the boat goes" {
  top = mark(:round, 0, 500, :port)
  expect directions([mark(each(Manner.all), 10, 200, :port), top])[0] == (500, 0)
  expect directions([mark(each(Manner.all), 10, 200, :starboard), top])[0] == (-500, 0)
}

test "a ray keeps clear of a leg that is much shorter than the other" {
  expect directions([mark(:round, 0, 1000, :starboard), mark(:round, -50, 1010, :starboard)])[0]
    == (-1200, -1000)
}

test "the start is toward the first mark, and the finish is away from the last" {
  gates = Course(plan_with([mark(:round, 0, each(500, -500), :port)])).gates
  expect gates[0].lead(gates[1].buoy) > 0
  expect gates[2].lead(gates[1].buoy) < 0
}

test "a course that can't be judged is refused" {
  top = mark(:round, 0, 500, :port)
  expect Course(plan_with([])) fails BadCourse { gate: 0, flaw: :no_direction }
  expect Course(plan_with([top, top])) fails BadCourse { gate: 1, flaw: :no_leg }
  expect Course(plan_with([top, mark(:round, 300, 0, :port)])) fails BadCourse {
    gate: 3,
    flaw: :no_direction,
  }

  expect Course(plan_with([mark(:pass, 0, each(0, 500, 600), :port), top])) fails BadCourse {
    gate: 1,
    flaw: :not_on_leg,
  }

  expect Course(plan_with([
    mark(:round, 50, 5, :port),
    mark(:round, 300, 300, :port),
  ])) fails BadCourse { gate: 1, flaw: :line_meets }

  var plan = plan_with([top])
  plan.finish.ends.1 = plan.finish.ends.0
  expect Course(plan) fails BadCourse { gate: 2, flaw: :no_line }
}

test "marks along the outside of a bend can be passed, but not rounded" {
  top = mark(:round, 0, 900, :port)
  expect Course(plan_with([
    mark(:round, -50, 300, :port),
    mark(:round, -50, 600, :port),
    top,
  ])) fails BadCourse { gate: 2, flaw: :marks_meet }
  expect directions([mark(:pass, -50, 300, :port), mark(:pass, -50, 600, :port), top])
    == [(900, 0), (900, 0), (0, 1800)]
}

test "a mark to pass is refused beyond the ray of a mark that the course bends away from" {
  (bend, top) = (mark(:round, 0, 1000, :port), mark(:round, 1000, 1180, :port))
  expect Course(plan_with([bend, mark(:pass, 200, 700, :port), top])) fails BadCourse {
    gate: 2,
    flaw: :out_of_turn,
  }

  expect Course(plan_with([mark(:pass, 400, 900, :port), bend, top])) fails BadCourse {
    gate: 2,
    flaw: :out_of_turn,
  }

  // These are on the same side of the ray as their leg, or are rounded.
  expect Course(plan_with([bend, mark(:pass, 200, 1000, :starboard), top])) succeeds
  expect Course(plan_with([mark(:pass, 100, 700, :starboard), bend, top])) succeeds
  expect Course(plan_with([bend, mark(:round, 200, 700, :port), top])) succeeds
}
