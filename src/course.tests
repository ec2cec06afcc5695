import ./helpers { mark, plan_with }

fn directions(marks: [Mark]) -> List<(Int, Int)> {
  Course(plan_with(marks)).gates[1..=marks.size]
    .map(gate => (Int(gate.direction.x), Int(gate.direction.y)))
}

test "a sharp turn's ray points out of the course, whichever side is required" {
  expect directions([mark(:round, 0, 500, each(Side.all))]) == [(0, 1000)]
  expect directions([mark(:round, 0, 500, :port), mark(:round, -400, 200, :port)])
    == [(400, 800), (-800, -100)]
}

test "where there's no sharp turn, a ray is square to the way that the boat goes" {
  top = mark(:round, 0, 500, :port)
  expect directions([mark(each(Manner.all), 10, 200, :port), top])[0] == (500, 0)
  expect directions([mark(each(Manner.all), 10, 200, :starboard), top])[0] == (-500, 0)
}

test "a ray keeps clear of a leg that is much shorter than the other" {
  expect directions([mark(:round, 0, 1000, :starboard), mark(:round, -50, 1010, :starboard)])[0]
    == (-1200, -1000)
}

test "the start is toward the first mark, and the finish is away from the last" {
  gates = Course(plan_with([mark(:round, 0, each(500, -500), :port)])).gates
  expect gates[0].lead(gates[1].buoy) > 0
  expect gates[2].lead(gates[1].buoy) < 0
}

test "a course that can't be judged is refused" {
  top = mark(:round, 0, 500, :port)
  expect Course(plan_with([])) fails BadCourse { position: 0, flaw: :no_direction }
  expect Course(plan_with([top, top])) fails BadCourse { position: 1, flaw: :no_leg }
  expect Course(plan_with([top, mark(:round, 300, 0, :port)])) fails BadCourse {
    position: 3,
    flaw: :no_direction,
  }

  expect Course(plan_with([mark(:pass, 0, each(0, 500, 600), :port), top])) fails BadCourse {
    position: 1,
    flaw: :not_on_leg,
  }

  expect Course(plan_with([
    mark(:round, 50, 5, :port),
    mark(:round, 300, 300, :port),
  ])) fails BadCourse { position: 1, flaw: :line_meets }

  var plan = plan_with([top])
  plan.finish.ends.1 = plan.finish.ends.0
  expect Course(plan) fails BadCourse { position: 2, flaw: :no_line }
}

test "marks along the outside of a bend can be passed, but not rounded" {
  top = mark(:round, 0, 900, :port)
  expect Course(plan_with([
    mark(:round, -50, 300, :port),
    mark(:round, -50, 600, :port),
    top,
  ])) fails BadCourse { position: 2, flaw: :marks_meet }
  expect directions([mark(:pass, -50, 300, :port), mark(:pass, -50, 600, :port), top])
    == [(900, 0), (900, 0), (0, 1800)]
}

test "a mark to pass is refused beyond the ray of a mark that the course bends away from" {
  (bend, top) = (mark(:round, 0, 1000, :port), mark(:round, 1000, 1180, :port))
  expect Course(plan_with([bend, mark(:pass, 200, 700, :port), top])) fails BadCourse {
    position: 2,
    flaw: :out_of_turn,
  }

  expect Course(plan_with([mark(:pass, 400, 900, :port), bend, top])) fails BadCourse {
    position: 2,
    flaw: :out_of_turn,
  }

  // These are on the same side of the ray as their leg, or are rounded.
  expect Course(plan_with([bend, mark(:pass, 200, 1000, :starboard), top])) succeeds
  expect Course(plan_with([mark(:pass, 100, 700, :starboard), bend, top])) succeeds
  expect Course(plan_with([bend, mark(:round, 200, 700, :port), top])) succeeds
}

// Both legs to this mark are at a slant to the line, which runs along y = 0.
const head = mark(:round, 2000, 600, :port)

test "any mark to pass on the first or last leg may be refused, and the first such is named" {
  y = each(-100, 0)
  (near, far) = (mark(:pass, 400, y, :port), mark(:pass, 900, y, :port))
  expect Course(plan_with([near, far, head])) fails BadCourse { position: 1, flaw: :behind_start }
  expect Course(plan_with([Mark { ..near, side: :starboard }, far, head])) fails BadCourse {
    position: 2,
    flaw: :behind_start,
  }

  expect Course(plan_with([head, Mark { ..far, side: :starboard }, near])) fails BadCourse {
    position: 2,
    flaw: :beyond_finish,
  }

  // These are just on the course side, or are on a leg that has no line.
  ahead = mark(:pass, 900, 1, each(Side.all))
  expect Course(plan_with([ahead, head, ahead])) succeeds
  expect Course(plan_with([
    head,
    Mark { ..far, side: ahead.side },
    mark(:round, -2000, 600, :port),
  ])) succeeds
}

test "on a course of one leg, a mark to pass is compared with both lines" {
  finish = Line { ends: (mark(:round, 2000, 500, :port).buoy, mark(:round, 2000, 700, :port).buoy) }
  (behind, beyond) = (mark(:pass, 600, -100, :port), mark(:pass, 2050, 100, :port))
  expect Course(Plan { ..plan_with([behind]), finish }) fails BadCourse {
    position: 1,
    flaw: :behind_start,
  }

  expect Course(Plan { ..plan_with([beyond]), finish }) fails BadCourse {
    position: 1,
    flaw: :beyond_finish,
  }

  expect Course(Plan {
    ..plan_with([behind, beyond].map(each => Mark { ..each, side: :starboard })),
    finish,
  }) succeeds
}

// The line's middle is at (0.5, 0.5).
fn with_odd_line(marks: [Mark]) -> Plan {
  line = Line { ends: (mark(:round, -80, 0, :port).buoy, mark(:round, 81, 1, :port).buoy) }
  Plan { ..plan_with(marks), start: line, finish: line }
}

test "the straight leg begins or ends at the line's exact middle" {
  // The rock is in line with the line. A leg from (0, 0) would go by its other side.
  far = mark(:round, 2000, 14, :port)
  (to_port, to_starboard) = (mark(:pass, 242, 2, :port), mark(:pass, 242, 2, :starboard))
  expect Course(with_odd_line([to_port, far])) fails BadCourse { position: 1, flaw: :behind_start }
  expect Course(with_odd_line([far, to_starboard])) fails BadCourse {
    position: 2,
    flaw: :beyond_finish,
  }

  expect Course(with_odd_line([to_starboard, far, to_port])) succeeds

  // This one is a centimeter behind the line, and the leg never comes abeam of it.
  (rock, top) = (mark(:pass, 243, 2, each(Side.all)), mark(:round, -6, 966, :port))
  expect Course(with_odd_line([rock, top])) fails BadCourse { position: 1, flaw: :behind_start }
  expect Course(with_odd_line([top, rock])) fails BadCourse { position: 2, flaw: :beyond_finish }
}

test "any other flaw is reported before a mark that's behind the line" {
  rock = mark(:pass, 600, -100, :port)
  expect Course(plan_with([rock, head, head])) fails BadCourse { position: 2, flaw: :no_leg }
  expect Course(plan_with([rock, rock, head])) fails BadCourse { position: 2, flaw: :not_on_leg }
  expect Course(plan_with([rock, head, mark(:round, -500, 0, :port)])) fails BadCourse {
    position: 4,
    flaw: :no_direction,
  }

  var plan = plan_with([rock, head])
  plan.finish.ends.1 = plan.finish.ends.0
  expect Course(plan) fails BadCourse { position: 3, flaw: :no_line }
}
