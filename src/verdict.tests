import ./course { Plan }
import ./helpers {
  Points, below_top, bottom, home, lap_mark, mark, plan_with, rest_of_triangle, start, top_to_port,
  top_to_starboard, track_through, triangle, two_laps, wing,
}

fn verdict_of(plan: Plan, points: Points) -> Verdict {
  judge(Course(plan), track_through(points)).verdict
}

fn times(plan: Plan, points: Points) -> (Int?, Int?) {
  sailed = track_through(points)
  judgment = judge(Course(plan), sailed)
  (
    judgment.start.map(spot => Int(sailed.fix_at(spot).time)),
    judgment.finish.map(spot => Int(sailed.fix_at(spot).time)),
  )
}

test "a boat that sails the course is cleared, with the times when she crossed the lines" {
  points = start + top_to_port + rest_of_triangle
  expect verdict_of(triangle(), points) == :sailed
  expect times(triangle(), points) == (30, 510)
  expect times(triangle(), points + home + start) == times(triangle(), points)
}

test "a missed mark, a wrong side and an extra circle are all wrong" {
  expect verdict_of(triangle(), start + below_top + rest_of_triangle) == :wrong(1)
  expect verdict_of(triangle(), start + top_to_starboard + below_top + rest_of_triangle)
    == :wrong(1)
  expect verdict_of(triangle(), start + top_to_port + bottom + helpers.finish) == :wrong(2)
  expect verdict_of(triangle(), start + top_to_port + below_top + top_to_port + rest_of_triangle)
    == :wrong(2)
}

test "marks taken in the wrong order don't count" {
  expect verdict_of(triangle(), start + wing + top_to_port + bottom + helpers.finish) != :sailed
}

test "a wrong rounding has to be unwound, and then the mark rounded" {
  unwound = start + top_to_starboard + below_top + top_to_port
  expect verdict_of(triangle(), unwound + rest_of_triangle) == :wrong(1)
  expect verdict_of(triangle(), unwound + below_top + top_to_port + rest_of_triangle) == :sailed
}

test "a buoy that isn't a mark of the leg may be left on either side" {
  up: Points = [(each(-300, 300), 200)]
  across: Points = [(-300, 600), (each(-50, 50), 200)]
  points = start + up + top_to_port + lap_mark + top_to_port + across + home
  expect verdict_of(two_laps(), points) == :sailed
}

test "a track through any buoy needs review, even after the finish" {
  points = start + top_to_port + rest_of_triangle
  expect verdict_of(triangle(), points + [(160, -30)]) is :review(touch)
    and touch.buoy.name == "Committee"
  expect verdict_of(triangle(), [(0, 1000)]) is :review(_)
  expect verdict_of(triangle(), [(200, 0), (-200, 0)]) is :review(first)
    and first.buoy.name == "Committee"
}

test "a boat that's over the line at the gun has to go back and start" {
  rest = top_to_port + rest_of_triangle
  expect verdict_of(Plan { ..triangle(), gun: 30 }, start + rest) == :sailed
  late_gun = Plan { ..triangle(), gun: 31 }
  expect verdict_of(late_gun, start + rest) == :wrong(0)
  expect verdict_of(late_gun, start + start + rest) == :sailed
  expect times(late_gun, start + start + rest).0 == 150
}

test "crossing the start line on a later lap isn't a start" {
  top = mark(:round, 0, 1000, :port)
  plan = Plan { ..plan_with([top, mark(:round, 0, -200, :port), top]), gun: 31 }
  expect verdict_of(plan, start + top_to_port + bottom + top_to_port + home) == :wrong(0)
}

test "a boat that goes back over the start line and around its end hasn't started" {
  around: Points = [(20, -30), (200, -30)]
  expect verdict_of(triangle(), start + around + top_to_port + wing + bottom) == :wrong(0)
}

test "a boat that comes home with no mark rounded has started, and missed the first" {
  expect verdict_of(two_laps(), start + below_top + home) == :wrong(1)
  expect times(two_laps(), start + below_top + home) == (30, 210)
  expect times(triangle(), start + below_top + rest_of_triangle) == (30, 450)
}

test "the finish has to be crossed between its ends, from the course side" {
  lapped = start + top_to_port + lap_mark + top_to_port
  outside: Points = [(-200, -30)]
  expect verdict_of(two_laps(), lapped + outside) == :wrong(4)
  expect verdict_of(two_laps(), lapped + outside + start + home) == :wrong(4)
  expect verdict_of(two_laps(), lapped + outside + [(-200, 30)] + home) == :sailed
  expect verdict_of(two_laps(), lapped + [(-40, 0)]) == :sailed
}
