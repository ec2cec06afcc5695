import ./course { Plan }
import ./helpers {
  Points, below_top, bottom, finish, home, lap_mark, mark, plan_with, rest_of_triangle, start,
  top_to_port, top_to_starboard, track_through, triangle, two_laps, wing,
}

fn explained(plan: Plan, points: Points) -> Text {
  laid = Course(plan)
  sailed = track_through(points)
  mistake = first_mistake(laid, sailed, verdict.judge(laid, sailed)) else return "none"
  point = sailed.fix_at(mistake.spot).point
  "{mistake.fault.name} {mistake.position} at {point.x},{point.y}"
}

test "a boat that sailed the course has no mistake" {
  expect explained(triangle(), start + top_to_port + rest_of_triangle) == "none"
}

test "a missed mark is shown where the boat came nearest to it" {
  expect explained(triangle(), start + below_top + rest_of_triangle) == "missed 1 at 0,950"
  expect explained(triangle(), start + top_to_port + bottom + finish) == "missed 2 at -20,400"
}

test "only the first of two mistakes is shown" {
  expect explained(triangle(), start + top_to_starboard + bottom + finish)
    == "wrong_way 1 at 7,1020"
}

test "an extra circle is told apart from a lap that leaves out a mark" {
  expect explained(triangle(), start + top_to_port + below_top + top_to_port + rest_of_triangle)
    == "extra_circle 2 at 7,1020"
  expect explained(triangle(), start + top_to_port + bottom + top_to_port + rest_of_triangle)
    == "missed 2 at -20,400"
}

test "a mark passed on the wrong side is shown there, and not where its ray is crossed later" {
  plan = plan_with([mark(:pass, 50, 500, :starboard), mark(:round, 0, 1000, :port)])
  wide: Points = [(80, 400), (80, 600)]
  expect explained(plan, start + wide + top_to_port + home) == "missed 1 at 80,500"
}

test "a boat that turns back is shown where she undoes a mark" {
  plan = plan_with([mark(:pass, 50, 500, :starboard), mark(:round, 0, 1000, :port)])
  expect explained(plan, start + [(20, 800), (-40, 800)] + home) == "undid 1 at -40,500"

  // From near the next mark, she's only sailing by.
  expect explained(plan, start + [(20, 900), (-40, 900)] + home) == "missed 2 at 0,900"
}

test "a missing start is shown where she was early, or else where she came nearest after the gun" {
  plan = Plan { ..triangle(), gun: 40 }
  expect explained(plan, start + top_to_port + wing) == "early_start 0 at 20,0"
  expect explained(plan, [(0, -1), (300, -1), (300, 50)] + top_to_port) == "missed 0 at 200,-1"
}

test "a boat that crossed the line and was back behind it by the gun wasn't early" {
  practice: Points = start + [(300, 30), (300, -30)]
  outside: Points = [(200, -30), (200, 30)]
  plan = Plan { ..triangle(), gun: each(151, 180) }
  expect explained(plan, practice + outside + top_to_port) == "missed 0 at 200,0"

  // Nor is the practice her mistake if she then goes outside the line too early.
  expect explained(Plan { ..plan, gun: 290 }, practice + outside + top_to_port)
    == "missed 0 at 200,20"
}

test "a missed finish is shown beside the line, and a backward one on it" {
  lapped = start + top_to_port + lap_mark + top_to_port
  outside: Points = [(-200, 100), (-200, -300)]
  expect explained(two_laps(), lapped + outside) == "missed 4 at -200,0"
  expect explained(two_laps(), lapped + outside + start) == "wrong_way 4 at 20,0"
}
