import ./helpers {
  Points, below_top, bottom, club_course, one_club_lap, printed, sausage_marks, finish, home,
  lap_mark, mark, plan_with, rest_of_triangle, result_for, start, to_windward, top_to_port,
  top_to_starboard, track_through, triangle, two_laps,
}

fn lines_for(plan: Plan, points: Points) -> List<Text> {
  printed(Course(plan), track_through(points))
}

fn headline_for(plan: Plan, points: Points) -> Text {
  lines_for(plan, points)[0].trim_prefix("Boat: ")
}

test "a wrong boat gets her times, and the place of her mistake" {
  expect lines_for(triangle(), start + below_top + rest_of_triangle) == [
    "Boat: wrong course: missed 0,1000 (mark 1)",
    "  start      00:00:30",
    "  finish     00:07:30",
    "  where      00:02:00 at (0, 950)",
  ]
}

test "a corrected mistake is listed below a clean verdict" {
  unwound = top_to_starboard + top_to_port
  expect lines_for(triangle(), start + unwound + below_top + top_to_port + rest_of_triangle) == [
    "Boat: sailed the course",
    "  start      00:00:30",
    "  finish     00:13:30",
    "  corrected  the wrong way past 0,1000 (mark 1) at 00:02:41, unwound at 00:04:18",
  ]
}

test "Avocet: an extra circle that's unwound is listed as corrected" {
  avocet = """
    10:00:00,20,-20 10:00:20,20,20 10:06:00,30,930 10:06:30,-30,930 10:07:00,-30,870 10:07:30,30,870
    10:08:00,30,930 10:08:30,-30,930 10:09:00,30,930 10:09:30,30,870 10:15:00,20,20 10:15:20,20,-20
    """
  expect result_for(to_windward, avocet) == """
    Boat: sailed the course
      start      10:00:10
      finish     10:15:10
      corrected  an extra circle around Windward (mark 1) at 10:08:15, unwound at 10:08:45
    """
}

test "a boat that hooks around the finish line has no finish time" {
  lapped = start + top_to_port + lap_mark + top_to_port
  expect lines_for(two_laps(), lapped + [(-200, -30)] + start + home)[..3] == [
    "Boat: did not finish: missed the finish line",
    "  start      00:00:30",
    "  finish     none",
  ]
  expect headline_for(two_laps(), lapped + [(-200, -30)] + start)
    == "wrong course: crossed the finish line the wrong way"
}

test "each fault has its own words" {
  expect headline_for(triangle(), [(5, 5)]) == "did not start: missed the start line"
  expect headline_for(Plan { ..triangle(), gun: 40 }, start)
    == "did not start: over the line before the gun"
  expect headline_for(triangle(), start + top_to_port) == "did not finish: missed -600,400 (mark 2)"
  expect headline_for(triangle(), start + top_to_starboard + bottom + finish)
    == "wrong course: the wrong side of 0,1000 (mark 1), which has to be left to port"
  expect headline_for(triangle(), start + top_to_port + below_top + top_to_port + rest_of_triangle)
    == "wrong course: an extra circle around 0,1000 (mark 1)"
  expect headline_for(triangle(), [(-100, -9), (-100, 9)])
    == "needs review: the track passes exactly through Pin"

  passing = plan_with([mark(:pass, 50, 500, :starboard), mark(:round, 0, 1000, :port)])
  expect headline_for(passing, start + [(80, 500)] + top_to_port + home)
    == "wrong course: the wrong side of 50,500 (mark 1), which has to be left to starboard"
  expect headline_for(passing, start + [(0, 800)] + home)
    == "wrong course: passed 50,500 (mark 1), but undid that by going back the same way"
}

test "going back past the last mark and unwinding that doesn't move the place of a miss" {
  // She turns far short of the top, and gybes twice below the last mark on her way home.
  lapped = start + top_to_port + lap_mark + [(0, 700), (60, 150)]
  expect lines_for(two_laps(), lapped + [(-60, 100), (40, 30), (40, -30)]) == [
    "Boat: wrong course: missed 0,1000 (mark 3)",
    "  start      00:00:30",
    "  finish     00:09:30",
    "  where      00:06:00 at (0, 700)",
  ]
}

test "going back past the last mark and unwinding that doesn't take away her finish" {
  // She finishes a lap short, and then sails to and fro below the line.
  raced = start + top_to_port + lap_mark + [(40, 30), (40, -30)]
  expect lines_for(two_laps(), raced + [(-40, -30), (40, -30)]) == lines_for(two_laps(), raced)
}

test "going back past the last mark and unwinding that doesn't turn an extra circle into a miss" {
  circled = start + top_to_port + below_top + top_to_port + [(-400, 600)]
  expect headline_for(triangle(), circled + top_to_port.reversed() + top_to_port)
    == "wrong course: an extra circle around 0,1000 (mark 1)"
}

test "Coot: a retired boat's way home can undo her last mark" {
  coot = """
    10:00:00,20,-20 10:00:20,20,20 10:06:00,30,930 10:06:30,-30,930 10:14:00,-30,-230
    10:14:30,30,-230 10:16:00,60,-100 10:18:00,60,-300 10:20:00,-60,-300
    """
  expect result_for(club_course(sausage_marks.repeat(2)), coot) == """
    Boat: wrong course: passed Leeward (mark 2), but undid that by going back the same way
      start      10:00:10
      finish     none
      where      10:19:00 at (0, -300)
    """
}

test "a wrong boat's way home can unwind her mistake" {
  raced = "10:00:00,20,-20 10:00:20,20,20 10:06:00,-30,930 10:06:30,30,930 10:12:00,20,20 10:12:20,20,-20 "
  way_home = "10:14:00,300,-20 10:20:00,300,1200 10:22:00,-600,1200"
  expect result_for(to_windward, raced)
    .starts_with("Boat: wrong course: the wrong side of Windward")
  expect result_for(to_windward, raced + way_home) == """
    Boat: wrong course: missed Windward (mark 1)
      start      10:00:10
      finish     10:12:10
      where      10:05:48 at (-29, 898)
      corrected  the wrong way past Windward (mark 1) at 10:06:15, unwound at 10:20:40
    """
}

test "Shag: a lap too many can read as a missed finish line" {
  shag = """
    10:00:00,20,-20 10:00:20,20,20 10:06:00,30,930 10:06:30,-30,930 10:10:00,-600,400
    10:14:00,0,-240 10:14:30,40,-200 10:16:00,120,0 10:22:00,30,930 10:22:30,-30,930
    10:26:00,-600,400 10:30:00,0,-240 10:30:30,40,-200 10:32:00,40,20
    """
  expect result_for(one_club_lap, shag) == """
    Boat: wrong course: missed the finish line
      start      10:00:10
      finish     10:31:51
      where      10:15:41 at (103, -42)
    """
}
