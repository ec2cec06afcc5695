// Courses whose last leg goes by a buoy that's been used, which a boat may leave on either side.
import ./helpers { Points, headline_of, result_for, result_lines }

const buoys = """
  buoy Pin -80 0
  buoy Committee 80 0
  buoy Windward 0 900
  buoy Leeward 0 120
  gun 10:00:00
  start Pin Committee

  """

// The run to the finish goes by Leeward.
const sausage = buoys + """
  round Windward port
  round Leeward port
  round Windward port
  finish Pin Committee
  """

// The beat to the finish goes by Windward.
const triangle = buoys + """
  buoy Wing -550 500
  buoy Flag -60 1000
  buoy Launch 60 1000
  round Windward port
  round Wing port
  round Leeward port
  finish Flag Launch
  """

const start: Points = [(10, -5), (10, 25)]
const windward: Points = [(20, 900), (0, 920), (-20, 900)]
const wing: Points = [(-570, 520), (-570, 480)]
const leeward: Points = [(-20, 120), (0, 100), (20, 120)]
const leeward_from_wing: Points = [(-20, 110), (0, 100), (20, 120)]
const run_by_leeward: Points = [(100, 140), (-20, 20), (-20, -20)]
const beat_clear_of_windward: Points = [(-100, 900), (0, 980), (0, 1020)]
const first_lap: Points = start + windward + leeward

fn turning_at(y: Int) -> Points { [(20, y), (-20, y)] }

test "Auk: running by Leeward on the way to the finish doesn't undo its rounding" {
  expect result_lines(sausage, first_lap + turning_at(860) + run_by_leeward) == [
    "Boat: wrong course: missed Windward (mark 3)",
    "  start      10:00:00",
    "  finish     10:11:20",
    "  where      10:08:20 at (0, 860)",
  ]
}

test "Dunlin: running by Leeward doesn't undo its rounding for a boat that retires" {
  expect result_lines(sausage, first_lap + turning_at(800) + [(100, 140), (-200, 20), (-200, -100)])
    == [
      "Boat: did not finish: missed Windward (mark 3)",
      "  start      10:00:00",
      "  finish     none",
      "  where      10:08:20 at (0, 800)",
    ]
}

test "Brant and Crake: beating by Windward neither makes up for missing it nor is corrected" {
  brant: Points = [(30, 900), (0, 930), (0, 980), (0, 1020)]
  crake: Points = [(-30, 900), (40, 950), (40, 980), (40, 1020)]
  points = start + turning_at(860) + wing + leeward_from_wing + each(brant, crake)
  expect result_lines(triangle, points) == [
    "Boat: wrong course: missed Windward (mark 1)",
    "  start      10:00:00",
    "  finish     10:11:20",
    "  where      10:02:20 at (0, 860)",
  ]
}

test "Knot and Ruff: exactly a quarter of the way is near, and a meter more isn't" {
  expect result_lines(sausage, first_lap + turning_at(705) + run_by_leeward) == [
    "Boat: wrong course: missed Windward (mark 3)",
    "  start      10:00:00",
    "  finish     10:11:20",
    "  where      10:08:20 at (0, 705)",
  ]
  expect result_lines(sausage, first_lap + turning_at(704) + run_by_leeward) == [
    "Boat: wrong course: passed Leeward (mark 2), but undid that by going back the same way",
    "  start      10:00:00",
    "  finish     10:11:20",
    "  where      10:10:40 at (0, 40)",
  ]
}

const back_around_leeward: Points = [(40, 120), (0, 90), (-40, 120)]

test "Scaup: what she does at Leeward counts if she then passes Windward" {
  points = first_lap + turning_at(860) + back_around_leeward + windward + [(-60, 20), (-60, -20)]
  expect result_lines(sausage, points) == [
    "Boat: wrong course: passed Leeward (mark 2), but undid that by going back the same way",
    "  start      10:00:00",
    "  finish     10:16:20",
    "  where      10:10:50 at (0, 90)",
  ]
}

const back_from_wing: Points = wing + [(0, 800)]

test "Snipe and Stint: a boat may go back for a mark, and then pass the next" {
  points = start + turning_at(860) + back_from_wing + windward + wing + leeward_from_wing
  expect result_lines(triangle, points + beat_clear_of_windward)
    == ["Boat: sailed the course", "  start      10:00:00", "  finish     10:16:20"]
  expect result_lines(triangle, points + [(-200, 900)]) == [
    "Boat: did not finish: missed the finish line",
    "  start      10:00:00",
    "  finish     none",
    "  where      10:14:50 at (-200, 900)",
  ]
}

test "Wigeon: a boat that moves on from a wrong rounding can still unwind it" {
  wrong = start + windward.reversed() + [(0, 800)] + back_from_wing
  points = wrong + windward + [(0, 880)] + windward + [(-500, 500)] + leeward_from_wing
  expect result_lines(triangle, points + beat_clear_of_windward) == [
    "Boat: wrong course: missed Wing (mark 2)",
    "  start      10:00:00",
    "  finish     10:21:20",
    "  where      10:15:50 at (-500, 500)",
    "  corrected  the wrong way past Windward (mark 1) at 10:03:07, unwound at 10:09:32",
  ]
}

const gone_back: Points = start + turning_at(860) + back_from_wing + windward

test "a known limit: a boat that goes back, and never passes the next mark, is blamed for the first" {
  points = gone_back + [(-500, 500)] + leeward_from_wing + beat_clear_of_windward
  lines = result_lines(triangle, points)
  expect lines[0] == "Boat: wrong course: missed Windward (mark 1)"
  expect lines[3..] == ["  where      10:02:20 at (0, 860)"]
}

test "a boat that goes back and gets the mark wrong is blamed for that, once she passes the next" {
  wrong_way = start + turning_at(860) + back_from_wing + windward.reversed() + [(0, 800)]
  expect headline_of(triangle, wrong_way) == "did not finish: missed Windward (mark 1)"
  expect headline_of(triangle, wrong_way + wing)
    == "wrong course: the wrong side of Windward (mark 1), which has to be left to port"
}

test "a rounding of the next mark that's unwound isn't a pass, whichever way it goes" {
  sailed_by = first_lap + turning_at(860) + back_around_leeward + [(0, 800)]
  expect headline_of(sausage, sailed_by + windward.reversed() + windward)
    == "did not finish: missed Windward (mark 3)"
  expect headline_of(sausage, sailed_by + windward + windward.reversed())
    == "wrong course: passed Windward (mark 3), but undid that by going back the same way"
}

test "a pass of the next mark stands when she later sails by that buoy too" {
  by_wing: Points = [(0, 160)] + wing.reversed()
  expect headline_of(triangle, gone_back + wing + by_wing)
    == "did not finish: missed Leeward (mark 3)"
}

test "a pass of the next mark stands when her way home crosses the rays of marks that she passed far off" {
  channel = buoys + """
    buoy Rock 300 400
    buoy Ledge 300 700
    pass Rock starboard
    pass Ledge starboard
    round Windward port
    finish Pin Committee
    """
  wrong_side: Points = [(320, 400), (320, 680), (320, 300)]
  points = start + wrong_side + [(280, 300), (280, 700)] + windward + [(-200, -20)]
  expect headline_of(channel, points) == "did not finish: missed the finish line"
}

test "a wrong rounding that's unwound after she has moved on leaves no trace" {
  out = back_around_leeward + windward + [(-20, 200)]
  rest = windward + leeward + turning_at(860)
  points = first_lap + turning_at(860) + out + out.reversed() + rest
  longer = sausage.replace("finish", "round Leeward port\nround Windward port\nfinish")
  expect headline_of(longer, points) == "did not finish: missed Windward (mark 5)"
}

test "a mistake that's unwound late doesn't keep the rule for sailing by from the marks after it" {
  wrong_way = windward.reversed() + [(0, 200)]
  unwound_first = wrong_way + wrong_way.reversed() + [(0, 880)] + windward

  // This one rounds Leeward and comes near Windward, before she goes back to unwind her circle.
  circle = [(0, 880)] + windward + leeward + [(0, 800)]
  unwound_circle = windward + circle + circle.reversed()

  points = start + each(unwound_first, unwound_circle) + leeward + turning_at(860)
  expect headline_of(sausage, points + run_by_leeward) == "wrong course: missed Windward (mark 3)"
}

test "a boat that moves on from an extra circle isn't only sailing by" {
  circled = start + windward + [(0, 880)] + windward + [(-500, 500)]
  expect headline_of(triangle, circled) == "wrong course: an extra circle around Windward (mark 1)"
  lines = result_lines(triangle, circled + windward.reversed())
  expect lines[0] == "Boat: did not finish: missed Wing (mark 2)"
  expect lines[4].starts_with("  corrected  an extra circle around Windward (mark 1)")
}

test "coming near a mark before it's due isn't moving on from it" {
  // She beats by Leeward to Windward, rounds both, and retires.
  expect headline_of(sausage, first_lap) == "did not finish: missed Windward (mark 3)"
}

test "crossing the start line after she has moved on neither undoes nor renews her start" {
  below_line: Points = each([(0, -20), (200, -20)], [(-200, -20), (0, -20)])
  by_windward: Points = [(30, 900), (0, 930), (0, 1020)]
  lines = result_lines(triangle, start + turning_at(860) + wing + below_line + by_windward)
  expect lines[..2] == ["Boat: wrong course: missed Windward (mark 1)", "  start      10:00:00"]
  expect lines[3] == "  where      10:02:20 at (0, 860)"
}

test "once a boat has unwound what she moved on with, she can move on again" {
  wrong = start + windward.reversed() + [(0, 800)] + back_from_wing
  rounded = wrong + windward + [(0, 880)] + windward
  by_windward: Points = [(-30, 900), (55, 950), (55, 1010)]
  lines = result_lines(triangle, rounded + [(-500, 500)] + leeward_from_wing + by_windward)
  expect lines[0] == "Boat: wrong course: missed Wing (mark 2)"
  expect lines[3] == "  where      10:15:50 at (-500, 500)"
}

const out_and_back = """
  buoy Pin -80 0
  buoy Committee 80 0
  buoy Rock 0 500
  buoy Windward 0 1500
  gun 10:00:00
  start Pin Committee
  pass Rock port
  round Windward port
  finish Pin Committee
  """

const started = "10:00:00,20,-20 10:00:20,20,20 "
const wide_and_short = started + "10:04:00,400,500 10:11:00,0,1470 10:21:20,40,-20 "

test "Auk and Brant: a mark to pass that's left far off isn't undone on the way back" {
  way_home = each("", "10:22:00,120,-40 10:30:00,900,700")
  expect result_for(out_and_back, wide_and_short + way_home) == """
    Boat: wrong course: missed Windward (mark 2)
      start      10:00:10
      finish     10:21:11
      where      10:11:00 at (0, 1470)
    """
}

test "Crake and Diver: going wide on the wrong side of a mark to pass is shown on the way out" {
  raced = started + "10:04:00,-400,500 10:11:00,30,1530 10:11:30,-30,1530 10:21:20,-40,-20 "
  way_home = each("", "10:22:00,20,-20 10:22:20,20,20 10:30:00,900,700")
  expect result_for(out_and_back, raced + way_home) == """
    Boat: wrong course: the wrong side of Rock (mark 1), which has to be left to port
      start      10:00:10
      finish     10:21:12
      where      10:02:29 at (-227, 301)
    """
}

const far_rock = """
  buoy Pin -80 0
  buoy Committee 80 0
  buoy Rock -3000 500
  buoy Ledge 0 800
  buoy Windward 0 2000
  gun 10:00:00
  margin 10
  start Pin Committee
  pass Rock port
  pass Ledge port
  round Windward port
  finish Pin Committee
  """

test "Teal and Eider: a boat may be near the next mark as she draws level with one" {
  teal = started + """
    10:02:00,400,100 10:08:00,400,1000 10:14:00,0,1970 10:26:00,40,20 10:26:20,40,-20
    """
  expect result_for(far_rock, teal) == """
    Boat: wrong course: missed Windward (mark 3)
      start      10:00:10
      finish     10:26:10
      where      10:14:00 at (0, 1970)
    """

  eider = started + """
    10:02:00,-400,100 10:08:00,-400,1000 10:14:00,30,2000 10:14:20,0,2030 10:14:40,-30,2000
    10:22:00,-8,800 10:26:00,-40,20 10:26:20,-40,-20
    """
  expect result_for(far_rock, eider) == """
    Boat: wrong course: the wrong side of Ledge (mark 2), which has to be left to port
      start      10:00:10
      finish     10:26:10
      where      10:06:40 at (-400, 800)
    """
}

test "exactly level with the next mark to pass is near it, and a meter short isn't" {
  channel = far_rock.replace("-3000 500", "0 500")
  expect result_for(channel, started + "10:04:00,400,500 10:06:00,-400,800 10:09:00,400,400")
    .starts_with("Boat: did not finish: missed Ledge (mark 2)\n")
  expect result_for(channel, started + "10:04:00,400,500 10:06:00,-400,799 10:09:00,400,400")
    .starts_with("Boat: wrong course: passed Rock (mark 1), but undid that")
}

test "drawing level with a mark to pass isn't moving on from one that's rounded" {
  marks = "buoy Rock 0 400\nround Windward port\npass Rock port\nfinish Pin Committee\n"
  returned = start + turning_at(860) + [(400, 300)] + windward
  expect headline_of(buoys + marks, returned) == "did not finish: missed Rock (mark 2)"
}

test "a boat may be nearest just as she moves on, wherever her track has points" {
  // Near is 325 m from Windward, which she reaches at (195, 1240) on her way toward Rock.
  course_text =
    out_and_back.replace("Rock 0 500", "Rock -1200 1000").replace("Rock port", "Rock starboard")
  added = each("", "10:10:45,225,1225 ", "10:11:01,193,1241 10:11:10,175,1250 ")
  rows = started + "10:05:00,995,840 10:09:00,435,1120 " + added + "10:12:00,75,1300"
  expect result_for(course_text, rows).lines()[3] == "  where      10:11:00 at (195, 1240)"
}

test "drawing level counts for nothing in the times of a boat that needs review" {
  expect result_for(
    out_and_back,
    wide_and_short + "10:22:00,120,-40 10:30:00,900,700 10:40:00,0,1500",
  ).lines()[1..3] == ["  start      none", "  finish     none"]
}
