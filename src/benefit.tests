import ./helpers { Points, club_course, result_for, result_lines, sausage_marks, triangle_marks }

fn with_margin(marks: Str) -> Text { club_course(marks) + "margin 10\n" }

const one_lap = with_margin(triangle_marks)
const two_laps = with_margin(triangle_marks.repeat(2))

const start: Points = [(0, -10), (0, 20)]
const windward: Points = [(20, 900), (0, 920), (-20, 900)]
const wing: Points = [(-570, 420), (-570, 380)]
const leeward: Points = [(-20, -200), (0, -220), (20, -200)]
const finish: Points = [(20, -20), (20, 20)]

fn short_of_windward(meters: Int) -> Points { [(20, 900 - meters), (-20, 900 - meters)] }
const short_of_leeward: Points = [(-20, -194), (20, -194)]

fn result_text(course: Str, points: Points) -> Text { result_lines(course, points).join("\n") }

test "Tern and Knot: a boat that cuts a mark by no more than the margin is too close to call" {
  meters = each(4, 10)
  expect result_text(one_lap, start + short_of_windward(meters) + wing + leeward + finish) == """
    Boat: needs review: too close to call at Windward (mark 1)
      start      10:00:10
      finish     10:09:20
      where      10:02:20 at (0, {900 - meters})
      close      Windward (mark 1) at 10:02:20, {meters} m off
    """
}

test "Dunlin: a boat that cuts a mark by more than the margin is wrong" {
  expect result_text(one_lap, start + short_of_windward(11) + wing + leeward + finish) == """
    Boat: wrong course: missed Windward (mark 1)
      start      10:00:10
      finish     10:09:20
      where      10:02:20 at (0, 889)
    """
}

test "Ruff: a close call's distance is rounded up" {
  expect result_text(one_lap, start + [(30, 901), (-30, 890)] + wing + leeward + finish) == """
    Boat: needs review: too close to call at Windward (mark 1)
      start      10:00:10
      finish     10:09:20
      where      10:02:19 at (0, 895)
      close      Windward (mark 1) at 10:02:19, 5 m off
    """
}

test "Skua: a boat that rounds close is cleared" {
  expect result_text(one_lap, start + [(5, 900), (0, 905), (-5, 900)] + wing + leeward + finish)
    == "Boat: sailed the course\n  start      10:00:10\n  finish     10:10:20"
}

test "Grebe: going right around the wrong way is a fault, even within the margin" {
  backward: Points = [(-5, 900), (0, 905), (5, 900), (0, 895)]
  expect result_text(one_lap, start + backward + wing + leeward + finish) == """
    Boat: wrong course: the wrong side of Windward (mark 1), which has to be left to port
      start      10:00:10
      finish     10:11:20
      where      10:03:06 at (1, 903)
    """
}

test "Shag: an extra circle is a fault, even within the margin" {
  twice: Points = [(-555, 405), (-555, 395), (-545, 395), (-545, 405), (-555, 405), (-555, 395)]
  expect result_text(one_lap, start + windward + twice + leeward + finish) == """
    Boat: wrong course: an extra circle around Wing (mark 2)
      start      10:00:10
      finish     10:14:20
      where      10:09:17 at (-555, 400)
    """
}

test "a visit during a wrong rounding that's unwound is a close call" {
  unwound: Points = [(-20, 920), (20, 920), (4, 900), (20, 920), (-20, 920)]
  expect result_text(one_lap, start + unwound + wing + leeward + finish) == """
    Boat: needs review: too close to call at Windward (mark 1)
      start      10:00:10
      finish     10:12:20
      where      10:03:50 at (4, 900)
      close      Windward (mark 1) at 10:03:50, 4 m off
      corrected  the wrong way past Windward (mark 1) at 10:02:31, unwound at 10:03:50
    """
}

test "Avocet: a boat may be given a start at the gun, and a finish outside the line" {
  over: Points = [(0, -2), (0, 28)]
  expect result_text(one_lap, over + windward + wing + leeward + [(84, -20), (84, 20)]) == """
    Boat: needs review: too close to call at the start line
      start      10:00:00
      finish     10:10:20
      where      10:00:00 at (0, 3)
      close      the start line at 10:00:00, 3 m off
      close      the finish line at 10:10:20, 4 m off
    """
}

test "Curlew: a boat that's over the line at the gun by more than the margin gets no start" {
  course = one_lap.replace("gun 10:00:00", "gun 10:01:00")
  over: Points = [(0, -24), (0, 6), (0, 36)]
  expect result_text(course, over + windward + wing + leeward + finish) == """
    Boat: did not start: over the line before the gun
      start      none
      finish     none
      where      10:00:38 at (0, 0)
    """
}

test "Snipe: a boat may be given a start just outside the line" {
  expect result_text(one_lap, [(-86, -10), (-86, 20)] + windward + wing + leeward + finish) == """
    Boat: needs review: too close to call at the start line
      start      10:00:10
      finish     10:10:20
      where      10:00:10 at (-86, 0)
      close      the start line at 10:00:10, 6 m off
    """
}

test "Fulmar: each close call gets a line, on whichever lap" {
  first_lap = short_of_windward(4) + wing + short_of_leeward
  expect result_text(two_laps, start + first_lap + short_of_windward(7) + wing + leeward + finish)
    == """
      Boat: needs review: too close to call at Windward (mark 1)
        start      10:00:10
        finish     10:15:20
        where      10:02:20 at (0, 896)
        close      Windward (mark 1) at 10:02:20, 4 m off
        close      Leeward (mark 3) at 10:06:20, 6 m off
        close      Windward (mark 4) at 10:08:20, 7 m off
      """
}

test "Puffin: a boat needs no close call for a mark that she went back for" {
  first_lap = short_of_windward(4) + [(-20, 880), (20, 880)] + windward + wing + leeward
  expect result_text(two_laps, start + first_lap + windward + wing + short_of_leeward + finish)
    == """
      Boat: needs review: too close to call at Leeward (mark 6)
        start      10:00:10
        finish     10:21:20
        where      10:19:20 at (0, -194)
        close      Leeward (mark 6) at 10:19:20, 6 m off
      """
}

const coastal = "buoy Pin -80 0\nbuoy Committee 80 0\nbuoy Rock 30 1000\nbuoy Head 0 2000\n"
  + "gun 10:00:00\nmargin 6\nstart Pin Committee\npass Rock starboard\nround Head port\n"
  + "finish Pin Committee\n"

const wrong_side_of_rock: Points = [(36, 900), (36, 1100)]
const run_home: Points = [(0, 20), (0, -20)]

test "Eider: a mark to pass can be too close to call" {
  head: Points = [(20, 2000), (0, 2020), (-20, 2000)]
  expect result_text(coastal, start + wrong_side_of_rock + head + run_home) == """
    Boat: needs review: too close to call at Rock (mark 1)
      start      10:00:10
      finish     10:07:20
      where      10:02:20 at (36, 1000)
      close      Rock (mark 1) at 10:02:20, 6 m off
    """
}

test "Scaup: a boat that goes through a buoy is given no close call" {
  through: Points = [(20, 2000), (-20, 2000)]
  expect result_text(coastal, start + wrong_side_of_rock + through + run_home) == """
    Boat: needs review: the track passes exactly through Head
      start      10:00:10
      finish     10:06:20
      where      10:04:20 at (0, 2000)
    """
}

const short_of_wing: Points = [(-500, 420), (-500, 380)]
const lap: Points = windward + wing + leeward

test "Petrel: the first mistake that isn't a close call is blamed, on the lap where it was made" {
  expect result_text(
    two_laps,
    start + short_of_windward(4) + short_of_wing + short_of_leeward + lap + finish,
  ) == """
    Boat: wrong course: missed Wing (mark 2)
      start      10:00:10
      finish     10:16:20
      where      10:04:20 at (-500, 400)
      close      Windward (mark 1) at 10:02:20, 4 m off
    """
}

// Returns her headline, and which close calls are listed.
fn summary(course: Str, points: Points) -> List<Text> {
  lines = result_lines(course, points)
  calls = lines.filter_map(
    line => line.strip_prefix("  close      ").map(call => "{call.cut_text(" at ").0}")
  )
  ["{lines[0].trim_prefix("Boat: ")}"] + calls
}

test "a wrong boat needs no call for a mark that she went back for" {
  back_from: Points = each([(-20, 880), (20, 880)], wing + [(-400, 400), (20, 800)])
  expect summary(one_lap, start + short_of_windward(4) + back_from + windward + wing + finish)
    == ["wrong course: missed Leeward (mark 3)"]
}

test "a close pass of the next lap's buoy shows that she left a mark out" {
  course = with_margin(sausage_marks.repeat(2))
  points = start + windward + [(0, 100)] + short_of_windward(4) + leeward + finish
  expect summary(course, points) == ["wrong course: missed Leeward (mark 2)"]
}

test "a close pass of the next mark means that she wasn't just sailing by" {
  undone: Points = [(-500, 450), (-20, 920), (20, 920), (20, 800)]
  expect summary(one_lap, start + windward + undone + [(-546, 420), (-546, 380)] + leeward + finish)
    == ["wrong course: passed Windward (mark 1), but undid that by going back the same way"]
}

test "a pass that she's blamed for undoing is listed" {
  expect summary(coastal, start + wrong_side_of_rock + [(0, 1600)] + run_home) == [
    "wrong course: passed Rock (mark 1), but undid that by going back the same way",
    "Rock (mark 1)",
  ]
}

test "a boat that never started isn't taken to start as she finishes" {
  expect summary(
    one_lap,
    [(-200, -10), (-200, 20)] + short_of_windward(4) + wing + leeward + finish,
  ) == ["did not start: missed the start line"]
}

test "a wrong boat has the finish that she'd get by crossing the line" {
  (course, sailed) = each(
    (one_lap, windward + short_of_wing + leeward),
    (one_lap, windward + wing + [(-85, 20), (-85, -20)]),
    (two_laps, lap),
  )
  expect result_text(course, start + sailed + [(84, -20), (84, 20)]).cut_text("where").0
    == result_text(course, start + sailed + [(76, -20), (76, 20)]).cut_text("where").0
}

test "a wrong boat gets no finish for starting by an end of the line, or for passing it the other way" {
  points: Points =
    each([(-76, -10), (-78, 4), (0, 500)], start + windward + wing + [(-85, 20), (-85, -20)])
  expect result_lines(one_lap, points)[2] == "  finish     none"
}

// The leeward mark is above the line, so she goes by it on her first leg.
const up_and_down =
  with_margin(sausage_marks.repeat(2) + "round Windward port").replace("0 -200", "0 200")

const around_inner_mark: Points = [(-20, 180), (20, 180)]
const short_of_inner_mark: Points = [(-20, 206), (20, 206)]
const down_to_finish: Points = [(-40, 20), (-40, -20)]

test "going by a buoy on the first leg isn't taken for the pass that she needs a call for" {
  (proper, wrong) = (windward + around_inner_mark, windward.reversed() + short_of_inner_mark)
  (laps, blamed) = each((wrong + proper, 1), (proper + wrong, 3))
  lines = result_lines(
    up_and_down,
    start + [(each(-40, -4, 4, 40), 200)] + laps + windward + down_to_finish,
  )
  expect lines[0].contains("the wrong side of Windward (mark {blamed})")
  expect lines.size == 4
}

test "rounding a buoy on the next lap doesn't stand in for her call there" {
  points = start
    + short_of_windward(4)
    + [(0, 300)]
    + windward
    + around_inner_mark
    + windward
    + down_to_finish
  expect summary(up_and_down, points)
    == ["wrong course: missed Leeward (mark 2)", "Windward (mark 1)"]
}

test "coming close to a missed mark on the way home from the finish gives her nothing" {
  expect summary(
    one_lap,
    start + windward + wing + [(0, -100)] + finish + [(100, 20), (100, -194), (-20, -194)],
  ) == ["wrong course: missed Leeward (mark 3)"]
}

// She goes around Windward the wrong way, and sets out for Wing.
const wrong_way_and_on: Points = windward.reversed() + [(20, 800), (-500, 450)]

test "a call counts though she went far away to unwind a wrong rounding" {
  unwound = wrong_way_and_on + wrong_way_and_on.reversed()
  expect summary(one_lap, start + unwound + short_of_windward(4).reversed() + wing + finish)
    == ["wrong course: missed Leeward (mark 3)", "Windward (mark 1)"]
}

test "a call counts though she went far away before she undid her rounding" {
  undone = windward + [(-300, 600)] + windward.reversed()
  expect summary(one_lap, start + undone + short_of_windward(4) + wing + finish)
    == ["wrong course: missed Leeward (mark 3)", "Windward (mark 1)"]
}

test "coming back close doesn't turn a wrong rounding into a miss" {
  points = start + wrong_way_and_on + short_of_windward(4) + wing + leeward + finish
  expect result_lines(one_lap, points) == result_lines(one_lap.replace("margin 10", ""), points)
}

test "sailing by a buoy later doesn't stand in for her call there" {
  sails_by: Points = each(windward, windward.reversed())
  points = start + short_of_windward(4) + short_of_wing + [(0, 700)] + sails_by + [(-200, 100)]
  expect summary(one_lap, points) == ["did not finish: missed Wing (mark 2)", "Windward (mark 1)"]
}

test "a wrong boat keeps her close start if she comes home over the line" {
  points: Points = [(-86, -10), (-86, 20), (0, 700), (200, -20)] + finish
  expect result_text(one_lap, points) == """
    Boat: wrong course: missed Windward (mark 1)
      start      10:00:10
      finish     10:04:20
      where      10:01:50 at (0, 700)
      close      the start line at 10:00:10, 6 m off
    """
}

test "a close call on a detour that she unwinds isn't taken for a later lap's" {
  out = windward.reversed() + short_of_inner_mark
  rest = [(0, 850)] + windward + around_inner_mark + windward + around_inner_mark + [(0, 850)]
  expect summary(up_and_down, start + out + out.reversed() + rest + down_to_finish)
    == ["wrong course: missed Windward (mark 5)"]
}

test "unwinding a wrong rounding after her mistake doesn't stand in for her call there" {
  out: Points = [(-300, 650), (-500, 380)] + wing.reversed() + [(-500, 430), (-100, 0)]
  first_lap = [(0, 850)] + out + out.reversed() + [(-50, 850), (-546, 420), (-546, 380)] + leeward
  expect summary(two_laps, start + first_lap + lap + finish)
    == ["wrong course: missed Windward (mark 1)"]
}

test "going by a buoy on the first leg isn't a wrong rounding that a later circle unwinds" {
  twice = around_inner_mark + [(20, 220), (-20, 220)] + around_inner_mark
  points = [(40, -10), (40, 20), (-40, 150)] + short_of_windward(4) + twice + windward
  expect summary(up_and_down, points)
    == ["wrong course: an extra circle around Leeward (mark 2)", "Windward (mark 1)"]
}

const both_ways = """
  buoy East 700 500
  margin 10
  round Windward port
  round Wing port
  round East port
  round Windward port
  round Wing port
  round East starboard

  """

test "Shag: a close call isn't taken for a later lap's, which leaves the buoy on its other side" {
  shag = """
    10:00:00,20,-20 10:03:00,-300,450 10:06:00,30,930 10:06:30,-30,930 10:10:00,-600,430
    10:10:30,-560,360 10:18:00,696,501 10:20:00,500,620
    """
  expect result_for(club_course(both_ways), shag) == """
    Boat: did not finish: missed Windward (mark 4)
      start      10:00:07
      finish     none
      where      10:20:00 at (500, 620)
      close      East (mark 3) at 10:18:00, 5 m off
    """
}

test "Fulmar: an early boat isn't given a start as she passes the pin in mid-race" {
  marks = "round Windward port\nround Pin port\nround Windward port\n"
  fulmar = """
    09:59:30,20,-20 10:00:00,20,30 10:06:00,0,896 10:12:00,-80,4 10:18:00,30,930 10:18:30,-30,930
    10:24:00,20,-20
    """
  expect result_for(with_margin(marks), fulmar) == """
    Boat: did not start: over the line before the gun
      start      none
      finish     none
      where      09:59:42 at (20, 0)
    """
}

test "an early boat isn't given a start as she goes by the end of the line between two marks" {
  by_committee = """
    09:59:30,20,-20 10:00:00,20,30 10:06:00,0,896 10:10:00,-600,430 10:10:30,-560,360
    10:14:00,112,-15 10:18:00,720,480 10:18:30,720,520 10:22:00,0,896 10:26:00,-600,430
    10:26:30,-560,360 10:30:00,720,520 10:30:30,720,480 10:34:00,30,930 10:34:30,-30,930
    10:38:00,-600,430 10:38:30,-560,360 10:42:00,720,480 10:42:30,720,520
    """
  marks = both_ways + "round Windward port\nround Wing port\nround East port\n"
  expect result_for(club_course(marks), by_committee)
    .starts_with("Boat: did not start: over the line before the gun\n")
}

test "a late boat that comes in close by the first mark hasn't set off without a start" {
  late = """
    10:00:00,-5,1500 10:02:00,-5,800 10:04:00,-200,-50 10:05:00,20,-20 10:05:20,20,20
    10:08:00,-600,430 10:08:30,-600,380 10:12:00,0,-240 10:12:30,40,-200 10:14:00,40,20
    """
  expect result_for(one_lap, late)
    .starts_with("Boat: wrong course: missed Windward (mark 1)\n  start      10:05:10\n")
}

test "a known limit: passing properly within the margin, and turning back, can look like a circle" {
  marks = "buoy Rock 0 400\npass Rock port\nround Windward port"
  turning_back =
    "10:00:00,20,-20 10:00:20,20,20 10:03:00,8,390 10:03:10,3,398 10:04:00,30,500 10:08:00,60,100"
  expect result_for(with_margin(marks), turning_back) == """
    Boat: did not finish: missed Windward (mark 2)
      start      10:00:10
      finish     none
      where      10:04:00 at (30, 500)
      close      Rock (mark 1) at 10:03:10, 4 m off
      corrected  an extra circle around Rock (mark 1) at 10:03:10, unwound at 10:05:00
    """
}
