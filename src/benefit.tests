import ./helpers { Points, result_lines }

fn club_course(laps: Int) -> Text {
  "buoy Pin -80 0\nbuoy Committee 80 0\nbuoy Windward 0 900\nbuoy Wing -550 400\n"
    + "buoy Leeward 0 -200\ngun 10:00:00\nmargin 10\nstart Pin Committee\n"
    + "round Windward port\nround Wing port\nround Leeward port\n".repeat(laps)
    + "finish Pin Committee\n"
}

const start: Points = [(0, -10), (0, 20)]
const windward: Points = [(20, 900), (0, 920), (-20, 900)]
const wing: Points = [(-570, 420), (-570, 380)]
const leeward: Points = [(-20, -200), (0, -220), (20, -200)]
const finish: Points = [(20, -20), (20, 20)]

fn short_of_windward(meters: Int) -> Points { [(20, 900 - meters), (-20, 900 - meters)] }
const short_of_leeward: Points = [(-20, -194), (20, -194)]

fn printed(laps: Int, points: Points) -> Text { result_lines(club_course(laps), points).join("\n") }

test "Tern and Knot: a boat that cuts a mark by no more than the margin is too close to call" {
  meters = each(4, 10)
  expect printed(1, start + short_of_windward(meters) + wing + leeward + finish) == """
    Boat: needs review: too close to call at Windward (mark 1)
      start      10:00:10
      finish     10:09:20
      where      10:02:20 at (0, {900 - meters})
      close      Windward (mark 1) at 10:02:20, {meters} m off
    """
}

test "Dunlin: one that's further off is wrong" {
  expect printed(1, start + short_of_windward(11) + wing + leeward + finish) == """
    Boat: wrong course: missed Windward (mark 1)
      start      10:00:10
      finish     10:09:20
      where      10:02:20 at (0, 889)
    """
}

test "Ruff: the distance is rounded up" {
  expect printed(1, start + [(30, 901), (-30, 890)] + wing + leeward + finish) == """
    Boat: needs review: too close to call at Windward (mark 1)
      start      10:00:10
      finish     10:09:20
      where      10:02:19 at (0, 895)
      close      Windward (mark 1) at 10:02:19, 5 m off
    """
}

test "Skua: a boat that rounds close is cleared" {
  expect printed(1, start + [(5, 900), (0, 905), (-5, 900)] + wing + leeward + finish)
    == "Boat: sailed the course\n  start      10:00:10\n  finish     10:10:20"
}

test "Grebe: going right around the wrong way is a fault however near" {
  backward: Points = [(-5, 900), (0, 905), (5, 900), (0, 895)]
  expect printed(1, start + backward + wing + leeward + finish) == """
    Boat: wrong course: the wrong side of Windward (mark 1), which has to be left to port
      start      10:00:10
      finish     10:11:20
      where      10:03:06 at (1, 903)
    """
}

test "Shag: so is an extra circle" {
  twice: Points = [(-555, 405), (-555, 395), (-545, 395), (-545, 405), (-555, 405), (-555, 395)]
  expect printed(1, start + windward + twice + leeward + finish) == """
    Boat: wrong course: an extra circle around Wing (mark 2)
      start      10:00:10
      finish     10:14:20
      where      10:09:17 at (-555, 400)
    """
}

test "a visit counts during a wrong rounding that she unwinds" {
  unwound: Points = [(-20, 920), (20, 920), (4, 900), (20, 920), (-20, 920)]
  expect printed(1, start + unwound + wing + leeward + finish) == """
    Boat: needs review: too close to call at Windward (mark 1)
      start      10:00:10
      finish     10:12:20
      where      10:03:50 at (4, 900)
      close      Windward (mark 1) at 10:03:50, 4 m off
      corrected  the wrong way past Windward (mark 1) at 10:02:31, unwound at 10:03:50
    """
}

test "Avocet: she may be given a start at the gun, and a finish outside the line" {
  over: Points = [(0, -2), (0, 28)]
  expect printed(1, over + windward + wing + leeward + [(84, -20), (84, 20)]) == """
    Boat: needs review: too close to call at the start line
      start      10:00:00
      finish     10:10:20
      where      10:00:00 at (0, 3)
      close      the start line at 10:00:00, 3 m off
      close      the finish line at 10:10:20, 4 m off
    """
}

test "Curlew: not if she's further over" {
  course = club_course(1).replace("gun 10:00:00", "gun 10:01:00")
  over: Points = [(0, -24), (0, 6), (0, 36)]
  expect result_lines(course, over + windward + wing + leeward + finish).join("\n") == """
    Boat: did not start: over the line before the gun
      start      none
      finish     none
      where      10:00:38 at (0, 0)
    """
}

test "Snipe: she may be given a start outside the line" {
  expect printed(1, [(-86, -10), (-86, 20)] + windward + wing + leeward + finish) == """
    Boat: needs review: too close to call at the start line
      start      10:00:10
      finish     10:10:20
      where      10:00:10 at (-86, 0)
      close      the start line at 10:00:10, 6 m off
    """
}

test "Fulmar: each close call gets a line, on whichever lap" {
  first_lap = short_of_windward(4) + wing + short_of_leeward
  expect printed(2, start + first_lap + short_of_windward(7) + wing + leeward + finish) == """
    Boat: needs review: too close to call at Windward (mark 1)
      start      10:00:10
      finish     10:15:20
      where      10:02:20 at (0, 896)
      close      Windward (mark 1) at 10:02:20, 4 m off
      close      Leeward (mark 3) at 10:06:20, 6 m off
      close      Windward (mark 4) at 10:08:20, 7 m off
    """
}

test "Puffin: she needs none for a mark that she went back for" {
  first_lap = short_of_windward(4) + [(-20, 880), (20, 880)] + windward + wing + leeward
  expect printed(2, start + first_lap + windward + wing + short_of_leeward + finish) == """
    Boat: needs review: too close to call at Leeward (mark 6)
      start      10:00:10
      finish     10:21:20
      where      10:19:20 at (0, -194)
      close      Leeward (mark 6) at 10:19:20, 6 m off
    """
}

const coastal = "buoy Pin -80 0\nbuoy Committee 80 0\nbuoy Rock 30 1000\nbuoy Head 0 2000\n"
  + "gun 10:00:00\nmargin 6\nstart Pin Committee\npass Rock starboard\nround Head port\n"
  + "finish Pin Committee\n"

const wrong_side_of_rock: Points = [(36, 900), (36, 1100)]
const run_home: Points = [(0, 20), (0, -20)]

test "Eider: a mark to pass can be too close to call" {
  head: Points = [(20, 2000), (0, 2020), (-20, 2000)]
  expect result_lines(coastal, start + wrong_side_of_rock + head + run_home).join("\n") == """
    Boat: needs review: too close to call at Rock (mark 1)
      start      10:00:10
      finish     10:07:20
      where      10:02:20 at (36, 1000)
      close      Rock (mark 1) at 10:02:20, 6 m off
    """
}

test "Scaup: a boat that goes through a buoy is given nothing" {
  through: Points = [(20, 2000), (-20, 2000)]
  expect result_lines(coastal, start + wrong_side_of_rock + through + run_home).join("\n") == """
    Boat: needs review: the track passes exactly through Head
      start      10:00:10
      finish     10:06:20
      where      10:04:20 at (0, 2000)
    """
}
