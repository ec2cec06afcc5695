// Races of several laps, in which a mistake has to be blamed on the lap where it was made.
import ./helpers {
  Points, club_course, headline_of, result_for, result_lines, sausage_marks, triangle_marks,
  two_club_laps,
}

fn lines_with(marks: Str, points: Points) -> List<Text> { result_lines(club_course(marks), points) }
fn headline_with(marks: Str, points: Points) -> Text { headline_of(club_course(marks), points) }

const start: Points = [(0, -5), (0, 25)]
const windward: Points = [(20, 900), (0, 920), (-20, 900)]
const windward_wrong_way: Points = [(-20, 900), (0, 920), (20, 900)]
const short_of_windward: Points = [(20, 860), (-20, 860)]
const wing: Points = [(-570, 400)]
const short_of_wing: Points = [(-500, 400)]
const leeward: Points = [(-20, -200), (0, -220), (20, -200)]
const short_of_leeward: Points = [(-20, -160), (20, -160)]
const outside_line: Points = [(200, 0)]
const finish: Points = [(20, -20), (20, 20)]
const sausage_lap: Points = windward + leeward
const triangle_lap: Points = windward + wing + leeward
const lap_without_wing: Points = windward + short_of_wing + leeward

test "Tern: a wrong rounding isn't unwound by the next lap's" {
  later_lap = outside_line + sausage_lap
  points = start + windward_wrong_way + leeward + later_lap + later_lap + finish
  expect lines_with(sausage_marks.repeat(3), points) == [
    "Boat: wrong course: the wrong side of Windward (mark 1), which has to be left to port",
    "  start      10:00:00",
    "  finish     10:22:20",
    "  where      10:02:50 at (0, 920)",
  ]
}

test "Eider: a wrong rounding isn't listed as corrected by the next lap's" {
  points = start + windward_wrong_way + wing + leeward + triangle_lap + finish
  expect lines_with(triangle_marks.repeat(2), points) == [
    "Boat: wrong course: the wrong side of Windward (mark 1), which has to be left to port",
    "  start      10:00:00",
    "  finish     10:16:20",
    "  where      10:03:06 at (5, 914)",
  ]
}

test "Fulmar and Petrel: crossing the line later neither undoes nor renews a start" {
  (way_up, finish_time) = each((outside_line, "10:14:20"), (Points(), "10:13:20"))
  points = start + short_of_windward + leeward + way_up + sausage_lap + finish
  expect lines_with(sausage_marks.repeat(2), points) == [
    "Boat: wrong course: missed Windward (mark 1)",
    "  start      10:00:00",
    "  finish     {finish_time}",
    "  where      10:02:20 at (0, 860)",
  ]
}

test "Shag: a missed mark isn't made up by the next lap's rounding" {
  points = start + windward + wing + short_of_leeward + sausage_lap + finish
  expect lines_with(triangle_marks + sausage_marks, points) == [
    "Boat: wrong course: missed Leeward (mark 3)",
    "  start      10:00:00",
    "  finish     10:14:20",
    "  where      10:06:20 at (0, -160)",
  ]
}

test "Auk: a rounding that's unwound at once isn't blamed for a later mistake" {
  unwound = windward_wrong_way + windward + [(-30, 880), (20, 880)]
  points = start + unwound + triangle_lap + lap_without_wing + finish
  expect lines_with(triangle_marks.repeat(2), points) == [
    "Boat: wrong course: missed Wing (mark 5)",
    "  start      10:00:00",
    "  finish     10:24:20",
    "  where      10:19:50 at (-500, 400)",
    "  corrected  the wrong way past Windward (mark 1) at 10:03:06, unwound at 10:05:33",
  ]
}

test "Diver: a rounding that's unwound by sailing the whole lap back isn't blamed for a later mistake" {
  lap = windward_wrong_way + wing + leeward
  unwound = lap + outside_line + lap.reversed() + [(20, 880)]
  points = start + unwound + triangle_lap + lap_without_wing + finish
  expect lines_with(triangle_marks.repeat(2), points) == [
    "Boat: wrong course: missed Wing (mark 5)",
    "  start      10:00:00",
    "  finish     10:32:20",
    "  where      10:27:50 at (-500, 400)",
    "  corrected  the wrong way past Windward (mark 1) at 10:03:06, unwound at 10:14:33",
  ]
}

test "Grebe and Scoter: a boat may go back for a mark from the next one" {
  around_wing: Points = [(-560, 420), (-570, 400), (-550, 380), (-530, 400), (20, 860)]
  first_lap = start + short_of_windward + around_wing + triangle_lap
  expect lines_with(triangle_marks.repeat(2), first_lap + triangle_lap + finish)
    == ["Boat: sailed the course", "  start      10:00:00", "  finish     10:23:20"]
  expect lines_with(triangle_marks.repeat(2), first_lap + lap_without_wing + finish) == [
    "Boat: wrong course: missed Wing (mark 5)",
    "  start      10:00:00",
    "  finish     10:23:20",
    "  where      10:18:50 at (-500, 400)",
  ]
}

test "Smew: a lap too few is blamed on the lap that's missing" {
  expect lines_with(triangle_marks.repeat(2), start + triangle_lap + finish) == [
    "Boat: wrong course: missed Windward (mark 4)",
    "  start      10:00:00",
    "  finish     10:09:20",
    "  where      10:09:20 at (20, 0)",
  ]
}

const early_start: Points = [(0, -1), (0, 25)]

test "Teal: crossing the line on a later lap isn't a start" {
  expect lines_with(triangle_marks.repeat(2), early_start + triangle_lap + triangle_lap + finish)
    == [
      "Boat: did not start: over the line before the gun",
      "  start      none",
      "  finish     none",
      "  where      09:59:52 at (0, 0)",
    ]
}

test "Skua: a course that's sailed without a start and then retraced leaves no trace" {
  around: Points = [(200, -20), (200, 20)] + triangle_lap + finish
  points = around + around.reversed() + start + windward + [(-510, 400)] + leeward + finish
  expect lines_with(triangle_marks, points) == [
    "Boat: wrong course: missed Wing (mark 2)",
    "  start      10:22:00",
    "  finish     10:31:20",
    "  where      10:26:50 at (-510, 400)",
  ]
}

test "a boat that sails on has her last start before her mistake" {
  points = start + start + short_of_windward + leeward + sausage_lap + finish
  expect lines_with(sausage_marks.repeat(2), points)[1] == "  start      10:02:00"
}

test "the rule for laps leaves alone a boat that never started" {
  // Her mistake on the second lap isn't taken for one on the first. She's only found laps short.
  laps = triangle_lap + short_of_windward + wing + leeward + triangle_lap + triangle_lap
  expect headline_with(triangle_marks.repeat(4), early_start + laps + finish)
    == "wrong course: missed Windward (mark 7)"

  around_line_end: Points = [(0, -5), (200, -5)]
  points = start + around_line_end + short_of_windward + wing + leeward + outside_line
  expect headline_with(triangle_marks.repeat(2), points + triangle_lap)
    == "did not start: missed the start line"
}

test "a boat that misses a mark keeps her start, though her later laps would make up the course" {
  // Her run undoes her start, so those laps look like a course that's sailed without one.
  later_laps = (outside_line + sausage_lap).repeat(2)
  points = start + short_of_windward + leeward + later_laps + finish
  expect lines_with(sausage_marks.repeat(2), points)[..2]
    == ["Boat: wrong course: missed Windward (mark 1)", "  start      10:00:00"]
}

test "a boat that goes back for a mark hasn't sailed on, though she then leaves out the next" {
  out_of_order = short_of_windward + wing + [(-530, 300)] + windward + leeward
  expect headline_with(triangle_marks.repeat(2), start + out_of_order + triangle_lap + finish)
    == "wrong course: missed Wing (mark 2)"
}

test "a lap that's sailed backward and then unwound leaves no trace" {
  backward: Points = windward_wrong_way + leeward.reversed() + [(0, 895)]
  points = start + backward + backward.reversed() + [(20, 880)] + sausage_lap
  expect headline_with(sausage_marks.repeat(2), points + short_of_windward + leeward + finish)
    == "wrong course: missed Windward (mark 3)"
}

test "a mark that's left out altogether is blamed if the rest of the race is right" {
  above_wing: Points = [(-530, 420), (-570, 420)]
  expect headline_with(
    triangle_marks.repeat(2),
    start + above_wing + wing + leeward + triangle_lap + finish,
  ) == "wrong course: missed Windward (mark 1)"
  turning_early: Points = [(20, 300), (-20, 300)]
  expect lines_with(
    sausage_marks.repeat(2),
    start + turning_early + leeward + sausage_lap + finish,
  )[3] == "  where      10:02:20 at (0, 300)"
}

test "a mark that's left out is still blamed if she unwinds a wrong rounding after her finish" {
  raced = start + leeward + sausage_lap + finish
  way_home: Points = [(200, 20), (200, -200)] + leeward.reversed() + leeward
  expect headline_with(sausage_marks.repeat(2), raced + way_home)
    == "wrong course: missed Windward (mark 1)"
}

test "going back around the leeward mark to start again isn't a lap" {
  points = start + leeward + start + sausage_lap
  expect headline_with(sausage_marks.repeat(2), points + short_of_windward + leeward + finish)
    == "wrong course: missed Windward (mark 3)"
  expect headline_with(sausage_marks.repeat(2), points + windward + short_of_leeward + [(20, 20)])
    == "wrong course: missed Leeward (mark 4)"
}

test "an extra circle around the leeward mark isn't a lap" {
  circle: Points = [(0, -180)] + leeward
  later_laps = sausage_lap.repeat(each(1, 2))
  expect headline_with(sausage_marks.repeat(3), start + sausage_lap + circle + later_laps + finish)
    == "wrong course: an extra circle around Leeward (mark 2)"
}

// The inner mark's ray runs down the first leg, and through the line.
const inner_laps = "buoy Inner 0 200\nround Windward port\nround Inner port\nround Windward port\n"
const inner_lap = "round Inner port\nround Windward port\n"
const home: Points = [(-40, 20), (-40, -20)]

test "retracing the course through a downwind finish doesn't spoil a wrong boat's fresh start" {
  course = windward + [(-20, 180), (20, 180)] + windward + home
  around: Points = [(200, -20), (200, 20)] + course
  rehearsal = around + around.reversed() + start
  expect lines_with(inner_laps, rehearsal + windward + home)[..2]
    == ["Boat: wrong course: missed Inner (mark 2)", "  start      10:24:00"]
  expect headline_with(inner_laps, rehearsal + short_of_windward + home)
    == "wrong course: missed Windward (mark 1)"

  // The rule only decides the blame, so it doesn't clear her.
  expect headline_with(inner_laps, rehearsal + course) == "did not start: missed the start line"
}

test "a boat that sails the course without a start, and only retraces it, still hasn't started" {
  (marks, course) = each(
    (triangle_marks, triangle_lap + finish),
    (inner_laps, windward + [(-20, 180), (20, 180)] + windward + home),
  )
  around: Points = [(200, -20), (200, 20)] + course
  afterward = each(Points(), short_of_windward, windward_wrong_way, windward)
  expect headline_with(marks, around + around.reversed() + afterward)
    == "did not start: missed the start line"
}

test "a boat that starts, goes back, and then sails and retraces the course has undone mark 1" {
  around: Points = [(0, -5), (200, -5), (200, 20)] + triangle_lap + [(20, -20), (20, 0)]
  expect headline_with(triangle_marks, start + around + around.reversed())
    == "wrong course: passed Windward (mark 1), but undid that by going back the same way"
}

test "tacking across a later mark's ray isn't a lap, and doesn't hide one" {
  rightward: Points = [(-40, -5), (-40, 25), (100, 150)]
  expect headline_with(inner_laps, rightward + windward + home)
    == "wrong course: missed Inner (mark 2)"

  leftward: Points = [(40, -5), (40, 25), (-100, 150)]
  later = short_of_windward + [(-20, 180), (20, 180)] + windward + home
  expect headline_with(inner_laps, each(leftward, rightward) + later)
    == "wrong course: missed Windward (mark 1)"
}

test "unwinding a wrong rounding of the mark before doesn't begin the leg again" {
  marks = "buoy Inner 0 200\nround Windward port\nround Wing port\n{inner_lap}{inner_lap}"
  by_wing: Points = [(-570, 370), (-570, 420), (-570, 370)]
  short_of_inner = start + windward + wing + [(-540, 380), (-40, 240)]
  later = windward + [(-20, 180), (20, 180)] + windward
  expect headline_with(marks, short_of_inner + by_wing + [(-540, 380), (20, 700)] + later)
    == "did not finish: missed Inner (mark 3)"
}

const rock_lap = "pass Rock starboard\n" + sausage_marks

test "a mark to pass is blamed on its own lap, and isn't blamed for the mark after it" {
  marks = "buoy Rock 100 500\n" + rock_lap.repeat(2)
  beyond_rock: Points = [(150, 400), (150, 600)]
  lapped = windward + [(150, 600), (150, 400)] + leeward
  lines = lines_with(marks, start + beyond_rock + lapped + sausage_lap + finish)
  expect lines[0]
    == "Boat: wrong course: the wrong side of Rock (mark 1), which has to be left to starboard"
  expect lines[3] == "  where      10:02:20 at (150, 500)"

  expect headline_with(marks, start + short_of_windward + leeward + sausage_lap + finish)
    == "wrong course: missed Windward (mark 2)"
}

// The first leg to Reach is so short that all of it is within half of the lap's reach.
const short_leg = """
  buoy Reach -300 800
  round Windward port
  round Reach port
  round Leeward port
  round Reach port

  """

const reach: Points = [(-250, 780), (-300, 820), (-320, 800)]

test "setting out on a short leg isn't coming near its mark" {
  expect headline_with(short_leg, start + windward + leeward + reach)
    == "did not finish: missed Leeward (mark 3)"

  part_way: Points = [(-200, 650)]
  lap = reach + [(-300, -100)] + leeward
  expect headline_with(short_leg, start + windward + part_way + leeward + lap)
    == "did not finish: missed Reach (mark 4)"

  // It's different if she gets within half the leg of the mark first, or never rounds it.
  heading_for_it: Points = [(-200, 800)]
  expect headline_with(
    short_leg,
    start + windward + each(heading_for_it + leeward + reach, leeward + windward.reversed()),
  ) == "wrong course: the wrong side of Reach (mark 2), which has to be left to port"
}

test "the wrong side of a mark on a short leg is blamed on its own lap, even from far off" {
  marks = "buoy Rock 10 100\n" + rock_lap.repeat(2)
  beyond_rock: Points = [(90, 100), (90, 120)]
  points =
    start + beyond_rock + windward + [(90, 120), (90, 80)] + leeward + [(-20, 100)] + windward
  expect headline_with(marks, points)
    == "wrong course: the wrong side of Rock (mark 1), which has to be left to starboard"
}

test "a known limit: a boat that tacks around the next mark, and is a lap short, left the mark out" {
  expect headline_with(sausage_marks.repeat(2), start + leeward + sausage_lap + finish)
    == "wrong course: missed Windward (mark 1)"
  expect headline_with(sausage_marks.repeat(2), start + leeward + sausage_lap + [(200, 20)])
    == "did not finish: missed Windward (mark 3)"
}

test "unwinding a wrong rounding of the next mark isn't sailing on, whatever she did before" {
  // She goes back past Windward, and comes nearer to Inner than she ever will again.
  by_inner: Points = [(0, 205)]
  first_lap = start + windward + windward.reversed() + by_inner + windward + [(-20, 180), (20, 180)]

  // Then she turns short of Windward, sails by Inner twice, and unwinds a wrong rounding.
  sailing_by: Points = [(20, 180), (-20, 180), (0, 220)]
  later = short_of_windward + sailing_by.repeat(2) + windward_wrong_way + windward
  expect headline_with(inner_laps + inner_lap, first_lap + later + home)
    == "wrong course: missed Windward (mark 3)"
}

const without_first_windward = """
  10:00:00,20,-20 10:00:20,20,20 10:04:00,-550,440 10:04:30,-600,400 10:08:00,0,-240
  10:08:30,40,-200 10:16:00,30,930 10:16:30,-30,930 10:20:00,-600,400 10:24:00,0,-240
  10:24:30,40,-200 10:26:00,40,20

  """

const home_to_the_south = "10:27:00,150,20 10:40:00,150,-1500 "

test "Gannet and Skua: sailing home past the last mark doesn't hide one that was left out" {
  way_home = each(home_to_the_south, "10:27:00,-150,20 10:32:00,-150,-600 10:40:00,900,-900")
  expect result_for(two_club_laps, without_first_windward + way_home) == """
    Boat: wrong course: missed Windward (mark 1)
      start      10:00:10
      finish     10:25:51
      where      10:03:07 at (-414, 339)
    """
}

test "a boat that goes on to round the next mark isn't sailing home" {
  tacked_around = start + leeward + sausage_lap + finish
  expect headline_with(sausage_marks.repeat(2), tacked_around + windward)
    == "did not finish: missed Leeward (mark 4)"

  // One that only goes by it is, and so is one that goes around the last mark first.
  way_home: Points = each([(100, 900), (-100, 1500)], [(-200, 20)] + leeward + [(300, 600)])
  expect headline_with(sausage_marks.repeat(2), tacked_around + way_home)
    == "wrong course: missed Windward (mark 1)"
}

test "the way home counts in the times of a boat that needs review" {
  through_wing = without_first_windward + home_to_the_south + "10:50:00,-550,400"
  expect result_for(two_club_laps, through_wing).lines()[1] == "  start      10:09:49"
}
