// Boats that cross the finish line on their way to a mark.
import ./helpers { club_course, result_for, two_club_laps }

const half_hour = two_club_laps + "limit 10:30:00\n"

const first_lap = "10:00:00,20,-20 10:00:20,20,20 10:06:00,30,930 10:06:30,-30,930 "
  + "10:10:00,-600,400 10:14:00,0,-240 10:14:30,40,-200 "

const over_line = first_lap + "10:16:00,0,-20 10:16:20,0,20 "

test "Tern: crossing the line on her way up the second lap isn't a finish" {
  expect result_for(half_hour, over_line + "10:30:00,0,500 10:40:00,30,930") == """
    Boat: did not finish: missed Windward (mark 4)
      start      10:00:10
      finish     none
      limit      10:30:00 at (0, 500)
      where      10:30:00 at (0, 500)
    """
}

test "Knot and Ruff: coming within exactly three quarters of the way takes a finish away, and a meter more keeps it" {
  expect result_for(half_hour, over_line + "10:18:00,0,225 10:25:00,900,225") == """
    Boat: did not finish: missed Windward (mark 4)
      start      10:00:10
      finish     none
      where      10:18:00 at (0, 225)
    """
  expect result_for(half_hour, over_line + "10:18:00,0,224 10:25:00,900,224") == """
    Boat: wrong course: missed Windward (mark 4)
      start      10:00:10
      finish     10:16:10
      where      10:16:10 at (0, 0)
    """
}

test "Smew: a boat that has rounded other marks on the leg keeps her finish" {
  smew = first_lap + """
    10:15:00,0,-100 10:18:00,-550,440 10:18:30,-600,400 10:22:00,0,-240 10:22:30,40,-200
    10:24:00,0,-20 10:24:20,0,20 10:29:00,0,700
    """
  expect result_for(half_hour, smew) == """
    Boat: wrong course: missed Windward (mark 4)
      start      10:00:10
      finish     10:24:10
      where      10:17:43 at (-500, 390)
    """
}

test "Petrel: crossing the finish line on her way to a mark doesn't cost her a close call there" {
  petrel = """
    10:00:00,20,-20 10:00:20,20,20 10:03:00,-250,450 10:06:00,30,930 10:06:30,-30,930
    10:10:00,-600,400 10:14:00,0,-240 10:14:30,40,-200 10:22:00,0,896 10:26:00,-600,400
    10:30:00,0,-240 10:30:30,40,-200 10:32:00,40,20
    """
  expect result_for(two_club_laps + "margin 10\nlimit 10:23:00", petrel) == """
    Boat: did not finish: missed Wing (mark 5)
      start      10:00:10
      finish     none
      limit      10:23:00 at (-150, 772)
      where      10:23:00 at (-150, 772)
      close      Windward (mark 4) at 10:22:00, 4 m off
    """
}

fn finish_of(course_text: Str, rows: Str) -> Text {
  result_for(course_text, rows).lines()[2].trim_prefix("  finish     ")
}

test "a crossing on the way to a mark isn't a finish, though she later goes wrong or undoes a mark" {
  later =
    each("10:22:00,-30,930 10:22:30,30,930", "10:20:00,0,500 10:24:00,200,-300 10:25:00,-200,-300")
  expect finish_of(half_hour, over_line + later) == "none"
}

const circle = "10:14:35,0,-160 10:14:40,-40,-200 10:14:45,0,-240 10:14:50,40,-200 "
const up_the_leg = "10:16:00,0,-20 10:16:20,0,20 10:20:00,0,500 "

test "a crossing after a mistake is a finish, unless she unwinds the mistake, before it or after" {
  expect finish_of(half_hour, first_lap + circle + up_the_leg) == "10:16:10"

  at_once = "10:14:55,0,-240 10:15:00,-40,-200 10:15:05,0,-160 "
  expect finish_of(half_hour, first_lap + circle + at_once + up_the_leg) == "none"

  later = "10:24:00,40,-200 10:24:10,0,-240 10:24:20,-40,-200 10:24:30,0,-160"
  expect finish_of(half_hour, first_lap + circle + up_the_leg + later) == "none"
}

test "a crossing after she has passed the mark and undone that is a finish" {
  undone = "10:18:00,30,930 10:18:30,-30,930 10:19:00,30,930 10:22:00,0,-20 10:22:20,0,20 "
  expect finish_of(half_hour, over_line + undone + "10:25:00,0,500") == "10:22:10"
}

test "each crossing of the finish line goes by the distance that she then had to go" {
  // She's 900 m from the mark at the first, and 903 m at the second.
  again = "10:17:00,75,-20 10:17:20,75,20 "
  expect finish_of(half_hour, over_line + again + "10:20:00,0,222") == "10:17:10"
  expect finish_of(half_hour, over_line + again + "10:20:00,0,224") == "10:16:10"
  expect finish_of(half_hour, over_line + again + "10:20:00,0,225") == "none"
}

// The finish is halfway up the first leg, and the inner mark's ray runs down that leg.
const inner_marks = """
  buoy Inner 0 150
  buoy Flag -70 400
  buoy Launch 70 400
  round Windward port
  round Inner port
  """

const upwind_finish = club_course(inner_marks, finish_line: "Flag Launch") + "margin 10"

test "going by a buoy on the way isn't rounding it, even across its ray or within the margin" {
  tack = each("10:01:00,-200,100 ", "10:01:00,-5,148 ", "10:01:00,5,152 ")
  started = each("10:00:00,20,-20 ", "10:00:00,-20,-20 ")
  expect finish_of(upwind_finish, started + tack + "10:04:00,10,380 10:06:00,10,700") == "none"
}

test "a close call at another mark is a rounding, and so keeps her finish" {
  cut = "10:00:00,20,-20 10:04:00,20,860 10:08:00,-5,155 10:12:00,-10,380 10:12:20,-10,420 "
  expect finish_of(upwind_finish, cut + "10:14:00,-10,700") == "10:12:10"
}

test "the distance to go from the finish line is to the next mark, even if that's one to pass" {
  with_rock = half_hour.replace("round Windward", "pass Rock port\nround Windward")
  expect result_for("buoy Rock -100 500\n" + with_rock, over_line + "10:18:00,0,150")
    .starts_with("Boat: did not finish: missed Rock (mark 5)\n")
}

test "a boat that needs review is given a crossing on her way to a mark as her finish" {
  expect finish_of(half_hour, over_line + "10:20:00,0,500 10:40:00,0,900") == "10:16:10"
}

test "Tern and Knot: of two boats that differ only after the limit, the one for review has a finish" {
  up_the_leg_to = over_line + "10:20:00,0,500 10:40:00,0,"
  expect result_for(half_hour, up_the_leg_to + "900") == """
    Boat: needs review: the track passes exactly through Windward
      start      10:00:10
      finish     10:16:10
      where      10:40:00 at (0, 900)
    """
  expect result_for(half_hour, up_the_leg_to + "890") == """
    Boat: did not finish: missed Windward (mark 4)
      start      10:00:10
      finish     none
      limit      10:30:00 at (0, 695)
      where      10:30:00 at (0, 695)
    """
}
