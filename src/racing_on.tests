// Boats that cross the finish line on their way to a mark.
import ./helpers { result_for, two_club_laps }

const half_hour = two_club_laps + "limit 10:30:00\n"

const first_lap = "10:00:00,20,-20 10:00:20,20,20 10:06:00,30,930 10:06:30,-30,930 "
  + "10:10:00,-600,400 10:14:00,0,-240 10:14:30,40,-200 "

const over_line = first_lap + "10:16:00,0,-20 10:16:20,0,20 "

test "Tern: crossing the line on her way up the second lap isn't a finish" {
  expect result_for(half_hour, over_line + "10:30:00,0,500 10:40:00,30,930") == """
    Boat: did not finish: missed Windward (mark 4)
      start      10:00:10
      finish     none
      limit      10:30:00 at (0, 500)
      where      10:30:00 at (0, 500)
    """
}

test "Knot and Ruff: exactly three quarters of the distance is near enough, and a meter more isn't" {
  expect result_for(half_hour, over_line + "10:18:00,0,225 10:25:00,900,225") == """
    Boat: did not finish: missed Windward (mark 4)
      start      10:00:10
      finish     none
      where      10:18:00 at (0, 225)
    """
  expect result_for(half_hour, over_line + "10:18:00,0,224 10:25:00,900,224") == """
    Boat: wrong course: missed Windward (mark 4)
      start      10:00:10
      finish     10:16:10
      where      10:16:10 at (0, 0)
    """
}

test "Smew: a boat that has rounded other marks on the leg keeps her finish" {
  smew = first_lap + """
    10:15:00,0,-100 10:18:00,-550,440 10:18:30,-600,400 10:22:00,0,-240 10:22:30,40,-200
    10:24:00,0,-20 10:24:20,0,20 10:29:00,0,700
    """
  expect result_for(half_hour, smew) == """
    Boat: wrong course: missed Windward (mark 4)
      start      10:00:10
      finish     10:24:10
      where      10:17:43 at (-500, 390)
    """
}

test "Petrel: nor does that crossing cost her a close call at the mark" {
  petrel = """
    10:00:00,20,-20 10:00:20,20,20 10:03:00,-250,450 10:06:00,30,930 10:06:30,-30,930
    10:10:00,-600,400 10:14:00,0,-240 10:14:30,40,-200 10:22:00,0,896 10:26:00,-600,400
    10:30:00,0,-240 10:30:30,40,-200 10:32:00,40,20
    """
  expect result_for(two_club_laps + "margin 10\nlimit 10:23:00", petrel) == """
    Boat: did not finish: missed Wing (mark 5)
      start      10:00:10
      finish     none
      limit      10:23:00 at (-150, 772)
      where      10:23:00 at (-150, 772)
      close      Windward (mark 4) at 10:22:00, 4 m off
    """
}
