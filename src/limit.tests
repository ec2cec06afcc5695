// Tries the time limit on the club's triangle.
import ./helpers { club_course, one_club_lap, result_for, triangle_marks }

const twenty_minutes = one_club_lap + "limit 10:20:00\n"
const started = "10:00:00,0,-20 10:00:20,0,20 "
const waiting = "10:14:00,120,20 10:16:00,120,-60 10:50:00,120,-60 "

// She sails the course from this hour on, and finishes at 10:10 past it.
fn race_at(hour: Int) -> Text {
  """
    H:00:00,0,-20 H:00:20,0,20 H:02:00,20,900 H:03:00,0,920 H:04:00,-20,900 H:05:00,-570,400
    H:06:00,-20,-200 H:07:00,0,-220 H:08:00,20,-200 H:10:00,0,-20 H:10:20,0,20

    """.replace("H", "{hour}")
}

const from_wing = "10:03:00,-570,400 10:04:00,-20,-200 10:05:00,0,-220 10:06:00,20,-200 "
  + "10:08:00,0,-20 10:08:20,0,20 "

test "Gannet and Skua: the next race neither clears a boat nor counts against her" {
  limited = one_club_lap + "limit 10:30:00"
  gannet = started + "10:02:00,0,800 " + from_wing + waiting + race_at(11)
  expect result_for(one_club_lap, gannet).starts_with("Boat: sailed the course")
  expect result_for(limited, gannet) == """
    Boat: wrong course: missed Windward (mark 1)
      start      10:00:10
      finish     10:08:10
      limit      10:30:00 at (120, -60)
      where      10:02:00 at (0, 800)
    """
  expect result_for(limited, race_at(10) + waiting + race_at(11))
    == "Boat: sailed the course\n  start      10:00:10\n  finish     10:10:10"
}

const slow_lap = started
  + "10:06:00,20,900 10:08:00,0,920 10:10:00,-20,900 10:12:00,-570,400 "
  + "10:14:00,-20,-200 10:16:00,0,-220 10:18:00,20,-200 "

test "Knot: a finish exactly at the limit is in time" {
  ending = each(
    "10:19:50,0,-20 10:20:10,0,20",
    "10:20:00,0,0 10:21:00,0,-50",
    "10:20:00,0,-20 10:20:00,0,20 10:21:00,0,50",
  )
  expect result_for(twenty_minutes, slow_lap + ending)
    == "Boat: sailed the course\n  start      10:00:10\n  finish     10:20:00"
}

test "Dunlin: a finish any fraction of a second after the limit is late" {
  ending = each("10:19:50,0,-21 10:20:10,0,19", "10:19:59,0,-100 10:20:01,0,99")
  expect result_for(twenty_minutes, slow_lap + ending) == """
    Boat: did not finish: missed the finish line
      start      10:00:10
      finish     none
      limit      10:20:00 at (0, -1)
      where      10:20:00 at (0, -1)
    """
}

const slow_beat = started + "10:10:00,20,900 10:11:00,0,920 10:12:00,-20,900 "

test "Coot and Rail: a boat is blamed for the mark that she hadn't reached by the limit" {
  coot = slow_beat
    + "10:18:00,-580,400 10:22:00,-20,-200 10:23:00,0,-220 10:24:00,20,-200 "
    + "10:26:00,0,-20 10:26:20,0,20"
  expect result_for(twenty_minutes, coot) == """
    Boat: did not finish: missed Leeward (mark 3)
      start      10:00:10
      finish     none
      limit      10:20:00 at (-300, 100)
      where      10:20:00 at (-300, 100)
    """
  expect result_for(twenty_minutes, slow_beat + "10:15:00,-300,680") == """
    Boat: did not finish: missed Wing (mark 2)
      start      10:00:10
      finish     none
      where      10:15:00 at (-300, 680)
    """
}

test "Grebe: a wrong rounding isn't unwound after the limit" {
  grebe = started + """
    10:05:00,-20,900 10:06:00,0,920 10:07:00,20,900 10:20:00,20,500 10:22:00,20,900 10:23:00,0,920
    10:24:00,-20,900 10:25:00,0,860 10:26:00,20,900 10:27:00,0,920 10:28:00,-20,900
    10:29:00,-570,400 10:30:00,-20,-200 10:31:00,0,-220 10:32:00,20,-200 10:34:00,0,-20 10:34:20,0,20
    """
  expect result_for(twenty_minutes, grebe) == """
    Boat: wrong course: the wrong side of Windward (mark 1), which has to be left to port
      start      10:00:10
      finish     none
      limit      10:20:00 at (20, 500)
      where      10:06:16 at (5, 914)
    """
}

test "Owl and Lark: a limit needs no gun, and a track that begins after it has no start" {
  without_gun = club_course(triangle_marks, gun: "") + "limit 25:00:00"
  with_gun = club_course(triangle_marks, gun: "gun 24:00:00") + "limit 25:59:59"
  expect result_for(without_gun, race_at(24))
    == "Boat: sailed the course\n  start      24:00:10\n  finish     24:10:10"
  expect result_for(each(without_gun, with_gun), race_at(26)) == """
    Boat: did not start: missed the start line
      start      none
      finish     none
      where      26:00:00 at (0, -20)
    """
}

test "a boat that's on the start line at the limit hasn't started" {
  fixes = each("10:19:50,5,-20 10:20:10,5,20", "10:19:50,5,-20 10:20:00,5,0 10:20:10,5,20")
  expect result_for(twenty_minutes, fixes) == """
    Boat: did not start: missed the start line
      start      none
      finish     none
      limit      10:20:00 at (5, 0)
      where      10:20:00 at (5, 0)
    """
}

test "the limit's line has her last point at that time, even where her track begins or ends" {
  fixes = each(
    slow_beat + "10:20:00,-100,800 10:20:00,-200,700 10:21:00,-300,600",
    slow_beat + "10:20:00,-200,700",
    "10:20:00,-100,800 10:20:00,-200,700 10:21:00,-300,600",
    "10:20:00,-200,700",
  )
  expect result_for(twenty_minutes, fixes).lines()[3] == "  limit      10:20:00 at (-200, 700)"
  expect not result_for(twenty_minutes, slow_beat + "10:19:59,-200,700").contains("limit")
}

test "a track through a buoy needs review even after the limit, with her times up to it" {
  through_pin = "12:00:00,-80,0"
  (fixes, start, finish) = each(
    (race_at(10), "10:00:10", "10:10:10"),
    (slow_beat + race_at(11), "10:00:10", "none"),
    (race_at(11), "none", "none"),
  )
  expect result_for(twenty_minutes, fixes + through_pin) == """
    Boat: needs review: the track passes exactly through Pin
      start      {start}
      finish     {finish}
      where      12:00:00 at (-80, 0)
    """
}

const with_margin = twenty_minutes + "margin 10"

test "Tern: a close call counts for a boat that finishes by the limit" {
  expect result_for(with_margin, started + "10:02:00,0,896 " + from_wing + waiting) == """
    Boat: needs review: too close to call at Windward (mark 1)
      start      10:00:10
      finish     10:08:10
      where      10:02:00 at (0, 896)
      close      Windward (mark 1) at 10:02:00, 4 m off
    """
}

test "Petrel: a close call doesn't send a boat for review if she finishes after the limit" {
  petrel = started + """
    10:08:00,0,896 10:10:00,-570,400 10:12:00,-20,-200 10:14:00,0,-220 10:16:00,20,-200
    10:20:00,0,-100 10:22:00,0,-20 10:22:20,0,20
    """
  expect result_for(with_margin, petrel) == """
    Boat: did not finish: missed the finish line
      start      10:00:10
      finish     none
      limit      10:20:00 at (0, -100)
      where      10:20:00 at (0, -100)
      close      Windward (mark 1) at 10:08:00, 4 m off
    """
}

test "Ruff: there's no close call after the limit" {
  ruff = started + """
    10:20:00,0,800 10:22:00,0,896 10:23:00,-570,400 10:24:00,-20,-200 10:25:00,0,-220
    10:26:00,20,-200 10:28:00,0,-20 10:28:20,0,20
    """
  expect result_for(with_margin, ruff) == """
    Boat: did not finish: missed Windward (mark 1)
      start      10:00:10
      finish     none
      limit      10:20:00 at (0, 800)
      where      10:20:00 at (0, 800)
    """
}

test "a visit that the limit cuts short counts where it had come nearest, exactly" {
  // At the limit she's 6 m to the side of the line's end, and 8 m or a little more short of it.
  expect result_for(with_margin, slow_lap + "10:19:59,86,-12 10:20:03,86,4") == """
    Boat: needs review: too close to call at the finish line
      start      10:00:10
      finish     10:20:00
      where      10:20:00 at (86, -8)
      close      the finish line at 10:20:00, 10 m off
    """
  expect result_for(with_margin, slow_lap + "10:19:59,86,-12 10:20:03,86,3")
    .starts_with("Boat: did not finish: missed the finish line\n")
}

test "a track that begins beside the line is only given a start there by the limit" {
  expect result_for(with_margin, "10:20:00,-83,0 10:21:00,-83,50")
    .starts_with("Boat: did not finish: missed Windward (mark 1)\n  start      10:20:00\n")
  expect result_for(with_margin, "10:20:01,-83,0 10:21:00,-83,50") == """
    Boat: did not start: missed the start line
      start      none
      finish     none
      where      10:20:01 at (-83, 0)
    """
}
