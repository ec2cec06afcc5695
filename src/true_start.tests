// Which of a wrong boat's crossings of the line is her start.
import ./helpers { one_club_lap, result_for, to_windward }

const way_in = "10:00:10,-900,1500 10:01:10,300,1200 10:02:10,200,-50 "
const turning_short = """
  10:03:10,0,-20 10:04:10,0,20 10:05:10,20,860 10:06:10,-20,860 10:07:10,-570,400 10:08:10,-20,-200
  10:09:10,0,-220 10:10:10,20,-200 10:11:10,20,-20 10:12:10,20,20

  """

test "Dunlin: coming in late past the first mark doesn't make her finish her start" {
  expect result_for(one_club_lap, way_in + turning_short) == """
    Boat: wrong course: missed Windward (mark 1)
      start      10:03:40
      finish     10:11:40
      where      10:05:40 at (0, 860)
    """
}

test "with no gun, a warm-up the wrong way past the first mark changes nothing" {
  expect result_for(
    one_club_lap.replace("gun 10:00:00", ""),
    "09:50:00,-200,-50 " + way_in + turning_short,
  ) == result_for(one_club_lap, way_in + turning_short)
}

test "an early boat that takes the first mark the wrong way doesn't start by sailing home" {
  early = "09:59:30,20,-20 10:00:00,20,30 10:05:00,-30,930 10:05:30,30,930 10:10:00,-20,-200 "
  expect result_for(one_club_lap, early + "10:11:00,20,-20 10:12:00,20,20 10:13:00,20,-50")
    .starts_with("Boat: did not start: over the line before the gun\n")
}

test "unwinding a wrong rounding from her way in isn't setting off without a start" {
  unwound = "10:02:20,0,-20 10:02:25,0,20 10:02:30,0,-20 10:02:35,200,-50 10:02:40,300,1200 "
    + "10:02:50,-900,1500 10:03:00,-200,-50 "
  expect result_for(one_club_lap, way_in + unwound + turning_short)
    .starts_with("Boat: wrong course: missed Windward (mark 1)\n  start      10:03:40\n")
}

test "a known limit: coming in around the first mark on its required side is setting off without a start" {
  mirrored = "10:00:10,900,1500 10:01:10,-300,1200 10:02:10,-200,-50 "
  expect result_for(one_club_lap, mirrored + turning_short)
    .starts_with("Boat: did not start: missed the start line\n")
}

test "Stint and Dunlin: the side that a late boat comes in on decides whether she started" {
  raced = """
    10:03:10,0,-20 10:04:10,0,20 10:05:10,20,860 10:06:10,-20,860 10:11:10,-20,20 10:12:10,-20,-20
    """
  stint = "10:00:10,600,1300 10:01:10,-300,1300 10:02:10,-200,-50 "
  expect result_for(to_windward, stint + raced) == """
    Boat: did not start: missed the start line
      start      none
      finish     none
      where      10:00:50 at (0, 1300)
    """

  dunlin = "10:00:10,-600,1300 10:01:10,300,1300 10:02:10,200,-50 "
  expect result_for(to_windward, dunlin + raced) == """
    Boat: wrong course: missed Windward (mark 1)
      start      10:03:40
      finish     10:11:40
      where      10:05:40 at (0, 860)
    """
}

test "the way in counts in the times of a boat that needs review" {
  expect result_for(one_club_lap, way_in + turning_short + "10:20:00,-550,400").lines()[1..3]
    == ["  start      10:11:40", "  finish     none"]
}
