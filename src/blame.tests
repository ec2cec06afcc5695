// Which of a wrong boat's crossings of the line is her start.
import ./helpers { club, club_finish, club_lap, result_for }

const one_lap = club + club_lap + club_finish
const way_in = "10:00:10,-900,1500 10:01:10,300,1200 10:02:10,200,-50 "
const turning_short = """
  10:03:10,0,-20 10:04:10,0,20 10:05:10,20,860 10:06:10,-20,860 10:07:10,-570,400 10:08:10,-20,-200
  10:09:10,0,-220 10:10:10,20,-200 10:11:10,20,-20 10:12:10,20,20

  """

test "Dunlin: coming in late past the first mark doesn't make her finish her start" {
  expect result_for(one_lap, way_in + turning_short) == """
    Boat: wrong course: missed Windward (mark 1)
      start      10:03:40
      finish     10:11:40
      where      10:05:40 at (0, 860)
    """
}
