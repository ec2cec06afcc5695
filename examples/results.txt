Albatross: sailed the course
  start      10:00:09
  finish     10:17:21
  picture    pictures/Albatross.svg
Cormorant: sailed the course
  start      10:00:10
  finish     10:21:09
  corrected  the wrong way past Windward (mark 1) at 10:07:07, unwound at 10:08:28
  picture    pictures/Cormorant.svg
Gannet: wrong course: missed Wing (mark 2)
  start      10:00:09
  finish     10:16:19
  where      10:10:31 at (-505, 405)
  picture    pictures/Gannet.svg
Puffin: wrong course: the wrong side of Windward (mark 1), which has to be left to port
  start      10:00:10
  finish     10:18:49
  where      10:07:21 at (10, 926)
  picture    pictures/Puffin.svg
Skua: needs review: the track passes exactly through Leeward
  start      10:00:10
  finish     10:17:50
  where      10:16:12 at (0, -200)
  picture    pictures/Skua.svg
