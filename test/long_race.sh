#!/bin/sh
# Runs the built program on four tracks of about a million points: 25 laps of a 10 km square, with
# a fix at every meter and every second. One boat cuts the first corner on every lap, and one only
# on the last lap but one. Another cuts it on the last lap, and sails by it after finishing.
set -eu

awk 'BEGIN {
  print "buoy Pin 9000 5000\nbuoy Committee 11000 5000"
  print "buoy NE 9990 9990\nbuoy NW 10 9990\nbuoy SW 10 10\nbuoy SE 9990 10"
  print "start Pin Committee"
  for (lap = 0; lap < 25; lap++) print "round NE port\nround NW port\nround SW port\nround SE port"
  print "finish Pin Committee"
}' > course.txt

# The first argument matches the laps, counted from 0, on which the boat turns west 20 m early. The
# second is how far north she goes in the end.
track() {
  awk -v short="$1" -v north="$2" '
    function sail(to_x, to_y) {
      while (x != to_x || y != to_y) {
        x += (to_x > x) - (to_x < x); y += (to_y > y) - (to_y < y); t++
        printf "%d:%02d:%02d,%d,%d\n", t / 3600, t / 60 % 60, t % 60, x, y
      }
    }
    BEGIN {
      print "time,x,y"; x = 10000; y = 4990
      for (lap = 0; lap < 25; lap++) {
        top = lap ~ short ? 9980 : 10000
        sail(10000, top); sail(0, top); sail(0, 0); sail(10000, 0)
      }
      sail(10000, north)
    }'
}

track none 5010 > Wide.csv
track . 5010 > Short.csv
track 23 5010 > Late.csv
track 24 10100 > Home.csv

code=0
"$PROGRAM" course.txt Wide.csv Short.csv Late.csv Home.csv > results.txt || code=$?
[ "$code" = 1 ] || { echo "expected exit code 1, but got $code"; exit 1; }
diff - results.txt <<'END'
Wide: sailed the course
  start      00:00:10
  finish     277:46:50
  picture    pictures/Wide.svg
Short: wrong course: the wrong side of NE (mark 1), which has to be left to port
  start      00:00:10
  finish     277:30:10
  where      01:23:20 at (9990, 9980)
  picture    pictures/Short.svg
Late: wrong course: missed NE (mark 93)
  start      00:00:10
  finish     277:46:10
  where      256:56:40 at (9990, 9980)
  picture    pictures/Late.svg
Home: wrong course: missed NE (mark 97)
  start      00:00:10
  finish     277:46:10
  where      268:03:20 at (9990, 9980)
  picture    pictures/Home.svg
END

# With a margin, the cuts at both top marks are close calls. Another boat also misses one by 30 m.
echo "margin 10" >> course.txt
awk -F, 'NR > 930000 && NR < 940000 && $3 > 9960 && $2 < 5000 { $3 = 9960 } 1' OFS=, Short.csv > Wrong.csv

code=0
"$PROGRAM" course.txt Short.csv Wrong.csv > results.txt || code=$?
[ "$code" = 1 ] || { echo "expected exit code 1, but got $code"; exit 1; }
calls=$(grep -c '^  close .*, 10 m off$' results.txt)
[ "$calls" = 97 ] || { echo "expected 50 and 47 close calls, but got $calls in all"; exit 1; }
grep -v '^  close ' results.txt > rest.txt
diff - rest.txt <<'END'
Short: needs review: too close to call at NE (mark 1)
  start      00:00:10
  finish     277:30:10
  where      01:23:20 at (9990, 9980)
  picture    pictures/Short.svg
Wrong: wrong course: missed NW (mark 94)
  start      00:00:10
  finish     277:30:10
  where      259:27:40 at (10, 9960)
  picture    pictures/Wrong.svg
END

# A limit stops one boat just short of the line after 18 laps. The other is just past it, with 36
# close calls behind her, and is given that crossing as she would be if she had retired.
echo "limit 200:00:00" >> course.txt

code=0
"$PROGRAM" course.txt Wide.csv Short.csv > results.txt || code=$?
[ "$code" = 1 ] || { echo "expected exit code 1, but got $code"; exit 1; }
calls=$(grep -c '^  close .*, 10 m off$' results.txt)
[ "$calls" = 36 ] || { echo "expected 36 close calls, but got $calls"; exit 1; }
grep -v '^  close ' results.txt > rest.txt
diff - rest.txt <<'END'
Wide: did not finish: missed NE (mark 73)
  start      00:00:10
  finish     none
  limit      200:00:00 at (10000, 4990)
  where      200:00:00 at (10000, 4990)
  picture    pictures/Wide.svg
Short: wrong course: missed NE (mark 73)
  start      00:00:10
  finish     199:48:10
  limit      200:00:00 at (10000, 5710)
  where      199:48:10 at (10000, 5000)
  picture    pictures/Short.svg
END

# A boat drifts over the finish line 250,000 times on her way to a mark to pass. Then she leaves that
# far off, and turns short of the next. Another gets no further than halfway to the first.
cat > drift.txt <<'END'
buoy Pin -80 0
buoy Committee 80 0
buoy Flag -80 100
buoy Launch 80 100
buoy Rock -3000 200000
buoy Head 0 250000
buoy Tail 1000 50
start Pin Committee
pass Rock port
round Head port
round Tail port
finish Flag Launch
END

drift() {
  awk -v north="$1" '
    function fix(y) { t++; printf "%d:%02d:%02d,40,%d\n", t / 3600, t / 60 % 60, t % 60, y }
    BEGIN {
      print "time,x,y"; fix(-1)
      for (i = 0; i < 250000; i++) { fix(99); fix(101) }
      for (y = 102; y <= north; y++) fix(y)
      for (y = north - 1; y > 200; y--) fix(y)
    }'
}

drift 249000 > Far.csv
drift 100000 > Half.csv

code=0
"$PROGRAM" drift.txt Far.csv Half.csv > results.txt || code=$?
[ "$code" = 1 ] || { echo "expected exit code 1, but got $code"; exit 1; }
diff - results.txt <<'END'
Far: did not finish: missed Head (mark 2)
  start      00:00:01
  finish     none
  where      208:01:40 at (40, 249000)
  picture    pictures/Far.svg
Half: did not finish: missed Rock (mark 1)
  start      00:00:01
  finish     none
  where      166:38:20 at (40, 100000)
  picture    pictures/Half.svg
END
