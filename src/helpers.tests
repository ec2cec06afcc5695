// What the tests share: courses, tracks, and one way to judge a boat and print or draw her result.
import ./course { Buoy, Course, Line, Manner, Mark, Plan }
import ./course_file
import ./gate { Side }
import ./geometry { Point }
import ./picture
import ./report { Report }
import ./track { Fix, Track }
import ./track_file
import ./verdict

pub fn at(x: Int, y: Int) -> Point { Point { x, y } }

// Returns a track that has a fix at each point, with a minute between them.
pub fn track_through(points: [(Int, Int)]) -> Track {
  Track {
    fixes: List.filled_by(points.size, i => Fix {
      time: 60 * i,
      point: at(points[i].0, points[i].1),
    }),
  }
}

// Returns a track's file, from rows that have spaces between them.
pub fn csv_of(rows: Str) -> Text { "time,x,y\n" + rows.words().list().join("\n") }

pub fn report_of(laid: Course, sailed: Track) -> Report {
  report.describe(laid, sailed, verdict.judge(laid, sailed))
}

pub fn printed(laid: Course, sailed: Track) -> List<Text> {
  report_of(laid, sailed).lines("Boat", sailed)
}

pub fn svg_of(laid: Course, sailed: Track) -> Text {
  judgment = verdict.judge(laid, sailed)
  picture.draw("Boat", laid, sailed, judgment, report.describe(laid, sailed, judgment))
}

// Returns what's printed for a track whose rows have spaces between them.
pub fn result_for(course_text: Str, rows: Str) -> Text {
  printed(course_file.parse(course_text), track_file.parse(csv_of(rows))).join("\n")
}

// The boat is at her first point at 09:59:50, and takes a minute to reach each of the others.
pub fn result_lines(course_text: Str, points: Points) -> List<Text> {
  fixes = track_through(points).fixes.map(fix => Fix { ..fix, time: fix.time + 35_990 })
  printed(course_file.parse(course_text), Track { fixes })
}

pub fn headline_of(course_text: Str, points: Points) -> Text {
  result_lines(course_text, points)[0].trim_prefix("Boat: ")
}

pub fn mark(manner: Manner, x: Int, y: Int, side: Side) -> Mark {
  Mark { buoy: Buoy { name: "{x},{y}", point: at(x, y) }, manner, side }
}

// Returns a course that starts and finishes on a line from (-100, 0) to (100, 0).
pub fn plan_with(marks: [Mark]) -> Plan {
  pin = Buoy { name: "Pin", point: at(-100, 0) }
  committee = Buoy { name: "Committee", point: at(100, 0) }
  line = Line { ends: (pin, committee) }
  buoys = [pin, committee] + marks.map(mark => mark.buoy)
  Plan { buoys, gun: none, start: line, marks, finish: line }
}

// A triangle, with all three marks to port. The last is below the line, and the finish is upwind.
pub fn triangle() -> Plan {
  plan_with([
    mark(:round, 0, 1000, :port),
    mark(:round, -600, 400, :port),
    mark(:round, 0, -200, :port),
  ])
}

// Two laps up and down. The bottom mark is in the middle of the first leg, and of the last.
pub fn two_laps() -> Plan {
  top = mark(:round, 0, 1000, :port)
  plan_with([top, mark(:round, 0, 200, :port), top])
}

// Parts of a track, which tests join together.
pub type Points = List<(Int, Int)>

pub const start: Points = [(20, -30), (20, 30)]
pub const top_to_port: Points = [(20, 1020), (-20, 1020)]
pub const top_to_starboard: Points = [(-20, 1020), (20, 1020)]
pub const below_top: Points = [(0, 950)]
pub const wing: Points = [(-620, 420), (-620, 380)]
pub const bottom: Points = [(-20, -220), (20, -220)]
pub const finish: Points = [(40, -30), (40, 30)]
pub const lap_mark: Points = [(-20, 180), (20, 180)]
pub const home: Points = [(-40, 30), (-40, -30)]
pub const rest_of_triangle: Points = wing + bottom + finish

// Returns two visits to a mark's buoy, which come equally near to it and to every other buoy. The
// second also goes the wrong way around it, a meter off, and unwinds that.
pub fn visits_to(mark: Mark) -> (Points, Points) {
  var visit: Points = [(1, 0)]
  for corner in [(5, 4), (-5, 4), (-5, -4), (5, -4)] { visit += [corner, (1, 0)] }

  var circle: Points = [(1, 0), (1, 1), (-1, 1), (-1, -1), (1, -1), (1, 0)]
  if mark.side == :port { circle.reverse() }
  buoy = mark.buoy.point
  both = (visit + circle + circle.reversed()).map(((x, y)) => (buoy.x + x, buoy.y + y))
  (copy both[..visit.size], both)
}

// Returns a course file with the club's buoys and start line. `marks` may have other instructions
// too.
pub fn club_course(
  marks: Str,
  gun: Str = "gun 10:00:00",
  finish_line: Str = "Pin Committee",
) -> Text {
  """
    buoy Pin -80 0
    buoy Committee 80 0
    buoy Windward 0 900
    buoy Wing -550 400
    buoy Leeward 0 -200
    {gun}
    start Pin Committee
    {marks}
    finish {finish_line}

    """
}

pub const triangle_marks = "round Windward port\nround Wing port\nround Leeward port\n"
pub const sausage_marks = "round Windward port\nround Leeward port\n"

pub const one_club_lap = club_course(triangle_marks)
pub const two_club_laps = club_course(triangle_marks.repeat(2))

pub const to_windward = """
  buoy Pin -80 0
  buoy Committee 80 0
  buoy Windward 0 900
  gun 10:00:00
  start Pin Committee
  round Windward port
  finish Pin Committee
  """
