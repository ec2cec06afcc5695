import ./course { Buoy, Line, Manner, Mark, Plan }
import ./gate { Side }
import ./geometry { Point }
import ./track { Fix, Track }

pub fn at(x: Int, y: Int) -> Point { Point { x, y } }

// Returns a track that has a fix at each point, with a minute between them.
pub fn track_through(points: [(Int, Int)]) -> Track {
  Track {
    fixes: List.filled_by(points.size, i => Fix {
      time: 60 * i,
      point: at(points[i].0, points[i].1),
    }),
  }
}

pub fn mark(manner: Manner, x: Int, y: Int, side: Side) -> Mark {
  Mark { buoy: Buoy { name: "{x},{y}", point: at(x, y) }, manner, side }
}

// Returns a course that starts and finishes on a line from (-100, 0) to (100, 0).
pub fn plan_with(marks: [Mark]) -> Plan {
  pin = Buoy { name: "Pin", point: at(-100, 0) }
  committee = Buoy { name: "Committee", point: at(100, 0) }
  line = Line { ends: (pin, committee) }
  buoys = [pin, committee] + marks.map(mark => mark.buoy)
  Plan { buoys, gun: none, start: line, marks, finish: line }
}
