import ./geometry { Point }
import ./track { Fix, Track }

pub fn at(x: Int, y: Int) -> Point { Point { x, y } }

// Returns a track that has a fix at each point, with a minute between them.
pub fn track_through(points: [(Int, Int)]) -> Track {
  Track {
    fixes: List.filled_by(points.size, i => Fix {
      time: 60 * i,
      point: at(points[i].0, points[i].1),
    }),
  }
}
