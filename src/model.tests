// Sails generated courses by a model that knows nothing about rays or canceling. The model boat
// heads straight for each mark, and steers around it by an angle that the course's turn gives.
import math { pi, tau }
import ./course { Course, Mark }
import ./gate { Side }
import ./geometry { Point }
import ./helpers { Points, at, mark, plan_with, track_through }
import ./verdict { Verdict }

type Cell = Int where -6 <= it <= 6
type Turns = List<Turn> where 1 <= it.size <= 8

// With only four buoys, courses often have laps. `wander` is how far the boat strays sideways on
// the way to the mark, which takes her past the other buoys on either side.
data Turn { buoy: BuoyNumber, side: Side, wander: Cell }
type BuoyNumber = Int where 0 <= it < 4

const radius = 12.0

fn marks_of(cells: [(Cell, Cell); 4], turns: [Turn]) -> List<Mark> {
  // The odd meters keep buoys apart, and mostly off each other's legs.
  offsets = [(1, 53), (47, 59), (3, 101), (53, 107)]
  turns.map(turn => {
    ((x, y), (east, north)) = (cells[turn.buoy], offsets[turn.buoy])
    mark(:round, 200 * x + east, 200 * y + north, turn.side)
  })
}

fn bearing(from: Point, to: Point) -> F64 { F64(to.y - from.y).atan2(F64(to.x - from.x)) }

fn whole(meters: F64) -> Int { meters.round().to_int() else panic("the course is small") }

// Returns how far to steer around a mark, in its required direction, from the leg before it to the
// leg after. Going straight on takes half a circle. A bend away from the mark takes less, but one
// of a right angle or more is made by going the long way around.
fn sweep(from: Point, mark: Mark, to: Point) -> F64 {
  leftward = bearing(mark.buoy.point, to) - bearing(from, mark.buoy.point)
  var turn = if mark.side == :port { leftward } else { -leftward }
  while turn <= -pi / 2.0 + 1e-9 { turn += tau }
  while turn > 1.5 * pi + 1e-9 { turn -= tau }
  pi + turn
}

// Returns points around a mark, beginning on the leg before it.
fn arc(from: Point, mark: Mark, angle: F64) -> Points {
  center = mark.buoy.point
  leftward = if mark.side == :port { angle } else { -angle }
  List.filled_by(17, i => {
    toward = bearing(center, from) + leftward * F64(i) / 16.0
    (center.x + whole(radius * toward.cos()), center.y + whole(radius * toward.sin()))
  })
}

// What the boat does at one of the marks.
type Slip = flawless | wrong_side | extra_circle | unwound

// Returns the track, and how many of its points lead up to the end of the slip.
fn sail(marks: [Mark], turns: [Turn], slip: Slip, slip_at: Int) -> (Points, Int) {
  corners = [at(0, 0)] + marks.map(mark => mark.buoy.point) + [at(0, 0)]
  first_side = corners[1].y.sign()
  var points: Points = [(0, -first_side), (0, first_side)], slip_end = 0
  for i, mark in marks {
    (from, here) = (corners[i], corners[i + 1])
    angle = sweep(from, mark, corners[i + 2])

    // Where the course bends away from a mark, the string doesn't touch it. Wandering far from
    // there could take the boat back past the mark, and undo the leg before.
    if i > 0 and angle >= pi and sweep(corners[i - 1], marks[i - 1], here) >= pi {
      wander = turns[i].wander
      points.push(
        (
          (from.x + here.x) / 2 + wander * (here.y - from.y) / 3,
          (from.y + here.y) / 2 - wander * (here.x - from.x) / 3,
        )
      )
    }

    wrong = arc(from, mark, angle - tau)
    points += match if i == slip_at { slip } else { Slip.flawless } {
      :flawless => arc(from, mark, angle)
      :wrong_side => wrong
      :extra_circle => arc(from, mark, angle + tau)
      :unwound => wrong
        + [(corners[i + 2].x + 5, corners[i + 2].y + 9)]
        + wrong.reversed()
        + arc(from, mark, angle)
    }

    if i == slip_at { slip_end = points.size }
  }

  last_side = corners[marks.size].y.sign()
  (points + [(0, last_side), (0, -last_side)], slip_end)
}

test "a boat is cleared just when the model sailed the course" (
  cells: [(Cell, Cell); 4],
  drawn: Turns,
  slip: Slip,
  slip_number: u8,
) {
  var turns = copy drawn[..]
  turns.dedup_by(turn => turn.buoy)
  marks = marks_of(cells, turns)
  laid = Course(plan_with(marks)) catch _ { return }

  // Unwinding takes the boat up to the next mark, so she can't do it on her way over the finish.
  slip_at = Int(slip_number) % marks.size
  if slip == :unwound and slip_at == marks.size - 1 { return }

  (points, slip_end) = sail(marks, turns, slip, slip_at)
  found = verdict.judge(laid, track_through(points)).verdict
  if found is :review(_) { return }
  expect (found == Verdict.sailed) == (slip is :flawless | :unwound)

  // A later leg can happen to unwind the slip, and so move the blame. Just after it, none has.
  due = if slip == :wrong_side { slip_at + 1 } else { slip_at + 2 }
  expect verdict.judge(laid, track_through(points[..slip_end])).verdict == :wrong(due)
}
