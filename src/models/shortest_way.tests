// Sails the shortest way past marks to pass, on courses whose lines lie at any angle. The model
// knows nothing about rays. It pulls a string tight from the middle of each line.
import random { Rng }
import ../course { BadCourse, Buoy, Course, Line, Mark, Plan }
import ../gate { Side }
import ../geometry { Point }
import ../helpers { Points, at, mark, track_through }
import ../verdict { Verdict }
import ./steering { arc, sweep }

// The grid is coarse, so that marks are often exactly in line with a line or a leg. Its cells are
// large, so that there's room to steer between a mark and any line that it isn't on.
const cell = 10_000

fn any_point(edit rng: Rng) -> Point { at(cell * (rng.below(13) - 6), cell * (rng.below(13) - 6)) }

fn any_side(edit rng: Rng) -> Side {
  if rng.below(2) == 0 { :port } else { :starboard }
}

fn any_line(edit rng: Rng) -> Line {
  pin = any_point(edit rng)
  committee = at(pin.x + cell * (rng.below(7) - 3), pin.y + cell * (rng.below(7) - 3))
  Line { ends: (Buoy { name: "Pin", point: pin }, Buoy { name: "Committee", point: committee }) }
}

// Returns up to three marks to pass, in their order along the leg.
fn any_passes(edit rng: Rng, from: Point, to: Point) -> List<Mark> {
  var marks = List<Mark>()
  for _ in 0..rng.below(4) {
    point = any_point(edit rng)
    is_abeam = along(from, to, point) > 0 and along(to, from, point) > 0
    if is_abeam {
      marks.push(mark(:pass, point.x, point.y, any_side(edit rng)))
    }
  }

  marks.sorted_by(each => along(from, to, each.buoy.point))
}

// A course out to one mark and home, or else of a single leg.
fn any_plan(edit rng: Rng) -> Plan {
  (start, finish) = (any_line(edit rng), any_line(edit rng))
  var marks = any_passes(edit rng, middle(start), middle(finish))
  if rng.below(4) > 0 {
    head = any_point(edit rng)
    marks = any_passes(edit rng, middle(start), head)
      + [mark(:round, head.x, head.y, any_side(edit rng))]
      + any_passes(edit rng, head, middle(finish))
  }

  buoys = [start.ends.0, start.ends.1, finish.ends.0, finish.ends.1] + marks.map(each => each.buoy)
  Plan { buoys, gun: none, start, marks, finish }
}

fn middle(line: Line) -> Point {
  (a, b) = (line.ends.0.point, line.ends.1.point)
  at((a.x + b.x) / 2, (a.y + b.y) / 2)
}

fn along(from: Point, to: Point, point: Point) -> Int {
  (to.x - from.x) * (point.x - from.x) + (to.y - from.y) * (point.y - from.y)
}

fn to_port(from: Point, to: Point, point: Point) -> Int {
  (to.x - from.x) * (point.y - from.y) - (to.y - from.y) * (point.x - from.x)
}

// Returns the marks that the string touches. The one that's furthest to the wrong side has to be
// one of them, and it splits the string in two.
fn touched(from: Point, marks: [Mark], to: Point) -> List<Mark> {
  clearances =
    marks.map(each => to_port(from, to, each.buoy.point) * if each.side == :port { 1 } else { -1 })
  worst = clearances.find_min_by(clearance => clearance) else return []
  if clearances[worst] > 0 { return [] }
  bend = marks[worst].buoy.point
  touched(from, marks[..worst], bend) + [marks[worst]] + touched(bend, marks[worst + 1..], to)
}

data TautLeg { from: Point, bends: List<Mark>, to: Point }

// Returns the shortest way along the first leg and the last, which may be the same.
fn legs_of(plan: Plan) -> (TautLeg, TautLeg) {
  (from, to) = (middle(plan.start), middle(plan.finish))
  turn = plan.marks.find_where(each => each.manner == :round) else {
    only = TautLeg { from, bends: touched(from, plan.marks, to), to }
    return (only, only)
  }

  head = plan.marks[turn].buoy.point
  (
    TautLeg { from, bends: touched(from, plan.marks[..turn], head), to: head },
    TautLeg { from: head, bends: touched(head, plan.marks[turn + 1..], to), to },
  )
}

// Whether the way never gets back to the line or its extension, from the side that `corner` is on.
fn TautLeg.keeps_off(self, line: Line, corner: Point) -> Bool {
  (a, b) = (line.ends.0.point, line.ends.1.point)
  @bends.all(each => to_port(a, b, each.buoy.point).sign() == to_port(a, b, corner).sign())
}

// Returns a step past each mark that the string touches, a few meters clear of it.
fn TautLeg.points(self) -> Points {
  size = max((@to.x - @from.x).abs(), (@to.y - @from.y).abs())
  (east, north) = (9 * (@to.x - @from.x) / size, 9 * (@to.y - @from.y) / size)
  @bends.flat_map(each => {
    out = if each.side == :port { 1 } else { -1 }
    (x, y) = (each.buoy.point.x + out * north, each.buoy.point.y - out * east)
    [(x - east, y - north), (x + east, y + north)]
  })
}

// Returns a short step straight over the middle of the line, toward the side that `corner` is on.
fn over(line: Line, corner: Point) -> Points {
  (a, b) = (line.ends.0.point, line.ends.1.point)
  (east, north) = ((a.y - b.y) / cell, (b.x - a.x) / cell)
  ahead = to_port(a, b, corner).sign()
  [-ahead, ahead].map(way => (middle(line).x + way * east, middle(line).y + way * north))
}

fn sail(plan: Plan) -> Points {
  (out, home) = legs_of(plan)
  var points = over(plan.start, out.to) + out.points()
  if plan.marks.first_where(each => each.manner == :round) is some(head) {
    points += arc(out.from, head, sweep(out.from, head, home.to)) + home.points()
  }

  points + over(plan.finish, home.from).reversed()
}

fn check_course(plan: Plan) {
  (out, home) = legs_of(plan)
  laid = Course(plan) catch BadCourse(bad) {
    expect if bad.flaw == :behind_start { not out.keeps_off(plan.start, out.to) }
    expect if bad.flaw == :beyond_finish { not home.keeps_off(plan.finish, home.from) }
    return
  }

  expect out.keeps_off(plan.start, out.to)
  expect home.keeps_off(plan.finish, home.from)
  expect verdict.judge(laid, track_through(sail(plan))).verdict is :sailed | :review(_)
}

test "the shortest way keeps off both lines and is cleared, or else the course is refused" (
  seed: u64,
) {
  var rng = random.new(seed)
  for _ in 0..50 { check_course(any_plan(edit rng)) }
}
