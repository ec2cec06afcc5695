// Sails out past one or two marks to pass, at any distance and on either side, and back again.
import ../course { Course, Mark }
import ../gate { Side }
import ../helpers { Points, mark, plan_with, track_through }
import ../mistake
import ../verdict { Verdict }
import ./any_course { went_back_for }
import ./steering { Cell }

// A mark to pass may be up to 3 km off the leg, and a boat may leave it as far off on either side.
data Passing { offset: Breadth, side: Side, berth: Breadth }
type Breadth = Int where -10 <= it <= 10

fn Passing.x(self) -> Int { 30 * @offset * @offset.abs() }
fn Passing.boat_x(self) -> Int { @x() + 30 * @berth * @berth.abs() + 15 }
fn Passing.is_proper(self) -> Bool { (@boat_x() > @x()) == (@side == :port) }

test "a boat's first mistake is blamed on her way out, however far off she leaves marks to pass" (
  rock: Passing,
  ledge: Passing?,
  cuts_windward: Bool,
  // She may sail home after finishing, to anywhere short of the second mark.
  harbor: (Cell, Cell)?,
) {
  passings = [some(rock), ledge].filter_map(each => each)
  var marks = List<Mark>(), points: Points = [(20, -5), (20, 5)]
  for index, each in passings {
    y = 500 * (index + 1)
    marks.push(mark(:pass, each.x(), y, each.side))
    points += [(each.boat_x(), y - 50), (each.boat_x(), y + 50)]
  }

  marks.push(mark(:round, 0, 2500, :port))
  points += if cuts_windward { [(0, 2470)] } else { [(30, 2500), (0, 2530), (-30, 2500)] }
  way_out = points.size
  points += [(-40, 5), (-40, -5)]
  if harbor is some((x, y)) { points.push((300 * x, 150 * y)) }

  laid = Course(plan_with(marks)) catch _ { return }
  sailed = track_through(points)
  judgment = verdict.judge(laid, sailed)
  if judgment.verdict is :review(_) { return }
  blamed = passings.find_where(each => not each.is_proper()) else passings.size
  if blamed == passings.size and not cuts_windward {
    expect judgment.verdict == Verdict.sailed
    return
  }

  // Marks can be so far apart across the leg that she's near both before she's level with either.
  if went_back_for(laid, [4], points, 1) { return }

  found = mistake.first_mistake(laid, sailed, judgment) else panic("she went wrong")
  expect (found.position, found.fault) == (blamed + 1, :missed)
  expect judgment.start?.index == 0 and judgment.finish?.index == way_out
  expect judgment.string.corrections.is_empty()
  expect found.spot.index < way_out
}
