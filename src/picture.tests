import ./course { Plan }
import ./helpers {
  Points, bottom, finish, mark, plan_with, start, top_to_port, track_through, two_laps,
}

// Returns each of the overview's elements that has this name and color.
fn in_overview(svg: Str, name: Str, color: Str) -> List<Text> {
  overview = svg.split_text("<svg").get(2) else panic("there's no overview")
  overview.split('<')
    .list()
    .filter(element => element.starts_with(name) and element.contains("stroke=\"{color}\""))
    .map(element => "{element}")
}

fn attribute(element: Str, name: Str) -> Text {
  value = element.cut_text(" {name}=\"").1 else panic("there's no such attribute")
  "{value.cut('"').0}"
}

fn pixel(x: Str, y: Str) -> Place {
  Place { x: x.to_float() else panic("it's a number"), y: y.to_float() else panic("it's a number") }
}

// Whether each ring that marks a mistake or a correction is on the track that's drawn.
fn are_rings_on_track(plan: Plan, points: Points) -> Bool {
  laid = Course(plan)
  sailed = track_through(points)
  judgment = verdict.judge(laid, sailed)
  svg = draw("Tern", laid, sailed, judgment, report.describe(laid, sailed, judgment))
  line = attribute(in_overview(svg, "polyline", track_color)[0], "points").words().map(pair => {
    (x, y) = pair.cut(',')
    pixel(x, y else "")
  })

  rings = in_overview(svg, "circle", mistake_color) + in_overview(svg, "circle", correction_color)
  rings.all(ring => is_on(line, pixel(attribute(ring, "cx"), attribute(ring, "cy"))))
}

// Whether the line passes within a pixel of the place.
fn is_on(line: [Place], place: Place) -> Bool {
  for index, from in line {
    to = line.get(index + 1) else from
    heading = from.bearing(to)
    ahead = from.distance(place) * (from.bearing(place) - heading).cos()
    nearest = from.moved(heading, ahead.clamp(0.0, from.distance(to)))
    if nearest.distance(place) < 1.0 { return true }
  }

  false
}

test "the track goes on to a mistake that's made after crossing the line on a later lap" {
  lap = [mark(:round, 0, 1000, :port), mark(:round, 0, -200, :port)]
  second_beat: Points = finish + [(-300, 600), (-300, 1200), (300, 1200)]
  expect are_rings_on_track(plan_with(lap.repeat(2)), start + top_to_port + bottom + second_beat)
}

type Cell = Int where -4 <= it <= 4

test "every ring is on the track, wherever a boat sails" (
  before: List<(Cell, Cell)>,
  rounds_top: Bool,
  after: List<(Cell, Cell)>,
) {
  raced = start + if rounds_top { top_to_port } else { [] }
  [early, late] = [before, after].map(cells => cells.map(((x, y)) => (50 * x, 300 * y + 70)))
    else panic("there are two")
  expect are_rings_on_track(two_laps(), early + raced + late)
}
