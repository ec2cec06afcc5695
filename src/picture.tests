// These tests read a picture back from its SVG, and check what a person would see in it.
import math { pi }
import ./course { Buoy, Manner, Mark, Plan }
import ./course_file
import ./gate { Side }
import ./geometry { Point }
import ./helpers {
  Points, at, below_top, bottom, club_course, finish, home, lap_mark, mark, plan_with, report_of,
  start, svg_of, triangle_marks, top_to_port, top_to_starboard, track_through, triangle, two_laps,
  wing,
}
import ./models/steering { corners_of, sweep }

// The overview or the close-up. Places in it are in pixels, with y going up the page.
data Panel { plan: Plan, elements: List<Text> }

// `close_up` is the first of `close_ups`.
data Picture {
  svg: Text,
  findings: Report,
  overview: Panel,
  close_up: Panel?,
  close_ups: List<Panel>,
}

fn picture_of(plan: Plan, points: Points) -> Picture {
  laid = Course(plan)
  sailed = track_through(points)
  (findings, svg) = (report_of(laid, sailed), svg_of(laid, sailed))
  panels = svg.split_text("<svg").list()[2..].map(text => Panel {
    plan,
    elements: text.cut_text("</svg>").0.split('<').map(element => "{element}"),
  })

  Picture {
    svg,
    findings,
    overview: panels[0],
    close_up: panels.get(1),
    close_ups: copy panels[1..],
  }
}

fn Picture.panels(self) -> List<Panel> { [some(@overview), @close_up].filter_map(panel => panel) }

// Returns each element that has this name and color.
fn Panel.all(self, name: Str, color: Str) -> List<Text> {
  @elements.filter(element => element.starts_with(name) and element.contains("\"{color}\""))
}

fn attribute(element: Str, name: Str) -> Text {
  value = element.cut_text(" {name}=\"").1 else panic("there's no such attribute")
  "{value.cut('"').0}"
}

fn number(text: Str) -> F64 { text.to_float() else panic("it's a number") }

fn pixel(x: Str, y: Str) -> Place { Place { x: number(x), y: -number(y) } }

fn center(circle: Str) -> Place { pixel(attribute(circle, "cx"), attribute(circle, "cy")) }

fn corners(element: Str) -> List<Place> {
  attribute(element, "points").words().map(pair => {
    (x, y) = pair.cut(',')
    pixel(x, y else "")
  })
}

// Returns the buoys that are drawn, each of which is a dot and then its name.
fn Panel.buoys(self) -> List<(Buoy, Place)> {
  var found = List<(Buoy, Place)>()
  for index, element in @elements {
    if not element.starts_with("circle") or attribute(element, "fill") == "none" { continue }
    name = @elements[index + 1].cut('>').1
    buoy = @plan.buoys.first_where(each => name == each.name[..]) else panic("it's on the course")
    found.push((buoy, center(element)))
  }

  found
}

// Returns how many pixels a meter takes, by the scale bar.
fn Panel.scale(self) -> F64 {
  [from, to] = corners(@all("polyline", ink).reversed()[0]) else panic("the bar is straight")
  caption = @all("text", ink).reversed()[0].cut('>').1 else panic("it has a caption")
  from.distance(to) / number(caption.trim_suffix(" m"))
}

// Whether the place is at this point, going by a buoy and the scale bar. Pixels are rounded, and
// that makes the bar a little less exact the further it has to measure.
fn Panel.is_at(self, place: Place, point: Place) -> Bool {
  (buoy, dot) = @buoys().first() else panic("there's no buoy in sight")
  origin = place_of(buoy.point)
  pixels = origin.distance(point) * @scale()
  dot.moved(origin.bearing(point), pixels).distance(place) < 1.0 + pixels / 200.0
}

// Returns how many pixels the place is inside the panel's nearest edge.
fn inset(place: Place) -> F64 {
  min(min(place.x, F64(panel_size) - place.x), min(-place.y, F64(panel_size) + place.y))
}

// Returns an arrowhead's tip, and the bearing that it points along.
fn arrowhead(polygon: Str) -> (Place, F64) {
  [left, tip, right] = corners(polygon) else panic("it's a triangle")
  (tip, Place { x: (left.x + right.x) / 2.0, y: (left.y + right.y) / 2.0 }.bearing(tip))
}

// Returns how far counterclockwise it is from one bearing to another, the short way around.
fn swing(from: F64, to: F64) -> F64 { (to - from).sin().atan2((to - from).cos()) }

// Whether each ring that marks a mistake or a correction is on the track that's drawn.
fn are_rings_on_track(plan: Plan, points: Points) -> Bool {
  overview = picture_of(plan, points).overview
  line = corners(overview.all("polyline", track_color)[0])
  rings = overview.all("circle", mistake_color) + overview.all("circle", correction_color)
  rings.all(ring => is_on(line, center(ring)))
}

// Whether the line passes within a pixel of the place.
fn is_on(line: [Place], place: Place) -> Bool {
  for index, from in line {
    to = line.get(index + 1) else from
    heading = from.bearing(to)
    ahead = from.distance(place) * (from.bearing(place) - heading).cos()
    nearest = from.moved(heading, ahead.clamp(0.0, from.distance(to)))
    if nearest.distance(place) < 1.0 { return true }
  }

  false
}

test "the track goes on to a mistake that's made after crossing the line on a later lap" {
  lap = [mark(:round, 0, 1000, :port), mark(:round, 0, -200, :port)]
  second_beat: Points = finish + [(-300, 600), (-300, 1200), (300, 1200)]
  expect are_rings_on_track(plan_with(lap.repeat(2)), start + top_to_port + bottom + second_beat)
}

type Cell = Int where -4 <= it <= 4

test "every ring is on the track, wherever a boat sails" (
  before: List<(Cell, Cell)>,
  rounds_top: Bool,
  after: List<(Cell, Cell)>,
) {
  raced = start + if rounds_top { top_to_port } else { [] }
  [early, late] = [before, after].map(cells => cells.map(((x, y)) => (50 * x, 300 * y + 70)))
    else panic("there are two")
  expect are_rings_on_track(two_laps(), early + raced + late)
}

type Sense = counterclockwise | clockwise

// A green arrow. `middle` is the bearing of its middle from the buoy that it goes around.
data Arrow { sense: Sense, middle: F64 }

// Returns the arrow at this mark, or none if its buoy is out of sight. All of its shaft and its
// head have to go the same way, close around the buoy.
fn Panel.arrow(self, index: Int) -> Arrow? {
  (_, buoy) = try @buoys().first_where(((each, _)) => each == @plan.marks[index].buoy)
  shafts =
    @all("polyline", course_color).filter(line => attribute(line, "stroke-dasharray") == "none")
  heads = @all("polygon", course_color)
  expect shafts.size == @plan.marks.size and heads.size == shafts.size

  (shaft, (tip, heading)) = (corners(shafts[index]), arrowhead(heads[index]))
  expect shaft.all(place => 10.0 < buoy.distance(place) < 25.0)
  expect shaft[shaft.size - 1].distance(tip) < 10.0

  way = shaft + [tip, tip.moved(heading, 1.0)]
  swings = List.filled_by(way.size - 1, i => swing(buoy.bearing(way[i]), buoy.bearing(way[i + 1])))
  expect swings.all(angle => angle > 0.0) or swings.all(angle => angle < 0.0)
  expect swings.sum().abs() > pi / 2.0
  Arrow {
    sense: if swings[0] > 0.0 { :counterclockwise } else { :clockwise },
    middle: buoy.bearing(shaft[shaft.size / 2]),
  }
}

fn club_triangle() -> Plan { course_file.parse(club_course(triangle_marks, gun: "")).plan }

const leeward_and_home: Points = [(-20, -200), (0, -220), (20, -200), (20, -20), (20, 20)]

const around_wing: Points = [
  (-570, 420),
  (-570, 380),
  (-530, 380),
  (-530, 420),
  (-570, 420),
  (-570, 380),
]

const wigeon: Points =
  [(0, -5), (0, 25), (20, 900), (0, 920), (-20, 900)] + around_wing + leeward_and_home

test "Wigeon: the arrows at three port marks all go counterclockwise" {
  picture = picture_of(club_triangle(), wigeon)
  expect picture.overview.arrow(each(0..3))?.sense == :counterclockwise
  expect picture.close_up?.arrow(1)?.sense == :counterclockwise
}

test "a starboard mark's arrow goes clockwise" {
  plan = plan_with([mark(:pass, 50, 500, :starboard), mark(:round, 0, 1000, :starboard)])
  expect picture_of(plan, start).overview.arrow(each(0..2))?.sense == :clockwise
}

type Marks = List<(Manner, Cell, Cell, Side)> where 1 <= it.size <= 4

fn plan_on_grid(drawn: Marks) -> Plan {
  plan_with(drawn.map(((manner, x, y, side)) => mark(manner, 200 * x + 7, 200 * y + 90, side)))
}

test "each arrow shows the way that a boat has to steer around its mark" (drawn: Marks) {
  plan = plan_on_grid(drawn)
  picture = picture_of(plan, start) catch _ { return }
  for index, each in plan.marks {
    from = corners_of(plan.marks[..index]).reversed()[1]
    to = corners_of(plan.marks[index + 1..])[1]
    (astern, angle) = match each.manner {
      :round => (place_of(each.buoy.point).bearing(place_of(from)), sweep(from, each, to))
      :pass => (place_of(to).bearing(place_of(from)), pi)
    }

    halfway = astern + if each.side == :port { angle / 2.0 } else { -angle / 2.0 }
    expect picture.overview.arrow(index) is not none
    for arrow in picture.panels().filter_map(panel => panel.arrow(index)) {
      expect arrow.sense == if each.side == :port { :counterclockwise } else { :clockwise }
      expect swing(halfway, arrow.middle).abs() < pi / 6.0
    }
  }
}

// Returns the buoy that the headline names, or both ends of the line.
fn blamed_buoys(plan: Plan, headline: Str) -> List<Buoy> {
  if headline.contains("finish line") { return [plan.finish.ends.0, plan.finish.ends.1] }
  if headline.starts_with("did not start") { return [plan.start.ends.0, plan.start.ends.1] }
  [plan.buoys.first_where(buoy => headline.words().has(buoy.name)) else panic("none is named")]
}

// No two points in a row may be the same. Returns the headline.
fn check_close_up(plan: Plan, points: Points) -> Text {
  Picture { findings, close_up: drawn, .. } = picture_of(plan, points)
  expect (drawn is none) == (findings.headline == "sailed the course")
  close_up = drawn else return findings.headline

  // The ring is at the place that's printed, which is rounded down to meters.
  spot = findings.focus?.spot else panic("no place is printed")
  printed = track_through(points).fix_at(spot).point
  [ring] = close_up.all("circle", mistake_color).map(each => center(each)) else panic("one ring")
  (buoy, dot) = close_up.buoys().first() else panic("there's no buoy in sight")
  ringed = place_of(buoy.point).moved(dot.bearing(ring), dot.distance(ring) / close_up.scale())
  expect ringed.distance(place_of(printed)) < 1.5 + 3.0 / close_up.scale()

  // It and the blamed buoys are well in view, and the view isn't much wider than they need.
  var subjects: List<Place> = [ring]
  for blamed in blamed_buoys(plan, findings.headline) {
    subjects += close_up.buoys().filter(((each, _)) => each == blamed).map(((_, place)) => place)
    expect close_up.buoys().any(((each, _)) => each == blamed)
  }

  expect subjects.all(place => inset(place) > 50.0)
  is_wide_apart = subjects.any(a => subjects.any(b => a.distance(b) > F64(panel_size) / 4.0))
  expect is_wide_apart or F64(panel_size) / close_up.scale() < 150.0

  // Her track goes through the ring, from edge to edge unless it ends, and has no other lap.
  line = corners(close_up.all("polyline", mistake_color)[0])
  expect is_on(line, ring)
  expect line.size < 3 or line[1..line.size - 1].all(place => inset(place) > -0.1)
  expect any first in max(spot.index - line.size + 1, 0)..=min(
    spot.index,
    points.size - line.size,
  ) {
    (every i, place in line {
      close_up.is_at(place, place_of(at(points[first + i].0, points[first + i].1)))
    })
      and (first == 0 or inset(line[0]) < 0.1)
      and (first + line.size == points.size or inset(line[line.size - 1]) < 0.1)
  }

  findings.headline
}

const pintail: Points = [(0, -5), (0, 25), (20, 860), (-20, 860), (-570, 400)] + leeward_and_home

test "Pintail: the close-up has her track as it turns short of Windward" {
  expect check_close_up(club_triangle(), pintail) == "wrong course: missed Windward (mark 1)"
}

test "Wigeon: the close-up has her whole circle around Wing, and no other buoy" {
  expect check_close_up(club_triangle(), wigeon)
    == "wrong course: an extra circle around Wing (mark 2)"
  close_up = picture_of(club_triangle(), wigeon).close_up else panic("she went wrong")
  expect close_up.buoys().map(((buoy, _)) => buoy.name) == ["Wing"]
  line = corners(close_up.all("polyline", mistake_color)[0])
  expect line.count(place => inset(place) > 0.0) == around_wing.size
}

test "every kind of mistake has its close-up" {
  lapped = start + top_to_port + lap_mark + top_to_port
  passing = plan_with([mark(:pass, 50, 500, :starboard), mark(:round, 0, 1000, :port)])
  (plan, points, words) = each(
    (triangle(), [(300, -30), (300, 30)] + top_to_port, "missed the start line"),
    (Plan { ..triangle(), gun: 40 }, start + top_to_port, "before the gun"),
    (triangle(), start + top_to_port + bottom + finish, "missed -600,400"),
    (triangle(), start + top_to_starboard + bottom, "wrong side of 0,1000"),
    (triangle(), start + top_to_port + below_top + top_to_port + wing, "circle around 0,1000"),
    (triangle(), start + top_to_port + [(-600, 400)] + bottom, "through -600,400"),
    (passing, start + [(80, 500)] + top_to_port + home, "wrong side of 50,500"),
    (passing, start + [(0, 800)] + home, "undid that"),
    (two_laps(), lapped + [(-200, 100), (-200, -300)], "missed the finish line"),
    (two_laps(), lapped + [(-200, -30)] + start, "finish line the wrong way"),
  )
  expect check_close_up(plan, points).contains(words)
}

// What a boat does next: she goes around one of the marks, or else to a cell.
type Move = around(index: u8, Side) | to(Cell, Cell)

fn sail(plan: Plan, moves: [Move]) -> Points {
  var points = moves.flat_map(move => match move {
    :to(x, y) => [(50 * x, 300 * y + 70)]
    :around(index, side) => {
      Point { x, y } = plan.marks[Int(index) % plan.marks.size].buoy.point
      out = if side == :port { 20 } else { -20 }
      [(x + out, y - 20), (x + out, y + 20), (x - out, y + 20), (x - out, y - 20)]
    }
  })

  points.dedup()
  points
}

test "the close-up shows the blamed buoy and her way through the ring, wherever she sails" (
  drawn: Marks,
  starts: Bool,
  moves: List<Move>,
) {
  plan = plan_on_grid(drawn)
  _ = Course(plan) catch _ { return }
  opening: Points = if starts { start } else { [(300, -30)] }
  _ = check_close_up(plan, opening + sail(plan, moves))
}

// Whether the line goes through just these points, in order.
fn Panel.joins(self, polyline: Str, points: [Point]) -> Bool {
  line = corners(polyline)
  line.size == points.size and every i, place in line { @is_at(place, place_of(points[i])) }
}

test "the overview has the buoys, the lines and the legs where the course puts them" (
  drawn: Marks,
) {
  plan = plan_on_grid(drawn)
  overview = (picture_of(plan, start) catch _ { return }).overview
  expect overview.buoys().map(((buoy, _)) => buoy) == plan.buoys
  expect overview.buoys().all(((buoy, dot)) => overview.is_at(dot, place_of(buoy.point)))

  legs = overview.all("polyline", course_color)[0]
  expect overview.joins(legs, corners_of(plan.marks))
  expect overview
    .all("polyline", ink)[..2]
    .all(line => overview.joins(line, [at(-100, 0), at(100, 0)]))
}

// Whether the arrowhead is on one of the line's steps, and points the way that it goes.
fn points_along(line: [Place], polygon: Str) -> Bool {
  (tip, heading) = arrowhead(polygon)
  any i in 1..line.size {
    is_on(line[i - 1..=i], tip) and swing(line[i - 1].bearing(line[i]), heading).abs() < 0.2
  }
}

test "the arrows on her track point the way that she sailed" {
  points = each(pintail, wigeon)
  picture = picture_of(club_triangle(), points)

  // The overview has her track from the start line to the finish line.
  race = [(0, 0)] + points[1..points.size - 1] + [(20, 0)]
  expect picture.overview.joins(
    picture.overview.all("polyline", track_color)[0],
    race.map(((x, y)) => at(x, y)),
  )

  for index, color in [track_color, mistake_color] {
    panel = picture.panels()[index]
    heads = panel.all("polygon", color)
    expect heads.size >= 5
    expect heads.all(head => points_along(corners(panel.all("polyline", color)[0]), head))
  }
}

// Returns the ring around a close call's place, and not the margin.
fn Panel.close_rings(self) -> List<Place> {
  @all("circle", close_call_color)
    .filter(each => not each.contains("dasharray"))
    .map(each => center(each))
}

fn Panel.title(self) -> Text { "{@all("text", close_call_color)[0].cut('>').1 else ""}" }

// Her track has to go through the ring, from edge to edge unless it ends.
fn Panel.ring_on_track(self) -> Place {
  [ring] = @close_rings() else panic("one ring")
  line = corners(@all("polyline", close_call_color).reversed()[0])
  expect is_on(line, ring) and inset(ring) > 100.0
  expect inset(line[0]) < 0.1 or inset(line[line.size - 1]) < 0.1
  ring
}

// She cuts inside Windward and Leeward, and goes outside the line at each end of her race.
fn cutting(at_wing: Points) -> Points {
  [(-83, -30), (-83, 30), (20, 896), (-20, 896)]
    + at_wing
    + [(-20, -198), (20, -198), (84, -30), (84, 30)]
}

test "each close call has a ring, and a titled close-up with its buoy and the margin to scale" {
  margin = each(4, 10, 30)
  picture = picture_of(Plan { ..club_triangle(), margin }, cutting([(-590, 450), (-590, 350)]))
  calls = [("Pin", -83, 0), ("Windward", 0, 896), ("Leeward", 0, -198), ("Committee", 84, 0)]
  expect picture.close_ups.map(panel => panel.title()) == picture.findings.close_calls
  expect not picture.svg.contains(mistake_color) and picture.svg.contains("Purple: close call")

  rings = picture.overview.close_rings()
  expect rings.size == calls.size and picture.close_ups.size == calls.size
  for index, (name, x, y) in calls {
    expect picture.overview.is_at(rings[index], place_of(at(x, y)))
    expect is_on(corners(picture.overview.all("polyline", track_color)[0]), rings[index])

    panel = picture.close_ups[index]
    expect panel.is_at(panel.ring_on_track(), place_of(at(x, y)))
    [(buoy, dot)] = panel.buoys() else panic("one buoy")
    range = panel.all("circle", close_call_color)[0]
    radius = number(attribute(range, "r"))
    expect buoy.name == name and center(range) == dot and radius < inset(dot)
    expect (radius / panel.scale() / F64(margin) - 1.0).abs() < 0.02
  }
}

test "a start at the gun has the line, with the margin on each side of it" {
  plan = Plan { ..club_triangle(), gun: 33, margin: 10 }
  picture = picture_of(plan, [(0, -30), (0, 30)] + wigeon[2..7] + leeward_and_home)
  [panel] = picture.close_ups else panic("one close call")
  expect panel.title() == "the start line at 00:00:33, 3 m off"

  ring = panel.ring_on_track()
  expect is_on(corners(panel.all("polyline", ink)[0]), ring.moved(-pi / 2.0, 3.0 * panel.scale()))
  edge = corners(panel.all("polyline", close_call_color)[0])
  for (east, north) in [(0.0, 7.0), (0.0, -13.0), (-20.0, 7.0), (20.0, -13.0)] {
    expect is_on(edge, Place {
      x: ring.x + east * panel.scale(),
      y: ring.y + north * panel.scale(),
    })
  }
}

test "a wrong boat's close calls are beside her mistake, and those after it aren't shown" {
  picture = picture_of(Plan { ..club_triangle(), margin: 10 }, cutting([(-500, 400)]))
  [mistake, first, second] = picture.close_ups else panic("three close-ups")
  expect mistake.all("circle", mistake_color).size == 1 and mistake.close_rings().is_empty()
  expect first.title().starts_with("the start line") and second.title().starts_with("Windward")
  expect picture.overview.close_rings().size == 2
  expect picture.overview.all("circle", mistake_color).size == 1
}

test "the panels are all on the page, and none covers another" {
  svg = picture_of(Plan { ..club_triangle(), margin: 10 }, cutting([(-546, 420), (-546, 380)])).svg
  tags = svg.split_text("<svg").list()[1..]
  (width, height) = (number(attribute(tags[0], "width")), number(attribute(tags[0], "height")))
  places = tags[1..].map(tag => (number(attribute(tag, "x")), number(attribute(tag, "y"))))
  size = F64(panel_size)
  expect places.size == 6
  for index, (x, y) in places {
    expect x > 0.0 and x + size < width and y > 60.0 and y + size < height - 30.0
    expect places[..index].all(other => (other.0 - x).abs() > size or (other.1 - y).abs() > size)
  }
}

// Returns where each line of her track ends.
fn Panel.track_ends(self, color: Str) -> List<Place> {
  @all("polyline", color).map(line => corners(line).reversed()[0])
}

test "a wrong boat's track ends at the limit in every panel, and the rest doesn't widen the view" {
  // At the limit she has cut inside Windward, and is a quarter of the way to her next point.
  plan = Plan { ..club_triangle(), margin: 10, limit: 135 }
  raced: Points = [(0, -5), (0, 25), (2, 896), (-12, 890)]
  picture = picture_of(plan, raced + [(-5000, 7000)] + wigeon)
  expect picture.svg == picture_of(plan, raced).svg

  [mistake, call] = picture.close_ups else panic("two close-ups")
  panels = [(picture.overview, track_color), (mistake, mistake_color), (call, close_call_color)]
  for (panel, color) in panels {
    [end] = panel.track_ends(color) else panic("one line")
    expect panel.is_at(end, Place { x: -1.5, y: 894.5 })
  }
}

test "a track that begins after the limit shows only its first point" {
  laid = Course(Plan { ..club_triangle(), limit: 59 })
  fixes = track_through(wigeon).fixes
  expect svg_of(laid, Track { fixes: copy fixes[1..] })
    == svg_of(laid, Track { fixes: copy fixes[1..2] })
}

test "a boat that goes through a buoy after the limit is still shown doing so" {
  plan = Plan { ..triangle(), limit: 90 }
  points = start + top_to_port + [(-600, 400)] + bottom
  expect check_close_up(plan, points).contains("through -600,400")
  expect are_rings_on_track(plan, points)
}
