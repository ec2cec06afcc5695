// Draws a boat's race: the whole course, and close-ups of the first place where she went wrong and
// of her close calls.
import markup
import ./canvas { Place, View, panel_size, place_of }
import ./close_call { CloseCall }
import ./course { Course }
import ./report { Report }
import ./track { Spot, Track }
import ./verdict { Judgment }

const ink = "#1d2b36"
const track_color = "#6f93b3"
const course_color = "#1b8a4b"
const mistake_color = "#d6281e"
const correction_color = "#e08a00"
const close_call_color = "#8e3fc4"

const gap = 20
const heading_height = 76
const panels_per_row = 3

pub fn draw(
  boat: Str,
  course: Course,
  sailed: Track,
  judgment: Judgment,
  findings: Report,
) -> Text {
  // Nothing that a wrong boat sails after the limit is shown.
  end = if judgment.verdict is :wrong(_) { course.race_end(sailed) } else { sailed.last_spot() }
  race = race_to_show(sailed, end, judgment, findings)
  whole = View.around(course.plan.buoys.map(buoy => place_of(buoy.point)) + race, 1.2)

  var overview: Html = "{string(whole, course)}{whole.path(race, track_color, 2)}"
  for correction in judgment.string.corrections {
    overview.add(whole.circle(place_at(sailed, correction.made.spot), 9, "none", correction_color))
  }

  // If she's too close to call, the place that's pointed out is her first close call.
  var close_ups = List<Html>()
  if findings.focus is some(focus) and judgment.verdict is not :too_close {
    near = View.around(focus.buoys.map(place_of) + [place_at(sailed, focus.spot)], 3.0)
    overview.add(whole.circle(place_at(sailed, focus.spot), 9, "none", mistake_color))
    caption = report.time_and_place(sailed, focus.spot)
    close_ups.push(
      panel(1, near, course, detail(near, course, sailed, end, focus.spot, caption, mistake_color))
    )
  }

  for index, call in judgment.close_calls {
    overview.add(whole.circle(place_at(sailed, call.crossing.spot), 9, "none", close_call_color))
    close_ups.push(
      close_call_panel(close_ups.size + 1, course, sailed, end, call, findings.close_calls[index])
    )
  }

  panels = close_ups.size + 1
  width = min(panels, panels_per_row) * (panel_size + gap) + gap
  height = heading_height + panels.ceil_div(panels_per_row) * (panel_size + gap) + gap
  more_key = if judgment.close_calls.is_empty() {
    ""
  } else {
    " Purple: close call, with the margin dashed."
  }

  page: Html = """
    <svg xmlns="http://www.w3.org/2000/svg" width="{width}" height="{height}" font-family="sans-serif">
    <rect width="100%" height="100%" fill="white"/>
    <text x="{gap}" y="34" font-size="17" font-weight="bold" fill="{ink}">{boat}: {findings.headline}</text>
    <text x="{gap}" y="58" font-size="14" fill="{ink}">Start {findings.start}, finish {findings.finish}</text>
    {panel(0, whole, course, overview)}
    {Html.join(close_ups)}
    <text x="{gap}" y="{height - 16}" font-size="12" fill="{ink}">Green: course. Blue: track. Red: look here. Orange: corrected mistake.{more_key}</text>
    </svg>

    """
  page.xml()
}

// Draws the contents on water, with the buoys on top. Panels are numbered along each row.
fn panel(number: Int, view: View, course: Course, contents: Html) -> Html {
  var buoys: Html = ""
  for buoy in course.plan.buoys {
    place = place_of(buoy.point)
    if not view.shows(place) { continue }
    buoys.add(view.circle(place, 4, "#ffd43b", ink))
    buoys.add(view.label(Place { ..place, y: place.y - view.meters(26.0) }, buoy.name, ink))
  }

  left = gap + number % panels_per_row * (panel_size + gap)
  top = heading_height + number / panels_per_row * (panel_size + gap)
  """
    <svg x="{left}" y="{top}" width="{panel_size}" height="{panel_size}">
    <rect width="100%" height="100%" fill="#edf5fb"/>
    {contents}{buoys}{view.scale_bar(ink)}
    </svg>
    """
}

// Draws the course pulled tight, with an arrow around each mark on the side that the boat takes.
fn string(view: View, course: Course) -> Html {
  var corners = List<Place>(), drawn: Html = ""
  for position, gate in course.gates {
    buoy = place_of(gate.buoy)
    if course.plan.mark(position)?.manner != :pass {
      corners.push(place_of(course.plan.point(position)))
    }

    if gate.far_end() is some(far_end) {
      drawn.add(view.line([buoy, place_of(far_end)], ink, 1))
      continue
    }

    turn = if gate.side == :port { 1.0 } else { -1.0 }
    outward = F64(gate.direction.y).atan2(F64(gate.direction.x))
    arc = List.filled_by(9, i => buoy.moved(outward + turn * 0.3 * F64(i - 4), view.meters(16.0)))
    heading = arc[7].bearing(arc[8]) + turn * 0.3
    drawn.add(view.line(arc, course_color, 2))
    drawn.add(view.arrowhead(arc[8].moved(heading, view.meters(8.0)), heading, course_color))
  }

  "{view.line(corners, course_color, 1, "6 4")}{drawn}"
}

fn close_call_panel(
  number: Int,
  course: Course,
  sailed: Track,
  end: Spot,
  call: CloseCall,
  title: Str,
) -> Html {
  margin = F64(course.plan.margin else panic("a close call needs a margin"))
  spot = call.crossing.spot
  view = View {
    center: call.buoy.map(place_of) else place_at(sailed, spot),
    reach: 2.5 * margin + 5.0,
  }

  (a, b) = course.plan.start.ends
  range = match call.buoy {
    some(buoy) => view.range(place_of(buoy), margin, close_call_color)
    none => view.range_of_line(place_of(a.point), place_of(b.point), margin, close_call_color)
  }

  panel(
    number,
    view,
    course,
    "{range}{detail(view, course, sailed, end, spot, title, close_call_color)}",
  )
}

fn detail(
  view: View,
  course: Course,
  sailed: Track,
  end: Spot,
  spot: Spot,
  caption: Str,
  color: Str,
) -> Html {
  top = Place { ..view.center, y: view.center.y + view.meters(242.0) }
  Html.join([
    string(view, course),
    view.path(visible_part(view, sailed, end, spot), color, 2),
    view.circle(place_at(sailed, spot), 9, "none", color),
    view.label(top, caption, color),
  ])
}

// Returns the track from where it last came into the view before the spot, to where it next leaves.
// Other laps would only clutter the close-up. It goes no further than `end`.
fn visible_part(view: View, sailed: Track, end: Spot, spot: Spot) -> List<Place> {
  fixes = sailed.fixes
  var first = spot.index, last = min(spot.index + 1, fixes.size - 1)
  while first > 0 and view.shows(place_of(fixes[first].point)) { first -= 1 }
  while last < fixes.size - 1 and view.shows(place_of(fixes[last].point)) { last += 1 }

  var places = fixes[first..=min(last, end.index)].map(fix => place_of(fix.point))
  if last > end.index and end.along.part > 0 { places.push(place_at(sailed, end)) }
  places
}

// Returns the track from her start to her finish or else `end`, and on to anything that's pointed
// out.
fn race_to_show(sailed: Track, end: Spot, judgment: Judgment, findings: Report) -> List<Place> {
  var shown = judgment.string.corrections.flat_map(each => [each.made.spot, each.undone.spot])
  shown += judgment.close_calls.map(call => call.crossing.spot)
  if findings.focus is some(focus) { shown.push(focus.spot) }

  var first = judgment.start else track.first_spot, last = judgment.finish else end
  for spot in shown {
    if spot.is_before(first) { first = spot }
    if last.is_before(spot) { last = spot }
  }

  between = sailed.fixes[first.index + 1..last.index + 1].map(fix => place_of(fix.point))
  [place_at(sailed, first)] + between + [place_at(sailed, last)]
}

// This doesn't round to meters, which could move the track to the other side of a buoy.
fn place_at(sailed: Track, spot: Spot) -> Place {
  (from_fix, to_fix) = sailed.step(spot.index)
  (from, to) = (place_of(from_fix.point), place_of(to_fix.point))
  along = F64(spot.along.part) / F64(spot.along.whole)
  Place { x: from.x + (to.x - from.x) * along, y: from.y + (to.y - from.y) * along }
}
