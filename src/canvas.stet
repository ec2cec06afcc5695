// Draws shapes, which are placed in meters, on a square SVG panel with north at the top.
import markup
import math { pi }
import ./geometry { Point }

pub const panel_size = 520

const half = 260.0
const arrow_spacing = 70.0
const max_arrows = 40

pub data Place { x: F64, y: F64 }

pub fn place_of(point: Point) -> Place { Place { x: F64(point.x), y: F64(point.y) } }

pub fn Place.distance(self, other: Place) -> F64 { (other.x - @x).hypot(other.y - @y) }

// In radians, counterclockwise from the east.
pub fn Place.bearing(self, other: Place) -> F64 { (other.y - @y).atan2(other.x - @x) }

pub fn Place.moved(self, bearing: F64, meters: F64) -> Place {
  Place { x: @x + meters * bearing.cos(), y: @y + meters * bearing.sin() }
}

// `reach` is the distance from the center to each edge of the panel.
pub data View { center: Place, reach: F64 }

// Returns a view that has all the places in it, with `margin` times the room that they need.
pub fn View.around(places: [Place], margin: F64) -> View {
  require places.size > 0

  var low = places[0], high = places[0]
  for place in places {
    low = Place { x: min(low.x, place.x), y: min(low.y, place.y) }
    high = Place { x: max(high.x, place.x), y: max(high.y, place.y) }
  }

  View {
    center: Place { x: (low.x + high.x) / 2.0, y: (low.y + high.y) / 2.0 },
    reach: margin * max(max(high.x - low.x, high.y - low.y) / 2.0, 20.0),
  }
}

pub fn View.meters(self, pixels: F64) -> F64 { pixels * @reach / half }

pub fn View.shows(self, place: Place) -> Bool {
  (place.x - @center.x).abs() <= @reach and (place.y - @center.y).abs() <= @reach
}

fn View.x(self, place: Place) -> Text { (half + (place.x - @center.x) / @meters(1.0)).to_fixed(1) }

fn View.y(self, place: Place) -> Text { (half - (place.y - @center.y) / @meters(1.0)).to_fixed(1) }

// Leaves out places that are too close together to see, so a long track makes a small file.
fn View.points(self, places: [Place]) -> Text {
  var kept = List<Place>()
  for index, place in places {
    is_last = index == places.size - 1
    if kept.last() is some(last) and last.distance(place) < @meters(0.5) and not is_last {
      continue
    }

    kept.push(place)
  }

  kept.map(place => "{@x(place)},{@y(place)}").join(" ")
}

pub fn View.line(self, places: [Place], color: Str, width: Int, dashes: Str = "none") -> Html {
  """
    <polyline points="{@points(places)}" fill="none" stroke="{color}" stroke-width="{width}" stroke-dasharray="{dashes}" stroke-linejoin="round"/>
    """
}

pub fn View.circle(self, place: Place, radius: Int, fill: Str, stroke: Str) -> Html {
  """
    <circle cx="{@x(place)}" cy="{@y(place)}" r="{radius}" fill="{fill}" stroke="{stroke}" stroke-width="2"/>
    """
}

// Draws the edge of all that's within this many meters of the place.
pub fn View.range(self, place: Place, meters: F64, color: Str) -> Html {
  """
    <circle cx="{@x(place)}" cy="{@y(place)}" r="{(meters / @meters(1.0)).to_fixed(1)}" fill="none" stroke="{color}" stroke-dasharray="4 3"/>
    """
}

// Draws the same for the straight stretch between two places.
pub fn View.range_of_line(self, a: Place, b: Place, meters: F64, color: Str) -> Html {
  var edge = List<Place>()
  for (end, other) in [(a, b), (b, a)] {
    for i in 0..=24 {
      edge.push(end.moved(other.bearing(end) + pi * F64(i - 12) / 24.0, meters))
    }
  }

  @line(edge + [edge[0]], color, 1, "4 3")
}

// Writes centered on the place.
pub fn View.label(self, place: Place, text: Str, color: Str) -> Html {
  """
    <text x="{@x(place)}" y="{@y(place)}" dy="4" text-anchor="middle" font-size="12" fill="{color}">{text}</text>
    """
}

pub fn View.arrowhead(self, tip: Place, bearing: F64, color: Str) -> Html {
  corners = [tip.moved(bearing + 2.7, @meters(10.0)), tip, tip.moved(bearing - 2.7, @meters(10.0))]
  "<polygon points=\"{@points(corners)}\" fill=\"{color}\"/>"
}

// Draws a line with arrows that show which way it goes.
pub fn View.path(self, places: [Place], color: Str, width: Int) -> Html {
  spacing = @meters(arrow_spacing)
  var arrows = List<(Place, F64)>(), next = spacing / 2.0
  for index in 1..places.size {
    (from, to) = (places[index - 1], places[index])
    length = from.distance(to)

    // A part of the line can be far longer than the panel, so skip what's out of sight.
    to_center = from.distance(@center)
    next = max(next, to_center - 2.0 * @reach)
    while next < min(length, to_center + 2.0 * @reach) {
      tip = from.moved(from.bearing(to), next)
      if @shows(tip) { arrows.push((tip, from.bearing(to))) }
      next += spacing
    }

    next = max(next - length, 0.0)
  }

  var drawn = @line(places, color, width)
  for group in arrows.chunks(arrows.size / max_arrows + 1) {
    drawn.add(@arrowhead(group[0].0, group[0].1, color))
  }

  drawn
}

// Draws a bar of a round length, in the lower left corner.
pub fn View.scale_bar(self, color: Str) -> Html {
  var meters = 1
  while F64(meters * 10) <= @reach { meters *= 10 }
  inset = @reach - @meters(16.0)
  left = Place { x: @center.x - inset, y: @center.y - inset }
  caption = Place { x: left.x + @meters(20.0), y: left.y + @meters(12.0) }
  "{@line([left, left.moved(0.0, F64(meters))], color, 2)}{@label(caption, "{meters} m", color)}"
}
