// Turns a course, as the club describes it, into the gates that a boat has to cross in order.
//
// A gate's number in that order is its *position*. The start line is at 0, the marks are from 1 on,
// as a report numbers them, and the finish line is last.
import ./gate { Gate, Shape, Side }
import ./geometry { Point, Vector, dot, midpoint }
import ./track { Spot, Time, Track }

pub data Buoy { name: Text, point: Point }
pub data Line { ends: (Buoy, Buoy) }

// A leg ends at a mark that's rounded, and goes on by one that's passed.
pub type Manner = round | pass

pub data Mark { buoy: Buoy, manner: Manner, side: Side }

// How many meters out a track may be.
pub type Margin = Int where 1 <= it <= 100

// `buoys` has all the buoys on the water, whether or not the course uses them.
pub data Plan {
  buoys: List<Buoy>,
  gun: Time?,
  start: Line,
  marks: List<Mark>,
  finish: Line,
  margin: Margin? = none,
  limit: Time? = none,  // When the race ends.
} where is_in_order(gun, limit)

pub fn is_in_order(gun: Time?, limit: Time?) -> Bool {
  if gun is some(first) and limit is some(last) { first < last } else { true }
}

// The gates are the start line, a ray from each mark, and the finish line. A gate never meets the
// next, or a boat could get past both at once, or cross them in the wrong order.
pub type Course { pub readonly plan: Plan, pub readonly gates: List<Gate> }
  claim @gates.size == @plan.marks.size + 2
  claim every i, drawn in @gates { @plan.calls_for(i, drawn) }
  claim every i in 1..@gates.size { @gates[i - 1].is_apart_from(@gates[i]) }
  // No mark to pass makes a boat go back behind the start line, or on beyond the finish line.
  claim every i in 1..=@plan.marks.size {
    if every j in 0..i { @plan.marks[j].manner == :pass } { @gates[i].is_within_reach(@gates[0]) }
  }
  claim every i in 1..=@plan.marks.size {
    if every j in i - 1..@plan.marks.size { @plan.marks[j].manner == :pass } {
      @gates[i].is_within_reach(@gates[@gates.size - 1])
    }
  }

// The gate is the line, or a ray from the mark, that the club put at this position.
pub spec fn Plan.calls_for(self, position: Int, drawn: Gate) -> Bool {
  if 1 <= position <= @marks.size {
    mark = @marks[position - 1]
    return drawn.shape == :ray and drawn.buoy == mark.buoy.point and drawn.side == mark.side
  }

  (a, b) = if position == 0 { @start.ends } else { @finish.ends }
  drawn.shape == (if position == 0 { Shape.start_line } else { Shape.finish_line })
    and drawn.buoy == a.point
    and drawn.direction == a.point.to(b.point)
}

pub table Flaw  | message: Str {
  no_line       | "the ends of the line are in the same place"
  no_leg        | "a leg from this mark has no length"
  no_direction  | "the leg runs along this line, so there's no telling which way to cross it"
  not_on_leg    | "a mark to pass has to be further along its leg than the one before, and short of the leg's end"
  marks_meet    | "the rays from this mark and the one before it meet; write `pass` for marks that the course doesn't turn around"
  out_of_turn   | "a boat would cross the rays from this mark and the one before it in the wrong order; write `round` for a mark that she has to go out of her way for"
  line_meets    | "this is too near the line or mark before it to tell which one a boat reached first"
  behind_start  | "this mark is behind the start line; write `round` for a mark that a boat has to go out of her way for"
  beyond_finish | "this mark is beyond the finish line; write `round` for a mark that a boat has to go out of her way for"
}

// The gate at this position can't be drawn.
pub data BadCourse { position: Size, flaw: Flaw }

pub fn Course.new(take plan: Plan) -> Course {
  var gates = List<Gate>()
  for position in 0..=plan.finish_position() {
    drawn = plan.gate(position) catch flaw { fail BadCourse { position, flaw } }
    if gates.last() is some(previous) and previous.meets(drawn) {
      are_rays = previous.shape == :ray and drawn.shape == :ray
      fail BadCourse { position, flaw: if are_rays { :marks_meet } else { :line_meets } }
    }

    if gates.last() is some(previous) and plan.is_out_of_turn(position, previous, drawn) {
      fail BadCourse { position, flaw: :out_of_turn }
    }

    gates.push(drawn)
  }

  // Any other flaw is reported first, even if it's further along the course.
  (start, finish) = (gates[0], gates[plan.finish_position()])
  (first_corner, last_corner) = (plan.corner_after(0), plan.corner_before(plan.finish_position()))
  for position in 1..plan.finish_position() {
    if plan.is_on_first_leg(position) and gates[position].leads_over(start, first_corner) {
      fail BadCourse { position, flaw: :behind_start }
    }

    if plan.is_on_last_leg(position) and gates[position].leads_over(finish, last_corner) {
      fail BadCourse { position, flaw: :beyond_finish }
    }
  }

  Course { plan, gates }
}

// Where the course bends away from a mark, its ray slants over both legs. A boat that goes outside
// a `pass` mark on the far side of that ray would take the two in the wrong order.
fn Plan.is_out_of_turn(self, position: Int, previous: Gate, drawn: Gate) -> Bool {
  if previous.shape != :ray or drawn.shape != :ray { return false }
  (@mark(position)?.manner == :pass
      and previous.lead(drawn.buoy) < 0
      and previous.meets(opposite(drawn)))
    or (@mark(position - 1)?.manner == :pass
      and drawn.lead(previous.buoy) > 0
      and drawn.meets(opposite(previous)))
}

fn opposite(ray: Gate) -> Gate {
  Gate { ..ray, direction: Vector { x: -ray.direction.x, y: -ray.direction.y } }
}

pub fn Plan.finish_position(self) -> Size { @marks.size + 1 }

// Returns the mark of the gate at this position, or none for the start and the finish.
pub fn Plan.mark(self, position: Int) -> read Mark? { @marks.get(position - 1) }

// Returns the position at which the course next comes back to this mark's buoy.
pub fn Plan.comeback(self, position: Int) -> Int? {
  claim if result is some(later) {
    1 <= position < later <= @marks.size
      and @marks[later - 1].buoy == @marks[position - 1].buoy
      and every between in position..later - 1 { @marks[between].buoy != @marks[position - 1].buoy }
  }

  buoy = (try @mark(position)).buoy
  position + 1 + (try @marks[position..].find_where(later => later.buoy == buoy))
}

// Returns a gate's mark, or the middle of its line.
pub fn Plan.point(self, position: Int) -> Point {
  if @mark(position) is some(mark) { return mark.buoy.point }
  (a, b) = if position == 0 { @start.ends } else { @finish.ends }
  midpoint(a.point, b.point)
}

// Whether the course turns by a right angle or more at this position.
pub fn Plan.is_sharp_turn(self, position: Int) -> Bool {
  here = @point(position)
  @mark(position)?.manner == :round
    and dot(@corner_before(position).to(here), here.to(@corner_after(position))) <= 0
}

// Whether the mark is passed, and so is each one between it and the start.
fn Plan.is_on_first_leg(self, position: Int) -> Bool {
  @marks[..position].all(mark => mark.manner == :pass)
}

fn Plan.is_on_last_leg(self, position: Int) -> Bool {
  @marks[position - 1..].all(mark => mark.manner == :pass)
}

// A corner is where a leg begins or ends.
fn Plan.corner_before(self, position: Int) -> Point {
  var corner = position - 1
  while @mark(corner)?.manner == :pass { corner -= 1 }
  @point(corner)
}

fn Plan.corner_after(self, position: Int) -> Point {
  var corner = position + 1
  while @mark(corner)?.manner == :pass { corner += 1 }
  @point(corner)
}

fn Plan.gate(self, position: Int) -> Gate {
  if position == 0 { return @start.gate(:start_line, @corner_after(position)) }
  mark = @mark(position) else return @finish.gate(:finish_line, @corner_before(position))

  here = mark.buoy.point
  from = @corner_before(position)
  to = @corner_after(position)
  direction = match mark.manner {
    :pass => {
      leg = from.to(to)
      if dot(leg, @point(position - 1).to(here)) <= 0 or dot(leg, here.to(to)) <= 0 {
        fail Flaw.not_on_leg
      }

      abeam(leg, mark.side)
    }
    :round => {
      if here == from or here == to { fail Flaw.no_leg }

      // A sharp turn's ray points away from both legs, so a boat has to go around to cross it.
      if @is_sharp_turn(position) {
        between(from.to(here), to.to(here))
      } else {
        abeam(between(from.to(here), here.to(to)), mark.side)
      }
    }
  }

  Gate { shape: :ray, buoy: here, direction, side: mark.side }
}

// Returns a direction that is roughly midway between two others, however their lengths differ.
fn between(a: Vector, b: Vector) -> Vector {
  a_size = max(a.x.abs(), a.y.abs())
  b_size = max(b.x.abs(), b.y.abs())
  a_weight = max(b_size / a_size, 1)
  b_weight = max(a_size / b_size, 1)
  Vector { x: a.x * a_weight + b.x * b_weight, y: a.y * a_weight + b.y * b_weight }
}

// Points from a mark toward a boat on this heading that has the mark on this side.
fn abeam(heading: Vector, side: Side) -> Vector {
  match side {
    :port => Vector { x: heading.y, y: -heading.x }
    :starboard => Vector { x: -heading.y, y: heading.x }
  }
}

// A start line is crossed toward the other end of its leg, and a finish line away from it.
fn Line.gate(self, shape: Shape, leg_end: Point) -> Gate {
  (a, b) = @ends
  if a.point == b.point { fail Flaw.no_line }

  drawn = Gate { shape, buoy: a.point, direction: a.point.to(b.point), side: :port }
  if drawn.lead(leg_end) == 0 { fail Flaw.no_direction }
  is_ahead = drawn.lead(leg_end) > 0
  if is_ahead == (shape == :start_line) { drawn } else { Gate { ..drawn, side: :starboard } }
}

// Crossings before the gun don't count.
pub fn Course.is_racing(self, time: Time) -> Bool { time >= (@plan.gun else 0) }

// She gets to the spot no later than any limit, by any fraction of a second.
pub spec fn Course.is_in_time(self, sailed: Track, spot: Spot) -> Bool {
  if @plan.limit is some(limit) { sailed.is_by(limit, spot) } else { true }
}

// Returns the first spot that she's judged on: where she is at the gun, or else her first fix.
pub fn Course.race_beginning(self, sailed: Track) -> Spot { sailed.spot_at(@plan.gun else 0) }

// Returns the last spot that she's judged on. Nothing may depend on her track beyond it, other than
// her going through a buoy.
pub fn Course.race_end(self, sailed: Track) -> Spot {
  if @plan.limit is some(limit) { sailed.last_spot_at(limit) } else { sailed.last_spot() }
}
