// Sails generated courses by a model that knows nothing about rays or canceling. The model boat
// heads straight for each mark, and steers around it by an angle that the course's turn gives.
import math { pi }
import ../course { Course, Mark, Plan }
import ../gate { Side }
import ../geometry { Point }
import ../helpers { Points, at, mark, plan_with, track_through }
import ../mistake
import ../track { Track }
import ../verdict { Verdict }
import ./steering { Cell, Slip, corners_of, passes_within, radius, sweep, way_around }

type Turns = List<Turn> where 1 <= it.size <= 8

// With only four buoys, courses often have laps. `wander` is how far the boat strays sideways on
// the way to the mark, which takes her past the other buoys on either side.
data Turn { buoy: BuoyNumber, side: Side, wander: Cell }
type BuoyNumber = Int where 0 <= it < 4

fn marks_of(cells: [(Cell, Cell); 4], turns: [Turn]) -> List<Mark> {
  // The odd meters keep buoys apart, and mostly off each other's legs.
  offsets = [(1, 53), (47, 59), (3, 101), (53, 107)]
  turns.map(turn => {
    ((x, y), (east, north)) = (cells[turn.buoy], offsets[turn.buoy])
    mark(:round, 200 * x + east, 200 * y + north, turn.side)
  })
}

// A mark to pass, one or two thirds of the way along a leg and to one side of it. The boat
// gives it a wide `berth` if she has room to wander.
data Pass { leg: u8, is_further: Bool, offset: Cell, side: Side, berth: Cell }

// How the boat takes a mark: she sails by `tack`, comes in from `from`, and steers `angle` around
// it. If `abeam` has any points, she can sail through those instead.
data Stop { mark: Mark, tack: Points, from: Point, angle: F64, abeam: Points = [] }

fn stops_of(rounded: [Mark], turns: [Turn], passes: [Pass]) -> List<Stop> {
  corners = corners_of(rounded)
  angles = List.filled_by(rounded.size, i => sweep(corners[i], rounded[i], corners[i + 2]))
  var stops = List<Stop>()
  for leg in 0..=rounded.size {
    (from, to) = (corners[leg], corners[leg + 1])

    // Where the course bends away from a mark, the string doesn't touch it. Wandering far from
    // there could take the boat back past the mark, and undo the leg before.
    has_room = 0 < leg < rounded.size and angles[leg - 1] >= pi and angles[leg] >= pi
    var last = from, may_tack = has_room
    for is_further in [false, true] {
      pass = passes.first_where(
        each => Int(each.leg) % (rounded.size + 1) == leg and each.is_further == is_further
      ) else continue
      stop = pass.stop(from, to, has_room) else continue
      last = stop.mark.buoy.point
      stops.push(stop)

      // From far off the leg, a tack could take her close by its mark, and that's turning short.
      may_tack = has_room and pass.offset.abs() <= 2
    }

    if leg == rounded.size { break }
    wander = turns[leg].wander
    tack: Points = [
      (
        (last.x + to.x) / 2 + wander * (to.y - from.y) / 3,
        (last.y + to.y) / 2 - wander * (to.x - from.x) / 3,
      ),
    ]

    stops.push(Stop {
      mark: rounded[leg],
      tack: if may_tack { tack } else { [] },
      from,
      angle: angles[leg],
    })
  }

  stops
}

// Returns none if there's no room to steer around the mark, or if it's behind the line.
fn Pass.stop(self, from: Point, to: Point, has_room: Bool) -> Stop? {
  (east, north) = (to.x - from.x, to.y - from.y)
  thirds = if @is_further { 2 } else { 1 }
  x = from.x + east * thirds / 3 + north * @offset / 12
  y = from.y + north * thirds / 3 - east * @offset / 12
  is_by_line = from == at(0, 0) or to == at(0, 0)
  if east.abs() + north.abs() < 200 or (is_by_line and y * (from.y + to.y).sign() < 20) {
    return none
  }

  out = if @side == :port { @berth.abs() } else { -@berth.abs() }
  abeam = [-1, 1].map(ahead => {
    (x + ahead * east / 20 + out * north / 3, y + ahead * north / 20 - out * east / 3)
  })

  Stop {
    mark: mark(:pass, x, y, @side),
    tack: [],
    from: at(x - east, y - north),
    angle: pi,
    abeam: if has_room and out != 0 { abeam } else { [] },
  }
}

// These can be made at any mark, whether it's to round or to pass.
type SteeringSlip = Slip where it is :cuts_inside | :extra_circle | :unwinds

fn is_lasting(slip: SteeringSlip?) -> Bool { slip is not none and slip != :unwinds }

// Returns her proper way by the mark, unless she makes this slip.
fn Stop.way(self, slip: Slip? = none) -> Points {
  if slip is none and not @abeam.is_empty() {
    @abeam
  } else {
    way_around(@from, @mark, @angle, slip)
  }
}

// Returns the track, and for each mark, how many of its points lead up to where she leaves it.
fn sail(stops: [Stop], slip: SteeringSlip?, slip_at: Int) -> (Points, List<Int>) {
  first_side = stops[0].mark.buoy.point.y.sign()
  var points: Points = [(0, -first_side), (0, first_side)], ends = List<Int>()
  for i, stop in stops {
    points += stop.tack
      + if i != slip_at {
        stop.way()
      } else if slip == :unwinds {
        (wrong, next) = (stop.way(:cuts_inside), stops[i + 1].mark.buoy.point)
        wrong + [(next.x + 5, next.y + 9)] + wrong.reversed() + stop.way()
      } else {
        stop.way(slip)
      }

    ends.push(points.size)
  }

  last_side = stops[stops.size - 1].mark.buoy.point.y.sign()
  (points + [(0, last_side), (0, -last_side)], ends)
}

test "a boat is cleared just when the model sailed the course" (
  cells: [(Cell, Cell); 4],
  drawn: Turns,
  slip: SteeringSlip?,
  slip_number: u8,
) {
  check_race(cells, drawn, slip, slip_number)
}

test "with marks to pass too, a boat is cleared just when the model sailed the course" (
  cells: [(Cell, Cell); 4],
  drawn: Turns,
  slip: SteeringSlip?,
  slip_number: u8,
  passes: [Pass; 3],
) {
  check_race(cells, drawn, slip, slip_number, passes)
}

fn turns_of(turns: [(Int, Side, Int)]) -> List<Turn> {
  turns.map(((buoy, side, wander)) => Turn { buoy, side, wander })
}

test "a boat that tacks around the next mark is only blamed for that as the known limit allows" {
  // She sets out within half of the lap's reach, and stops after the next mark.
  short_leg = turns_of([(0, :port, 0), (3, :starboard, -6), (1, :starboard, 0), (3, :starboard, 0)])
  check_race([(1, 0), (-1, 3), (0, 0), (2, 1)], short_leg, none, 2)

  lap_short = turns_of([(0, :port, 0), (3, :port, 3), (2, :port, 4), (1, :port, 0), (3, :port, 0)])
  check_race([(1, 0), (1, 4), (6, 3), (1, 6)], lap_short, :unwinds, 1)
}

fn check_race(
  cells: [(Cell, Cell); 4],
  drawn: [Turn],
  slip: SteeringSlip?,
  slip_number: u8,
  passes: [Pass] = [],
) {
  var turns = copy drawn
  turns.dedup_by(turn => turn.buoy)
  stops = stops_of(marks_of(cells, turns), turns, passes)
  marks = stops.map(stop => stop.mark)
  laid = Course(plan_with(marks)) catch _ { return }

  // Unwinding takes the boat up to the next mark, so she can't do it on her way over the finish.
  slip_at = Int(slip_number) % marks.size
  if slip == :unwinds and slip_at == marks.size - 1 { return }

  (points, ends) = sail(stops, slip, slip_at)
  found = verdict.judge(laid, track_through(points)).verdict
  if found is :review(_) { return }
  expect (found == Verdict.sailed) == (not is_lasting(slip))

  // Steering around a mark that's right beside its neighbor's ray is also a slip at the neighbor.
  if is_crowded(laid) { return }

  // A later leg can happen to unwind the slip, and so move the blame. Just after it, none has.
  due = if slip == :cuts_inside or slip == :unwinds { slip_at + 1 } else { slip_at + 2 }
  expect is_blamed(laid, ends, points[..ends[slip_at]], due)

  // She had cut inside the mark and moved on, so going back counts once she passes the next.
  if slip == :unwinds {
    expect is_blamed(laid, ends, points[..ends[slip_at + 1]], slip_at + 3)
  }
}

fn is_crowded(laid: Course) -> Bool {
  for position in 1..=laid.plan.marks.size {
    if laid.plan.mark(position)?.manner != :pass { continue }
    buoy = laid.plan.point(position)
    for ray in [laid.gates[position - 1], laid.gates[position + 1]] {
      (x, y) = (ray.buoy.x, ray.buoy.y)
      along_ray = ((x, y), (x + ray.direction.x, y + ray.direction.y))
      if ray.shape == :ray and passes_within(1.5 * radius, buoy, along_ray) is not none {
        return true
      }
    }
  }

  false
}

fn is_blamed(laid: Course, ends: [Int], points: [(Int, Int)], due: Int) -> Bool {
  sailed = track_through(points)
  :wrong(blamed) = verdict.judge(laid, sailed).verdict else return false
  if blamed == due or is_lap_short_after_wide_tack(laid, ends, sailed, blamed, due) { return true }
  if not (0 < blamed < due and went_back_for(laid, ends, points, due - 1)) { return false }

  // Her last rounding doesn't count yet, so she can still undo the marks before it.
  blamed == due - 1
    or gate.crossings([laid.gates[blamed]], sailed)
      .any(crossing => not crossing.is_forward and crossing.spot.index >= ends[blamed - 1] - 1)
}

// The limit of the rule for sailing by. Her way to the mark takes her near it, and then near the
// next. So when she gets to the mark, she has gone back for it.
pub fn went_back_for(laid: Course, ends: [Int], points: [(Int, Int)], position: Int) -> Bool {
  if not (1 <= position < laid.plan.marks.size) { return false }
  (buoy, next) = (laid.plan.point(position), laid.plan.point(position + 1))
  near = F64(next.x - buoy.x).hypot(F64(next.y - buoy.y)) / 4.0

  // The mark comes due somewhere on her way around the one before it.
  var came_near: F64? = none
  for index in max((ends.get(position - 2) else 0) - 17, 0)..ends[position - 1] - 1 {
    step = (points[index], points[index + 1])
    if came_near is none {
      came_near = passes_within(near, buoy, step).map(part => F64(index) + part)
    }

    if came_near is some(first)
        and passes_within(near, next, step) is some(part)
        and first < F64(index) + part {
      return true
    }
  }

  false
}

// The limit in README.md on a wide tack. On her way to the mark that's blamed, she tacks around the
// next. From there she crosses every later gate in order, so she finishes, but the model has her a
// lap short. That can't be told from leaving the mark out.
fn is_lap_short_after_wide_tack(
  laid: Course,
  ends: [Int],
  sailed: Track,
  blamed: Int,
  due: Int,
) -> Bool {
  is_lap_short = blamed < due < laid.plan.finish_position() - 1
  if blamed < 2 or laid.plan.comeback(blamed) is none or not is_lap_short { return false }

  var next = blamed + 1
  for crossing in gate.crossings(laid.gates, sailed) {
    is_in_time =
      next > blamed + 1 or ends[blamed - 2] - 1 <= crossing.spot.index < ends[blamed - 1] - 1
    if crossing.position == next and crossing.is_forward and is_in_time { next += 1 }
  }

  next == laid.gates.size
}

// What the boat does before the gun, and how she then gets to the line.
type Prelude =
  | waits
  | dips_back                 // She's over the line at the gun, and goes back across it.
  | goes_round_end            // She's over, and goes back around its end.
  | rehearses(SteeringSlip?)  // She sails the whole course.
  | jumps                     // She's over, and sails on.

// A boat that waits crosses the line this long after the gun. One that's over at the gun crosses it
// a second more than this before.
type Seconds = Int where 0 <= it <= 29

test "only what the model's boat does from the gun on counts" (
  cells: [(Cell, Cell); 4],
  drawn: Turns,
  slip: SteeringSlip?,
  slip_number: u8,
  passes: [Pass?; 2],
  prelude: Prelude,
  spare_seconds: Seconds,
) {
  check_gun(
    cells,
    drawn,
    slip,
    slip_number,
    passes.filter_map(pass => pass),
    prelude,
    spare_seconds,
  )
}

fn check_gun(
  cells: [(Cell, Cell); 4],
  drawn: [Turn],
  slip: SteeringSlip?,
  slip_number: u8,
  passes: [Pass],
  prelude: Prelude,
  spare_seconds: Seconds,
) {
  var turns = copy drawn
  turns.dedup_by(turn => turn.buoy)
  stops = stops_of(marks_of(cells, turns), turns, passes)
  plan = plan_with(stops.map(stop => stop.mark))
  without_gun = Course(plan) catch _ { return }
  slip_at = Int(slip_number) % stops.size
  is_last = slip_at == stops.size - 1
  if is_last and (slip == :unwinds or prelude is :rehearses(some(:unwinds))) { return }

  (race, ends) = sail(stops, slip, slip_at)
  before: Points = match prelude {
    :waits | :jumps => []
    :dips_back => race[..2]
    :goes_round_end => race[..2] + [(150, race[1].1), (150, race[0].1)]
    :rehearses(other) => sail(stops, other, slip_at).0 + [race[0]]
  }

  // A step takes a minute, and she's on the line halfway through the first of her race.
  on_line = 60 * before.size + 30
  gun = if prelude is :waits | :rehearses(_) { on_line - spare_seconds } else { 31 + spare_seconds }
  laid = Course(Plan { ..plan, gun })
  sailed = track_through(before + race)
  judgment = verdict.judge(laid, sailed)
  if judgment.verdict is :review(_) { return }

  if prelude is :jumps {
    first_leg = track_through(race[..ends[0]])
    if not crosses_line_again(race[..ends[0]]) {
      found = mistake.first_mistake(laid, first_leg, verdict.judge(laid, first_leg))
      expect found?.fault == :early_start and found?.spot.index == 0
    }

    // Crossing the line on a later leg could be a start.
    if not crosses_line_again(race[..race.size - 1]) {
      expect judgment.verdict != Verdict.sailed
      if slip is none {
        expect judgment.verdict == :wrong(0) and judgment.start is none
      }
    }

    return
  }

  expect (judgment.verdict == Verdict.sailed) == (not is_lasting(slip))
  if slip is none {
    expect judgment.start.map(spot => Int(sailed.fix_at(spot).time)) == on_line
    expect judgment.finish.map(spot => Int(sailed.fix_at(spot).time))
      == on_line + 60 * (race.size - 2)
  }

  // If she went wrong, she's blamed as if her track began at the start.
  alone = verdict.judge(without_gun, track_through(race))
  expect judgment.verdict == alone.verdict
  expect judgment.start?.index == alone.start.map(spot => spot.index + before.size)
  expect judgment.finish?.index == alone.finish.map(spot => spot.index + before.size)
}

// Whether the track touches the line after its first step.
fn crosses_line_again(points: [(Int, Int)]) -> Bool {
  for index in 2..points.size {
    ((x, y), (to_x, to_y)) = (points[index - 1], points[index])
    if y.sign() != to_y.sign() and (x * to_y - to_x * y).abs() <= 100 * (to_y - y).abs() {
      return true
    }
  }

  false
}
