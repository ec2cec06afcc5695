// Sails generated courses by a model that knows nothing about rays or canceling. The model boat
// heads straight for each mark, and steers around it by an angle that the course's turn gives.
import math { pi, tau }
import ./course { Buoy, Course, Line, Mark, Plan }
import ./gate { Side }
import ./geometry { Point }
import ./helpers { Points, at, mark, plan_with, track_through, visits_to }
import ./mistake
import ./report
import ./track { Track }
import ./verdict { Verdict }

type Cell = Int where -6 <= it <= 6
type Turns = List<Turn> where 1 <= it.size <= 8

// With only four buoys, courses often have laps. `wander` is how far the boat strays sideways on
// the way to the mark, which takes her past the other buoys on either side.
data Turn { buoy: BuoyNumber, side: Side, wander: Cell }
type BuoyNumber = Int where 0 <= it < 4

// This is near a mark, even on the shortest leg.
const radius = 10.0

fn marks_of(cells: [(Cell, Cell); 4], turns: [Turn]) -> List<Mark> {
  // The odd meters keep buoys apart, and mostly off each other's legs.
  offsets = [(1, 53), (47, 59), (3, 101), (53, 107)]
  turns.map(turn => {
    ((x, y), (east, north)) = (cells[turn.buoy], offsets[turn.buoy])
    mark(:round, 200 * x + east, 200 * y + north, turn.side)
  })
}

fn bearing(from: Point, to: Point) -> F64 { F64(to.y - from.y).atan2(F64(to.x - from.x)) }

fn whole(meters: F64) -> Int { meters.round().to_int() else panic("the course is small") }

// Returns how far to steer around a mark, in its required direction, from the leg before it to the
// leg after. Going straight on takes half a circle. A bend away from the mark takes less, but one
// of a right angle or more is made by going the long way around.
pub fn sweep(from: Point, mark: Mark, to: Point) -> F64 {
  leftward = bearing(mark.buoy.point, to) - bearing(from, mark.buoy.point)
  var turn = if mark.side == :port { leftward } else { -leftward }
  while turn <= -pi / 2.0 + 1e-9 { turn += tau }
  while turn > 1.5 * pi + 1e-9 { turn -= tau }
  pi + turn
}

// Returns points around a mark, beginning on the leg before it.
pub fn arc(from: Point, mark: Mark, angle: F64) -> Points {
  center = mark.buoy.point
  leftward = if mark.side == :port { angle } else { -angle }
  List.filled_by(17, i => {
    toward = bearing(center, from) + leftward * F64(i) / 16.0
    (center.x + whole(radius * toward.cos()), center.y + whole(radius * toward.sin()))
  })
}

// A mark to pass, one or two thirds of the way along a leg and to one side of it. The boat
// gives it a wide `berth` if she has room to wander.
data Pass { leg: u8, is_further: Bool, offset: Cell, side: Side, berth: Cell }

// How the boat takes a mark: she sails by `tack`, comes in from `from`, and steers `angle` around
// it. If `abeam` has any points, she can sail through those instead.
data Stop { mark: Mark, tack: Points, from: Point, angle: F64, abeam: Points = [] }

fn stops_of(rounded: [Mark], turns: [Turn], passes: [Pass]) -> List<Stop> {
  corners = [at(0, 0)] + rounded.map(mark => mark.buoy.point) + [at(0, 0)]
  angles = List.filled_by(rounded.size, i => sweep(corners[i], rounded[i], corners[i + 2]))
  var stops = List<Stop>()
  for leg in 0..=rounded.size {
    (from, to) = (corners[leg], corners[leg + 1])

    // Where the course bends away from a mark, the string doesn't touch it. Wandering far from
    // there could take the boat back past the mark, and undo the leg before.
    has_room = 0 < leg < rounded.size and angles[leg - 1] >= pi and angles[leg] >= pi
    var last = from, may_tack = has_room
    for is_further in [false, true] {
      pass = passes.first_where(
        each => Int(each.leg) % (rounded.size + 1) == leg and each.is_further == is_further
      ) else continue
      stop = pass.stop(from, to, has_room) else continue
      last = stop.mark.buoy.point
      stops.push(stop)

      // From far off the leg, a tack could take her close by its mark, and that's turning short.
      may_tack = has_room and pass.offset.abs() <= 2
    }

    if leg == rounded.size { break }
    wander = turns[leg].wander
    tack: Points = [
      (
        (last.x + to.x) / 2 + wander * (to.y - from.y) / 3,
        (last.y + to.y) / 2 - wander * (to.x - from.x) / 3,
      ),
    ]

    stops.push(Stop {
      mark: rounded[leg],
      tack: if may_tack { tack } else { [] },
      from,
      angle: angles[leg],
    })
  }

  stops
}

// Returns none if there's no room to steer around the mark, or if it's behind the line.
fn Pass.stop(self, from: Point, to: Point, has_room: Bool) -> Stop? {
  (east, north) = (to.x - from.x, to.y - from.y)
  thirds = if @is_further { 2 } else { 1 }
  x = from.x + east * thirds / 3 + north * @offset / 12
  y = from.y + north * thirds / 3 - east * @offset / 12
  is_by_line = from == at(0, 0) or to == at(0, 0)
  if east.abs() + north.abs() < 200 or (is_by_line and y * (from.y + to.y).sign() < 20) {
    return none
  }

  out = if @side == :port { @berth.abs() } else { -@berth.abs() }
  abeam = [-1, 1].map(ahead => {
    (x + ahead * east / 20 + out * north / 3, y + ahead * north / 20 - out * east / 3)
  })

  Stop {
    mark: mark(:pass, x, y, @side),
    tack: [],
    from: at(x - east, y - north),
    angle: pi,
    abeam: if has_room and out != 0 { abeam } else { [] },
  }
}

// What the boat does at one of the marks.
type Slip = flawless | wrong_side | extra_circle | unwound

// Returns the track, and for each mark, how many of its points lead up to where she leaves it.
fn sail(stops: [Stop], slip: Slip, slip_at: Int) -> (Points, List<Int>) {
  first_side = stops[0].mark.buoy.point.y.sign()
  var points: Points = [(0, -first_side), (0, first_side)], ends = List<Int>()
  for i, stop in stops {
    proper = if stop.abeam.is_empty() { arc(stop.from, stop.mark, stop.angle) } else { stop.abeam }
    wrong = arc(stop.from, stop.mark, stop.angle - tau)
    points += stop.tack + match if i == slip_at { slip } else { Slip.flawless } {
      :flawless => proper
      :wrong_side => wrong
      :extra_circle => arc(stop.from, stop.mark, stop.angle + tau)
      :unwound => {
        next = stops[i + 1].mark.buoy.point
        wrong + [(next.x + 5, next.y + 9)] + wrong.reversed() + proper
      }
    }

    ends.push(points.size)
  }

  last_side = stops[stops.size - 1].mark.buoy.point.y.sign()
  (points + [(0, last_side), (0, -last_side)], ends)
}

test "a boat is cleared just when the model sailed the course" (
  cells: [(Cell, Cell); 4],
  drawn: Turns,
  slip: Slip,
  slip_number: u8,
) {
  check_race(cells, drawn, slip, slip_number)
}

test "so she is on a course with marks to pass" (
  cells: [(Cell, Cell); 4],
  drawn: Turns,
  slip: Slip,
  slip_number: u8,
  passes: [Pass; 3],
) {
  check_race(cells, drawn, slip, slip_number, passes)
}

fn turns_of(turns: [(Int, Side, Int)]) -> List<Turn> {
  turns.map(((buoy, side, wander)) => Turn { buoy, side, wander })
}

test "a boat that tacks around the next mark is only blamed for that within the limit" {
  // She sets out within half of the lap's reach, and stops after the next mark.
  short_leg = turns_of([(0, :port, 0), (3, :starboard, -6), (1, :starboard, 0), (3, :starboard, 0)])
  check_race([(1, 0), (-1, 3), (0, 0), (2, 1)], short_leg, :flawless, 2)

  lap_short = turns_of([(0, :port, 0), (3, :port, 3), (2, :port, 4), (1, :port, 0), (3, :port, 0)])
  check_race([(1, 0), (1, 4), (6, 3), (1, 6)], lap_short, :unwound, 1)
}

fn check_race(
  cells: [(Cell, Cell); 4],
  drawn: [Turn],
  slip: Slip,
  slip_number: u8,
  passes: [Pass] = [],
) {
  var turns = copy drawn
  turns.dedup_by(turn => turn.buoy)
  stops = stops_of(marks_of(cells, turns), turns, passes)
  marks = stops.map(stop => stop.mark)
  laid = Course(plan_with(marks)) catch _ { return }

  // Unwinding takes the boat up to the next mark, so she can't do it on her way over the finish.
  slip_at = Int(slip_number) % marks.size
  if slip == :unwound and slip_at == marks.size - 1 { return }

  (points, ends) = sail(stops, slip, slip_at)
  found = verdict.judge(laid, track_through(points)).verdict
  if found is :review(_) { return }
  expect (found == Verdict.sailed) == (slip is :flawless | :unwound)

  // Steering around a mark that's right beside its neighbor's ray is also a slip at the neighbor.
  if is_crowded(laid) { return }

  // A later leg can happen to unwind the slip, and so move the blame. Just after it, none has.
  due = if slip is :wrong_side | :unwound { slip_at + 1 } else { slip_at + 2 }
  expect is_blamed(laid, ends, points[..ends[slip_at]], due)

  // She had cut inside the mark and moved on, so going back counts once she passes the next.
  if slip == :unwound {
    expect is_blamed(laid, ends, points[..ends[slip_at + 1]], slip_at + 3)
  }
}

fn is_crowded(laid: Course) -> Bool {
  for position in 1..=laid.plan.marks.size {
    if laid.plan.mark(position)?.manner != :pass { continue }
    buoy = laid.plan.point(position)
    for ray in [laid.gates[position - 1], laid.gates[position + 1]] {
      (x, y) = (ray.buoy.x, ray.buoy.y)
      along_ray = ((x, y), (x + ray.direction.x, y + ray.direction.y))
      if ray.shape == :ray and passes_within(1.5 * radius, buoy, along_ray) is not none {
        return true
      }
    }
  }

  false
}

fn is_blamed(laid: Course, ends: [Int], points: [(Int, Int)], due: Int) -> Bool {
  sailed = track_through(points)
  :wrong(blamed) = verdict.judge(laid, sailed).verdict else return false
  if blamed == due or is_lap_short_after_wide_tack(laid, ends, sailed, blamed, due) { return true }
  if not (0 < blamed < due and went_back_for(laid, ends, points, due - 1)) { return false }

  // Her last rounding doesn't count yet, so she can still undo the marks before it.
  blamed == due - 1
    or gate.crossings([laid.gates[blamed]], sailed)
      .any(crossing => not crossing.is_forward and crossing.spot.index >= ends[blamed - 1] - 1)
}

// The limit of the rule for sailing by. Her way to the mark takes her near it, and then near the
// next. So when she gets to the mark, she has gone back for it.
fn went_back_for(laid: Course, ends: [Int], points: [(Int, Int)], position: Int) -> Bool {
  if not (1 <= position < laid.plan.marks.size) { return false }
  (buoy, next) = (laid.plan.point(position), laid.plan.point(position + 1))
  near = F64(next.x - buoy.x).hypot(F64(next.y - buoy.y)) / 4.0

  // The mark comes due somewhere on her way around the one before it.
  var came_near: F64? = none
  for index in max((ends.get(position - 2) else 0) - 17, 0)..ends[position - 1] - 1 {
    step = (points[index], points[index + 1])
    if came_near is none {
      came_near = passes_within(near, buoy, step).map(part => F64(index) + part)
    }

    if came_near is some(first)
        and passes_within(near, next, step) is some(part)
        and first < F64(index) + part {
      return true
    }
  }

  false
}

// Returns how far along the step it's nearest to the buoy, if that's within this many meters.
fn passes_within(meters: F64, buoy: Point, step: ((Int, Int), (Int, Int))) -> F64? {
  ((x, y), (to_x, to_y)) = step
  (east, north) = (F64(to_x - x), F64(to_y - y))
  ahead = F64(buoy.x - x) * east + F64(buoy.y - y) * north
  part = (ahead / max(east * east + north * north, 1.0)).clamp(0.0, 1.0)
  least = (F64(x - buoy.x) + part * east).hypot(F64(y - buoy.y) + part * north)
  if least <= meters + 1e-6 { part } else { none }
}

// The limit under Laps in NOTES.md. On her way to the mark that's blamed, she tacks around the
// next. From there she crosses every later gate in order, so she finishes, but the model has her a
// lap short. That can't be told from leaving the mark out.
fn is_lap_short_after_wide_tack(
  laid: Course,
  ends: [Int],
  sailed: Track,
  blamed: Int,
  due: Int,
) -> Bool {
  is_lap_short = blamed < due < laid.plan.finish_position() - 1
  if blamed < 2 or laid.plan.comeback(blamed) is none or not is_lap_short { return false }

  var next = blamed + 1
  for crossing in gate.crossings(laid.gates, sailed) {
    is_in_time =
      next > blamed + 1 or ends[blamed - 2] - 1 <= crossing.spot.index < ends[blamed - 1] - 1
    if crossing.position == next and crossing.is_forward and is_in_time { next += 1 }
  }

  next == laid.gates.size
}

// What the boat does before the gun, and how she then gets to the line.
type Prelude =
  | waits
  | dips_back        // She's over the line at the gun, and goes back across it.
  | goes_round_end   // She's over, and goes back around its end.
  | rehearses(Slip)  // She sails the whole course.
  | jumps            // She's over, and sails on.

// How long before a boat that waits crosses the line the gun goes.
type Seconds = Int where 0 <= it <= 29

test "only what the model's boat does from the gun on counts" (
  cells: [(Cell, Cell); 4],
  drawn: Turns,
  slip: Slip,
  slip_number: u8,
  passes: [Pass?; 2],
  prelude: Prelude,
  margin: Seconds,
) {
  check_gun(cells, drawn, slip, slip_number, passes.filter_map(pass => pass), prelude, margin)
}

fn check_gun(
  cells: [(Cell, Cell); 4],
  drawn: [Turn],
  slip: Slip,
  slip_number: u8,
  passes: [Pass],
  prelude: Prelude,
  margin: Seconds,
) {
  var turns = copy drawn
  turns.dedup_by(turn => turn.buoy)
  stops = stops_of(marks_of(cells, turns), turns, passes)
  plan = plan_with(stops.map(stop => stop.mark))
  without_gun = Course(plan) catch _ { return }
  slip_at = Int(slip_number) % stops.size
  is_last = slip_at == stops.size - 1
  if is_last and (slip == :unwound or prelude is :rehearses(:unwound)) { return }

  (race, ends) = sail(stops, slip, slip_at)
  before: Points = match prelude {
    :waits | :jumps => []
    :dips_back => race[..2]
    :goes_round_end => race[..2] + [(150, race[1].1), (150, race[0].1)]
    :rehearses(other) => sail(stops, other, slip_at).0 + [race[0]]
  }

  // A step takes a minute, and she's on the line halfway through the first of her race.
  on_line = 60 * before.size + 30
  gun = if prelude is :waits | :rehearses(_) { on_line - margin } else { 31 + margin }
  laid = Course(Plan { ..plan, gun })
  sailed = track_through(before + race)
  judgment = verdict.judge(laid, sailed)
  if judgment.verdict is :review(_) { return }

  if prelude is :jumps {
    first_leg = track_through(race[..ends[0]])
    if not crosses_line_again(race[..ends[0]]) {
      found = mistake.first_mistake(laid, first_leg, verdict.judge(laid, first_leg))
      expect found?.fault == :early_start and found?.spot.index == 0
    }

    // Crossing the line on a later leg could be a start.
    if not crosses_line_again(race[..race.size - 1]) {
      expect judgment.verdict != Verdict.sailed
      if slip == :flawless {
        expect judgment.verdict == :wrong(0) and judgment.start is none
      }
    }

    return
  }

  expect (judgment.verdict == Verdict.sailed) == (slip is :flawless | :unwound)
  if slip == :flawless {
    expect judgment.start.map(spot => Int(sailed.fix_at(spot).time)) == on_line
    expect judgment.finish.map(spot => Int(sailed.fix_at(spot).time))
      == on_line + 60 * (race.size - 2)
  }

  // If she went wrong, she's blamed as if her track began at the start.
  alone = verdict.judge(without_gun, track_through(race))
  expect judgment.verdict == alone.verdict
  expect judgment.start?.index == alone.start.map(spot => spot.index + before.size)
  expect judgment.finish?.index == alone.finish.map(spot => spot.index + before.size)
}

// Whether the track touches the line after its first step.
fn crosses_line_again(points: [(Int, Int)]) -> Bool {
  for index in 2..points.size {
    ((x, y), (to_x, to_y)) = (points[index - 1], points[index])
    if y.sign() != to_y.sign() and (x * to_y - to_x * y).abs() <= 100 * (to_y - y).abs() {
      return true
    }
  }

  false
}

// A club's race of two or three laps, each of them up and down or around a triangle.
data ClubRace {
  laps: Laps,
  side: Side,
  // If so, its ray runs across the first leg, and the race ends with a run from the windward mark.
  is_leeward_above_line: Bool,
  // Where the boat crosses the line, and how far she tacks out on each leg.
  start: Cell,
  tack: Cell,
}

type Lap = sausage | triangle
type Laps = List<Lap> where 2 <= it.size <= 3

fn ClubRace.marks(self) -> List<Mark> {
  windward = mark(:round, 7, 1000, @side)
  wing = mark(:round, if @side == :port { -600 } else { 600 }, 550, @side)
  leeward = mark(:round, 3, if @is_leeward_above_line { 200 } else { -200 }, @side)
  var marks = List<Mark>()
  for lap in @laps {
    marks.push(windward)
    if lap == :triangle { marks.push(wing) }
    marks.push(leeward)
  }

  if @is_leeward_above_line { marks.push(windward) }
  marks
}

type Lapse = turned_short | wrong_way

// Returns the boat's way to the mark with this index, and around it.
fn ClubRace.leg(self, index: Int, lapse: Lapse? = none) -> Points {
  marks = @marks()
  corners = [at(0, 0)] + marks.map(mark => mark.buoy.point) + [at(0, 0)]
  (from, here) = (corners[index], corners[index + 1])
  angle = sweep(from, marks[index], corners[index + 2])
  tack: Points = [((from.x + here.x) / 2 + 30 * @tack, (from.y + here.y) / 2)]
  tack + match lapse {
    none => arc(from, marks[index], angle)
    // One circle less would only cut inside the mark, and a second goes around it backward.
    some(:wrong_way) => arc(from, marks[index], angle - 2.0 * tau)
    some(:turned_short) => [(here.x + (from.x - here.x) / 9, here.y + (from.y - here.y) / 9)]
  }
}

// She keeps to the wing's side, as going past the leeward mark backward would be another mistake.
fn ClubRace.finish(self) -> Points {
  x = if @side == :port { -40 } else { 40 }
  if @is_leeward_above_line { [(x, 5), (x, -5)] } else { [(x, -5), (x, 5)] }
}

// She goes the wrong way around a mark and on around `reach` more, and then retraces it all.
fn ClubRace.unwound(self, index: Int, reach: Int) -> Points {
  var out = @leg(index, :wrong_way)
  for later in index + 1..min(index + 1 + reach, @marks().size) { out += @leg(later) }
  out + out.reversed()
}

// She goes twice around a mark and on around `reach` more, and then retraces all but the first
// time.
fn ClubRace.circled(self, index: Int, reach: Int) -> Points {
  rounding = @leg(index)
  var out = copy rounding
  for later in index + 1..min(index + 1 + reach, @marks().size) { out += @leg(later) }
  rounding + out + out.reversed() + [rounding[rounding.size - 1]]
}

type Reach = Int where 0 <= it <= 4

test "the first lasting mistake is blamed where it was made, on any lap" (
  race: ClubRace,
  lapse: Lapse,
  lapse_number: u8,
  // She may make it again after she's next been to that buoy, and may unwind another anywhere.
  again: u8?,
  unwound: (u8, Reach)?,
) {
  marks = race.marks()
  lapse_at = Int(lapse_number) % marks.size
  unwound_at = unwound.map(((number, _)) => Int(number) % marks.size)
  var points: Points = [(10 * race.start, -5), (10 * race.start, 5)], lapse_points = (0, 0)
  for index in 0..marks.size {
    if unwound is some((_, reach)) and unwound_at == index { points += race.unwound(index, reach) }

    is_later_lap = marks[..index].find_last_where(each => each == marks[lapse_at]) is some(last)
      and last > lapse_at
    is_again = is_later_lap and again is some(number) and Int(number) % marks.size == index
    earlier = points.size
    points += race.leg(index, if index == lapse_at or is_again { lapse } else { none })
    if index == lapse_at { lapse_points = (earlier, points.size) }
  }

  sailed = track_through(points + race.finish())
  laid = Course(plan_with(marks))
  judgment = verdict.judge(laid, sailed)
  if judgment.verdict is :review(_) { return }
  expect judgment.verdict == :wrong(lapse_at + 1)

  // Unwinding may take her back over the start line, or nearer to the mark than her lapse did.
  if unwound is not none { return }
  found = mistake.first_mistake(laid, sailed, judgment) else panic("she went wrong")
  expect found.fault == if lapse == :wrong_way { :wrong_way } else { :missed }
  expect judgment.start?.index == 0
  expect judgment.string.corrections.is_empty()

  expect lapse_points.0 <= found.spot.index < lapse_points.1
}

test "a wrong rounding that's unwound anywhere doesn't move the blame for one lasting mistake" (
  race: ClubRace,
  lapse: Lapse,
  lapse_number: u8,
  mark_number: u8,
  fork_number: u8,
) {
  marks = race.marks()
  lapse_at = Int(lapse_number) % marks.size
  var points: Points = [(10 * race.start, -5), (10 * race.start, 5)]
  for index in 0..marks.size {
    points += race.leg(index, if index == lapse_at { lapse } else { none })
  }

  points += race.finish()

  // She goes straight to any buoy from anywhere in her race, and comes back.
  laid = Course(plan_with(marks))
  fork = Int(fork_number) % points.size
  (visit, unwound) = visits_to(marks[Int(mark_number) % marks.size])
  before = verdict.judge(laid, track_through(points[..=fork] + visit + points[fork..]))
  after = verdict.judge(laid, track_through(points[..=fork] + unwound + points[fork..]))
  expect (after.verdict is :review(_)) == (before.verdict is :review(_))
  expect after.string.due() == before.string.due()
}

// A mistake that she may make without ever coming near a mark.
type Blunder = turns_back_early | lap_short | circles

test "nor does one at her last mark change the words, the times or the place" (
  race: ClubRace,
  blunder: Blunder,
  mark_number: u8,
  fork_number: u8,
) {
  marks = race.marks()
  last = Int(mark_number) % (marks.size - 1)
  var points: Points = [(10 * race.start, -5), (10 * race.start, 5)]
  for index in 0..=last { points += race.leg(index) }

  (here, next) = (marks[last].buoy.point, marks[last + 1].buoy.point)
  halfway: Points = [((2 * here.x + 3 * next.x) / 5, (2 * here.y + 3 * next.y) / 5)]
  if blunder == :circles { points += arc(next, marks[last], 2.0 * tau) }
  rounded = points.size - 1
  if blunder != :lap_short { points += halfway }
  points += race.finish()

  // From anywhere after that she goes to the buoy, and takes as long there whatever she does.
  fork = rounded + Int(fork_number) % (points.size - rounded)
  (visit, unwound) = visits_to(marks[last])
  waited = visit + List.filled(unwound.size - visit.size, visit[0])
  laid = Course(plan_with(marks))
  [before, after] = [waited, unwound].map(stay => {
    sailed = track_through(points[..=fork] + stay + points[fork..])
    report.describe(laid, sailed, verdict.judge(laid, sailed))
  }) else panic("there are two")

  expect (after.headline, after.start, after.finish)
    == (before.headline, before.start, before.finish)

  // Nothing says which of two circles, or of two ways back, is the one that she unwound.
  if before.headline.contains("missed") { expect after.focus == before.focus }
}

// How a boat that has sailed around the course without a start ends up, before she turns back.
type Ending = short_of_line | on_line | over_line

test "sailing the course without a start and retracing it changes neither blame nor times" (
  race: ClubRace,
  ending: Ending,
  lapse: Lapse,
  lapse_number: u8,
) {
  marks = race.marks()
  lapse_at = Int(lapse_number) % marks.size
  var around: Points = [(300, -5), (300, 5)]
  var raced: Points = [(10 * race.start, -5), (10 * race.start, 5)]
  for index in 0..marks.size {
    // She keeps outside the line on every lap.
    leg = race.leg(index)[1..]
    if around[around.size - 1].1.sign() != leg[0].1.sign() { around.push((300, 0)) }
    around += leg
    raced += race.leg(index, if index == lapse_at { lapse } else { none })
  }

  finish = race.finish()
  around += match ending {
    :short_of_line => [finish[0]]
    :on_line => [finish[0], (finish[0].0, 0)]
    :over_line => finish
  }

  laid = Course(plan_with(marks))
  detour = around + around.reversed()
  direct = track_through(raced + finish)
  retraced = track_through(detour + raced + finish)
  (before, after) = (verdict.judge(laid, direct), verdict.judge(laid, retraced))
  if after.verdict is :review(_) { return }
  expect after.verdict == :wrong(lapse_at + 1)
  expect after.start?.index == detour.size
  expect after.finish?.index == before.finish.map(spot => spot.index + detour.size)
  expect mistake.first_mistake(laid, retraced, after)?.fault
    == mistake.first_mistake(laid, direct, before)?.fault
}

type Passings = List<Lapse?> where it.size <= 3

test "what a boat does at an old buoy on her way home doesn't move the blame" (
  race: ClubRace,
  lapse_number: u8,
  // She may unwind a wrong rounding or an extra circle at an earlier mark, from this many beyond.
  earlier: (u8, Bool, Reach)?,
  // She turns short of a mark, and sails this many more.
  onward: Reach,
  // Then she goes by that buoy or the one before it, any number of times and on either side.
  is_by_missed_mark: Bool,
  passings: Passings,
  // Last, she may go around any mark either way, and unwind that.
  unwound: (u8, Lapse?)?,
) {
  marks = race.marks()
  lapse_at = Int(lapse_number) % marks.size
  last = min(lapse_at + onward, marks.size - 1)
  var points: Points = [(10 * race.start, -5), (10 * race.start, 5)]
  for index in 0..lapse_at {
    if earlier is some((number, is_circle, reach)) and Int(number) % lapse_at == index {
      points += if is_circle {
        race.circled(index, reach)
      } else {
        race.unwound(index, reach) + race.leg(index)
      }
    } else {
      points += race.leg(index)
    }
  }

  points += race.leg(lapse_at, :turned_short)
  turn = points.size - 1
  for index in lapse_at + 1..=last { points += race.leg(index) }

  // She hasn't moved on from the missed mark unless she has been to the next.
  old_mark = if is_by_missed_mark and last > lapse_at { lapse_at } else { lapse_at - 1 }
  if old_mark >= 0 {
    for passing in passings { points += race.leg(old_mark, passing) }
  }

  if unwound is some((number, lapse)) {
    out = race.leg(Int(number) % marks.size, lapse)
    points += out + out.reversed() + [points[points.size - 1]]
  }

  sailed = track_through(points + race.finish())
  laid = Course(plan_with(marks))
  judgment = verdict.judge(laid, sailed)
  if judgment.verdict is :review(_) { return }
  expect judgment.verdict == :wrong(lapse_at + 1)

  // Until she has moved on, a later approach to the mark may be her nearest.
  if last == lapse_at and lapse_at < marks.size - 1 { return }
  if unwound is not none and last == lapse_at { return }

  // The rule for laps comes first, and goes by where she last passed the next mark.
  if judgment.sailed_on is not none { return }
  found = mistake.first_mistake(laid, sailed, judgment) else panic("she went wrong")
  expect found.fault == :missed

  // Unwinding may take her back over the start line, or nearer to the mark than her lapse did.
  if earlier is not none { return }
  expect turn - 1 <= found.spot.index <= turn
  expect judgment.start?.index == 0
  expect judgment.string.corrections.is_empty()
}

test "after a mark is taken the wrong way, unwinding a wrong rounding of the next isn't sailing on" (
  race: ClubRace,
  mark_number: u8,
  // She may first have gone back past the mark before, and right up to this one.
  goes_back: Bool,
  has_rounded_it: Bool,
) {
  marks = race.marks()
  taken = 1 + Int(mark_number) % (marks.size - 2)
  var points: Points = [(10 * race.start, -5), (10 * race.start, 5)]
  for index in 0..taken { points += race.leg(index) }

  if goes_back {
    out = race.leg(taken - 1).reversed() + visits_to(marks[taken]).0[..1]
    points += out + out.reversed()
  }

  if has_rounded_it { points += race.leg(taken) + race.leg(taken).reversed() }
  points += race.leg(taken, :wrong_way)
  unwinds_from = points.size
  out = race.leg(taken + 1, :wrong_way)
  judgment = verdict.judge(Course(plan_with(marks)), track_through(points + out + out.reversed()))
  expect (judgment.sailed_on?.index else 0) < unwinds_from
}

// How a boat takes a line, if she comes within the margin of taking it properly.
type LineSlip = inside | outside_pin | outside_committee

// Returns her way over the line from this `y`. She comes and goes by the same points either way,
// and keeps close to the end, so that she crosses the same rays.
fn LineSlip.way(self, y: Int, is_proper: Bool) -> Points {
  if self == :inside { return [(40, y), (40, -y)] }
  side = if self == :outside_pin { -1 } else { 1 }
  x = side * if is_proper { 129 } else { 131 }
  [(side * 131, y), (x, y), (x, -y), (side * 131, -y)]
}

type Lasting = lapse(Lapse) | circle | retires

// She cuts inside the marks that `cuts` picks, by about 10 m. `mistake` is at one of the others.
data CloseRace {
  race: ClubRace,
  cuts: [Bool; 10],
  start: LineSlip,
  finish: LineSlip,
  mistake: (u8, Lasting)?,
}

fn CloseRace.mistake_at(self) -> Int? {
  @mistake.map(((number, _)) => Int(number) % @race.marks().size)
}

fn CloseRace.plan(self) -> Plan {
  // No mark's ray runs right by an end of this line, where it would come between the two boats.
  marks = @race.marks()
  line = Line {
    ends: (Buoy { name: "Pin", point: at(-130, 0) }, Buoy { name: "Committee", point: at(130, 0) }),
  }

  buoys = [line.ends.0, line.ends.1] + marks.map(mark => mark.buoy)
  Plan { buoys, gun: none, start: line, marks, finish: line }
}

// If `is_proper`, this is her twin, who passes properly wherever she comes close. Before a mark,
// she may go wide around it the wrong way and on around some more, and retrace that.
fn CloseRace.sailed(self, is_proper: Bool, unwound: (u8, Reach)? = none) -> Track {
  marks = @race.marks()
  corners = [at(0, 0)] + marks.map(mark => mark.buoy.point) + [at(0, 0)]
  var points: Points = @start.way(-1, is_proper)
  for index, each in marks {
    if unwound is some((number, reach)) and Int(number) % marks.size == index {
      points += widened(@race.unwound(index, reach), marks)
    }

    (from, tack) = (corners[index], @race.leg(index)[..1])
    angle = sweep(from, each, corners[index + 2])
    points += match if @mistake_at() == index { @mistake.map(both => both.1) } else { none } {
      some(:lapse(lapse)) => @race.leg(index, lapse)
      some(:circle) => tack + arc(from, each, angle + tau)
      some(:retires) => return track_through(points + tack)
      none if @cuts[index] and not is_proper => tack + arc(from, each, angle - tau)
      none => @race.leg(index)
    }
  }

  // She keeps clear of the leeward mark on a run to the finish.
  finish = @race.finish()
  track_through(points + finish[..1] + @finish.way(finish[0].1.sign(), is_proper))
}

test "a boat that comes close gets the result of her twin, and a line for each call before a mistake" (
  close: CloseRace,
) {
  plan = close.plan()
  (strict, lenient) = (Course(plan), Course(Plan { ..plan, margin: 11 }))
  (twin, sailed) = (close.sailed(is_proper: true), close.sailed(is_proper: false))
  (expected, judgment) = (verdict.judge(strict, twin), verdict.judge(lenient, sailed))
  if expected.verdict is :review(_) or judgment.verdict is :review(_) { return }

  var needed: List<Size> = if close.start == :inside { [] } else { [0] }
  for index in 0..(close.mistake_at() else plan.marks.size) {
    if close.cuts[index] { needed.push(index + 1) }
  }

  if close.mistake is none and close.finish != :inside { needed.push(plan.finish_position()) }

  expect judgment.close_calls.map(call => call.crossing.position) == needed
  expect judgment.verdict
    == if close.mistake is none and needed.size > 0 { :too_close } else { expected.verdict }

  (got, wanted) =
    (report.describe(lenient, sailed, judgment), report.describe(strict, twin, expected))
  expect (got.start, got.finish, got.corrections)
    == (wanted.start, wanted.finish, wanted.corrections)
  if close.mistake is not none {
    expect got.headline == wanted.headline
    expect got.focus.map(focus => sailed.fix_at(focus.spot))
      == wanted.focus.map(focus => twin.fix_at(focus.spot))
  }
}

// Moves the points that go around a mark out to three times as far from it.
fn widened(points: Points, marks: [Mark]) -> Points {
  points.map(((x, y)) => {
    near = marks.first_where(
      each => (each.buoy.point.x - x).abs() + (each.buoy.point.y - y).abs() < 20
    ) else return (x, y)
    (3 * x - 2 * near.buoy.point.x, 3 * y - 2 * near.buoy.point.y)
  })
}

test "so she's blamed as her twin is after unwinding a wrong rounding outside the margin" (
  close: CloseRace,
  lapse: (u8, Lapse),
  mark_number: u8,
  rounds_next: Bool,
) {
  // Any further, and her pass of the next mark could stand in for a call. See README.md.
  unwound: (u8, Reach) = (mark_number, if rounds_next { 1 } else { 0 })

  // At the mark where she also goes wrong, nothing says which two crossings were the detour.
  count = close.race.marks().size
  if Int(mark_number) % count == Int(lapse.0) % count { return }

  // Without a start of her own, crossing the line on her detour could be one.
  lapsed = CloseRace { ..close, start: :inside, mistake: (lapse.0, :lapse(lapse.1)) }
  found = verdict.judge(Course(Plan { ..close.plan(), margin: 11 }), lapsed.sailed(false, unwound))
  expected = verdict.judge(Course(close.plan()), lapsed.sailed(true, unwound))
  if found.verdict is :review(_) or expected.verdict is :review(_) { return }
  expect found.verdict == expected.verdict
}

// How far a boat gets along one straight part of her track.
type Tenths = Int where 1 <= it <= 9

// Where the finish line crosses the course, in hundreds of meters north of the start.
type Level = Int where 0 <= it <= 8

test "a boat with no mistake only has a finish if she stops soon after crossing the line" (
  race: ClubRace,
  level: Level,
  mark_number: u8,
  is_past_tack: Bool,
  tenths: Tenths,
) {
  marks = race.marks()
  y = 100 * level + 30
  ends = (Buoy { name: "Flag", point: at(-250, y) }, Buoy { name: "Launch", point: at(250, y) })
  laid = Course(Plan { ..plan_with(marks), finish: Line { ends } }) catch _ { return }

  next = Int(mark_number) % marks.size
  var points: Points = [(10 * race.start, -5), (10 * race.start, 5)]
  for index in 0..next { points += race.leg(index) }
  began = points.size
  if is_past_tack { points += race.leg(next)[..1] }
  points.push(
    part_way(points[points.size - 1], race.leg(next)[if is_past_tack { 1 } else { 0 }], tenths)
  )

  sailed = track_through(points)
  judgment = verdict.judge(laid, sailed)

  // A first tack around the leeward mark can look like a lap. See Laps in NOTES.md.
  first_beat = track_through(points[..2] + race.leg(0)[..2])
  has_tacked_around = gate.crossings([laid.gates[2]], first_beat).any(each => each.is_forward)
  if next > 0 and has_tacked_around and judgment.sailed_on is not none { return }
  expect judgment.verdict == :wrong(next + 1)

  // She's nearest to the mark where she stops.
  buoy = marks[next].buoy.point
  heading = (y - marks[marks.size - 1].buoy.point.y).sign()
  var finish: Int? = none
  for index in began - 1..points.size - 1 {
    ((x, from_y), (to_x, to_y)) = (points[index], points[index + 1])
    if not (heading * (from_y - y) < 0 <= heading * (to_y - y)) { continue }
    on_line = F64(x) + F64(to_x - x) * F64(y - from_y) / F64(to_y - from_y)
    to_go = (on_line - F64(buoy.x)).hypot(F64(y - buoy.y))
    (last_x, last_y) = points[points.size - 1]
    left = F64(last_x - buoy.x).hypot(F64(last_y - buoy.y))
    is_on_her_way = heading * (buoy.y - y) > 0 and left <= 0.75 * to_go
    if on_line.abs() <= 250.0 and not is_on_her_way { finish = index }
  }

  expect judgment.finish.map(spot => Int(spot.index)) == finish
}

fn part_way(from: (Int, Int), to: (Int, Int), tenths: Int) -> (Int, Int) {
  (from.0 + (to.0 - from.0) * tenths / 10, from.1 + (to.1 - from.1) * tenths / 10)
}

// A mark to pass may be up to 3 km off the leg, and a boat may leave it as far off on either side.
data Passing { offset: Breadth, side: Side, berth: Breadth }
type Breadth = Int where -10 <= it <= 10

fn Passing.x(self) -> Int { 30 * @offset * @offset.abs() }
fn Passing.boat_x(self) -> Int { @x() + 30 * @berth * @berth.abs() + 15 }
fn Passing.is_proper(self) -> Bool { (@boat_x() > @x()) == (@side == :port) }

test "a boat's first mistake is blamed on her way out, however far off she leaves marks to pass" (
  rock: Passing,
  ledge: Passing?,
  cuts_windward: Bool,
  // She may sail home after finishing, to anywhere short of the second mark.
  harbor: (Cell, Cell)?,
) {
  passings = [some(rock), ledge].filter_map(each => each)
  var marks = List<Mark>(), points: Points = [(20, -5), (20, 5)]
  for index, each in passings {
    y = 500 * (index + 1)
    marks.push(mark(:pass, each.x(), y, each.side))
    points += [(each.boat_x(), y - 50), (each.boat_x(), y + 50)]
  }

  marks.push(mark(:round, 0, 2500, :port))
  points += if cuts_windward { [(0, 2470)] } else { [(30, 2500), (0, 2530), (-30, 2500)] }
  way_out = points.size
  points += [(-40, 5), (-40, -5)]
  if harbor is some((x, y)) { points.push((300 * x, 150 * y)) }

  laid = Course(plan_with(marks)) catch _ { return }
  sailed = track_through(points)
  judgment = verdict.judge(laid, sailed)
  if judgment.verdict is :review(_) { return }
  blamed = passings.find_where(each => not each.is_proper()) else passings.size
  if blamed == passings.size and not cuts_windward {
    expect judgment.verdict == Verdict.sailed
    return
  }

  // Marks can be so far apart across the leg that she's near both before she's level with either.
  if went_back_for(laid, [4], points, 1) { return }

  found = mistake.first_mistake(laid, sailed, judgment) else panic("she went wrong")
  expect (found.position, found.fault) == (blamed + 1, :missed)
  expect judgment.start?.index == 0 and judgment.finish?.index == way_out
  expect judgment.string.corrections.is_empty()
  expect found.spot.index < way_out
}

// A lap goes to windward, by any of the wing marks, and down to the leeward mark or the pin.
data Circuit { west: Side?, east: Side?, bottom: Side, is_pin: Bool }
type Circuits = List<Circuit> where 1 <= it.size <= 3

// She takes every mark in order within the margin, and cuts inside those that `cuts` picks. She
// finishes, or stops on her way to any mark but the first.
data CloseRun { circuits: Circuits, cuts: [Bool; 13], tack: Cell, stop: (u8, Tenths)? }

fn CloseRun.plan(self) -> Plan {
  windward = mark(:round, 7, 1000, :port)
  var marks = List<Mark>()
  for each in @circuits {
    marks.push(windward)
    if each.west is some(side) { marks.push(mark(:round, -600, 550, side)) }
    if each.east is some(side) { marks.push(mark(:round, 700, 500, side)) }
    marks.push(
      if each.is_pin {
        mark(:round, -100, 0, each.bottom)
      } else {
        mark(:round, 3, -200, each.bottom)
      }
    )
  }

  Plan { ..plan_with(marks + [windward]), margin: 11 }
}

// Returns how many marks she takes.
fn CloseRun.count(self) -> Int {
  all = @plan().marks.size
  if @stop is some((number, _)) { 1 + Int(number) % (all - 1) } else { all }
}

// Returns her track after the start. If `is_proper`, this is her twin, who cuts no mark.
fn CloseRun.points(self, is_proper: Bool = false) -> Points {
  marks = @plan().marks
  corners = [at(0, 0)] + marks.map(mark => mark.buoy.point) + [at(0, 0)]
  var points = Points()
  for index, each in marks {
    (from, here) = (corners[index], corners[index + 1])
    tack = ((from.x + here.x) / 2 + 50 * @tack, (from.y + here.y) / 2)
    if index == @count() and @stop is some((_, tenths)) {
      return points + [part_way((from.x, from.y), tack, tenths)]
    }

    angle = sweep(from, each, corners[index + 2])
    points += [tack]
      + arc(from, each, if @cuts[index] and not is_proper { angle - tau } else { angle })
  }

  points + [(40, 5), (40, -5)]
}

// With a crossing of the finish line, that can look like a later lap. It's a limit in README.md.
fn CloseRun.goes_by_pin_out_of_turn(self, sailed: Track) -> Bool {
  (marks, pin) = (@plan().marks, at(-100, 0))
  turns = marks[..@count()].count(each => each.buoy.point == pin)
  marks.any(each => each.buoy.point == pin)
    and sailed.visits(pin, 11, track.first_spot, sailed.last_spot()).size > turns
}

test "a boat whose only slips are close calls gets them all, and misses the mark that she stops short of" (
  run: CloseRun,
  stop: (u8, Tenths),
) {
  stopped = CloseRun { ..run, stop }
  laid = Course(stopped.plan()) catch _ { return }
  sailed = track_through([(20, -30), (20, 30)] + stopped.points())
  judgment = verdict.judge(laid, sailed)
  if judgment.verdict is :review(_) { return }
  if stopped.goes_by_pin_out_of_turn(sailed) and judgment.sailed_on is not none { return }

  found = mistake.first_mistake(laid, sailed, judgment) else panic("she didn't finish")
  expect (found.position, found.fault) == (stopped.count() + 1, :missed)
  expect judgment.close_calls.map(call => Int(call.crossing.position))
    == List
      .filled_by(stopped.count(), index => index + 1)
      .filter(position => run.cuts[position - 1])
}

test "close calls at marks don't give a start to a boat that set off without one" (
  run: CloseRun,
  is_early: Bool,
) {
  check_without_start(run, is_early)
}

test "nor does a call that could be a later lap's, for the buoy's other side" {
  first = Circuit { west: none, east: none, bottom: :starboard, is_pin: false }
  second = Circuit { west: :starboard, east: :starboard, bottom: :port, is_pin: false }
  var cuts = [false; 13]
  cuts[1] = true
  cuts[2] = true
  check_without_start(CloseRun { circuits: [first, second], cuts, tack: -6, stop: (2, 1) }, false)
}

fn check_without_start(run: CloseRun, is_early: Bool) {
  laid = Course(Plan { ..run.plan(), gun: 60 }) catch _ { return }
  x = if is_early { 20 } else { 200 }
  sailed = track_through([(x, -30), (x, 30)] + run.points())
  judgment = verdict.judge(laid, sailed)
  if judgment.verdict is :review(_) { return }
  if run.goes_by_pin_out_of_turn(sailed) and judgment.finish is not none { return }

  // Crossing the line on a later lap can be a start, with no margin at all.
  twin = track_through([(x, -30), (x, 30)] + run.points(is_proper: true))
  if verdict.judge(Course(Plan { ..laid.plan, margin: none }), twin).verdict != :wrong(0) { return }
  expect judgment.verdict == :wrong(0)
  expect judgment.close_calls.is_empty()
  expect mistake.first_mistake(laid, sailed, judgment)?.fault
    == if is_early { :early_start } else { :missed }
}

test "sailing home changes nothing for a boat that left out a mark, and got the rest right" (
  race: ClubRace,
  mark_number: u8,
  // She clears the line by either end, and sails straight for a harbor anywhere.
  is_by_pin: Bool,
  harbor: (Cell, Cell),
) {
  marks = race.marks()
  laid = Course(plan_with(marks))
  left_out = Int(mark_number) % marks.size

  // Her way home may go back for a mark of the last lap. A lap of one mark is an extra circle.
  if laid.plan.comeback(left_out + 1) is none { return }
  if left_out > 0 and marks[left_out - 1] == marks[left_out + 1] { return }

  var points: Points = [(10 * race.start, -5), (10 * race.start, 5)]
  for index in 0..marks.size {
    if index != left_out { points += race.leg(index) }
  }

  points += race.finish()
  clear = (if is_by_pin { -150 } else { 150 }, race.finish()[1].1)
  mooring = (300 * harbor.0, 300 * harbor.1)

  // One that ends right by a mark may be rounding it, on a lap that she owes. See README.md.
  if marks.any(each => passes_within(250.0, each.buoy.point, (mooring, mooring)) is not none) {
    return
  }

  [ended, home] = [points, points + [clear, mooring]].map(way => {
    sailed = track_through(way)
    report.describe(laid, sailed, verdict.judge(laid, sailed))
  }) else panic("there are two")

  if ended.headline.contains("(mark {left_out + 1})") and not home.headline.contains("review") {
    expect home == ended
  }
}

type Approach = List<(Cell, Cell)> where 1 <= it.size <= 3

test "a late boat's way in changes nothing, unless it passes the first mark on its required side" (
  race: ClubRace,
  is_one_lap: Bool,
  approach: Approach,
  lapse: Lapse,
  lapse_number: u8,
) {
  // With a downwind finish, a race of one lap has just the windward mark.
  all = race.marks()
  lap = 1 + (all[1..].find(all[0]) else panic("there are two laps"))
  marks = if not is_one_lap {
    all[..]
  } else if race.is_leeward_above_line {
    all[..1]
  } else {
    all[..lap]
  }

  laid = Course(plan_with(marks))
  lapse_at = Int(lapse_number) % marks.size
  var points: Points = [(10 * race.start, -5), (10 * race.start, 5)]
  for index in 0..marks.size {
    points += race.leg(index, if index == lapse_at { lapse } else { none })
  }

  // She comes from anywhere up the course, and goes around the end of the line.
  way_in = approach.map(((x, y)) => (300 * x, 1300 + 100 * y)) + [(300, 50), (300, -50)]
  passes = gate.crossings([laid.gates[1]], track_through(way_in))
  if passes.any(each => each.is_forward) { return }

  late = track_through(way_in + points + race.finish())
  prompt = Track { fixes: copy late.fixes[way_in.size..] }
  [expected, found] = [prompt, late].map(sailed => {
    report.describe(laid, sailed, verdict.judge(laid, sailed)).lines("Boat", sailed)
  }) else panic("there are two")

  if not found[0].contains("review") { expect found == expected }
}
