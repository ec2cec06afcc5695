// Sails a club's race of two or three laps, each of them up and down or around a triangle. The boat
// makes a known mistake, so these tests know which mark has to be blamed, and where.
import math { tau }
import ../course { Buoy, Course, Line, Mark, Plan }
import ../gate { Side }
import ../helpers { Points, at, mark, plan_with, printed, report_of, track_through, visits_to }
import ../mistake
import ../track { Track }
import ../verdict
import ./steering {
  Cell, Slip, Tenths, arc, corners_of, part_way, passes_within, sweep, way_around,
}

pub data ClubRace {
  laps: Laps,
  side: Side,
  // If so, its ray runs across the first leg, and the race ends with a run from the windward mark.
  is_leeward_above_line: Bool,
  // Where the boat crosses the line, and how far she tacks out on each leg.
  start: Cell,
  tack: Cell,
}

pub type Lap = sausage | triangle
pub type Laps = List<Lap> where 2 <= it.size <= 3

pub fn ClubRace.marks(self) -> List<Mark> {
  windward = mark(:round, 7, 1000, @side)
  wing = mark(:round, if @side == :port { -600 } else { 600 }, 550, @side)
  leeward = mark(:round, 3, if @is_leeward_above_line { 200 } else { -200 }, @side)
  var marks = List<Mark>()
  for lap in @laps {
    marks.push(windward)
    if lap == :triangle { marks.push(wing) }
    marks.push(leeward)
  }

  if @is_leeward_above_line { marks.push(windward) }
  marks
}

// After either of these, the mark is still to be rounded.
pub type RoundingSlip = Slip where it is :turns_short | :wrong_way

fn ClubRace.over_start(self) -> Points { [(10 * @start, -5), (10 * @start, 5)] }

// Returns the boat's way to the mark with this index, and around it.
pub fn ClubRace.leg(self, index: Int, slip: Slip? = none) -> Points {
  marks = @marks()
  corners = corners_of(marks)
  (from, here) = (corners[index], corners[index + 1])
  tack: Points = [((from.x + here.x) / 2 + 30 * @tack, (from.y + here.y) / 2)]
  tack + way_around(from, marks[index], sweep(from, marks[index], corners[index + 2]), slip)
}

// Returns her start and her way around this many marks, with any slip at the one with that index.
fn ClubRace.through(self, count: Int, slip: Slip? = none, slip_at: Int = 0) -> Points {
  var points = @over_start()
  for index in 0..count {
    points += @leg(index, if index == slip_at { slip } else { none })
  }

  points
}

// She keeps to the wing's side, as going past the leeward mark backward would be another mistake.
pub fn ClubRace.finish(self) -> Points {
  x = if @side == :port { -40 } else { 40 }
  if @is_leeward_above_line { [(x, 5), (x, -5)] } else { [(x, -5), (x, 5)] }
}

// She goes the wrong way around a mark and on around `reach` more, and then retraces it all.
pub fn ClubRace.unwound(self, index: Int, reach: Int) -> Points {
  var out = @leg(index, :wrong_way)
  for later in index + 1..min(index + 1 + reach, @marks().size) { out += @leg(later) }
  out + out.reversed()
}

// She goes twice around a mark and on around `reach` more, and then retraces all but the first
// time.
fn ClubRace.circled(self, index: Int, reach: Int) -> Points {
  rounding = @leg(index)
  var out = copy rounding
  for later in index + 1..min(index + 1 + reach, @marks().size) { out += @leg(later) }
  rounding + out + out.reversed() + [rounding[rounding.size - 1]]
}

pub type Reach = Int where 0 <= it <= 4

test "the first lasting mistake is blamed where it was made, on any lap" (
  race: ClubRace,
  slip: RoundingSlip,
  slip_number: u8,
  // She may make it again after she's next been to that buoy, and may unwind another anywhere.
  again: u8?,
  unwound: (u8, Reach)?,
) {
  marks = race.marks()
  slip_at = Int(slip_number) % marks.size
  unwound_at = unwound.map(((number, _)) => Int(number) % marks.size)
  var points = race.over_start(), slip_points = (0, 0)
  for index in 0..marks.size {
    if unwound is some((_, reach)) and unwound_at == index { points += race.unwound(index, reach) }

    is_later_lap = marks[..index].find_last_where(each => each == marks[slip_at]) is some(last)
      and last > slip_at
    is_again = is_later_lap and again is some(number) and Int(number) % marks.size == index
    earlier = points.size
    points += race.leg(index, if index == slip_at or is_again { slip } else { none })
    if index == slip_at { slip_points = (earlier, points.size) }
  }

  sailed = track_through(points + race.finish())
  laid = Course(plan_with(marks))
  judgment = verdict.judge(laid, sailed)
  if judgment.verdict is :review(_) { return }
  expect judgment.verdict == :wrong(slip_at + 1)

  // Unwinding may take her back over the start line, or nearer to the mark than her slip did.
  if unwound is not none { return }
  found = mistake.first_mistake(laid, sailed, judgment) else panic("she went wrong")
  expect found.fault == if slip == :wrong_way { :wrong_way } else { :missed }
  expect judgment.start?.index == 0
  expect judgment.string.corrections.is_empty()

  expect slip_points.0 <= found.spot.index < slip_points.1
}

test "a wrong rounding that's unwound anywhere doesn't move the blame for one lasting mistake" (
  race: ClubRace,
  slip: RoundingSlip,
  slip_number: u8,
  mark_number: u8,
  fork_number: u8,
) {
  marks = race.marks()
  slip_at = Int(slip_number) % marks.size
  points = race.through(marks.size, slip, slip_at) + race.finish()

  // She goes straight to any buoy from anywhere in her race, and comes back.
  laid = Course(plan_with(marks))
  fork = Int(fork_number) % points.size
  (visit, unwound) = visits_to(marks[Int(mark_number) % marks.size])
  before = verdict.judge(laid, track_through(points[..=fork] + visit + points[fork..]))
  after = verdict.judge(laid, track_through(points[..=fork] + unwound + points[fork..]))
  expect (after.verdict is :review(_)) == (before.verdict is :review(_))
  expect after.string.due() == before.string.due()
}

// She makes these in leaving a mark, without ever coming near the next.
type LeavingSlip = Slip where it is :turns_back_early | :lap_short | :extra_circle

test "unwinding a wrong rounding of her last mark changes no words, times or place" (
  race: ClubRace,
  slip: LeavingSlip,
  mark_number: u8,
  fork_number: u8,
) {
  marks = race.marks()
  last = Int(mark_number) % (marks.size - 1)
  var points = race.through(last + 1)

  (here, next) = (marks[last].buoy.point, marks[last + 1].buoy.point)
  halfway: Points = [((2 * here.x + 3 * next.x) / 5, (2 * here.y + 3 * next.y) / 5)]
  if slip == :extra_circle { points += arc(next, marks[last], 2.0 * tau) }
  rounded = points.size - 1
  if slip != :lap_short { points += halfway }
  points += race.finish()

  // From anywhere after that she goes to the buoy, and takes as long there whatever she does.
  fork = rounded + Int(fork_number) % (points.size - rounded)
  (visit, unwound) = visits_to(marks[last])
  waited = visit + List.filled(unwound.size - visit.size, visit[0])
  laid = Course(plan_with(marks))
  [before, after] = [waited, unwound].map(stay => {
    report_of(laid, track_through(points[..=fork] + stay + points[fork..]))
  }) else panic("there are two")

  expect (after.headline, after.start, after.finish)
    == (before.headline, before.start, before.finish)

  // Nothing says which of two circles, or of two ways back, is the one that she unwound.
  if before.headline.contains("missed") { expect after.focus == before.focus }
}

// How a boat that has sailed around the course without a start ends up, before she turns back.
type Ending = short_of_line | on_line | over_line

test "sailing the course without a start and retracing it changes neither blame nor times" (
  race: ClubRace,
  ending: Ending,
  slip: RoundingSlip,
  slip_number: u8,
) {
  marks = race.marks()
  slip_at = Int(slip_number) % marks.size
  var around: Points = [(300, -5), (300, 5)]
  for index in 0..marks.size {
    // She keeps outside the line on every lap.
    leg = race.leg(index)[1..]
    if around[around.size - 1].1.sign() != leg[0].1.sign() { around.push((300, 0)) }
    around += leg
  }

  finish = race.finish()
  around += match ending {
    :short_of_line => [finish[0]]
    :on_line => [finish[0], (finish[0].0, 0)]
    :over_line => finish
  }

  laid = Course(plan_with(marks))
  (detour, raced) = (around + around.reversed(), race.through(marks.size, slip, slip_at))
  direct = track_through(raced + finish)
  retraced = track_through(detour + raced + finish)
  (before, after) = (verdict.judge(laid, direct), verdict.judge(laid, retraced))
  if after.verdict is :review(_) { return }
  expect after.verdict == :wrong(slip_at + 1)
  expect after.start?.index == detour.size
  expect after.finish?.index == before.finish.map(spot => spot.index + detour.size)
  expect mistake.first_mistake(laid, retraced, after)?.fault
    == mistake.first_mistake(laid, direct, before)?.fault
}

// How she goes by a buoy each time.
type WaysBy = List<RoundingSlip?> where it.size <= 3

test "what a boat does at an old buoy on her way home doesn't move the blame" (
  race: ClubRace,
  slip_number: u8,
  // She may unwind a wrong rounding or an extra circle at an earlier mark, from this many beyond.
  earlier: (u8, Bool, Reach)?,
  // She turns short of a mark, and sails this many more.
  onward: Reach,
  // Then she goes by that buoy or the one before it, any number of times and on either side.
  is_by_missed_mark: Bool,
  ways_by: WaysBy,
  // Last, she may go around any mark either way, and unwind that.
  unwound: (u8, RoundingSlip?)?,
) {
  marks = race.marks()
  slip_at = Int(slip_number) % marks.size
  last = min(slip_at + onward, marks.size - 1)
  var points = race.over_start()
  for index in 0..slip_at {
    if earlier is some((number, is_circle, reach)) and Int(number) % slip_at == index {
      points += if is_circle {
        race.circled(index, reach)
      } else {
        race.unwound(index, reach) + race.leg(index)
      }
    } else {
      points += race.leg(index)
    }
  }

  points += race.leg(slip_at, :turns_short)
  turn = points.size - 1
  for index in slip_at + 1..=last { points += race.leg(index) }

  // She hasn't moved on from the missed mark unless she has been to the next.
  old_mark = if is_by_missed_mark and last > slip_at { slip_at } else { slip_at - 1 }
  if old_mark >= 0 {
    for way in ways_by { points += race.leg(old_mark, way) }
  }

  if unwound is some((number, slip)) {
    out = race.leg(Int(number) % marks.size, slip)
    points += out + out.reversed() + [points[points.size - 1]]
  }

  sailed = track_through(points + race.finish())
  laid = Course(plan_with(marks))
  judgment = verdict.judge(laid, sailed)
  if judgment.verdict is :review(_) { return }
  expect judgment.verdict == :wrong(slip_at + 1)

  // Until she has moved on, a later approach to the mark may be her nearest.
  if last == slip_at and slip_at < marks.size - 1 { return }
  if unwound is not none and last == slip_at { return }

  // The rule for laps comes first, and goes by where she last passed the next mark.
  if judgment.sailed_on is not none { return }
  found = mistake.first_mistake(laid, sailed, judgment) else panic("she went wrong")
  expect found.fault == :missed

  // Unwinding may take her back over the start line, or nearer to the mark than her slip did.
  if earlier is not none { return }
  expect turn - 1 <= found.spot.index <= turn
  expect judgment.start?.index == 0
  expect judgment.string.corrections.is_empty()
}

test "after a mark is taken the wrong way, unwinding a wrong rounding of the next isn't sailing on" (
  race: ClubRace,
  mark_number: u8,
  // She may first have gone back past the mark before, and right up to this one.
  goes_back: Bool,
  has_rounded_it: Bool,
) {
  marks = race.marks()
  taken = 1 + Int(mark_number) % (marks.size - 2)
  var points = race.through(taken)

  if goes_back {
    out = race.leg(taken - 1).reversed() + visits_to(marks[taken]).0[..1]
    points += out + out.reversed()
  }

  if has_rounded_it { points += race.leg(taken) + race.leg(taken).reversed() }
  points += race.leg(taken, :wrong_way)
  unwinds_from = points.size
  out = race.leg(taken + 1, :wrong_way)
  judgment = verdict.judge(Course(plan_with(marks)), track_through(points + out + out.reversed()))
  expect (judgment.sailed_on?.index else 0) < unwinds_from
}

// Where the finish line crosses the course, in hundreds of meters north of the start.
type Level = Int where 0 <= it <= 8

test "a boat with no mistake only has a finish if she stops soon after crossing the line" (
  race: ClubRace,
  level: Level,
  mark_number: u8,
  is_past_tack: Bool,
  tenths: Tenths,
) {
  marks = race.marks()
  y = 100 * level + 30
  ends = (Buoy { name: "Flag", point: at(-250, y) }, Buoy { name: "Launch", point: at(250, y) })
  laid = Course(Plan { ..plan_with(marks), finish: Line { ends } }) catch _ { return }

  next = Int(mark_number) % marks.size
  var points = race.through(next)
  began = points.size
  if is_past_tack { points += race.leg(next)[..1] }
  points.push(
    part_way(points[points.size - 1], race.leg(next)[if is_past_tack { 1 } else { 0 }], tenths)
  )

  sailed = track_through(points)
  judgment = verdict.judge(laid, sailed)

  // A first tack around the leeward mark can look like a lap. That's a limit in README.md.
  first_beat = track_through(points[..2] + race.leg(0)[..2])
  has_tacked_around = gate.crossings([laid.gates[2]], first_beat).any(each => each.is_forward)
  if next > 0 and has_tacked_around and judgment.sailed_on is not none { return }
  expect judgment.verdict == :wrong(next + 1)

  // She's nearest to the mark where she stops.
  buoy = marks[next].buoy.point
  heading = (y - marks[marks.size - 1].buoy.point.y).sign()
  var finish: Int? = none
  for index in began - 1..points.size - 1 {
    ((x, from_y), (to_x, to_y)) = (points[index], points[index + 1])
    if not (heading * (from_y - y) < 0 <= heading * (to_y - y)) { continue }
    on_line = F64(x) + F64(to_x - x) * F64(y - from_y) / F64(to_y - from_y)
    to_go = (on_line - F64(buoy.x)).hypot(F64(y - buoy.y))
    (last_x, last_y) = points[points.size - 1]
    left = F64(last_x - buoy.x).hypot(F64(last_y - buoy.y))
    is_on_her_way = heading * (buoy.y - y) > 0 and left <= 0.75 * to_go
    if on_line.abs() <= 250.0 and not is_on_her_way { finish = index }
  }

  expect judgment.finish.map(spot => Int(spot.index)) == finish
}

test "sailing home changes nothing for a boat that left out a mark, and got the rest right" (
  race: ClubRace,
  mark_number: u8,
  // She clears the line by either end, and sails straight for a harbor anywhere.
  is_by_pin: Bool,
  harbor: (Cell, Cell),
) {
  marks = race.marks()
  laid = Course(plan_with(marks))
  left_out = Int(mark_number) % marks.size

  // Her way home may go back for a mark of the last lap. A lap of one mark is an extra circle.
  if laid.plan.comeback(left_out + 1) is none { return }
  if left_out > 0 and marks[left_out - 1] == marks[left_out + 1] { return }

  var points = race.over_start()
  for index in 0..marks.size {
    if index != left_out { points += race.leg(index) }
  }

  points += race.finish()
  clear = (if is_by_pin { -150 } else { 150 }, race.finish()[1].1)
  mooring = (300 * harbor.0, 300 * harbor.1)

  // One that ends right by a mark may be rounding it, on a lap that she owes. See README.md.
  if marks.any(each => passes_within(250.0, each.buoy.point, (mooring, mooring)) is not none) {
    return
  }

  ended = report_of(laid, track_through(points))
  home = report_of(laid, track_through(points + [clear, mooring]))
  if ended.headline.contains("(mark {left_out + 1})") and not home.headline.contains("review") {
    expect home == ended
  }
}

type Approach = List<(Cell, Cell)> where 1 <= it.size <= 3

test "a late boat's way in changes nothing, unless it passes the first mark on its required side" (
  race: ClubRace,
  is_one_lap: Bool,
  approach: Approach,
  slip: RoundingSlip,
  slip_number: u8,
) {
  // With a downwind finish, a race of one lap has just the windward mark.
  all = race.marks()
  lap = 1 + (all[1..].find(all[0]) else panic("there are two laps"))
  marks = if not is_one_lap {
    all[..]
  } else if race.is_leeward_above_line {
    all[..1]
  } else {
    all[..lap]
  }

  laid = Course(plan_with(marks))
  slip_at = Int(slip_number) % marks.size
  points = race.through(marks.size, slip, slip_at)

  // She comes from anywhere up the course, and goes around the end of the line.
  way_in = approach.map(((x, y)) => (300 * x, 1300 + 100 * y)) + [(300, 50), (300, -50)]
  passes = gate.crossings([laid.gates[1]], track_through(way_in))
  if passes.any(each => each.is_forward) { return }

  late = track_through(way_in + points + race.finish())
  prompt = Track { fixes: copy late.fixes[way_in.size..] }
  (expected, found) = (printed(laid, prompt), printed(laid, late))
  if not found[0].contains("review") { expect found == expected }
}
