// Tries the rules in NOTES.md on generated races. The grid is coarse, so that fixes often lie right
// on a ray or a line, and the boats often sail at random, so that they make every kind of mistake.
import ./clearing { slow_fewest }
import ./close_call
import ./course { Buoy, Course, Line, Manner, Margin, Mark, Plan }
import ./fields { format_time }
import ./gate { Gate, Side }
import ./geometry { Point }
import ./helpers { Points, at, mark, plan_with, printed, svg_of, track_through, visits_to }
import ./sailing_by
import ./taut
import ./thresholds { Vicinity }
import ./track { Fix, Track }
import ./verdict { Judgment }

type Cell = Int where -5 <= it <= 5
type Cells = List<(Cell, Cell)> where it.size > 0

table Station | x: Int | y: Int {
  north       | 30     | 150
  near        | 30     | 70
  west        | -150   | 90
  south       | -30    | -90
}

data Race {
  first: (Manner, Station, Side),
  second: (Manner, Station, Side)?,
  third: (Manner, Station, Side)?,
  is_two_laps: Bool,
  gun: u8?,
  cells: Cells,
  // If this is set, the boat tries to sail the course, and visits the cells after this many points.
  lost_after: u8?,
}

fn Race.plan(self) -> Plan {
  marks = [some(@first), @second, @third].filter_map(
    entry => entry.map(((manner, station, side)) => mark(manner, station.x, station.y, side))
  )
  laps = if @is_two_laps { 2 } else { 1 }
  Plan { ..plan_with(marks.repeat(laps)), gun: @gun.map(seconds => Int(seconds)) }
}

fn Race.points(self) -> Points {
  wandering = @cells.map(((x, y)) => (60 * x, 60 * y))
  lost_after = @lost_after else return [(60, -60)] + wandering

  gates = Course(@plan()).gates
  route = gates.flat_map(target => across(target))
  fork = Int(lost_after) % (route.size + 1)
  route[..fork] + wandering + route[fork..]
}

// Returns a step on the grid that crosses the gate forward: around a mark's cell, or over a line.
fn across(target: Gate) -> Points {
  (x, y) = (target.buoy.x.floor_div(60) * 60, target.buoy.y.floor_div(60) * 60)
  ring: Points = if target.shape == :ray {
    [(x, y), (x + 60, y), (x + 60, y + 60), (x, y + 60), (x, y)]
  } else {
    [(60, -60), (60, 60)]
  }

  both_ways = ring + ring.reversed()
  crossing = gate.crossings([target], track_through(both_ways))
      .first_where(each => each.is_forward)?.spot
    else panic("the ring goes around the mark")
  copy both_ways[crossing.index..=crossing.index + 1]
}

// Seconds after a fix. The boat moves a whole number of meters in each.
type Second = Int where 0 <= it <= 60

test "adding points along the track changes nothing that is printed" (
  race: Race,
  added: List<Second>,
) {
  laid = Course(race.plan()) catch _ { return }
  expect_same_with_fixes(laid, race.points(), added)
}

test "adding a point on a line that's both the start and the finish changes nothing that is printed" {
  marks = [
    mark(:round, -30, -90, :starboard),
    mark(:pass, 30, 70, :port),
    mark(:round, 30, 150, :port),
  ]
  wandering: Points = [
    (60, 60),
    (60, -60),
    (0, -120),
    (-300, 300),
    (180, 0),
    (0, -120),
    (-60, -120),
  ]
  home: Points = [(60, 60), (60, 120), (60, 180), (0, 180), (60, 60), (60, -60)]
  expect_same_with_fixes(Course(plan_with(marks)), wandering + home, [30])
}

fn expect_same_with_fixes(laid: Course, points: Points, added: [Second]) {
  sailed = track_through(points)
  var fixes: List<Fix> = [sailed.fixes[0]]
  for index in 1..sailed.fixes.size {
    (from, to) = (sailed.fixes[index - 1], sailed.fixes[index])
    for second in added.sorted() {
      x = from.point.x + (to.point.x - from.point.x) / 60 * second
      y = from.point.y + (to.point.y - from.point.y) / 60 * second
      fixes.push(Fix { time: from.time + second, point: at(x, y) })
    }

    fixes.push(to)
  }

  expect printed(laid, Track { fixes }) == printed(laid, sailed)
}

test "a warm-up changes nothing that is printed for a boat that isn't over the line at the gun" (
  race: Race,
  cells: Cells,
  practices: Bool,
) {
  var warm_up: Points = cells.map(((x, y)) => (60 * x, 60 * y))
  if practices { warm_up += [(60, -60), (60, 60), (180, 60), (180, -60)] }
  laid = Course(Plan { ..race.plan(), gun: 60 * warm_up.size }) catch _ { return }
  whole = track_through(warm_up + race.points())
  from_gun = Track { fixes: copy whole.fixes[warm_up.size..] }
  at_gun = from_gun.fixes[0].point
  if laid.gates[0].lead(at_gun) > 0 or verdict.judge(laid, whole).verdict is :review(_) { return }

  // If the gun finds her on a line or a ray, she may cross it just then by reaching it.
  if laid.gates.any(each => each.lead(at_gun) == 0) { return }
  expect printed(laid, whole) == printed(laid, from_gun)
}

// The boat leaves her `direct` way after the point at `fork`, ends up `outward`, and retraces that.
data Detour { direct: Points, fork: Int, outward: Points }

fn Detour.away(self) -> Track { track_through(@outward[@fork..]) }
fn Detour.out_and_back(self) -> Points { @outward + @outward[@fork..].reversed() }
fn Detour.retraced(self) -> Points { @out_and_back() + @direct[@fork..] }

// Returns which gate is due on her plain string at the fork, and after each crossing on the way
// out.
fn Detour.due_gates(self, laid: Course) -> List<Int> {
  crossings = gate.crossings(laid.gates, track_through(@outward))
  at_fork = crossings.count(crossing => crossing.spot.index < @fork)
  List.filled_by(crossings.size - at_fork + 1, count => {
    taut.pull_tight(laid.gates.size, crossings[..at_fork + count]).due()
  })
}

test "a detour that is retraced leaves the verdict as it was" (
  race: Race,
  cells: Cells,
  fork_number: u8,
) {
  laid = Course(Plan { ..race.plan(), gun: none }) catch _ { return }
  direct = race.points()
  fork = Int(fork_number) % direct.size
  outward = direct[..=fork] + cells.map(((x, y)) => (60 * x, 60 * y))
  detour = Detour { direct, fork, outward }
  before = verdict.judge(laid, track_through(direct))
  after = verdict.judge(laid, track_through(detour.retraced()))

  // A boat that's sent for review still has a string, which gives her times.
  hits_buoy = laid.plan.buoys.any(buoy => visits(outward[fork..], buoy.point))
  expect (after.verdict is :review(_)) == (before.verdict is :review(_) or hits_buoy)

  // A detour is more than that if the boat finishes on it, or makes or undoes her start.
  due_gates = detour.due_gates(laid)
  if due_gates.has(laid.gates.size) {
    expect after.string.is_finished()
  } else if not due_gates.has(0) or gate.crossings([laid.gates[0]], detour.away()).is_empty() {
    expect after.string.is_finished() == before.string.is_finished()
    expect after.string.due() == before.string.due()
      or detour.may_move_start_or_finish(laid)
      or detour.may_move_lap(laid, before, after)
      or detour.may_move_on(laid, after)
  }
}

// The rules for blame can leave out what kept her from starting or finishing on the detour.
fn Detour.may_move_start_or_finish(self, laid: Course) -> Bool {
  lines = [laid.gates[0], laid.gates[laid.gates.size - 1]]
  if gate.crossings(lines, @away()).is_empty() { return false }

  crossings = gate.crossings(laid.gates, track_through(@retraced()))
  var next = 1
  for crossing in crossings {
    if crossing.position == next and crossing.is_forward { next += 1 }
  }

  has_crossed_every_ray = next > laid.plan.marks.size
  has_crossed_every_ray or @due_gates(laid).any(due => due <= 1)
}

fn Detour.may_move_lap(self, laid: Course, before: Judgment, after: Judgment) -> Bool {
  // The rule for laps goes by where she came nearest to a mark, which a detour can change. But the
  // detour's own wrong rounding is never what it blames.
  if comes_nearest(@away(), laid, track_through(@direct), before) { return true }
  out_and_back = @out_and_back()
  is_blamed = after.string.strays.any(stray => @fork <= stray.spot.index < out_and_back.size)
  if comes_nearest(@away(), laid, track_through(out_and_back), after) and not is_blamed {
    return true
  }

  [before, after].any(judgment => goes_back_past_neighbor(@away(), laid, judgment))
}

// Going back past a mark next to the one that the rule for laps blames, and passing it again, can
// begin the leg or the lap afresh. See the limit in README.md on crossing a ray three times.
fn goes_back_past_neighbor(detour: Track, laid: Course, judgment: Judgment) -> Bool {
  judgment.sailed_on is not none
    and gate.crossings(laid.gates, detour)
      .any(each => (each.position - judgment.string.due()).abs() == 1)
}

fn Detour.may_move_on(self, laid: Course, after: Judgment) -> Bool {
  is_unwound = not after.string.strays.any(stray => @fork <= stray.spot.index < @outward.size)
  for position in 1..laid.plan.marks.size {
    if not (moves_on(laid, @direct, position) or moves_on(laid, @retraced(), position)) { continue }

    // How near the detour comes to a mark may decide the blame, as some of the way back may then be
    // sailing by. But a wrong rounding on the way out still has to be unwound.
    if is_unwound and comes_near_either(@away(), laid.plan, position) { return true }

    // It may pass the next mark after the old one. If she then sails by both, there's no telling
    // which of her crossings retrace which. See the limit in README.md on crossing a ray three
    // times.
    if [position, position + 1].all(each => @is_crossed_on_and_after(laid.gates[each])) {
      return true
    }
  }

  false
}

fn Detour.is_crossed_on_and_after(self, ray: Gate) -> Bool {
  [@away(), track_through(@direct[@fork..])].all(part => gate.crossings([ray], part).size > 0)
}

fn moves_on(laid: Course, points: Points, position: Int) -> Bool {
  sailed = track_through(points)
  counted = sailing_by.leave_out(
    laid,
    sailed,
    gate.crossings(laid.gates, sailed),
    sailing_by.pairs_with_drawing_level(laid),
  )
  counted.approach(sailed, position, track.first_spot) is not none
}

// Whether the detour comes near this mark or the next, as the distance between those two has it.
fn comes_near_either(detour: Track, plan: Plan, position: Int) -> Bool {
  (buoy, next) = (plan.point(position), plan.point(position + 1))
  (first, last) = (track.first_spot, detour.last_spot())
  Vicinity { buoy, other: next }.spot_on_first_visit(detour, first, last) is not none
    or Vicinity { buoy: next, other: buoy }.spot_on_first_visit(detour, first, last) is not none
}

// Whether the boat sailed on from a mark, and the detour comes as near to it as any of `sailed`
// that is on the leg to it.
fn comes_nearest(detour: Track, laid: Course, sailed: Track, judgment: Judgment) -> Bool {
  next_mark = judgment.sailed_on else return false
  since = judgment.string.passed.last()?.spot else panic("she started")
  end = sailed.last_spot()
  if end.is_before(since) { return false }

  buoy = laid.plan.point(judgment.string.due())
  on_leg = sailed.nearest(buoy, since, if end.is_before(next_mark) { end } else { next_mark })
  on_detour = detour.nearest(buoy, track.first_spot, detour.last_spot())
  not sailed.distance(on_leg, buoy).is_less_than(detour.distance(on_detour, buoy))
}

// The test above lets a detour off for coming near a mark. Here the boat is as near without one.
test "a wrong rounding that's unwound on the spot leaves the verdict as it was" (
  race: Race,
  mark_number: u8,
  fork_number: u8,
) {
  check_unwinding(race, mark_number, fork_number)
}

fn two_laps_of(marks: [(Station, Side); 3], cells: Cells, lost_after: u8) -> Race {
  [first, second, third] =
    marks.map(((station, side)) => (Manner.round, station, side)) else panic("there are three")
  Race { first, second, third, is_two_laps: true, gun: none, cells, lost_after }
}

test "unwinding on the spot leaves the verdict at the last mark of a lap, once she's on the next" {
  race = two_laps_of(
    [(:west, :starboard), (:south, :starboard), (:north, :port)],
    [(-2, 1), (1, 1)],
    163,
  )
  check_unwinding(race, 158, 244)
}

test "unwinding on the spot leaves the verdict at a buoy that she later sails by" {
  cells: Cells = [(4, -5), (3, 0), (4, 3), (5, 0), (1, 4), (-4, 2), (1, -5)]
  check_unwinding(
    two_laps_of([(:south, :starboard), (:near, :starboard), (:north, :port)], cells, 202),
    45,
    170,
  )
}

fn check_unwinding(race: Race, mark_number: u8, fork_number: u8) {
  laid = Course(Plan { ..race.plan(), gun: none }) catch _ { return }
  points = race.points()
  fork = Int(fork_number) % points.size
  (visit, unwound) = visits_to(laid.plan.marks[Int(mark_number) % laid.plan.marks.size])
  before = verdict.judge(laid, track_through(points[..=fork] + visit + points[fork + 1..]))
  after = verdict.judge(laid, track_through(points[..=fork] + unwound + points[fork + 1..]))

  expect (after.verdict is :review(_)) == (before.verdict is :review(_))
  expect after.string.is_finished() == before.string.is_finished()

  circle = track_through(unwound[visit.size..])
  expect after.string.due() == before.string.due()
    or [before, after].any(judgment => goes_back_past_neighbor(circle, laid, judgment))
}

// Steps along each straight part of the track, stopping wherever both coordinates are whole.
fn visits(points: Points, buoy: Point) -> Bool {
  for index in 1..points.size {
    ((x, y), (to_x, to_y)) = (points[index - 1], points[index])
    stops = max((to_x - x).gcd(to_y - y), 1)
    for stop in 0..=stops {
      if at(x + (to_x - x) / stops * stop, y + (to_y - y) / stops * stop) == buoy { return true }
    }
  }

  false
}

test "a track is sent for review just when it visits a buoy" (race: Race) {
  laid = Course(race.plan()) catch _ { return }
  expect (verdict.judge(laid, track_through(race.points())).verdict is :review(_))
    == laid.plan.buoys.any(buoy => visits(race.points(), buoy.point))
}

// A mirror along a diagonal, and a change of scale that reaches the edges of the map.
const scale = 333_333

fn mirrored(buoy: Buoy) -> Buoy {
  Buoy { ..buoy, point: at(scale * buoy.point.y, scale * buoy.point.x) }
}

test "a huge mirror image of a race has the same result" (race: Race) {
  plan = race.plan()
  laid = Course(plan) catch _ { return }
  line = Line { ends: (mirrored(plan.start.ends.0), mirrored(plan.start.ends.1)) }
  marks = plan.marks.map(mark => {
    Mark {
      ..mark,
      buoy: mirrored(mark.buoy),
      side: if mark.side == :port { :starboard } else { :port },
    }
  })

  image = Course(Plan { ..plan, buoys: plan.buoys.map(mirrored), start: line, marks, finish: line })
  image_track = track_through(race.points().map(((x, y)) => (scale * y, scale * x)))

  // The side and the place are meant to differ.
  without_sides = printed(laid, track_through(race.points())).map(text => unplaced(text))
  expect printed(image, image_track).map(text => unplaced(text)) == without_sides
}

fn unplaced(line: Str) -> Text { line.cut_text(" at (").0.cut_text(" left to").0 }

test "every race can be drawn" (race: Race) {
  laid = Course(race.plan()) catch _ { return }
  sailed = track_through(race.points())
  svg = svg_of(laid, sailed)
  expect not svg.contains("NaN") and not svg.contains("inf")
  expect svg.count("<svg") == if verdict.judge(laid, sailed).verdict is :sailed { 2 } else { 3 }
}

// The grid's steps pass 30 m from most buoys, and 20 m from the line's ends.
table Leeway | meters: Margin {
  small      | 20
  exact      | 30
  wide       | 45
  widest     | 100
}

fn Race.with_margin(self, leeway: Leeway) -> Plan { Plan { ..@plan(), margin: leeway.meters } }

// She leaves out some of the points that would take her around the course.
fn Race.cutting(self, skipped: [u8]) -> Points {
  var points = @points()
  for number in skipped {
    if points.size > 1 { _ = points.remove(Int(number) % points.size) }
  }

  points
}

type Skipped = List<u8> where it.size <= 4

test "with a margin, adding points changes nothing that is printed" (
  race: Race,
  leeway: Leeway,
  skipped: Skipped,
  added: List<Second>,
) {
  laid = Course(race.with_margin(leeway)) catch _ { return }
  expect_same_with_fixes(laid, race.cutting(skipped), added)
}

test "a margin changes nothing unless she'd be called wrong, and never clears her" (
  race: Race,
  leeway: Leeway,
  skipped: Skipped,
) {
  strict = Course(race.plan()) catch _ { return }
  (lenient, sailed) = (Course(race.with_margin(leeway)), track_through(race.cutting(skipped)))
  if verdict.judge(strict, sailed).verdict is :wrong(_) {
    expect verdict.judge(lenient, sailed).verdict is :wrong(_) | :too_close
  } else {
    expect printed(lenient, sailed) == printed(strict, sailed)
    expect svg_of(lenient, sailed) == svg_of(strict, sailed)
  }
}

test "a boat is too close to call just if some choice of close calls would clear her" (
  race: Race,
  leeway: Leeway,
  skipped: Skipped,
) {
  laid = Course(race.with_margin(leeway)) catch _ { return }
  sailed = track_through(race.cutting(skipped))
  judgment = verdict.judge(laid, sailed)
  if judgment.verdict is :sailed | :review(_) { return }

  var all = judgment.racing + close_call.offers(laid, sailed).map(offer => offer.crossing)
  all.sort_with((a, b) => a.is_before(b))
  fewest = slow_fewest(taut.pull_tight(laid.gates.size, []), [], all)
  listed = judgment.close_calls.map(call => call.crossing)
  expect (judgment.verdict is :too_close) == (fewest is not none)
  if fewest is some(calls) { expect listed == calls }

  // A wrong boat has none past her mistake, and no gate has two.
  if judgment.verdict is :wrong(blamed) { expect listed.all(call => call.position <= blamed) }
  expect Set.of(listed.map(call => call.position)).size == listed.size
}

test "a margin works at the edges of the map" (race: Race, cells: Cells) {
  marks = race.plan().marks.map(mark => Mark { ..mark, buoy: mirrored(mark.buoy) })
  line = Line { ends: (mirrored(race.plan().start.ends.0), mirrored(race.plan().start.ends.1)) }
  laid = Course(Plan {
    ..race.with_margin(:widest),
    buoys: [],
    start: line,
    marks,
    finish: line,
  }) catch _ {
    return
  }

  // She goes far out, and back to within the margin of each buoy in turn.
  var points: Points = [(-7, 3), (53, 11)]
  for index, (x, y) in cells {
    buoy = laid.gates[index % laid.gates.size].buoy
    points += [(60 * scale * x, 60 * scale * y), (buoy.x + 9 * x, buoy.y + 9 * y + 1)]
  }

  expect_same_with_fixes(laid, points, [0])
}

// A race with a limit, which may be at a fix, between two, or after the last.
data Limited { race: Race, leeway: Leeway?, skipped: Skipped, minute: u8, second: Second? }

fn Limited.track(self) -> Track { track_through(@race.cutting(@skipped)) }

fn Limited.limit(self) -> Int {
  time = 60 * (Int(@minute) % @track().fixes.size) + (@second else 0)
  if @race.gun is some(gun) { max(time, Int(gun) + 1) } else { time }
}

fn Limited.without_limit(self) -> Course {
  Course(Plan { ..@race.plan(), margin: @leeway.map(leeway => leeway.meters) })
}

fn Limited.course(self) -> Course { Course(Plan { ..@without_limit().plan, limit: @limit() }) }

// Returns the track that she'd have if her tracker were turned off at the limit.
fn Limited.cut_track(self) -> Track {
  (all, limit) = (@track().fixes, @limit())
  var fixes = all.filter(fix => fix.time <= limit)
  from = fixes[fixes.size - 1]
  if all.get(fixes.size) is some(to) and from.time < limit {
    x = from.point.x + (to.point.x - from.point.x) / 60 * (limit - from.time)
    y = from.point.y + (to.point.y - from.point.y) / 60 * (limit - from.time)
    fixes.push(Fix { time: limit, point: at(x, y) })
  }

  Track { fixes }
}

test "with a limit, a boat gets the result of a track that ends there" (limited: Limited) {
  laid = limited.course() catch _ { return }
  (sailed, cut) = (limited.track(), limited.cut_track())
  is_review = verdict.judge(laid, sailed).verdict is :review(_)
  expect is_review
    == laid.plan.buoys.any(buoy => visits(limited.race.cutting(limited.skipped), buoy.point))

  // A boat that goes through a buoy gets no close calls, and that's the place that's pointed out.
  plan = limited.without_limit().plan
  open = Course(if is_review { Plan { ..plan, margin: none } } else { plan })
  var expected = printed(open, cut)
  if is_review {
    // Her times are those of a track that ends there and needs review too.
    buoys = plan.buoys + [Buoy { name: "Mooring", point: cut.fixes[0].point }]
    expect printed(laid, sailed)[1..3] == printed(Course(Plan { ..open.plan, buoys }), cut)[1..3]
    expect printed(laid, sailed)[0] == printed(open, sailed)[0]
    expect printed(laid, sailed)[3] == printed(open, sailed)[3]
    return
  }

  Fix { time, point } = cut.fixes[cut.fixes.size - 1]
  if verdict.judge(open, cut).verdict is :wrong(_) and time == limited.limit() {
    expected.insert(3, "  limit      {format_time(time)} at ({point.x}, {point.y})")
  }

  expect printed(laid, sailed) == expected
}

test "nothing that a wrong boat sails after the limit is in her picture" (limited: Limited) {
  laid = limited.course() catch _ { return }
  if verdict.judge(laid, limited.track()).verdict is not :wrong(_) { return }

  // This has the same step at the limit, so that both are drawn with the same rounding.
  shorter = Track { fixes: limited.track().fixes.filter(fix => fix.time < limited.limit() + 60) }
  expect svg_of(laid, limited.track()) == svg_of(laid, shorter)
}

test "a limit changes nothing for a cleared boat that finishes by it" (race: Race, spare: u8) {
  open = Course(race.plan()) catch _ { return }
  sailed = track_through(race.points())
  judgment = verdict.judge(open, sailed)
  if judgment.verdict is not :sailed { return }

  finish = sailed.time_at(judgment.finish else panic("she's cleared"))
  laid = Course(Plan { ..race.plan(), limit: finish + 1 + Int(spare) })
  expect printed(laid, sailed) == printed(open, sailed)
  expect svg_of(laid, sailed) == svg_of(open, sailed)
}

test "with a limit, adding points changes nothing that is printed" (
  limited: Limited,
  added: List<Second>,
) {
  laid = limited.course() catch _ { return }
  expect_same_with_fixes(laid, limited.race.cutting(limited.skipped), added)
}
