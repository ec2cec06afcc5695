// Sails a club's race with close calls and at most one real mistake. The boat is compared with a
// twin, who passes properly wherever she comes close.
import ../course { Buoy, Course, Line, Mark, Plan }
import ../helpers { Points, at, track_through }
import ../report
import ../track { Track }
import ../verdict
import ./club_race { ClubRace, Reach, RoundingSlip }
import ./steering { Slip }

// How a boat takes a line, if she comes within the margin of taking it properly.
type WayOverLine = inside | outside_pin | outside_committee

// Returns her way over the line from this `y`. She comes and goes by the same points either way,
// and keeps close to the end, so that she crosses the same rays.
fn WayOverLine.points(self, y: Int, is_proper: Bool) -> Points {
  if self == :inside { return [(40, y), (40, -y)] }
  side = if self == :outside_pin { -1 } else { 1 }
  x = side * if is_proper { 129 } else { 131 }
  [(side * 131, y), (x, y), (x, -y), (side * 131, -y)]
}

// No close call makes up for these.
type LastingSlip = Slip where it is :turns_short | :wrong_way | :extra_circle | :retires

// She cuts inside the marks that `cuts` picks, by about 10 m. `slip` is at one of the others.
data CloseRace {
  race: ClubRace,
  cuts: [Bool; 10],
  start: WayOverLine,
  finish: WayOverLine,
  slip: (u8, LastingSlip)?,
}

fn CloseRace.slip_at(self) -> Int? { @slip.map(((number, _)) => Int(number) % @race.marks().size) }

fn CloseRace.plan(self) -> Plan {
  // No mark's ray runs right by an end of this line, where it would come between the two boats.
  marks = @race.marks()
  line = Line {
    ends: (Buoy { name: "Pin", point: at(-130, 0) }, Buoy { name: "Committee", point: at(130, 0) }),
  }

  buoys = [line.ends.0, line.ends.1] + marks.map(mark => mark.buoy)
  Plan { buoys, gun: none, start: line, marks, finish: line }
}

// If `is_proper`, this is her twin, who passes properly wherever she comes close. Before a mark,
// she may go wide around it the wrong way and on around some more, and retrace that.
fn CloseRace.sailed(self, is_proper: Bool, unwound: (u8, Reach)? = none) -> Track {
  marks = @race.marks()
  var points: Points = @start.points(-1, is_proper)
  for index in 0..marks.size {
    if unwound is some((number, reach)) and Int(number) % marks.size == index {
      points += widened(@race.unwound(index, reach), marks)
    }

    slip: Slip? = if @slip is some((_, lasting)) and @slip_at() == index {
      lasting
    } else if @cuts[index] and not is_proper {
      :cuts_inside
    } else {
      none
    }

    if slip == :retires { return track_through(points + @race.leg(index)[..1]) }
    points += @race.leg(index, slip)
  }

  // She keeps clear of the leeward mark on a run to the finish.
  finish = @race.finish()
  track_through(points + finish[..1] + @finish.points(finish[0].1.sign(), is_proper))
}

test "a boat that comes close gets the result of her twin, and a line for each call before a mistake" (
  close: CloseRace,
) {
  plan = close.plan()
  (strict, lenient) = (Course(plan), Course(Plan { ..plan, margin: 11 }))
  (twin, sailed) = (close.sailed(is_proper: true), close.sailed(is_proper: false))
  (expected, judgment) = (verdict.judge(strict, twin), verdict.judge(lenient, sailed))
  if expected.verdict is :review(_) or judgment.verdict is :review(_) { return }

  var needed: List<Size> = if close.start == :inside { [] } else { [0] }
  for index in 0..(close.slip_at() else plan.marks.size) {
    if close.cuts[index] { needed.push(index + 1) }
  }

  if close.slip is none and close.finish != :inside { needed.push(plan.finish_position()) }

  expect judgment.close_calls.map(call => call.crossing.position) == needed
  expect judgment.verdict
    == if close.slip is none and needed.size > 0 { :too_close } else { expected.verdict }

  (got, wanted) =
    (report.describe(lenient, sailed, judgment), report.describe(strict, twin, expected))
  expect (got.start, got.finish, got.corrections)
    == (wanted.start, wanted.finish, wanted.corrections)
  if close.slip is not none {
    expect got.headline == wanted.headline
    expect got.focus.map(focus => sailed.fix_at(focus.spot))
      == wanted.focus.map(focus => twin.fix_at(focus.spot))
  }
}

// Moves the points that go around a mark out to three times as far from it.
fn widened(points: Points, marks: [Mark]) -> Points {
  points.map(((x, y)) => {
    near = marks.first_where(
      each => (each.buoy.point.x - x).abs() + (each.buoy.point.y - y).abs() < 20
    ) else return (x, y)
    (3 * x - 2 * near.buoy.point.x, 3 * y - 2 * near.buoy.point.y)
  })
}

test "a boat that comes close is blamed as her twin is, after unwinding a wrong rounding further off" (
  close: CloseRace,
  slip: (u8, RoundingSlip),
  mark_number: u8,
  rounds_next: Bool,
) {
  // Any further, and her pass of the next mark could stand in for a call. See README.md.
  unwound: (u8, Reach) = (mark_number, if rounds_next { 1 } else { 0 })

  // At the mark where she also goes wrong, nothing says which two crossings were the detour.
  count = close.race.marks().size
  if Int(mark_number) % count == Int(slip.0) % count { return }

  // Without a start of her own, crossing the line on her detour could be one.
  slipped = CloseRace { ..close, start: :inside, slip: (slip.0, slip.1) }
  found = verdict.judge(Course(Plan { ..close.plan(), margin: 11 }), slipped.sailed(false, unwound))
  expected = verdict.judge(Course(close.plan()), slipped.sailed(true, unwound))
  if found.verdict is :review(_) or expected.verdict is :review(_) { return }
  expect found.verdict == expected.verdict
}
