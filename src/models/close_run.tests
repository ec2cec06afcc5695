// Sails laps of any shape with close calls at any marks. The boat's only fault is to stop short, or
// to set off without a start.
import ../course { Course, Mark, Plan }
import ../gate { Side }
import ../helpers { Points, at, mark, plan_with, track_through }
import ../mistake
import ../track { Track }
import ../verdict
import ./steering { Cell, Slip, Tenths, corners_of, part_way, sweep, way_around }

// A lap goes to windward, by any of the wing marks, and down to the leeward mark or the pin.
data Circuit { west: Side?, east: Side?, bottom: Side, is_pin: Bool }
type Circuits = List<Circuit> where 1 <= it.size <= 3

// She takes every mark in order within the margin, and cuts inside those that `cuts` picks. She
// finishes, or stops on her way to any mark but the first.
data CloseRun { circuits: Circuits, cuts: [Bool; 13], tack: Cell, stop: (u8, Tenths)? }

fn CloseRun.plan(self) -> Plan {
  windward = mark(:round, 7, 1000, :port)
  var marks = List<Mark>()
  for each in @circuits {
    marks.push(windward)
    if each.west is some(side) { marks.push(mark(:round, -600, 550, side)) }
    if each.east is some(side) { marks.push(mark(:round, 700, 500, side)) }
    marks.push(
      if each.is_pin {
        mark(:round, -100, 0, each.bottom)
      } else {
        mark(:round, 3, -200, each.bottom)
      }
    )
  }

  Plan { ..plan_with(marks + [windward]), margin: 11 }
}

// Returns how many marks she takes.
fn CloseRun.count(self) -> Int {
  all = @plan().marks.size
  if @stop is some((number, _)) { 1 + Int(number) % (all - 1) } else { all }
}

// Returns her track after the start. If `is_proper`, this is her twin, who cuts no mark.
fn CloseRun.points(self, is_proper: Bool = false) -> Points {
  marks = @plan().marks
  corners = corners_of(marks)
  var points = Points()
  for index, each in marks {
    (from, here) = (corners[index], corners[index + 1])
    tack = ((from.x + here.x) / 2 + 50 * @tack, (from.y + here.y) / 2)
    if index == @count() and @stop is some((_, tenths)) {
      return points + [part_way((from.x, from.y), tack, tenths)]
    }

    slip: Slip? = if @cuts[index] and not is_proper { :cuts_inside } else { none }
    points += [tack] + way_around(from, each, sweep(from, each, corners[index + 2]), slip)
  }

  points + [(40, 5), (40, -5)]
}

// With a crossing of the finish line, that can look like a later lap. It's a limit in README.md.
fn CloseRun.goes_by_pin_out_of_turn(self, sailed: Track) -> Bool {
  (marks, pin) = (@plan().marks, at(-100, 0))
  turns = marks[..@count()].count(each => each.buoy.point == pin)
  marks.any(each => each.buoy.point == pin)
    and sailed.visits(pin, 11, track.first_spot, sailed.last_spot()).size > turns
}

test "a boat whose only slips are close calls gets them all, and misses the mark that she stops short of" (
  run: CloseRun,
  stop: (u8, Tenths),
) {
  stopped = CloseRun { ..run, stop }
  laid = Course(stopped.plan()) catch _ { return }
  sailed = track_through([(20, -30), (20, 30)] + stopped.points())
  judgment = verdict.judge(laid, sailed)
  if judgment.verdict is :review(_) { return }
  if stopped.goes_by_pin_out_of_turn(sailed) and judgment.sailed_on is not none { return }

  found = mistake.first_mistake(laid, sailed, judgment) else panic("she didn't finish")
  expect (found.position, found.fault) == (stopped.count() + 1, :missed)
  expect judgment.close_calls.map(call => Int(call.crossing.position))
    == List
      .filled_by(stopped.count(), index => index + 1)
      .filter(position => run.cuts[position - 1])
}

test "close calls at marks don't give a start to a boat that set off without one" (
  run: CloseRun,
  is_early: Bool,
) {
  check_without_start(run, is_early)
}

test "a call that could be a later lap's, for the buoy's other side, gives no start to a boat without one" {
  first = Circuit { west: none, east: none, bottom: :starboard, is_pin: false }
  second = Circuit { west: :starboard, east: :starboard, bottom: :port, is_pin: false }
  var cuts = [false; 13]
  cuts[1] = true
  cuts[2] = true
  check_without_start(CloseRun { circuits: [first, second], cuts, tack: -6, stop: (2, 1) }, false)
}

fn check_without_start(run: CloseRun, is_early: Bool) {
  laid = Course(Plan { ..run.plan(), gun: 60 }) catch _ { return }
  x = if is_early { 20 } else { 200 }
  sailed = track_through([(x, -30), (x, 30)] + run.points())
  judgment = verdict.judge(laid, sailed)
  if judgment.verdict is :review(_) { return }
  if run.goes_by_pin_out_of_turn(sailed) and judgment.finish is not none { return }

  // Crossing the line on a later lap can be a start, with no margin at all.
  twin = track_through([(x, -30), (x, 30)] + run.points(is_proper: true))
  if verdict.judge(Course(Plan { ..laid.plan, margin: none }), twin).verdict != :wrong(0) { return }
  expect judgment.verdict == :wrong(0)
  expect judgment.close_calls.is_empty()
  expect mistake.first_mistake(laid, sailed, judgment)?.fault
    == if is_early { :early_start } else { :missed }
}
