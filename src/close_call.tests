import ./course { Plan }
import ./helpers { Points, at, mark, plan_with, track_through }
import ./track { Fix }

// The line is from (-100, 0) to (100, 0), and a step takes a minute.
fn up_and_back(gun: Int?) -> Plan {
  Plan {
    ..plan_with([mark(:round, 0, 1000, :port)]),
    gun: gun.map(time => track.Time(time)),
    margin: 10,
  }
}

// Returns the gate, the time and the distance of each.
fn offered(plan: Plan, points: Points) -> List<(Int, Int, Int)> {
  sailed = track_through(points)
  offers(Course(plan), sailed).map(
    call => (Int(call.crossing.position), Int(sailed.time_at(call.crossing.spot)), call.meters)
  )
}

test "exactly the margin is within it, and the track between points counts" {
  expect offered(up_and_back(none), [(30, 990), (-30, 990)]) == [(1, 30, 10)]
  expect offered(up_and_back(none), [(30, 989), (-30, 989)]) == []
  expect offered(up_and_back(none), [(30, 990), (-30, 989)]) == []
  expect offered(Plan { ..up_and_back(none), margin: none }, [(30, 999), (-30, 999)]) == []
}

test "a visit lasts until she leaves the margin, and counts where it first comes nearest" {
  expect offered(up_and_back(none), [(0, 900), (0, 995), (0, 990), (0, 995), (0, 900)])
    == [(1, 60, 5)]
  expect offered(up_and_back(none), [(0, 900), (0, 995), (0, 990), (1, 996), (0, 900)])
    == [(1, 180, 5)]
  expect offered(up_and_back(none), [(0, 900), (0, 995), (0, 989), (0, 996), (0, 900)])
    == [(1, 60, 5), (1, 180, 4)]
}

test "a visit only counts from the gun on" {
  points: Points = [(6, 996), (-54, 996)]
  expect offered(up_and_back(3), points) == [(1, 6, 4)]
  expect offered(up_and_back(9), points) == [(1, 9, 5)]
  expect offered(up_and_back(16), points) == []
  expect offered(up_and_back(60), [(0, 900), (0, 995)]) == [(1, 60, 5)]
  expect offered(up_and_back(61), [(0, 900), (0, 995)]) == []
}

test "either end of a line offers a start and a finish" {
  x = each(-106, 106, 94)
  expect offered(up_and_back(none), [(x, -30), (x, 30)]) == [(0, 30, 6), (2, 30, 6)]
}

test "a line's nearer end counts if both are nearest at once" {
  x = each(-103, 103)
  expect offered(Plan { ..up_and_back(none), margin: 100 }, [(x / 10, -30), (x / 10, 30)])
    == [(0, 30, 90), (2, 30, 90)]
}

test "a start is offered if she's over the line at the gun, by no more than the margin" {
  points: Points = [(0, -30), (0, 30)]
  expect offered(up_and_back(each(29, 30, 41)), points) == []
  expect offered(up_and_back(31), points) == [(0, 31, 1)]
  expect offered(up_and_back(40), points) == [(0, 40, 10)]
  expect offered(up_and_back(31), [(0, -15), (0, 15)]) == [(0, 31, 1)]
}

test "a start at the gun that's beyond an end of the line is measured from that end" {
  expect offered(up_and_back(0), [(106, 8), (0, 8)]).first() == (0, 0, 10)
  expect offered(up_and_back(0), [(107, 8), (200, 8)]) == []
}

test "a start at the gun is only offered if her track shows her then" {
  sailed = Track { fixes: [Fix { time: 10, point: at(0, 3) }, Fix { time: 20, point: at(0, 4) }] }
  expect offers(Course(up_and_back(each(none, some(9), some(21)))), sailed) == []
  expect offers(Course(up_and_back(each(10, 20))), sailed).size == 1
}

type Cell = Int where -4 <= it <= 4
type Moves = List<(Bool, Cell)> where it.size > 0

// She sails along the grid, so every place where a visit begins, ends or is nearest has whole
// meters beside it.
test "the visits are those of a boat that's followed a meter at a time" (moves: Moves) {
  var corners: Points = [(12, 1003)], meters: Points = [(12, 1003)]
  for (is_east, cell) in moves {
    var (x, y) = corners[corners.size - 1]
    to = if is_east { (4 * cell, y) } else { (x, 1000 + 3 * cell) }
    while (x, y) != to {
      (x, y) = (x + (to.0 - x).sign(), y + (to.1 - y).sign())
      meters.push((x, y))
    }

    corners.push(to)
  }

  squared = meters.map(((x, y)) => (x * x + (y - 1000) * (y - 1000), at(x, y)))
  nearest = squared
    .split_where(each => each.0 > 100)
    .filter_map(visit => visit.min_by(each => each.0).map(each => each))

  sailed = track_through(corners)
  calls = offers(Course(up_and_back(none)), sailed)
  expect calls.map(call => sailed.fix_at(call.crossing.spot).point) == nearest.map(each => each.1)
  expect every i, call in calls {
    call.meters == 0 or (call.meters - 1).pow(2) < nearest[i].0 <= call.meters.pow(2)
  }
}
