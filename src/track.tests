import ./helpers { at, track_through }

fn halfway(index: Size) -> Spot { Spot { index, along: Fraction { part: 1, whole: 2 } } }

test "the time and place between two fixes are interpolated" {
  sailed = track_through([(0, 0), (10, 0), (20, -30)])
  expect sailed.fix_at(halfway(1)) == Fix { time: 90, point: at(15, -15) }
  expect sailed.fix_at(sailed.last_spot()) == Fix { time: 120, point: at(20, -30) }
}

test "the first touch is found, whether or not a fix is there" {
  sailed = track_through([(0, 0), (10, 0), (0, 0)])
  expect sailed.first_touch(at(3, 0)).map(spot => sailed.fix_at(spot).time) == 18
  expect sailed.first_touch(at(10, 0)).map(spot => sailed.fix_at(spot).time) == 60
  expect sailed.first_touch(at(11, 0)) is none
  expect track_through([(4, 4)]).first_touch(at(4, 4)) == first_spot
}

test "the nearest spot is the earliest in a tie, and stays within the given stretch" {
  sailed = track_through([(0, 0), (100, 0), (0, 0)])
  expect sailed.fix_at(sailed.nearest(at(20, 5), first_spot, sailed.last_spot())).time == 12
  expect sailed.fix_at(sailed.nearest(at(20, 5), halfway(0), sailed.last_spot())).time == 108
  expect sailed.fix_at(sailed.nearest(at(20, 5), halfway(0), halfway(1))).time == 30
  expect sailed.fix_at(sailed.nearest(at(90, 5), first_spot, halfway(0))).time == 30
}

test "a time is found between fixes, or at the nearer end" {
  sailed = track_through([(0, 0), (60, 0), (60, 60)])
  expect sailed.fix_at(sailed.spot_at(70)).point == at(60, 10)
  expect sailed.spot_at(0) == first_spot
  expect sailed.spot_at(121) == sailed.last_spot()
}

test "the last spot at a time is between fixes, at the last that has it, or at the nearer end" {
  fixes = [(10, 0), (20, 10), (20, 30), (20, 40), (30, 0)].map(((time, x)) => Fix {
    time,
    point: at(x, 0),
  })

  sailed = Track { fixes }
  expect [9, 10, 19, 20, 21, 30, 31].map(time => sailed.fix_at(sailed.last_spot_at(time)).point.x)
    == [0, 0, 9, 40, 36, 0, 0]
  expect sailed.last_spot_at(9) == first_spot
}
