import ./helpers { at, track_through }

fn ray(buoy: Point, x: Int, y: Int, side: Side = :port) -> Gate {
  Gate { shape: :ray, buoy, direction: Vector { x, y }, side }
}

fn line(shape: Shape, port_end: Point, starboard_end: Point) -> Gate {
  Gate { shape, buoy: port_end, direction: port_end.to(starboard_end), side: :port }
}

// Writes each crossing as its gate, its direction and its time.
fn recorded(gates: [Gate], points: [(Int, Int)]) -> Text {
  sailed = track_through(points)
  crossings(gates, sailed)
    .map(crossing => {
      sign = if crossing.is_forward { "+" } else { "-" }
      "{crossing.position}{sign}@{sailed.fix_at(crossing.spot).time}"
    })
    .join(" ")
}

test "a ray is crossed forward by leaving its buoy on the required side" {
  expect recorded([ray(at(0, 0), 1, 0)], [(500, -10), (500, 20)]) == "0+@20"
  expect recorded([ray(at(0, 0), 1, 0)], [(500, 20), (500, -10)]) == "0-@40"
  expect recorded([ray(at(0, 0), 1, 0, :starboard)], [(500, -10), (500, 20)]) == "0-@20"
  expect recorded([ray(at(0, 0), 1, 0)], [(-1, -10), (-1, 20)]) == ""
}

test "a line is crossed only between its ends" {
  finish = line(:finish_line, at(0, 0), at(10, 0))
  expect recorded([finish], [(9, -5), (9, 5), (11, 5), (11, -5)]) == "0+@30"
  expect recorded([finish], [(-1, -5), (-1, 5), (1, 5), (1, -5)]) == "0-@150"
}

test "fixes on a gate make one crossing: on leaving the start, and on reaching any other" {
  points = [(5, -5), (5, 0), (6, 0), (6, 5)]
  expect recorded([line(:start_line, at(0, 0), at(10, 0))], points) == "0+@120"
  expect recorded([line(:finish_line, at(0, 0), at(10, 0))], points) == "0+@60"
  expect recorded([ray(at(0, 0), 1, 0)], points) == "0+@60"
}

test "crossings between the same two fixes are put in order" {
  gates = [ray(at(0, 20), 1, 0), ray(at(0, 10), 1, 0), ray(at(0, 30), 1, 0)]
  expect recorded(gates, [(5, 0), (5, 60), (5, 0)]) == "1+@10 0+@20 2+@30 2-@90 0-@100 1-@110"
}

test "in one place, what's crossed on reaching it comes first, with or without a fix there" {
  gates = [line(:start_line, at(0, 0), at(10, 0)), line(:finish_line, at(0, 0), at(10, 0))]
  expect recorded(gates, [(5, -5), (5, 5), (5, -5)]) == "1+@30 0+@30 0-@90 1-@90"
  expect recorded(gates, [(5, -5), (5, 0), (5, 5), (5, 0), (5, -5)]) == "1+@60 0+@60 0-@180 1-@180"
}

test "gates meet if they cross, touch or overlap" {
  start = line(:start_line, at(0, 0), at(10, 0))
  expect start.meets(ray(at(each(0, 5, 10), 7), 0, -1))
  expect start.meets(ray(at(20, 0), -1, 0))
  expect start.meets(line(:finish_line, at(20, 0), at(10, 0)))
  expect ray(at(0, 0), 1, 0).meets(ray(at(900, 7), 0, -1))

  expect not start.meets(ray(at(11, 7), 0, -1))
  expect not start.meets(ray(at(5, 7), 0, 1))
  expect not start.meets(ray(at(20, 0), 1, 0))
  expect not start.meets(ray(at(20, 1), -1, 0))
  expect not start.meets(line(:finish_line, at(20, 0), at(11, 0)))
}
