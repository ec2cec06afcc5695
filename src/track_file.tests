import ./helpers { at }

fn refusal(text: Str) -> Text {
  _ = parse(text) catch e { return "{e.line else 0}: {e.message}" }
  "accepted"
}

test "columns are found by name, and others are ignored" {
  expect parse("Y, speed, Time, X\r\n-2, 4.5, 0:01:00, 1\r\n\r\n4,5,0:01:00,3\r\n").fixes
    == [Fix { time: 60, point: at(1, -2) }, Fix { time: 60, point: at(3, 4) }]
}

test "a bad track is refused with its line" {
  expect refusal(each("", "time,x\n", "0:00:00,1,2\n"))
    == "1: the header needs the columns time, x and y"
  expect refusal("time,x,y\n") == "0: the track has no points"
  expect refusal("time,x,y\nnoon,1,2\n") == "2: `noon` isn't a time such as 14:05:30"
  expect refusal("time,x,y\n0:00:01,1,2\n0:00:00,1,2\n").starts_with("3: the time goes backward")
  expect refusal("time,x,y\n0:00:01,1\n").starts_with("2: ")
}

test "coordinates are whole meters, within the map" {
  expect refusal("time,x,y\n0:00:00,-100000000,100000000\n") == "accepted"
  bad = each("1.5", "", "100000001", "-100000001", "99999999999999999999")
  expect refusal("time,x,y\n0:00:00,0,{bad}\n")
    == "2: `{bad}` isn't a whole number of meters from -100,000,000 to 100,000,000"
}
