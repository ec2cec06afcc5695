import ./helpers { at }

const buoys = "buoy A -50 0\nbuoy B 50 0\nbuoy Top 0 900\n"

// The instructions follow three lines of buoys.
fn refusal(instructions: Str) -> Text {
  _ = parse(buoys + instructions) catch e { return "{e.line else 0}: {e.message}" }
  "accepted"
}

test "a course is read with its comments, blank lines and Windows line endings" {
  plan = parse(
    "\u{feff}# Race 1\r\n{buoys}buoy Rock 9 300\r\n\r\ngun 9:30:00\r\nstart A B\r\n"
      + "pass Rock starboard  # keep clear\r\n\tround Top port\r\nfinish B A"
  ).plan
  expect plan.buoys.map(buoy => buoy.name) == ["A", "B", "Top", "Rock"]
  expect plan.gun == 34_200
  expect plan.marks.map(mark => (mark.manner, mark.buoy.point, mark.side))
    == [(Manner.pass, at(9, 300), Side.starboard), (Manner.round, at(0, 900), Side.port)]
  expect (plan.start.ends.0.point, plan.finish.ends.0.point) == (at(-50, 0), at(50, 0))
}

test "a bad instruction is refused with its line" {
  expect refusal("gybe Top") == "4: expected buoy, gun, margin, limit, start, round, pass or finish"
  expect refusal("buoy Far Mark 1 2") == "4: expected `buoy NAME X Y`"
  expect refusal("buoy Top 1 2") == "4: there's already a buoy `Top`"
  expect refusal("gun 9:00:00\ngun 9:05:00") == "5: there's already a gun"
  expect refusal("start A C") == "4: no buoy `C` is listed above"
  expect refusal("start A B\nround Top left") == "5: `left` isn't port or starboard"
}

test "the start comes first and the finish last" {
  order = "a course has one start, then its marks, and then one finish"
  expect refusal(each("round Top port", "finish A B")) == "4: {order}"
  expect refusal("start A B\nstart A B") == "5: {order}"
  expect refusal("start A B\nfinish A B\n" + each("round Top port", "finish A B")) == "6: {order}"
  expect refusal("") == "0: the course has no start line"
  expect refusal("start A B\nround Top port") == "0: the course has no finish line"
}

test "a gate that can't be drawn is refused with its line" {
  expect refusal("start A B\n\nround Top port\nfinish A A")
    == "7: the ends of the line are in the same place"
}

test "a margin may be anywhere in the file" {
  var lines: List<Text> =
    buoys.lines().map(line => "{line}") + ["start A B", "round Top port", "finish A B"]
  expect parse(lines.join("\n")).plan.margin is none

  meters = each(1, 100)
  lines.insert(each(0..=6), "margin {meters}")
  expect parse(lines.join("\n")).plan.margin == meters
}

test "a margin that isn't from 1 to 100, or a second one, is refused with its line" {
  value = each("0", "101", "-5", "2.5", "10m", "99999999999999999999")
  expect refusal("margin {value}")
    == "4: a `margin` is a whole number of meters from 1 to 100, not `{value}`"
  expect refusal(each("margin", "margin 10 m")) == "4: expected `margin METERS`"
  expect refusal("margin 10\nstart A B\nmargin 10") == "6: there's already a `margin`"
}

test "a limit may be anywhere in the file, with or without a gun" {
  var lines: List<Text> = buoys.lines().map(line => "{line}")
  lines += [each("gun 24:59:59", ""), "start A B", "round Top port", "finish A B"]
  expect parse(lines.join("\n")).plan.limit is none

  lines.insert(each(0..=7), "limit 25:00:00")
  expect parse(lines.join("\n")).plan.limit == 90_000
}

test "a limit that isn't later than the gun is refused with its own line" {
  limit = each("limit 10:00:00", "limit 9:59:59")
  rest = "start A B\nround Top port\nfinish A B"
  expect refusal("{limit}\ngun 10:00:00\n{rest}") == "4: the `limit` has to be later than the gun"
  expect refusal("gun 10:00:00\n{rest}\n{limit}") == "8: the `limit` has to be later than the gun"
  expect refusal("limit 0:00:00\n{rest}") == "accepted"
}

test "a limit with a bad time, or a second one, is refused with its line" {
  time = each("10:30", "10:30:60", "10:30:00.5", "90")
  expect refusal("limit {time}") == "4: `{time}` isn't a time such as 14:05:30"
  expect refusal(each("limit", "limit 2:00:00 pm")) == "4: expected `limit H:MM:SS`"
  expect refusal("limit 11:00:00\nstart A B\nlimit 11:00:00") == "6: there's already a `limit`"
}
