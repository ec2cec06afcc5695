// The values that course files and track files have in common.
import ./geometry { Coordinate, Point }
import ./track { Time }

// `line` is none if the problem is with the file as a whole.
pub data BadInput { line: Int?, message: Text }

// Reads H:MM:SS. The hours go on past 23 in a race that runs over midnight.
pub fn parse_time(text: Str) -> Time? {
  [hours, minutes, seconds] = text.split(':').list() else return none
  within_hour = 60 * (try parse_sixtieths(minutes)) + (try parse_sixtieths(seconds))
  (try (try hours.parse_digits(10)).checked_mul(3600)).checked_add(within_hour)
}

fn parse_sixtieths(text: Str) -> Int? {
  number = try text.parse_digits(10)
  if text.size == 2 and number < 60 { number } else { none }
}

pub fn format_time(time: Time) -> Text {
  "{(time / 3600).zero_pad(2)}:{(time / 60 % 60).zero_pad(2)}:{(time % 60).zero_pad(2)}"
}

pub fn read_time(text: Str, line: Int) -> Time {
  parse_time(text) else fail BadInput { line, message: "`{text}` isn't a time such as 14:05:30" }
}

pub fn read_point(x: Str, y: Str, line: Int) -> Point {
  Point { x: read_coordinate(x, line), y: read_coordinate(y, line) }
}

fn read_coordinate(text: Str, line: Int) -> Coordinate {
  if text.to_int() is some(number) and Coordinate.of(number) is some(meters) { return meters }
  limit = geometry.max_coordinate.with_commas()
  fail BadInput {
    line,
    message: "`{text}` isn't a whole number of meters from -{limit} to {limit}",
  }
}

expect parse_time("9:05:30") == 32_730
expect format_time(90_061) == "25:01:01"

test "a time that's written reads back" (time: Time) {
  expect parse_time(format_time(time)) == time
}

test "text that isn't H:MM:SS isn't a time" {
  expect parse_time(each("", "10:00", "10:00:60", "10:5:00", "-1:00:00", "1:00:00:00", "1:00:00.5"))
    is none
  expect parse_time("9999999999999999:00:00") is none
}
