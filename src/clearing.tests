import ./geometry
import ./taut { TautString }
import ./track { Spot }

// `+1` and `-1` are her own crossings of gate 1, and `?1` is a close call there.
fn crossings_of(text: Str) -> List<Crossing> {
  words = text.words().list()
  List.filled_by(words.size, index => Crossing {
    position: words[index][1..].to_int() else panic("it's a number"),
    is_forward: words[index][0] != '-',
    spot: Spot { index, along: geometry.end },
    is_given: words[index][0] == '?',
  })
}

fn chosen(gate_count: Size, text: Str) -> List<Size>? {
  fewest_calls(gate_count, crossings_of(text)).map(calls => calls.map(call => call.spot.index))
}

test "the search takes the fewest calls, and then the earliest" {
  expect chosen(4, "+0 ?1 ?1 ?2 ?2 +3") == [1, 3]
  expect chosen(4, "+0 ?1 +2 ?1 +1 +2 ?3") == [6]
  expect chosen(4, "?0 +1 +2 +3 +0 ?1 ?2 +3") == [0]
}

test "a boat's own crossings all still count beside a call" {
  expect chosen(3, "+0 ?1 -1 +2") is none
  expect chosen(4, "+0 ?1 +1 +1 ?2 +3") is none
  expect chosen(3, "+0 -1 ?1 +1 +2") == [2]
}

test "a gate only has a call while it's due" {
  expect chosen(3, "?1 +0 +2") is none
  expect chosen(3, "+0 +1 ?1 -1 +2") is none
}

test "a gate has just one call, however far she goes before she comes back to it" {
  expect chosen(3, "+0 ?1 -1 ?1 +2") is none
  expect chosen(8, "+0 ?1 +2 +3 +4 +5 +6 -6 -5 -4 -3 -2 -1 ?1 +2 +3 +4 +5 +6 +7") is none
}

// Tries every choice of calls on the real string.
pub fn slow_fewest(string: TautString, calls: List<Crossing>, rest: [Crossing]) -> List<Crossing>? {
  next = rest.first() else return if string.is_finished() { calls } else { none }
  var longer = copy string
  longer.add(next)
  if not next.is_given { return slow_fewest(longer, calls, rest[1..]) }

  without = slow_fewest(string, calls, rest[1..])
  if string.due() != next.position or calls.any(call => call.position == next.position) {
    return without
  }

  taken = slow_fewest(longer, calls + [next], rest[1..]) else return without
  if without is some(other) and other.size < taken.size { other } else { taken }
}

fn check(gate_count: Size, text: Str) {
  crossings = crossings_of(text)
  expect fewest_calls(gate_count, crossings)
    == slow_fewest(taut.pull_tight(gate_count, []), [], crossings)
}

table Kind | sign: Str {
  forward  | "+"
  backward | "-"
  close    | "?"
}

test "the search agrees with trying every choice, in every short race" {
  words = ["+0", "-0", "?0", "+1", "-1", "?1", "+2", "-2", "?2"]
  for number in 0..words.size.pow(5) {
    check(
      3,
      List.filled_by(5, place => "{words[number / words.size.pow(place) % words.size]}").join(" "),
    )
  }
}

type Near = Int where -2 <= it <= 1
type Wandering = List<(Kind, Near)> where it.size <= 4

// On her way to each gate she wanders among those near it, and may retrace her crossings there.
test "the search agrees with trying every choice, for a boat that wanders on her way around" (
  legs: [(Wandering, Bool, Kind); 6],
  goes_twice: Bool,
) {
  var text = ""
  for position, (wandering, retraces, kind) in legs {
    out = wandering.map(((each, near)) => (each, (position + near).floor_mod(6)))
    for (each, crossed) in out { text.add(" {each.sign}{crossed}") }
    for (each, crossed) in reverse out {
      if retraces {
        text.add(" {if each == :backward { "+" } else { "-" }}{crossed}")
      }
    }

    text.add(if kind == :forward { " +{position}" } else { " ?{position}" })
  }

  check(6, if goes_twice { text + text } else { text })
}

test "many laps with a choice at every mark take no time" {
  var text = "+0"
  for lap in 0..40 {
    for buoy in 1..=4 {
      for later in 0..25 {
        position = 4 * later + buoy
        text.add(
          if (lap + buoy) % 3 == 0 {
            " ?{position} +{position}"
          } else {
            " +{position} -{position} ?{position}"
          }
        )
      }
    }
  }

  expect chosen(102, text) is none
  expect chosen(102, text + " +101") is not none
}
