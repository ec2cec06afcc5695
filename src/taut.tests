import ./geometry
import ./track { Spot }

// Pulls tight a word such as "0+ 1- 1+", on a course with a start, three marks and a finish.
fn pulled(word: Str) -> TautString {
  var crossings = List<Crossing>()
  for letter in word.words() {
    spot = Spot { index: crossings.size, along: geometry.beginning }
    crossings.push(Crossing { position: Int(letter[0] - '0'), is_forward: letter[1] == '+', spot })
  }

  pull_tight(5, crossings)
}

fn remains(word: Str) -> Text {
  string = pulled(word)
  (string.passed + string.strays)
    .map(crossing => "{crossing.position}" + if crossing.is_forward { "+" } else { "-" })
    .join(" ")
}

test "the course's own crossings finish it, and nothing after the finish counts" {
  expect pulled("0+ 1+ 2+ 3+ 4+").is_finished()
  expect pulled("0+ 1+ 2+ 3+ 4+ 4- 3-").is_finished()
  expect not pulled("0+ 1+ 2+ 3+").is_finished()
}

test "gates of other legs don't count" {
  expect remains("1+ 0+ 4- 1+ 0- 3+ 2+") == "0+ 1+ 2+"
  expect remains("0+ 1+ 3+ 4+") == "0+ 1+"
}

test "a wrong rounding has to be unwound before the right one" {
  expect remains("0+ 1- 1+") == "0+"
  expect remains("0+ 1- 1+ 1+") == "0+ 1+"
  expect remains("0+ 1- 1- 1+ 1+") == "0+"
}

test "mistakes have to be unwound in reverse order" {
  expect remains("0+ 1+ 2- 1+ 1- 2+ 2+") == "0+ 1+ 2+"
  expect remains("0+ 1+ 2- 1+ 2+ 1- 2+") == "0+ 1+ 2- 1+ 2+ 1- 2+"
}

test "a proper rounding can be undone, which is no correction" {
  expect remains("0+ 1+ 2+ 2- 1- 2+") == "0+"
  expect pulled("0+ 1+ 1- 1+").retreats.map(retreat => retreat.undone.spot.index) == [2]
  expect pulled("0+ 1+ 1- 1+").corrections.is_empty()
}

test "a correction lasts from the first mistake until all is unwound" {
  [correction] = pulled("0+ 1+ 2- 2- 2+ 2+ 2+").corrections else panic("expected one")
  expect (correction.made.spot.index, correction.undone.spot.index) == (2, 5)
}

test "a boat may dip the start line, or start again" {
  expect remains("0- 0+ 1+") == "0+ 1+"
  expect remains("0+ 0- 0+ 1+") == "0+ 1+"
  expect pulled("0+ 0+ 1+ 2+ 3+ 4+").is_finished()
  expect remains("0+ 0- 1+") == ""
}

test "starting again doesn't wipe out a mistake" { expect remains("0+ 1- 0+ 1+") == "0+" }
