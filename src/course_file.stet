// Reads a course file, which has an instruction on each line. README.md describes them.
import ./course { BadCourse, Buoy, Course, Line, Manner, Margin, Mark, Plan }
import ./fields { BadInput }
import ./gate { Side }
import ./track { Time }

// What has been read so far.
type Draft {
  buoys: Map<Text, Buoy> = Map(),
  gun: Time? = none,
  margin: Margin? = none,
  limit: Time? = none,
  limit_line: Int? = none,
  start: Line? = none,
  marks: List<Mark> = [],
  finish: Line? = none,
  gate_lines: List<Int> = [],  // The line of the file that each gate comes from.
}

pub fn parse(text: Str) -> Course {
  var draft = Draft {}
  for index, line in text.trim_prefix("\u{feff}").lines() {
    (instruction, _comment) = line.cut('#')
    draft.add(instruction.words().list(), index + 1)
  }

  if not course.is_in_order(draft.gun, draft.limit) {
    fail BadInput { line: draft.limit_line, message: "the `limit` has to be later than the gun" }
  }

  start = draft.start else fail BadInput { line: none, message: "the course has no start line" }
  finish = draft.finish else fail BadInput { line: none, message: "the course has no finish line" }
  plan = Plan {
    buoys: draft.buoys.values(),
    gun: draft.gun,
    start,
    marks: draft.marks,
    finish,
    margin: draft.margin,
    limit: draft.limit,
  }

  Course(plan) catch BadCourse(bad) {
    fail BadInput { line: draft.gate_lines[bad.position], message: bad.flaw.message }
  }
}

fn Draft.add(edit self, words: [Str], line: Int) {
  match words {
    [] => {}
    ["buoy", name, x, y] => {
      if @buoys.has(name) {
        fail BadInput { line, message: "there's already a buoy `{name}`" }
      }

      @buoys[name] = Buoy { name, point: fields.read_point(x, y, line) }
    }
    ["gun", time] => {
      if @gun is not none { fail BadInput { line, message: "there's already a gun" } }
      @gun = fields.read_time(time, line)
    }
    ["margin", meters] => {
      if @margin is not none {
        fail BadInput { line, message: "there's already a `margin`" }
      }

      @margin = read_margin(meters, line)
    }
    ["limit", time] => {
      if @limit is not none { fail BadInput { line, message: "there's already a `limit`" } }
      @limit = fields.read_time(time, line)
      @limit_line = line
    }
    ["start", a, b] => {
      @add_gate(is_start: true, line: line)
      @start = Line { ends: (@buoy(a, line), @buoy(b, line)) }
    }
    ["round", name, side] => @add_mark(:round, name, side, line)
    ["pass", name, side] => @add_mark(:pass, name, side, line)
    ["finish", a, b] => {
      @add_gate(is_start: false, line: line)
      @finish = Line { ends: (@buoy(a, line), @buoy(b, line)) }
    }
    [keyword, ..] => fail BadInput { line, message: "expected {form_of(keyword)}" }
  }
}

table form_of(keyword: Str) -> Str {
  "buoy"   => "`buoy NAME X Y`"
  "gun"    => "`gun H:MM:SS`"
  "margin" => "`margin METERS`"
  "limit"  => "`limit H:MM:SS`"
  "start"  => "`start BUOY BUOY`"
  "round"  => "`round BUOY SIDE`"
  "pass"   => "`pass BUOY SIDE`"
  "finish" => "`finish BUOY BUOY`"
  else     => "buoy, gun, margin, limit, start, round, pass or finish"
}

fn read_margin(text: Str, line: Int) -> Margin {
  if text.to_int() is some(number) and Margin.of(number) is some(meters) { return meters }
  fail BadInput {
    line,
    message: "a `margin` is a whole number of meters from 1 to 100, not `{text}`",
  }
}

fn Draft.add_mark(edit self, manner: Manner, name: Str, side_name: Str, line: Int) {
  @add_gate(is_start: false, line: line)
  side = Side.from_name(side_name)
    else fail BadInput { line, message: "`{side_name}` isn't port or starboard" }
  @marks.push(Mark { buoy: @buoy(name, line), manner, side })
}

fn Draft.add_gate(edit self, is_start: Bool, line: Int) {
  if is_start != @gate_lines.is_empty() or @finish is not none {
    fail BadInput { line, message: "a course has one start, then its marks, and then one finish" }
  }

  @gate_lines.push(line)
}

fn Draft.buoy(self, name: Str, line: Int) -> Buoy {
  @buoys.get(name) else fail BadInput { line, message: "no buoy `{name}` is listed above" }
}
