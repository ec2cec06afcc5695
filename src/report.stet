// Puts a boat's result into words.
import ./close_call { CloseCall }
import ./course { Course, Plan }
import ./fields { format_time }
import ./geometry { Point }
import ./mistake { Mistake }
import ./taut { Canceled }
import ./track { Spot, Track }
import ./verdict { Judgment }

// Where the boat first went wrong, passed through a buoy or was too close to call, and the buoys
// that it's about.
pub data Focus { spot: Spot, buoys: List<Point> }

pub data Report {
  headline: Text,
  start: Text,
  finish: Text,
  at_limit: Spot?,  // This is only for a boat that's called wrong.
  focus: Focus?,
  close_calls: List<Text>,
  corrections: List<Text>,
}

pub fn describe(course: Course, sailed: Track, judgment: Judgment) -> Report {
  var report = Report {
    headline: "sailed the course",
    start: time_at(sailed, judgment.start),
    finish: time_at(sailed, judgment.finish),
    at_limit: none,
    focus: none,
    close_calls: judgment.close_calls.map(call => close_call_text(course.plan, sailed, call)),
    corrections: judgment.string.corrections.map(each => correction(course.plan, sailed, each)),
  }

  if judgment.verdict is :review(touch) {
    report.headline = "needs review: the track passes exactly through {touch.buoy.name}"
    report.focus = Focus { spot: touch.spot, buoys: [touch.buoy.point] }
  } else if judgment.verdict is :too_close {
    first = judgment.close_calls[0].crossing
    report.headline = "needs review: too close to call at {gate_name(course.plan, first.position)}"
    report.focus = focus_on(course, first.position, first.spot)
  } else if mistake.first_mistake(course, sailed, judgment) is some(first) {
    report.headline = headline(course.plan, first, has_finished: judgment.finish is not none)
    position = if first.fault == :extra_circle { first.position - 1 } else { first.position }
    report.focus = focus_on(course, position, first.spot)

    end = course.race_end(sailed)
    if course.plan.limit == sailed.time_at(end) { report.at_limit = end }
  }

  report
}

fn focus_on(course: Course, position: Int, spot: Spot) -> Focus {
  gate = course.gates[position]
  Focus { spot, buoys: [gate.buoy, gate.far_end() else gate.buoy] }
}

pub fn Report.lines(self, boat: Str, sailed: Track) -> List<Text> {
  var lines: List<Text> = ["{boat}: {@headline}", "  start      {@start}", "  finish     {@finish}"]
  if @at_limit is some(spot) { lines.push("  limit      {time_and_place(sailed, spot)}") }
  if @focus is some(focus) {
    lines.push("  where      {time_and_place(sailed, focus.spot)}")
  }

  for call in @close_calls { lines.push("  close      {call}") }
  for correction in @corrections { lines.push("  corrected  {correction}") }
  lines
}

pub fn time_and_place(sailed: Track, spot: Spot) -> Text {
  fix = sailed.fix_at(spot)
  "{format_time(fix.time)} at ({fix.point.x}, {fix.point.y})"
}

fn time_at(sailed: Track, spot: Spot?) -> Text {
  if spot is some(known) { format_time(sailed.fix_at(known).time) } else { "none" }
}

fn headline(plan: Plan, first: Mistake, has_finished: Bool) -> Text {
  name = gate_name(plan, first.position)
  match first.fault {
    :early_start => "did not start: over the line before the gun"
    :undid => "wrong course: passed {name}, but undid that by going back the same way"
    :wrong_way => "wrong course: {wrong_side(plan, first.position)}"
    :extra_circle => "wrong course: an extra circle around {gate_name(plan, first.position - 1)}"
    :missed if first.position == 0 => "did not start: missed {name}"
    :missed if not has_finished => "did not finish: missed {name}"
    :missed if plan.mark(first.position) is none or plan.is_sharp_turn(first.position) =>
      "wrong course: missed {name}"
    :missed => "wrong course: {wrong_side(plan, first.position)}"
  }
}

fn wrong_side(plan: Plan, position: Int) -> Text {
  mark = plan.mark(position) else return "crossed {gate_name(plan, position)} the wrong way"
  "the wrong side of {gate_name(plan, position)}, which has to be left to {mark.side.name}"
}

fn close_call_text(plan: Plan, sailed: Track, call: CloseCall) -> Text {
  "{gate_name(plan, call.crossing.position)} at {time_at(sailed, call.crossing.spot)}, {call.meters} m off"
}

fn correction(plan: Plan, sailed: Track, mistake: Canceled) -> Text {
  name = gate_name(plan, mistake.made.position)
  what = if mistake.made.is_forward { "an extra circle around" } else { "the wrong way past" }
  made = time_at(sailed, mistake.made.spot)
  "{what} {name} at {made}, unwound at {time_at(sailed, mistake.undone.spot)}"
}

// A buoy may be used several times, so a mark is also named by its position in the course.
fn gate_name(plan: Plan, position: Int) -> Text {
  if plan.mark(position) is some(mark) { return "{mark.buoy.name} (mark {position})" }
  if position == 0 { "the start line" } else { "the finish line" }
}
