// Tells when a boat that got a mark wrong sailed on to her next lap, and didn't go back for it.
//
// The string can't tell: it waits at the mark, and takes her next rounding of that buoy for the
// one that she owes.
import ./course { Course, Plan }
import ./distance
import ./gate { Crossing }
import ./geometry { Point, dot }
import ./taut { TautString }
import ./thresholds { goes_halfway }
import ./track { Spot, Track }
import ./true_start { sets_off_without_start }

// `spot` is where she passed the mark after the one that she got wrong, and `string` ends there.
pub data SailedOn { string: TautString, spot: Spot }

// Follows a boat on the leg to a mark whose buoy the course comes back to. The mark is at
// `position`, and the buoy's next turn at `comeback`.
type LegWatch {
  position: Int,
  comeback: Int,
  began: Size,     // The index of the crossing that made the mark due.
  followed: Spot,  // How far she has been followed.
  nearest: Spot,   // Where she has come nearest to the mark.
  turns: Int = 0,  // Her turns around the next mark.
  // Where she came nearer to the mark than ever before, by the turns that she had made by then.
  // Those were out of the next mark's turn, so it takes one more to pass it.
  approaches: Map<Int, Spot>,
  // Her turns when she took the mark the wrong way. Getting back to that many isn't a pass.
  turns_when_taken: Int = 0,
  // The index of the crossing by which she last unwinds a lap that she began from this leg.
  unwound: Size = 0,
  // She has passed the mark, or gone back further than the one before it.
  is_left: Bool = false,
}

// At the crossing with this index, the boat passes the next mark with this one still not passed, or
// undone. From there she passes every mark, in order, until the course comes back to its buoy.
pub spec fn sails_on_at(course: Course, crossings: [Crossing], position: Int, index: Int) -> Bool {
  0 <= index < crossings.size
    and crossings[index].position == position + 1
    and crossings[index].is_forward
    and taut.due_after(course.gates.size, crossings[..index]) <= position
    and course.plan.comeback(position) is some(comeback)
    and taut.crossed_in_order(position + 1, crossings[index..]) >= comeback
}

// She sails on at the spot from the mark that's due, and the string has only what she did before.
pub spec fn has_sailed_on(
  course: Course,
  crossings: [Crossing],
  string: TautString,
  spot: Spot,
) -> Bool {
  any index in 0..crossings.size {
    crossings[index].spot == spot
      and sails_on_at(course, crossings, string.due(), index)
      and string.is_made_of(crossings[..index])
  }
}

// Returns the first place where the boat sailed on. Given the gate that's due and a spot on the
// finish line, `sails_home` tells whether the rest of her track is only her way home.
pub fn first_sailed_on(
  course: Course,
  sailed: Track,
  crossings: [Crossing],
  sails_home: fn(Int, Spot) -> Bool,
) -> SailedOn? {
  proved require gate.are_in_order(crossings)
  claim if result is some(found) { has_sailed_on(course, crossings, found.string, found.spot) }
  claim if result is some(found) { found.string.gate_count == course.gates.size }

  var string = taut.pull_tight(course.gates.size, []), watches = Map<Int, LegWatch>()
  for index, crossing in crossings {
    invariant string.gate_count == course.gates.size and string.is_pulled_from(crossings[..index])
    invariant every position, watch in watches {
      watch.position == position and course.plan.comeback(position) == watch.comeback
    }

    due = string.due()
    if due < crossing.position
        and edit watches.get(crossing.position - 1) is some(watch)
        and watch.cross_next_ray(course.plan, sailed, string, crossing) is some(approach)
        and watch.lap_from(course, sailed, approach, crossings, index) is some(lap)
        and (lap.is_certain
          or watch.explains_race(course, lap.onward, crossings, index, sails_home))
        and watch.string_owing_mark(string, approach, crossings[..index]) is some(owing) {
      return SailedOn { string: owing, spot: crossing.spot }
    }

    spec before = string
    string.add(crossing)
    proof taut.stays_made_of(before, string, crossings, index)

    now_due = string.due()
    if now_due != due
        and edit watches.get(if now_due > due { due } else { due + 1 }) is some(left) {
      left.is_left = true
    }

    // Crossing the start line again doesn't begin a new leg, as it may be later in the race. Nor
    // does passing the last mark again, which may only unwind a wrong rounding.
    is_resumed = watches.get(now_due) is some(watch) and (now_due == 1 or not watch.is_left)
    if now_due > due and not is_resumed and course.plan.comeback(now_due) is some(comeback) {
      spot = crossing.spot
      approaches = Map.of_pairs([(0, spot)])
      watches[now_due] = LegWatch {
        position: now_due,
        comeback,
        began: index,
        followed: spot,
        nearest: spot,
        approaches,
      }
    }
  }

  none
}

// If the crossing passes the next mark, returns the approach that she passes it from.
fn LegWatch.cross_next_ray(
  edit self,
  plan: Plan,
  sailed: Track,
  string: TautString,
  crossing: Crossing,
) -> Spot? {
  claim @position == old @position and @comeback == old @comeback
  claim result is none or crossing.is_forward

  buoy = plan.point(@position)
  nearest = sailed.nearest(buoy, @followed, crossing.spot)
  is_nearer = sailed.distance(nearest, buoy).is_less_than(sailed.distance(@nearest, buoy))

  // Once she has taken the mark the wrong way, every further turn around the next one counts.
  taken = if string.strays.first() is some(stray) and stray.position == @position {
    stray.spot
  } else {
    none
  }

  has_taken_mark = taken is some(spot) and spot.is_before(@followed)
  if not has_taken_mark { @turns_when_taken = @turns }
  if is_nearer and not has_taken_mark {
    @nearest = nearest
    @approaches[@turns] = nearest
  }

  @followed = crossing.spot
  @turns += crossing.turn()
  if not crossing.is_forward or (taken is not none and @turns <= @turns_when_taken) { return none }
  @approaches.get(@turns - 1)
}

// `onward` is her string with the mark excused. Unless the lap `is_certain`, the rest of her race
// has to bear it out.
data LikelyLap { onward: TautString, is_certain: Bool }

// Returns the lap that she seems to sail from the crossing at `index`, which passes the next mark.
fn LegWatch.lap_from(
  edit self,
  course: Course,
  sailed: Track,
  approach: Spot,
  crossings: [Crossing],
  index: Size,
) -> LikelyLap? {
  proved require @position < course.gates.size, index <= crossings.size
  claim @position == old @position and @comeback == old @comeback
  claim result is none or taut.crossed_in_order(@position + 1, crossings[index..]) >= @comeback

  plan = course.plan
  (buoy, far_end) = (plan.point(@position), @far_end(plan))

  // The lap's rays may run across this leg. Crossing them on her way in from beyond it isn't a lap.
  if not sailed.distance(approach, buoy).is_less_than(distance.between(far_end, buoy)) {
    return none
  }

  // A boat that has never been near the mark may only be making an extra circle. Or she may be
  // tacking wide, or going back to start again.
  was_near = not goes_halfway(sailed, buoy, far_end, approach, approach)
  if not was_near and plan.point(@position + 1) == plan.point(@position - 1) { return none }
  onward = try @string_around_lap(course, crossings, index)
  LikelyLap {
    onward,
    is_certain: was_near and not @was_on_her_way(course, sailed, approach, crossings),
  }
}

// All of a short leg may be within half the lap's reach, so that's no sign that a boat has missed
// its mark. Returns whether she still had over half the leg to go, and did round the mark later.
// A mark to pass is different, as she needn't ever go near it.
fn LegWatch.was_on_her_way(
  self,
  course: Course,
  sailed: Track,
  approach: Spot,
  crossings: [Crossing],
) -> Bool {
  plan = course.plan
  plan.mark(@position)?.manner == :round
    and goes_halfway(sailed, plan.point(@position), plan.point(@position - 1), approach, approach)
    and taut.pull_tight(course.gates.size, crossings).due() > @position
}

// Returns the furthest buoy that the course visits before it comes back.
fn LegWatch.far_end(self, plan: Plan) -> Point {
  buoy = plan.point(@position)
  between = plan.marks[@position..@comeback - 1].map(mark => mark.buoy.point)
  between.max_by(point => dot(buoy.to(point), buoy.to(point)))
    else panic("a course never has a buoy twice in a row")
}

// Excuses the mark, and returns her string if from the crossing at `first` it goes around every
// mark before the comeback.
fn LegWatch.string_around_lap(
  edit self,
  course: Course,
  crossings: [Crossing],
  first: Size,
) -> TautString? {
  proved require @position < course.gates.size, first <= crossings.size
  claim @position == old @position and @comeback == old @comeback
  claim result is none or taut.crossed_in_order(@position + 1, crossings[first..]) >= @comeback

  if first < @unwound { return none }

  // The finish is left out, so that she can still unwind a mistake after crossing the line.
  var onward = taut.excused_through(course.gates.size, @position), at_mark = List<Crossing>()
  for index in first..crossings.size {
    invariant onward.due() <= taut.crossed_in_order(@position + 1, crossings[first..index])

    if crossings[index].position == @position and onward.due() < @comeback {
      at_mark.push(crossings[index])
    }

    if not (@position < crossings[index].position < course.plan.finish_position()) { continue }
    onward.add(crossings[index])
    if onward.due() == @position + 1 {
      @unwound = index
      return none
    }
  }

  if onward.due() < @comeback { return none }

  // She mustn't have gone back for the mark on the way.
  for passed in onward.passed[@position + 1..@comeback] {
    if at_mark.filter(each => each.spot.is_before(passed.spot)).sum(each => each.turn()) > 0 {
      return none
    }
  }

  onward
}

// Whether excusing the mark leaves her with no other mistake, where her own string leaves her a lap
// short. Both are taken at the end of her race, which is her finish if she then only sails home.
fn LegWatch.explains_race(
  self,
  course: Course,
  onward: TautString,
  crossings: [Crossing],
  first: Size,
  sails_home: fn(Int, Spot) -> Bool,
) -> Bool {
  (finished, last) = @string_to_finish(course, crossings, first) else return false
  own_at_finish = taut.pull_tight(course.gates.size, crossings[..=last])
  is_over = sails_home(own_at_finish.due(), crossings[last].spot)
  excused = if is_over { finished } else { onward }

  finish = course.plan.finish_position()
  if excused.due() < finish or not excused.strays.is_empty() { return false }
  own = if is_over { own_at_finish } else { taut.pull_tight(course.gates.size, crossings) }
  own.due() < finish - 1
}

// Excuses the mark. If she then finishes, returns that string and the index of its last crossing.
fn LegWatch.string_to_finish(
  self,
  course: Course,
  crossings: [Crossing],
  first: Size,
) -> (TautString, Size)? {
  var excused = taut.excused_through(course.gates.size, @position)
  for index in first..crossings.size {
    if crossings[index].position > @position { excused.add(crossings[index]) }
    if excused.is_finished() { return (excused, index) }
  }

  none
}

// Returns her string after these crossings, if she has started and the mark is still due.
// `string` is what they make if every one of them counts.
fn LegWatch.string_owing_mark(
  self,
  string: TautString,
  approach: Spot,
  crossings: [Crossing],
) -> TautString? {
  proved require gate.are_in_order(crossings), string.is_made_of(crossings)
  claim if result is some(owing) { owing.due() == @position and owing.is_made_of(crossings) }
  claim if result is some(owing) { owing.gate_count == string.gate_count }

  // After her mistake, nothing undoes or renews her start or an earlier mark. A stray sees to that
  // by itself.
  owing = if string.due() == @position and not string.strays.is_empty() {
    string
  } else {
    counted = crossings[@began + 1..].filter(
      each => each.position >= @position or each.spot.is_before(approach)
    )
    proof gate.filter_keeps_order(
      crossings,
      @began + 1,
      each => each.position >= @position or each.spot.is_before(approach),
    )
    taut.pull_tight(string.gate_count, crossings[..=@began] + counted)
  }

  has_passed = owing.strays.any(each => each.position == @position and each.is_forward)
  if owing.due() != @position or has_passed { return none }

  // If she passed the mark before her start, she set off without one and is on a later lap.
  start = try owing.start()
  before_start = crossings.filter(each => each.spot.is_before(start))
  if sets_off_without_start(string.gate_count, before_start, due: @position) { return none }
  owing
}
