// Guesses which close calls count for a boat that they wouldn't clear.
//
// Her string can't tell, as it waits at her first mistake. So this follows her past any that she
// makes, and takes the calls with which she passes the most marks and lines in order.
import ./close_call
import ./course { Course, Plan }
import ./gate { Crossing }
import ./geometry { Point, dot }
import ./thresholds { goes_halfway, is_late }
import ./track { Spot, Track }

// `near` is where she came nearest to a mark during a stay, however she took it.
type Kind = forward | backward | call | near

// A stay is a time that she spends around a buoy, so it can only be for one lap's mark. If its
// crossings may just unwind a wrong rounding, `wrong` is where that was.
data Event { position: Size, kind: Kind, spot: Spot, stay: Int = 0, wrong: Spot? = none }

// Her attempts at gates, in the course's order. `before` is the index of the chain without the
// last, and `replaced` that of the best one to the same gate until this.
data Chain { last: Event, last_pass: Spot, score: Score, before: Size?, replaced: Size? }

data Score { passes: Int = 0, attempts: Int = 0, sum_of_positions: Int = 0, calls: Int = 0 }

// She may cross a ray out of its turn, so two chains can have equally many passes. The better one
// then has her near more of the marks that she missed, or else has her passes earlier in the
// course.
fn Score.beats(self, other: Score) -> Bool {
  (@passes, @attempts, -@sum_of_positions, -@calls)
    > (other.passes, other.attempts, -other.sum_of_positions, -other.calls)
}

fn Score.after(self, attempt: Event) -> Score {
  is_pass = attempt.kind != :near
  Score {
    passes: if is_pass { @passes + 1 } else { @passes },
    attempts: @attempts + 1,
    sum_of_positions: if is_pass {
      @sum_of_positions + attempt.position
    } else {
      @sum_of_positions
    },
    calls: if attempt.kind == :call { @calls + 1 } else { @calls },
  }
}

// Returns the given crossings that count, in order.
pub fn likely_calls(course: Course, sailed: Track, crossings: [Crossing]) -> List<Crossing> {
  // `ends` has the index of the best chain so far to each gate.
  var chains = List<Chain>(), ends = List<Size?>.filled(course.gates.size, none)
  for attempt in attempts(course.plan, events(course, sailed, crossings)) {
    position = attempt.position
    before = best(chains, ends[..position], chain => may_follow(course, sailed, chain, attempt))
    if before is none and attempt.kind == :call and position > 1 { continue }

    score = (before.map(index => chains[index].score) else Score {}).after(attempt)
    if ends[position] is some(other) and not score.beats(chains[other].score) { continue }

    last_pass = if attempt.kind != :near {
      attempt.spot
    } else {
      before.map(index => chains[index].last_pass) else track.first_spot
    }

    chains.push(Chain { last: attempt, last_pass, score, before, replaced: ends[position] })
    ends[position] = chains.size - 1
  }

  var calls = List<Crossing>(), next = likeliest(chains, ends)
  while next is some(index) {
    last = chains[index].last
    if last.kind == :call { calls.push(close_call.given(last.position, last.spot)) }
    next = chains[index].before
  }

  calls.reversed()
}

// Returns the best chain of all. But a boat goes near many buoys out of their turn, so one that
// doesn't finish is taken to be at the earliest mark that gives her as many passes.
fn likeliest(chains: [Chain], ends: [Size?]) -> Size? {
  found = try best(chains, ends, _ => true)
  Chain { last, score, .. } = chains[found]
  if last.position == 0 or last.position == ends.size - 1 { return found }
  ends[1..].filter_map(end => end).first_where(end => chains[end].score.passes == score.passes)
}

// A gate's best chain may end in the very stay that has to follow it, so the one that it replaced
// is tried too.
fn best(chains: [Chain], ends: [Size?], is_allowed: fn(Chain) -> Bool) -> Size? {
  var found: Size? = none
  for end in ends {
    latest = end else continue
    for index in [latest, chains[latest].replaced else latest] {
      if found is some(other) and not chains[index].score.beats(chains[other].score) { continue }
      if is_allowed(chains[index]) { found = index }
    }
  }

  found
}

// Coming close to a buoy out of its turn isn't a pass. So she may only have left out one mark just
// before a call, and after a miss she only gets a finish if she's heading that way.
fn may_follow(course: Course, sailed: Track, chain: Chain, next: Event) -> Bool {
  last = chain.last
  if last.stay == next.stay { return false }

  // If she has passed nothing since the wrong rounding, she has only unwound it and needs the call.
  if next.wrong is some(spot) and chain.last_pass.is_before(spot) != (next.kind == :call) {
    return false
  }

  if next.kind != :call { return true }

  left_out = next.position - last.position - 1
  if next.position < course.plan.finish_position() { return left_out <= 1 }

  (from, to) = sailed.step(next.spot.index)
  line = course.gates[next.position]
  (left_out == 0 and last.kind != :near) or line.lead(to.point) > line.lead(from.point)
}

// What she did at one gate during a stay.
data Tally {
  first: Spot,
  turns: Int = 0,
  made: Event? = none,
  call: Event? = none,
  call_if_unwinding: Event? = none,
  near: Event? = none,
}

fn Tally.add(edit self, event: Event) {
  match event.kind {
    :forward => {
      @turns += 1
      if @turns == 1 { @made = event }
    }
    // Going back over the start line is no mistake, but it would undo a start that she was given.
    :backward if event.position == 0 and @turns == 0 => @call = none
    :backward => @turns -= 1
    :call => {
      if @turns <= 0 and @call is none { @call = event }
      if @turns <= 1 and @call_if_unwinding is none { @call_if_unwinding = event }
    }
    :near => @near = event
  }
}

// A call adds just one turn, so it doesn't make up for going around the wrong way.
fn Tally.attempt(self) -> Event? {
  if @turns > 0 { @made } else if @turns == 0 { @call else @near } else { @near }
}

// Returns what each stay comes to at each of its gates, in order. A boat that went wrong is given
// any forward crossing of the finish line, so those aren't added up.
fn attempts(plan: Plan, all: [Event]) -> List<Event> {
  var found = List<Event>(), tallies = Map<(Int, Size), Tally>()
  for event in all {
    if event.position < plan.finish_position() {
      tallies.get_or_insert((event.stay, event.position), Tally { first: event.spot }).add(event)
    } else if event.kind != :backward {
      found.push(event)
    }
  }

  // If her last stay at the buoy was a wrong rounding, this one may only unwind it.
  var latest = Map<Size, Tally>()
  for (_, position), tally in tallies {
    earlier = latest.put(position, tally)
    wrong = if earlier?.turns == -1 and tally.turns == 1 { earlier?.first } else { none }
    if tally.attempt() is some(attempt) { found.push(Event { ..attempt, wrong }) }
    if wrong is not none and tally.call_if_unwinding is some(call) {
      found.push(Event { ..call, wrong })
    }
  }

  found.sort_with((a, b) => a.spot.is_before(b.spot))
  found
}

// Returns her crossings and her visits in order, each with the number of its stay.
fn events(course: Course, sailed: Track, crossings: [Crossing]) -> List<Event> {
  neighbors = nearest_neighbors(course.plan)
  var all = crossings.map(event_of) + near_events(course, sailed, neighbors)
  all.sort_with((a, b) => a.spot.is_before(b.spot))
  number_stays(edit all, course.plan, sailed, neighbors)
  all
}

fn event_of(crossing: Crossing) -> Event {
  kind: Kind = if crossing.is_given {
    :call
  } else if crossing.is_forward {
    :forward
  } else {
    :backward
  }

  Event { position: crossing.position, kind, spot: crossing.spot }
}

// Each visit to a buoy, within half the way to its nearest neighbor, is near every mark there.
fn near_events(course: Course, sailed: Track, neighbors: Map<Point, Point>) -> List<Event> {
  plan = course.plan
  (first, last) = (course.race_beginning(sailed), course.race_end(sailed))
  var found = List<Event>()
  for here, neighbor in neighbors {
    positions =
      List.filled_by(plan.marks.size, i => i + 1).filter(position => plan.point(position) == here)
    if positions.is_empty() { continue }
    reach = dot(here.to(neighbor), here.to(neighbor)).isqrt() / 2
    for spot in sailed.visits(here, reach, first, last) {
      for position in positions { found.push(Event { position, kind: :near, spot }) }
    }
  }

  // A boat that's by the line at the gun is near it, even if she never starts.
  if not is_late(course, sailed) { found.push(Event { position: 0, kind: :near, spot: first }) }
  found
}

// She stays at a buoy until she's over half as far from it as its nearest neighbor in the course.
// Both lines go by the start's middle, so that she isn't given a finish as she starts.
fn number_stays(edit all: [Event], plan: Plan, sailed: Track, neighbors: Map<Point, Point>) {
  var latest = Map<Point, Event>()
  for index, edit event in all {
    here = plan.point(event.position % plan.finish_position())
    event.stay = index
    if latest.get(here) is some(last) {
      has_left = last.spot.is_before(event.spot)
        and goes_halfway(sailed, here, neighbors[here], last.spot, event.spot)
      if not has_left { event.stay = last.stay }
    }

    latest[here] = event
  }
}

fn nearest_neighbors(plan: Plan) -> Map<Point, Point> {
  var neighbors = Map.of_pairs([(plan.point(0), plan.point(1))])
  for position in 1..plan.finish_position() {
    here = plan.point(position)
    for other in [plan.point(position - 1), plan.point(position + 1)] {
      edit nearest = neighbors.get_or_insert(here, other)
      if dot(here.to(other), here.to(other)) < dot(here.to(nearest), here.to(nearest)) {
        nearest = other
      }
    }
  }

  neighbors
}
