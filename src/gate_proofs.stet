// Proves that adding a point along a track leaves its crossings as they were.
part of gate

// A fix that's added between two others neither makes nor loses a crossing, nor turns one around.
pub proof fn added_fix_keeps_the_crossing(gate: Gate, from: Point, added: Point, to: Point) {
  require added.lies_between(from, to)
  claim gate.crossing(from, added) is none or gate.crossing(added, to) is none
  claim gate.crossing(from, to).map(found => found.1)
    == (gate.crossing(from, added) else gate.crossing(added, to)).map(found => found.1)

  along = added.nearest_along(from, to)
  prove geometry.is_along(added, from, to, along)
  prove gate.lead(added) * along.whole
    == gate.lead(from) * (along.whole - along.part) + gate.lead(to) * along.part
  prove min(gate.lead(from), gate.lead(to))
    <= gate.lead(added)
    <= max(gate.lead(from), gate.lead(to))

  prove if along.part > 0 {
    gate.reaches(from, from.to(added)) == gate.reaches(from, from.to(to))
  } by {
    reaches_the_same_line(gate, from, from.to(to), from, from.to(added), along.part, along.whole)
  }

  prove if along.part < along.whole {
    gate.reaches(added, added.to(to)) == gate.reaches(from, from.to(to))
  } by {
    reaches_the_same_line(
      gate,
      from,
      from.to(to),
      added,
      added.to(to),
      along.whole - along.part,
      along.whole,
    )
  }
}

// `shorter` is `part / whole` of `heading`, and `other` is on the same line as `point`.
proof fn reaches_the_same_line(
  gate: Gate,
  point: Point,
  heading: Vector,
  other: Point,
  shorter: Vector,
  part: Int,
  whole: Int,
) {
  require part > 0, whole > 0, cross(point.to(other), heading) == 0
  require shorter.x * whole == heading.x * part, shorter.y * whole == heading.y * part
  claim gate.reaches(other, shorter) == gate.reaches(point, heading)

  prove cross(gate.direction, shorter) * whole == cross(gate.direction, heading) * part

  same_order(
    cross(gate.buoy.to(other), shorter),
    0,
    cross(gate.buoy.to(point), heading),
    0,
    part,
    whole,
  )
}

proof fn same_order(a: Int, b: Int, scaled_a: Int, scaled_b: Int, part: Int, whole: Int) {
  require part > 0, whole > 0, a * whole == scaled_a * part, b * whole == scaled_b * part
  claim (a < b) == (scaled_a < scaled_b) and (a > b) == (scaled_a > scaled_b)
}

// `longer` is the track `sailed` with one more fix, somewhere along its step with this index.
pub spec data Addition { sailed: Track, longer: Track, index: Int, fix: Fix }

pub spec fn Addition.is_along_track(self) -> Bool {
  fixes = @sailed.fixes
  0 <= @index < fixes.size - 1
    and @longer.fixes == fixes[..=@index] + [@fix] + fixes[@index + 1..]
    and @fix.point.lies_between(fixes[@index].point, fixes[@index + 1].point)
}

// How far along its step the fix is.
pub spec fn Addition.along(self) -> Fraction {
  if not (0 <= @index < @sailed.fixes.size - 1) { return geometry.beginning }
  @fix.point.nearest_along(@sailed.fixes[@index].point, @sailed.fixes[@index + 1].point)
}

// `whole` of a step is the same place as `part` of its first piece, if it's cut at `cut`.
pub spec fn is_in_first_piece(whole: Fraction, piece: Fraction, cut: Fraction) -> Bool {
  cut.part > 0 and whole.part * cut.whole * piece.whole == cut.part * piece.part * whole.whole
}

pub spec fn is_in_second_piece(whole: Fraction, piece: Fraction, cut: Fraction) -> Bool {
  cut.part < cut.whole
    and whole.part * cut.whole * piece.whole
      == (cut.part * piece.whole + (cut.whole - cut.part) * piece.part) * whole.whole
}

// A crossing of `sailed` and one of `longer` are the same: of one gate, one way and in one place.
pub spec fn Addition.keeps(self, before: Crossing, after: Crossing) -> Bool {
  (was, now) = (before.spot, after.spot)
  before.position == after.position
    and before.is_forward == after.is_forward
    and before.is_given == after.is_given
    and was.is_leaving == now.is_leaving
    and if was.index != @index {
      now.along == was.along and now.index == was.index + if was.index > @index { 1 } else { 0 }
    } else if now.index == @index {
      is_in_first_piece(was.along, now.along, @along())
        and (not now.is_leaving or now.along.part < now.along.whole)
    } else {
      now.index == @index + 1
        and is_in_second_piece(was.along, now.along, @along())
        and (now.is_leaving or now.along.part > 0)
    }
}

proof fn crossing_stays_in_place(gate: Gate, from: Point, added: Point, to: Point) {
  require added.lies_between(from, to)

  spec cut = added.nearest_along(from, to)
  claim if gate.crossing(from, to) is some((whole, _))
      and gate.crossing(from, added) is some((piece, _)) {
    is_in_first_piece(whole, piece, cut)
  }

  claim if gate.crossing(from, to) is some((whole, _))
      and gate.crossing(added, to) is some((piece, _)) {
    is_in_second_piece(whole, piece, cut)
  }

  prove geometry.is_along(added, from, to, cut)
  prove gate.lead(added) * cut.whole
    == gate.lead(from) * (cut.whole - cut.part) + gate.lead(to) * cut.part
  prove min(gate.lead(from), gate.lead(to))
    <= gate.lead(added)
    <= max(gate.lead(from), gate.lead(to))
  prove (gate.lead(added) - gate.lead(from)).abs() * cut.whole
    == (gate.lead(to) - gate.lead(from)).abs() * cut.part
  prove (gate.lead(to) - gate.lead(added)).abs() * cut.whole
    == (gate.lead(to) - gate.lead(from)).abs() * (cut.whole - cut.part)
}

pub proof fn none_is_lost(addition: Addition, gates: [Gate], before: Crossing) {
  require addition.is_along_track(), before.is_made(gates, addition.sailed)
  claim any after: Crossing {
    after.is_made(gates, addition.longer) and addition.keeps(before, after)
  }

  index = before.spot.index
  if index != addition.index {
    after = Crossing {
      ..before,
      spot: Spot { ..before.spot, index: if index > addition.index { index + 1 } else { index } },
    }

    prove addition.longer.step(after.spot.index) == addition.sailed.step(index)
    prove after.is_made(gates, addition.longer) and addition.keeps(before, after)
  } else {
    gate = gates[before.position]
    (from, to) = addition.sailed.step(index)
    prove addition.longer.step(index) == (from, addition.fix)
      and addition.longer.step(index + 1) == (addition.fix, to)
    added_fix_keeps_the_crossing(gate, from.point, addition.fix.point, to.point)
    crossing_stays_in_place(gate, from.point, addition.fix.point, to.point)
    if gate.crossing(from.point, addition.fix.point) is some((along, _)) {
      after = Crossing { ..before, spot: Spot { ..before.spot, along } }
      prove after.is_made(gates, addition.longer) and addition.keeps(before, after)
    } else if gate.crossing(addition.fix.point, to.point) is some((along, _)) {
      after = Crossing { ..before, spot: Spot { ..before.spot, index: index + 1, along } }
      prove after.is_made(gates, addition.longer) and addition.keeps(before, after)
    }
  }
}

pub proof fn none_is_gained(addition: Addition, gates: [Gate], after: Crossing) {
  require addition.is_along_track(), after.is_made(gates, addition.longer)
  claim any before: Crossing {
    before.is_made(gates, addition.sailed) and addition.keeps(before, after)
  }

  index = after.spot.index
  if index < addition.index or index > addition.index + 1 {
    before = Crossing {
      ..after,
      spot: Spot { ..after.spot, index: if index > addition.index { index - 1 } else { index } },
    }

    prove addition.sailed.step(before.spot.index) == addition.longer.step(index)
    prove before.is_made(gates, addition.sailed) and addition.keeps(before, after)
  } else {
    gate = gates[after.position]
    (from, to) = addition.sailed.step(addition.index)
    prove addition.longer.step(addition.index) == (from, addition.fix)
      and addition.longer.step(addition.index + 1) == (addition.fix, to)
    added_fix_keeps_the_crossing(gate, from.point, addition.fix.point, to.point)
    crossing_stays_in_place(gate, from.point, addition.fix.point, to.point)
    if gate.crossing(from.point, to.point) is some((along, _)) {
      before = Crossing { ..after, spot: Spot { ..after.spot, index: addition.index, along } }
      prove before.is_made(gates, addition.sailed) and addition.keeps(before, after)
    }
  }
}

// Positive if `b` is further along than `a`.
spec fn gap(a: Fraction, b: Fraction) -> Int { b.part * a.whole - a.part * b.whole }

// `a` is `a_part / a_whole`, and likewise `b`.
proof fn same_gap(a: Fraction, a_part: Int, a_whole: Int, b: Fraction, b_part: Int, b_whole: Int) {
  require a_whole > 0,
    b_whole > 0,
    a.part * a_whole == a_part * a.whole,
    b.part * b_whole == b_part * b.whole
  claim (gap(a, b) > 0) == (b_part * a_whole > a_part * b_whole)
  claim (gap(a, b) < 0) == (b_part * a_whole < a_part * b_whole)

  same_order(
    gap(a, b),
    0,
    b_part * a_whole - a_part * b_whole,
    0,
    a.whole * b.whole,
    a_whole * b_whole,
  )
}

// Each piece keeps its places in order, and the first piece ends where the second begins.
proof fn pieces_keep_order(
  cut: Fraction,
  a: Fraction,
  a_piece: Fraction,
  b: Fraction,
  b_piece: Fraction,
) {
  spec (a_first, a_second) =
    (is_in_first_piece(a, a_piece, cut), is_in_second_piece(a, a_piece, cut))
  spec (b_first, b_second) =
    (is_in_first_piece(b, b_piece, cut), is_in_second_piece(b, b_piece, cut))
  claim if (a_first and b_first) or (a_second and b_second) {
    (gap(a, b) > 0) == (gap(a_piece, b_piece) > 0)
  }

  claim if a_first and b_second {
    gap(a, b) > 0 or (gap(a, b) == 0 and a_piece.part == a_piece.whole and b_piece.part == 0)
  }

  rest = cut.whole - cut.part
  (a_whole, b_whole) = (cut.whole * a_piece.whole, cut.whole * b_piece.whole)
  (a_in_first, b_in_first) = (cut.part * a_piece.part, cut.part * b_piece.part)
  a_in_second = cut.part * a_piece.whole + rest * a_piece.part
  b_in_second = cut.part * b_piece.whole + rest * b_piece.part
  if a_first and b_first { same_gap(a, a_in_first, a_whole, b, b_in_first, b_whole) }

  if a_second and b_second { same_gap(a, a_in_second, a_whole, b, b_in_second, b_whole) }

  if a_first and b_second { same_gap(a, a_in_first, a_whole, b, b_in_second, b_whole) }
}

pub proof fn order_is_kept(
  addition: Addition,
  a: Crossing,
  a_after: Crossing,
  b: Crossing,
  b_after: Crossing,
) {
  require addition.keeps(a, a_after), addition.keeps(b, b_after)
  claim a.precedes(b) == a_after.precedes(b_after)

  pieces_keep_order(
    addition.along(),
    a.spot.along,
    a_after.spot.along,
    b.spot.along,
    b_after.spot.along,
  )
  pieces_keep_order(
    addition.along(),
    b.spot.along,
    b_after.spot.along,
    a.spot.along,
    a_after.spot.along,
  )
}

// If two lists are in order, and each has the other's crossings, they match one for one.
pub proof fn lists_match(addition: Addition, before: [Crossing], after: [Crossing]) {
  require are_in_order(before), are_in_order(after)
  require every was in before {
    any now in after { addition.keeps(was, now) }
  }

  require every now in after {
    any was in before { addition.keeps(was, now) }
  }

  claim before.size == after.size
    and every i in 0..before.size { addition.keeps(before[i], after[i]) }

  if before.last() is some(was_last) and after.last() is some(now_last) {
    // The last two match, or else each would come before the other.
    if after.first_where(now => addition.keeps(was_last, now)) is some(now)
        and before.first_where(was => addition.keeps(was, now_last)) is some(was) {
      order_is_kept(addition, was_last, now, was, now_last)
      order_is_kept(addition, was, now_last, was_last, now)
    }

    lists_match(addition, before[..before.size - 1], after[..after.size - 1])
  }
}

// The fix has the time at which she was taken to be there, or else the gun isn't during its step.
pub spec fn Addition.is_fair_to(self, gun: Int) -> Bool {
  if not (0 <= @index < @sailed.fixes.size - 1) { return false }
  (from, to) = (@sailed.fixes[@index].time, @sailed.fixes[@index + 1].time)
  gun <= from or to < gun or (@fix.time - from) * @along().whole == (to - from) * @along().part
}

// The same goes for the limit, which is during a step that begins at it, and not one that ends so.
pub spec fn Addition.is_fair_to_limit(self, limit: Int) -> Bool {
  if not (0 <= @index < @sailed.fixes.size - 1) { return false }
  (from, to) = (@sailed.fixes[@index].time, @sailed.fixes[@index + 1].time)
  limit < from or to <= limit or (@fix.time - from) * @along().whole == (to - from) * @along().part
}

pub proof fn side_of_limit_is_kept(
  addition: Addition,
  limit: Int,
  before: Crossing,
  after: Crossing,
) {
  require addition.is_along_track(), addition.is_fair_to_limit(limit), addition.keeps(before, after)
  claim addition.sailed.is_by(limit, before.spot) == addition.longer.is_by(limit, after.spot)

  if before.spot.index == addition.index {
    (from, to) = addition.sailed.step(addition.index)
    prove from.time <= addition.fix.time <= to.time
    if from.time <= limit < to.time {
      same_time(
        from.time,
        addition.fix.time,
        to.time,
        limit,
        before.spot.along,
        after.spot.along,
        addition.along(),
      )
    }
  }
}

pub proof fn side_of_gun_is_kept(addition: Addition, gun: Int, before: Crossing, after: Crossing) {
  require addition.is_along_track(), addition.is_fair_to(gun), addition.keeps(before, after)
  claim addition.sailed.is_from(gun, before.spot) == addition.longer.is_from(gun, after.spot)

  if before.spot.index == addition.index {
    (from, to) = addition.sailed.step(addition.index)
    prove from.time <= addition.fix.time <= to.time
    if from.time < gun <= to.time {
      same_time(
        from.time,
        addition.fix.time,
        to.time,
        gun,
        before.spot.along,
        after.spot.along,
        addition.along(),
      )
    }
  }
}

proof fn same_time(
  from: Int,
  added: Int,
  to: Int,
  gun: Int,
  whole: Fraction,
  piece: Fraction,
  cut: Fraction,
) {
  require (added - from) * cut.whole == (to - from) * cut.part

  spec since_gun = (to - from) * whole.part - (gun - from) * whole.whole
  spec in_first = (added - from) * piece.part - (gun - from) * piece.whole
  spec in_second = (to - added) * piece.part - (gun - added) * piece.whole
  claim if is_in_first_piece(whole, piece, cut) { since_gun.sign() == in_first.sign() }
  claim if is_in_second_piece(whole, piece, cut) { since_gun.sign() == in_second.sign() }

  if is_in_first_piece(whole, piece, cut) {
    same_order(since_gun, 0, in_first, 0, cut.whole * whole.whole, cut.whole * piece.whole)
  }

  if is_in_second_piece(whole, piece, cut) {
    same_order(since_gun, 0, in_second, 0, cut.whole * whole.whole, cut.whole * piece.whole)
  }
}

pub proof fn touches_are_kept(addition: Addition, buoy: Point) {
  require addition.is_along_track()
  claim addition.sailed.passes_through(buoy) == addition.longer.passes_through(buoy)

  (old_fixes, new_fixes, index) = (addition.sailed.fixes, addition.longer.fixes, addition.index)
  geometry.pieces_make_the_path(
    buoy,
    old_fixes[index].point,
    addition.fix.point,
    old_fixes[index + 1].point,
  )
}
