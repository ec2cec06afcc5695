// Proves that cutting a straight path in two leaves the same points on it.
part of geometry

pub proof fn pieces_make_the_path(point: Point, from: Point, cut: Point, to: Point) {
  require cut.lies_between(from, to)
  claim point.lies_between(from, to)
    == (point.lies_between(from, cut) or point.lies_between(cut, to))

  along = cut.nearest_along(from, to)
  prove is_along(cut, from, to, along)
  prove cross(from.to(cut), from.to(point)) * along.whole
    == cross(from.to(to), from.to(point)) * along.part
  prove cross(cut.to(to), cut.to(point)) * along.whole
    == cross(from.to(to), from.to(point)) * (along.whole - along.part)
  prove if along.part == 0 { cut == from }
  prove if along.part == along.whole { cut == to }
  prove if along.part > 0 and cross(from.to(cut), from.to(point)) == 0 {
    cross(from.to(to), from.to(point)) == 0
  }

  prove if along.part < along.whole and cross(cut.to(to), cut.to(point)) == 0 {
    cross(from.to(to), from.to(point)) == 0
  }

  if point.lies_between(from, to) {
    spot = point.nearest_along(from, to)
    prove is_along(point, from, to, spot)
    gap = spot.part * along.whole - along.part * spot.whole
    prove cross(from.to(cut), from.to(point)) == 0 and cross(cut.to(to), cut.to(point)) == 0
    scale = along.whole * spot.whole
    same_sign(point.x - cut.x, scale, to.x - from.x, gap)
    same_sign(point.y - cut.y, scale, to.y - from.y, gap)
  }
}

proof fn same_sign(offset: Int, scale: Int, step: Int, gap: Int) {
  require scale > 0, offset * scale == step * gap
  claim offset.sign() == if gap > 0 { step.sign() } else if gap < 0 { -step.sign() } else { 0 }
}
