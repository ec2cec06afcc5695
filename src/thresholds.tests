import ./helpers { at, track_through }

// This is small enough that a boat is often exactly a quarter of the way from a buoy.
type Cell = Int where -8 <= it <= 8
type Cells = List<(Cell, Cell)> where it.size > 0

test "a boat comes near just when her nearest spot is within a quarter of the way" (
  path: Cells,
  other: (Cell, Cell),
) {
  // The larger scale reaches the edges of the map.
  scale = each(1, 12_500_000)
  sailed = track_through(path.map(((x, y)) => (scale * x, scale * y)))
  half = Fraction { part: 1, whole: 2 }
  (first, last) = (Spot { index: 0, along: half }, Spot { index: path.size - 1, along: half })
  buoy = at(scale, 0)
  next = at(scale * other.0, scale * other.1)

  least = sailed.distance(sailed.nearest(buoy, first, last), buoy)
  expect (Vicinity { buoy, other: next }.spot_on_first_visit(sailed, first, last) is none)
    == distance.between(buoy, next).is_less_than(distance.multiplied(least, 4))
}
