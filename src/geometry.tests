import ./helpers { at }

test "a point lies on a path only if it's exactly there" {
  expect at(each(0, 3, 6), 1).lies_between(at(0, 1), at(6, 1))
  expect at(2, 3).lies_between(at(4, 6), at(0, 0))
  expect at(2, 3).lies_between(at(2, 3), at(2, 3))
  expect not at(6, 9).lies_between(at(0, 0), at(4, 6))
  expect not at(2, 4).lies_between(at(2, 3), at(2, 3))
}

test "a path across the whole map can miss a point by a hair" {
  far = max_coordinate
  expect at(0, 0).lies_between(at(-far, -far), at(far, far))
  expect not at(1 - far, 1 - far).lies_between(at(-far, -far), at(far, far - 1))
}

test "fractions are compared exactly" {
  large = Int.max_value()
  expect Fraction { part: large - 2, whole: large - 1 }.is_less_than(Fraction {
    part: large - 1,
    whole: large,
  })

  expect not Fraction { part: 1, whole: 2 }.is_less_than(Fraction { part: 2, whole: 4 })
}

test "a number between two others is rounded down in both directions" {
  third = Fraction { part: 1, whole: 3 }
  expect third.between(0, 10) == 3
  expect third.between(0, -10) == -4
  expect end.between(0, Int.max_value()) == Int.max_value()
}

test "the nearest place stays on the path" {
  expect at(1, 5).nearest_along(at(0, 0), at(4, 0)) == Fraction { part: 4, whole: 16 }
  expect at(-1, 5).nearest_along(at(0, 0), at(4, 0)) == beginning
  expect at(9, 5).nearest_along(at(0, 0), at(4, 0)) == end
  expect at(9, 5).nearest_along(at(0, 0), at(0, 0)) == beginning
}
