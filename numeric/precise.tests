import math

test "a product keeps the digits that a float would drop" {
  time = Precise { high: 1_800_000_001.0 }
  square = time.times(time)
  expect square.plus(-3.24e18).value() == 3_600_000_001.0
  expect square.minus(time.times(Precise { high: 1_799_999_999.0 })) == 3_600_000_002.0

  // The cube is 5.832e27 + 9.72e18 + 5_400_000_001, whichever factor is the wide one.
  var cube = each(square.times(time), time.times(square))
  cube.add(Precise { high: -3.24e18 }.times(Precise { high: 1.8e9 }))
  expect cube.plus(-9.72e18).value() == 5_400_000_001.0
}

test "a sum of products is exact, even if nearly all of it cancels" (pairs: List<(i32, i32)>) {
  lefts = pairs.map(pair => F64(pair.0))
  rights = pairs.map(pair => F64(pair.1))
  var total = Precise {}
  for i, left in lefts {
    total.add(Precise { high: left }.times(Precise { high: rights[i] }))
  }

  rounded = math.exact_dot(lefts, rights)
  expect total.plus(-rounded).value() == math.exact_dot(lefts + [rounded], rights + [-1.0])
}
