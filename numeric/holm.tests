test "the smallest p is multiplied by the number of tests, and each next by one less" {
  expect adjust([0.5, none, 0.03125, 0.125]) == [some(0.5), none, some(0.09375), some(0.25)]
}

test "an adjusted p is never under that of a smaller p, or over 1" {
  expect adjust([0.125, 0.140625, 0.125]) == [some(0.375), some(0.375), some(0.375)]
  expect adjust([0.75, 0.875]) == [some(1.0), some(1.0)]
}
