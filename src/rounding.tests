const largest: Price = 92_233_720_368_547_758.07

test "a price moves to the nearest ending, and to the higher of two" {
  (start, end): (Price, Price) =
    each((7.56, 7.49), (7.20, 6.99), (7.73, 7.49), (7.74, 7.99), (7.24, 7.49), (7.99, 7.99))
  expect nearest(start, [49, 99]) == end
}

test "the nearest price is never below zero or too large" {
  expect nearest(0.01, [99]) == 0.99
  expect nearest(0.40, [0]) == 0
  expect nearest(largest, [8]) == 92_233_720_368_547_757.08
  expect nearest(largest, [7]) == largest
}
