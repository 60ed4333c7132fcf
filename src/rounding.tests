const largest: Price = 92_233_720_368_547_758.07

test "a price moves to the nearest ending, and to the higher of two" {
  (start, end): (Price, Price) =
    each((7.56, 7.49), (7.20, 6.99), (7.73, 7.49), (7.74, 7.99), (7.24, 7.49), (7.99, 7.99))
  expect nearest(start, [49, 99]) == end
}

test "the nearest price is never below zero or too large" {
  expect nearest(0.01, [99]) == 0.99
  expect nearest(0.40, [0]) == 0
  expect nearest(largest, [8]) == 92_233_720_368_547_757.08
  expect nearest(largest, [7]) == largest
}

test "nothing moves if it's free, has an ending already, or there are no endings" {
  expect round_to(8, each(0, 7.99), [99], []) is :unchanged
  expect round_to(8, 7.56, [], []) is :unchanged
}

test "rounding may go to a lock's limit, but not pass it" {
  range = Lock { name: "range", low: 6, high: 8.90 }
  floor = Lock { name: "floor", low: 5 }
  expect round_to(8, 6.10, [0], [range]) == :moved(6.10, 6)
  expect round_to(8, 8.80, [90], [range]) == :moved(8.80, 8.90)
  expect round_to(8, 6.10, [49, 99], [floor, range]) == :blocked(:outside([range], 5.99))
  expect round_to(8, 8.80, [49, 99], [floor, range]) == :blocked(:outside([range], 8.99))
}

test "a price stays if the nearest is free, and no other ending is tried" {
  expect round_to(1, each(0.01, 0.24), [0, 50], []) is :would_be_free
  expect round_to(1, 0.25, [0, 50], []) == :moved(0.25, 0.50)
}

test "a lock is the reason, if the nearest price is both free and outside it" {
  floor = Lock { name: "floor", low: 0.01 }
  expect round_to(1, 0.40, [0], [floor]) == :blocked(:outside([floor], 0))
}

test "rounding may go to the winning price or leave it, but not cross it" {
  expect round_to(2.98, 2.90, [99], []) == :would_reverse(2.99, 2.98)
  expect round_to(2.99, 2.90, [99], []) == :moved(2.90, 2.99)
  expect round_to(3.00, 3.10, [99], []) == :would_reverse(2.99, 3.00)
  expect round_to(2.99, 3.10, [99], []) == :moved(3.10, 2.99)
  expect round_to(3.10, 3.10, [99], []) == :moved(3.10, 2.99)
  expect round_to(2.90, 2.90, [99], []) == :moved(2.90, 2.99)
}

test "being free is the reason, if the nearest price is both free and a reversal" {
  expect round_to(0.45, 0.47, [0], []) is :would_be_free
}
