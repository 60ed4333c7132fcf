// Moves an adjusted price to the nearest one that ends as a rule says.
import ./money { Cents, Money, Price }

spec fn has_ending(price: Price, endings: [Cents]) -> Bool {
  any cents in endings { price.units % 100 == cents }
}

spec fn distance(price: Price, other: Price) -> Int {
  if price < other { other.units - price.units } else { price.units - other.units }
}

// No price with one of the endings is nearer to the start, and none that's as near is higher.
spec fn is_nearest(price: Price, start: Price, endings: [Cents]) -> Bool {
  has_ending(price, endings) and every other: Price {
    if has_ending(other, endings) {
      distance(start, price) < distance(start, other)
        or (distance(start, price) == distance(start, other) and price >= other)
    }
  }
}

// Returns none if that's below zero or too large, or has none of the endings.
fn shifted_to_ending(start: Price, shift: Int, endings: [Cents]) -> Price? {
  price = try Price.of(try Money(start).checked_add(Money.units(shift)))
  if endings.has(price.units % 100) { price } else { none }
}

fn nearest(start: Price, endings: [Cents]) -> Price {
  require not endings.is_empty()

  claim is_nearest(result, start, endings)
  claim distance(start, result) < 100

  for gap in 0..100 {
    if shifted_to_ending(start, gap, endings) is some(higher) { return higher }
    if shifted_to_ending(start, -gap, endings) is some(lower) { return lower }
  }

  panic("each ending comes once in every hundred cents")
}
