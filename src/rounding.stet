// Moves an adjusted price to the nearest one that ends as a rule says.
import ./money { Cents, Money, Price }
import ./pricing { Objection, names_broken_locks, objection }
import ./rules { Lock, is_permitted }

// What rounding did, or why the price stays though another is the nearest with an ending.
pub type Rounding =
  | unchanged
  | moved(before: Price, after: Price)
  | blocked(Objection)  // The nearest price is outside a lock.
  | would_be_free
  | would_reverse(nearest: Price, winning: Price)

spec fn has_ending(price: Price, endings: [Cents]) -> Bool {
  any cents in endings { price.units % 100 == cents }
}

pub spec fn distance(price: Price, other: Price) -> Int {
  if price < other { other.units - price.units } else { price.units - other.units }
}

// No price with one of the endings is nearer to the start, and none that's as near is higher.
spec fn is_nearest(price: Price, start: Price, endings: [Cents]) -> Bool {
  has_ending(price, endings) and every other: Price {
    if has_ending(other, endings) {
      distance(start, price) < distance(start, other)
        or (distance(start, price) == distance(start, other) and price >= other)
    }
  }
}

// Returns none if that's below zero or too large, or has none of the endings.
fn shifted_to_ending(start: Price, shift: Int, endings: [Cents]) -> Price? {
  price = try Price.of(try Money(start).checked_add(Money.units(shift)))
  if endings.has(price.units % 100) { price } else { none }
}

fn nearest(start: Price, endings: [Cents]) -> Price {
  proved require not endings.is_empty()

  claim never panics
  claim is_nearest(result, start, endings)
  claim distance(start, result) < 100

  // The first ending comes this far above and below, and at least one of those is a price.
  spec up = (endings[0] - start.units).floor_mod(100)
  spec down = (start.units - endings[0]).floor_mod(100)
  for gap in 0..100 {
    invariant gap <= if start < 1 { up } else { down }

    if shifted_to_ending(start, gap, endings) is some(higher) { return higher }
    if shifted_to_ending(start, -gap, endings) is some(lower) { return lower }
  }

  panic("each ending comes once in every hundred cents")
}

spec fn are_on_opposite_sides(price: Price, other: Price, winning: Price) -> Bool {
  min(price.units, other.units) < winning.units < max(price.units, other.units)
}

pub spec fn is_right_rounding(
  rounding: Rounding,
  winning: Price,
  start: Price,
  endings: [Cents],
  locks: [Lock],
) -> Bool {
  if start == 0 or endings.is_empty() or has_ending(start, endings) {
    return rounding is :unchanged
  }

  match rounding {
    :unchanged => false
    :moved(before, after) => before == start
      and is_nearest(after, start, endings)
      and is_permitted(after, locks)
      and after > 0
      and not are_on_opposite_sides(start, after, winning)
    :blocked(reason) => reason is :outside(_, barred)
      and is_nearest(barred, start, endings)
      and names_broken_locks(reason, barred, locks)
    :would_be_free => is_nearest(0, start, endings) and is_permitted(0, locks)
    :would_reverse(barred, named) => named == winning
      and is_nearest(barred, start, endings)
      and is_permitted(barred, locks)
      and barred > 0
      and are_on_opposite_sides(start, barred, winning)
  }
}

// The adjustments took the winning price to `start`.
pub fn round_to(winning: Price, start: Price, endings: [Cents], locks: [Lock]) -> Rounding {
  claim never panics
  claim is_right_rounding(result, winning, start, endings, locks)
  claim if result is :moved(_, after) { 0 < distance(start, after) < 100 }

  if start == 0 or endings.is_empty() { return :unchanged }
  target = nearest(start, endings)
  if target == start { return :unchanged }
  if objection(target, locks) is some(reason) { return :blocked(reason) }
  if target == 0 { return :would_be_free }
  if start < winning < target or target < winning < start { return :would_reverse(target, winning) }
  :moved(start, target)
}
