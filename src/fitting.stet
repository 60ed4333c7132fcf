// Whether a group of adjustments can apply to a price together.
//
// A group runs from the weakest to the strongest. Each adjustment has its rule's position in the
// contest, so there's a gap for each rule that isn't in the group.
import ./money { Adjustment, Price }
import ./rules { Lock, is_permitted }

// Where a group leaves a price, or why one of its steps can't be taken.
pub type Ending = price(Price) | below_zero | too_large

pub spec fn ending(start: Price, group: [Adjustment?]) -> Ending {
  if group.is_empty() { return :price(start) }
  adjustment = group[0] else return ending(start, group[1..])
  changed = adjustment.applied_to(start) else return :too_large
  after = Price.of(changed) else return :below_zero
  ending(after, group[1..])
}

// Locks only judge where the price ends.
pub spec fn fits(start: Price, group: [Adjustment?], locks: [Lock]) -> Bool {
  ending(start, group) is :price(end) and is_permitted(end, locks)
}
