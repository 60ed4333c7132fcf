// Whether a group of adjustments can apply to a price together.
//
// A group runs from the weakest to the strongest. Each adjustment has its rule's position in the
// contest, so there's a gap for each rule that isn't in the group.
part proofs/fitting

import ./money { Adjustment, Price }
import ./rules { Lock, is_permitted }

// Where a group leaves a price, or why one of its steps can't be taken.
pub type Landing = price(Price) | below_zero | too_large

pub spec fn landing(start: Price, group: [Adjustment?]) -> Landing {
  if group.is_empty() { return :price(start) }
  adjustment = group[0] else return landing(start, group[1..])
  changed = adjustment.applied_to(start) else return :too_large
  after = Price.of(changed) else return :below_zero
  landing(after, group[1..])
}

// Locks only judge where the price lands.
pub spec fn fits(start: Price, group: [Adjustment?], locks: [Lock]) -> Bool {
  landing(start, group) is :price(landed) and is_permitted(landed, locks)
}

// The adjustments that apply, out of all that reach a price. If they don't fit together, the
// weakest is set aside, and only comes back if it fits with the stronger ones that are kept.
pub spec fn kept(start: Price, all: [Adjustment?], locks: [Lock]) -> [Adjustment?] {
  claim result.size == all.size
  claim every at, entry in result { entry is none or entry == all[at] }

  // A price that starts inside the locks stays there.
  claim if is_permitted(start, locks) { fits(start, result, locks) }

  if all.is_empty() or fits(start, all, locks) { return all }
  stronger = kept(start, all[1..], locks)
  if fits(start, [all[0]] + stronger, locks) { [all[0]] + stronger } else { [none] + stronger }
}

pub fn step(before: Price, adjustment: Adjustment) -> Landing {
  changed = adjustment.applied_to(before) else return :too_large
  :price(Price.of(changed) else return :below_zero)
}

pub fn follow(start: Price, group: [Adjustment?]) -> Landing {
  claim result == landing(start, group)

  var price = start
  for at, entry in group {
    invariant landing(price, group[at..]) == landing(start, group)

    adjustment = entry else continue
    match step(price, adjustment) {
      :price(after) => price = after
      stopped => return stopped
    }
  }

  :price(price)
}

pub fn lands_inside(start: Price, group: [Adjustment?], locks: [Lock]) -> Bool {
  claim result == fits(start, group, locks)

  follow(start, group) is :price(landed) and locks.all(lock => lock.permits(landed))
}

// The position from which the rest fit together, or the end if none is left.
fn first_that_fit(start: Price, all: [Adjustment?], locks: [Lock]) -> Size {
  claim result == all.size or (result < all.size and fits(start, all[result..], locks))
  claim every at in 0..result { all[at] is none or not fits(start, all[at..], locks) }

  for at, entry in all {
    if entry is not none and lands_inside(start, all[at..], locks) { return at }
  }

  all.size
}

// Each try follows a whole group, since a percentage goes to the nearest cent of whatever price the
// steps before it left. So the time grows with the size of the group times the number that are set
// aside.
pub fn choose(start: Price, all: [Adjustment?], locks: [Lock]) -> List<Adjustment?> {
  claim result == kept(start, all, locks)

  var chosen = copy all
  for at in reverse 0..first_that_fit(start, all, locks) {
    invariant chosen.size == all.size and chosen[..at] == all[..at]
    invariant chosen[at..] == kept(start, all[at..], locks)

    if all[at] is not none and not lands_inside(start, chosen[at..], locks) { chosen[at] = none }
  }

  chosen
}
