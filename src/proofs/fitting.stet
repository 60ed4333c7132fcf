// What follows from how adjustments are set aside and tried again.
part of fitting

pub proof fn strongest_are_kept(start: Price, all: [Adjustment?], weakest: Int, locks: [Lock]) {
  require 0 <= weakest <= all.size and fits(start, all[weakest..], locks)

  claim every at in weakest..all.size { kept(start, all, locks)[at] == all[at] }

  if weakest > 0 { strongest_are_kept(start, all[1..], weakest - 1, locks) }
}

pub proof fn left_out_does_not_fit(start: Price, all: [Adjustment?], at: Int, locks: [Lock]) {
  require 0 <= at < all.size and all[at] is not none and kept(start, all, locks)[at] is none

  claim not fits(start, [all[at]] + kept(start, all, locks)[at + 1..], locks)

  if at > 0 { left_out_does_not_fit(start, all[1..], at - 1, locks) }
}

// A price lands inside the locks just if it starts there, or if some of the strongest adjustments
// bring it there together, or if any one does alone.
pub proof fn what_brings_a_price_inside(start: Price, all: [Adjustment?], locks: [Lock]) {
  claim fits(start, kept(start, all, locks), locks)
    == (is_permitted(start, locks)
      or any at, entry in all { fits(start, all[at..], locks) or fits(start, [entry], locks) })

  // If it doesn't, what's kept changes nothing, so each try was of one adjustment alone.
  claim fits(start, kept(start, all, locks), locks)
    or every price: Price { landing(price, kept(start, all, locks)) == :price(price) }

  if not all.is_empty() {
    what_brings_a_price_inside(start, all[1..], locks)

    spec stronger = kept(start, all[1..], locks)
    prove if not fits(start, stronger, locks) {
      landing(start, [all[0]] + stronger) == landing(start, [all[0]])
    }
  }
}
