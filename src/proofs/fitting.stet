// What follows from how adjustments are set aside and tried again.
part of fitting

pub proof fn strongest_are_kept(start: Price, all: [Adjustment?], weakest: Int, locks: [Lock]) {
  require 0 <= weakest <= all.size and fits(start, all[weakest..], locks)

  claim every at in weakest..all.size { kept(start, all, locks)[at] == all[at] }

  if weakest > 0 {
    prove all[1..][weakest - 1..] == all[weakest..]
    strongest_are_kept(start, all[1..], weakest - 1, locks)
  }
}

pub proof fn left_out_does_not_fit(start: Price, all: [Adjustment?], at: Int, locks: [Lock]) {
  require 0 <= at < all.size and all[at] is not none and kept(start, all, locks)[at] is none

  claim not fits(start, [all[at]] + kept(start, all, locks)[at + 1..], locks)

  if at > 0 {
    left_out_does_not_fit(start, all[1..], at - 1, locks)
    prove kept(start, all, locks)[at + 1..] == kept(start, all[1..], locks)[at..]
  } else {
    prove kept(start, all, locks)[1..] == kept(start, all[1..], locks)
  }
}
