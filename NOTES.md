# Notes

## Open questions about the spec
- **Which way does authority run?** The spec ranks by authority, and also has local overrides. Here
  head office beats a region, and a region beats an owner. A rule marked `default` gives way to
  more local ones, which is what an owner overrides.
- **Does a lock bind head office too?** The spec only speaks of local prices. Here no menu shows a
  price outside a lock, whoever set it. So head office's discount is rejected at a branch whose
  price is already at the bottom of the range, and an item that no rule can price has no price.
- **Do adjustments compete or add up?** Here they add up: all that outrank the winning price apply,
  and those that it outranks don't.
- **May a region set a lock?** The spec gives limits to head office, so here it may not.

## Rules that must always hold
1. The rule that wins is the one with the most authority, then the most specific, then the latest.
2. My menu never shows a price outside a range that head office has locked, or below zero.
3. If a lock rejects my price, I'm told which lock. A price that the locks allow is never rejected.
4. An adjustment changes a price once, however many ways it reaches the item.
5. Nothing that another owner writes changes my branch's menu, not even a mistake.
6. The explanation lists every rule that competed, and arrives at the price on my menu.
