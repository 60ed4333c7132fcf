# Notes

## Open questions about the spec
- **Which way does authority run?** The spec ranks by authority, and also has local overrides. Here
  head office beats a region, and a region beats an owner. A rule marked `default` gives way to
  more local ones, which is what an owner overrides.
- **Does a lock bind head office too?** The spec only speaks of local prices. Here no menu shows a
  price outside a lock, whoever set it. So head office's discount is rejected at a branch whose
  price is already at the bottom of the range, and an item that no rule can price has no price.
- **Do adjustments compete or add up?** Here they add up: all that outrank the winning price apply,
  and those that it outranks don't.
- **Should a broad discount reach a more specific price?** Here it doesn't, even from the same
  author. With `item x { price 9 }` and `during lunch { adjust -10% }`, lunch costs 9.00, and only
  `explain` shows that the discount was beaten. It could apply to all of its author's prices.
- **Should a lock judge each step, or only the final price?** Here each step, which has three
  effects. Judging only the final price would need a rule for which adjustment to drop.
  - An owner can knock out head office's adjustment. From a default 8.00 locked to 6.00 to 9.00, her
    -0.60 applies, and then its -20% is rejected. She charges 7.40 where others charge 6.40.
  - Her +2.00 there is rejected, though with the -20% the price would end at 8.00.
  - Two discounts of 1.00 don't bring head office's 11.00 under a cap of 9.00, so there's no price.
- **Should every broken lock be named?** Here only the first in head-office.rules is. An owner may
  be told "at most 20.00" when another lock allows only 9.00. `explain` lists them all.
- **Should one stale name stop a menu?** Here it does. When head office removes an item or moves a
  branch, no branch that uses a file which names it has a menu until that's mended. The rule could
  be skipped with a note.
- **Should `menu` and `explain` say that an owner or a region has no file?** Here they don't, so
  only `check` shows that her file is misnamed. Nothing shows that a file was cut short between
  two blocks, even if head office's locks went with it.
- **May a region set a lock?** The spec gives limits to head office, so here it may not.

## Rules that must always hold
1. The rule that wins is the one with the most authority, then the most specific, then the latest.
2. My menu never shows a price outside a range that head office has locked, or below zero.
3. If a lock rejects my price, I'm told which lock. A price that the locks allow is never rejected.
4. An adjustment changes a price once, however many ways it reaches the item.
5. Nothing that another owner writes changes my branch's menu, not even a mistake.
6. The explanation lists every rule that competed, and arrives at the price on my menu.

## Other rules that a user would notice
- Names use a-z, 0-9, `-` and `_`, and don't begin with `-`. Two things of one kind can't share a
  name, even in different categories, and nor can two locks.
- Naming an item, category, tag, period or branch that doesn't exist is a mistake, and so is naming
  someone else's branch. So after head office removes an item or moves a branch, run `check`.
- A mistake stops the menu of every branch that uses the file. Only a file's first is reported.
- A missing head-office.rules is an error, since its locks would be lost without a word.
- A line ends with LF, CR LF, CR or any other of Unicode's line breaks. That ends a comment, and a
  title can't contain one.
- No link inside the folder is followed.
- Hours include their start and not their end, and every day is the same. The clock is never read.
- A price, an amount or a percentage is written with up to two decimal places, so `1.500` is a
  mistake. There's no currency. A percentage is -100% or more, and is rounded each time one applies.
- A tag that's repeated in a selector counts once.
- A local price outside a lock is rejected even if it's outranked, the item is withdrawn, or a
  discount would have brought it inside.
- Rules on one line that are rejected in the same words share one note.
- A rejected rule or an item with no price is a note under the menu, which still exits with 0.
- `check` also reports a rule that selects no item, and a file of rules that nobody reads. That's
  any other name in regions/ or owners/, and any other that ends with `.rules`, in any case and at
  any depth. It passes over hidden names, and a subfolder that has its own franchise.menu.
- `check` lists a file of rules or a subfolder that can't be read as one more problem, and so exits
  with 1. It never prints the same line twice.
