# Notes

## Open questions about the spec
Should a rule for someone else's branch stop its author's menus if it's also wrong in another way,
such as an owner's lock or a price that can't be read? Rule 14 says that it stops none, but the
ticket also says that a name that doesn't exist still does. For now every such mistake does, just as
it would if the branch were hers, so a sale never changes whether a file is accepted.

## Rules that must always hold
1. The rule that wins is the one with the most authority, then the most specific, then the latest.
2. My menu never shows a price outside a lock that's in force at that date and minute, or below
   zero.
3. A rejection by locks names exactly those that are broken. A price that the locks allow is never
   rejected.
4. An adjustment changes a price at most once, however many ways it reaches the item.
5. Nothing that another owner writes changes my branch's menu or makes me give a date, not even a
   mistake.
6. The explanation lists every rule that competed, and its steps arrive at the price on my menu.
7. If the strongest adjustments that reach the winning price fit together, they all apply, whatever
   the weaker ones say.
8. A dated rule changes no price or offering outside its own days and hours.
9. `check --from` lists a branch's problem just if `menu --on` would note it on that date or a later
   one, and gives the first such date.
10. Rounding comes once, last, and moves a price by less than 1.00.
11. Rounding changes neither which price wins nor which adjustments apply.
12. A price that no adjustment applies to stays as it was written.
13. Rounding never makes an item free, turns a discount into a rise, or turns a rise into a
    discount.
14. A rule for a branch that isn't its author's changes no menu, and stops none.
15. However fast `check` gets, it lists each branch's own problems, and no other branch's.

## Other rules that a user would notice
- Head office beats a region, and a region beats an owner. A `default` gives way to more local
  rules.
- Only head office sets locks, and they bind it too. An item that no rule can price has no price.
- An adjustment reaches a price that it outranks. It also reaches one by the same author, if both
  are defaults or neither is, and it's ahead on any one of the five steps about time, even if it's
  behind on another. It keeps its rank either way.
- A rejection lists its broken locks in the order of head office's file, joined by " and ".
- Names use a-z, 0-9, `-` and `_`, and don't begin with `-`. Two things of one kind can't share a
  name, even in different categories, and nor can two locks.
- Naming an item, category, tag, period or branch that doesn't exist is a mistake. So after head
  office removes one, run `check`.
- `check` lists a rule for someone else's branch at its statement's line, and doesn't also say that
  it selects no item. An empty block has no rules, and so isn't listed.
- A mistake stops the menu of every branch that uses the file, since skipping a misspelled lock or
  withdrawal would be worse. Only a file's first is reported.
- A selector that runs on to another line is reported at its first, and before any mistake in the
  parts that follow the break.
- `menu` and `explain` say nothing of an owner or a region that has no file.
- A missing head-office.rules is an error, since its locks would be lost without a word.
- A line ends with LF, CR LF, CR or any other of Unicode's line breaks. That ends a comment, and a
  title can't contain one.
- No link inside the folder is followed.
- Hours include their start and not their end. Those that pass midnight belong to the day on which
  they start. The clock is never read.
- A rule with `on`, `from` or `until` is dated even if that leaves out no date, as with
  `on mon-sun`. Like `during`, they can't follow `everything`.
- A rule's weekdays are counted as `on` lists them, even if `from` and `until` leave some out.
- Only dates from 2000-01-01 to 2999-12-31 count in asking whether any date matches a selector, and
  `check --from` stops at the last. Hours that pass midnight still run into the first and out of
  the last.
- `menu` and `explain` need `--on` if any rule for the branch is dated, whichever items it selects.
  `check` needs `--from` if any is, but a file that has a mistake has no rules that count.
- `--on` and `--from` may be given when no rule is dated, and the date is then printed as usual.
- A price, an amount or a percentage is written with up to two decimal places, so `1.500` is a
  mistake. There's no currency. A percentage is -100% or more, and is rounded each time one applies.
- The strongest `round` moves an adjusted price to the nearest price with one of its endings, or the
  higher of two, and leaves 0.00 free. That's so even if the adjustments add up to nothing.
- Rounding never goes below zero or above the largest price, so `round .99` takes 0.10 to 0.99.
- Locks judge prices and adjustments before rounding, so it never brings a price inside one. If the
  winning `round` is stopped, no weaker one is tried.
- A tag that's repeated in a selector counts once.
- A local price outside a lock is rejected even if it's outranked, the item is withdrawn, or a
  discount would have brought it inside.
- Rules on one line that are rejected in the same words share one note.
- A rejected rule or an item with no price is a note under the menu, which still exits with 0.
- `check` also reports a rule that selects no item, and a file of rules that nobody reads. That's
  any other name in regions/ or owners/, and any other that ends with `.rules`, in any case and at
  any depth. It passes over hidden names, and a subfolder that has its own franchise.menu.
- `check` lists a file of rules or a subfolder that can't be read as one more problem, and so exits
  with 1. It never prints the same line twice.
