# Notes

## Rules that must always hold
1. The rule that wins is the one with the most authority, then the most specific, then the latest.
2. My menu never shows a price below zero, or outside a lock that's in force at that date and
   minute, even if head office set the price.
3. A rejection by locks names exactly those that are broken, in the order of head office's file. A
   price that the locks allow is never rejected.
4. An adjustment changes a price at most once, however many ways it selects the item.
5. Nothing that another owner writes changes my branch's menu or makes me give a date, not even a
   mistake.
6. The explanation lists every rule that competed, and its steps arrive at the price on my menu.
7. If the strongest adjustments that reach the winning price fit together, they all apply, whatever
   the weaker ones say.
8. A dated rule changes no price or offering outside its own days and hours.
9. `check` lists each branch's own problems, and no other branch's. With `--from`, it lists one just
   if `menu --on` would on that date or a later one, and gives the first such date.
10. Rounding comes once, last, and moves a price by less than 1.00.
11. Rounding changes neither which price wins nor which adjustments apply.
12. A price that no adjustment applies to stays as it was written.
13. Rounding never makes an item free, turns a discount into a rise, or turns a rise into a
    discount.
14. A rule for a branch that isn't its author's changes no menu, and that alone stops none. If it's
    also wrong in another way, such as an owner's lock, it's a mistake like any other, and stops the
    menus that use its file.

## Other rules that a user would notice

### Reading the files
- A mistake stops the menu of every branch that uses the file, since skipping a misspelled lock or
  withdrawal would be worse. Only a file's first is reported, and none of that file's rules count.
- It's a mistake to name an item, category, tag, period or branch that doesn't exist. So after head
  office removes one, run `check`.
- A selector that runs on to another line is reported at its first, and before any mistake in the
  parts that follow the break.
- A missing head-office.rules is an error, since its locks would be lost without a word. `menu` and
  `explain` say nothing of an owner or a region that has no file.
- No link inside the folder is followed.
- A line ends with LF, CR LF, CR or any other of Unicode's line breaks. That ends a comment, and a
  title can't contain one.
- Names use a-z, 0-9, `-` and `_`, and don't begin with `-`. Two things of one kind can't share a
  name, even in different categories, and nor can two locks.
- A price, an amount or a percentage is written with up to two decimal places, so `1.500` is a
  mistake. There's no currency. A percentage is -100% or more.
- A tag that's repeated in a selector counts once, and no other part can follow `everything`.

### Hours and dates
- Hours include their start and not their end.
- A rule is dated even if its `on`, `from` and `until` leave out no date, as with `on mon-sun`, and
  it makes `menu` and `explain` need a date whichever items it selects.
- In ranking, a rule's weekdays are counted as `on` lists them, even if `from` and `until` leave
  some out.
- Only dates from 2000-01-01 to 2999-12-31 count in asking whether any date matches a selector, and
  `check --from` stops at the last. Hours that pass midnight still run into the first and out of
  the last.
- `--on` and `--from` may be given when no rule is dated, and the date is then printed as usual.

### Prices
- A local price outside a lock is rejected even if it's outranked, the item is withdrawn, or a
  discount would have brought it inside.
- Each percentage goes to the nearest cent as it applies, and not once at the end.
- An adjusted price is rounded even if its adjustments add up to nothing.
- Rounding never goes below zero or above the largest price, so `round .99` takes 0.10 to 0.99.
- Locks judge prices and adjustments before rounding, so it never brings a price inside one. If the
  winning `round` is stopped, no weaker one is tried.

### Problems
- A rejection joins its broken locks with " and ". Rules on one line that are rejected in the same
  words are one problem, and `check` never prints the same line twice.
- `check` lists a rule that selects no item, or that's for someone else's branch, at its statement's
  line. If both are true it only says the second. An empty block has no rules, and so isn't listed.
- `check` lists a file of rules that nobody reads. That's any other name in regions/ or owners/, and
  any other that ends with `.rules`, in any case and at any depth. It passes over hidden names, and
  a subfolder that has its own franchise.menu.
- `check` lists a file of rules or a subfolder that can't be read as one more problem, and so exits
  with 1.
