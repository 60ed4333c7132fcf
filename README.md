# cascade

In a franchise, head office, the regions and the owners all write rules about what's on the menu and
what it costs. `cascade` is a command that works out each branch's menu from those rules. If an
owner's price isn't the one that she entered, it shows her which rule won, and why.

## Running it
The folder [example/](example) holds a small franchise. From the top of this project, build the
program, which is written to tmp/main, and print the Camden branch's menu:

    stet build
    tmp/main menu example camden

Camden's owner, Ana, entered 9.50 for the classic burger, but it costs 8.40 at lunch. Ask why:

    tmp/main explain example camden classic --at lunch

The answer is that her price breaks a lock, which is a range that head office has set:

    Classic burger at Camden High Street, strongest rules first

    11:00-14:00
      Price: 8.40
        rejected  owners/ana.rules:1      item classic branch camden { price 9.50 }
                                          9.50 is outside lock lunch-range (6.00 to 9.00)
        applied   regions/london.rules:1  category food { default adjust +5% }
                                          8.00 becomes 8.40
        won       head-office.rules:1     category burgers { default price 8.00 }
      Locks
        in force  head-office.rules:9  category burgers during lunch { lock lunch-range 6.00 to 9.00 }
      Offered: yes, as no rule withdraws it

`menu` and `explain` cover the whole day, unless `--at` gives a time, some hours such as
`11:00-14:00`, or a named period such as `lunch`. `--on` gives the date.

    tmp/main menu example camden --at 12:30 --on 2027-03-06

A rule that's rejected is a *problem*, and so is an item that's offered though no rule can price it.
`menu` lists a branch's problems under "Notes", and still exits with 0. After an edit, run `check`,
which lists the problems at every branch, and anything that's wrong with the files. With `--from`,
it covers that date and every later one. Both of these find Ana's price:

    tmp/main check example
    tmp/main check example --from 2027-03-06

The program exits with 1 for a mistake in a file or a problem that `check` finds, with 2 for a wrong
command line or a file that can't be read, and with 3 if output was lost.

## The files
A franchise is a folder, like [example/](example). Where a file is kept says whose rules it holds,
so let each author write only their own. In all of them, `#` starts a comment, and line breaks and
`;` separate words.

| File | Holds |
|-|-|
| franchise.menu | the menu tree, the branches and the named times of day |
| head-office.rules | rules for every branch |
| regions/NAME.rules | rules for that region's branches, if it has any |
| owners/NAME.rules | rules for that owner's branches, if she has any |

In franchise.menu, categories nest to any depth, and an item has its categories' tags too:

    period lunch 11:00-14:00
    branch camden "Camden High Street" region london owner ana
    category food "Food" tag hot {
      item garden "Garden burger" tag vegan
    }

A file of rules has selectors, each with a block of statements:

    category food tag vegan branch camden during lunch { price 7.50; offer }
    everything { adjust +5% }

A selector is `everything`, or any of these, which all have to match: `category NAME` or
`item NAME`, any number of `tag NAME`, `branch NAME`, `during` a period or hours such as
`22:00-02:00`, `on DAYS`, `from DATE` and `until DATE`. A rule for a category passes down to every
item below it, and competes there. A selector must be on one line, but its `{` may come on a later
one, and a block may span lines.

A rule for a branch that isn't its author's, as after a sale, counts for nothing and needs no date.
`check` lists it, as in `owners/ana.rules:3: owner ana has no say over leeds`.

| Statement | Means |
|-|-|
| `price 9.50` | sets the price |
| `adjust +0.50`, `adjust -10%` | changes a price that it reaches (see below) |
| `round .49,.99`, `round none` | says how an adjusted price ends (see below) |
| `offer`, `withdraw` | puts the item on the menu, or takes it off |
| `default` before any of those | lets more local rules override it (not for owners) |
| `lock NAME 6.00 to 9.00`, `lock NAME at least 6.00`, `lock NAME at most 9.00` | limits the price (head office only) |

## Weekdays and dates
    item classic on sat,sun { price 9.00 }
    tag vegan on mon,wed-fri from 2027-03-01 until 2027-03-31 { adjust -10% }

A rule with `on`, `from` or `until` is *dated*. `on` takes one word that lists days, or ranges
between two different days, such as `fri-mon`. `from` and `until` are both included, and take a date
from 2000-01-01 to 2999-12-31. A selector that no date matches is a mistake. Hours that pass
midnight belong to the day on which they start, so `on fri during 22:00-02:00` covers 01:00 on
Saturday, and not 01:00 on Friday.

`menu` and `explain` cover the date that `--on` gives, or the part of it that `--at` gives, which
may run into the next date. `explain` lists a rule that's never in force in that time as idle.

`check --from` lists each problem once, with the first date that has it and its hours on that date:

    camden: classic, Sat 2027-03-06, 11:00-14:00: offered, but has no price

The clock is never read. So `menu` and `explain` ask for `--on` if any rule for the branch is dated,
and `check` asks for `--from` if any rule that counts is dated. They then exit with 2.

## Which rule wins
Rules that compete are ranked by the first of these three grounds on which they differ.
1. **Authority.** Head office is strongest. Then come the region, the owner, the region's defaults,
   and last head office's defaults.
2. **Specificity.** A rule for an item is strongest, then one for a deeper category, for a shallower
   one, and for neither. A tie goes to more tags, then to a named branch, and then to the rule
   that's ahead on the first of these five steps about time that differs:
   1. a shorter span between `from` and `until` (endless if either is missing)
   2. fewer weekdays (seven without `on`)
   3. shorter hours
   4. a later `from` (none is earliest)
   5. an earlier `until` (none is latest)
3. **Order.** The later rule is stronger.

The strongest `offer` or `withdraw` wins, and with neither the item is offered.

The strongest price that every lock permits wins. One that breaks a lock is rejected, not moved to
the nearest limit, and a rejection names every lock that's broken. Head office's own price may start
outside a lock if the adjustments that apply bring it inside.

## Which adjustments apply
An adjustment reaches a price that it outranks. It also reaches one with the same authority (the
same author, with both rules defaults or neither) if it's ahead on any one of those five steps. So
an owner's `tag alcohol during happy { adjust -25% }` reaches her `item beer { price 6.00 }`, but
her `everything { adjust +5% }` doesn't. Her `from 2027-03-01 { adjust +5% }` reaches it too, but
not an item's price that starts on that date or later. An adjustment keeps its rank, so `explain`
may list it below the winner.

Those that reach the winner add up, from the weakest to the strongest, and locks only judge where
the price lands. A group of them *fits* if no step is below zero or too large, and the result is
inside every lock.
1. If they all fit together, they all apply.
2. Otherwise the weakest is set aside, then the next weakest, until the rest fit or none is left.
3. Each that was set aside is tried again, strongest first. It's kept if it fits together with those
   kept so far, and otherwise rejected with the price at which that try landed.

## Rounding
    everything { default round .49,.99 }
    category drinks { round none }

`round` takes one word: `none`, or endings joined by commas, each a point and two digits. The
strongest `round` in force wins, however it ranks against prices and adjustments. If at least one
adjustment applies, the adjusted price then moves to the nearest price with one of the winner's
endings, and to the higher of two that are equally near. With `.49,.99`, 7.56 becomes 7.49, 7.20
becomes 6.99 and 7.74 becomes 7.99. An adjusted price of 0.00 stays free, and `round none` rounds
nothing.

The adjusted price stays as it is, and no other ending is tried, if that nearest price is:
1. outside a lock,
2. 0.00, so 0.48 stays under `round .00`, or
3. on the other side of the winning price, so 2.60 with -3% stays 2.52 under `round .99`. If either
   it or the adjusted price equals the winning price, it's rounded.

Neither `menu` nor `check` counts that as a problem. `menu` says who rounded a price that moved.
`explain` lists each `round` in force under "Rounding", with what the winner did, or the first of
those reasons that stopped it.

## Limits
- A misspelled region, owner or tag in franchise.menu can go unnoticed. Those names aren't declared,
  so any spelling is a new one, and the branch or item misses the rules for the right one.
- Half a line that's commented out can still join its neighbor, and nothing warns of it. In a block,
  `default # price 8` leaves a `default`, which makes the next line's statement a default. In
  franchise.menu, a `tag` on its own line below an item that's commented out goes to the item above.
- Nothing marks a file's end, so one that's cut short between blocks can't be noticed, even if head
  office's locks went with the rest.
- In `{ adjust -10%; price 8.00 }` the price comes later and beats the adjustment, so it's 8.00.
  Only `explain` says so. Write the price first to get 7.20.
- `check --from` is slow on a large franchise that has many dated rules, if few of its items have
  the very same rules. Those that do are worked out together, at any branches, once for each
  different set of rules that a date can have, however far off that date is. Take 300 branches, 500
  items that each have their own price, and a discount for each week of a year. That takes about
  three seconds if each owner prices ten items herself. It takes about two minutes if each owner
  prices every item, or has a rule for `everything`.

## What's proved, and what's tested
The proofs start once the files have been read as rules, and stop before anything is worded or
printed. To *settle* an item is to work out its price, and whether it's offered.

### Proved about settling an item
Each of these holds for any rules, branch, item, date and hours.

*Which rules count*
- Each minute that's asked about is settled once, from just the rules in force then. A rule is in
  force if its author has a say over the branch and its whole selector matches. Hours that pass
  midnight belong to the day on which they start.
- A rule changes nothing outside its own days and hours.
- Another owner's rule changes nothing at your branch.
- A rule for a branch that isn't its author's changes nothing anywhere, and makes no menu need a
  date. That its file is still accepted, and that `check` lists it, is only tested.
- Each rule in force, other than a lock, competes once, and ranks as "Which rule wins" says. It's
  said to lose on authority, specificity or order, whichever differs first.
- No selector makes a rule outrank one with more authority, and a default ranks below a more local
  rule. That's only about rank: an owner's `round` can still move a price that head office set and
  adjusted, and her price can leave no room inside a lock for head office's discount.
- The strongest `offer` or `withdraw` decides whether an item is offered, and with neither it is.

*Prices and locks*
- A settled price, rounded or not, is never outside a lock that's in force.
- The strongest price that can win does. Any price that the locks permit can win. One outside a lock
  can win just if it's head office's and the adjustments that reach it bring it inside: either the
  strongest few together, or any one alone.
- A price that the locks permit is never rejected. One outside a lock is, unless it's head office's
  and it either wins or ranks below the winner.
- A rejection by locks lists exactly the locks in force that are broken, in their rules' order.

*Adjustments*
- Adjustments reach the winning price, and apply or are set aside, as "Which adjustments apply"
  says. One that doesn't reach it is beaten. One that ranks below it only applies if it has the
  same author, and is for certain hours or dates.
- If the strongest adjustments that reach the winner fit together, they all apply, whatever the
  weaker ones say.
- Each adjustment that applies changes the price once. A percentage goes to the nearest cent,
  with half a cent going up.
- The steps, such as "8.00 becomes 8.40", are right, and lead from the winning price to the price
  before rounding.
- An adjustment that reaches the winner but doesn't apply is rejected, with the true reason: the
  price would be outside a lock, below zero or too large. A step is only too large if it starts
  above a billion, or adds more than a billion or a million percent.

*Rounding*
- The adjusted price is rounded once, last, by the strongest `round`, as "Rounding" says. That moves
  it by less than 1.00. It's only stopped for one of the reasons there, and the first that's true
  is the one that's kept for `explain`.
- Rounding never makes an item free, and never charges for one that's free.
- Rounding never turns a discount into a rise, or a rise into a discount. That's of all the
  adjustments together, and it may take the price back to just the winning one.
- A `round` changes neither which price wins, nor which adjustments apply, nor what's offered.
- A price that no adjustment applies to stays as it was written.

### Proved about the commands
- `menu` and `explain` take their rules from the files of head office and of the branch's region and
  owner, each once, and read no other file of rules. They only skip a file that's missing and isn't
  head office's. Each rule belongs to its file's author, and no two authors share a file.
- An item's problems are each rejection, even while the item is withdrawn, and each time that it's
  offered with no price. Each problem has its hours, and there are no others.
- `menu` and `explain` only go on without a date if no rule for the branch is dated, and then every
  date would settle alike. Another owner's rule is never why they ask for one.
- The problems that `check --from` finds for an item are just those that it has on that date or a
  later one. Each has the first such date, and just its hours on that date. That holds even if
  the answer was first worked out for another item or branch.

### Kept by types
No price is below zero, and only head office has locks. These two rules are checked at run time
wherever the compiler can't prove them.

### Only tested
- Reading the files is only tested. That includes each branch's region and owner, each item's
  categories and tags, and how deep each is in the tree. It also includes that every rule is read,
  in the order written, with the right days, dates, amounts and endings, and which file's name
  belongs to which author. No proof protects a lock that's misread.
- Only tests show that `--at`, `--on` and `--from` are read correctly, and that each command settles
  and prints every item, stretch of the day and problem.
- The rest of `check`'s work is only tested: loading every file, asking for a date, visiting every
  branch with its authors' rules, putting the problems in order, and finding those of the files.
- All wording is only tested, including that a rejection's text shows each lock's name, and how a
  date is shown. So are the exit codes, and which rules `explain` lists as idle.

### The tests
`stet prove` checks the proofs, and `stet test --scripts` runs all the tests. A module's own tests
are beside it in src/. Those that run a whole command are in src/scenes/, with a file for each
subject, and the scripts in test/ run the built program.

A separate, plain model says what `menu`, `explain` and `check` should print, apart from how columns
line up. They're compared with it on generated rules, for three branches and three items. That's
done all day, for some hours and at one minute, each with and without dates. It's also done all day
with about 80 rules in each file, and with many `round`s. The model's `check` walks through every
date of a month.

Menu trees of any shape are generated too, as are numbers, files with every kind of line break, and
rules with a comment or a line break at each place. `check` is tried with misplaced files, and with
files and folders that can't be read. One script runs 300 branches with 500 items, with 5,000
adjustments or `round`s from one owner, and with dates centuries away. Another allows `check --from`
ten seconds on a year of weekly discounts.
