# Reviews

## 2027-01-07, after rounding (48b951e)
I found one bug, which is about speed. I found no wrong price, lost rule or panic.

### Bug: `check --from` takes minutes on a year of weekly offers
**Input.** The 300 branches and 500 items that README.md gives as a large franchise. Head office's
file has 57 lines: a price, four rules for certain weekdays, and an offer for each week of 2027.
No region or owner has a file. This Python writes it:

    import datetime, os
    os.makedirs("weekly", exist_ok=True)
    with open("weekly/franchise.menu", "w") as menu:
        for b in range(300): print(f'branch b{b} "B{b}" region r{b % 10} owner o{b}', file=menu)
        for i in range(500): print(f'item i{i} "I{i}"', file=menu)
    with open("weekly/head-office.rules", "w") as rules:
        print("""everything { default price 8.00; default round .49,.99; lock range 4.00 to 12.00 }
            on mon-fri during 11:00-14:00 { adjust -10% }
            on thu,fri during 17:00-19:00 { adjust -15% }
            on fri,sat during 22:00-02:00 { adjust +0.50 }
            on sat,sun { adjust +5% }""", file=rules)
        for week in range(52):
            monday = datetime.date(2027, 1, 4) + datetime.timedelta(weeks=week)
            sunday = monday + datetime.timedelta(days=6)
            print(f"from {monday} until {sunday} {{ adjust -{week % 5 + 1}% }}", file=rules)

Then run `cascade check weekly --from 2027-01-07`.

**The right answer** is `no problems`, within seconds. A year's offers are an ordinary use of dates,
and `check` is meant to be run after an edit. All 300 branches have the same rules here, and with
one branch that answer takes 0.7 s.

**What it did.** It gave that answer after 3 min 35 s, and printed nothing until then. With twelve
offers of a fortnight in place of the 52 it took 51 s, and with none 3 s. `menu` takes 0.01 s.
README.md says that the time grows with the number of different sets of rules, but not that so few
rules cost minutes.

### For the owner to decide
Each of these follows README.md and NOTES.md, so none is counted as a bug. I ran them all.

1. **Should an owner's `round` move a price that head office fixed?** Head office writes
   `item classic { price 0.60 }` and `during lunch { adjust -20% }`, neither as a default. Ana's
   `everything { round .00 }` makes it free at lunch, and `check` finds no problems. With 7.80 and
   -5%, her `round .90` charges 7.90 at lunch and 7.80 otherwise. The ticket allows this. Head
   office can stop it with a `round` of its own that isn't a default.
2. **Should rounding give an item away, or turn a discount into a rise?** Under `round .00`, 0.45
   with +5% is 0.00, and there's no note. A lock of `at least 0.01` stops that. Under `round .99`,
   2.60 with -3% at lunch is 2.99. And 8.00 with +1 and -1 is 7.99.
3. **Should anyone be told when a lock stops rounding?** This is NOTES.md's open question. 6.20 with
   -0.10, `round .99` and a floor of 6.00 is 6.10 on the menu, with no note, and `check` finds no
   problems. So the board gets an untidy price, and only `explain` says why. The other way round,
   8.00 with +1.05 is rejected under a cap of 9.00, though it would round to 8.99.
4. **Should an owner's price cancel head office's discount?** Head office has a default of 8.00,
   a lock of 6.00 to 9.00, and -20% at lunch. An earlier ticket ruled that Ana's `adjust -0.60`
   gives way, so that lunch costs 6.40. If she writes `price 7.40`, it's head office's discount
   that's rejected, with a note, and lunch costs 7.40.

Two more gaps could hurt, but the owner has already accepted them. If head-office.rules is cut short
before its lock, a price outside the lock goes on the menu and `check` finds no problems. And `menu`
ignores a misnamed owners/Ana.rules, which only `check` reports.

### What I tried
- The 24 given cases, on the built program.
- 1,000 random franchises against a model of my own. They mixed every statement, authority and part
  of a selector, around a leap day. All 18,000 answers on the menu agreed, and so did the prices
  that I asked `explain` for. `check --from` listed just the notes of each day's menu.
- Malformed endings, amounts, dates and hours, the largest price, and hours that pass midnight.
- The same rule twice, a statement over several lines, and titles with `#`, braces, tabs, escape
  codes and wide characters.
- Files that are empty, cut short, full of zeros, Latin-1, UTF-16 or 120 MB long. Links, a pipe or a
  folder in a file's place, odd file names, a franchise inside another, and output to a full disk.

## 2027-01-07, a second look (230af6f)
I looked where the review above didn't, and found no new bug. The code hasn't changed since then, so
its slow `check --from` and its four questions are still open.

### For the owner to decide
Each of these follows README.md and NOTES.md, so none is counted as a bug. I ran each on a copy of
example/. In the first three, the menu has no note about it and `check` finds nothing new.

1. **Should `check` notice a misspelled region or tag in franchise.menu?** Write `region londn` for
   Soho, and all of London's rules stop there, so coffee is 2.50 and not 3.00. Write `tag vegn` on
   the garden burger, and it's still sold under head office's `tag vegan { withdraw }`. A misspelled
   owner goes the same way, unless her file names that branch. These names aren't declared, so any
   spelling is a new one. It's only caught if nothing else has the right spelling.
2. **Should a selector run on over a line break?** Head office comments out a block, and leaves its
   selector:

       item cola # { withdraw }
       during lunch { lock cap at most 9.00 }

   That's read as one selector, so the lock now covers only cola. Ana's
   `item coffee { price 15.00 }` goes on Leeds's lunch menu. Without the first line it's rejected.
3. **Should anyone be told of an adjustment that its own block cancels?** At Leeds, Ana's
   `item garden { price 8.00; adjust -10% }` is 7.20 in the evening. Written as
   `item garden { adjust -10%; price 8.00 }` it's 8.00, since the price comes later and beats the
   adjustment. Only `explain` says so.
4. **Should selling one branch stop the seller's other menus?** Change Leeds's owner to Bob, and
   Camden has no menu until Ana removes her rule for Leeds: "owner ana has no say over leeds".
   NOTES.md warns of this, and `check` reports it. The owner has accepted the same for a name that
   doesn't exist, but skipping this rule couldn't change any menu of Ana's.

### What I tried
- 2,000 random franchises against a new model, comparing every word and not only prices: about
  16,500 explanations, 6,000 menus and 2,000 runs of `check --from`. All agreed, including reasons,
  idle rules, line numbers, notes and their order. They had categories four deep with inherited
  tags, names that are also keywords, owners in several regions, `--at` past midnight, a new year,
  and February in 2100 and 2400.
- Other large shapes, none of which was slow. `check` took 0.4 s on a price for each of 500 items at
  each of 300 branches, 4 s on ten years of their quarterly prices, 0.2 s on a year of daily
  specials, 5 s on 5,000 branches, and 10 s on 20,000 items at 20 branches. `menu` never took more
  than 0.5 s.
- Files and folders without permission to read or list them. No unreadable rules were skipped
  silently, and Bob's unreadable file didn't stop Ana's menu.
- A link to the folder, switched between two franchises without pause through 1,000 runs. No menu
  mixed the two. A run that starts just as the link moves stops with "access is denied".
- Four of example/'s files cut at every byte, and 6,000 random edits to their words, under all three
  commands. Nothing panicked or hung.
- Repeated, misplaced, empty and non-UTF-8 arguments, a closed standard output, and the program's
  own output as a file of rules.
