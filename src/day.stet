// Settles an item over a stretch of the day.
part proofs/day

import ./calendar { Date }
import ./cascade { Outcome, settle }
import ./franchise { Branch, Item }
import ./hours { Minute, Window, all_day, divides, is_cut_by, midnight }
import ./rules { Rule }

// A stretch of one day in which no rule for the item starts or ends.
pub data Spell { window: Window, outcome: Outcome }

// Each minute that's asked for is in exactly one spell, whose outcome is right at that minute.
spec fn are_right_spells(
  spells: [Spell],
  rules: [Rule],
  branch: Branch,
  item: Item,
  date: Date,
  hours: Window,
) -> Bool {
  divides(spells.map(spell => spell.window), hours) and every spell in spells {
    every minute: Minute {
      if spell.window.covers(minute) {
        spell.outcome == settle(rules, branch, item, hours.day_of(minute, date), minute)
      }
    }
  }
}

// The hours start on the date, and may run into the next.
pub fn settle_during(
  rules: [Rule],
  branch: Branch,
  item: Item,
  date: Date,
  hours: Window,
) -> List<Spell> {
  claim are_right_spells(result, rules, branch, item, date, hours)

  relevant = rules.filter(rule => rule.is_for(branch, item) and rule.selector.meets(date, hours))
  proof no_rule_in_force_is_left_out(rules, relevant, branch, item, date, hours)
  spells_of(relevant, branch, item, date, hours)
}

// The same for a whole day, for a caller that has already picked out the item's rules.
pub fn settle_all_day(rules: [Rule], branch: Branch, item: Item, date: Date) -> List<Spell> {
  claim are_right_spells(result, rules, branch, item, date, all_day)

  // Filtering copies the rules, which is wasted if none is left out.
  if rules.all(rule => rule.selector.meets(date, all_day)) {
    return spells_of(rules, branch, item, date, all_day)
  }

  relevant = rules.filter(rule => rule.selector.meets(date, all_day))
  proof no_rule_in_force_is_left_out(rules, relevant, branch, item, date, all_day)
  spells_of(relevant, branch, item, date, all_day)
}

fn spells_of(rules: [Rule], branch: Branch, item: Item, date: Date, hours: Window) -> List<Spell> {
  claim are_right_spells(result, rules, branch, item, date, hours)

  timed = rules.map(rule => rule.selector.window).filter(window => window != all_day)
  changes = timed.map(window => window.start) + timed.map(window => window.end()) + [midnight]
  parts = hours.split_at(changes)
  proof uncut_parts_never_change(parts, rules, branch, item, date, hours)
  parts.map(window => Spell {
    window,
    outcome: settle(rules, branch, item, hours.day_of(window.start, date), window.start),
  })
}
