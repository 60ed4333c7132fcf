// Settles an item over a stretch of the day.
part proofs/day

import ./calendar { Date }
import ./cascade { Outcome, settle }
import ./franchise { Branch, Item }
import ./hours { Minute, Window, all_day, divides, is_cut_by, midnight }
import ./rules { Rule }

// A stretch of one day in which no rule starts or ends.
pub data Spell { window: Window, outcome: Outcome }

// The hours start on the date, and may run into the next. Rules that aren't for the item change no
// outcome, but do cost time, so callers leave them out with `rules_for`.
pub fn settle_during(
  rules: [Rule],
  branch: Branch,
  item: Item,
  date: Date,
  hours: Window,
) -> List<Spell> {
  // Each minute that's asked for is in exactly one spell.
  claim divides(result.map(spell => spell.window), hours)

  // A spell's outcome is right at each of its minutes, and for all of the rules.
  claim every spell in result {
    every minute: Minute {
      if spell.window.covers(minute) {
        spell.outcome == settle(rules, branch, item, hours.day_of(minute, date), minute)
      }
    }
  }

  relevant = rules.filter(rule => rule.selector.meets(date, hours))
  timed = relevant.map(rule => rule.selector.window).filter(window => window != all_day)
  changes = timed.map(window => window.start) + timed.map(window => window.end()) + [midnight]
  parts = hours.split_at(changes)
  proof uncut_parts_never_change(parts, rules, relevant, branch, item, date, hours)
  parts.map(window => Spell {
    window,
    outcome: settle(relevant, branch, item, hours.day_of(window.start, date), window.start),
  })
}
