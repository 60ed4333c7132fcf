// Settles an item over a stretch of the day.
import ./cascade { Outcome, settle }
import ./franchise { Branch, Item }
import ./hours { Window }
import ./rules { Rule }

// A stretch of time in which no rule for the item starts or ends.
pub data Spell { window: Window, outcome: Outcome }

// The rules that are in force for this item at some time of day.
pub fn rules_for(rules: [Rule], branch: Branch, item: Item) -> List<Rule> {
  rules.filter(rule => rule.selects(item) and rule.reaches(branch))
}

pub fn settle_during(rules: [Rule], branch: Branch, item: Item, hours: Window) -> List<Spell> {
  relevant = rules_for(rules, branch, item)
  timed = relevant.map(rule => rule.selector.window).filter(window => not window.is_all_day())
  changes = timed.map(window => window.start) + timed.map(window => window.end())
  hours.split_at(changes)
    .map(window => Spell { window, outcome: settle(relevant, branch, item, window.start) })
}
