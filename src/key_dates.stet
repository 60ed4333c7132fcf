// Chooses the few dates that show all that some rules can do, from one date on.
part proofs/key_dates

import ./calendar { Date, first_date, is_among, last_date }
import ./cascade { settle }
import ./franchise { Branch, Item }
import ./hours { Minute }
import ./rules { Rule }

// The first date of each kind from `start` on, in order. Dates of one kind have the same rules in
// force at each minute, so no other date can show anything new.
pub fn key_dates(rules: [Rule], start: Date) -> List<Date> {
  claim is_rising_from(start, result) and stand_for_all(result, rules, start)

  if not rules.any(rule => rule.selector.days.is_dated()) { return [start] }

  var seen = Set<Kind>(), dates = List<Date>()
  near = dates_near_changes(rules, start)
  for at, date in near {
    invariant is_rising_from(start, dates) and every tried in dates { near[..at].has(tried) }
    invariant every kind in seen {
      any tried in dates { kind_of(tried, rules) == kind }
    }

    invariant every done in near[..at] {
      any tried in dates { tried <= done and are_alike(tried, done, rules) }
    }

    kind = kind_of(date, rules)
    if not seen.has(kind) {
      seen.add(kind)
      dates.push(date)
    }
  }

  proof dates_near_changes_are_enough(dates, near, rules, start)
  dates
}

// No rule can tell these two dates apart.
spec fn are_alike(date: Int, other: Int, rules: [Rule]) -> Bool {
  every rule in rules {
    is_among(date, rule.selector.days) == is_among(other, rule.selector.days)
      and if rule.selector.window.passes_midnight() {
        is_among(date - 1, rule.selector.days) == is_among(other - 1, rule.selector.days)
      }
  }
}

// Each date from the start on is like one of these, which comes no later.
spec fn stand_for_all(dates: [Date], rules: [Rule], start: Date) -> Bool {
  every date: Date {
    if date >= start {
      any tried in dates { tried <= date and are_alike(tried, date, rules) }
    }
  }
}

pub spec fn is_rising_from(start: Date, dates: [Date]) -> Bool {
  every later, date in dates {
    start <= date and every earlier in 0..later { dates[earlier] < date }
  }
}

// Each date from the start on settles as one of these does, which comes no later.
pub proof fn key_dates_show_everything(
  dates: [Date],
  rules: [Rule],
  branch: Branch,
  item: Item,
  start: Date,
) {
  require stand_for_all(dates, rules, start)

  claim every date: Date, minute: Minute {
    if date >= start {
      any tried in dates {
        tried <= date
          and settle(rules, branch, item, tried, minute)
            == settle(rules, branch, item, date, minute)
      }
    }
  } by {
    if date >= start {
      spec tried = stand_in(date, dates, rules)
      same_rules_are_in_force(rules, branch, item, tried, date, minute)
    }
  }
}

// For each rule, whether its hours start on a date, and whether they run on from the night before.
type Kind = List<(Bool, Bool)>

fn kind_of(date: Date, rules: [Rule]) -> Kind {
  claim result.size == rules.size
  claim every at, rule in rules {
    result[at]
      == (
        is_among(date, rule.selector.days),
        rule.selector.window.passes_midnight() and is_among(date - 1, rule.selector.days),
      )
  }

  rules.map(
    rule => (
      rule.selector.days.has(date),
      rule.selector.window.passes_midnight() and rule.selector.days.has(date - 1),
    )
  )
}

// Until a rule's dates start or end, each week repeats the last. So it's enough to take the day of
// each change, when hours from before it may still be running, and the seven after that.
fn dates_near_changes(rules: [Rule], start: Date) -> List<Date> {
  claim is_rising_from(start, result)
  claim every date: Date {
    if date >= start and is_near_change(date, rules, start) { result.has(date) }
  }

  var changes: List<Int> = [start]
  for at, rule in rules {
    invariant changes.has(start)
    invariant every done in rules[..at] {
      (if done.selector.days.from is some(from) { changes.has(from) })
        and (if done.selector.days.until is some(until) { changes.has(until + 1) })
    }

    if rule.selector.days.from is some(from) { changes.push(from) }
    if rule.selector.days.until is some(until) { changes.push(until + 1) }
  }

  var dates = List<Date>()
  for at, change in changes {
    invariant every date in dates { date >= start }
    invariant every done in changes[..at] {
      every date: Date {
        if date >= start and done <= date < done + 8 { dates.has(date) }
      }
    }

    dates.append(dates_between(max(change, start), change + 8))
  }

  dates.sort()
  dates.dedup()
  dates
}

// The end isn't included.
fn dates_between(start: Int, end: Int) -> List<Date> {
  require start >= first_date

  claim every date: Date { result.has(date) == (start <= date < end) }

  var dates = List<Date>()
  for day in start..min(end, last_date + 1) { dates.push(day) }
  dates
}
