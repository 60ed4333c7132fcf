// Why the dates near a change are enough, and why like dates have the same rules in force.
part of key_dates

spec fn is_near_change(date: Int, rules: [Rule], start: Date) -> Bool {
  date < start + 8 or any rule in rules {
    (rule.selector.days.from is some(from) and from <= date < from + 8)
      or (rule.selector.days.until is some(until) and until < date <= until + 8)
  }
}

// Steps back a week at a time, to a like date that's near a change.
spec fn like_date_near_change(date: Date, rules: [Rule], start: Date) -> Date {
  claim if date >= start {
    start <= result <= date
      and is_near_change(result, rules, start)
      and are_alike(result, date, rules)
  }

  if is_near_change(date, rules, start) { return date }
  like_date_near_change(date - 7, rules, start)
}

proof fn dates_near_changes_are_enough(dates: [Date], near: [Date], rules: [Rule], start: Date) {
  require every date: Date {
    if date >= start and is_near_change(date, rules, start) { near.has(date) }
  }

  require every date in near {
    any tried in dates { tried <= date and are_alike(tried, date, rules) }
  }

  claim stand_for_all(dates, rules, start)

  prove every date: Date {
    if date >= start {
      any tried in dates { tried <= date and are_alike(tried, date, rules) }
    }
  } by {
    spec like = like_date_near_change(date, rules, start)
    prove if date >= start { near.has(like) }
  }
}

spec fn stand_in(date: Date, dates: [Date], rules: [Rule]) -> Date {
  claim if any tried in dates { tried <= date and are_alike(tried, date, rules) } {
    dates.has(result) and result <= date and are_alike(result, date, rules)
  }

  first = dates.first() else return date
  if first <= date and are_alike(first, date, rules) {
    first
  } else {
    stand_in(date, dates[1..], rules)
  }
}

proof fn same_rules_are_in_force(
  rules: [Rule],
  branch: Branch,
  item: Item,
  date: Date,
  other: Date,
  minute: Minute,
) {
  require are_alike(date, other, rules)

  claim rules.filter(rule => rule.is_in_force(branch, item, date, minute))
    == rules.filter(rule => rule.is_in_force(branch, item, other, minute))

  if not rules.is_empty() {
    same_rules_are_in_force(rules[..rules.size - 1], branch, item, date, other, minute)
  }
}
