// Why the dates that are tried show every problem that any date has, and no later than it does.
part of outlook

// No rule can tell these two dates apart.
spec fn are_alike(date: Int, other: Int, rules: [Rule]) -> Bool {
  every rule in rules {
    is_among(date, rule.selector.days) == is_among(other, rule.selector.days)
      and if rule.selector.window.passes_midnight() {
        is_among(date - 1, rule.selector.days) == is_among(other - 1, rule.selector.days)
      }
  }
}

// Each date from the start on is like one of these, which comes no later.
spec fn stand_for_all(dates: [Date], rules: [Rule], start: Date) -> Bool {
  every date: Date {
    if date >= start {
      any tried in dates { tried <= date and are_alike(tried, date, rules) }
    }
  }
}

spec fn is_rising_from(start: Date, dates: [Date]) -> Bool {
  every later, date in dates {
    start <= date and every earlier in 0..later { dates[earlier] <= date }
  }
}

spec fn is_near_change(date: Int, rules: [Rule], start: Date) -> Bool {
  date < start + 8 or any rule in rules {
    (rule.selector.days.from is some(from) and from <= date < from + 8)
      or (rule.selector.days.until is some(until) and until < date <= until + 8)
  }
}

// Steps back a week at a time, to a like date that's near a change.
spec fn like_date_near_change(date: Date, rules: [Rule], start: Date) -> Date {
  claim if date >= start {
    start <= result <= date
      and is_near_change(result, rules, start)
      and are_alike(result, date, rules)
  }

  if is_near_change(date, rules, start) { return date }
  like_date_near_change(date - 7, rules, start)
}

proof fn dates_near_changes_are_enough(dates: [Date], near: [Date], rules: [Rule], start: Date) {
  require every date: Date {
    if date >= start and is_near_change(date, rules, start) { near.has(date) }
  }

  require every date in near {
    any tried in dates { tried <= date and are_alike(tried, date, rules) }
  }

  claim stand_for_all(dates, rules, start)

  prove every date: Date {
    if date >= start {
      any tried in dates { tried <= date and are_alike(tried, date, rules) }
    }
  } by {
    spec like = like_date_near_change(date, rules, start)
    prove if date >= start { near.has(like) }
  }
}

spec fn stand_in(date: Date, dates: [Date], rules: [Rule]) -> Date {
  claim if any tried in dates { tried <= date and are_alike(tried, date, rules) } {
    dates.has(result) and result <= date and are_alike(result, date, rules)
  }

  first = dates.first() else return date
  if first <= date and are_alike(first, date, rules) {
    first
  } else {
    stand_in(date, dates[1..], rules)
  }
}

proof fn only_relevant_rules_count(
  rules: [Rule],
  relevant: [Rule],
  branch: Branch,
  item: Item,
  date: Date,
  minute: Minute,
) {
  require relevant == rules.filter(rule => rule.is_for(branch, item))

  claim relevant.filter(rule => rule.is_in_force(branch, item, date, minute))
    == rules.filter(rule => rule.is_in_force(branch, item, date, minute))
}

proof fn same_rules_are_in_force(
  rules: [Rule],
  branch: Branch,
  item: Item,
  date: Date,
  other: Date,
  minute: Minute,
) {
  require are_alike(date, other, rules)

  claim rules.filter(rule => rule.is_in_force(branch, item, date, minute))
    == rules.filter(rule => rule.is_in_force(branch, item, other, minute))

  if not rules.is_empty() {
    same_rules_are_in_force(rules[..rules.size - 1], branch, item, date, other, minute)
  }
}

spec fn rules_at(rules: [Rule], positions: [Size]) -> [Rule] {
  claim result.size <= positions.size

  positions.filter_map(at => rules.get(at))
}

spec fn all_are_for(rules: [Rule], branch: Branch, item: Item) -> Bool {
  every rule in rules { rule.is_for(branch, item) }
}

spec fn is_right_wherever(found: Map<Text, Sighting>, rules: [Rule], start: Date) -> Bool {
  every branch: Branch, item: Item {
    if all_are_for(rules, branch, item) { are_first_sightings(found, rules, branch, item, start) }
  }
}

proof fn same_rules_same_sightings(
  found: Map<Text, Sighting>,
  rules: [Rule],
  branch: Branch,
  item: Item,
  other_rules: [Rule],
  other_branch: Branch,
  other_item: Item,
  start: Date,
) {
  require rules.size <= Size.max_items() and other_rules.size <= Size.max_items()
  require all_are_for(rules, branch, item)
  require rules == other_rules.filter(rule => rule.is_for(other_branch, other_item))
  require are_first_sightings(found, rules, branch, item, start)

  claim are_first_sightings(found, other_rules, other_branch, other_item, start)

  prove every date: Date, minute: Minute {
    settle(rules, branch, item, date, minute)
      == settle(other_rules, other_branch, other_item, date, minute)
  } by {
    only_times_matter(rules, branch, item, date, minute)
    only_times_matter(rules, other_branch, other_item, date, minute)
    only_relevant_rules_count(other_rules, rules, other_branch, other_item, date, minute)
  }
}

proof fn only_times_matter(rules: [Rule], branch: Branch, item: Item, date: Date, minute: Minute) {
  require all_are_for(rules, branch, item)

  claim rules.filter(rule => rule.is_in_force(branch, item, date, minute))
    == rules.filter(rule => rule.selector.covers(date, minute))

  if not rules.is_empty() {
    only_times_matter(rules[..rules.size - 1], branch, item, date, minute)
  }
}

proof fn right_here_is_right_wherever(
  found: Map<Text, Sighting>,
  rules: [Rule],
  branch: Branch,
  item: Item,
  start: Date,
) {
  require rules.size <= Size.max_items()
  require all_are_for(rules, branch, item)
    and are_first_sightings(found, rules, branch, item, start)

  claim is_right_wherever(found, rules, start)

  prove every other_branch: Branch, other_item: Item {
    if all_are_for(rules, other_branch, other_item) {
      are_first_sightings(found, rules, other_branch, other_item, start)
    }
  } by {
    if all_are_for(rules, other_branch, other_item) {
      same_rules_same_sightings(found, rules, branch, item, rules, other_branch, other_item, start)
    }
  }
}

proof fn positions_filter_like_rules(all: [Rule], positions: [Size], branch: Branch, item: Item) {
  require every at in positions { at < all.size }

  claim rules_at(all, positions.filter(at => all[at].is_for(branch, item)))
    == rules_at(all, positions).filter(rule => rule.is_for(branch, item))

  if not positions.is_empty() {
    positions_filter_like_rules(all, positions[..positions.size - 1], branch, item)
  }
}
