// Why an answer for one item and branch is right for any other that has the same rules.
part of outlook

proof fn only_relevant_rules_count(
  rules: [Rule],
  relevant: [Rule],
  branch: Branch,
  item: Item,
  date: Date,
  minute: Minute,
) {
  require relevant == rules.filter(rule => rule.is_for(branch, item))

  claim relevant.filter(rule => rule.is_in_force(branch, item, date, minute))
    == rules.filter(rule => rule.is_in_force(branch, item, date, minute))
}

spec fn rules_at(rules: [Rule], positions: [Size]) -> [Rule] {
  claim result.size <= positions.size

  positions.filter_map(at => rules.get(at))
}

spec fn all_are_for(rules: [Rule], branch: Branch, item: Item) -> Bool {
  every rule in rules { rule.is_for(branch, item) }
}

spec fn is_right_wherever(found: Map<Text, Sighting>, rules: [Rule], start: Date) -> Bool {
  every branch: Branch, item: Item {
    if all_are_for(rules, branch, item) { are_first_sightings(found, rules, branch, item, start) }
  }
}

proof fn same_rules_same_sightings(
  found: Map<Text, Sighting>,
  rules: [Rule],
  branch: Branch,
  item: Item,
  other_rules: [Rule],
  other_branch: Branch,
  other_item: Item,
  start: Date,
) {
  require rules.size <= Size.max_items() and other_rules.size <= Size.max_items()
  require all_are_for(rules, branch, item)
  require rules == other_rules.filter(rule => rule.is_for(other_branch, other_item))
  require are_first_sightings(found, rules, branch, item, start)

  claim are_first_sightings(found, other_rules, other_branch, other_item, start)

  prove every date: Date, minute: Minute {
    settle(rules, branch, item, date, minute)
      == settle(other_rules, other_branch, other_item, date, minute)
  } by {
    only_times_matter(rules, branch, item, date, minute)
    only_times_matter(rules, other_branch, other_item, date, minute)
    only_relevant_rules_count(other_rules, rules, other_branch, other_item, date, minute)
  }
}

proof fn only_times_matter(rules: [Rule], branch: Branch, item: Item, date: Date, minute: Minute) {
  require all_are_for(rules, branch, item)

  claim rules.filter(rule => rule.is_in_force(branch, item, date, minute))
    == rules.filter(rule => rule.selector.covers(date, minute))

  if not rules.is_empty() {
    only_times_matter(rules[..rules.size - 1], branch, item, date, minute)
  }
}

proof fn right_here_is_right_wherever(
  found: Map<Text, Sighting>,
  rules: [Rule],
  branch: Branch,
  item: Item,
  start: Date,
) {
  require rules.size <= Size.max_items()
  require all_are_for(rules, branch, item)
    and are_first_sightings(found, rules, branch, item, start)

  claim is_right_wherever(found, rules, start)

  prove every other_branch: Branch, other_item: Item {
    if all_are_for(rules, other_branch, other_item) {
      are_first_sightings(found, rules, other_branch, other_item, start)
    }
  } by {
    if all_are_for(rules, other_branch, other_item) {
      same_rules_same_sightings(found, rules, branch, item, rules, other_branch, other_item, start)
    }
  }
}

proof fn positions_filter_like_rules(all: [Rule], positions: [Size], branch: Branch, item: Item) {
  require every at in positions { at < all.size }

  claim rules_at(all, positions.filter(at => all[at].is_for(branch, item)))
    == rules_at(all, positions).filter(rule => rule.is_for(branch, item))

  if not positions.is_empty() {
    positions_filter_like_rules(all, positions[..positions.size - 1], branch, item)
  }
}
