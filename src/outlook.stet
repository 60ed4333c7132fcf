// Finds an item's problems on a date and every later one, without visiting them all.
import ./calendar { Date, last_date }
import ./day { rules_for, settle_during }
import ./franchise { Branch, Item }
import ./hours { Window, all_day }
import ./menu { hours_by_message, problem_line }
import ./rules { Rule }

// A line for each problem, in order of its first date, and with its hours on that date.
pub fn problems_from(rules: [Rule], branch: Branch, item: Item, start: Date) -> List<Text> {
  first_sightings(rules, branch, item, start)
    .map((message, first) => problem_line(item, first.date, first.hours, message))
}

data Sighting { date: Date, hours: List<Window> }

fn first_sightings(rules: [Rule], branch: Branch, item: Item, start: Date) -> Map<Text, Sighting> {
  relevant = rules_for(rules, branch, item)
  var found = Map<Text, Sighting>()
  for date in dates_to_try(relevant, start) {
    for message, hours in hours_by_message(settle_during(relevant, branch, item, date, all_day)) {
      if not found.has(message) { found[message] = Sighting { date, hours } }
    }
  }

  found
}

// The first date of each kind from `start` on, in order. Dates of one kind have the same rules in
// force at each minute, so no other date can show anything new.
fn dates_to_try(rules: [Rule], start: Date) -> List<Date> {
  if not rules.any(rule => rule.selector.days.is_dated()) { return [start] }

  var seen = Set<Kind>(), dates = List<Date>()
  for date in dates_near_changes(rules, start) {
    kind = kind_of(date, rules)
    if not seen.has(kind) {
      seen.add(kind)
      dates.push(date)
    }
  }

  dates
}

// For each rule, whether its hours start on a date, and whether they run on from the night before.
type Kind = List<(Bool, Bool)>

fn kind_of(date: Date, rules: [Rule]) -> Kind {
  rules.map(
    rule => (
      rule.selector.days.has(date),
      rule.selector.window.passes_midnight() and rule.selector.days.has(date - 1),
    )
  )
}

// Until a rule's dates start or end, each week repeats the last. So it's enough to take the day of
// each change, when hours from before it may still be running, and the seven after that.
fn dates_near_changes(rules: [Rule], start: Date) -> List<Date> {
  var changes: List<Int> = [start]
  for rule in rules {
    if rule.selector.days.from is some(from) { changes.push(from) }
    if rule.selector.days.until is some(until) { changes.push(until + 1) }
  }

  var dates = List<Date>()
  for change in changes {
    for day in max(change, start)..min(change + 8, last_date + 1) { dates.push(day) }
  }

  dates.sort()
  dates.dedup()
  dates
}
