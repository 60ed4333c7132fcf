// Finds when an item first has each of its problems, from a date on, without visiting every date.
import ./calendar { Date, first_date }
import ./cascade { settle }
import ./day { settle_all_day }
import ./franchise { Branch, Item }
import ./hours { Minute, Window }
import ./key_dates { is_rising_from, key_dates, key_dates_show_everything }
import ./problems { hours_by_problem, problems_in }
import ./rules { Rule }

// A date that has a problem, and its hours on that date.
pub data Sighting { date: Date, hours: List<Window> }

// It's on an earlier date, or on this one with this minute among its hours.
spec fn Sighting.is_by(self, date: Date, minute: Minute) -> Bool {
  @date < date or (@date == date and any window in @hours { window.covers(minute) })
}

// Each problem that a menu would list on this date is found, and no later than that.
spec fn misses_none(
  found: Map<Text, Sighting>,
  rules: [Rule],
  branch: Branch,
  item: Item,
  date: Date,
) -> Bool {
  every minute: Minute {
    if problems_in(settle(rules, branch, item, date, minute)) returns problems {
      every problem in problems {
        found.get(problem) is some(first) and first.is_by(date, minute)
      }
    }
  }
}

// The problem is there on the sighting's date, all through its hours.
spec fn is_there(
  problem: Text,
  sighting: Sighting,
  rules: [Rule],
  branch: Branch,
  item: Item,
) -> Bool {
  not sighting.hours.is_empty() and every minute: Minute {
    if sighting.hours.any(window => window.covers(minute))
        and problems_in(settle(rules, branch, item, sighting.date, minute)) returns problems {
      problems.has(problem)
    }
  }
}

spec fn none_is_false(
  found: Map<Text, Sighting>,
  rules: [Rule],
  branch: Branch,
  item: Item,
) -> Bool {
  every problem, first in found { is_there(problem, first, rules, branch, item) }
}

pub spec fn are_first_sightings(
  found: Map<Text, Sighting>,
  rules: [Rule],
  branch: Branch,
  item: Item,
  start: Date,
) -> Bool {
  (every date: Date {
    if date >= start { misses_none(found, rules, branch, item, date) }
  })
    and none_is_false(found, rules, branch, item)
    and every _, first in found { first.date >= start }
}

pub fn first_sightings(
  rules: [Rule],
  branch: Branch,
  item: Item,
  start: Date,
) -> Map<Text, Sighting> {
  claim are_first_sightings(result, rules, branch, item, start)

  dates = key_dates(rules, start)
  found = sightings_among(dates, rules, branch, item)

  proof key_dates_show_everything(dates, rules, branch, item, start)
  found
}

fn sightings_among(
  dates: [Date],
  rules: [Rule],
  branch: Branch,
  item: Item,
) -> Map<Text, Sighting> {
  proved require is_rising_from(first_date, dates)

  claim every date in dates { misses_none(result, rules, branch, item, date) }
  claim none_is_false(result, rules, branch, item)
  claim every _, first in result { dates.has(first.date) }

  var found = Map<Text, Sighting>()
  for at, date in dates {
    invariant every done in dates[..at] { misses_none(found, rules, branch, item, done) }

    look_at(edit found, rules, branch, item, date)
  }

  found
}

// Adds the problems that are new on this date.
fn look_at(edit found: Map<Text, Sighting>, rules: [Rule], branch: Branch, item: Item, date: Date) {
  proved require none_is_false(found, rules, branch, item)
  proved require every _, first in found { first.date < date }

  claim misses_none(found, rules, branch, item, date) and none_is_false(found, rules, branch, item)
  claim every problem, first in old found { found.get(problem) == first }
  claim every problem, first in found { (old found).get(problem) == first or first.date == date }

  spells = settle_all_day(rules, branch, item, date)
  prove every minute: Minute {
    any spell in spells {
      spell.window.covers(minute) and spell.outcome == settle(rules, branch, item, date, minute)
    }
  }

  problems = hours_by_problem(spells)
  prove every problem, hours in problems {
    is_there(problem, Sighting { date, hours }, rules, branch, item)
  }

  add_new(edit found, problems, date)
}

fn add_new(edit found: Map<Text, Sighting>, problems: Map<Text, List<Window>>, date: Date) {
  claim every problem: Text {
    found.get(problem)
      == ((old found).get(problem)
        else problems.get(problem).map(hours => Sighting { date, hours }))
  }

  for problem, hours in problems {
    if not found.has(problem) { found[problem] = Sighting { date, hours } }
  }
}
