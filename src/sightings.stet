// Finds when an item first has each of its problems, from a date on, without visiting every date.
import ./calendar { Date, first_date }
import ./cascade { settle }
import ./day { settle_during }
import ./franchise { Branch, Item }
import ./hours { Minute, Window, all_day }
import ./key_dates { is_rising_from, key_dates, key_dates_show_everything }
import ./problems { hours_by_problem, problems_in }
import ./rules { Rule }

// A date that has a problem, and its hours on that date.
pub data Sighting { date: Date, hours: List<Window> }

// It's on an earlier date, or on this one with this minute among its hours.
spec fn Sighting.is_by(self, date: Date, minute: Minute) -> Bool {
  @date < date or (@date == date and any window in @hours { window.covers(minute) })
}

pub spec fn are_first_sightings(
  found: Map<Text, Sighting>,
  rules: [Rule],
  branch: Branch,
  item: Item,
  start: Date,
) -> Bool {
  // Each problem that a menu would list from the start on is found, and no later than that.
  misses_none = every date: Date, minute: Minute {
    if date >= start and problems_in(settle(rules, branch, item, date, minute)) returns problems {
      every problem in problems {
        found.get(problem) is some(first) and first.is_by(date, minute)
      }
    }
  }

  // Each that's found is there on its date, all through the hours that are given.
  misses_none and every problem, first in found {
    first.date >= start and not first.hours.is_empty() and every minute: Minute {
      if first.hours.any(window => window.covers(minute))
          and problems_in(settle(rules, branch, item, first.date, minute)) returns problems {
        problems.has(problem)
      }
    }
  }
}

pub fn first_sightings(
  rules: [Rule],
  branch: Branch,
  item: Item,
  start: Date,
) -> Map<Text, Sighting> {
  claim are_first_sightings(result, rules, branch, item, start)

  dates = key_dates(rules, start)
  found = sightings_among(dates, rules, branch, item)

  proof key_dates_show_everything(dates, rules, branch, item, start)
  found
}

fn sightings_among(
  dates: [Date],
  rules: [Rule],
  branch: Branch,
  item: Item,
) -> Map<Text, Sighting> {
  proved require is_rising_from(first_date, dates)

  claim every date in dates {
    every minute: Minute {
      every problem in problems_in(settle(rules, branch, item, date, minute)) {
        result.get(problem) is some(first) and first.is_by(date, minute)
      }
    }
  }

  claim every problem, first in result {
    dates.has(first.date) and not first.hours.is_empty() and every minute: Minute {
      if first.hours.any(window => window.covers(minute)) {
        problems_in(settle(rules, branch, item, first.date, minute)).has(problem)
      }
    }
  }

  var found = Map<Text, Sighting>()
  for at, date in dates {
    invariant every done in dates[..at] {
      every minute: Minute {
        every problem in problems_in(settle(rules, branch, item, done, minute)) {
          found.get(problem) is some(first) and first.is_by(done, minute)
        }
      }
    }

    invariant every problem, first in found {
      dates[..at].has(first.date) and not first.hours.is_empty() and every minute: Minute {
        if first.hours.any(window => window.covers(minute)) {
          problems_in(settle(rules, branch, item, first.date, minute)).has(problem)
        }
      }
    }

    add_new(edit found, problems_on(rules, branch, item, date), date)
  }

  found
}

fn add_new(edit found: Map<Text, Sighting>, problems: Map<Text, List<Window>>, date: Date) {
  claim every problem: Text {
    found.get(problem)
      == ((old found).get(problem)
        else problems.get(problem).map(hours => Sighting { date, hours }))
  }

  for problem, hours in problems {
    if not found.has(problem) { found[problem] = Sighting { date, hours } }
  }
}

fn problems_on(rules: [Rule], branch: Branch, item: Item, date: Date) -> Map<Text, List<Window>> {
  claim every minute: Minute {
    every problem in problems_in(settle(rules, branch, item, date, minute)) {
      result.get(problem) is some(hours) and hours.any(window => window.covers(minute))
    }
  }

  claim every problem, hours in result {
    not hours.is_empty() and every minute: Minute {
      if hours.any(window => window.covers(minute)) {
        problems_in(settle(rules, branch, item, date, minute)).has(problem)
      }
    }
  }

  spells = settle_during(rules, branch, item, date, all_day)
  prove every minute: Minute {
    any spell in spells {
      spell.window.covers(minute) and spell.outcome == settle(rules, branch, item, date, minute)
    }
  }

  hours_by_problem(spells)
}
