import ./calendar { Days, Weekdays, parse_weekdays }
import ./hours { all_day }
import ./rules { Selector }
import ./samples { late, rule_for, saturday }

// As days after Saturday.
fn tried(selectors: [Selector]) -> List<Int> {
  key_dates(selectors.map(rule_for), saturday).map(date => date - saturday)
}

test "only the first date of each kind is tried, however far off" {
  mondays = Days { weekdays: parse_weekdays("mon") }
  expect tried([Selector { window: late }]) == [0]
  expect tried([Selector { days: mondays }]) == [0, 2]
  expect tried([Selector { days: mondays, window: late }]) == [0, 2, 3]
  expect tried([Selector { days: Days { ..mondays, from: saturday + 350_000 } }]) == [0, 350_002]
}

test "no date is tried before the start, or after the last one" {
  expect tried([Selector { days: Days { until: each(saturday - 1, last_date) } }]) == [0]
  expect tried([Selector { days: Days { until: saturday - 1 }, window: late }]) == [0, 1]
}

type Offset = Int where 0 <= it <= 30
data Sketch { weekdays: Weekdays?, from: Offset?, until: Offset?, is_late: Bool }

test "the dates that are tried are those that a walk through every date finds" (
  sketches: [Sketch; 4],
  offset: Offset,
) {
  base: Date = each(first_date, last_date - 30)
  rules = sketches.map(sketch => rule_for(Selector {
    window: if sketch.is_late { late } else { all_day },
    days: Days {
      weekdays: sketch.weekdays,
      from: sketch.from.map(days => Date(base + days)),
      until: sketch.until.map(days => Date(base + days)),
    },
  }))

  var firsts = Map<List<Bool>, Date>()
  for date in base + offset..=min(base + 60, last_date) {
    in_force =
      rules.flat_map(rule => [60, 12 * 60, 23 * 60].map(at => rule.selector.covers(date, at)))
    _ = firsts.get_or_insert(in_force, date)
  }

  expect key_dates(rules, base + offset) == firsts.values()
}
