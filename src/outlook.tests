import ./calendar { Days, Weekdays, first_date, parse_weekdays }
import ./rules { Lock, Selector }
import ./samples { camden, classic, late, lunch, saturday }

fn rule_for(selector: Selector) -> Rule {
  Rule { author: :head_office, selector, effect: :price(1) }
}

test "each problem is listed once, with its first date and its hours on that date" {
  rules = [
    rule_for(Selector { days: Days { until: saturday + 9 } }),
    rule_for(Selector { days: Days { until: saturday + 9 }, window: late }),
    Rule {
      author: :head_office,
      selector: Selector { days: Days { weekdays: parse_weekdays("sun") }, window: lunch },
      effect: :lock(Lock { name: "cap", high: 5 }),
    },
    Rule {
      author: :owner("ana"),
      selector: Selector { window: lunch },
      effect: :price(6),
      line: 1,
    },
  ]
  var outlook = Outlook(rules, saturday)
  expect outlook.problem_lines([0, 1, 2, 3], camden, classic) == [
    "classic, Sun 2027-03-07, 11:00-14:00: owners/ana.rules:1 is rejected: 6.00 is outside lock cap (at most 5.00)",
    "classic, Tue 2027-03-16, 02:00-11:00, 14:00-24:00: offered, but has no price",
  ]
}

// As days after Saturday.
fn tried(selectors: [Selector]) -> List<Int> {
  dates_to_try(selectors.map(rule_for), saturday).map(date => date - saturday)
}

test "only the first date of each kind is tried, however far off" {
  mondays = Days { weekdays: parse_weekdays("mon") }
  expect tried([Selector { window: late }]) == [0]
  expect tried([Selector { days: mondays }]) == [0, 2]
  expect tried([Selector { days: mondays, window: late }]) == [0, 2, 3]
  expect tried([Selector { days: Days { ..mondays, from: saturday + 350_000 } }]) == [0, 350_002]
}

test "no date is tried before the start, or after the last one" {
  expect tried([Selector { days: Days { until: each(saturday - 1, last_date) } }]) == [0]
  expect tried([Selector { days: Days { until: saturday - 1 }, window: late }]) == [0, 1]
}

type Offset = Int where 0 <= it <= 30
data Sketch { weekdays: Weekdays?, from: Offset?, until: Offset?, is_late: Bool }

test "the dates that are tried are those that a walk through every date finds" (
  sketches: [Sketch; 4],
  offset: Offset,
) {
  base: Date = each(first_date, last_date - 30)
  rules = sketches.map(sketch => rule_for(Selector {
    window: if sketch.is_late { late } else { all_day },
    days: Days {
      weekdays: sketch.weekdays,
      from: sketch.from.map(days => Date(base + days)),
      until: sketch.until.map(days => Date(base + days)),
    },
  }))

  var firsts = Map<List<Bool>, Date>()
  for date in base + offset..=min(base + 60, last_date) {
    in_force =
      rules.flat_map(rule => [60, 12 * 60, 23 * 60].map(at => rule.selector.covers(date, at)))
    _ = firsts.get_or_insert(in_force, date)
  }

  expect dates_to_try(rules, base + offset) == firsts.values()
}

test "an answer is only used again for the same rules" {
  cap = Rule { author: :head_office, effect: :lock(Lock { name: "cap", high: 5 }) }
  hers = Rule { author: :owner("ana"), effect: :price(6), line: 1 }
  rules = [rule_for(Selector {}), cap, hers, Rule { ..hers, author: :owner("bob") }]
  soho = Branch { ..camden, name: "soho", owner: "bob" }
  cola = Item { ..classic, name: "cola" }
  rejected = "rules:1 is rejected: 6.00 is outside lock cap (at most 5.00)"

  var outlook = Outlook(rules, saturday)
  all: [Size] = [0, 1, 2, 3]
  expect outlook.problem_lines(all, camden, classic)
    == ["classic, Sat 2027-03-06, all day: owners/ana.{rejected}"]
  expect outlook.problem_lines(all, soho, classic)
    == ["classic, Sat 2027-03-06, all day: owners/bob.{rejected}"]
  expect outlook.problem_lines(all, camden, cola)
    == ["cola, Sat 2027-03-06, all day: owners/ana.{rejected}"]
  expect outlook.known.size == 2
}
