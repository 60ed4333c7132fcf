import ./calendar { Days, parse_weekdays }
import ./rules { Lock, Selector }
import ./samples { camden, classic, late, lunch, rule_for, saturday }

test "each problem is listed once, with its first date and its hours on that date" {
  rules = [
    rule_for(Selector { days: Days { until: saturday + 9 } }),
    rule_for(Selector { days: Days { until: saturday + 9 }, window: late }),
    Rule {
      author: :head_office,
      selector: Selector { days: Days { weekdays: parse_weekdays("sun") }, window: lunch },
      effect: :lock(Lock { name: "cap", high: 5 }),
    },
    Rule {
      author: :owner("ana"),
      selector: Selector { window: lunch },
      effect: :price(6),
      line: 1,
    },
  ]
  var outlook = Outlook(rules, saturday)
  expect outlook.problem_lines([0, 1, 2, 3], camden, classic) == [
    "classic, Sun 2027-03-07, 11:00-14:00: owners/ana.rules:1 is rejected: 6.00 is outside lock cap (at most 5.00)",
    "classic, Tue 2027-03-16, 02:00-11:00, 14:00-24:00: offered, but has no price",
  ]
}

test "an answer is only used again for the same rules" {
  cap = Rule { author: :head_office, effect: :lock(Lock { name: "cap", high: 5 }) }
  hers = Rule { author: :owner("ana"), effect: :price(6), line: 1 }
  rules = [rule_for(Selector {}), cap, hers, Rule { ..hers, author: :owner("bob") }]
  soho = Branch { ..camden, name: "soho", owner: "bob" }
  cola = Item { ..classic, name: "cola" }
  rejected = "rules:1 is rejected: 6.00 is outside lock cap (at most 5.00)"

  var outlook = Outlook(rules, saturday)
  all: [Size] = [0, 1, 2, 3]
  expect outlook.problem_lines(all, camden, classic)
    == ["classic, Sat 2027-03-06, all day: owners/ana.{rejected}"]
  expect outlook.problem_lines(all, soho, classic)
    == ["classic, Sat 2027-03-06, all day: owners/bob.{rejected}"]
  expect outlook.problem_lines(all, camden, cola)
    == ["cola, Sat 2027-03-06, all day: owners/ana.{rejected}"]
  expect outlook.known.size == 2
}
