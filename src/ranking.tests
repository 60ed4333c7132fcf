import ./calendar { parse_weekdays }
import ./hours { Window }
import ./rules { Selector }
import ./samples { burgers, classic_node, food, lunch, noon, saturday }

fn rule(author: Author, selector: Selector = Selector {}, order: Int = 0) -> Rule {
  Rule { author, selector, effect: :price(1), order }
}

fn expect_ladder(ladder: [Rule], ground: Ground) {
  expect weakest_first(ladder.reversed()) == ladder
  for at in 1..ladder.size { expect deciding_ground(ladder[at], ladder[at - 1]) == ground }
}

test "authority comes first, and defaults run the other way" {
  exact = Selector { node: classic_node, tags: ["hot"], branch: "camden", window: lunch }
  ladder = [
    Rule { ..rule(:head_office, exact), is_default: true },
    Rule { ..rule(:region("london"), Selector { node: classic_node }), is_default: true },
    rule(:owner("ana"), Selector { node: burgers }),
    rule(:region("london"), Selector { node: food }),
    rule(:head_office),
  ]
  expect_ladder(ladder, :authority)
}

test "specificity is depth, then tags, then a branch, then shorter hours" {
  selectors = [
    Selector {},
    Selector { window: lunch },
    Selector { window: Window { start: noon, length: 30 } },
    Selector { branch: "camden" },
    Selector { tags: ["hot"] },
    Selector { tags: ["hot", "beef"] },
    Selector { node: food },
    Selector { node: burgers },
    Selector { node: classic_node },
  ]
  var ladder = List<Rule>()
  for at, selector in selectors { ladder.push(rule(:head_office, selector, order: -at)) }
  expect_ladder(ladder, :specificity)
}

test "timing is span, then weekdays, then hours, then a later start, then an earlier end" {
  selectors = [
    Selector {},
    Selector { days: Days { until: last_date } },
    Selector { days: Days { until: first_date } },
    Selector { days: Days { from: first_date } },
    Selector { days: Days { from: last_date } },
    Selector { window: lunch },
    Selector { days: Days { weekdays: parse_weekdays("mon-sat") } },
    Selector { days: Days { weekdays: parse_weekdays("sun") } },
    Selector { days: Days { from: first_date, until: last_date } },
    Selector { days: Days { from: saturday, until: saturday + 1 } },
    Selector { days: Days { from: saturday + 1, until: saturday + 2 } },
    Selector { days: Days { from: saturday, until: saturday } },
    Selector { branch: "camden" },
  ]
  ladder = List.filled_by(selectors.size, at => rule(:head_office, selectors[at], order: -at))
  expect_ladder(ladder, :specificity)
}

test "all seven weekdays rank as no `on` does" {
  whole_week = Selector { days: Days { weekdays: parse_weekdays("mon-sun") } }
  expect_ladder([rule(:head_office, whole_week, order: 1), rule(:head_office, order: 2)], :order)
}

test "the later rule wins a tie" {
  expect_ladder([rule(:head_office, order: 1), rule(:head_office, order: 2)], :order)
}
