import ./calendar { parse_weekdays }
import ./samples {
  burgers, camden, classic, classic_node, drinks, food, late, lunch, noon, saturday,
}

fn is_in_force(selector: Selector, author: Author = :head_office, minute: Minute = noon) -> Bool {
  Rule { author, selector, effect: :price(1) }.is_in_force(camden, classic, saturday, minute)
}

test "a rule passes down the tree" {
  expect is_in_force(Selector {})
  expect is_in_force(Selector { node: each(food, burgers, classic_node) })
  expect not is_in_force(Selector { node: drinks })
}

test "an item needs all of a rule's tags" {
  expect is_in_force(Selector { tags: ["beef", "hot"] })
  expect not is_in_force(Selector { tags: ["hot", "vegan"] })
}

test "a rule keeps to its branch and its hours" {
  expect is_in_force(Selector { branch: "camden", window: lunch })
  expect not is_in_force(Selector { branch: "soho" })
  expect not is_in_force(Selector { window: lunch }, minute: 14 * 60)
}

test "a region's or an owner's rules only count at their own branches" {
  selector = each(Selector {}, Selector { branch: "camden" })
  expect is_in_force(selector, :owner("ana")) and is_in_force(selector, :region("london"))
  expect not is_in_force(selector, :owner("bob")) and not is_in_force(selector, :region("north"))
  expect not is_in_force(selector, :owner("london"))
}

test "a lock includes both of its ends" {
  lock = Lock { name: "range", low: 6, high: 9 }
  expect lock.permits(6) and lock.permits(9)
  expect not lock.permits(5.99) and not lock.permits(9.01)
}

test "hours that pass midnight belong to the day on which they start" {
  friday = saturday - 1
  days = each(Days { weekdays: parse_weekdays("fri") }, Days { from: friday, until: friday })
  selector = Selector { window: late, days }
  expect selector.covers(friday, 23 * 60) and selector.covers(saturday, 60)
  expect not selector.covers(friday, 60) and not selector.covers(saturday, 23 * 60)
}

test "a selector meets some hours if it covers one of their minutes" (
  window: Window,
  hours: Window,
) {
  day = saturday + each(-2..=2)
  selector = Selector { window, days: Days { from: day, until: day } }
  minutes = List.filled_by(hours.length, at => hours.start + at)
  expect selector.meets(saturday, hours)
    == minutes.any(minute => selector.covers(saturday + minute / 1440, minute % 1440))
}
