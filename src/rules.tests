import ./samples { burgers, camden, classic, classic_node, drinks, food, lunch, noon }

fn is_in_force(selector: Selector, author: Author = :head_office, minute: Minute = noon) -> Bool {
  Rule { author, selector, effect: :price(1) }.is_in_force(camden, classic, minute)
}

test "a rule passes down the tree" {
  expect is_in_force(Selector {})
  expect is_in_force(Selector { node: each(food, burgers, classic_node) })
  expect not is_in_force(Selector { node: drinks })
}

test "an item needs all of a rule's tags" {
  expect is_in_force(Selector { tags: ["beef", "hot"] })
  expect not is_in_force(Selector { tags: ["hot", "vegan"] })
}

test "a rule keeps to its branch and its hours" {
  expect is_in_force(Selector { branch: "camden", window: lunch })
  expect not is_in_force(Selector { branch: "soho" })
  expect not is_in_force(Selector { window: lunch }, minute: 14 * 60)
}

test "regions and owners only reach their own branches" {
  selector = each(Selector {}, Selector { branch: "camden" })
  expect is_in_force(selector, :owner("ana")) and is_in_force(selector, :region("london"))
  expect not is_in_force(selector, :owner("bob")) and not is_in_force(selector, :region("north"))
  expect not is_in_force(selector, :owner("london"))
}

test "a lock includes both of its ends" {
  lock = Lock { name: "range", low: 6, high: 9 }
  expect lock.permits(6) and lock.permits(9)
  expect not lock.permits(5.99) and not lock.permits(9.01)
}
