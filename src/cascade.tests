import ./rules { Lock, Selector }
import ./samples { burgers, camden, classic, food, lunch, noon }

const list_price = Rule { author: :head_office, effect: :price(8), is_default: true }

test "an owner overrides a default, within the lock that's in force" {
  rules = [
    Rule { author: :owner("ana"), effect: :price(9.50) },
    Rule {
      author: :head_office,
      selector: Selector { node: burgers, window: lunch },
      effect: :lock(Lock { name: "cap", high: 9 }),
    },
    list_price,
  ]
  expect settle(rules, camden, classic, noon).price == 8
  expect settle(rules, camden, classic, 18 * 60).price == 9.50
}

test "an adjustment applies once, though it passes down two levels and matches two tags" {
  selector = Selector { node: food, tags: ["hot", "beef"] }
  rules = [list_price, Rule { author: :owner("ana"), selector, effect: :adjust(:percent(10)) }]
  expect settle(rules, camden, classic, noon).price == 8.80
}

test "an item is offered unless the strongest rule withdraws it" {
  withdrawn = Rule { author: :owner("ana"), effect: :offer(false) }
  required = Rule { author: :head_office, effect: :offer(true) }
  expect settle([], camden, classic, noon).is_offered
  expect not settle([withdrawn], camden, classic, noon).is_offered

  outcome = settle([required, withdrawn], camden, classic, noon)
  expect outcome.is_offered
  expect outcome.offering
    == Contest { rules: [withdrawn, required], verdicts: [:beaten, :won], winner: 1 }
}

test "another owner can't price a branch by naming it" {
  theirs = Rule {
    author: :owner("bob"),
    selector: Selector { branch: "camden" },
    effect: :price(1),
  }

  expect settle([list_price, theirs], camden, classic, noon)
    == settle([list_price], camden, classic, noon)
}

test "each of an author's many adjustments applies once" {
  rises = List.filled_by(300, order => Rule {
    author: :owner("ana"),
    effect: :adjust(:amount(0.01)),
    order,
  })

  expect settle(rises + [list_price], camden, classic, noon).price == 11
}
