import ./calendar { Days, parse_weekdays }
import ./hours { Window }
import ./money { Money }
import ./rules { Author, Selector }
import ./samples { burgers, camden, classic, classic_node, food, lunch, noon, saturday }

const list_price = Rule { author: :head_office, effect: :price(8), is_default: true }

test "an owner overrides a default, within the lock that's in force" {
  rules = [
    Rule { author: :owner("ana"), effect: :price(9.50) },
    Rule {
      author: :head_office,
      selector: Selector { node: burgers, window: lunch },
      effect: :lock(Lock { name: "cap", high: 9 }),
    },
    list_price,
  ]
  expect settle(rules, camden, classic, saturday, noon).price == 8
  expect settle(rules, camden, classic, saturday, 18 * 60).price == 9.50
}

test "an adjustment applies once, though it passes down two levels and matches two tags" {
  selector = Selector { node: food, tags: ["hot", "beef"] }
  rules = [list_price, Rule { author: :owner("ana"), selector, effect: :adjust(:percent(10)) }]
  expect settle(rules, camden, classic, saturday, noon).price == 8.80
}

test "an item is offered unless the strongest rule withdraws it" {
  withdrawn = Rule { author: :owner("ana"), effect: :offer(false) }
  required = Rule { author: :head_office, effect: :offer(true) }
  expect settle([], camden, classic, saturday, noon).is_offered
  expect not settle([withdrawn], camden, classic, saturday, noon).is_offered

  outcome = settle([required, withdrawn], camden, classic, saturday, noon)
  expect outcome.is_offered
  expect outcome.offer_contest
    == Contest { rules: [withdrawn, required], verdicts: [:beaten, :won], winner: 1 }
}

test "another owner can't price a branch by naming it" {
  theirs = Rule {
    author: :owner("bob"),
    selector: Selector { branch: "camden" },
    effect: :price(1),
  }

  expect settle([list_price, theirs], camden, classic, saturday, noon)
    == settle([list_price], camden, classic, saturday, noon)
}

test "each of an author's many adjustments applies once" {
  rises = List.filled_by(300, order => Rule {
    author: :owner("ana"),
    effect: :adjust(:amount(0.01)),
    order,
  })

  expect settle(rises + [list_price], camden, classic, saturday, noon).price == 11
}

const item_price = Rule { ..list_price, selector: Selector { node: classic_node } }

const lunch_discount = Rule {
  ..list_price,
  selector: Selector { window: lunch },
  effect: :adjust(:amount(-1)),
}

test "a timed adjustment only reaches a stronger price that has the same authority" {
  authorities: [(Author, Bool)] = [
    (:head_office, true),
    (:region("london"), true),
    (:owner("ana"), false),
    (:region("london"), false),
    (:head_office, false),
  ]
  (pricer, adjuster) = (each(0..authorities.size), each(0..authorities.size))
  rules = [
    Rule { ..item_price, author: authorities[pricer].0, is_default: authorities[pricer].1 },
    Rule { ..lunch_discount, author: authorities[adjuster].0, is_default: authorities[adjuster].1 },
  ]
  expect settle(rules, camden, classic, saturday, noon).price
    == if adjuster >= pricer { 7 } else { 8 }
}

test "shorter hours are fewer minutes, even if they aren't within the price's" {
  length = each(179, 180, 181)
  selector = Selector { node: classic_node, window: Window { start: noon, length } }
  expect settle(
    [Rule { ..item_price, selector }, lunch_discount],
    camden,
    classic,
    saturday,
    noon,
  ).price == if length == 181 { 7 } else { 8 }
}

test "a timed adjustment below the winner is set aside before one above it" {
  floor = Rule { author: :head_office, effect: :lock(Lock { name: "floor", low: 6 }) }
  hers = Rule { author: :owner("ana"), effect: :adjust(:amount(-1.50)) }
  outcome = settle([item_price, lunch_discount, floor, hers], camden, classic, saturday, noon)
  expect outcome.price_contest.verdicts is [:rejected(:outside(_, 5.50)), :won, :applied(8, 6.50)]
}

// Whether an adjustment on these days reaches its author's more specific price on those.
fn reaches_from_below(adjusted: Days, priced: Days) -> Bool {
  rules = [
    Rule { ..item_price, selector: Selector { node: classic_node, days: priced } },
    Rule { ..lunch_discount, selector: Selector { days: adjusted } },
  ]
  settle(rules, camden, classic, saturday, noon).price == 7
}

test "a rise from a date reaches its author's prices, but not one that starts then or later" {
  rise = Days { from: saturday - 1 }
  expect reaches_from_below(rise, each(Days {}, Days { from: saturday - 2 }))
  expect not reaches_from_below(rise, Days { from: saturday - each(0, 1) })
}

test "an adjustment that's ahead on one step reaches a price that's ahead on the others" {
  weekend = parse_weekdays("sat,sun")
  priced = Days { weekdays: weekend, from: saturday - 2, until: saturday + 2 }
  expect reaches_from_below(Days { weekdays: parse_weekdays("sat") }, priced)
  expect reaches_from_below(each(Days { from: saturday - 1 }, Days { until: saturday + 1 }), priced)
  expect not reaches_from_below(each(Days {}, Days { weekdays: weekend }, priced), priced)
}

const house_endings = Rule { ..list_price, effect: :round([49, 99]) }

fn her_change(amount: Money) -> Rule {
  Rule { author: :owner("ana"), effect: :adjust(:amount(amount)) }
}

fn price_at_noon(rules: [Rule]) -> Price? { settle(rules, camden, classic, saturday, noon).price }

test "the strongest round wins, though the price and its adjustment outrank it" {
  rules = [item_price, her_change(-0.44), house_endings]
  hers = Rule { author: :owner("ana"), effect: :round([0]) }
  expect price_at_noon(rules) == 7.49
  expect price_at_noon([hers] + rules) == 8
  expect price_at_noon([Rule { ..hers, effect: :round([]) }] + rules) == 7.56
}

test "a price is rounded once, after all its adjustments, even if they add up to nothing" {
  expect price_at_noon([list_price, house_endings, her_change(0.20), her_change(0.20)]) == 8.49
  expect price_at_noon([list_price, house_endings, her_change(1), her_change(-1)]) == 7.99
}

test "a price isn't rounded if its adjustments are beaten or rejected" {
  fixed = Rule { author: :head_office, effect: :price(8) }
  expect price_at_noon([fixed, house_endings, her_change(0.40)]) == 8
  expect price_at_noon([list_price, house_endings, her_change(-9)]) == 8
  expect price_at_noon([house_endings, her_change(0.40)]) is none
}

test "rounding takes no price outside a lock, and brings none inside" {
  cap = Rule { author: :head_office, effect: :lock(Lock { name: "cap", high: 8.99 }) }
  hers = Rule { author: :owner("ana"), effect: :round([0]) }
  expect price_at_noon([list_price, house_endings, cap, hers, her_change(0.80)]) == 8.80
  expect price_at_noon([list_price, house_endings, cap, her_change(1.05)]) == 8
}
