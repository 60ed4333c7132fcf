import ./money { Hundredths, Money }
import ./rules { Effect }

const range = Lock { name: "range", low: 6, high: 9 }

fn office(effect: Effect) -> Rule { Rule { author: :head_office, effect } }
fn owner(effect: Effect) -> Rule { Rule { author: :owner("ana"), effect } }

fn expect_settled(rules: [Rule], locks: [Lock], price: Price?, verdicts: [Verdict]) {
  pricing = settle_price(rules, locks)
  expect pricing.price() == price
  expect pricing.contest.verdicts == verdicts
}

test "the strongest price wins, and only stronger adjustments apply to it" {
  rules = [
    office(:price(8)),
    owner(:adjust(:amount(1))),
    owner(:price(10)),
    owner(:adjust(:amount(2))),
    office(:adjust(:percent(-50))),
  ]
  expect_settled(rules, [], 6, [:beaten, :beaten, :won, :applied(10, 12), :applied(12, 6)])
}

fn priced(change: Money, locks: [Lock]) -> Priced {
  settle_price([office(:price(8)), office(:adjust(:amount(change)))], locks).priced
}

test "a price is adjusted if any adjustment applies, even one that changes nothing" {
  expect priced(0, []) == :adjusted(8, 8)
  expect priced(2, []) == :adjusted(8, 10)
  expect priced(2, [range]) == :as_written(8)
}

test "a local price outside a lock is rejected, and the next one wins" {
  wide = Lock { name: "wide", high: 20 }
  rules = [office(:price(8)), owner(:price(9.01))]
  expect_settled(rules, [wide, range], 8, [:won, :rejected(:outside([range], 9.01))])
}

test "a rejection names each lock that's broken, in their order, and no other" {
  cap = Lock { name: "cap", high: 20 }
  floor = Lock { name: "floor", low: 5 }
  expect_settled([owner(:price(25))], [range, floor, cap], none, [
    :rejected(:outside([range, cap], 25)),
  ])
  expect Objection.outside([cap, range, Lock { name: "top", high: 24 }], 25).text()
    == "25.00 is outside lock cap (at most 20.00) and lock range (6.00 to 9.00) "
      + "and lock top (at most 24.00)"
}

test "it's rejected even if it's outranked, or a discount would bring it inside" {
  rejected: Verdict = :rejected(:outside([range], 10))
  expect_settled([owner(:price(10)), office(:price(8))], [range], 8, [rejected, :won])
  rules = [owner(:price(10)), office(:adjust(:percent(-20)))]
  expect_settled(rules, [range], none, [rejected, :nothing_to_adjust])
}

test "head office's price may start outside a lock, but not land there" {
  rules = [office(:price(10)), owner(:adjust(:percent(-20)))]
  expect_settled(rules, [range], 8, [:won, :applied(10, 8)])
  expect_settled([owner(:price(7)), office(:price(10))], [range], 7, [
    :won,
    :rejected(:outside([range], 10)),
  ])
}

test "an adjustment that would land outside a lock is left out, and stronger ones still apply" {
  rules = [office(:price(8)), owner(:adjust(:amount(3))), office(:adjust(:amount(-1)))]
  expect_settled(rules, [range], 7, [:won, :rejected(:outside([range], 10)), :applied(8, 7)])
}

test "a step may lie outside a lock, but not below zero" {
  rules = [office(:price(8)), owner(:adjust(:amount(2))), office(:adjust(:amount(-1)))]
  expect_settled(rules, [range], 9, [:won, :applied(8, 10), :applied(10, 9)])
  dipping = [office(:price(8)), owner(:adjust(:amount(-9))), office(:adjust(:amount(9)))]
  expect_settled(dipping, [], 17, [:won, :rejected(:below_zero), :applied(8, 17)])
}

test "no other groups are tried, though the two weaker adjustments would fit together" {
  rules = [
    office(:price(8)),
    owner(:adjust(:amount(2))),
    owner(:adjust(:amount(-3))),
    office(:adjust(:amount(5))),
  ]
  expect_settled(rules, [range], 8, [
    :won,
    :rejected(:outside([range], 10)),
    :rejected(:outside([range], 5)),
    :rejected(:outside([range], 13)),
  ])
}

test "a price can't go below zero or overflow" {
  rules = [
    office(:price(1)),
    owner(:adjust(:amount(-1.01))),
    owner(:adjust(:amount(92_233_720_368_547_758))),
  ]
  expect_settled(rules, [], 1, [:won, :rejected(:below_zero), :rejected(:too_large)])
}

test "with no rules, or locks that contradict each other, there's no price" {
  expect_settled([], [range], none, [])
  floor = Lock { name: "floor", low: 10 }
  expect_settled([office(:price(8))], [range, floor], none, [:rejected(:outside([floor], 8))])
}

test "two discounts bring head office's price inside a lock, if together they're enough" {
  discounts = [owner(:adjust(:amount(-1))), owner(:adjust(:amount(-1)))]
  expect_settled([office(:price(11))] + discounts, [range], 9, [
    :won,
    :applied(11, 10),
    :applied(10, 9),
  ])
  expect_settled([office(:price(11.01))] + discounts, [range], none, [
    :rejected(:outside([range], 11.01)),
    :nothing_to_adjust,
    :nothing_to_adjust,
  ])
}

test "a discount that falls short doesn't stop another from bringing the price inside" {
  rules = [office(:price(11)), owner(:adjust(:amount(-1))), owner(:adjust(:amount(-2)))]
  expect_settled(rules, [range], 8, [:won, :applied(11, 10), :applied(10, 8)])
  retried = [office(:price(11)), owner(:adjust(:amount(-2))), owner(:adjust(:amount(1)))]
  expect_settled(retried, [range], 9, [:won, :applied(11, 9), :rejected(:outside([range], 12))])
}

type Dollars = Int where 5 <= it <= 10
type Steps = Int where -3 <= it <= 3
type Change = add(Steps) | scale(Steps)

fn Change.effect(self) -> Effect {
  match self {
    :add(count) => :adjust(:amount(Money.units(count * 100)))
    :scale(count) => :adjust(:percent(Hundredths.units(count * 1000)))
  }
}

test "adjustments that all apply on their own still do, whatever weaker ones are added" (
  dollars: Dollars,
  weaker: List<Change>,
  stronger: List<Change>,
) {
  price = [office(:price(Money.units(dollars * 100)))]
  theirs = stronger.map(change => office(change.effect()))
  hers = weaker.map(change => owner(change.effect()))
  alone = settle_price(price + theirs, [range]).contest.verdicts
  together = settle_price(price + hers + theirs, [range]).contest.verdicts
  if alone.last_items(theirs.size).all(verdict => verdict is :applied(_, _)) {
    expect together.last_items(theirs.size).all(verdict => verdict is :applied(_, _))
  }
}
