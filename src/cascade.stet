// Settles an item's price, and whether it's offered, at one branch and one time of day.
import ./franchise { Branch, Item }
import ./hours { Minute }
import ./money { Price }
import ./pricing { Contest, Verdict, adjusted, is_permitted, settle_price }
import ./ranking { outranks, weakest_first }
import ./rules { Lock, Rule }

pub data Outcome {
  price: Price?,
  pricing: Contest,
  is_offered: Bool,
  offering: Contest,
  locks: List<Rule>,
}

pub fn settle(rules: [Rule], branch: Branch, item: Item, minute: Minute) -> Outcome {
  // The price is inside every lock that's in force.
  claim if result.price is some(price) {
    every rule in rules {
      if rule.is_in_force(branch, item, minute) and rule.effect is :lock(lock) {
        lock.permits(price)
      }
    }
  }

  resolve(rules.filter(rule => rule.is_in_force(branch, item, minute)))
}

// Another owner's rule changes nothing, whatever it says and wherever it stands among the rules.
pub proof fn other_owners_have_no_say(
  rules: [Rule],
  at: Size,
  without: [Rule],
  branch: Branch,
  item: Item,
  minute: Minute,
) {
  require at < rules.size and without == rules[..at] + rules[at + 1..]
  require rules[at].author is :owner(name) and name != branch.owner

  claim settle(rules, branch, item, minute) == settle(without, branch, item, minute)
}

spec fn locks_among(rules: [Rule]) -> [Lock] { rules.filter_map(rule => rule.lock()) }

fn resolve(in_force: [Rule]) -> Outcome {
  // Each price and each adjustment competes exactly once.
  claim is_permutation(result.pricing.rules, in_force.filter(rule => rule.is_about_price()))

  // They stand in order of rank, and the price is the winner's with the adjustments above it.
  claim every later, rule in result.pricing.rules {
    every earlier in 0..later { not outranks(result.pricing.rules[earlier], rule) }
  }

  claim if result.pricing.winner is some(at) {
    result.pricing.rules[at].effect is :price(entered)
      and result.price == adjusted(entered, result.pricing.rules[at + 1..], locks_among(in_force))
  } else {
    result.price is none
  }

  // No price that the locks permit is passed over for a weaker one, or for none.
  claim every rule in in_force {
    if rule.effect is :price(entered) and is_permitted(entered, locks_among(in_force)) {
      result.pricing.winner is some(at) and not outranks(rule, result.pricing.rules[at])
    }
  }

  // The strongest rule about offering decides. With none, the item is offered.
  claim if result.offering.winner is some(at) {
    in_force.has(result.offering.rules[at])
      and result.offering.rules[at].effect == :offer(result.is_offered)
      and every rule in in_force {
        if rule.is_about_offer() { not outranks(rule, result.offering.rules[at]) }
      }
  } else {
    result.is_offered and not in_force.any(rule => rule.is_about_offer())
  }

  locks = in_force.filter_map(rule => rule.lock())
  priced = settle_price(weakest_first(in_force.filter(rule => rule.is_about_price())), locks)
  offering = strongest_wins(weakest_first(in_force.filter(rule => rule.is_about_offer())))
  Outcome {
    price: priced.price,
    pricing: priced.contest,
    is_offered: offering.rules.last()?.effect != :offer(false),
    offering,
    locks: in_force.filter(rule => rule.effect is :lock(_)),
  }
}

fn strongest_wins(take rules: List<Rule>) -> Contest {
  winner = Size.of(rules.size - 1)
  verdicts = List.filled_by(rules.size, at => if winner == at { Verdict.won } else { :beaten })
  Contest { rules, verdicts, winner }
}
