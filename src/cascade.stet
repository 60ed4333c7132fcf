// Settles an item's price, and whether it's offered, at one branch, on one day and at one time.
part proofs/cascade

import ./calendar { Day }
import ./franchise { Branch, Item }
import ./hours { Minute }
import ./money { Price }
import ./pricing {
  Contest, Priced, Verdict, adjusted_price, is_fair, is_right_winner, price_as_explained,
  settle_price, strongest_all_apply, winning_price,
}
import ./ranking { outranks, weakest_first }
import ./rounding { Rounding, distance, is_right_rounding, round_to }
import ./rules { Lock, Rule, first_dated, is_in_hours_of, is_permitted }

pub data Outcome {
  // The price on the menu, after any rounding.
  price: Price?,
  rounding: Rounding,
  is_offered: Bool,
  // How the rules in force fared, by their kind of statement. Adjustments compete with prices.
  price_contest: Contest,
  round_contest: Contest,
  offer_contest: Contest,
  locks: List<Rule>,
}

pub fn settle(rules: [Rule], branch: Branch, item: Item, day: Day, minute: Minute) -> Outcome {
  spec in_force = rules.filter(rule => rule.is_in_force(branch, item, day, minute))
  spec locks = in_force.filter_map(rule => if rule.effect is :lock(lock) { lock } else { none })
  spec prices = result.price_contest
  spec rounds = result.round_contest
  spec offers = result.offer_contest

  // The price is inside every lock that's in force, and those are the locks that are listed.
  claim if result.price is some(price) {
    every rule in rules {
      if rule.is_in_force(branch, item, day, minute) and rule.effect is :lock(lock) {
        lock.permits(price)
      }
    }
  }

  claim result.locks == in_force.filter(rule => rule.effect is :lock(_))

  // Each rule competes exactly once, in order of rank.
  claim is_contest_of(prices, in_force.filter(rule => rule.effect is :price(_) | :adjust(_)))
  claim is_contest_of(rounds, in_force.filter(rule => rule.effect is :round(_)))
  claim is_contest_of(offers, in_force.filter(rule => rule.effect is :offer(_)))

  // The strongest eligible price wins, and then each adjustment that's kept applies once.
  claim is_right_winner(prices.winner, prices.rules, locks)
  claim (result.price is none) == (prices.winner is none)
  claim result.unrounded() == adjusted_price(prices.rules, prices.winner, locks)

  // Only its own author's timed or dated rule ever changes a price from below.
  claim every at, rule in prices.rules {
    if prices.verdicts[at] is :applied(_, _)
        and prices.winner is some(winner)
        and outranks(prices.rules[winner], rule) {
      rule.author == prices.rules[winner].author
        and (rule.selector.days.is_dated() or not rule.selector.window.is_all_day())
    }
  }

  // No weaker adjustment knocks out stronger ones that fit together.
  claim strongest_all_apply(prices, locks)

  // No price that the locks permit is passed over for a weaker one, or for none.
  claim every rule in in_force {
    if rule.effect is :price(entered) and is_permitted(entered, locks) {
      prices.winner is some(at) and not outranks(rule, prices.rules[at])
    }
  }

  // Each verdict is true, and together they lead to the price.
  claim every at, verdict in prices.verdicts {
    is_fair(verdict, prices.rules, at, prices.winner, locks)
  }

  claim result.unrounded()
    == price_as_explained(winning_price(prices.rules, prices.winner), prices.verdicts)

  // The strongest `round` wins, and beats the rest.
  claim if rounds.winner is some(at) {
    in_force.has(rounds.rules[at]) and every rule in in_force {
      if rule.effect is :round(_) { not outranks(rule, rounds.rules[at]) }
    }
  } else {
    not in_force.any(rule => rule.effect is :round(_))
  }

  claim every at, verdict in rounds.verdicts {
    if rounds.winner == at { verdict is :won } else { verdict is :beaten }
  }

  // It rounds once, after every adjustment, and only if one applies.
  claim if rounds.winner is some(at) and prices.verdicts.any(verdict => verdict is :applied(_, _)) {
    winning_price(prices.rules, prices.winner) is some(written)
      and result.unrounded() is some(adjusted)
      and rounds.rules[at].effect is :round(endings)
      and is_right_rounding(result.rounding, written, adjusted, endings, locks)
  } else {
    result.rounding is :unchanged
  }

  claim if result.rounding is :moved(before, after) {
    result.price == after and 0 < distance(before, after) < 100
  }

  // An item is free just if its price and adjustments make it so, whatever rounding follows.
  claim (result.price == 0) == (result.unrounded() == 0)

  // Nobody pays more for a discount, or less for a rise.
  claim if winning_price(prices.rules, prices.winner) is some(written)
      and result.unrounded() is some(adjusted)
      and result.price is some(paid) {
    (if adjusted < written { paid <= written }) and (if adjusted > written { paid >= written })
  }

  // A price that no adjustment applies to stays as it was written.
  claim if not prices.verdicts.any(verdict => verdict is :applied(_, _)) {
    result.price == winning_price(prices.rules, prices.winner)
  }

  // The strongest rule about offering decides, and beats the rest. With none, the item is offered.
  claim if offers.winner is some(at) {
    in_force.has(offers.rules[at])
      and offers.rules[at].effect == :offer(result.is_offered)
      and every rule in in_force {
        if rule.effect is :offer(_) { not outranks(rule, offers.rules[at]) }
      }
  } else {
    result.is_offered and not in_force.any(rule => rule.effect is :offer(_))
  }

  claim every at, verdict in offers.verdicts {
    if offers.winner == at { verdict is :won } else { verdict is :beaten }
  }

  prove identical(locks, in_force.filter_map(rule => rule.lock()))
  resolve(rules.filter(rule => rule.is_in_force(branch, item, day, minute)))
}

spec fn Outcome.unrounded(self) -> Price? {
  if @rounding is :moved(before, _) { before } else { @price }
}

// The contest has just these rules, from the weakest to the strongest, and a verdict for each.
spec fn is_contest_of(contest: Contest, entrants: [Rule]) -> Bool {
  is_permutation(contest.rules, entrants)
    and contest.verdicts.size == contest.rules.size
    and every later, rule in contest.rules {
      every earlier in 0..later { not outranks(contest.rules[earlier], rule) }
    }
}

// Another owner's rule changes nothing, whatever it says and wherever it stands among the rules.
pub proof fn other_owners_have_no_say(
  rules: [Rule],
  at: Size,
  without: [Rule],
  branch: Branch,
  item: Item,
  day: Day,
  minute: Minute,
) {
  require at < rules.size and without == rules[..at] + rules[at + 1..]
  require rules[at].author is :owner(name) and name != branch.owner

  claim settle(rules, branch, item, day, minute) == settle(without, branch, item, day, minute)
}

// A rule for a branch that isn't its author's changes nothing, at that branch or at any other, and
// makes none of them give a date.
pub proof fn rules_for_others_branches_count_for_nothing(
  rules: [Rule],
  at: Size,
  without: [Rule],
  named: Branch,
  branch: Branch,
  item: Item,
  day: Day,
  minute: Minute,
) {
  require at < rules.size and without == rules[..at] + rules[at + 1..]
  require rules[at].selector.branch == named.name and not rules[at].author.governs(named)
  require branch == named or branch.name != named.name

  claim settle(rules, branch, item, day, minute) == settle(without, branch, item, day, minute)
  claim (first_dated(rules, branch) is none) == (first_dated(without, branch) is none)

  prove not rules[at].counts_at(branch)
  prove rules.filter(rule => rule.is_in_force(branch, item, day, minute))
    == without.filter(rule => rule.is_in_force(branch, item, day, minute))
}

// A rule changes nothing outside its own days and hours, whatever it says.
pub proof fn rules_keep_to_their_days(
  rules: [Rule],
  at: Size,
  without: [Rule],
  branch: Branch,
  item: Item,
  day: Day,
  minute: Minute,
) {
  require at < rules.size and without == rules[..at] + rules[at + 1..]
  require not any own_day: Int { is_in_hours_of(own_day, rules[at].selector, day, minute) }

  claim settle(rules, branch, item, day, minute) == settle(without, branch, item, day, minute)

  prove not rules[at].selector.covers(day, minute)
  prove rules.filter(rule => rule.is_in_force(branch, item, day, minute))
    == without.filter(rule => rule.is_in_force(branch, item, day, minute))
}

// If no date is asked for, every day is the same.
pub proof fn undated_days_are_alike(
  rules: [Rule],
  branch: Branch,
  item: Item,
  day: Day,
  other_day: Day,
  minute: Minute,
) {
  require first_dated(rules, branch) is none

  claim settle(rules, branch, item, day, minute) == settle(rules, branch, item, other_day, minute)
}

// A `round` changes neither which price wins nor which adjustments apply, nor what's offered.
pub proof fn rounding_changes_no_verdict(
  rules: [Rule],
  at: Size,
  without: [Rule],
  branch: Branch,
  item: Item,
  day: Day,
  minute: Minute,
) {
  require at < rules.size and without == rules[..at] + rules[at + 1..]
  require rules[at].effect is :round(_)

  claim settle(rules, branch, item, day, minute).price_contest
    == settle(without, branch, item, day, minute).price_contest
  claim settle(rules, branch, item, day, minute).offer_contest
    == settle(without, branch, item, day, minute).offer_contest

  spec all = rules.filter(rule => rule.is_in_force(branch, item, day, minute))
  spec rest = without.filter(rule => rule.is_in_force(branch, item, day, minute))
  spec before = rules[..at].filter(rule => rule.is_in_force(branch, item, day, minute))
  spec after = rules[at + 1..].filter(rule => rule.is_in_force(branch, item, day, minute))
  prove rest == before + after
  prove rules == rules[..at] + [rules[at]] + rules[at + 1..]
  prove all == rest or all == before + [rules[at]] + after
  prove all.filter(rule => rule.is_about_price()) == rest.filter(rule => rule.is_about_price())
  prove all.filter(rule => rule.is_about_offer()) == rest.filter(rule => rule.is_about_offer())
  prove all.filter_map(rule => rule.lock()) == rest.filter_map(rule => rule.lock())
  same_entrants_same_verdicts(all, rest)
}

fn resolve(take in_force: List<Rule>) -> Outcome {
  locks = in_force.filter_map(rule => rule.lock())
  lock_rules = in_force.filter(rule => rule.effect is :lock(_))
  round_contest = strongest_wins(weakest_first(in_force.filter(rule => rule.effect is :round(_))))
  offer_contest = strongest_wins(weakest_first(in_force.filter(rule => rule.is_about_offer())))

  // Most rules are about the price, so those are moved and not copied.
  in_force.retain(rule => rule.is_about_price())
  pricing = settle_price(weakest_first(in_force), locks)
  rounding = round_if_adjusted(pricing.priced, round_contest, locks)
  Outcome {
    price: if rounding is :moved(_, after) { after } else { pricing.price() },
    rounding,
    is_offered: offer_contest.rules.last()?.effect != :offer(false),
    price_contest: pricing.contest,
    round_contest,
    offer_contest,
    locks: lock_rules,
  }
}

fn round_if_adjusted(priced: Priced, round_contest: Contest, locks: [Lock]) -> Rounding {
  claim if priced is :adjusted(written, adjusted)
      and round_contest.rules.last() is some(strongest)
      and strongest.effect is :round(its_endings) {
    is_right_rounding(result, written, adjusted, its_endings, locks)
  } else {
    result is :unchanged
  }

  :adjusted(winning, landed) = priced else return :unchanged
  some(:round(endings)) = round_contest.rules.last()?.effect else return :unchanged
  round_to(winning, landed, endings, locks)
}

fn strongest_wins(take rules: List<Rule>) -> Contest {
  winner = Size.of(rules.size - 1)
  verdicts = List.filled_by(rules.size, at => if winner == at { Verdict.won } else { :beaten })
  Contest { rules, verdicts, winner }
}
