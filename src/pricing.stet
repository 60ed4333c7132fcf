// Settles one price from rules that are already ranked.
//
// The strongest price that the locks permit wins. The adjustments that reach it are then applied,
// from the weakest to the strongest. If they don't fit together, the weaker ones give way.
import ./fitting {
  Landing, choose, landing, lands_inside, fits, follow, kept, left_out_does_not_fit, step,
  strongest_are_kept,
}
import ./money { Adjustment, Money, Price }
import ./ranking { is_ahead_in_timing, leads_on_any_step }
import ./rules { Lock, Rule, is_permitted }

pub type Objection = outside(broken: List<Lock>, price: Price) | below_zero | too_large

pub fn Objection.text(self) -> Text {
  match self {
    :outside(broken, price) => {
      names = broken.map(lock => "lock {lock.name} ({lock.range_text()})")
      "{price} is outside {names.join(" and ")}"
    }
    :below_zero => "the price would be below zero"
    :too_large => "the price would be too large"
  }
}

pub type Verdict =
  | won
  | beaten
  | applied(before: Price, after: Price)
  | rejected(Objection)
  | nothing_to_adjust

// How a value was settled. There's a verdict for each rule, and the winner is a position in both.
pub data Contest { rules: List<Rule>, verdicts: List<Verdict>, winner: Size? }
  where verdicts.size == rules.size

// The winning price, and where it landed if any adjustment applies.
pub type Priced = unpriced | as_written(Price) | adjusted(winning: Price, landed: Price)

pub data Pricing { priced: Priced, contest: Contest }

pub fn Pricing.price(self) -> Price? {
  match @priced {
    :unpriced => none
    :as_written(price) | :adjusted(_, price) => price
  }
}

pub fn objection(price: Price, locks: [Lock]) -> Objection? {
  claim (result is none) == is_permitted(price, locks)
  claim if result is some(found) { names_broken_locks(found, price, locks) }

  broken = locks.filter(lock => not lock.permits(price))
  if broken.is_empty() { none } else { :outside(broken, price) }
}

// It names every lock that the price breaks, in their order, and no other.
pub spec fn names_broken_locks(objection: Objection, price: Price, locks: [Lock]) -> Bool {
  objection is :outside(broken, named)
    and named == price
    and not broken.is_empty()
    and broken
      == locks.filter(lock => price < lock.low or (lock.high is some(high) and price > high))
}

// An adjustment reaches a price that it outranks, or one with the same authority if it's ahead on
// any step about time.
spec fn reaches(rules: [Rule], at: Int, price_at: Int) -> Bool {
  rule = rules.get(at) else return false
  price = rules.get(price_at) else return false
  at > price_at
    or (rule.author == price.author
      and rule.is_default == price.is_default
      and leads_on_any_step(rule.selector, price.selector))
}

// The group of all the adjustments that reach the price at this position.
pub spec fn reaching(rules: [Rule], price_at: Int) -> [Adjustment?] {
  range_list(0, rules.size)
    .map(at => if rules[at].effect is :adjust(adjustment) and reaches(rules, at, price_at) {
      some(adjustment)
    } else {
      none
    })
}

// Whether an adjustment reaches a price even if it ranks below it.
fn reaches_by_timing(rule: Rule, price: Rule) -> Bool {
  rule.author == price.author
    and rule.is_default == price.is_default
    and is_ahead_in_timing(rule.selector, price.selector)
}

fn adjustments_for(rules: [Rule], price_at: Size) -> List<Adjustment?> {
  require price_at < rules.size

  claim result == reaching(rules, price_at)

  List.filled_by(rules.size, at => {
    :adjust(adjustment) = rules[at].effect else return none
    if at > price_at or reaches_by_timing(rules[at], rules[price_at]) {
      some(adjustment)
    } else {
      none
    }
  })
}

// A local price has to be permitted as it was entered. Head office's own may start outside a lock,
// as an all-day price may at lunch, so long as the adjustments that are kept bring it inside.
spec fn is_eligible(rules: [Rule], at: Int, locks: [Lock]) -> Bool {
  some(:price(entered)) = rules.get(at)?.effect else return false
  is_permitted(entered, locks)
    or (rules[at].author is :head_office
      and fits(entered, kept(entered, reaching(rules, at), locks), locks))
}

// The winner is the strongest eligible price, and there's one if any price is eligible.
pub spec fn is_right_winner(winner: Size?, rules: [Rule], locks: [Lock]) -> Bool {
  (if winner is some(at) { is_eligible(rules, at, locks) })
    and every at in (winner else -1) + 1..rules.size { not is_eligible(rules, at, locks) }
}

fn can_win(rules: [Rule], at: Size, locks: [Lock]) -> Bool {
  require at < rules.size

  claim result == is_eligible(rules, at, locks)

  :price(entered) = rules[at].effect else return false
  if objection(entered, locks) is none { return true }
  rules[at].author is :head_office
    and lands_inside(entered, choose(entered, adjustments_for(rules, at), locks), locks)
}

fn find_winner(rules: [Rule], locks: [Lock]) -> Size? {
  claim is_right_winner(result, rules, locks)

  for at in reverse 0..rules.size {
    if can_win(rules, at, locks) { return at }
  }

  none
}

// The verdict on a rule that the winner outranks, and that isn't an adjustment which reaches it. A
// local price that breaks a lock is rejected even here, so that its author hears of it before it
// matters.
fn judge_weaker(rule: Rule, locks: [Lock]) -> Verdict {
  if rule.author is not :head_office
      and rule.effect is :price(entered)
      and objection(entered, locks) is some(reason) {
    :rejected(reason)
  } else {
    :beaten
  }
}

// The verdict on a price that outranks the winner, or on any rule if there's no winner.
fn judge_stronger(rule: Rule, locks: [Lock]) -> Verdict {
  match rule.effect {
    :price(entered) => :rejected(objection(entered, locks) else panic("this price would have won"))
    :adjust(_) => :nothing_to_adjust
    :round(_) | :offer(_) | :lock(_) => panic("only prices and adjustments compete for a price")
  }
}

// Why an adjustment doesn't fit with the stronger ones that were kept.
fn why_left_out(
  start: Price,
  adjustment: Adjustment,
  stronger: [Adjustment?],
  locks: [Lock],
) -> Objection {
  proved require not fits(start, [some(adjustment)] + stronger, locks)

  claim is_true_of_try(result, landing(start, [some(adjustment)] + stronger), locks)

  first = step(start, adjustment)
  match if first is :price(after) { follow(after, stronger) } else { first } {
    :price(landed) => objection(landed, locks) else panic("this adjustment would have been kept")
    :below_zero => :below_zero
    :too_large => :too_large
  }
}

spec fn is_true_of_try(objection: Objection, tried: Landing, locks: [Lock]) -> Bool {
  match tried {
    :price(landed) => names_broken_locks(objection, landed, locks)
    :below_zero => objection is :below_zero
    :too_large => objection is :too_large
  }
}

// What the author of a price can count on. If the locks permit it, it wins or a stronger one does.
// If they don't, it's rejected in the name of the locks that it breaks, unless it's head office's
// and either wins or is outranked by the winner.
spec fn is_fair_to_price(
  verdict: Verdict,
  rule: Rule,
  at: Int,
  winner: Size?,
  locks: [Lock],
) -> Bool {
  :price(entered) = rule.effect else return false
  if winner == at {
    verdict is :won
  } else if is_permitted(entered, locks)
      or (rule.author is :head_office and at < (winner else -1)) {
    verdict is :beaten and at < (winner else -1)
  } else {
    verdict is :rejected(reason) and names_broken_locks(reason, entered, locks)
  }
}

// An adjustment that reaches the winner is applied, by a true step, if it's one of those that are
// kept. If it isn't, it's rejected for where its try with the stronger ones landed.
spec fn is_fair_to_adjustment(
  verdict: Verdict,
  at: Int,
  start: Price,
  all: [Adjustment?],
  locks: [Lock],
) -> Bool {
  some(some(adjustment)) = all.get(at) else return verdict is :beaten
  group = kept(start, all, locks)
  if group[at] is not none {
    verdict is :applied(before, after) and adjustment.applied_to(before) == Money(after)
  } else {
    verdict is :rejected(reason)
      and is_true_of_try(reason, landing(start, [all[at]] + group[at + 1..]), locks)
  }
}

// The price that the winner sets, before it's adjusted.
pub spec fn winning_price(rules: [Rule], winner: Size?) -> Price? {
  if rules.get(try winner)?.effect is some(:price(entered)) { entered } else { none }
}

// The winner's price, after one step for each adjustment that's kept.
pub spec fn adjusted_price(rules: [Rule], winner: Size?, locks: [Lock]) -> Price? {
  entered = try winning_price(rules, winner)
  group = kept(entered, reaching(rules, try winner), locks)
  if landing(entered, group) is :price(landed) { landed } else { none }
}

// Whether this is the verdict that the rule at this position should get.
pub spec fn is_fair(
  verdict: Verdict,
  rules: [Rule],
  at: Int,
  winner: Size?,
  locks: [Lock],
) -> Bool {
  rule = rules.get(at) else return false
  if rule.effect is not :adjust(_) { return is_fair_to_price(verdict, rule, at, winner, locks) }
  winning = winner else return verdict is :nothing_to_adjust
  winning_price(rules, winner) is some(entered)
    and is_fair_to_adjustment(verdict, at, entered, reaching(rules, winning), locks)
}

// The price that someone arrives at who starts from the winner's, and reads the steps from the
// weakest up. It's none if a step doesn't start from the price that the one before it left.
pub spec fn price_as_explained(start: Price?, verdicts: [Verdict]) -> Price? {
  claim if not verdicts.any(verdict => verdict is :applied(_, _)) { result == start }

  last = verdicts.last() else return start
  so_far = price_as_explained(start, verdicts[..verdicts.size - 1])
  :applied(before, after) = last else return so_far
  if so_far == before { after } else { none }
}

// If the strongest adjustments that reach the winner fit together, they all apply, whatever the
// weaker ones say.
pub spec fn strongest_all_apply(contest: Contest, locks: [Lock]) -> Bool {
  winner = contest.winner else return true
  entered = winning_price(contest.rules, winner) else return false
  all = reaching(contest.rules, winner)
  every weakest in 0..all.size {
    if fits(entered, all[weakest..], locks) {
      every at in weakest..all.size {
        if all[at] is not none { contest.verdicts.get(at) is some(:applied(_, _)) }
      }
    }
  }
}

// `rules` are prices and adjustments, from the weakest to the strongest.
pub fn settle_price(take rules: List<Rule>, locks: [Lock]) -> Pricing {
  proved require every rule in rules { rule.is_about_price() }

  claim never panics

  claim result.contest.rules == old rules and result.contest.verdicts.size == (old rules).size

  // No price that breaks a lock ever comes out.
  claim if result.price() is some(price) { is_permitted(price, locks) }

  claim is_right_winner(result.contest.winner, old rules, locks)

  claim (result.price() is none) == (result.contest.winner is none)
  claim result.price() == adjusted_price(old rules, result.contest.winner, locks)

  claim every at, verdict in result.contest.verdicts {
    is_fair(verdict, old rules, at, result.contest.winner, locks)
  }

  // No weaker adjustment knocks out stronger ones that fit together.
  claim strongest_all_apply(result.contest, locks)

  // The verdicts lead to the price.
  claim result.price()
    == price_as_explained(winning_price(old rules, result.contest.winner), result.contest.verdicts)

  // It's adjusted just if an adjustment applies, and then from the winner's price.
  claim (result.priced is :adjusted(_, _))
    == result.contest.verdicts.any(verdict => verdict is :applied(_, _))
  claim if result.priced is :adjusted(winning, _) {
    winning == winning_price(old rules, result.contest.winner)
  }

  winner = find_winner(rules, locks) else {
    verdicts = rules.map(rule => judge_stronger(rule, locks))
    return Pricing { priced: :unpriced, contest: Contest { rules, verdicts, winner: none } }
  }

  :price(entered) = rules[winner].effect else panic("only a price can win")
  all = adjustments_for(rules, winner)
  chosen = choose(entered, all, locks)
  var price = entered, verdicts = List<Verdict>()
  for at, rule in rules {
    invariant every done in 0..at { is_fair(verdicts[done], rules, done, winner, locks) }
    invariant price == price_as_explained(entered, verdicts)
    invariant landing(price, chosen[at..]) == landing(entered, chosen)

    if chosen[at] is some(adjustment) {
      :price(after) = step(price, adjustment) else panic("the chosen adjustments fit")
      verdicts.push(:applied(price, after))
      price = after
    } else if all[at] is some(adjustment) {
      proof left_out_does_not_fit(entered, all, at, locks)
      verdicts.push(:rejected(why_left_out(entered, adjustment, chosen[at + 1..], locks)))
    } else if at < winner {
      verdicts.push(judge_weaker(rule, locks))
    } else {
      verdicts.push(if at == winner { :won } else { judge_stronger(rule, locks) })
    }
  }

  prove every weakest in 0..all.size {
    if fits(entered, all[weakest..], locks) {
      every at in weakest..all.size { chosen[at] == all[at] }
    }
  } by {
    strongest_are_kept(entered, all, weakest, locks)
  }

  is_adjusted = verdicts.any(verdict => verdict is :applied(_, _))
  priced: Priced = if is_adjusted { :adjusted(entered, price) } else { :as_written(price) }
  Pricing { priced, contest: Contest { rules, verdicts, winner } }
}
