// Settles one price from rules that are already ranked.
//
// The strongest price that the locks permit wins. Each adjustment that outranks it is then applied,
// from the weakest to the strongest, unless the result would break a lock.
import ./fitting { fits }
import ./money { Adjustment, Price }
import ./rules { Lock, Rule, is_permitted }

pub type Objection = outside(lock: Lock, price: Price) | below_zero | too_large

pub fn Objection.text(self) -> Text {
  match self {
    :outside(lock, price) => "{price} is outside lock {lock.name} ({lock.range_text()})"
    :below_zero => "the price would be below zero"
    :too_large => "the price would be too large"
  }
}

pub type Verdict =
  | won
  | beaten
  | applied(before: Price, after: Price)
  | rejected(Objection)
  | nothing_to_adjust

// How a value was settled. There's a verdict for each rule, and the winner is a position in both.
pub data Contest { rules: List<Rule>, verdicts: List<Verdict>, winner: Size? }
  where verdicts.size == rules.size

pub data Pricing { price: Price?, contest: Contest }

fn objection(price: Price, locks: [Lock]) -> Objection? {
  claim (result is none) == is_permitted(price, locks)
  claim if result is some(found) { names_broken_lock(found, price, locks) }

  :outside(try locks.first_where(lock => not lock.permits(price)), price)
}

spec fn names_broken_lock(objection: Objection, price: Price, locks: [Lock]) -> Bool {
  objection is :outside(lock, named)
    and named == price
    and locks.has(lock)
    and not lock.permits(price)
}

fn judge_adjustment(adjustment: Adjustment, before: Price, locks: [Lock]) -> Verdict {
  changed = adjustment.applied_to(before) else return :rejected(:too_large)
  after = Price.of(changed) else return :rejected(:below_zero)
  if objection(after, locks) is some(reason) { :rejected(reason) } else { :applied(before, after) }
}

// The price once each of these rules has had one turn to adjust it.
pub spec fn adjusted(start: Price, rules: [Rule], locks: [Lock]) -> Price {
  claim is_permitted(result, locks) or (result == start)

  last = rules.last() else return start
  before = adjusted(start, rules[..rules.size - 1], locks)
  if last.effect is :adjust(adjustment)
      and adjustment.applied_to(before) is some(changed)
      and Price.of(changed) is some(after)
      and is_permitted(after, locks) {
    after
  } else {
    before
  }
}

fn adjust(start: Price, rules: [Rule], locks: [Lock]) -> Price {
  claim result == adjusted(start, rules, locks)

  var price = start
  for rule in rules {
    if rule.effect is :adjust(adjustment)
        and judge_adjustment(adjustment, price, locks) is :applied(_, after) {
      price = after
    }
  }

  price
}

spec fn brings_inside(rule: Rule, price: Price, locks: [Lock]) -> Bool {
  rule.effect is :adjust(adjustment)
    and adjustment.applied_to(price) is some(changed)
    and Price.of(changed) is some(after)
    and is_permitted(after, locks)
}

// A local price has to be permitted as it was entered. Head office's own may start outside a lock,
// as an all-day price may at lunch, so long as one stronger adjustment brings it inside.
spec fn is_eligible(rule: Rule, stronger: [Rule], locks: [Lock]) -> Bool {
  :price(entered) = rule.effect else return false
  is_permitted(entered, locks)
    or (rule.author is :head_office
      and any other in stronger { brings_inside(other, entered, locks) })
}

// The winner is the strongest eligible price, and there's one if any price is eligible.
pub spec fn is_right_winner(winner: Size?, rules: [Rule], locks: [Lock]) -> Bool {
  (if winner is some(at) {
    at < rules.size and is_eligible(rules[at], rules[at + 1..], locks)
  })
    and every at in (winner else -1) + 1..rules.size {
      not is_eligible(rules[at], rules[at + 1..], locks)
    }
}

// Adjustments that leave a price outside a lock are rejected, so they don't add up to bring it in.
proof fn one_adjustment_brings_inside(start: Price, rules: [Rule], locks: [Lock]) {
  require not is_permitted(start, locks)

  claim is_permitted(adjusted(start, rules, locks), locks)
    == any rule in rules { brings_inside(rule, start, locks) }

  if not rules.is_empty() {
    one_adjustment_brings_inside(start, rules[..rules.size - 1], locks)
  }
}

fn can_win(rule: Rule, stronger: [Rule], locks: [Lock]) -> Bool {
  claim result == is_eligible(rule, stronger, locks)

  :price(entered) = rule.effect else return false
  if objection(entered, locks) is none { return true }
  proof one_adjustment_brings_inside(entered, stronger, locks)
  rule.author is :head_office and objection(adjust(entered, stronger, locks), locks) is none
}

fn find_winner(rules: [Rule], locks: [Lock]) -> Size? {
  claim is_right_winner(result, rules, locks)

  for at in reverse 0..rules.size {
    if can_win(rules[at], rules[at + 1..], locks) { return at }
  }

  none
}

// The verdict on a rule that the winner outranks. A local price that breaks a lock is rejected even
// here, so that its author hears of it before it matters.
fn judge_weaker(rule: Rule, locks: [Lock]) -> Verdict {
  if rule.author is not :head_office
      and rule.effect is :price(entered)
      and objection(entered, locks) is some(reason) {
    :rejected(reason)
  } else {
    :beaten
  }
}

// The verdict on a rule that the winner doesn't outrank, given the price so far.
fn judge_stronger(rule: Rule, price: Price?, locks: [Lock]) -> Verdict {
  match rule.effect {
    :price(entered) => :rejected(objection(entered, locks) else panic("this price would have won"))
    :adjust(adjustment) => if price is some(before) {
      judge_adjustment(adjustment, before, locks)
    } else {
      :nothing_to_adjust
    }
    :offer(_) | :lock(_) => panic("only prices and adjustments compete for a price")
  }
}

// What the author of a price can count on. If the locks permit it, it wins or a stronger one does.
// If they don't, it's rejected in the name of a lock that it breaks, unless it's head office's and
// either wins or is outranked by the winner.
spec fn is_fair_to_price(
  verdict: Verdict,
  rule: Rule,
  at: Int,
  winner: Size?,
  locks: [Lock],
) -> Bool {
  :price(entered) = rule.effect else return false
  if winner == at {
    verdict is :won
  } else if is_permitted(entered, locks)
      or (rule.author is :head_office and at < (winner else -1)) {
    verdict is :beaten and at < (winner else -1)
  } else {
    verdict is :rejected(reason) and names_broken_lock(reason, entered, locks)
  }
}

// An adjustment that has its turn is applied, with the true prices before and after, unless there's
// a true reason to reject it.
spec fn is_true_of_turn(
  verdict: Verdict,
  adjustment: Adjustment,
  before: Price,
  locks: [Lock],
) -> Bool {
  changed = adjustment.applied_to(before) else return verdict is :rejected(:too_large)
  after = Price.of(changed) else return verdict is :rejected(:below_zero)
  if is_permitted(after, locks) {
    verdict is :applied(from, to) and from == before and to == after
  } else {
    verdict is :rejected(reason) and names_broken_lock(reason, after, locks)
  }
}

// The price once the winner and the adjustments below `end` have had their turns.
pub spec fn price_below(end: Int, rules: [Rule], winner: Size?, locks: [Lock]) -> Price? {
  at = try winner
  if at < end <= rules.size and rules[at].effect is :price(entered) {
    adjusted(entered, rules[at + 1..end], locks)
  } else {
    none
  }
}

// Whether this is the verdict that the rule at this position should get.
pub spec fn is_fair(
  verdict: Verdict,
  rules: [Rule],
  at: Int,
  winner: Size?,
  locks: [Lock],
) -> Bool {
  rule = rules.get(at) else return false
  :adjust(adjustment) = rule.effect else return is_fair_to_price(verdict, rule, at, winner, locks)
  if price_below(at, rules, winner, locks) is some(before) {
    is_true_of_turn(verdict, adjustment, before, locks)
  } else if winner is none {
    verdict is :nothing_to_adjust
  } else {
    verdict is :beaten
  }
}

// The price that someone arrives at who reads only the verdicts, from the weakest up. It's none if
// a step doesn't start from the price that the one before it left.
pub spec fn price_as_explained(rules: [Rule], verdicts: [Verdict]) -> Price? {
  last = verdicts.last() else return none
  so_far = price_as_explained(rules, verdicts[..verdicts.size - 1])
  match last {
    :won => if rules.get(verdicts.size - 1)?.effect is some(:price(entered)) {
      entered
    } else {
      none
    }
    :applied(before, after) => if so_far == before { after } else { none }
    :beaten | :rejected(_) | :nothing_to_adjust => so_far
  }
}

// The group of all the adjustments that reach the price at this position.
pub spec fn reaching(rules: [Rule], price_at: Int) -> [Adjustment?] {
  range_list(0, rules.size).map(at => if at > price_at and rules[at].effect is :adjust(adjustment) {
    some(adjustment)
  } else {
    none
  })
}

// If the strongest adjustments that reach the winner fit together, they all apply, whatever the
// weaker ones say.
pub spec fn strongest_all_apply(contest: Contest, locks: [Lock]) -> Bool {
  winner = contest.winner else return true
  some(:price(entered)) = contest.rules.get(winner)?.effect else return false
  all = reaching(contest.rules, winner)
  every weakest, first in all {
    if first is not none and fits(entered, all[weakest..], locks) {
      every at in weakest..all.size {
        if all[at] is not none { contest.verdicts.get(at) is some(:applied(_, _)) }
      }
    }
  }
}

// `rules` are prices and adjustments, from the weakest to the strongest.
pub fn settle_price(take rules: List<Rule>, locks: [Lock]) -> Pricing {
  proved require every rule in rules { rule.is_about_price() }

  claim never panics

  claim result.contest.rules == old rules and result.contest.verdicts.size == (old rules).size

  // No price that breaks a lock ever comes out.
  claim if result.price is some(price) { is_permitted(price, locks) }

  claim is_right_winner(result.contest.winner, old rules, locks)

  // The price is the winner's, after one turn for each adjustment that outranks it.
  claim (result.price is none) == (result.contest.winner is none)
  claim result.price == price_below((old rules).size, old rules, result.contest.winner, locks)

  claim every at, verdict in result.contest.verdicts {
    is_fair(verdict, old rules, at, result.contest.winner, locks)
  }

  claim strongest_all_apply(result.contest, locks)

  // The verdicts lead to the price.
  claim result.price == price_as_explained(old rules, result.contest.verdicts)

  winner = find_winner(rules, locks)
  var price: Price? = none, verdicts = List<Verdict>()
  for at, rule in rules {
    invariant every done in 0..at { is_fair(verdicts[done], rules, done, winner, locks) }
    invariant price == price_below(at, rules, winner, locks)
    invariant price == price_as_explained(rules, verdicts)

    if winner == at and rule.effect is :price(entered) {
      price = entered
      verdicts.push(:won)
    } else if winner is some(winning) and at < winning {
      verdicts.push(judge_weaker(rule, locks))
    } else {
      verdict = judge_stronger(rule, price, locks)
      if verdict is :applied(_, after) { price = after }
      verdicts.push(verdict)
    }
  }

  Pricing { price, contest: Contest { rules, verdicts, winner } }
}
