// Which of two competing rules is the stronger.
import ./calendar { Days, first_date, last_date }
import ./rules { Author, Rule, Selector }

// Higher is stronger. Defaults are weaker than every other rule, and run the other way.
table authority(author: Author, is_default: Bool) -> Int {
  :head_office | false => 4
  :region(_)   | false => 3
  :owner(_)    | _     => 2
  :region(_)   | true  => 1
  :head_office | true  => 0
}

// The parts are compared in order: a place deeper in the tree, then more tags, then a named branch,
// then the timing.
fn specificity(rule: Rule) -> (Int, Int, Bool, Timing) {
  selector = rule.selector
  (selector.node?.depth else 0, selector.tags.size, selector.branch is not none, timing(selector))
}

// Higher is ahead: a shorter span, fewer weekdays, shorter hours, a later start, an earlier end.
type Timing = (Int, Int, Int, Int, Int)

fn timing(selector: Selector) -> Timing {
  days = selector.days
  (before_all, after_all) = (first_date - 1, last_date + 1)
  span = if days.from is some(from) and days.until is some(until) {
    until - from
  } else {
    after_all - before_all
  }

  (
    -span,
    -(days.weekdays?.count(is_chosen => is_chosen) else 7),
    -selector.window.length,
    if days.from is some(from) { from } else { before_all },
    if days.until is some(until) { -until } else { -after_all },
  )
}

// Whether it's ahead on any one step of the timing, even if it's behind on another.
pub fn is_ahead_in_timing(selector: Selector, other: Selector) -> Bool {
  claim result == leads_on_any_step(selector, other)

  (mine, theirs) = (timing(selector), timing(other))
  mine.0 > theirs.0
    or mine.1 > theirs.1
    or mine.2 > theirs.2
    or mine.3 > theirs.3
    or mine.4 > theirs.4
}

fn rank(rule: Rule) -> (Int, (Int, Int, Bool, Timing), Int) {
  (authority(rule.author, rule.is_default), specificity(rule), rule.order)
}

pub fn outranks(rule: Rule, other: Rule) -> Bool { rank(rule) > rank(other) }

// The order that README.md gives, from the strongest. Claims use the spec functions here in place
// of `authority`, `specificity` and `timing`, so that a slip in one can't pass for a change of
// rule.
spec fn place_in_line(rule: Rule) -> Int {
  match rule.author {
    :head_office => if rule.is_default { 5 } else { 1 }
    :region(_) => if rule.is_default { 4 } else { 2 }
    :owner(_) => 3
  }
}

spec fn depth(selector: Selector) -> Int {
  if selector.node is some(node) { node.depth } else { 0 }
}

spec fn has_shorter_span(days: Days, other: Days) -> Bool {
  (some(from), some(until)) = (days.from, days.until) else return false
  (some(other_from), some(other_until)) = (other.from, other.until) else return true
  until - from < other_until - other_from
}

spec fn weekday_count(days: Days) -> Int {
  if days.weekdays is some(weekdays) { weekdays.count(is_chosen => is_chosen) } else { 7 }
}

spec fn starts_later(days: Days, other: Days) -> Bool {
  days.from is some(from) and if other.from is some(other_from) { from > other_from }
}

spec fn ends_earlier(days: Days, other: Days) -> Bool {
  days.until is some(until) and if other.until is some(other_until) { until < other_until }
}

pub spec fn leads_on_any_step(selector: Selector, other: Selector) -> Bool {
  has_shorter_span(selector.days, other.days)
    or weekday_count(selector.days) < weekday_count(other.days)
    or selector.window.length < other.window.length
    or starts_later(selector.days, other.days)
    or ends_earlier(selector.days, other.days)
}

spec fn is_more_specific(selector: Selector, other: Selector) -> Bool {
  if depth(selector) != depth(other) { return depth(selector) > depth(other) }
  if selector.tags.size != other.tags.size { return selector.tags.size > other.tags.size }
  if (selector.branch is none) != (other.branch is none) { return other.branch is none }
  (mine, theirs) = (selector.days, other.days)
  if has_shorter_span(mine, theirs) or has_shorter_span(theirs, mine) {
    return has_shorter_span(mine, theirs)
  }

  if weekday_count(mine) != weekday_count(theirs) {
    return weekday_count(mine) < weekday_count(theirs)
  }

  if selector.window.length != other.window.length {
    return selector.window.length < other.window.length
  }

  if mine.from != theirs.from { starts_later(mine, theirs) } else { ends_earlier(mine, theirs) }
}

spec fn first_difference(rule: Rule, other: Rule) -> Ground {
  if place_in_line(rule) != place_in_line(other) {
    :authority
  } else if is_more_specific(rule.selector, other.selector)
      or is_more_specific(other.selector, rule.selector) {
    :specificity
  } else {
    :order
  }
}

pub proof fn authority_then_specificity_then_order(rule: Rule, other: Rule) {
  claim outranks(rule, other) == match first_difference(rule, other) {
    :authority => place_in_line(rule) < place_in_line(other)
    :specificity => is_more_specific(rule.selector, other.selector)
    :order => rule.order > other.order
  }

  claim not (outranks(rule, other) and outranks(other, rule))
}

// No selector, however specific, lets a local rule past head office, or an owner past her region.
// And a default never stands in the way of a more local rule.
pub proof fn authority_is_never_overcome(higher: Rule, lower: Rule) {
  require (higher.author is :head_office and lower.author is not :head_office)
    or (higher.author is :region(_) and lower.author is :owner(_))

  claim if higher.is_default { outranks(lower, higher) } else { outranks(higher, lower) }
}

pub fn weakest_first(take rules: List<Rule>) -> List<Rule> {
  claim is_permutation(result, old rules)
  claim every later in 0..result.size {
    every earlier in 0..later { not outranks(result[earlier], result[later]) }
  }

  rules.sort_by(rule => rank(rule))
  rules
}

pub type Ground = authority | specificity | order

// The first thing that tells two rules apart.
pub fn deciding_ground(rule: Rule, other: Rule) -> Ground {
  claim result == first_difference(rule, other)

  if authority(rule.author, rule.is_default) != authority(other.author, other.is_default) {
    :authority
  } else if specificity(rule) != specificity(other) {
    :specificity
  } else {
    :order
  }
}
