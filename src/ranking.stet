// Which of two competing rules is the stronger.
import ./rules { Author, Rule, Selector }

// Higher is stronger. Defaults are weaker than every other rule, and run the other way.
table authority(author: Author, is_default: Bool) -> Int {
  :head_office | false => 4
  :region(_)   | false => 3
  :owner(_)    | _     => 2
  :region(_)   | true  => 1
  :head_office | true  => 0
}

// The parts are compared in order: a place deeper in the tree, then more tags, then a named branch,
// then shorter hours.
fn specificity(rule: Rule) -> (Int, Int, Bool, Int) {
  selector = rule.selector
  (
    selector.node?.depth else 0,
    selector.tags.size,
    selector.branch is not none,
    -selector.window.length,
  )
}

fn rank(rule: Rule) -> (Int, (Int, Int, Bool, Int), Int) {
  (authority(rule.author, rule.is_default), specificity(rule), rule.order)
}

pub fn outranks(rule: Rule, other: Rule) -> Bool { rank(rule) > rank(other) }

// The order that README.md gives, from the strongest. Claims use this and the next three in place
// of `authority` and `specificity`, so that a slip in one of those can't pass for a change of rule.
spec fn place_in_line(rule: Rule) -> Int {
  match rule.author {
    :head_office => if rule.is_default { 5 } else { 1 }
    :region(_) => if rule.is_default { 4 } else { 2 }
    :owner(_) => 3
  }
}

spec fn depth(selector: Selector) -> Int {
  if selector.node is some(node) { node.depth } else { 0 }
}

spec fn is_more_specific(selector: Selector, other: Selector) -> Bool {
  if depth(selector) != depth(other) { return depth(selector) > depth(other) }
  if selector.tags.size != other.tags.size { return selector.tags.size > other.tags.size }
  if (selector.branch is none) != (other.branch is none) { return other.branch is none }
  selector.window.length < other.window.length
}

spec fn first_difference(rule: Rule, other: Rule) -> Ground {
  if place_in_line(rule) != place_in_line(other) {
    :authority
  } else if is_more_specific(rule.selector, other.selector)
      or is_more_specific(other.selector, rule.selector) {
    :specificity
  } else {
    :order
  }
}

pub proof fn authority_then_specificity_then_order(rule: Rule, other: Rule) {
  claim outranks(rule, other) == match first_difference(rule, other) {
    :authority => place_in_line(rule) < place_in_line(other)
    :specificity => is_more_specific(rule.selector, other.selector)
    :order => rule.order > other.order
  }

  claim not (outranks(rule, other) and outranks(other, rule))
}

// No selector, however specific, lets a local rule past head office, or an owner past her region.
// And a default never stands in the way of a more local rule.
pub proof fn authority_is_never_overcome(higher: Rule, lower: Rule) {
  require (higher.author is :head_office and lower.author is not :head_office)
    or (higher.author is :region(_) and lower.author is :owner(_))

  claim if higher.is_default { outranks(lower, higher) } else { outranks(higher, lower) }
}

pub fn weakest_first(rules: [Rule]) -> List<Rule> {
  claim is_permutation(result, rules)
  claim every later in 0..result.size {
    every earlier in 0..later { not outranks(result[earlier], result[later]) }
  }

  rules.sorted_by(rule => rank(rule))
}

pub type Ground = authority | specificity | order

// The first thing that tells two rules apart.
pub fn deciding_ground(rule: Rule, other: Rule) -> Ground {
  claim result == first_difference(rule, other)

  if authority(rule.author, rule.is_default) != authority(other.author, other.is_default) {
    :authority
  } else if specificity(rule) != specificity(other) {
    :specificity
  } else {
    :order
  }
}
