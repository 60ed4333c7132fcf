// Which of two competing rules is the stronger.
import ./rules { Author, Rule }

// Higher is stronger. Defaults are weaker than every other rule, and run the other way.
table authority(author: Author, is_default: Bool) -> Int {
  :head_office | false => 4
  :region(_)   | false => 3
  :owner(_)    | _     => 2
  :region(_)   | true  => 1
  :head_office | true  => 0
}

// The parts are compared in order: a place deeper in the tree, then more tags, then a named branch,
// then shorter hours.
fn specificity(rule: Rule) -> (Int, Int, Bool, Int) {
  selector = rule.selector
  (
    selector.node?.depth else 0,
    selector.tags.size,
    selector.branch is not none,
    -selector.window.length,
  )
}

fn rank(rule: Rule) -> (Int, (Int, Int, Bool, Int), Int) {
  (authority(rule.author, rule.is_default), specificity(rule), rule.order)
}

pub fn outranks(rule: Rule, other: Rule) -> Bool { rank(rule) > rank(other) }

pub proof fn authority_then_specificity_then_order(rule: Rule, other: Rule) {
  spec lead = authority(rule.author, rule.is_default) - authority(other.author, other.is_default)
  claim if lead > 0 { outranks(rule, other) }
  claim if lead == 0 and specificity(rule) > specificity(other) { outranks(rule, other) }
  claim if lead == 0 and specificity(rule) == specificity(other) {
    outranks(rule, other) == (rule.order > other.order)
  }

  claim not (outranks(rule, other) and outranks(other, rule))
}

// No selector, however specific, lets a local rule past head office, or an owner past her region.
// And a default never stands in the way of a more local rule.
pub proof fn authority_is_never_overcome(higher: Rule, lower: Rule) {
  require (higher.author is :head_office and lower.author is not :head_office)
    or (higher.author is :region(_) and lower.author is :owner(_))

  claim if higher.is_default { outranks(lower, higher) } else { outranks(higher, lower) }
}

pub fn weakest_first(rules: [Rule]) -> List<Rule> {
  claim is_permutation(result, rules)
  claim every later in 0..result.size {
    every earlier in 0..later { not outranks(result[earlier], result[later]) }
  }

  rules.sorted_by(rule => rank(rule))
}

pub type Ground = authority | specificity | order

// The first thing that tells two rules apart.
pub fn deciding_ground(rule: Rule, other: Rule) -> Ground {
  if authority(rule.author, rule.is_default) != authority(other.author, other.is_default) {
    :authority
  } else if specificity(rule) != specificity(other) {
    :specificity
  } else {
    :order
  }
}
