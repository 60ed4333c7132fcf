// An item's problems: each rule for it that's rejected, and being offered with no price. `menu`
// prints them under "Notes", and `check` lists them for every branch.
import ./calendar { Date, date_suffix }
import ./cascade { Outcome }
import ./day { Spell }
import ./franchise { Item }
import ./hours { Window, describe_hours }
import ./pricing { Objection }
import ./rules { Rule }

pub fn problem_lines(item: Item, spells: [Spell]) -> List<Text> {
  hours_by_problem(spells).map((problem, windows) => problem_line(item, none, windows, problem))
}

pub fn problem_line(item: Item, date: Date?, windows: [Window], problem: Str) -> Text {
  "{item.name}{date_suffix(date)}, {describe_hours(windows)}: {problem}"
}

pub fn hours_by_problem(spells: [Spell]) -> Map<Text, List<Window>> {
  // A problem is kept with the hours of each spell that has it, and no others.
  claim every spell in spells {
    every problem in problems_in(spell.outcome) {
      result.get(problem) is some(windows) and windows.has(spell.window)
    }
  }

  claim every problem, windows in result {
    every window in windows {
      any spell in spells {
        spell.window == window and problems_in(spell.outcome).has(problem)
      }
    }
  }

  claim every _, windows in result { not windows.is_empty() }

  var found = Map<Text, List<Window>>()
  for spell in spells {
    for problem in problems_in(spell.outcome) {
      found.get_or_insert(problem, []).push(spell.window)
    }
  }

  found
}

const unpriced = "offered, but has no price"

fn rejection(rule: Rule, objection: Objection) -> Text {
  "{rule.location()} is rejected: {objection.text()}"
}

pub fn problems_in(outcome: Outcome) -> Set<Text> {
  spec prices = outcome.price_contest

  // Each rejection is a problem, whether or not the item is offered.
  claim every at, verdict in prices.verdicts {
    if verdict is :rejected(objection) { result.has(rejection(prices.rules[at], objection)) }
  }

  claim if outcome.is_offered and outcome.price is none { result.has(unpriced) }

  // There's no false alarm.
  claim every problem in result {
    (problem == unpriced and outcome.is_offered and outcome.price is none)
      or any at, verdict in prices.verdicts {
        verdict is :rejected(objection) and problem == rejection(prices.rules[at], objection)
      }
  }

  var problems = Set<Text>()
  for at, verdict in outcome.price_contest.verdicts {
    if verdict is :rejected(objection) {
      problems.add(rejection(outcome.price_contest.rules[at], objection))
    }
  }

  if outcome.is_offered and outcome.price is none { problems.add(unpriced) }
  problems
}
