// Gives each item's problems at each branch, and reuses an answer wherever the rules are the same.
part proofs/outlook

import ./calendar { Date, any_date }
import ./cascade { settle }
import ./franchise { Branch, Item }
import ./hours { Minute }
import ./problems { problem_line }
import ./rules { Rule }
import ./sightings { Sighting, are_first_sightings, first_sightings }

// A whole franchise's rules, and the problems that have been found from a date on. Most items at
// most branches have the same rules as some other, so each answer is kept by its rules' positions.
pub type Outlook { rules: [Rule], from: Date?, known: Map<List<Size>, Map<Text, Sighting>> }
  // An answer that's kept is right for any item and branch that have just those rules.
  claim every positions, found in @known {
    is_right_wherever(found, rules_at(@rules, positions), @start())
  }

// The date may be left out if no rule that counts is dated. The lines then have no dates.
pub fn Outlook.new(rules: [Rule], from: Date?) -> Outlook { Outlook { rules, from, known: Map() } }

fn Outlook.start(self) -> Date { @from else any_date }

// A line for each problem, in order of its first date, and with its hours on that date. The
// positions are those of the branch's rules.
pub fn Outlook.problem_lines(
  edit self,
  positions: [Size],
  branch: Branch,
  item: Item,
) -> List<Text> {
  @sightings(positions, branch, item).map((problem, first) => {
    problem_line(item, if @from is none { none } else { first.date }, first.hours, problem)
  })
}

fn Outlook.sightings(
  edit self,
  positions: [Size],
  branch: Branch,
  item: Item,
) -> Map<Text, Sighting> {
  // Whatever was asked before, the problems are just this item's at this branch.
  claim are_first_sightings(result, rules_at(@rules, positions), branch, item, @start())
  claim @rules == old @rules and @from == old @from

  relevant = positions.filter(at => @rules[at].is_for(branch, item))
  proof positions_filter_like_rules(@rules, positions, branch, item)
  found = @known.get(relevant) else @work_out(relevant, branch, item)
  proof same_rules_same_sightings(
    found,
    rules_at(@rules, relevant),
    branch,
    item,
    rules_at(@rules, positions),
    branch,
    item,
    @start(),
  )
  found
}

fn Outlook.work_out(
  edit self,
  relevant: [Size],
  branch: Branch,
  item: Item,
) -> Map<Text, Sighting> {
  proved require every at in relevant { at < @rules.size }
  proved require all_are_for(rules_at(@rules, relevant), branch, item)

  claim are_first_sightings(result, rules_at(@rules, relevant), branch, item, @start())
  claim @rules == old @rules and @from == old @from

  rules = relevant.map(at => @rules[at])
  prove rules == rules_at(@rules, relevant)
  found = first_sightings(rules, branch, item, @start())

  // With no date, keeping an answer can cost more than working it out again.
  if @from is not none {
    proof right_here_is_right_wherever(found, rules, branch, item, @start())
    @known[relevant] = found
  }

  found
}
