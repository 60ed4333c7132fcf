// A whole franchise's rules in one list, so that a position identifies a rule at every branch.
import ./files { authors_of }
import ./franchise { Branch }
import ./rules { Author, Rule }

pub type Rulebook { pub readonly rules: List<Rule>, positions_by_author: Map<Author, List<Size>> }

pub fn Rulebook.new() -> Rulebook { Rulebook { rules: [], positions_by_author: Map() } }

pub fn Rulebook.add(edit self, author: Author, take rules: List<Rule>) {
  @positions_by_author[author] = List.filled_by(rules.size, at => Size(@rules.size + at))
  @rules.append(rules)
}

// Where the branch's rules are, or none if one of its authors wasn't added.
pub fn Rulebook.positions_for(self, branch: Branch) -> List<Size>? {
  var positions = List<Size>()
  for author in authors_of(branch) {
    for at in try @positions_by_author.get(author) {
      if @rules[at].counts_at(branch) { positions.push(at) }
    }
  }

  positions
}
