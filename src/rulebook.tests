import ./rules { Selector }
import ./samples { camden }

fn priced(author: Author, branch: Text? = none) -> Rule {
  Rule { author, selector: Selector { branch }, effect: :price(1) }
}

test "a branch has just its own rules, once all three of its authors are added" {
  var rulebook = Rulebook.new()
  rulebook.add(:head_office, [priced(:head_office, "soho"), priced(:head_office)])
  rulebook.add(:owner("bob"), [priced(:owner("bob"))])
  rulebook.add(:owner("ana"), [priced(:owner("ana"), "camden")])
  expect rulebook.positions_for(camden) is none

  rulebook.add(:region("london"), [])
  expect rulebook.positions_for(camden) is some([1, 3])
}
