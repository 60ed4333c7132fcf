// Values that several modules' tests share.
import ./calendar { Date }
import ./franchise { Branch, Item, Node, NodeId }
import ./hours { Window }
import ./rules { Rule, Selector }

pub const food = Node { id: NodeId(0), depth: 1 }
pub const burgers = Node { id: NodeId(1), depth: 2 }
pub const classic_node = Node { id: NodeId(2), depth: 3 }
pub const drinks = Node { id: NodeId(3), depth: 1 }

pub const classic = Item {
  name: "classic",
  title: "Classic burger",
  headings: ["Food", "Burgers"],
  lineage: [food.id, burgers.id, classic_node.id],
  tags: ["hot", "beef"],
}

pub const camden = Branch { name: "camden", title: "Camden", region: "london", owner: "ana" }
pub const lunch = Window { start: 11 * 60, length: 3 * 60 }
pub const late = Window { start: 22 * 60, length: 4 * 60 }
pub const noon = 12 * 60
pub const saturday: Date = 20_883  // 2027-03-06

// Declares all of the above, and a little more.
pub const franchise_text = """
  period lunch 11:00-14:00
  branch camden "Camden" region london owner ana
  branch soho "Soho" region london owner bob
  branch leeds "Leeds" region north owner ana
  category food "Food" tag hot \{
    category burgers "Burgers" \{ item classic "Classic burger" tag beef }
  }
  category drinks "Drinks" \{ item cola "Cola" tag cold }
  """

pub fn rule_for(selector: Selector) -> Rule {
  Rule { author: :head_office, selector, effect: :price(1) }
}
