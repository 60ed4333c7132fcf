// What a franchise is made of: its menu tree, its branches and its named times of day.
import ./hours { Window, parse_window }

// Identifies a category or an item.
pub type NodeId = distinct Int

// A category or an item, and how far down the tree it is. The top level has a depth of 1.
pub data Node { id: NodeId, depth: Size }

pub data Item {
  name: Text,
  title: Text,
  // The titles of the categories that it's in, from the top down.
  headings: List<Text>,
  // Those categories, and then the item itself.
  lineage: List<NodeId>,
  // Its own tags, and those of its categories.
  tags: List<Text>,
}

pub data Branch { name: Text, title: Text, region: Text, owner: Text }

pub data Franchise {
  // In the menu's order.
  items: List<Item> = [],
  item_nodes: Map<Text, Node> = Map(),
  category_nodes: Map<Text, Node> = Map(),
  tags: Set<Text> = Set(),
  branches: Map<Text, Branch> = Map(),
  periods: Map<Text, Window> = Map(),
}

// Reads the name of a period, or hours such as 11:00-14:00.
pub fn Franchise.window(self, text: Str) -> Window? { @periods.get(text) else parse_window(text) }
