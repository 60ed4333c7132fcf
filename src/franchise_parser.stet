// Reads the file that declares a franchise's periods, branches and menu tree.
import ./franchise { Branch, Franchise, Item, Node, NodeId }
import ./hours { parse_window }
import ./tokens { Tokens }

// What a category or an item declares, for itself and for all that's below it.
data Entry { name: Text, title: Text, id: NodeId, tags: List<Text> }

pub fn parse_franchise(text: Str) -> Franchise {
  var tokens = Tokens.new(text), franchise = Franchise {}, open = List<Entry>()
  while not (tokens.is_at_end() and open.is_empty()) {
    if tokens.eat("category") {
      category = parse_entry(edit tokens, edit franchise, :category, open.size + 1)
      tokens.keyword("\{")
      open.push(category)
    } else if tokens.eat("item") {
      item = parse_entry(edit tokens, edit franchise, :item, open.size + 1)
      franchise.items.push(inherit(item, open))
    } else if not open.is_empty() {
      if not tokens.eat("}") { fail tokens.expected("`category`, `item` or `}`") }
      _ = open.pop()
    } else if tokens.eat("period") {
      parse_period(edit tokens, edit franchise)
    } else if tokens.eat("branch") {
      parse_branch(edit tokens, edit franchise)
    } else {
      fail tokens.expected("`period`, `branch`, `category` or `item`")
    }
  }

  franchise
}

fn new_name<T>(edit tokens: Tokens, kind: Str, declared: Map<Text, T>) -> Text {
  name = tokens.name()
  if declared.has(name) { fail tokens.mistake("{kind} {name} is declared twice") }
  name
}

fn parse_period(edit tokens: Tokens, edit franchise: Franchise) {
  name = new_name(edit tokens, "period", franchise.periods)
  franchise.periods[name] = tokens.value("hours such as 11:00-14:00", parse_window)
}

fn parse_branch(edit tokens: Tokens, edit franchise: Franchise) {
  name = new_name(edit tokens, "branch", franchise.branches)
  title = tokens.title()
  tokens.keyword("region")
  region = tokens.name()
  tokens.keyword("owner")
  owner = tokens.name()
  franchise.branches[name] = Branch { name, title, region, owner }
}

type Kind = category | item

fn parse_entry(edit tokens: Tokens, edit franchise: Franchise, kind: Kind, depth: Size) -> Entry {
  id = NodeId(franchise.category_nodes.size + franchise.item_nodes.size)
  edit nodes = if kind is :category { franchise.category_nodes } else { franchise.item_nodes }
  name = new_name(edit tokens, kind.name, nodes)
  nodes[name] = Node { id, depth }

  title = tokens.title()
  var tags = List<Text>()
  while tokens.eat("tag") { tags.push(tokens.name()) }
  franchise.tags.extend(tags)
  Entry { name, title, id, tags }
}

fn inherit(item: Entry, categories: [Entry]) -> Item {
  Item {
    name: item.name,
    title: item.title,
    headings: categories.map(category => category.title),
    lineage: categories.map(category => category.id) + [item.id],
    tags: categories.flat_map(category => category.tags) + item.tags,
  }
}
