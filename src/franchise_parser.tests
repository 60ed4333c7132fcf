import ./samples { burgers, camden, classic, classic_node, franchise_text, lunch }

fn mistake_in(text: Str) -> Text {
  _ = parse_franchise(text) catch e { return "{e.line}: {e.message}" }
  "none"
}

test "an item inherits from the categories that it's in, and no others" {
  franchise = parse_franchise(franchise_text)
  expect franchise.items[0] == classic
  expect franchise.items[1].headings == ["Drinks"] and franchise.items[1].tags == ["cold"]
  expect franchise.category_nodes["burgers"] == burgers
  expect franchise.item_nodes["classic"] == classic_node
}

test "branches and periods are found by name" {
  franchise = parse_franchise(franchise_text)
  expect franchise.branches["camden"] == camden
  expect franchise.periods["lunch"] == lunch
}

test "a name is declared once for each kind of thing" {
  expect mistake_in(`category tea "Tea" { item tea "Tea" }`) == "none"
  expect mistake_in(`item a "A" item a "B"`) == "1: item a is declared twice"
  expect mistake_in(franchise_text + "\nperiod lunch") == "9: period lunch is declared twice"
  expect mistake_in(franchise_text + "\nbranch soho") == "9: branch soho is declared twice"
  expect mistake_in(franchise_text + "\ncategory food") == "9: category food is declared twice"
}

test "a mistake says what was expected" {
  expect mistake_in(`category a "A" {`)
    == "1: expected `category`, `item` or `}`, but the file ends"
  expect mistake_in("}") == "1: expected `period`, `branch`, `category` or `item`, but found `}`"
  expect mistake_in("item a\nA") == "2: expected a title in quotes, but found `A`"
  expect mistake_in(`branch a "A" owner b`) == "1: expected `region`, but found `owner`"
  expect mistake_in("period a 9-5") == "1: expected hours such as 11:00-14:00, but found `9-5`"
}

test "a damaged file is read or refused, without a crash" (position: u16, new_byte: u8) {
  var bytes = copy franchise_text.bytes
  bytes[Int(position) % bytes.size] = new_byte
  _ = mistake_in(bytes.utf8_lossy())
}

type Step = open | close | item

// Each category and item is named, titled and tagged by the position of its step.
fn expect_tree(steps: [Step]) {
  var text = "", open = List<Text>(), paths = List<List<Text>>()
  for at, step in steps {
    name = "n{at}"
    match step {
      :open => {
        text.add("category {name} \"{name}\" tag {name} \{\n")
        open.push(name)
      }
      :close => if open.pop() is not none { text.add("}\n") }
      :item => {
        text.add("item {name} \"{name}\" tag {name}\n")
        paths.push(open + [name])
      }
    }
  }

  franchise = parse_franchise(text + "}".repeat(open.size))
  expect franchise.items.map(item => item.headings + [item.title]) == paths
  expect franchise.items.map(item => item.tags) == paths
  for item in franchise.items {
    nodes =
      item.headings.map(name => franchise.category_nodes[name]) + [franchise.item_nodes[item.name]]
    expect item.lineage == nodes.map(node => node.id)
    for at, node in nodes { expect node.depth == at + 1 }
  }

  // A shared id would pass a rule down to the wrong items.
  nodes = franchise.category_nodes.values() + franchise.item_nodes.values()
  expect Set.of(nodes.map(node => node.id)).size == nodes.size
}

test "in any tree, an item has each category above it, with its tags and its depth" (
  steps: List<Step>,
) {
  expect_tree(steps)
}

test "categories nest to any depth" {
  down = List.filled_by(200, at => if at % 2 == 0 { Step.open } else { :item })
  up = List.filled_by(200, at => if at % 2 == 0 { Step.close } else { :item })
  expect_tree(down + up)
}
