// Reads one author's file of rules. Who the author is comes from where the file is kept, so nothing
// in it can claim more authority.
import ./calendar { Days, date_wanted, parse_date, parse_weekdays }
import ./franchise { Franchise, Node }
import ./hours { Window, all_day }
import ./money { Price, parse_adjustment, parse_endings, parse_price }
import ./rules { Author, Effect, Lock, Rule, Selector }
import ./tokens { Tokens }

// Each statement in a block becomes a rule with the block's selector.
pub fn parse_rules(text: Str, author: Author, franchise: Franchise) -> List<Rule> {
  // The rules are all this author's, and a later one has a higher order.
  claim if succeeds {
    every at, rule in result { rule.author == author and rule.order == at }
  }

  var tokens = Tokens.new(text), rules = List<Rule>(), lock_names = Set<Text>()
  while not tokens.is_at_end() {
    selector_start = tokens.position
    selector = parse_selector(edit tokens, franchise)
    selector_text = tokens.text_since(selector_start)
    tokens.keyword("\{")
    while not tokens.eat("}") {
      start = tokens.position
      is_default = parse_default(edit tokens, author)
      effect = parse_effect(edit tokens)
      if effect is :lock(lock) {
        if author is not :head_office { fail tokens.mistake("only head office can set a lock") }
        if is_default { fail tokens.mistake("a lock can't be a default") }
        if lock_names.has(lock.name) { fail tokens.mistake("lock {lock.name} is declared twice") }
        lock_names.add(lock.name)
      }

      rules.push(Rule {
        author,
        selector,
        effect,
        is_default,
        order: rules.size,
        line: tokens.line(),
        text: "{selector_text} \{ {tokens.text_since(start)} }",
      })
    }
  }

  rules
}

// If it could span lines, one whose block is commented out would narrow the next line's rules.
fn parse_selector(edit tokens: Tokens, franchise: Franchise) -> Selector {
  start = tokens.position
  selector = parse_parts(edit tokens, franchise) catch mistake {
    // A mistake on a later line isn't the file's first.
    tokens.keep_to_one_line(start, "a selector")
    fail mistake
  }

  tokens.keep_to_one_line(start, "a selector")
  selector
}

fn parse_parts(edit tokens: Tokens, franchise: Franchise) -> Selector {
  if tokens.eat("everything") { return Selector {} }

  start = tokens.position
  var node: Node? = none, tags = List<Text>(), branch: Text? = none, window: Window? = none
  var days = Days {}
  loop {
    if tokens.eat("category") {
      refuse_second(tokens, node, "category or item")
      node = parse_node(edit tokens, "category", franchise.category_nodes)
    } else if tokens.eat("item") {
      refuse_second(tokens, node, "category or item")
      node = parse_node(edit tokens, "item", franchise.item_nodes)
    } else if tokens.eat("tag") {
      tag = tokens.name()
      if not franchise.tags.has(tag) { fail tokens.mistake("there's no tag {tag}") }

      // Repeating a tag mustn't make a rule more specific.
      tags.push_unique(tag)
    } else if tokens.eat("branch") {
      refuse_second(tokens, branch, "branch")
      branch = parse_branch(edit tokens, franchise)
    } else if tokens.eat("during") {
      refuse_second(tokens, window, "`during`")
      window = tokens.value("a period or hours such as 11:00-14:00", word => franchise.window(word))
    } else if tokens.eat("on") {
      refuse_second(tokens, days.weekdays, "`on`")
      days.weekdays = tokens.value("days such as sat,sun or mon-fri", parse_weekdays)
    } else if tokens.eat("from") {
      refuse_second(tokens, days.from, "`from`")
      days.from = tokens.value(date_wanted, parse_date)
    } else if tokens.eat("until") {
      refuse_second(tokens, days.until, "`until`")
      days.until = tokens.value(date_wanted, parse_date)
    } else if tokens.position == start {
      fail tokens.expected(
        "`everything`, `category`, `item`, `tag`, `branch`, `during`, `on`, `from` or `until`"
      )
    } else {
      if not days.has_any_date() { fail tokens.mistake("no date matches this selector") }
      return Selector { node, tags, branch, window: window else all_day, days }
    }
  }
}

fn refuse_second<T>(tokens: Tokens, first: T?, part: Str) {
  if first is not none { fail tokens.mistake("a selector can only have one {part}") }
}

fn parse_node(edit tokens: Tokens, kind: Str, nodes: Map<Text, Node>) -> Node {
  name = tokens.name()
  nodes.get(name) else fail tokens.mistake("there's no {kind} {name}")
}

fn parse_branch(edit tokens: Tokens, franchise: Franchise) -> Text {
  name = tokens.name()
  if not franchise.branches.has(name) { fail tokens.mistake("there's no branch {name}") }
  name
}

fn parse_default(edit tokens: Tokens, author: Author) -> Bool {
  is_default = tokens.eat("default")
  if is_default and author is :owner(_) {
    fail tokens.mistake("only head office and regions can set a default")
  }

  is_default
}

fn parse_effect(edit tokens: Tokens) -> Effect {
  if tokens.eat("price") {
    :price(parse_amount(edit tokens))
  } else if tokens.eat("adjust") {
    :adjust(tokens.value("a change such as +0.50 or -10%", parse_adjustment))
  } else if tokens.eat("round") {
    :round(tokens.value("`none` or endings such as .49,.99", parse_endings))
  } else if tokens.eat("offer") {
    :offer(true)
  } else if tokens.eat("withdraw") {
    :offer(false)
  } else if tokens.eat("lock") {
    :lock(parse_lock(edit tokens))
  } else {
    fail tokens.expected("`price`, `adjust`, `round`, `offer`, `withdraw`, `lock` or `}`")
  }
}

fn parse_amount(edit tokens: Tokens) -> Price { tokens.value("a price such as 9.50", parse_price) }

fn parse_lock(edit tokens: Tokens) -> Lock {
  name = tokens.name()
  if tokens.eat("at") {
    if tokens.eat("least") { return Lock { name, low: parse_amount(edit tokens) } }
    if tokens.eat("most") { return Lock { name, high: parse_amount(edit tokens) } }
    fail tokens.expected("`least` or `most`")
  }

  low = parse_amount(edit tokens)
  tokens.keyword("to")
  high = parse_amount(edit tokens)
  if low > high {
    fail tokens.mistake("lock {name} permits nothing, as {low} is above {high}")
  }

  Lock { name, low, high }
}
