import ./franchise_parser { parse_franchise }
import ./samples { burgers, franchise_text, lunch, saturday }
import ./tokens { Mistake }

fn parse(text: Str, author: Author = :head_office) -> List<Rule> {
  parse_rules(text, author, parse_franchise(franchise_text))
}

fn mistake_in(text: Str, author: Author = :head_office) -> Text {
  _ = parse(text, author) catch e { return e.message }
  "none"
}

const every_statement = """
  during lunch tag hot branch camden category burgers \{
    default price 8.5
    adjust -10%; offer; withdraw
  }
  everything \{ lock a 6 to 9; lock b at least 1; lock c at most 20 }
  """

test "each statement becomes a rule" {
  rules = parse(every_statement)
  expect rules[0] == Rule {
    author: :head_office,
    selector: Selector { node: burgers, tags: ["hot"], branch: "camden", window: lunch },
    effect: :price(8.50),
    is_default: true,
    line: 2,
    text: `during lunch tag hot branch camden category burgers { default price 8.5 }`,
  }

  effects: List<Effect> = [
    :adjust(:percent(-10)),
    :offer(true),
    :offer(false),
    :lock(Lock { name: "a", low: 6, high: 9 }),
    :lock(Lock { name: "b", low: 1 }),
    :lock(Lock { name: "c", high: 20 }),
  ]
  expect rules[1..].map(rule => rule.effect) == effects
  expect rules.map(rule => rule.order) == [0, 1, 2, 3, 4, 5, 6]
}

test "a repeated tag counts once" {
  expect parse(`tag hot tag hot { offer }`)[0].selector.tags == ["hot"]
}

test "a misspelled name is a mistake, and not a rule that never matches" {
  kind = each("category", "item", "tag", "branch")
  expect mistake_in("{kind} nope \{ offer }") == "there's no {kind} nope"
  expect mistake_in(`during brunch { offer }`)
    == "expected a period or hours such as 11:00-14:00, but found `brunch`"
}

test "an author can't go beyond their authority" {
  local: Author = each(Author.owner("bob"), Author.region("north"))
  expect mistake_in(`everything { lock a 1 to 2 }`, local) == "only head office can set a lock"
  expect mistake_in(`everything { default offer }`, :owner("bob"))
    == "only head office and regions can set a default"
}

test "a rule for someone else's branch is read, and can have mistakes like any other" {
  local: Author = each(Author.owner("bob"), Author.region("north"))
  expect parse(`branch camden { price 1 }`, local).map(rule => rule.selector.branch) == ["camden"]
  expect mistake_in(`branch camden item nope { price 1 }`, local) == "there's no item nope"
  expect mistake_in(`branch camden { lock a 1 to 2 }`, local) == "only head office can set a lock"
}

test "a lock has its own name and a range that makes sense" {
  expect mistake_in(`everything { lock a 1 to 1; lock a 1 to 3 }`) == "lock a is declared twice"
  expect mistake_in(`everything { lock a 2 to 1 }`)
    == "lock a permits nothing, as 2.00 is above 1.00"
  expect mistake_in(`everything { default lock a 1 to 2 }`) == "a lock can't be a default"
}

test "a selector has at least one part, and only tags may be several" {
  expect mistake_in(`{ offer }`).starts_with("expected `everything`")
  expect mistake_in(`category food item cola {}`) == "a selector can only have one category or item"
  expect mistake_in(`branch soho branch leeds {}`) == "a selector can only have one branch"
  expect mistake_in(`during 00:00-24:00 during lunch {}`) == "a selector can only have one `during`"
}

const dated = `until 2027-03-19 during lunch on sat,mon-tue from 2027-03-06 { lock a 6 to 9 }`

test "days and dates go anywhere in a selector" {
  weekdays = [true, true, false, false, false, true, false]
  days = Days { weekdays, from: saturday, until: saturday + 13 }
  expect parse(dated).map(rule => rule.selector) == [Selector { window: lunch, days }]
}

test "a selector has one each of `on`, `from` and `until`, with days or a date after it" {
  expect mistake_in(`on sat on sun {}`) == "a selector can only have one `on`"
  expect mistake_in(`on sat, sun {}`)
    == "expected days such as sat,sun or mon-fri, but found `sat,`"
  expect mistake_in(`everything on sat {}`) == "expected `\{`, but found `on`"

  word = each("from", "until")
  expect mistake_in("{word} 2027-03-06 {word} 2027-03-06 \{}")
    == "a selector can only have one `{word}`"
  expect mistake_in("{word} 2027-02-29 \{}")
    == "expected a date from 2000-01-01 to 2999-12-31, but found `2027-02-29`"
}

test "a selector that no date matches is a mistake" {
  selector = each(
    "from 2027-03-07 until 2027-03-06",
    "on mon-fri from 2027-03-06 until 2027-03-07",
    "on sun from 2027-03-06 until 2027-03-06 during 22:00-02:00",
    "on wed from 2999-12-31",
    "on fri until 2000-01-01",
  )
  expect mistake_in("{selector} \{ offer }") == "no date matches this selector"
}

const rounds = `everything { default round .99,.49; round none }`

test "`round` takes one word, and may be a default just as a price may" {
  expect parse(rounds).map(rule => (rule.effect, rule.is_default))
    == [(Effect.round([49, 99]), true), (Effect.round([]), false)]
  expect mistake_in(rounds, :owner("bob")) == "only head office and regions can set a default"
  expect mistake_in(`everything { round }`)
    == "expected `none` or endings such as .49,.99, but found `}`"
  expect mistake_in(`everything { round .49, .99 }`)
    == "expected `none` or endings such as .49,.99, but found `.49,`"
  expect mistake_in(`everything { round .49 .99 }`)
    == "expected `price`, `adjust`, `round`, `offer`, `withdraw`, `lock` or `}`, but found `.99`"
}

test "a damaged file is read or refused, without a crash" (position: u16, new_byte: u8?) {
  var bytes = copy each(every_statement, dated, rounds).bytes
  at = Int(position) % bytes.size
  if new_byte is some(byte) { bytes[at] = byte } else { bytes.truncate(at) }
  _ = mistake_in(bytes.utf8_lossy())
}

// Many of these could be read as one selector, if they ran together.
table Opening | text: Str {
  everything  | "everything"
  category    | "category food"
  item        | "item cola"
  tags        | "tag hot tag beef"
  branch      | "branch camden"
  hours       | "during lunch"
  weekdays    | "on sat,sun"
  dates       | "from 2027-03-01 until 2027-03-31"
}

test "commenting out the end of a line never changes what another line's rule selects" (
  openings: [Opening; 3],
) {
  lines = openings.map(opening => "{opening.text} \{ offer }")
  whole = parse(lines.join("\n"))

  var edited = copy lines
  edit line = edited[each(0..lines.size)]
  line.insert(each(0..line.size), "#")
  rules = parse(edited.join("\n")) catch _ { return }
  for rule in rules { expect rule.selector == whole[rule.line - 1].selector }
}

test "a line may end after any word, except within a selector" (first: Opening, second: Opening) {
  is_alone = first is :everything
    or second is :everything
    or first == second
    or (first is :category | :item and second is :category | :item)
  selector = if is_alone { "{first.text}" } else { "{first.text} {second.text}" }
  words = "{selector} \{ default price 8 lock a 6 to 9 }".words().map(word => "{word}")
  kept = each(1..words.size)
  gap = each("\n", "\r", " # why\n\n")
  text = "\n{words[..kept].join(" ")}{gap}{words[kept..].join(" ")}"
  if kept < selector.words().count() {
    expect parse(text) fails Mistake { line: 2, message: "a selector must be on one line" }
  } else {
    expect parse(text).map(rule => Rule { ..rule, line: 1 }) == parse(words.join(" "))
  }
}

test "a selector on two lines is reported before a mistake in its second line" {
  second = each("item classic", "tag nope", "during brunch", "until 2027-03-01")
  expect parse("item cola from 2027-03-06\n{second} \{ offer }") fails Mistake {
    line: 1,
    message: "a selector must be on one line",
  }
}

test "a word that can't carry a selector on is a mistake on its own line" {
  expect parse("item cola\nprice 1 }") fails Mistake {
    line: 2,
    message: "expected `\{`, but found `price`",
  }
}
