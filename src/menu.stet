// A branch's menu, as it's printed.
import unicode
import ./calendar { Date, any_date, date_suffix }
import ./cascade { Outcome }
import ./day { Spell, settle_during }
import ./franchise { Branch, Franchise, Item }
import ./hours { Window, describe_hours }
import ./pricing { Contest, Objection }
import ./rules { Rule }

pub fn menu_lines(
  franchise: Franchise,
  rules: [Rule],
  branch: Branch,
  date: Date?,
  hours: Window,
) -> List<Text> {
  var rows = List<List<Text>>(), notes = List<Text>(), headings: List<Text>? = none
  for item in franchise.items {
    if headings != item.headings {
      rows.push([])
      if not item.headings.is_empty() { rows.push([item.headings.join(" / ")]) }
      headings = item.headings
    }

    spells = settle_during(rules, branch, item, date else any_date, hours)
    rows.append(item_rows(item, spells))
    notes.append(problems(item, spells))
  }

  var lines: List<Text> = ["{branch.title}{date_suffix(date)}, {describe_hours([hours])}"]
  for line in unicode.format_table(rows, [:left, :right]).lines() { lines.push(line) }
  if not notes.is_empty() { lines.append(["", "Notes"] + notes.map(note => "  {note}")) }
  lines
}

// A row for each way that the item is sold, with its hours if there's more than one.
fn item_rows(item: Item, spells: [Spell]) -> List<List<Text>> {
  var ways = Map<(Text, Text), List<Window>>()
  for spell in spells {
    ways.get_or_insert(value_and_source(spell.outcome), []).push(spell.window)
  }

  var rows = List<List<Text>>()
  for (value, source), windows in ways {
    label = if rows.is_empty() { "  {item.title} ({item.name})" } else { "" }
    rows.push([
      label,
      value,
      if ways.size == 1 { source } else { "{describe_hours(windows)}: {source}" },
    ])
  }

  rows
}

fn value_and_source(outcome: Outcome) -> (Text, Text) {
  if not outcome.is_offered { return ("not offered", source_of(outcome.offering)) }
  price = outcome.price else return ("no price", "see the notes")
  source = source_of(outcome.pricing)
  if outcome.rounded is not :moved(_, _) { return ("{price}", source) }
  ("{price}", "{source}, rounded by {winner_of(outcome.rounding).author.text()}")
}

fn winner_of(contest: Contest) -> read Rule {
  contest.rules[contest.winner else panic("a value is set by a rule")]
}

// Says who set a value, and who adjusted it.
fn source_of(contest: Contest) -> Text {
  winner = winner_of(contest)
  var adjusters = List<Text>()
  for at, verdict in contest.verdicts {
    if verdict is :applied(_, _) { adjusters.push_unique(contest.rules[at].author.text()) }
  }

  source = winner.author.text() + if winner.is_default { " (default)" } else { "" }
  if adjusters.is_empty() { source } else { "{source}, adjusted by {adjusters.join(", ")}" }
}

// A line for each rule that's rejected, and one if the item is offered without a price.
pub fn problems(item: Item, spells: [Spell]) -> List<Text> {
  hours_by_message(spells).map((message, windows) => problem_line(item, none, windows, message))
}

pub fn problem_line(item: Item, date: Date?, windows: [Window], message: Str) -> Text {
  "{item.name}{date_suffix(date)}, {describe_hours(windows)}: {message}"
}

pub fn hours_by_message(spells: [Spell]) -> Map<Text, List<Window>> {
  // A message is kept with the hours of each spell that it's about, and no others.
  claim every spell in spells {
    every message in messages_about(spell.outcome) {
      result.get(message) is some(windows) and windows.has(spell.window)
    }
  }

  claim every message, windows in result {
    every window in windows {
      any spell in spells {
        spell.window == window and messages_about(spell.outcome).has(message)
      }
    }
  }

  claim every _, windows in result { not windows.is_empty() }

  var found = Map<Text, List<Window>>()
  for spell in spells {
    for message in messages_about(spell.outcome) {
      found.get_or_insert(message, []).push(spell.window)
    }
  }

  found
}

const unpriced = "offered, but has no price"

fn rejection(rule: Rule, objection: Objection) -> Text {
  "{rule.location()} is rejected: {objection.text()}"
}

pub fn messages_about(outcome: Outcome) -> Set<Text> {
  spec pricing = outcome.pricing

  // Each rejection has its message, whether or not the item is offered.
  claim every at, verdict in pricing.verdicts {
    if verdict is :rejected(objection) { result.has(rejection(pricing.rules[at], objection)) }
  }

  claim if outcome.is_offered and outcome.price is none { result.has(unpriced) }

  // There's no false alarm.
  claim every message in result {
    (message == unpriced and outcome.is_offered and outcome.price is none)
      or any at, verdict in pricing.verdicts {
        verdict is :rejected(objection) and message == rejection(pricing.rules[at], objection)
      }
  }

  var messages = Set<Text>()
  for at, verdict in outcome.pricing.verdicts {
    if verdict is :rejected(objection) {
      messages.add(rejection(outcome.pricing.rules[at], objection))
    }
  }

  if outcome.is_offered and outcome.price is none { messages.add(unpriced) }
  messages
}
