// A branch's menu, as it's printed.
import unicode
import ./calendar { Date, any_date, date_suffix }
import ./cascade { Outcome }
import ./day { Spell, settle_during }
import ./franchise { Branch, Franchise, Item }
import ./hours { Window, describe_hours }
import ./pricing { Contest }
import ./problems { problem_lines }
import ./rules { Rule }

pub fn menu_lines(
  franchise: Franchise,
  rules: [Rule],
  branch: Branch,
  date: Date?,
  hours: Window,
) -> List<Text> {
  var rows = List<List<Text>>(), problems = List<Text>(), headings: List<Text>? = none
  for item in franchise.items {
    if headings != item.headings {
      rows.push([])
      if not item.headings.is_empty() { rows.push([item.headings.join(" / ")]) }
      headings = item.headings
    }

    spells = settle_during(rules, branch, item, date else any_date, hours)
    rows.append(item_rows(item, spells))
    problems.append(problem_lines(item, spells))
  }

  var lines: List<Text> = ["{branch.title}{date_suffix(date)}, {describe_hours([hours])}"]
  for line in unicode.format_table(rows, [:left, :right]).lines() { lines.push(line) }
  if not problems.is_empty() {
    lines.append(["", "Notes"] + problems.map(line => "  {line}"))
  }

  lines
}

// A row for each way that the item is sold, with its hours if there's more than one.
fn item_rows(item: Item, spells: [Spell]) -> List<List<Text>> {
  var ways = Map<(Text, Text), List<Window>>()
  for spell in spells {
    ways.get_or_insert(value_and_source(spell.outcome), []).push(spell.window)
  }

  var rows = List<List<Text>>()
  for (value, source), windows in ways {
    label = if rows.is_empty() { "  {item.title} ({item.name})" } else { "" }
    rows.push([
      label,
      value,
      if ways.size == 1 { source } else { "{describe_hours(windows)}: {source}" },
    ])
  }

  rows
}

fn value_and_source(outcome: Outcome) -> (Text, Text) {
  if not outcome.is_offered { return ("not offered", source_of(outcome.offer_contest)) }
  price = outcome.price else return ("no price", "see the notes")
  source = source_of(outcome.price_contest)
  if outcome.rounding is not :moved(_, _) { return ("{price}", source) }
  ("{price}", "{source}, rounded by {winner_of(outcome.round_contest).author.text()}")
}

fn winner_of(contest: Contest) -> read Rule {
  contest.rules[contest.winner else panic("a value is set by a rule")]
}

// Says who set a value, and who adjusted it.
fn source_of(contest: Contest) -> Text {
  winner = winner_of(contest)
  var adjusters = List<Text>()
  for at, verdict in contest.verdicts {
    if verdict is :applied(_, _) { adjusters.push_unique(contest.rules[at].author.text()) }
  }

  source = winner.author.text() + if winner.is_default { " (default)" } else { "" }
  if adjusters.is_empty() { source } else { "{source}, adjusted by {adjusters.join(", ")}" }
}
