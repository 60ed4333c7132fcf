// Why an item has its price and is or isn't offered: the rule that won, and the ones that it beat.
import unicode
import ./calendar { Date, any_date, date_suffix }
import ./cascade { Outcome }
import ./day { settle_during }
import ./franchise { Branch, Item }
import ./hours { Window, describe_hours }
import ./pricing { Contest }
import ./ranking { deciding_ground }
import ./rounding { Rounding }
import ./rules { Rule }

// What happened to one rule, and why.
data Entry { label: Text, rule: Rule, reason: Text? = none }

pub fn explanation_lines(
  rules: [Rule],
  branch: Branch,
  item: Item,
  date: Date?,
  hours: Window,
) -> List<Text> {
  relevant = rules.filter(rule => rule.is_for(branch, item))
  day = date else any_date
  idle = idle_section(relevant, day, hours)
  var accounts = Map<List<Text>, List<Window>>()
  for spell in settle_during(relevant, branch, item, day, hours) {
    accounts.get_or_insert(account(spell.outcome), []).push(spell.window)
  }

  var lines: List<Text> = [
    "{item.title} at {branch.title}{date_suffix(date)}, strongest rules first",
  ]
  for account_lines, windows in accounts {
    lines.append(["", describe_hours(windows)] + account_lines + idle)
  }

  lines
}

fn account(outcome: Outcome) -> List<Text> {
  var lines = section(price_heading(outcome), contest_entries(outcome.price_contest))
  if outcome.round_contest.winner is not none {
    entries = contest_entries(outcome.round_contest, rounding_text(outcome.rounding))
    lines.append(section("Rounding", entries))
  }

  if not outcome.locks.is_empty() {
    lines.append(section("Locks", outcome.locks.map(rule => Entry { label: "in force", rule })))
  }

  lines.append(section(offer_heading(outcome), contest_entries(outcome.offer_contest)))
  lines
}

// A rule for the wrong hours or days never competes, so it would otherwise be missing without a
// reason.
fn idle_section(relevant: [Rule], date: Date, hours: Window) -> List<Text> {
  idle = relevant.filter(rule => not rule.selector.meets(date, hours))
  if idle.is_empty() { return [] }
  entries = idle.map(rule => Entry { label: "idle", rule, reason: why_idle(rule, hours) })
  section("For other hours", entries)
}

fn why_idle(rule: Rule, hours: Window) -> Text {
  window = rule.selector.window
  if window.overlaps(hours) { "not on this day" } else { "only {window.text()}" }
}

fn price_heading(outcome: Outcome) -> Text {
  if outcome.price is some(price) { return "Price: {price}" }
  if outcome.price_contest.rules.any(rule => rule.effect is :price(_)) {
    "Price: none, as every price is rejected"
  } else {
    "Price: none, as no rule sets one"
  }
}

fn offer_heading(outcome: Outcome) -> Text {
  if outcome.offer_contest.winner is none { return "Offered: yes, as no rule withdraws it" }
  if outcome.is_offered { "Offered: yes" } else { "Offered: no" }
}

// The strongest comes first.
fn contest_entries(contest: Contest, what_winner_did: Text? = none) -> List<Entry> {
  List.filled_by(contest.rules.size, at => entry(contest, at, what_winner_did)).reversed()
}

fn rounding_text(rounding: Rounding) -> Text? {
  match rounding {
    :unchanged => none
    :moved(before, after) => "{before} becomes {after}"
    :blocked(objection) => "not rounded, as {objection.text()}"
    :would_be_free => "not rounded, as it would be free"
    :would_reverse(nearest, winning) =>
      "not rounded, as {nearest} is {if nearest > winning { "above" } else { "below" }} {winning}"
  }
}

fn entry(contest: Contest, at: Int, what_winner_did: Text?) -> Entry {
  rule = contest.rules[at]
  match contest.verdicts[at] {
    :won => Entry { label: "won", rule, reason: what_winner_did }
    :beaten => {
      winner = contest.rules[contest.winner else panic("a rule is only beaten by a winner")]
      Entry { label: "beaten", rule, reason: why_beaten(rule, winner) }
    }
    :applied(before, after) => Entry { label: "applied", rule, reason: "{before} becomes {after}" }
    :rejected(objection) => Entry { label: "rejected", rule, reason: objection.text() }
    :nothing_to_adjust => Entry { label: "unused", rule, reason: "there's no price to adjust" }
  }
}

fn why_beaten(rule: Rule, winner: Rule) -> Text {
  match deciding_ground(rule, winner) {
    :authority if rule.is_default => "a default gives way to {winner.location()}"
    :authority => "{winner.author.text()} has more authority than {rule.author.text()}"
    :specificity => "{winner.location()} is more specific"
    :order => "{winner.location()} is as specific, and comes later"
  }
}

fn section(heading: Str, entries: [Entry]) -> List<Text> {
  var rows = List<List<Text>>()
  for each_entry in entries {
    rows.push([each_entry.label.pad_end(8), each_entry.rule.location(), each_entry.rule.text])
    if each_entry.reason is some(reason) { rows.push(["", "", reason]) }
  }

  ["  {heading}"] + unicode.format_table(rows, []).lines().map(line => "    {line}")
}
