// What each command should print, by the model. Columns aren't lined up, and are one space apart.
import ./model {
  Answer, Dish, Draft, Ruling, Shop, Stretch, Writer, answer, clock, date_label, end_of_month,
  indexes_for, location, marks, money,
}

// Drafts that aren't dated are the same on any date.
const some_date = 20

// The pieces that the marks cut these hours into, whether or not any rule starts or ends there.
fn pieces(hours: Stretch) -> List<Stretch> {
  var found = List<Stretch>()
  for minute in marks.map(mark => mark) + marks.map(mark => mark + 1440) {
    if hours.start < minute < hours.end {
      found.push(Stretch { start: found.last()?.end else hours.start, end: minute })
    }
  }

  found + [Stretch { start: found.last()?.end else hours.start, end: hours.end }]
}

fn describe(hours: Stretch) -> Text {
  match hours.end - hours.start {
    1440 => "all day"
    1 => clock(hours.start % 1440)
    else => hours.text()
  }
}

// Asks what's said of the dish in each piece of the hours. Returns each saying once, with its
// hours.
fn gather(
  drafts: [Draft],
  shop: Shop,
  dish: Dish,
  date: Int?,
  hours: Stretch,
  say: fn(Answer) -> List<Text>,
) -> List<(Text, Text)> {
  var said = Map<Text, List<Stretch>>()
  for piece in pieces(hours) {
    for saying in say(answer(drafts, shop, dish, date else some_date, piece.start)) {
      edit stretches = said.get_or_insert(saying, [])
      if edit stretches.last() is some(last) and last.end == piece.start {
        last.end = piece.end
      } else {
        stretches.push(piece)
      }
    }
  }

  said.map((saying, stretches) => (saying, stretches.map(stretch => describe(stretch)).join(", ")))
}

// Each of a dish's problems, at the first of these dates that has it.
fn first_problems(drafts: [Draft], shop: Shop, dates: [Int?], hours: Stretch) -> List<Problem> {
  var found = List<Problem>()
  for dish in Dish.all {
    for date in dates {
      for (words, when) in gather(
        drafts,
        shop,
        dish,
        date,
        hours,
        said => problems_of(drafts, said),
      ) {
        if not found.any(problem => problem.dish == dish and problem.words == words) {
          found.push(Problem { dish, date, when, words })
        }
      }
    }
  }

  found
}

data Problem { dish: Dish, date: Int?, when: Text, words: Text }

fn problems_of(drafts: [Draft], found: Answer) -> List<Text> {
  var lines = found.prices.reversed()
    .filter(ruling => ruling.word == "rejected")
    .map(ruling => "{location(drafts, ruling.index)} is rejected: {ruling.reason else ""}")
  if found.is_offered and found.cents is none { lines.push("offered, but has no price") }
  lines
}

// The two columns of a menu's row, with a bar between them.
fn value_and_source(drafts: [Draft], found: Answer) -> Text {
  if not found.is_offered { return "not offered|{source(drafts, found.offers)}" }
  cents = found.cents else return "no price|see the notes"
  rounded = if found.rounder is some(writer) { ", rounded by {writer.title}" } else { "" }
  "{money(cents)}|{source(drafts, found.prices)}{rounded}"
}

fn source(drafts: [Draft], rulings: [Ruling]) -> Text {
  var setter = "", adjusters = List<Text>()
  for ruling in reverse rulings {
    draft = drafts[ruling.index]
    if ruling.word == "applied" { adjusters.push_unique(draft.writer.title) }
    if ruling.word == "won" {
      setter = "{draft.writer.title}{if draft.is_default() { " (default)" } else { "" }}"
    }
  }

  if adjusters.is_empty() { setter } else { "{setter}, adjusted by {adjusters.join(", ")}" }
}

pub fn expected_menu(drafts: [Draft], shop: Shop, date: Int?, hours: Stretch) -> List<Text> {
  var lines: List<Text> = ["{shop.title}{date_label(date)}, {describe(hours)}"]
  for dish in Dish.all {
    lines.append(["", dish.heading])
    ways = gather(drafts, shop, dish, date, hours, found => [value_and_source(drafts, found)])
    for at, (way, when) in ways {
      label = if at == 0 { "{dish.title} ({dish.name}) " } else { "" }
      lines.push(label + way.replace("|", if ways.size == 1 { " " } else { " {when}: " }))
    }
  }

  listed = first_problems(drafts, shop, [date], hours)
    .map(problem => "{problem.dish.name}, {problem.when}: {problem.words}")
  if listed.is_empty() { lines } else { lines + ["", "Notes"] + listed }
}

pub fn expected_check(drafts: [Draft], from: Int?) -> List<Text> {
  var lines = List<Text>()
  for writer in Writer.all {
    for index, draft in drafts {
      if draft.author() != writer { continue }
      if draft.shop is some(shop) and not draft.is_for(shop) {
        lines.push("{location(drafts, index)}: {writer.title} has no say over {shop.name}")
      } else if not Dish.all.any(dish => draft.matches(dish)) {
        lines.push("{location(drafts, index)}: selects no item")
      }
    }
  }

  var dates: List<Int?> = [from]
  if from is some(first) {
    for date in first + 1..=end_of_month { dates.push(date) }
  }

  for shop in Shop.all {
    for problem in first_problems(drafts, shop, dates, Stretch { start: 0, end: 1440 }) {
      lines.push(
        "{shop.name}: {problem.dish.name}{date_label(problem.date)}, {problem.when}: {problem.words}"
      )
    }
  }

  if lines.is_empty() { ["no problems"] } else { lines }
}

pub fn expected_explanation(
  drafts: [Draft],
  shop: Shop,
  dish: Dish,
  date: Int?,
  hours: Stretch,
) -> List<Text> {
  idle = indexes_for(drafts, shop, dish)
    .filter(
      index => not pieces(hours)
        .any(piece => drafts[index].is_active(date else some_date, piece.start))
    )
    .sorted_by(index => -drafts[index].author().rank)
    .map(index => Ruling {
      index,
      word: "idle",
      reason: if pieces(hours).any(piece => drafts[index].hours.stretch().has(piece.start)) {
        "not on this day"
      } else {
        "only {drafts[index].hours.stretch().text()}"
      },
    })

  var text = "{dish.title} at {shop.title}{date_label(date)}, strongest rules first\n"
  for (lines, when) in gather(drafts, shop, dish, date, hours, found => [account(drafts, found)]) {
    text.add("\n{when}\n{lines}")
    if not idle.is_empty() { text.add(section("For other hours", drafts, idle)) }
  }

  text.lines().map(line => "{line}")
}

fn account(drafts: [Draft], found: Answer) -> Text {
  price = match found.cents {
    some(cents) => money(cents)
    none if found.prices.all(ruling => ruling.word != "rejected") => "none, as no rule sets one"
    none => "none, as every price is rejected"
  }

  locks = found.locks.map(index => Ruling { index, word: "in force" })
  offered = if found.offers.is_empty() {
    "yes, as no rule withdraws it"
  } else if found.is_offered {
    "yes"
  } else {
    "no"
  }

  section("Price: {price}", drafts, found.prices)
    + (if found.rounds.is_empty() { "" } else { section("Rounding", drafts, found.rounds) })
    + (if locks.is_empty() { "" } else { section("Locks", drafts, locks) })
    + section("Offered: {offered}", drafts, found.offers)
}

fn section(heading: Str, drafts: [Draft], rulings: [Ruling]) -> Text {
  var text = "{heading}\n"
  for ruling in rulings {
    text.add(
      "{ruling.word} {location(drafts, ruling.index)} {drafts[ruling.index].text(ruling.index)}\n"
    )
    if ruling.reason is some(reason) { text.add("{reason}\n") }
  }

  text
}
