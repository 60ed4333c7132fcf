// A slow, plain model of the language, which shares no code with the program. It prices the classic
// burger at Camden, in the franchise that samples.tests declares.

pub table Writer | file: Str              | rank: Int | default_rank: Int? | may_name_camden: Bool {
  office         | "head-office.rules"    | 5         | 1                  | true
  london         | "regions/london.rules" | 4         | 2                  | true
  ana            | "owners/ana.rules"     | 3         | none               | true
  bob            | "owners/bob.rules"     | 3         | none               | false
}

pub table Place | text: Str           | depth: Int {
  anywhere      | ""                  | 0
  food          | "category food "    | 1
  burgers       | "category burgers " | 2
  classic       | "item classic "     | 3
  drinks        | "category drinks "  | 1
}

pub table Tags | text: Str           | count: Int {
  untagged     | ""                  | 0
  hot          | "tag hot "          | 1
  hot_twice    | "tag hot tag hot "  | 1
  hot_beef     | "tag beef tag hot " | 2
  cold         | "tag cold "         | 1
}

pub table Hours | text: Str             | minutes: Int | has_noon: Bool {
  always        | ""                    | 1440         | true
  lunch         | "during lunch "       | 180          | true
  from_noon     | "during 12:00-13:00 " | 60           | true
  overnight     | "during 22:00-12:01 " | 841          | true
  until_noon    | "during 11:00-12:00 " | 60           | false
}

pub type Dollars = Int where 0 <= it <= 12
pub type Steps = Int where -4 <= it <= 4

pub type Statement =
  | price(Dollars)
  | add(Steps)
  | scale(Steps)
  | offer(Bool)
  | lock(Dollars, Dollars)

pub data Draft {
  writer: Writer,
  place: Place,
  tags: Tags,
  names_branch: Bool,
  hours: Hours,
  wants_default: Bool,
  statement: Statement,
}

// Only head office can lock, so a lock is always its own.
fn Draft.author(self) -> Writer {
  if @statement is :lock(_, _) { :office } else { @writer }
}

fn Draft.is_default(self) -> Bool {
  @wants_default and @writer.default_rank is not none and @statement is not :lock(_, _)
}

fn signed(number: Int) -> Text {
  if number < 0 { "{number}" } else { "+{number}" }
}

fn Draft.text(self, index: Int) -> Text {
  branch = if @author().may_name_camden { "branch camden " } else { "branch soho " }
  selector = "{@place.text}{@tags.text}{@hours.text}{if @names_branch { branch } else { "" }}"
  statement = match @statement {
    :price(dollars) => "price {dollars}"
    :add(count) => "adjust {signed(count)}"
    :scale(count) => "adjust {signed(count * 25)}%"
    :offer(is_offered) => if is_offered { "offer" } else { "withdraw" }
    :lock(a, b) => "lock l{index} {min(a, b)} to {max(a, b)}"
  }

  prefix = if @is_default() { "default " } else { "" }
  "{if selector.is_empty() { "everything " } else { selector }}\{ {prefix}{statement} }"
}

// Each draft goes on the line of its index, so that a location in the output identifies it.
pub fn file_text(drafts: [Draft], writer: Writer) -> Text {
  var text = ""
  for index, draft in drafts {
    if draft.author() == writer { text.add(draft.text(index)) }
    text.add("\n")
  }

  text
}

fn Draft.applies(self) -> Bool {
  @author() != :bob and @place != :drinks and @tags != :cold and @hours.has_noon
}

fn Draft.score(self) -> List<Int> {
  authority = if @is_default() and @writer.default_rank is some(rank) { rank } else { @writer.rank }
  [authority, @place.depth, @tags.count, if @names_branch { 1 } else { 0 }, -@hours.minutes]
}

// The indexes of the drafts that apply, other than locks, strongest first.
fn ranked(drafts: [Draft]) -> List<Int> {
  var order = List<Int>()
  for index, draft in drafts {
    if not draft.applies() or draft.statement is :lock(_, _) { continue }
    order.insert(order.count(other => drafts[other].score() > draft.score()), index)
  }

  order
}

fn is_allowed(cents: Int, drafts: [Draft]) -> Bool {
  cents >= 0
    and not drafts.any(
      draft => draft.applies()
        and draft.statement is :lock(a, b)
        and (cents < min(a, b) * 100 or cents > max(a, b) * 100)
    )
}

// `verdicts` has a word and a location for each rule that competed, in the order of an explanation.
pub data Answer { cents: Int?, is_offered: Bool, verdicts: List<Text> }

pub fn answer_at_noon(drafts: [Draft]) -> Answer {
  offers = ranked(drafts).filter(index => drafts[index].statement is :offer(_))
  prices = ranked(drafts).filter(index => not offers.has(index))

  var cents: Int? = none, words = Map<Int, Text>()
  for at, index in prices {
    draft = drafts[index]
    :price(dollars) = draft.statement else {
      words[index] = if cents is none { "unused" } else { "beaten" }
      continue
    }

    if draft.writer != :office and not is_allowed(dollars * 100, drafts) {
      words[index] = "rejected"
    } else if cents is not none {
      words[index] = "beaten"
    } else {
      var trial = copy words
      final = adjust(dollars * 100, prices[..at].reversed(), drafts, edit trial)
      if is_allowed(final, drafts) {
        cents = final
        words = trial
      }

      words[index] = if cents is none { "rejected" } else { "won" }
    }
  }

  for at, index in offers {
    words[index] = if at == 0 { "won" } else { "beaten" }
  }

  Answer {
    cents,
    is_offered: offers.is_empty() or drafts[offers[0]].statement == :offer(true),
    verdicts: (prices + offers).map(
      index => "{words[index]} {drafts[index].writer.file}:{index + 1}"
    ),
  }
}

fn adjust(start: Int, indexes: [Int], drafts: [Draft], edit words: Map<Int, Text>) -> Int {
  var cents = start
  for index in indexes {
    next = match drafts[index].statement {
      :add(count) => cents + count * 100
      :scale(count) => (cents * (4 + count) + 2) / 4
      else => continue
    }

    words[index] = if is_allowed(next, drafts) { "applied" } else { "rejected" }
    if is_allowed(next, drafts) { cents = next }
  }

  cents
}
