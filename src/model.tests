// A slow, plain model of the language, which shares no code with the program. It settles any item
// at any branch, date and minute, in a small franchise of its own.

pub const franchise_text = """
  period lunch 11:00-14:00
  branch camden "Camden" region london owner ana
  branch soho "Soho" region london owner bob
  branch leeds "Leeds" region north owner ana
  category food "Food" tag hot \{
    category burgers "Burgers" \{ item classic "Classic" tag beef }
    item soup "Soup"
  }
  category drinks "Drinks" \{ item cola "Cola" tag cold }
  """

// They're in the order that `check` reads them.
pub table Writer | file: Str              | title: Str      | rank: Int | default_rank: Int? {
  office         | "head-office.rules"    | "head office"   | 5         | 1
  london         | "regions/london.rules" | "region london" | 4         | 2
  ana            | "owners/ana.rules"     | "owner ana"     | 3         | none
  bob            | "owners/bob.rules"     | "owner bob"     | 3         | none
  north          | "regions/north.rules"  | "region north"  | 4         | 2
}

pub table Shop | title: Str | region: Writer | owner: Writer {
  camden       | "Camden"   | :london        | :ana
  soho         | "Soho"     | :london        | :bob
  leeds        | "Leeds"    | :north         | :ana
}

fn Shop.obeys(self, writer: Writer) -> Bool { [Writer.office, @region, @owner].has(writer) }

pub table Dish | title: Str | heading: Str {
  classic      | "Classic"  | "Food / Burgers"
  soup         | "Soup"     | "Food"
  cola         | "Cola"     | "Drinks"
}

// In these two, `dishes` has the names of those that match.
pub table Place | text: Str           | depth: Int | dishes: Str {
  anywhere      | ""                  | 0          | "classic soup cola"
  food          | "category food "    | 1          | "classic soup"
  burgers       | "category burgers " | 2          | "classic"
  classic       | "item classic "     | 3          | "classic"
  soup          | "item soup "        | 2          | "soup"
  drinks        | "category drinks "  | 1          | "cola"
}

pub table Tags | text: Str           | count: Int | dishes: Str {
  untagged     | ""                  | 0          | "classic soup cola"
  hot          | "tag hot "          | 1          | "classic soup"
  hot_twice    | "tag hot tag hot "  | 1          | "classic soup"
  hot_beef     | "tag beef tag hot " | 2          | "classic"
  cold         | "tag cold "         | 1          | "cola"
}

// The only minutes at which a rule starts or ends. There are few, so that rules often share one.
pub const marks = [
  0,
  1,
  6 * 60,
  11 * 60,
  12 * 60,
  12 * 60 + 1,
  13 * 60,
  14 * 60,
  17 * 60,
  22 * 60,
  1439,
]

pub type Mark = Int where 0 <= it < marks.size
pub type Hours = always | lunch | between(Mark, Mark)

// Minutes from midnight. One that runs into the next day ends above 1440.
pub data Stretch { start: Int, end: Int }

pub fn Hours.stretch(self) -> Stretch {
  match self {
    :lunch => Stretch { start: 11 * 60, end: 14 * 60 }
    :between(from, to) if from < to => Stretch { start: marks[from], end: marks[to] }
    :between(from, to) if from > to => Stretch { start: marks[from], end: marks[to] + 1440 }
    else => Stretch { start: 0, end: 1440 }
  }
}

pub fn Stretch.has(self, minute: Int) -> Bool { (minute - @start).floor_mod(1440) < @end - @start }

pub fn clock(minute: Int) -> Text { "{(minute / 60).zero_pad(2)}:{(minute % 60).zero_pad(2)}" }

pub fn Stretch.text(self) -> Text { "{clock(@start % 1440)}-{clock((@end - 1) % 1440 + 1)}" }

pub fn Hours.text(self) -> Text {
  if self is :lunch { "lunch" } else { @stretch().text() }
}

// A date is a day of March 2027, which starts on a Monday.
fn day_name(date: Int) -> Str { ["Sun", "Mon", "Tue", "Wed", "Thu", "Fri", "Sat"][date % 7] }

fn written(date: Int) -> Text { "2027-03-{date.zero_pad(2)}" }

// Rules start and end early in the month, so its last weeks show all that later dates can.
pub type EarlyDate = Int where 1 <= it <= 14
pub const end_of_month = 31

pub fn date_option(name: Str, date: Int?) -> Text {
  if date is some(day) { " {name} {written(day)}" } else { "" }
}

pub fn date_label(date: Int?) -> Text {
  if date is some(day) { ", {day_name(day)} {written(day)}" } else { "" }
}

pub table Week | text: Str         | names: Str {
  unsaid       | ""                | "Mon Tue Wed Thu Fri Sat Sun"
  whole        | "on tue-mon "     | "Mon Tue Wed Thu Fri Sat Sun"
  monday       | "on mon "         | "Mon"
  friday       | "on fri "         | "Fri"
  weekend      | "on sat,sun "     | "Sat Sun"
  long_weekend | "on fri-mon,sat " | "Fri Sat Sun Mon"
  scattered    | "on mon,wed-fri " | "Mon Wed Thu Fri"
}

pub data Dates { week: Week = :unsaid, from: EarlyDate? = none, wanted_until: EarlyDate? = none }

// It's left out if no date would match.
fn Dates.until(self) -> Int? {
  until = try @wanted_until
  for date in (@from else 0)..=until {
    if @week.names.contains(day_name(date)) { return until }
  }

  if @from is none { until } else { none }
}

fn Dates.has(self, date: Int) -> Bool {
  @week.names.contains(day_name(date)) and date >= (@from else 0) and date <= (@until() else 99)
}

fn Dates.text(self) -> Text {
  from = if @from is some(date) { "from {written(date)} " } else { "" }
  until = if @until() is some(date) { "until {written(date)} " } else { "" }
  "{until}{@week.text}{from}"
}

pub type Dollars = Int where 0 <= it <= 12
pub type Steps = Int where -4 <= it <= 4
pub type Range = within(Dollars, Dollars) | at_least(Dollars) | at_most(Dollars)

// Adjusted prices often end with .00, .25, .50 or .75, so several of these give ties.
pub table Endings | text: Str {
  unrounded       | "none"
  whole           | ".00"
  halves          | ".50,.00"
  nines           | ".99"
  house           | ".99,.49,.99"
  odd             | ".05,.75,.45"
}

pub type Statement =
  | price(Dollars)
  | add(Steps)
  | scale(Steps)
  | round(Endings)
  | offer(Bool)
  | lock(Range)

pub data Draft {
  writer: Writer,
  place: Place = :anywhere,
  tags: Tags = :untagged,
  shop: Shop? = none,
  hours: Hours = :always,
  dates: Dates = Dates {},
  wants_default: Bool = false,
  statement: Statement,
}

// Only head office can lock, so a lock is always its own.
pub fn Draft.author(self) -> Writer {
  if @statement is :lock(_) { :office } else { @writer }
}

pub fn Draft.is_default(self) -> Bool {
  @wants_default and @writer.default_rank is not none and @statement is not :lock(_)
}

// Its author has a say over the shop, and it names no other.
pub fn Draft.is_for(self, shop: Shop) -> Bool {
  shop.obeys(@author()) and (@shop else shop) == shop
}

fn signed(number: Int) -> Text {
  if number < 0 { "{number}" } else { "+{number}" }
}

pub fn Draft.text(self, index: Int) -> Text {
  during = if @hours is :always { "" } else { "during {@hours.text()} " }
  branch = if @shop is some(shop) { "branch {shop.name} " } else { "" }
  selector = "{@place.text}{@tags.text}{during}{@dates.text()}{branch}"
  statement = match @statement {
    :price(dollars) => "price {dollars}"
    :add(count) => "adjust {signed(count)}"
    :scale(count) => "adjust {signed(count * 25)}%"
    :round(endings) => "round {endings.text}"
    :offer(is_offered) => if is_offered { "offer" } else { "withdraw" }
    :lock(:within(a, b)) => "lock l{index} {min(a, b)} to {max(a, b)}"
    :lock(:at_least(low)) => "lock l{index} at least {low}"
    :lock(:at_most(high)) => "lock l{index} at most {high}"
  }

  prefix = if @is_default() { "default " } else { "" }
  "{if selector.is_empty() { "everything " } else { selector }}\{ {prefix}{statement} }"
}

// Each draft goes on the line of its index, so that a location in the output identifies it.
pub fn file_text(drafts: [Draft], writer: Writer) -> Text {
  var text = ""
  for index, draft in drafts {
    if draft.author() == writer { text.add(draft.text(index)) }
    text.add("\n")
  }

  text
}

pub fn location(drafts: [Draft], index: Int) -> Text { "{drafts[index].author().file}:{index + 1}" }

pub fn Draft.matches(self, dish: Dish) -> Bool {
  @place.dishes.contains(dish.name) and @tags.dishes.contains(dish.name)
}

// The minute is counted from the start of the date, and so may be on the next.
pub fn Draft.is_active(self, date: Int, minute: Int) -> Bool {
  hours = @hours.stretch()
  [date - 1, date, date + 1].any(
    day => hours.start <= (date - day) * 1440 + minute < hours.end and @dates.has(day)
  )
}

// The location of the first dated draft that these writers have for any of these shops.
pub fn dated_location(drafts: [Draft], writers: [Writer], shops: [Shop]) -> Text? {
  for writer in writers {
    for index, draft in drafts {
      is_for_shops = shops.any(shop => draft.is_for(shop))
      if draft.author() == writer and is_for_shops and not draft.dates.text().is_empty() {
        return location(drafts, index)
      }
    }
  }

  none
}

// The indexes of the drafts that apply at some time.
pub fn indexes_for(drafts: [Draft], shop: Shop, dish: Dish) -> List<Int> {
  var indexes = List<Int>()
  for index, draft in drafts {
    if draft.is_for(shop) and draft.matches(dish) { indexes.push(index) }
  }

  indexes
}

// The authority, and then the parts of the specificity.
fn Draft.score(self) -> List<Int> {
  authority = if @is_default() and @writer.default_rank is some(rank) { rank } else { @writer.rank }
  [authority, @place.depth, @tags.count, if @shop is none { 0 } else { 1 }] + @five_steps()
}

fn Draft.five_steps(self) -> List<Int> {
  hours = @hours.stretch()
  [
    if @dates.from is some(from) and @dates.until() is some(until) { from - until } else { -99 },
    -@dates.week.names.words().count(),
    hours.start - hours.end,
    @dates.from else 0,
    -(@dates.until() else 99),
  ]
}

fn Draft.is_peer_ahead_of(self, other: Draft) -> Bool {
  @score()[0] == other.score()[0]
    and [0, 1, 2, 3, 4].any(step => @five_steps()[step] > other.five_steps()[step])
}

// Strongest first.
fn ranked(drafts: [Draft], indexes: [Int]) -> List<Int> {
  var order = List<Int>()
  for index in indexes {
    score = drafts[index].score()
    order.insert(order.count(other => drafts[other].score() > score), index)
  }

  order
}

pub fn money(cents: Int) -> Text { "{cents / 100}.{(cents % 100).zero_pad(2)}" }

// Why this price isn't allowed, if it isn't.
fn complaint(cents: Int, drafts: [Draft], locks: [Int]) -> Text? {
  if cents < 0 { return "the price would be below zero" }
  var text = ""
  for index in locks {
    (low, high): (Int, Int?) = match drafts[index].statement {
      :lock(:within(a, b)) => (min(a, b), max(a, b))
      :lock(:at_least(a)) => (a, none)
      :lock(:at_most(b)) => (0, b)
      else => panic("not a lock")
    }

    if cents >= low * 100 and not (high is some(top) and cents > top * 100) { continue }
    range = match high {
      none => "at least {low}.00"
      some(top) if low == 0 => "at most {top}.00"
      some(top) => "{low}.00 to {top}.00"
    }

    text.add(if text.is_empty() { "{money(cents)} is outside" } else { " and" })
    text.add(" lock l{index} ({range})")
  }

  if text.is_empty() { none } else { text }
}

// What became of the draft with this index.
pub data Ruling { index: Int, word: Text, reason: Text? = none }

// The rulings are strongest first, and `locks` are indexes.
pub data Answer {
  cents: Int?,
  is_offered: Bool,
  prices: List<Ruling>,
  rounds: List<Ruling>,
  rounder: Writer?,
  offers: List<Ruling>,
  locks: List<Int>,
}

fn beaten(drafts: [Draft], index: Int, winner: Int) -> Ruling {
  loser = drafts[index]
  reason = if loser.score() == drafts[winner].score() {
    "{location(drafts, winner)} is as specific, and comes later"
  } else if loser.score()[0] == drafts[winner].score()[0] {
    "{location(drafts, winner)} is more specific"
  } else if loser.is_default() {
    "a default gives way to {location(drafts, winner)}"
  } else {
    "{drafts[winner].writer.title} has more authority than {loser.writer.title}"
  }

  Ruling { index, word: "beaten", reason }
}

pub fn answer(drafts: [Draft], shop: Shop, dish: Dish, date: Int, minute: Int) -> Answer {
  active = indexes_for(drafts, shop, dish).filter(index => drafts[index].is_active(date, minute))
  locks = active.filter(index => drafts[index].statement is :lock(_))
  offers = ranked(drafts, active.filter(index => drafts[index].statement is :offer(_)))
  rounds = ranked(drafts, active.filter(index => drafts[index].statement is :round(_)))
  prices = ranked(drafts, active.filter(index => not (locks + offers + rounds).has(index)))

  priced = price_answer(drafts, prices, locks)
  rounded = round_answer(drafts, rounds, priced, locks)
  Answer {
    cents: rounded.cents else priced.cents,
    is_offered: offers.is_empty() or drafts[offers[0]].statement == :offer(true),
    prices: priced.rulings,
    rounds: first_wins(drafts, rounds, rounded.reason),
    rounder: if rounded.cents is none { none } else { drafts[rounds[0]].writer },
    offers: first_wins(drafts, offers, none),
    locks,
  }
}

fn first_wins(drafts: [Draft], indexes: [Int], reason: Text?) -> List<Ruling> {
  indexes.map(index => if index == indexes[0] {
    Ruling { index, word: "won", reason }
  } else {
    beaten(drafts, index, indexes[0])
  })
}

// The price as its winner wrote it, and after its adjustments.
data PriceAnswer { written_cents: Int?, cents: Int?, rulings: List<Ruling> }

// `prices` has the indexes of the prices and adjustments, strongest first.
fn price_answer(drafts: [Draft], prices: [Int], locks: [Int]) -> PriceAnswer {
  var written_cents: Int? = none, cents: Int? = none, winner: Int? = none
  var rulings = Map<Int, Ruling>()
  for at, index in prices {
    draft = drafts[index]
    if rulings.has(index) { continue }  // It reached the winner from below.
    rulings[index] = if winner is some(stronger) {
      beaten(drafts, index, stronger)
    } else {
      Ruling { index, word: "unused", reason: "there's no price to adjust" }
    }

    :price(dollars) = draft.statement else continue
    reason = complaint(dollars * 100, drafts, locks)
    if reason is not none and (draft.writer != :office or winner is none) {
      rulings[index] = Ruling { index, word: "rejected", reason }
    }

    if winner is none and (reason is none or draft.writer == :office) {
      var trial = copy rulings
      reaching = prices.reversed().filter(
        other => drafts[other].statement is not :price(_)
          and (prices[..at].has(other) or drafts[other].is_peer_ahead_of(draft))
      )
      final = adjust(dollars * 100, reaching, drafts, locks, edit trial)
      if complaint(final, drafts, locks) is none {
        written_cents = dollars * 100
        cents = final
        winner = index
        rulings = trial
        rulings[index] = Ruling { index, word: "won" }
      }
    }
  }

  PriceAnswer { written_cents, cents, rulings: prices.map(index => rulings[index]) }
}

// The new price if rounding moves it, and what an explanation says of that.
data RoundAnswer { cents: Int? = none, reason: Text? = none }

// `rounds` is strongest first.
fn round_answer(drafts: [Draft], rounds: [Int], priced: PriceAnswer, locks: [Int]) -> RoundAnswer {
  if rounds.is_empty() or priced.rulings.all(ruling => ruling.word != "applied") {
    return RoundAnswer {}
  }

  :round(endings) = drafts[rounds[0]].statement else panic("not a round")
  (some(written_cents), some(adjusted)) =
    (priced.written_cents, priced.cents) else panic("a price won")
  tidy = tidied(adjusted, endings)
  if tidy == adjusted {
    RoundAnswer {}
  } else if why_unrounded(written_cents, adjusted, tidy, drafts, locks) is some(reason) {
    RoundAnswer { reason: "not rounded, as {reason}" }
  } else {
    RoundAnswer { cents: tidy, reason: "{money(adjusted)} becomes {money(tidy)}" }
  }
}

fn why_unrounded(
  written_cents: Int,
  adjusted: Int,
  tidy: Int,
  drafts: [Draft],
  locks: [Int],
) -> Text? {
  if complaint(tidy, drafts, locks) is some(reason) {
    reason
  } else if tidy == 0 {
    "it would be free"
  } else if adjusted < written_cents and tidy > written_cents {
    "{money(tidy)} is above {money(written_cents)}"
  } else if adjusted > written_cents and tidy < written_cents {
    "{money(tidy)} is below {money(written_cents)}"
  } else {
    none
  }
}

// Writes out the prices around this one with each ending, and takes the best.
fn tidied(cents: Int, endings: Endings) -> Int {
  if cents == 0 or endings is :unrounded { return cents }
  var prices = List<Int>()
  for dollars in max(cents / 100 - 2, 0)..=cents / 100 + 2 {
    for ending in endings.text.split(',') {
      prices.push("{dollars}{ending[1..]}".to_int() else panic("these are digits"))
    }
  }

  prices.sorted_by(price => ((price - cents).abs(), -price))[0]
}

// The price after each of these adjustments in turn. It stops at one that's below zero.
fn trail(start: Int, indexes: [Int], drafts: [Draft]) -> List<Int> {
  var prices: List<Int> = [start]
  for at, index in indexes {
    cents = prices[at]
    if cents < 0 { break }
    prices.push(match drafts[index].statement {
      :add(count) => cents + count * 100
      :scale(count) => (cents * (4 + count) + 2) / 4
      else => panic("not an adjustment")
    })
  }

  prices
}

// Why these adjustments don't fit together, if they don't.
fn misfit(start: Int, indexes: [Int], drafts: [Draft], locks: [Int]) -> Text? {
  prices = trail(start, indexes, drafts)
  complaint(prices[prices.size - 1], drafts, locks)
}

// The indexes are of the adjustments that reach the price, weakest first.
fn adjust(
  start: Int,
  indexes: [Int],
  drafts: [Draft],
  locks: [Int],
  edit rulings: Map<Int, Ruling>,
) -> Int {
  var rest = copy indexes, set_aside = List<Int>()
  while not rest.is_empty() and misfit(start, rest, drafts, locks) is not none {
    set_aside.push(rest.remove(0))
  }

  for index in reverse set_aside {
    if misfit(start, [index] + rest, drafts, locks) is some(reason) {
      rulings[index] = Ruling { index, word: "rejected", reason }
    } else {
      rest.insert(0, index)
    }
  }

  prices = trail(start, rest, drafts)
  for at, index in rest {
    reason = "{money(prices[at])} becomes {money(prices[at + 1])}"
    rulings[index] = Ruling { index, word: "applied", reason }
  }

  prices[rest.size]
}
