// A rule, and where and when it's in force.
import ./calendar { Date, Day, Days, is_among }
import ./franchise { Branch, Item, Node }
import ./hours { Minute, Window, all_day, minutes_in_day }
import ./money { Adjustment, Cents, Price }

pub type Author = head_office | region(Text) | owner(Text)

// Every part has to match, and one that's left out matches everything.
pub data Selector {
  node: Node? = none,
  tags: List<Text> = [],
  branch: Text? = none,
  window: Window = all_day,
  days: Days = Days {},
}

// The prices that head office permits, including both ends.
pub data Lock { name: Text, low: Price = 0, high: Price? = none }

pub type Effect =
  | price(Price)
  | adjust(Adjustment)
  | round(endings: List<Cents>)  // `round none` has no endings.
  | offer(Bool)
  | lock(Lock)

pub data Rule {
  author: Author,
  selector: Selector = Selector {},
  effect: Effect,
  // A default gives way to more local rules.
  is_default: Bool = false,
  // Its place among its author's rules.
  order: Int = 0,
  // Where and how it was written, for explanations.
  line: Int = 0,
  text: Text = "",
} where effect is not :lock(_) or author is :head_office

pub fn Rule.lock(self) -> Lock? {
  if @effect is :lock(lock) { lock } else { none }
}

pub fn Rule.is_about_price(self) -> Bool { @effect is :price(_) | :adjust(_) }
pub fn Rule.is_about_offer(self) -> Bool { @effect is :offer(_) }

pub fn Author.governs(self, branch: Branch) -> Bool {
  claim result
    == (self is :head_office or self == :region(branch.region) or self == :owner(branch.owner))

  match self {
    :head_office => true
    :region(name) => name == branch.region
    :owner(name) => name == branch.owner
  }
}

pub fn Author.text(self) -> Text {
  match self {
    :head_office => "head office"
    :region(name) => "region {name}"
    :owner(name) => "owner {name}"
  }
}

// Where the author's rules are kept, within the franchise's folder.
pub fn Author.file(self) -> Text {
  match self {
    :head_office => "head-office.rules"
    :region(name) => "regions/{name}.rules"
    :owner(name) => "owners/{name}.rules"
  }
}

pub proof fn authors_never_share_a_file(author: Author, other: Author) {
  claim if author != other { author.file() != other.file() }
}

pub fn Rule.location(self) -> Text { "{@author.file()}:{@line}" }

pub fn Rule.counts_at(self, branch: Branch) -> Bool {
  // Naming a branch gives no say over it.
  claim if @author is :owner(name) and name != branch.owner { not result }
  claim if @author is :region(name) and name != branch.region { not result }

  @author.governs(branch) and (@selector.branch is none or @selector.branch == branch.name)
}

// The rule at this location is dated, and no date was given.
pub data NeedsDate { location: Text }

pub fn NeedsDate.message(self, option: Str) -> Text {
  "{@location} is dated, so give a date with {option}"
}

// A rule that stops the branch's menu from being settled without a date.
pub fn first_dated(rules: [Rule], branch: Branch) -> Rule? {
  claim (result is none) == every rule in rules {
    if rule.counts_at(branch) { rule.selector.days == Days {} }
  }

  // Another owner's rule never makes her give a date.
  claim if result is some(rule) and rule.author is :owner(name) { name == branch.owner }

  rules.first_where(rule => rule.selector.days.is_dated() and rule.counts_at(branch))
}

// A rule for a category is inherited by every item below it.
pub fn Rule.selects(self, item: Item) -> Bool {
  if @selector.node is some(node) and not item.lineage.has(node.id) { return false }
  @selector.tags.all(tag => item.tags.has(tag))
}

// The rule is for this item at this branch, whatever its days and hours.
pub fn Rule.is_for(self, branch: Branch, item: Item) -> Bool {
  @selects(item) and @counts_at(branch)
}

// The selector names `own_day`, and the minute is within the hours that start then.
pub spec fn is_in_hours_of(own_day: Int, selector: Selector, day: Int, minute: Int) -> Bool {
  start = own_day * 1440 + selector.window.start
  is_among(own_day, selector.days) and start <= day * 1440 + minute < start + selector.window.length
}

// Hours that pass midnight belong to the day on which they start.
pub fn Selector.covers(self, day: Day, minute: Minute) -> Bool {
  claim result
    == (is_in_hours_of(day, self, day, minute) or is_in_hours_of(day - 1, self, day, minute))

  @window.covers(minute) and @days.has(if minute < @window.start { day - 1 } else { day })
}

// Whether it covers any of these hours, which start on this date.
pub fn Selector.meets(self, date: Date, hours: Window) -> Bool {
  claim result == any minute: Minute {
    hours.covers(minute) and @covers(hours.day_of(minute, date), minute)
  }

  for days_later in -1..=1 {
    start = days_later * minutes_in_day + @window.start
    overlaps = start < hours.start + hours.length and hours.start < start + @window.length
    if overlaps and @days.has(date + days_later) { return true }
  }

  false
}

pub fn Rule.is_in_force(self, branch: Branch, item: Item, day: Day, minute: Minute) -> Bool {
  // The author has a say over the branch, and each part of the selector matches.
  claim result
    == (@author.governs(branch)
      and (if @selector.branch is some(name) { name == branch.name })
      and (if @selector.node is some(node) {
        any id in item.lineage { id == node.id }
      })
      and (every tag in @selector.tags { item.tags.has(tag) })
      and @selector.covers(day, minute))

  @is_for(branch, item) and @selector.covers(day, minute)
}

pub fn Lock.permits(self, price: Price) -> Bool {
  claim result == not (price < @low or (@high is some(high) and price > high))

  @low <= price and price <= (@high else price)
}

pub spec fn is_permitted(price: Price, locks: [Lock]) -> Bool {
  every lock in locks {
    lock.low <= price and if lock.high is some(high) { price <= high }
  }
}

pub fn Lock.range_text(self) -> Text {
  high = @high else return "at least {@low}"
  if @low == 0 { "at most {high}" } else { "{@low} to {high}" }
}
