// Dates and weekdays. There are no time zones, and the clock is never read.
import time

// A count of days from 1970-01-01.
pub type Day = time.DayNumber

pub const first_date = 10_957  // 2000-01-01
pub const last_date = 376_199  // 2999-12-31

// A day that can be written. Hours that pass midnight run one day further at each end.
pub type Date = Int where first_date <= it <= last_date

// Rules that aren't dated settle every date alike, so this one stands in when none is given.
pub const any_date: Date = first_date

pub const date_wanted = "a date from 2000-01-01 to 2999-12-31"

// Reads a date such as 2027-03-06.
pub fn parse_date(text: Str) -> Date? { Date.of((try time.Date.parse(text)).day_number()) }

type Weekday = Int where 0 <= it < 7

const weekday_titles: List<Text> = ["Mon", "Tue", "Wed", "Thu", "Fri", "Sat", "Sun"]

// Day 0 was a Thursday.
fn weekday_of(day: Int) -> Weekday { (day.floor_mod(7) + 3) % 7 }

// The date as it follows a name in a line, as in ", Sat 2027-03-06", or nothing if there's none.
pub fn date_suffix(date: Date?) -> Text {
  day = date else return ""
  ", {weekday_titles[weekday_of(day)]} {time.Date.from_day_number(day)}"
}

// Whether each day of the week is chosen, from Monday.
pub type Weekdays = [Bool; 7]

// Reads a list such as mon,wed-fri. A range may pass Sunday, but can't end where it starts.
pub fn parse_weekdays(text: Str) -> Weekdays? {
  var chosen = [false; 7]
  for entry in text.split(',') {
    (first_name, last_name) = entry.cut('-')
    first = try parse_weekday(first_name)
    last = try parse_weekday(last_name else first_name)
    if last_name is not none and last == first { return none }
    for step in 0..=(last - first).floor_mod(7) { chosen[(first + step) % 7] = true }
  }

  chosen
}

fn parse_weekday(name: Str) -> Weekday? {
  Weekday.of(try weekday_titles.find_where(title => title.lower_ascii() == name))
}

// A selector's `on`, `from` and `until`. Both ends are included.
pub data Days { weekdays: Weekdays? = none, from: Date? = none, until: Date? = none }

pub fn Days.is_dated(self) -> Bool { self != Days {} }

// Day 4 was a Monday.
pub spec fn is_among(day: Int, days: Days) -> Bool {
  (if days.from is some(from) { from <= day })
    and (if days.until is some(until) { day <= until })
    and (if days.weekdays is some(weekdays) { weekdays[(day - 4).floor_mod(7)] })
}

pub fn Days.has(self, day: Int) -> Bool {
  claim result == is_among(day, self)

  if @from is some(from) and day < from { return false }
  if @until is some(until) and day > until { return false }
  weekdays = @weekdays else return true
  weekdays[weekday_of(day)]
}

pub fn Days.has_any_date(self) -> Bool {
  claim result == any date: Date { @has(date) }

  start = @from else first_date
  prove every date: Date {
    if @has(date) { start <= date and @has(start + (date - start) % 7) }
  }

  for day in start..min(start + 7, last_date + 1) {
    if @has(day) { return true }
  }

  false
}
