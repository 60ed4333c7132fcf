// Dates and weekdays. There are no time zones, and the clock is never read.
import time

// A count of days from 1970-01-01.
pub type Day = time.DayNumber

pub const first_date = 10_957  // 2000-01-01
pub const last_date = 376_199  // 2999-12-31

// A day that can be written. Hours that pass midnight reach one day further at each end.
pub type Date = Int where first_date <= it <= last_date

pub const date_wanted = "a date from 2000-01-01 to 2999-12-31"

// Reads a date such as 2027-03-06.
pub fn parse_date(text: Str) -> Date? { Date.of((try time.Date.parse(text)).day_number()) }

type Weekday = Int where 0 <= it < 7

const weekday_titles: List<Text> = ["Mon", "Tue", "Wed", "Thu", "Fri", "Sat", "Sun"]

// Day 0 was a Thursday.
fn weekday_of(day: Int) -> Weekday { (day.floor_mod(7) + 3) % 7 }

// The date as it follows a name in a line, as in ", Sat 2027-03-06", or nothing if there's none.
pub fn date_suffix(date: Date?) -> Text {
  day = date else return ""
  ", {weekday_titles[weekday_of(day)]} {time.Date.from_day_number(day)}"
}
