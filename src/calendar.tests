import ./samples { saturday }

test "a date is a real one from 2000 to 2999, written in full" {
  expect parse_date("2000-01-01") == first_date
  expect parse_date("2999-12-31") == last_date
  expect parse_date(each("2000-02-29", "2028-02-29")) is not none
  expect parse_date(each("1999-12-31", "3000-01-01", "2027-02-29", "2100-02-29")) is none
  expect parse_date(each("2027-04-31", "2027-13-01", "2027-00-10", "2027-03-00")) is none
  expect parse_date(each("", "2027-3-6", "20270306", "2027/03/06", "2027-03-+6", "sat")) is none
}

test date_suffix {
  none                     => ""
  first_date               => ", Sat 2000-01-01"
  parse_date("2028-02-29") => ", Tue 2028-02-29"
  last_date                => ", Tue 2999-12-31"
}

test "weekdays agree with the standard library's" (date: Date) {
  expect weekday_of(date) + 1 == time.Date.from_day_number(date).weekday()
}

// The initials of the days that are chosen, with a dot for each other day.
fn week(text: Str) -> Text? {
  weekdays = try parse_weekdays(text)
  List.filled_by(7, at => if weekdays[at] { "MTWTFSS"[at..at + 1] } else { "." }).join("")
}

test week {
  "thu"         => "...T..."
  "sat,sun"     => ".....SS"
  "mon,wed-fri" => "M.WTF.."
  "fri-mon"     => "M...FSS"
  "tue-mon"     => "MTWTFSS"
  "fri-sun,sat" => "....FSS"
  "tue,tue"     => ".T....."
}

test "anything else isn't a list of weekdays" {
  expect week(each("", ",", "sat,", ",sat", "sat,,sun", "Sat", "saturday", "sa", "6")) is none
  expect week(each("-", "mon-", "-fri", "mon-mon", "sat,tue-tue", "mon-wed-fri")) is none
}

test "days include both ends, and only their weekdays" {
  days = Days { weekdays: parse_weekdays("sat,mon"), from: saturday, until: saturday + 7 }
  expect List.filled_by(28, at => at - 14).filter(at => days.has(saturday + at)) == [0, 2, 7]
}

test "some days have no date" {
  expect Days { from: saturday, until: saturday }.has_any_date()
  expect not Days { from: saturday + 1, until: saturday }.has_any_date()

  fridays = Days { weekdays: parse_weekdays("fri") }
  expect Days { ..fridays, from: saturday, until: saturday + 6 }.has_any_date()
  expect not Days { ..fridays, from: saturday, until: saturday + 5 }.has_any_date()
  expect not Days { ..fridays, from: last_date }.has_any_date()
  expect not Days { ..fridays, until: first_date }.has_any_date()
}
