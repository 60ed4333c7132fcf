test "a date is a real one from 2000 to 2999, written in full" {
  expect parse_date("2000-01-01") == first_date
  expect parse_date("2999-12-31") == last_date
  expect parse_date(each("2000-02-29", "2028-02-29")) is not none
  expect parse_date(each("1999-12-31", "3000-01-01", "2027-02-29", "2100-02-29")) is none
  expect parse_date(each("2027-04-31", "2027-13-01", "2027-00-10", "2027-03-00")) is none
  expect parse_date(each("", "2027-3-6", "20270306", "2027/03/06", "2027-03-+6", "sat")) is none
}

test date_suffix {
  none                     => ""
  first_date               => ", Sat 2000-01-01"
  parse_date("2028-02-29") => ", Tue 2028-02-29"
  last_date                => ", Tue 2999-12-31"
}

test "weekdays agree with the standard library's" (date: Date) {
  expect weekday_of(date) + 1 == time.Date.from_day_number(date).weekday()
}
