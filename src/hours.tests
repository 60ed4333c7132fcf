fn window(text: Str) -> Window { parse_window(text) else panic("not a window") }

test "a time is HH:MM" {
  expect parse_minute("00:00") == 0
  expect parse_minute("23:59") == 1439
  expect parse_minute(each("", "9:30", "24:00", "12:60", "12", "+1:00", "12:00:00")) is none
}

test "a window includes its start and not its end" {
  lunch = window("11:00-14:00")
  expect [659, 660, 839, 840].map(minute => lunch.covers(minute)) == [false, true, true, false]
}

test "a window may run past midnight" {
  late = window("22:00-02:00")
  expect late.covers(each(1320, 1439, 0, 119))
  expect not late.covers(each(1319, 120))
}

test "a window can't be empty" {
  expect window("00:00-24:00") == all_day
  expect parse_window(each("11:00-11:00", "00:00-00:00", "24:00-01:00", "11:00", "11:00-")) is none
}

test "a window reads back as it's printed" (shown: Window) {
  if shown.length < minutes_in_day { expect parse_window(shown.text()) == shown }
}

test "a window is only cut inside" {
  parts = window("22:00-02:00").split_at([60, 0, 60, 22 * 60, 2 * 60, 12 * 60])
  expect parts == [window("22:00-24:00"), window("00:00-01:00"), window("01:00-02:00")]
}

test "hours that touch are described as one" {
  expect describe_hours(all_day.split_at([60, 120])) == "all day"
  expect describe_hours([window("01:00-02:00"), window("02:00-03:00"), window("05:00-05:01")])
    == "01:00-03:00, 05:00"
}

test "windows overlap if they share a minute" (a: Window, b: Window) {
  var shares = false
  for minute in 0..minutes_in_day { shares = shares or (a.covers(minute) and b.covers(minute)) }
  expect a.overlaps(b) == shares
}
