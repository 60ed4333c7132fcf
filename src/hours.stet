// Times of day.
part proofs/hours

import ./calendar { Date, Day }

pub const minutes_in_day = 1440

pub type Minute = Int where 0 <= it < minutes_in_day
pub type Length = Int where 1 <= it <= minutes_in_day

pub const midnight: Minute = 0

// A stretch of the day, which may run past midnight.
pub data Window { start: Minute, length: Length }

pub const all_day = Window { start: 0, length: minutes_in_day }

// Reads a time such as 09:30.
pub fn parse_minute(text: Str) -> Minute? {
  (hours, some(minutes)) = text.cut(':') else return none
  if hours.size != 2 or minutes.size != 2 { return none }
  hour = try hours.parse_digits(10)
  minute = try minutes.parse_digits(10)
  if hour >= 24 or minute >= 60 { return none }
  Minute.of(hour * 60 + minute)
}

// Reads a window such as 11:00-14:00 or 22:00-02:00. One that ends when it starts is refused,
// since it could mean never or always.
pub fn parse_window(text: Str) -> Window? {
  (from, some(to)) = text.cut('-') else return none
  start = try parse_minute(from)
  end: Int = if to == "24:00" { minutes_in_day } else { try parse_minute(to) }
  length = if end < start { end + minutes_in_day - start } else { end - start }
  Window { start, length: try Length.of(length) }
}

pub fn Window.is_all_day(self) -> Bool { @length == minutes_in_day }

pub fn Window.passes_midnight(self) -> Bool { @start + @length > minutes_in_day }

// The first minute after the window.
pub fn Window.end(self) -> Minute { (@start + @length) % minutes_in_day }

fn Window.minutes_until(self, minute: Minute) -> Minute {
  if minute >= @start { minute - @start } else { minute + minutes_in_day - @start }
}

pub fn Window.covers(self, minute: Minute) -> Bool {
  // A window includes its start and not its end, and carries on into the next day.
  claim result == (@start <= minute < @start + @length or minute + 1440 < @start + @length)

  @minutes_until(minute) < @length
}

// The day on which this minute falls, if the window starts on `start_day`.
pub fn Window.day_of(self, minute: Minute, start_day: Date) -> Day {
  claim if @covers(minute) {
    @start <= (result - start_day) * 1440 + minute < @start + @length
  }

  if minute < @start { start_day + 1 } else { start_day }
}

pub fn Window.overlaps(self, other: Window) -> Bool { @covers(other.start) or other.covers(@start) }

fn clock_text(minute: Int) -> Text { "{(minute / 60).zero_pad(2)}:{(minute % 60).zero_pad(2)}" }

pub fn Window.text(self) -> Text {
  "{clock_text(@start)}-{clock_text(if @end() == 0 { minutes_in_day } else { @end() })}"
}

// Each minute of the whole is in exactly one of the parts, which have no other minutes.
pub spec fn divides(parts: [Window], whole: Window) -> Bool {
  every minute: Minute {
    whole.covers(minute) == (any part in parts { part.covers(minute) })
      and every later, part in parts {
        every earlier in 0..later { not (parts[earlier].covers(minute) and part.covers(minute)) }
      }
  }
}

pub spec fn is_cut_by(part: Window, cut: Minute) -> Bool { part.covers(cut) and cut != part.start }

// Cuts the window at each of these minutes that's inside it, and returns the parts in order.
pub fn Window.split_at(self, cuts: [Minute]) -> List<Window> {
  claim divides(result, self)
  claim every part in result {
    not is_cut_by(part, @start) and every cut in cuts { not is_cut_by(part, cut) }
  }

  var offsets = cuts.map(cut => Int(@minutes_until(cut)))
  offsets.retain(offset => offset < @length)
  offsets.extend([0, @length])
  offsets.sort()
  offsets.dedup()

  parts = List.filled_by(offsets.size - 1, at => @between(offsets[at], offsets[at + 1]))
  proof consecutive_parts_divide(parts, self, offsets)
  parts
}

// The part of the window from one offset to another, in minutes from its start.
fn Window.between(self, from: Int, to: Int) -> Window {
  require 0 <= from < to <= @length

  claim is_between(result, self, from, to)

  Window { start: (@start + from) % minutes_in_day, length: to - from }
}

spec fn is_between(part: Window, whole: Window, from: Int, to: Int) -> Bool {
  whole.minutes_until(part.start) == from and part.length == to - from
}

// Lists windows that are in order, joining those that touch.
pub fn describe_hours(windows: [Window]) -> Text {
  // Most problems have just one window, and `check` may list a great many.
  if windows is [only] { return describe_window(only) }

  var joined = List<Window>()
  for window in windows {
    if edit joined.last() is some(last) and last.end() == window.start {
      last.length += window.length
    } else {
      joined.push(window)
    }
  }

  joined.map(describe_window).join(", ")
}

fn describe_window(window: Window) -> Text {
  match window.length {
    hours.minutes_in_day => "all day"
    1 => clock_text(window.start)
    else => window.text()
  }
}
