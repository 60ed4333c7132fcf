// Why `Window.split_at` loses no minute, and repeats none.
part of hours

proof fn consecutive_parts_divide(parts: [Window], whole: Window, offsets: [Int]) {
  require offsets.size == parts.size + 1 and offsets[0] == 0 and offsets[parts.size] == whole.length
  require every later, offset in offsets {
    every earlier in 0..later { offsets[earlier] < offset }
  }

  require every at, part in parts { is_between(part, whole, offsets[at], offsets[at + 1]) }

  claim divides(parts, whole)
  claim every part in parts {
    every cut: Minute {
      if is_cut_by(part, cut) {
        whole.covers(cut) and not offsets.has(whole.minutes_until(cut))
      }
    }
  }

  prove every at, part in parts {
    every minute: Minute {
      part.covers(minute) == (offsets[at] <= whole.minutes_until(minute) < offsets[at + 1])
    }
  }

  prove every minute: Minute {
    if whole.covers(minute) {
      any part in parts { part.covers(minute) }
    }
  } by {
    spec at = interval_of(whole.minutes_until(minute), offsets)
    prove parts[at].covers(minute)
  }
}

// The position of the last offset that's at or before this one.
spec fn interval_of(offset: Int, offsets: [Int]) -> Int {
  claim if offsets.size > 0 and offsets[0] <= offset < offsets[offsets.size - 1] {
    0 <= result < offsets.size - 1 and offsets[result] <= offset < offsets[result + 1]
  }

  if offsets.size < 2 { return 0 }
  if offsets[offsets.size - 2] <= offset { return offsets.size - 2 }
  interval_of(offset, offsets[..offsets.size - 1])
}
