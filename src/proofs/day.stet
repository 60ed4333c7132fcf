// Why it's enough to settle each spell at its first minute, and with only the relevant rules.
part of day

spec fn is_all_in_or_out(part: Window, window: Window) -> Bool {
  window == all_day or not (is_cut_by(part, window.start) or is_cut_by(part, window.end()))
}

proof fn uncut_parts_never_change(
  parts: [Window],
  rules: [Rule],
  branch: Branch,
  item: Item,
  date: Date,
  hours: Window,
) {
  require divides(parts, hours)
  require every part in parts {
    not is_cut_by(part, midnight) and not is_cut_by(part, hours.start)
  }

  require every part in parts {
    every rule in rules { is_all_in_or_out(part, rule.selector.window) }
  }

  claim every part in parts {
    every minute: Minute {
      if part.covers(minute) {
        rules.filter(
          rule => rule.is_in_force(branch, item, hours.day_of(part.start, date), part.start)
        )
          == rules.filter(
            rule => rule.is_in_force(branch, item, hours.day_of(minute, date), minute)
          )
      }
    }
  }
}

proof fn no_rule_in_force_is_left_out(
  rules: [Rule],
  relevant: [Rule],
  branch: Branch,
  item: Item,
  date: Date,
  hours: Window,
) {
  require relevant == rules.filter(rule => rule.selector.meets(date, hours))
    or relevant
      == rules.filter(rule => rule.is_for(branch, item) and rule.selector.meets(date, hours))

  claim every minute: Minute {
    if hours.covers(minute) {
      relevant.filter(rule => rule.is_in_force(branch, item, hours.day_of(minute, date), minute))
        == rules.filter(rule => rule.is_in_force(branch, item, hours.day_of(minute, date), minute))
    }
  }
}
