import ./hours { all_day, minutes_in_day }
import ./rules { Selector }
import ./samples { camden, classic, lunch }

fn priced_during(windows: [Window]) -> List<Rule> {
  List.filled_by(windows.size, order => Rule {
    author: :head_office,
    selector: Selector { window: windows[order] },
    effect: :price(1),
    order,
  })
}

test "the day is cut where a rule starts or ends" {
  spells = settle_during(priced_during([lunch]), camden, classic, all_day)
  expect spells.map(spell => spell.window.text()) == ["00:00-11:00", "11:00-14:00", "14:00-24:00"]
  expect settle_during(priced_during([all_day]), camden, classic, lunch).size == 1
}

test "each minute that's asked for is in one spell, which has its outcome" (
  windows: [Window; 3],
  hours: Window,
) {
  rules = priced_during(windows)
  spells = settle_during(rules, camden, classic, hours)
  for minute in 0..minutes_in_day {
    outcomes =
      spells.filter_map(spell => if spell.window.covers(minute) { spell.outcome } else { none })
    if hours.covers(minute) {
      expect outcomes == [settle(rules, camden, classic, minute)]
    } else {
      expect outcomes.is_empty()
    }
  }
}
