import ./calendar { Days }
import ./hours { minutes_in_day }
import ./rules { Selector }
import ./samples { camden, classic, late, lunch, saturday }

fn priced_during(windows: [Window]) -> List<Rule> {
  List.filled_by(windows.size, order => Rule {
    author: :head_office,
    selector: Selector { window: windows[order] },
    effect: :price(1),
    order,
  })
}

test "the day is cut where a rule starts or ends" {
  spells = settle_during(priced_during([lunch]), camden, classic, saturday, all_day)
  expect spells.map(spell => spell.window.text()) == ["00:00-11:00", "11:00-14:00", "14:00-24:00"]
  expect settle_during(priced_during([all_day]), camden, classic, saturday, lunch).size == 1
}

test "each minute that's asked for is in one spell, which has its outcome" (
  windows: [Window; 3],
  hours: Window,
) {
  rules = priced_during(windows)
  spells = settle_during(rules, camden, classic, saturday, hours)
  for minute in 0..minutes_in_day {
    outcomes =
      spells.filter_map(spell => if spell.window.covers(minute) { spell.outcome } else { none })
    if hours.covers(minute) {
      expect outcomes == [settle(rules, camden, classic, saturday, minute)]
    } else {
      expect outcomes.is_empty()
    }
  }
}

test "hours that pass midnight run into the next date" {
  selector = Selector { days: Days { until: saturday } }
  rules = [Rule { author: :head_office, selector, effect: :price(1) }]
  spells = settle_during(rules, camden, classic, saturday, late)
  expect spells.map(spell => spell.window.text()) == ["22:00-24:00", "00:00-02:00"]
  expect spells[0].outcome.price == 1 and spells[1].outcome.price is none
}

test "a whole day is only cut by the rules for its date" {
  selector = Selector { window: lunch, days: Days { until: saturday } }
  rules = [Rule { author: :head_office, selector, effect: :price(1) }]
  expect settle_all_day(rules, camden, classic, saturday).size == 3
  expect settle_all_day(rules, camden, classic, saturday + 1).size == 1
}
