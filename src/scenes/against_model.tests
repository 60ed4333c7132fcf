// Runs every command on generated rules, and compares what it prints with the slow model.
import server/scenarios { run_command, write_file }
import ../hours { Minute }
import ../main { refused, with_drafts }
import ../model {
  Dates, Dish, Draft, EarlyDate, Hours, Shop, Stretch, Writer, clock, date_option, dated_location,
  franchise_text,
}
import ../model_drafts { dated_files, long_files, rounded_files }
import ../model_output { expected_check, expected_explanation, expected_menu }

// Compares every line, but not how its columns are lined up.
fn expect_lines(command: Str, expected: [Text], exit_code: u8 = 0) {
  result = run_command(command)
  lines = result.stdout.lines().map(line => line.words().list().join(" "))
  for at, line in expected { expect lines.get(at) == line }
  expect (lines.size, result.stderr, result.exit_code) == (expected.size, "", exit_code)
}

fn expect_menus_and_explanations(drafts: [Draft], date: Int?, at: Str, hours: Stretch) {
  options = "{date_option("--on", date)}{at}"
  for shop in Shop.all {
    expect_lines("menu f {shop.name}{options}", expected_menu(drafts, shop, date, hours))
    for dish in Dish.all {
      expect_lines(
        "explain f {shop.name} {dish.name}{options}",
        expected_explanation(drafts, shop, dish, date, hours),
      )
    }
  }
}

fn expect_whole_day(drafts: [Draft], date: Int? = none) {
  with_drafts(drafts, () => {
    expect_menus_and_explanations(drafts, date, "", Hours.always.stretch())
    expected = expected_check(drafts, date)
    exit_code: u8 = if expected == ["no problems"] { 0 } else { 1 }
    expect_lines("check f{date_option("--from", date)}", expected, exit_code)
  })
}

fn expect_hours(drafts: [Draft], date: Int?, at: Str, hours: Stretch) {
  with_drafts(drafts, () => expect_menus_and_explanations(drafts, date, " --at {at}", hours))
}

// If no date is to be given, no draft is dated.
fn suited_to(date: Int?, drafts: [Draft]) -> List<Draft> {
  drafts.map(draft => if date is none { Draft { ..draft, dates: Dates {} } } else { draft })
}

test "all day, each command prints what a plain model says" (drafts: [Draft; 30], early: EarlyDate)
    with scenarios {
  date: Int? = each(none, early)
  expect_whole_day(suited_to(date, drafts), date)
}

test "for some hours, menus and explanations agree with the model" (
  drafts: [Draft; 30],
  early: EarlyDate,
  hours: Hours,
) with scenarios {
  date: Int? = each(none, early)
  expect_hours(suited_to(date, drafts), date, hours.text(), hours.stretch())
}

test "at one minute, menus and explanations agree with the model" (
  drafts: [Draft; 30],
  early: EarlyDate,
  minute: Minute,
) with scenarios {
  date: Int? = each(none, early)
  hours = Stretch { start: minute, end: minute + 1 }
  expect_hours(suited_to(date, drafts), date, clock(minute), hours)
}

test "long files agree with the model too" with scenarios {
  expect_whole_day(long_files(each(1, 2, 3)))
}

test "files with many dated rules agree with the model, through the night too" with scenarios {
  (seed, date) = each((1, 1), (2, 5), (3, 6), (4, 8))
  drafts = dated_files(u64(seed))
  expect_whole_day(drafts, date)
  expect_hours(drafts, date, "17:00-12:00", Stretch { start: 17 * 60, end: 36 * 60 })
}

test "files with many rounds agree with the model" with scenarios {
  (seed, date) = each((1, 1), (2, 5), (3, 6), (4, 8))
  expect_whole_day(rounded_files(u64(seed)), date)
}

// With so few drafts, most items and branches have the same rules as another, or all but one.
test "where rules are nearly the same, check lists each branch's own problems" (
  drafts: [Draft; 3],
  early: EarlyDate,
) with scenarios {
  var all: List<Draft> = [
    Draft { writer: :office, wants_default: true, statement: :price(8) },
    Draft { writer: :office, dates: Dates { week: :weekend }, statement: :lock(:within(6, 9)) },
  ]
  all.extend(drafts)

  // Each owner's first rule has the same words, and is rejected in her own name.
  all.insert(0, Draft { writer: :ana, place: :food, statement: :price(10) })
  all.insert(0, Draft { writer: :bob, place: :food, statement: :price(10) })
  with_drafts(all, () => {
    expect_lines("check f{date_option("--from", early)}", expected_check(all, early), exit_code: 1)
  })
}

test "a date is asked for just when the model says" (drafts: [Draft; 3]) with scenarios {
  with_drafts(drafts, () => {
    for shop in Shop.all {
      if dated_location(drafts, [:office, shop.region, shop.owner], [shop]) is some(location) {
        expect run_command("menu f {shop.name}")
          == refused(2, "{location} is dated, so give a date with --on")
      } else {
        expect_lines(
          "menu f {shop.name}",
          expected_menu(drafts, shop, none, Hours.always.stretch()),
        )
      }
    }

    if dated_location(drafts, Writer.all, Shop.all) is some(location) {
      expect run_command("check f") == refused(2, "{location} is dated, so give a date with --from")
    }
  })
}

test "selling or moving a branch changes nothing at the others" (
  drafts: [Draft; 30],
  early: EarlyDate,
) with scenarios {
  date: Int? = each(none, early)
  (region, owner) = each(("north", "bob"), ("london", "ana"), ("wales", "cy"))
  commands = ["menu f camden", "menu f soho", "explain f camden classic"].map(
    command => "{command}{date_option("--on", date)}"
  )

  // Each of Leeds's authors also has a dated rule for it.
  for_leeds = [Writer.office, :north, :ana].map(writer => Draft {
    writer,
    shop: :leeds,
    dates: Dates { week: :weekend },
    statement: :offer(false),
  })

  with_drafts(suited_to(date, drafts) + for_leeds, () => {
    before = commands.map(command => run_command(command))
    expect before.all(result => result.exit_code == 0)

    moved = franchise_text.replace("region north owner ana", "region {region} owner {owner}")
    write_file("f/franchise.menu", moved)
    expect commands.map(command => run_command(command)) == before
  })
}
