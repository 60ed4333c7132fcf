// What `check` lists when it's given no date. For `--from`, see check_dates.tests. It's also run
// in mistakes.tests, rounding.tests and against_model.tests.
import server/scenarios { main_host, run_command, write_file }
import ../main { printed, small_tree, with_drafts, with_example, with_franchise }
import ../model { Writer, franchise_text }

test "check finds a rejected price at any branch and time" with scenarios {
  with_example(() => {
    expect run_command("check f") == printed(
      "camden: classic, 11:00-14:00: owners/ana.rules:1 is rejected: "
        + "9.50 is outside lock lunch-range (6.00 to 9.00)",
      exit_code: 1,
    )
    write_file("f/owners/ana.rules", `item classic { price 9.00 }`)
    expect run_command("check f") == printed("no problems")
  })
}

test "check names every lock that a price or an adjustment breaks" with scenarios {
  office = """
    everything \{ default price 8.00; lock cap at most 20.00 }
    during lunch \{ lock floor at least 5.00; lock midday 6.00 to 9.00 }
    """
  ana = """
    item classic \{ price 25.00 }
    item classic during lunch \{ adjust -50% }
    """
  branches = `branch camden "Camden" region london owner ana`
  with_franchise(branches: branches, office: office, ana: ana, () => {
    expect run_command("check f") == printed(
      """
        camden: classic, 00:00-11:00, 14:00-24:00: owners/ana.rules:1 is rejected: 25.00 is outside lock cap (at most 20.00)
        camden: classic, 11:00-14:00: owners/ana.rules:1 is rejected: 25.00 is outside lock cap (at most 20.00) and lock midday (6.00 to 9.00)
        camden: classic, 11:00-14:00: owners/ana.rules:2 is rejected: 4.00 is outside lock floor (at least 5.00) and lock midday (6.00 to 9.00)
        """,
      exit_code: 1,
    )
  })
}

test "check needs no folders of local rules, and reports a price that's too large" with scenarios {
  with_example(() => {
    write_file("g/franchise.menu", `branch a "A" region r owner o item tea "Tea"`)
    write_file("g/head-office.rules", `everything { price 92233720368547758.07; adjust +0.01 }`)
    expect run_command("check g") == printed(
      "a: tea, all day: head-office.rules:1 is rejected: the price would be too large",
      exit_code: 1,
    )
  })
}

test "a rejected price is listed while its item is withdrawn, up to the day's last minute"
    with scenarios {
  with_example(() => {
    write_file(
      "f/head-office.rules",
      `everything { default price 2; withdraw; lock cap at most 5 }`,
    )
    write_file("f/owners/ana.rules", `item cola branch leeds during 23:59-24:00 { price 6 }`)
    problem = "cola, 23:59: owners/ana.rules:1 is rejected: 6.00 is outside lock cap (at most 5.00)"
    expect run_command("menu f leeds").stdout.ends_with("\nNotes\n  {problem}\n")
    expect run_command("check f") == printed("leeds: {problem}", exit_code: 1)
  })
}

test "check lists stray files, then each author's problems, then each branch's" with scenarios {
  office = `everything { default price 8.00; lock cap at most 9.00 }`
  ana = """
    branch soho on sat \{
      price 7.00
      withdraw
    }
    item cola tag hot \{ offer }
    item soup branch leeds \{ adjust +2.00 }
    """
  bob = `item pizza { price 9.50 }`
  with_franchise(items: small_tree, office: office, ana: ana, bob: bob, () => {
    write_file("f/owners/anna.rules", `everything { price 1.00 }`)
    expect run_command("check f") == printed(
      """
        owners/anna.rules: never read, as it isn't the file of any branch's region or owner
        owners/ana.rules:2: owner ana has no say over soho
        owners/ana.rules:3: owner ana has no say over soho
        owners/ana.rules:5: selects no item
        owners/bob.rules:1: there's no item pizza
        leeds: soup, all day: owners/ana.rules:6 is rejected: 10.00 is outside lock cap (at most 9.00)
        """,
      exit_code: 1,
    )
  })
}

test "check carries on past a bad file, and finds rules that do nothing" with scenarios {
  with_example(() => {
    write_file("f/ana.rules", "")
    write_file("f/owners/anna.rules", "")
    write_file("f/owners/.DS_Store", "")
    write_file("f/owners/ana.rules", `branch soho { price 1 }`)
    write_file("f/regions/north.rules", [0xff])
    write_file("f/owners/bob.rules", "item coffee tag vegan \{ offer }\nitem cola \{ adjust -3 }")
    expect run_command("check f") == printed(
      """
        ana.rules: never read, as it isn't the file of any branch's region or owner
        owners/anna.rules: never read, as it isn't the file of any branch's region or owner
        owners/ana.rules:1: owner ana has no say over soho
        owners/bob.rules:1: selects no item
        f/regions/north.rules: it isn't UTF-8 text
        soho: cola, all day: owners/bob.rules:2 is rejected: the price would be below zero
        """,
      exit_code: 1,
    )
  })
}

test "check carries on past a folder that can't be read" with scenarios {
  with_example(() => {
    write_file("f/owners/bob.rules", `item pizza { offer }`)
    main_host().edit_disk(disk => { disk.denied = ["f/regions"] })
    expect run_command("check f") == printed(
      """
        f/regions: access is denied
        f/regions/london.rules: access is denied
        owners/bob.rules:1: there's no item pizza
        f/regions/north.rules: access is denied
        """,
      exit_code: 1,
    )
  })
}

test "whatever can't be read, check says something about every author's file" with scenarios {
  files = Writer.all.map(writer => "{writer.file}")
  denied = (files + ["regions", "owners"]).filter(_ => each(false, true))
  with_drafts([], () => {
    for file in files { write_file("f/{file}", `item pizza { offer }`) }
    main_host().edit_disk(disk => { disk.denied = denied.map(path => "f/{path}") })

    var expected = denied.map(path => "f/{path}: access is denied")
    for file in files {
      expected.push_unique(
        if denied.any(path => file.starts_with(path)) {
          "f/{file}: access is denied"
        } else {
          "{file}:1: there's no item pizza"
        }
      )
    }

    result = run_command("check f")
    expect (result.exit_code, result.stderr) == (1, "")
    expect result.stdout.lines().map(line => "{line}").sorted() == expected.sorted()
  })
}

test "check finds rules in a misspelled folder" with scenarios {
  with_drafts([], () => {
    write_file("f/head-office.rules", `everything { default price 2 }`)
    write_file("f/owner/ana.rules", `item cola { price 3 }`)
    expect run_command("check f") == printed(
      "owner/ana.rules: never read, as it isn't the file of any branch's region or owner",
      exit_code: 1,
    )
  })
}

// Rules are never lost without a word, unless they're hidden or belong to another franchise.
test "wherever a file of rules is put, check reads it or says that nobody does" with scenarios {
  outer = each("", "owners/", "regions/", "owner/", "Regions/", ".git/", "backup/")
  inner = each("", "owners/", ".old/")
  name = each("ana.rules", "london.rules", "ANA.RULES", "._ana.rules", "ana.txt")
  path = "{outer}{inner}{name}"
  parts = path.split('/').list()

  never_read = "never read, as it isn't the file of any branch's region or owner"
  expected = if Writer.all.any(writer => writer.file == path) {
    "{path}:1: there's no item pizza"
  } else if parts[0] is "owners" | "regions" and not parts[1].starts_with(".") {
    "{parts[0]}/{parts[1]}: {never_read}"
  } else if name == "ana.txt" or outer == "backup/" or parts.any(part => part.starts_with(".")) {
    "no problems"
  } else {
    "{path}: {never_read}"
  }

  with_drafts([], () => {
    write_file("f/head-office.rules", `everything { price 2 }`)
    write_file("f/backup/franchise.menu", franchise_text)
    write_file("f/{path}", `item pizza { offer }`)
    expect run_command("check f")
      == printed(expected, if expected == "no problems" { 0 } else { 1 })
  })
}
