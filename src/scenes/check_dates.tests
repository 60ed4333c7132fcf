// What `check --from` lists, and when `check` asks for a date.
import server/scenarios { run_command, write_file }
import ../main { printed, refused, small_tree, with_example, with_franchise }

test "check lists each branch's problems in the same order, with a date or without" with scenarios {
  office = """
    everything \{ default price 8.00; lock cap at most 9.00 }
    item cola during lunch \{ lock low at most 3.00 }
    """
  ana = """
    item classic \{ price 9.50 }
    item cola branch leeds \{ price 2.50 }
    """
  bob = `item classic { price 9.50 }`
  with_franchise(items: small_tree, office: office, ana: ana, bob: bob, () => {
    expect run_command("check f") == printed(
      """
        camden: classic, all day: owners/ana.rules:1 is rejected: 9.50 is outside lock cap (at most 9.00)
        camden: cola, 11:00-14:00: head-office.rules:1 is rejected: 8.00 is outside lock low (at most 3.00)
        camden: cola, 11:00-14:00: offered, but has no price
        soho: classic, all day: owners/bob.rules:1 is rejected: 9.50 is outside lock cap (at most 9.00)
        soho: cola, 11:00-14:00: head-office.rules:1 is rejected: 8.00 is outside lock low (at most 3.00)
        soho: cola, 11:00-14:00: offered, but has no price
        leeds: classic, all day: owners/ana.rules:1 is rejected: 9.50 is outside lock cap (at most 9.00)
        """,
      exit_code: 1,
    )
    expect run_command("check f --from 2027-03-06") == printed(
      """
        camden: classic, Sat 2027-03-06, all day: owners/ana.rules:1 is rejected: 9.50 is outside lock cap (at most 9.00)
        camden: cola, Sat 2027-03-06, 11:00-14:00: head-office.rules:1 is rejected: 8.00 is outside lock low (at most 3.00)
        camden: cola, Sat 2027-03-06, 11:00-14:00: offered, but has no price
        soho: classic, Sat 2027-03-06, all day: owners/bob.rules:1 is rejected: 9.50 is outside lock cap (at most 9.00)
        soho: cola, Sat 2027-03-06, 11:00-14:00: head-office.rules:1 is rejected: 8.00 is outside lock low (at most 3.00)
        soho: cola, Sat 2027-03-06, 11:00-14:00: offered, but has no price
        leeds: classic, Sat 2027-03-06, all day: owners/ana.rules:1 is rejected: 9.50 is outside lock cap (at most 9.00)
        """,
      exit_code: 1,
    )
  })
}

test "check dates a branch's problems, and not a file's" with scenarios {
  with_example(() => {
    write_file("f/owners/anna.rules", "")
    write_file("f/owners/bob.rules", `item coffee tag vegan { offer }`)
    expect run_command("check f --from 2027-03-06") == printed(
      """
        owners/anna.rules: never read, as it isn't the file of any branch's region or owner
        owners/bob.rules:1: selects no item
        camden: classic, Sat 2027-03-06, 11:00-14:00: owners/ana.rules:1 is rejected: 9.50 is outside lock lunch-range (6.00 to 9.00)
        """,
      exit_code: 1,
    )
  })
}

test "check lists each problem at its first date, however far off" with scenarios {
  items = """
    item classic "Classic burger"
    item pie "Pie"
    """
  office = """
    item classic \{ default price 8.00 }
    item classic from 2900-01-01 on wed \{ lock far at least 8.50 }
    item classic on sat,sun during lunch \{ lock weekend 6.00 to 9.00 }
    item classic until 2027-03-02 \{ lock past at most 8.00 }
    item pie until 2027-12-31 \{ default price 5.00 }
    item pie until 2027-12-31 during late \{ default price 4.00 }
    """
  ana = """
    item classic branch camden \{ price 9.50 }
    item classic branch leeds \{ price 8.75 }
    """
  with_franchise(items: items, office: office, ana: ana, () => {
    expect run_command("check f --from 2027-03-03") == printed(
      """
        camden: classic, Sat 2027-03-06, 11:00-14:00: owners/ana.rules:1 is rejected: 9.50 is outside lock weekend (6.00 to 9.00)
        camden: pie, Sat 2028-01-01, 02:00-24:00: offered, but has no price
        soho: classic, Wed 2900-01-06, all day: head-office.rules:1 is rejected: 8.00 is outside lock far (at least 8.50)
        soho: classic, Wed 2900-01-06, all day: offered, but has no price
        soho: pie, Sat 2028-01-01, 02:00-24:00: offered, but has no price
        leeds: pie, Sat 2028-01-01, 02:00-24:00: offered, but has no price
        """,
      exit_code: 1,
    )
  })
}

test "late hours run into the first date and out of the last, where check stops" with scenarios {
  office = """
    until 2999-12-31 \{ price 8.00 }
    on fri during late \{ adjust +1.00 }
    """
  with_franchise(office: office, () => {
    expect run_command("menu f soho --on 2000-01-01 --at 01:00").stdout.contains(" 9.00 ")
    expect run_command("menu f soho --on 2999-12-31 --at late").stdout
      .ends_with("classic, 00:00-02:00: offered, but has no price\n")
    expect run_command("check f --from {each("2000-01-01", "2999-12-31")}")
      == printed("no problems")
  })
}

test "check names the first dated rule when it asks for a date" with scenarios {
  office = `everything { default price 8.00 }`
  bob = """
    item cola \{ price 2.80 }
    on sat \{ adjust +5% }
    """
  with_franchise(items: small_tree, office: office, bob: bob, () => {
    expect run_command("check f")
      == refused(2, "owners/bob.rules:2 is dated, so give a date with --from")
  })
}

test "dated rules for other branches need no date, except in check" with scenarios {
  with_example(() => {
    write_file("f/owners/ana.rules", "")
    before = run_command("menu f camden")
    expect before.exit_code == 0

    (file, text) = each(
      ("owners/ana.rules", `branch leeds on sun { withdraw }`),
      ("owners/bob.rules", `from 2027-03-01 { price 9.00 }`),
      ("regions/north.rules", `on sat { adjust +1.00 }`),
    )
    write_file("f/{file}", text)
    expect run_command("menu f camden") == before
    expect run_command("check f") == refused(2, "{file}:1 is dated, so give a date with --from")
  })
}

test "check needs no date for a file that it doesn't read, or can't use" with scenarios {
  with_example(() => {
    write_file("f/owners/anna.rules", `on sat { price 1 }`)
    write_file("f/owners/ana.rules", "on sat \{ price 1 }\non sat-sat \{ price 2 }")
    expect run_command("check f") == printed(
      """
        owners/anna.rules: never read, as it isn't the file of any branch's region or owner
        owners/ana.rules:2: expected days such as sat,sun or mon-fri, but found `sat-sat`
        """,
      exit_code: 1,
    )
  })
}
