// Dated rules in `menu` and `explain`, and when those ask for a date. For `check`, see
// check_dates.tests.
import server/scenarios { CommandResult, run_command, write_file }
import ../main { printed, refused, with_example, with_franchise }

test "dated rules rank by span, weekdays, hours, start and end" with scenarios {
  items = """
    item classic "Classic burger"
    item garden "Garden burger"
    item fries "Fries"
    item cola "Cola"
    item soup "Soup"
    """
  office = """
    item classic from 2027-03-06 until 2027-03-19 \{ default price 6.00 }
    item classic on sat \{ default price 9.00 }
    item garden on fri-sun,sat \{ default price 9.00 }
    item garden on thu-sun \{ default price 8.50 }
    item garden during lunch \{ default price 7.00 }
    item fries during lunch \{ default price 2.00 }
    item fries from 2027-03-01 \{ default price 3.20 }
    item fries from 2027-01-01 \{ default price 3.00 }
    item fries from 2027-03-07 \{ default price 3.40 }
    item cola until 2027-03-06 \{ default price 1.50 }
    item cola until 2027-06-30 \{ default price 2.00 }
    item cola until 2027-03-05 \{ default price 1.00 }
    item soup on sat,sun \{ withdraw }
    item soup \{ default price 4.00; offer }
    """
  with_franchise(items: items, office: office, () => {
    expect run_command("menu f camden --on 2027-03-06") == printed("""
      Camden, Sat 2027-03-06, all day

        Classic burger (classic)         6.00  head office (default)
        Garden burger (garden)           9.00  head office (default)
        Fries (fries)                    3.20  00:00-11:00, 14:00-24:00: head office (default)
                                         2.00  11:00-14:00: head office (default)
        Cola (cola)                      1.50  head office (default)
        Soup (soup)               not offered  head office
      """)
  })
}

test "a dated rise reaches its author's prices that started earlier" with scenarios {
  items = """
    category drinks "Drinks" \{
      item beer "Beer"
      item wine "Wine"
      item cider "Cider"
    }
    """
  ana = """
    from 2028-02-01 \{ adjust +5% }
    during 17:00-19:00 \{ adjust -25% }
    item beer \{ price 6.00 }
    item wine from 2028-02-01 \{ price 8.00 }
    item cider on tue \{ price 4.00 }
    """
  with_franchise(items: items, ana: ana, () => {
    expect run_command("menu f camden --on 2028-02-29") == printed("""
      Camden, Tue 2028-02-29, all day

      Drinks
        Beer (beer)    6.30  00:00-17:00, 19:00-24:00: owner ana, adjusted by owner ana
                       4.73  17:00-19:00: owner ana, adjusted by owner ana
        Wine (wine)    8.00  00:00-17:00, 19:00-24:00: owner ana
                       6.00  17:00-19:00: owner ana, adjusted by owner ana
        Cider (cider)  4.20  00:00-17:00, 19:00-24:00: owner ana, adjusted by owner ana
                       3.15  17:00-19:00: owner ana, adjusted by owner ana
      """)
  })
}

test "late hours belong to the day on which they start, and --at runs into the next"
    with scenarios {
  office = """
    item classic \{ default price 8.00 }
    on fri during late \{ adjust +1.00 }
    on sat during late until 2027-03-06 \{ adjust +2.00 }
    from 2027-03-07 \{ lock spring at most 9.50 }
    """
  with_franchise(office: office, () => {
    expect run_command("menu f camden --on 2027-03-06") == printed("""
      Camden, Sat 2027-03-06, all day

        Classic burger (classic)   9.00  00:00-02:00: head office (default), adjusted by head office
                                   8.00  02:00-22:00: head office (default)
                                  10.00  22:00-24:00: head office (default), adjusted by head office
      """)
    expect run_command("menu f camden --at late --on 2027-03-06") == printed("""
      Camden, Sat 2027-03-06, 22:00-02:00

        Classic burger (classic)  10.00  22:00-24:00: head office (default), adjusted by head office
                                   8.00  00:00-02:00: head office (default)

      Notes
        classic, 00:00-02:00: head-office.rules:3 is rejected: 10.00 is outside lock spring (at most 9.50)
      """)
  })
}

test "an explanation lists the rules for other days as idle" with scenarios {
  office = """
    item classic \{ default price 8.00 }
    from 2027-03-01 \{ default adjust +5% }
    on sat,sun during lunch \{ lock weekend 6.00 to 9.00 }
    on mon-fri during lunch \{ adjust -20% }
    on sat during late \{ adjust +1.00 }
    """
  ana = """
    item classic \{ price 9.50 }
    item classic until 2027-02-28 \{ price 7.00 }
    """
  with_franchise(office: office, ana: ana, () => {
    expect run_command("explain f camden classic --on 2027-03-06 --at lunch") == printed("""
      Classic burger at Camden, Sat 2027-03-06, strongest rules first

      11:00-14:00
        Price: 8.40
          rejected  owners/ana.rules:1   item classic \{ price 9.50 }
                                         9.50 is outside lock weekend (6.00 to 9.00)
          won       head-office.rules:1  item classic \{ default price 8.00 }
          applied   head-office.rules:2  from 2027-03-01 \{ default adjust +5% }
                                         8.00 becomes 8.40
        Locks
          in force  head-office.rules:3  on sat,sun during lunch \{ lock weekend 6.00 to 9.00 }
        Offered: yes, as no rule withdraws it
        For other hours
          idle      head-office.rules:4  on mon-fri during lunch \{ adjust -20% }
                                         not on this day
          idle      head-office.rules:5  on sat during late \{ adjust +1.00 }
                                         only 22:00-02:00
          idle      owners/ana.rules:2   item classic until 2027-02-28 \{ price 7.00 }
                                         not on this day
      """)
  })
}

test "with no dated rules, a date only changes the first line" with scenarios {
  with_example(() => {
    command = each("menu f camden", "menu f camden --at 22:00-12:00", "explain f camden classic")
    expect run_command("{command} --on 2027-03-06") == CommandResult {
      exit_code: 0,
      stdout: run_command(command).stdout.replace("Street,", "Street, Sat 2027-03-06,"),
    }
  })
}

test "menu and explain ask for a date if any rule for the branch is dated" with scenarios {
  with_example(() => {
    selector = each("on sun", "on mon-sun", "from 2000-01-01", "item cola until 2999-12-31")
    write_file("f/regions/london.rules", "{selector} \{ adjust +0.50 }")
    expect run_command(each("menu f camden", "explain f camden classic --at lunch"))
      == refused(2, "regions/london.rules:1 is dated, so give a date with --on")
  })
}

test "a region's dated rule needs a date, and other branches' rules don't" with scenarios {
  office = `item classic { default price 8.00 }`
  north = `on sat { adjust +1.00 }`
  ana = `branch leeds on sun { withdraw }`
  bob = `from 2027-03-01 { price 9.00 }`
  with_franchise(office: office, north: north, ana: ana, bob: bob, () => {
    expect run_command("menu f camden") == printed("""
      Camden, all day

        Classic burger (classic)  8.00  head office (default)
      """)

    write_file("f/regions/london.rules", `on sun { adjust +0.50 }`)
    expect run_command("menu f camden")
      == refused(2, "regions/london.rules:1 is dated, so give a date with --on")
  })
}

test "a bad date on the command line exits with 2" with scenarios {
  with_example(() => {
    date = each("2027-02-29", "1999-12-31", "3000-01-01", "2027-3-6", "sat")
    expect run_command("{each("menu f camden", "explain f camden cola")} --on {date}")
      == refused(2, "--on takes a date from 2000-01-01 to 2999-12-31, not {date}")
    expect run_command("check f --from {date}")
      == refused(2, "--from takes a date from 2000-01-01 to 2999-12-31, not {date}")
  })
}
