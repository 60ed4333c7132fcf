// Which commands a mistake or a missing file stops, and which it doesn't.
import server/scenarios { read_file, run_command, write_file }
import ../main { printed, refused, small_tree, with_example, with_franchise }

test "a mistake in a file exits with 1, and one on the command line with 2" with scenarios {
  with_example(() => {
    expect run_command("menu f york") == refused(2, "there's no branch york")
    expect run_command("menu nowhere york") == refused(2, "nowhere: no such file or folder")
    expect run_command("menu f soho --at 25:00") == refused(
      2,
      "--at takes a time such as 09:30, hours such as 11:00-14:00 or a period, not 25:00",
    )
    expect run_command("menu f").exit_code == 2

    write_file("f/owners/ana.rules", "\nitem classic \{ price 9,50 }")
    expect run_command("menu f camden")
      == refused(1, "owners/ana.rules:2: expected a price such as 9.50, but found `9,50`")
  })
}

test "a file that can't be used stops just the branches that need it" with scenarios {
  with_example(() => {
    leeds = run_command("menu f leeds")
    write_file("f/regions/london.rules", [0xff])
    expect run_command("menu f camden") == refused(2, "f/regions/london.rules: it isn't UTF-8 text")
    expect run_command("explain f soho cola") == run_command("menu f camden")
    expect run_command("menu f leeds") == leeds

    write_file("f/franchise.menu", "\nitem tea \" \"")
    expect run_command(each("menu f leeds", "explain f leeds tea", "check f"))
      == refused(1, "franchise.menu:2: expected a title in quotes, but found `\" \"`")
  })
}

test "only head office needs a file of rules, and titles can't control the terminal"
    with scenarios {
  with_example(() => {
    write_file("g/franchise.menu", "branch a \"A\u{1b}[2J\" region r owner o item tea \"Tea\"")
    expect run_command("menu g a") == refused(2, "g/head-office.rules: no such file or folder")
    write_file("g/head-office.rules", "")
    expect run_command("menu g a") == printed("""
      A\u{fffd}[2J, all day

        Tea (tea)  no price  see the notes

      Notes
        tea, all day: offered, but has no price
      """)
  })
}

test "a lock after a comment holds in a file whose lines end with CR" with scenarios {
  with_example(() => {
    before = run_command("menu f camden")
    rules = read_file("f/head-office.rules") else panic("the example has this file")
    write_file("f/head-office.rules", rules.replace("\n", "\r"))
    expect run_command("menu f camden") == before
  })
}

test "a selector that's left without its block doesn't narrow the next line's lock" with scenarios {
  office = """
    everything \{ default price 2.50 }
    item cola # \{ withdraw }
    during lunch \{ lock cap at most 9.00 }
    """
  items = `item coffee "Coffee" item cola "Cola"`
  with_franchise(items: items, office: office, ana: `item coffee { price 15.00 }`, () => {
    mistake = "head-office.rules:2: a selector must be on one line"
    expect run_command("check f") == printed(mistake, exit_code: 1)
    expect run_command(each("menu f camden", "explain f camden coffee")) == refused(1, mistake)
  })
}

test "nothing in another owner's file changes a menu" with scenarios {
  with_example(() => {
    before = run_command("menu f camden")
    theirs: [[u8]] = [`everything { price 1 }`, `branch camden { withdraw }`, "nonsense", [0xff]]
    for bytes in theirs {
      write_file("f/owners/bob.rules", bytes)
      expect run_command("menu f camden") == before
    }
  })
}

test "a seller's rules for a branch that's gone are listed by check, and stop no menu"
    with scenarios {
  office = """
    item classic \{ default price 8.00 }
    item cola \{ default price 2.50 }
    item classic during lunch \{ lock cap at most 9.00 }
    """
  ana = """
    item cola branch york \{ withdraw }
    item cola \{ price 2.80 }
    item classic \{ price 9.50 }
    """
  london = `branch york on sun { adjust +5% }`
  branches = """
    branch camden "Camden" region london owner ana
    branch york "York" region north owner bob
    """
  items = `item classic "Classic" item cola "Cola"`
  with_franchise(branches: branches, items: items, office: office, london: london, ana: ana, () => {
    problem = "classic, 11:00-14:00: owners/ana.rules:3 is rejected: "
      + "9.50 is outside lock cap (at most 9.00)"
    expect run_command("menu f camden") == printed("""
      Camden, all day

        Classic (classic)  9.50  00:00-11:00, 14:00-24:00: owner ana
                           8.00  11:00-14:00: head office (default)
        Cola (cola)        2.80  owner ana

      Notes
        {problem}
      """)
    expect run_command("check f") == printed(
      """
        regions/london.rules:1: region london has no say over york
        owners/ana.rules:1: owner ana has no say over york
        camden: {problem}
        """,
      exit_code: 1,
    )
  })
}

test "a rule for someone else's branch stops a menu if it's also a mistake" with scenarios {
  office = `everything { default price 8.00 }`
  ana = """
    item cola \{ price 2.80 }
    branch soho \{ lock cap at most 9.00 }
    """
  with_franchise(items: small_tree, office: office, ana: ana, () => {
    expect run_command("menu f camden")
      == refused(1, "owners/ana.rules:2: only head office can set a lock")
  })
}
