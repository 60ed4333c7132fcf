// What a `round` does to a price, and what each command says of it.
import server/scenarios { run_command, write_file }
import ../main { printed, refused, with_franchise }

const food_and_drinks = """
  category food "Food" \{
    item classic "Classic burger"
    item garden "Garden burger" tag vegan
  }
  category drinks "Drinks" \{
    item coffee "Coffee"
    item cola "Cola"
  }
  """

const house_rules = """
  category food \{ default price 8.00 }
  category drinks \{ default price 2.50 }
  everything \{ default round .49,.99 }
  tag vegan during lunch \{ adjust -10% }
  """

const anas_rounds = """
  everything \{ round .00,.50 }
  item cola \{ round none }
  item garden \{ round none }
  """

const late_round = `category drinks on fri during 22:00-02:00 { round .00 }`

// Head office rounds by default and has one more rule, and London adds 5% by default.
fn with_rounding(more: Str, ana: Str, scene: fn()) {
  office = "{house_rules}\n{more}"
  london = `everything { default adjust +5% }`
  with_franchise(items: food_and_drinks, office: office, london: london, ana: ana, scene)
}

test "a menu shows each adjusted price at its nearest ending, and who rounded it" with scenarios {
  items = """
    item written "Written"
    item down "Down"
    item across "Across"
    item tie "Tie"
    item near "Near"
    item exact "Exact"
    item free "Free"
    """
  office = """
    everything \{ default price 8.00; default round .99,.49,.99 }
    item down \{ adjust -0.44 }
    item across \{ adjust -10% }
    item tie \{ adjust -0.26 }
    item near \{ adjust -0.27 }
    item exact \{ adjust -0.01 }
    item free \{ adjust -100% }
    """
  with_franchise(items: items, office: office, () => {
    expect run_command("menu f camden") == printed("""
      Camden, all day

        Written (written)  8.00  head office (default)
        Down (down)        7.49  head office (default), adjusted by head office, rounded by head office
        Across (across)    6.99  head office (default), adjusted by head office, rounded by head office
        Tie (tie)          7.99  head office (default), adjusted by head office, rounded by head office
        Near (near)        7.49  head office (default), adjusted by head office, rounded by head office
        Exact (exact)      7.99  head office (default), adjusted by head office
        Free (free)        0.00  head office (default), adjusted by head office
      """)
  })
}

test "the strongest round wins, and another owner's has no say" with scenarios {
  with_rounding(`item garden { round .95 }`, anas_rounds, () => {
    write_file("f/owners/bob.rules", `everything { round .25 }`)
    expect run_command("menu f camden") == printed("""
      Camden, all day

      Food
        Classic burger (classic)  8.50  head office (default), adjusted by region london, rounded by owner ana
        Garden burger (garden)    8.40  00:00-11:00, 14:00-24:00: head office (default), adjusted by region london
                                  7.95  11:00-14:00: head office (default), adjusted by region london, head office, rounded by head office

      Drinks
        Coffee (coffee)           2.50  head office (default), adjusted by region london, rounded by owner ana
        Cola (cola)               2.63  head office (default), adjusted by region london
      """)
  })
}

test "a dated round keeps to its days and hours, and needs a date" with scenarios {
  with_rounding("", late_round, () => {
    expect run_command("menu f camden --on 2027-03-06") == printed("""
      Camden, Sat 2027-03-06, all day

      Food
        Classic burger (classic)  8.49  head office (default), adjusted by region london, rounded by head office
        Garden burger (garden)    8.49  00:00-11:00, 14:00-24:00: head office (default), adjusted by region london, rounded by head office
                                  7.49  11:00-14:00: head office (default), adjusted by region london, head office, rounded by head office

      Drinks
        Coffee (coffee)           3.00  00:00-02:00: head office (default), adjusted by region london, rounded by owner ana
                                  2.63  02:00-24:00: head office (default), adjusted by region london
        Cola (cola)               3.00  00:00-02:00: head office (default), adjusted by region london, rounded by owner ana
                                  2.63  02:00-24:00: head office (default), adjusted by region london
      """)
    expect run_command("menu f camden")
      == refused(2, "owners/ana.rules:1 is dated, so give a date with --on")
    expect run_command("check f")
      == refused(2, "owners/ana.rules:1 is dated, so give a date with --from")
  })
}

test "an explanation shows the rounding after the price" with scenarios {
  with_rounding("", "", () => {
    expect run_command("explain f camden garden --at lunch") == printed("""
      Garden burger at Camden, strongest rules first

      11:00-14:00
        Price: 7.49
          applied   head-office.rules:4     tag vegan during lunch \{ adjust -10% }
                                            8.40 becomes 7.56
          applied   regions/london.rules:1  everything \{ default adjust +5% }
                                            8.00 becomes 8.40
          won       head-office.rules:1     category food \{ default price 8.00 }
        Rounding
          won       head-office.rules:3  everything \{ default round .49,.99 }
                                         7.56 becomes 7.49
        Offered: yes, as no rule withdraws it
      """)
  })
}

test "an explanation says why each other round is beaten" with scenarios {
  with_rounding(`item garden { round .95 }`, anas_rounds, () => {
    write_file("f/owners/bob.rules", `everything { round .25 }`)
    expect run_command("explain f camden garden --at 09:00") == printed("""
      Garden burger at Camden, strongest rules first

      09:00
        Price: 8.40
          applied   regions/london.rules:1  everything \{ default adjust +5% }
                                            8.00 becomes 8.40
          won       head-office.rules:1     category food \{ default price 8.00 }
        Rounding
          won       head-office.rules:5  item garden \{ round .95 }
                                         not rounded, as 7.95 is below 8.00
          beaten    owners/ana.rules:3   item garden \{ round none }
                                         head office has more authority than owner ana
          beaten    owners/ana.rules:1   everything \{ round .00,.50 }
                                         head office has more authority than owner ana
          beaten    head-office.rules:3  everything \{ default round .49,.99 }
                                         a default gives way to head-office.rules:5
        Offered: yes, as no rule withdraws it
        For other hours
          idle      head-office.rules:4  tag vegan during lunch \{ adjust -10% }
                                         only 11:00-14:00
      """)
  })
}

test "a round may win and change nothing, or be idle" with scenarios {
  with_franchise(items: food_and_drinks, office: house_rules, ana: late_round, () => {
    expect run_command("explain f camden coffee --on 2027-03-07 --at 01:00") == printed("""
      Coffee at Camden, Sun 2027-03-07, strongest rules first

      01:00
        Price: 2.50
          won       head-office.rules:2  category drinks \{ default price 2.50 }
        Rounding
          won       head-office.rules:3  everything \{ default round .49,.99 }
        Offered: yes, as no rule withdraws it
        For other hours
          idle      owners/ana.rules:1  category drinks on fri during 22:00-02:00 \{ round .00 }
                                        not on this day
      """)
  })
}

test "a price stays unrounded if its nearest ending is outside a lock" with scenarios {
  office = `item classic { default price 8.00; round .49,.99; lock range 6.00 to 9.00 }`
  with_franchise(office: office, ana: `everything { adjust -1.90 }`, () => {
    expect run_command("menu f camden") == printed("""
      Camden, all day

        Classic burger (classic)  6.10  head office (default), adjusted by owner ana
      """)
    expect run_command("explain f camden classic") == printed("""
      Classic burger at Camden, strongest rules first

      all day
        Price: 6.10
          applied   owners/ana.rules:1   everything \{ adjust -1.90 }
                                         8.00 becomes 6.10
          won       head-office.rules:1  item classic \{ default price 8.00 }
        Rounding
          won       head-office.rules:1  item classic \{ round .49,.99 }
                                         not rounded, as 5.99 is outside lock range (6.00 to 9.00)
        Locks
          in force  head-office.rules:1  item classic \{ lock range 6.00 to 9.00 }
        Offered: yes, as no rule withdraws it
      """)
    expect run_command("check f") == printed("no problems")
  })
}

test "a price stays unrounded if its nearest ending is free" with scenarios {
  items = `item dip "Dip" item sauce "Sauce" item water "Water" item bun "Bun"`
  office = """
    item dip \{ price 0.60 }
    item sauce \{ price 0.45; adjust +5% }
    item water \{ price 1.00; adjust -100% }
    item bun \{ price 1.00; adjust -50% }
    item dip during lunch \{ adjust -20% }
    """
  with_franchise(items: items, office: office, ana: `everything { round .00 }`, () => {
    expect run_command("menu f camden") == printed("""
      Camden, all day

        Dip (dip)      0.60  00:00-11:00, 14:00-24:00: head office
                       0.48  11:00-14:00: head office, adjusted by head office
        Sauce (sauce)  0.47  head office, adjusted by head office
        Water (water)  0.00  head office, adjusted by head office
        Bun (bun)      1.00  head office, adjusted by head office, rounded by owner ana
      """)
    expect run_command("explain f camden sauce") == printed("""
      Sauce at Camden, strongest rules first

      all day
        Price: 0.47
          applied   head-office.rules:2  item sauce \{ adjust +5% }
                                         0.45 becomes 0.47
          won       head-office.rules:2  item sauce \{ price 0.45 }
        Rounding
          won       owners/ana.rules:1  everything \{ round .00 }
                                        not rounded, as it would be free
        Offered: yes, as no rule withdraws it
      """)
    expect run_command("check f") == printed("no problems")
  })
}

test "a price stays unrounded if its nearest ending would reverse its adjustment" with scenarios {
  items = """
    item coffee "Coffee"
    item wrap "Wrap"
    item pie "Pie"
    item salad "Salad"
    item classic "Classic"
    """
  office = """
    everything \{ default round .99 }
    item coffee \{ price 2.60 }
    item coffee during lunch
    \{
      adjust -3%
    }
    item wrap \{ price 4.50; adjust +5%; round .49,.99 }
    item pie \{ price 7.99; adjust -3% }
    item salad \{ price 8.00; adjust +1; adjust -1 }
    item classic \{ price 8.00; adjust +10%; lock cap at most 8.90 }
    """
  with_franchise(items: items, office: office, () => {
    expect run_command("menu f camden") == printed("""
      Camden, all day

        Coffee (coffee)    2.60  00:00-11:00, 14:00-24:00: head office
                           2.52  11:00-14:00: head office, adjusted by head office
        Wrap (wrap)        4.73  head office, adjusted by head office
        Pie (pie)          7.99  head office, adjusted by head office, rounded by head office
        Salad (salad)      7.99  head office, adjusted by head office, rounded by head office
        Classic (classic)  8.80  head office, adjusted by head office
      """)
    expect run_command("check f") == printed("no problems")
  })
}

test "an explanation gives one reason for not rounding, and a lock before a reversal"
    with scenarios {
  office = """
    item coffee \{ price 2.60; round .99 }
    during 11:00-15:00 \{ adjust -3% }
    during 14:00-15:00 \{ lock cap at most 2.90 }
    item coffee during 15:00-17:00 \{ adjust +0.10; round .50 }
    """
  with_franchise(items: `item coffee "Coffee"`, office: office, () => {
    expect run_command("explain f camden coffee --at 11:00-17:00") == printed("""
      Coffee at Camden, strongest rules first

      11:00-14:00
        Price: 2.52
          won       head-office.rules:1  item coffee \{ price 2.60 }
          applied   head-office.rules:2  during 11:00-15:00 \{ adjust -3% }
                                         2.60 becomes 2.52
        Rounding
          won       head-office.rules:1  item coffee \{ round .99 }
                                         not rounded, as 2.99 is above 2.60
        Offered: yes, as no rule withdraws it

      14:00-15:00
        Price: 2.52
          won       head-office.rules:1  item coffee \{ price 2.60 }
          applied   head-office.rules:2  during 11:00-15:00 \{ adjust -3% }
                                         2.60 becomes 2.52
        Rounding
          won       head-office.rules:1  item coffee \{ round .99 }
                                         not rounded, as 2.99 is outside lock cap (at most 2.90)
        Locks
          in force  head-office.rules:3  during 14:00-15:00 \{ lock cap at most 2.90 }
        Offered: yes, as no rule withdraws it

      15:00-17:00
        Price: 2.70
          applied   head-office.rules:4  item coffee during 15:00-17:00 \{ adjust +0.10 }
                                         2.60 becomes 2.70
          won       head-office.rules:1  item coffee \{ price 2.60 }
        Rounding
          won       head-office.rules:4  item coffee during 15:00-17:00 \{ round .50 }
                                         not rounded, as 2.50 is below 2.60
          beaten    head-office.rules:1  item coffee \{ round .99 }
                                         head-office.rules:4 is more specific
        Offered: yes, as no rule withdraws it
      """)
  })
}

test "check reports a round that selects no item" with scenarios {
  with_rounding(`category drinks tag vegan { round .95 }`, "", () => {
    expect run_command("check f") == printed("head-office.rules:5: selects no item", exit_code: 1)
  })
}

test "a bad ending is a mistake in its file" with scenarios {
  with_rounding("", "item cola \{ price 2.80 }\neverything \{ round .49,.5 }", () => {
    expect run_command("menu f camden") == refused(
      1,
      "owners/ana.rules:2: expected `none` or endings such as .49,.99, but found `.49,.5`",
    )
  })
}
