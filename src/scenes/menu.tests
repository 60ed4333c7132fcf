// What `menu` prints.
import server/scenarios { run_command }
import ../main { printed, small_tree, with_example, with_franchise }

test "a menu shows each price through the day, and what was rejected" with scenarios {
  with_example(() => {
    expect run_command("menu f camden") == printed("""
      Camden High Street, all day

      Food / Burgers
        Classic burger (classic)         9.50  00:00-11:00, 14:00-24:00: owner ana
                                         8.40  11:00-14:00: head office (default), adjusted by region london
        Garden burger (garden)           8.40  00:00-11:00, 14:00-24:00: head office (default), adjusted by region london
                                         7.56  11:00-14:00: head office (default), adjusted by region london, head office

      Food / Breakfast
        Porridge (porridge)       not offered  00:00-06:00, 11:00-24:00: head office
                                         3.68  06:00-11:00: head office (default), adjusted by region london

      Drinks
        Coffee (coffee)                  3.00  region london
        Cola (cola)                      2.80  00:00-11:00, 14:00-24:00: owner ana
                                         2.52  11:00-14:00: owner ana, adjusted by head office

      Notes
        classic, 11:00-14:00: owners/ana.rules:1 is rejected: 9.50 is outside lock lunch-range (6.00 to 9.00)
      """)
  })
}

test "a menu can be for a time, some hours or a period" with scenarios {
  with_example(() => {
    expect run_command("menu f leeds --at 13:59") == printed("""
      Leeds Station, 13:59

      Food / Burgers
        Classic burger (classic)         8.00  head office (default)
        Garden burger (garden)           7.20  head office (default), adjusted by head office

      Food / Breakfast
        Porridge (porridge)       not offered  head office

      Drinks
        Coffee (coffee)                  2.80  owner ana
        Cola (cola)               not offered  owner ana
      """)
    lunch = run_command("menu f leeds --at lunch")
    expect lunch.stdout.starts_with("Leeds Station, 11:00-14:00\n")
    expect run_command("menu f leeds --at 11:00-14:00") == lunch
  })
}

test "a menu lists each item that has no price, and explain says that none is set" with scenarios {
  office = """
    category food \{ default price 8.00 }
    item soup during lunch \{ lock cap at most 5.00 }
    item classic \{ default withdraw }
    """
  london = `tag hot { default adjust +5% }`
  ana = """
    item classic branch camden \{ offer }
    item soup \{ price 6.00 }
    item cola \{ adjust -10% }
    """
  with_franchise(items: small_tree, office: office, london: london, ana: ana, () => {
    expect run_command("menu f camden") == printed("""
      Camden, all day

      Food / Burgers
        Classic (classic)      8.40  head office (default), adjusted by region london

      Food
        Soup (soup)            6.00  00:00-11:00, 14:00-24:00: owner ana
                           no price  11:00-14:00: see the notes

        Cola (cola)        no price  see the notes

      Notes
        soup, 11:00-14:00: head-office.rules:1 is rejected: 8.00 is outside lock cap (at most 5.00)
        soup, 11:00-14:00: owners/ana.rules:2 is rejected: 6.00 is outside lock cap (at most 5.00)
        soup, 11:00-14:00: offered, but has no price
        cola, all day: offered, but has no price
      """)
    expect run_command("explain f camden cola") == printed("""
      Cola at Camden, strongest rules first

      all day
        Price: none, as no rule sets one
          unused    owners/ana.rules:3  item cola \{ adjust -10% }
                                        there's no price to adjust
        Offered: yes, as no rule withdraws it
      """)
  })
}
