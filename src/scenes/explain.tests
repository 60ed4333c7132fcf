// What `explain` prints.
import server/scenarios { run_command, write_file }
import ../main { printed, refused, small_tree, with_example, with_franchise }

test "an owner sees why her lunch price isn't the one she entered" with scenarios {
  with_example(() => {
    expect run_command("explain f camden classic") == printed("""
      Classic burger at Camden High Street, strongest rules first

      00:00-11:00, 14:00-24:00
        Price: 9.50
          won       owners/ana.rules:1      item classic branch camden \{ price 9.50 }
          beaten    regions/london.rules:1  category food \{ default adjust +5% }
                                            a default gives way to owners/ana.rules:1
          beaten    head-office.rules:1     category burgers \{ default price 8.00 }
                                            a default gives way to owners/ana.rules:1
        Offered: yes, as no rule withdraws it

      11:00-14:00
        Price: 8.40
          rejected  owners/ana.rules:1      item classic branch camden \{ price 9.50 }
                                            9.50 is outside lock lunch-range (6.00 to 9.00)
          applied   regions/london.rules:1  category food \{ default adjust +5% }
                                            8.00 becomes 8.40
          won       head-office.rules:1     category burgers \{ default price 8.00 }
        Locks
          in force  head-office.rules:9  category burgers during lunch \{ lock lunch-range 6.00 to 9.00 }
        Offered: yes, as no rule withdraws it
      """)
    expect run_command("explain f camden pizza") == refused(2, "there's no item pizza")
  })
}

test "a beaten rule says on what ground, and a rule for other hours says when" with scenarios {
  with_example(() => {
    write_file("f/head-office.rules", "")
    write_file(
      "f/regions/london.rules",
      """
        item coffee \{ price 3.10 }
        item coffee \{ price 3.00 }
        category drinks \{ price 2.90; withdraw }
        """,
    )
    write_file(
      "f/owners/ana.rules",
      """
        item coffee \{ price 2.00; offer }
        during breakfast \{ price 1.00 }
        """,
    )
    expect run_command("explain f camden coffee --at lunch") == printed("""
      Coffee at Camden High Street, strongest rules first

      11:00-14:00
        Price: 3.00
          won       regions/london.rules:2  item coffee \{ price 3.00 }
          beaten    regions/london.rules:1  item coffee \{ price 3.10 }
                                            regions/london.rules:2 is as specific, and comes later
          beaten    regions/london.rules:3  category drinks \{ price 2.90 }
                                            regions/london.rules:2 is more specific
          beaten    owners/ana.rules:1      item coffee \{ price 2.00 }
                                            region london has more authority than owner ana
        Offered: no
          won       regions/london.rules:3  category drinks \{ withdraw }
          beaten    owners/ana.rules:1      item coffee \{ offer }
                                            region london has more authority than owner ana
        For other hours
          idle      owners/ana.rules:2  during breakfast \{ price 1.00 }
                                        only 06:00-11:00
      """)
  })
}

test "an explanation says why there's no price" with scenarios {
  with_example(() => {
    write_file("f/head-office.rules", `everything { lock floor at least 5 }`)
    unpriced = run_command("explain f soho classic").stdout
    expect unpriced.contains("Price: none, as no rule sets one\n    unused ")
    rejected = run_command("explain f soho coffee").stdout
    expect rejected.contains("Price: none, as every price is rejected")
    expect rejected.contains("3.00 is outside lock floor (at least 5.00)")
  })
}

test "an explanation shows the offers that lost, even if every price is rejected" with scenarios {
  office = """
    item classic \{ default withdraw }
    category food \{ lock range 6.00 to 9.00 }
    """
  ana = """
    item classic \{ adjust -10%; price 5.00 }
    item classic \{ offer }
    item classic \{ withdraw }
    """
  with_franchise(items: small_tree, office: office, ana: ana, () => {
    expect run_command("explain f leeds classic --at lunch") == printed("""
      Classic at Leeds, strongest rules first

      11:00-14:00
        Price: none, as every price is rejected
          rejected  owners/ana.rules:1  item classic \{ price 5.00 }
                                        5.00 is outside lock range (6.00 to 9.00)
          unused    owners/ana.rules:1  item classic \{ adjust -10% }
                                        there's no price to adjust
        Locks
          in force  head-office.rules:2  category food \{ lock range 6.00 to 9.00 }
        Offered: no
          won       owners/ana.rules:3   item classic \{ withdraw }
          beaten    owners/ana.rules:2   item classic \{ offer }
                                         owners/ana.rules:3 is as specific, and comes later
          beaten    head-office.rules:1  item classic \{ default withdraw }
                                         a default gives way to owners/ana.rules:3
      """)
  })
}
