// Which adjustments reach a price, and which of those apply.
import server/scenarios { run_command }
import ../main { printed, with_franchise }

const lunch_discount = """
  item classic \{ default price 8.00; lock range 6.00 to 9.00 }
  during lunch \{ adjust -20% }
  """

test "an owner's discount doesn't cancel head office's" with scenarios {
  with_franchise(office: lunch_discount, ana: `item classic { adjust -0.60 }`, () => {
    expect run_command("menu f camden") == printed("""
      Camden, all day

        Classic burger (classic)  7.40  00:00-11:00, 14:00-24:00: head office (default), adjusted by owner ana
                                  6.40  11:00-14:00: head office (default), adjusted by head office

      Notes
        classic, 11:00-14:00: owners/ana.rules:1 is rejected: 5.92 is outside lock range (6.00 to 9.00)
      """)
  })
}

test "a step may lie outside a lock if the price lands inside" with scenarios {
  with_franchise(office: lunch_discount, ana: `item classic during lunch { adjust +2.00 }`, () => {
    expect run_command("explain f camden classic --at lunch") == printed("""
      Classic burger at Camden, strongest rules first

      11:00-14:00
        Price: 8.00
          applied   head-office.rules:2  during lunch \{ adjust -20% }
                                         10.00 becomes 8.00
          applied   owners/ana.rules:1   item classic during lunch \{ adjust +2.00 }
                                         8.00 becomes 10.00
          won       head-office.rules:1  item classic \{ default price 8.00 }
        Locks
          in force  head-office.rules:1  item classic \{ lock range 6.00 to 9.00 }
        Offered: yes, as no rule withdraws it
      """)
  })
}

test "two discounts together bring head office's price under a cap" with scenarios {
  office = """
    item classic \{ default price 11.00 }
    during lunch \{ lock cap at most 9.00; adjust -1.00 }
    """
  with_franchise(office: office, london: `during lunch { adjust -1.00 }`, () => {
    expect run_command("explain f camden classic --at lunch") == printed("""
      Classic burger at Camden, strongest rules first

      11:00-14:00
        Price: 9.00
          applied   head-office.rules:2     during lunch \{ adjust -1.00 }
                                            10.00 becomes 9.00
          applied   regions/london.rules:1  during lunch \{ adjust -1.00 }
                                            11.00 becomes 10.00
          won       head-office.rules:1     item classic \{ default price 11.00 }
        Locks
          in force  head-office.rules:2  during lunch \{ lock cap at most 9.00 }
        Offered: yes, as no rule withdraws it
      """)
  })
}

test "an adjustment that was set aside comes back if it fits with those kept so far"
    with scenarios {
  office = """
    item classic \{ default price 8.00; lock range 6.00 to 9.00 }
    during lunch \{ adjust -50% }
    """
  ana = """
    everything \{ adjust -0.50 }
    item classic \{ adjust +1.00 }
    """
  with_franchise(office: office, london: `everything { adjust +10% }`, ana: ana, () => {
    expect run_command("explain f camden classic --at lunch") == printed("""
      Classic burger at Camden, strongest rules first

      11:00-14:00
        Price: 8.25
          rejected  head-office.rules:2     during lunch \{ adjust -50% }
                                            4.00 is outside lock range (6.00 to 9.00)
          applied   regions/london.rules:1  everything \{ adjust +10% }
                                            7.50 becomes 8.25
          rejected  owners/ana.rules:2      item classic \{ adjust +1.00 }
                                            9.90 is outside lock range (6.00 to 9.00)
          applied   owners/ana.rules:1      everything \{ adjust -0.50 }
                                            8.00 becomes 7.50
          won       head-office.rules:1     item classic \{ default price 8.00 }
        Locks
          in force  head-office.rules:1  item classic \{ lock range 6.00 to 9.00 }
        Offered: yes, as no rule withdraws it
      """)
  })
}

test "the weaker discount gives way if together they would go below zero" with scenarios {
  office = """
    item classic \{ default price 8.00 }
    during lunch \{ adjust -5.00 }
    """
  with_franchise(office: office, ana: `item classic { adjust -4.00 }`, () => {
    expect run_command("explain f camden classic --at lunch") == printed("""
      Classic burger at Camden, strongest rules first

      11:00-14:00
        Price: 3.00
          applied   head-office.rules:2  during lunch \{ adjust -5.00 }
                                         8.00 becomes 3.00
          rejected  owners/ana.rules:1   item classic \{ adjust -4.00 }
                                         the price would be below zero
          won       head-office.rules:1  item classic \{ default price 8.00 }
        Offered: yes, as no rule withdraws it
      """)
  })
}

test "a timed adjustment reaches its author's price for longer hours" with scenarios {
  items = """
    category bar "Bar" tag alcohol \{
      item beer "Beer"
      item cider "Cider"
      item wine "Wine"
      item gin "Gin"
      item rum "Rum"
    }
    """
  office = """
    category bar \{ default price 4.00 }
    item gin \{ price 7.00 }
    """
  ana = """
    item beer \{ price 6.00 }
    item cider during happy \{ price 5.00 }
    item wine during 16:00-23:00 \{ price 8.00 }
    everything \{ adjust +5% }
    tag alcohol during happy \{ adjust -25% }
    """
  with_franchise(items: items, office: office, ana: ana, () => {
    expect run_command("menu f camden --at happy") == printed("""
      Camden, 17:00-19:00

      Bar
        Beer (beer)    4.50  owner ana, adjusted by owner ana
        Cider (cider)  5.00  owner ana
        Wine (wine)    6.00  owner ana, adjusted by owner ana
        Gin (gin)      7.00  head office
        Rum (rum)      3.15  head office (default), adjusted by owner ana
      """)
  })
}

test "a timed adjustment keeps its rank below the price that it reaches" with scenarios {
  office = """
    item classic \{ default price 10.00 }
    during lunch \{ default adjust -20%; lock cap at most 9.00 }
    everything \{ default adjust +1.00 }
    """
  with_franchise(office: office, ana: `everything { adjust +0.50 }`, () => {
    expect run_command("explain f camden classic --at lunch") == printed("""
      Classic burger at Camden, strongest rules first

      11:00-14:00
        Price: 8.50
          applied   owners/ana.rules:1   everything \{ adjust +0.50 }
                                         8.00 becomes 8.50
          won       head-office.rules:1  item classic \{ default price 10.00 }
          applied   head-office.rules:2  during lunch \{ default adjust -20% }
                                         10.00 becomes 8.00
          beaten    head-office.rules:3  everything \{ default adjust +1.00 }
                                         head-office.rules:1 is more specific
        Locks
          in force  head-office.rules:2  during lunch \{ lock cap at most 9.00 }
        Offered: yes, as no rule withdraws it
      """)
  })
}
