// The command's report with --cutover: which invoices count, what's handed over, and when a held
// customer can move.
import server/scenarios { write_file }
import ./main { clearing, holding, run_on, with_tool }

test "a difference before the cutover holds nobody" with scenarios {
  rows = """
    2025-01-01,acme,subscribe,team,5,
    2025-01-11,acme,add_users,,2,
    2026-01-01,bolt,subscribe,team,1,
    2026-01-05,bolt,downgrade,basic,,
    2026-01-20,bolt,upgrade,business,,
    2026-03-10,bolt,upgrade,team,,
    2026-04-02,bolt,downgrade,basic,,2026-12-01
    2026-07-15,cask,subscribe,basic,3,
    """
  expected = """
    3 of 3 customers can be moved over on 2026-07-15.

    move acme
      Handed over after acme-2026-0019: team, 7 users, credit 0.00.
    move bolt
      Handed over after bolt-2026-0007: team, 1 user, credit 0.00.
      Keeps line 8: scheduled a downgrade to basic on 2026-04-02.
    move cask
    """
  with_tool(() => {
    expect run_on(rows, "--cutover 2026-07-15") == clearing(expected)
  })
}

test "a row before the cutover counts if its invoice does" with scenarios {
  rows = """
    2026-04-14,acme,subscribe,team,1,
    2026-04-15,bolt,subscribe,team,1,
    2026-05-25,acme,add_users,,1,
    2026-05-25,bolt,add_users,,1,
    """
  expected = """
    1 of 2 customers can be moved over on 2026-06-15.

    move acme
      Handed over after acme-2026-0003: team, 2 users, credit 0.00.

    hold bolt
      Handed over after bolt-2026-0002: team, 1 user, credit 0.00.
      Then line 5: added 1 user on 2026-05-25.
      Invoice bolt-2026-0003 of 2026-06-15 is the first to differ.
      Foreseen 21 days ahead, after line 5: added 1 user on 2026-05-25.
                     old    new
      part period  42.00  40.64
      credit used  21.00  20.32
      due          81.00  80.32
      Can move from 2026-06-16.
    """
  with_tool(() => {
    expect run_on(rows, "--cutover 2026-06-15") == holding(expected)
  })
}

test "the rows between a handover and the cutover are listed" with scenarios {
  rows = """
    2026-04-01,acme,subscribe,team,8,
    2026-04-11,acme,pause,,,
    2026-06-05,acme,resume,,,
    2026-06-05,acme,add_users,,20,
    2026-04-01,bolt,subscribe,team,2,
    2026-06-01,bolt,add_users,,1,
    2026-06-14,bolt,downgrade,basic,,2026-06-14
    2026-06-15,bolt,add_users,,4,
    """
  expected = """
    2 of 2 customers can be moved over on 2026-06-15.

    move acme
      Handed over after acme-2026-0003: team, 8 users, credit 160.00.
      Keeps line 3: paused on 2026-04-11.
      Then line 4: resumed on 2026-06-05.
      Then line 5: added 20 users on 2026-06-05.
    move bolt
      Handed over after bolt-2026-0003: team, 2 users, credit 0.00.
      Then line 7: added 1 user on 2026-06-01.
      Then line 8: scheduled a downgrade to basic on 2026-06-14.
    """
  with_tool(() => {
    expect run_on(rows, "--cutover 2026-06-15") == clearing(expected)
  })
}

test "a handover on a leap day keeps the billing day, and not a pause that ends then"
    with scenarios {
  rows = """
    2027-12-31,acme,subscribe,team,2,
    2028-03-11,acme,add_users,,1,
    2027-12-31,bolt,subscribe,team,1,
    2028-01-31,bolt,pause,,,2028-02-29
    """
  expected = """
    1 of 2 customers can be moved over on 2028-03-01.

    move bolt
      Handed over after bolt-2028-0003: team, 1 user, credit 0.00.

    hold acme
      Handed over after acme-2028-0003: team, 2 users, credit 0.00.
      Invoice acme-2028-0004 of 2028-03-31 is the first to differ.
      Foreseen 20 days ahead, after line 3: added 1 user on 2028-03-11.
                      old     new
      part period   60.00   58.06
      credit used   40.00   38.70
      due          110.00  109.36
      Can move from 2028-04-01.
    """
  with_tool(() => {
    expect run_on(rows, "--cutover 2028-03-01") == holding(expected)
  })
}

test "credit is handed over in full, though it was too much" with scenarios {
  rows = """
    2025-12-31,dune,subscribe,business,10,
    2025-12-31,dune,pause,,,
    2026-03-21,dune,resume,,,
    """
  expected = """
    0 of 1 customer can be moved over on 2026-03-10.

    hold dune
      Handed over after dune-2026-0003: business, 10 users, credit 640.66.
      Keeps line 3: paused on 2025-12-31.
      Invoice dune-2026-0004 of 2026-03-31 is the first to differ.
      Foreseen 10 days ahead, after line 4: resumed on 2026-03-21.
                      old     new
      part period  206.66  200.00
      due          186.00  179.34
      Can move from 2026-04-01.
    """
  with_tool(() => {
    expect run_on(rows, "--cutover 2026-03-10") == holding(expected)
  })
}

test "a dropped downgrade is foreseen at the handover" with scenarios {
  rows = """
    2026-04-01,cask,subscribe,team,8,
    2026-04-02,cask,downgrade,basic,,2026-10-01
    2026-06-16,cask,upgrade,business,,
    2026-09-16,cask,add_users,,2,
    """
  expected = """
    0 of 1 customer can be moved over on 2026-07-15.

    hold cask
      Handed over after cask-2026-0004: business, 8 users, credit 0.00.
      Drops line 3: scheduled a downgrade to basic on 2026-04-02.
      Invoice cask-2026-0007 of 2026-10-01 is the first to differ.
      Foreseen at the handover.
      Changed after line 5: added 2 users on 2026-09-16.
                  old       new
      plan      basic  business
      renewal   90.00    620.00
      due      152.00    682.00
      Can move from 2026-10-02.
    """
  with_tool(() => {
    expect run_on(rows, "--cutover 2026-07-15") == holding(expected)
  })
}

// echo's plan has changed again since, and fern's second downgrade replaced the first.
test "an upgrade that the older module undid is named at the handover" with scenarios {
  rows = """
    2026-04-01,cask,subscribe,team,8,
    2026-04-02,cask,downgrade,basic,,2026-10-01
    2026-06-16,cask,upgrade,business,,
    2026-04-01,dune,subscribe,team,1,
    2026-04-02,dune,downgrade,basic,,
    2026-04-16,dune,upgrade,business,,
    2026-09-16,dune,pause,,,
    2026-04-01,echo,subscribe,team,1,
    2026-04-02,echo,downgrade,basic,,
    2026-04-16,echo,upgrade,business,,
    2026-06-16,echo,upgrade,team,,
    2026-07-10,echo,downgrade,basic,,
    2026-04-01,fern,subscribe,team,1,
    2026-04-02,fern,downgrade,basic,,
    2026-04-16,fern,upgrade,business,,
    2026-04-20,fern,downgrade,basic,,
    """
  expected = """
    4 of 4 customers can be moved over on 2026-10-02.

    move cask
      Handed over after cask-2026-0007: basic, 8 users, credit 0.00.
      Lost line 4: upgraded to business on 2026-06-16.
    move dune
      Handed over after dune-2026-0007: basic, 1 user, credit 4.50.
      Lost line 7: upgraded to business on 2026-04-16.
      Keeps line 8: paused on 2026-09-16.
    move echo
      Handed over after echo-2026-0007: basic, 1 user, credit 0.00.
    move fern
      Handed over after fern-2026-0007: basic, 1 user, credit 0.00.
    """
  with_tool(() => {
    expect run_on(rows, "--cutover 2026-10-02") == clearing(expected)
  })
}

test "an upgrade stays lost beside a newer downgrade, or an upgrade after the handover"
    with scenarios {
  rows = """
    2026-04-01,acme,subscribe,team,2,
    2026-04-02,acme,downgrade,basic,,
    2026-04-16,acme,upgrade,business,,
    2026-07-11,acme,upgrade,team,,
    2026-04-01,bolt,subscribe,business,1,
    2026-04-02,bolt,downgrade,team,,
    2026-04-16,bolt,upgrade,gold,,
    2026-06-10,bolt,downgrade,basic,,2026-12-01
    """
  expected = """
    1 of 2 customers can be moved over on 2026-07-15.

    move bolt
      Handed over after bolt-2026-0004: team, 1 user, credit 0.00.
      Lost line 8: upgraded to gold on 2026-04-16.
      Keeps line 9: scheduled a downgrade to basic on 2026-06-10.

    hold acme
      Handed over after acme-2026-0004: basic, 2 users, credit 0.00.
      Lost line 4: upgraded to business on 2026-04-16.
      Then line 5: upgraded to team on 2026-07-11.
      Invoice acme-2026-0005 of 2026-08-01 is the first to differ.
      Foreseen 21 days ahead, after line 5: upgraded to team on 2026-07-11.
                     old    new
      part period  42.00  40.64
      credit used  12.60  12.19
      due          89.40  88.45
      Can move from 2026-08-02.
    """
  with_tool(() => {
    write_file("plans", "plan,price\nbasic,9.00\nteam,30.00\nbusiness,62.00\ngold,90.00\n")
    expect run_on(rows, "--cutover 2026-07-15") == holding(expected)
  })
}

test "a later row puts off a move, and a late signup has no handover" with scenarios {
  rows = """
    2026-04-01,echo,subscribe,business,1,
    2026-04-05,echo,downgrade,team,,2027-03-01
    2026-04-16,echo,pause,,,2026-08-22
    2026-12-22,echo,add_users,,1,
    2026-07-01,fern,subscribe,business,1,
    2026-07-22,fern,add_users,,1,
    """
  expected = """
    0 of 2 customers can be moved over on 2026-06-10.

    hold echo
      Handed over after echo-2026-0003: business, 1 user, credit 31.00.
      Keeps line 3: scheduled a downgrade to team on 2026-04-05.
      Keeps line 4: paused on 2026-04-16.
      Invoice echo-2026-0006 of 2026-09-01 is the first to differ.
      Foreseen at the handover.
                     old    new
      part period  20.66  20.00
      due          51.66  51.00
      Can move from 2027-01-02.

    hold fern
      Invoice fern-2026-0002 of 2026-08-01 is the first to differ.
      Foreseen 10 days ahead, after line 7: added 1 user on 2026-07-22.
                      old     new
      part period   41.33   40.00
      credit used   20.66   20.00
      due          144.67  144.00
      Can move from 2026-08-02.
    """
  with_tool(() => {
    expect run_on(rows, "--cutover 2026-06-10") == holding(expected)
  })
}

test "the date that a customer can move from is printed, though it's after 2099" with scenarios {
  rows = """
    2099-04-01,acme,subscribe,team,1,
    2099-04-16,acme,pause,,,2109-12-16
    """
  expected = """
    0 of 1 customer can be moved over on 2099-12-31.

    hold acme
      Handed over after acme-2099-0009: team, 1 user, credit 15.00.
      Keeps line 3: paused on 2099-04-16.
      Invoice acme-2110-0130 of 2110-01-01 is the first to differ.
      Foreseen at the handover.
                     old    new
      part period  16.00  15.48
      due          31.00  30.48
      Can move from 2110-01-02.
    """
  with_tool(() => {
    expect run_on(rows, "--cutover 2099-12-31") == holding(expected)
  })
}
