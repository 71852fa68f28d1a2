// The command's report with --grace-days: which days are free, and how they meet downgrades, pauses
// and a cutover.
import server/scenarios
import ./main { holding, run_on, with_tool }

test "a change is free on a grace day, but not the day before or on a billing date" with scenarios {
  rows = """
    2026-03-01,acme,subscribe,team,2,
    2026-03-01,bolt,subscribe,team,2,
    2026-03-01,cask,subscribe,team,2,
    2026-03-01,dune,subscribe,team,2,
    2026-04-01,dune,upgrade,business,,
    2026-04-27,acme,upgrade,business,,
    2026-04-28,bolt,upgrade,business,,
    2026-04-30,cask,add_users,,3,
    """
  expected = """
    2 of 4 customers can be moved over.

    move acme
    move dune

    hold bolt
      Invoice bolt-2026-0003 of 2026-05-01 is the first to differ.
      Foreseen 3 days ahead, after line 8: upgraded to business on 2026-04-28.
                      old     new
      part period   12.40    0.00
      credit used    6.00    0.00
      due          130.40  124.00

    hold cask
      Invoice cask-2026-0003 of 2026-05-01 is the first to differ.
      Foreseen 1 day ahead, after line 9: added 3 users on 2026-04-30.
                      old     new
      part period    5.00    0.00
      credit used    2.00    0.00
      due          153.00  150.00
    """
  with_tool(() => { expect run_on(rows, "--grace-days 3") == holding(expected) })
}

test "grace days count back from a short month's billing date" with scenarios {
  rows = """
    2026-01-31,acme,subscribe,team,1,
    2026-01-31,bolt,subscribe,team,1,
    2026-02-26,acme,add_users,,1,
    2026-02-27,bolt,add_users,,1,
    """
  expected = """
    0 of 2 customers can be moved over.

    hold acme
      Invoice acme-2026-0002 of 2026-02-28 is the first to differ.
      Foreseen 2 days ahead, after line 4: added 1 user on 2026-02-26.
                     old    new
      part period   4.00   4.28
      credit used   2.00   2.14
      due          62.00  62.14

    hold bolt
      Invoice bolt-2026-0002 of 2026-02-28 is the first to differ.
      Foreseen 1 day ahead, after line 5: added 1 user on 2026-02-27.
                     old    new
      part period   2.00   0.00
      credit used   1.00   0.00
      due          61.00  60.00
    """
  with_tool(() => { expect run_on(rows, "--grace-days 1") == holding(expected) })
}

test "a charge from before the grace days stands" with scenarios {
  rows = """
    2026-04-01,acme,subscribe,basic,10,
    2026-04-16,acme,upgrade,team,,
    2026-04-17,acme,add_users,,5,
    2026-04-25,acme,upgrade,business,,
    """
  expected = """
    0 of 1 customer can be moved over.

    hold acme
      Invoice acme-2026-0002 of 2026-05-01 is the first to differ.
      Foreseen 14 days ahead, after line 4: added 5 users on 2026-04-17.
      Changed after line 5: upgraded to business on 2026-04-25.
                       old      new
      part period   546.00   150.00
      credit used   275.00    45.00
      due          1201.00  1035.00
    """
  with_tool(() => { expect run_on(rows, "--grace-days 14") == holding(expected) })
}

test "a free upgrade cancels a pending downgrade, and free users don't" with scenarios {
  rows = """
    2026-04-01,acme,subscribe,team,4,
    2026-04-01,bolt,subscribe,team,4,
    2026-04-10,acme,downgrade,basic,,
    2026-04-10,bolt,downgrade,basic,,
    2026-04-29,acme,upgrade,business,,
    2026-04-29,bolt,add_users,,2,
    """
  expected = """
    0 of 2 customers can be moved over.

    hold acme
      Invoice acme-2026-0002 of 2026-05-01 is the first to differ.
      Foreseen 2 days ahead, after line 6: upgraded to business on 2026-04-29.
                     old       new
      plan         basic  business
      renewal      36.00    248.00
      part period  16.53      0.00
      credit used   8.00      0.00
      due          44.53    248.00

    hold bolt
      Invoice bolt-2026-0002 of 2026-05-01 is the first to differ.
      Foreseen 2 days ahead, after line 7: added 2 users on 2026-04-29.
                     old    new
      part period  12.00   0.00
      credit used   8.00   0.00
      due          58.00  54.00
    """
  with_tool(() => { expect run_on(rows, "--grace-days 3") == holding(expected) })
}

test "a free upgrade with a downgrade at the next renewal is never paid for" with scenarios {
  rows = """
    2026-04-01,acme,subscribe,basic,100,
    2026-04-17,acme,upgrade,business,,
    2026-04-17,acme,downgrade,basic,,
    """
  expected = """
    0 of 1 customer can be moved over on 2026-04-01.

    hold acme
      Invoice acme-2026-0002 of 2026-05-01 is the first to differ.
      Foreseen 14 days ahead, after line 3: upgraded to business on 2026-04-17.
                       old     new
      part period  2893.33    0.00
      credit used   420.00    0.00
      due          3373.33  900.00
      Can move from 2026-05-02.
    """
  with_tool(() => {
    expect run_on(rows, "--cutover 2026-04-01 --grace-days 14") == holding(expected)
  })
}

test "pauses get no grace" with scenarios {
  rows = """
    2026-04-01,acme,subscribe,team,2,
    2026-04-01,bolt,subscribe,team,2,
    2026-04-01,cask,subscribe,team,2,
    2026-04-11,bolt,pause,,,2026-04-27
    2026-04-11,cask,pause,,,
    2026-04-26,acme,pause,,,
    2026-04-27,cask,add_users,,1,
    2026-04-28,bolt,upgrade,business,,
    2026-04-29,acme,resume,,,
    2026-04-29,cask,resume,,,
    """
  expected = """
    1 of 3 customers can be moved over.

    move acme

    hold bolt
      Invoice bolt-2026-0002 of 2026-05-01 is the first to differ.
      Foreseen 3 days ahead, after line 9: upgraded to business on 2026-04-28.
                     old    new
      part period  20.40   8.00
      credit used  46.00  40.00
      due          98.40  92.00

    hold cask
      Invoice cask-2026-0002 of 2026-05-01 is the first to differ.
      Foreseen 4 days ahead, after line 8: added 1 user on 2026-04-27.
      Changed after line 11: resumed on 2026-04-29.
                     old    new
      part period  18.00   4.00
      credit used  48.00  40.00
      due          60.00  54.00
    """
  with_tool(() => { expect run_on(rows, "--grace-days 5") == holding(expected) })
}

test "a day's pause after a free upgrade lowers the invoice" with scenarios {
  rows = """
    2026-04-01,acme,subscribe,basic,100,
    2026-04-17,acme,upgrade,business,,
    2026-04-18,acme,pause,,,2026-04-19
    """
  expected = """
    0 of 1 customer can be moved over.

    hold acme
      Invoice acme-2026-0002 of 2026-05-01 is the first to differ.
      Foreseen 14 days ahead, after line 3: upgraded to business on 2026-04-17.
      Changed after line 4: paused on 2026-04-18.
                       old      new
      part period  5373.33   360.00
      credit used  3106.66   390.00
      due          8466.67  6170.00
    """
  with_tool(() => { expect run_on(rows, "--grace-days 14") == holding(expected) })
}

test "a pause credits what was charged, and users added in it on a grace day stay free"
    with scenarios {
  rows = """
    2026-04-01,acme,subscribe,basic,10,
    2026-04-28,acme,upgrade,business,,
    2026-04-29,acme,pause,,,
    2026-04-01,bolt,subscribe,basic,10,
    2026-04-11,bolt,pause,,,
    2026-04-21,bolt,upgrade,team,,
    2026-04-28,bolt,add_users,,5,
    2026-04-29,bolt,resume,,,
    """
  expected = """
    0 of 2 customers can be moved over.

    hold acme
      Invoice acme-2026-0002 of 2026-05-01 is the first to differ.
      Foreseen 3 days ahead, after line 3: upgraded to business on 2026-04-28.
      Changed after line 4: paused on 2026-04-29.
                     old   new
      part period  62.00  0.00
      credit used  50.33  0.00
      credit left   0.00  6.00
      due          11.67  0.00

    hold bolt
      Invoice bolt-2026-0002 of 2026-05-01 is the first to differ.
      Foreseen 10 days ahead, after line 7: upgraded to team on 2026-04-21.
      Changed after line 8: added 5 users on 2026-04-28.
      Changed after line 9: resumed on 2026-04-29.
                      old     new
      part period  175.00   20.00
      credit used  120.00   60.00
      due          505.00  410.00
    """
  with_tool(() => { expect run_on(rows, "--grace-days 3") == holding(expected) })
}

test "grace days work with a cutover" with scenarios {
  rows = """
    2026-04-01,acme,subscribe,team,2,
    2026-04-01,bolt,subscribe,team,2,
    2026-04-29,acme,upgrade,business,,
    2026-06-28,bolt,add_users,,1,
    2026-09-29,bolt,add_users,,1,
    """
  expected = """
    1 of 2 customers can be moved over on 2026-06-30.

    move acme
      Handed over after acme-2026-0003: business, 2 users, credit 0.00.

    hold bolt
      Handed over after bolt-2026-0003: team, 2 users, credit 0.00.
      Then line 5: added 1 user on 2026-06-28.
      Invoice bolt-2026-0004 of 2026-07-01 is the first to differ.
      Foreseen 3 days ahead, after line 5: added 1 user on 2026-06-28.
                     old    new
      part period   9.00   0.00
      credit used   6.00   0.00
      due          93.00  90.00
      Can move from 2026-10-02.
    """
  with_tool(() => {
    expect run_on(rows, "--cutover 2026-06-30 --grace-days 3") == holding(expected)
  })
}
