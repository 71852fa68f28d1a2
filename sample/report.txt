2 of 5 customers can be moved over.

move acme
move bolt

hold dune
  Invoice dune-2026-0002 of 2026-04-01 is the first to differ.
  Foreseen 31 days ahead, after line 4: paused on 2026-03-01.
                  old     new
  credit left  640.66  620.00
  due            0.00    0.00

hold cask
  Invoice cask-2026-0007 of 2026-10-01 is the first to differ.
  Foreseen 107 days ahead, after line 12: upgraded to business on 2026-06-16.
             old       new
  plan     basic  business
  renewal  72.00    496.00
  due      72.00    496.00

hold echo
  Invoice echo-2026-0004 of 2026-07-01 is the first to differ.
  Foreseen 20 days ahead, after line 11: added 1 user on 2026-06-11.
                 old    new
  part period  60.00   0.00
  credit used  80.00  40.00
  due          70.00  50.00
