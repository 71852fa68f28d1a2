#!/bin/sh
set -eu
# Runs the built program, $PROGRAM, on a large log in which every verdict is known.
customers=${CUSTOMERS:-2000}

printf 'plan,price\nbasic,9.00\nteam,30.00\nbusiness,60.00\n' > plans.csv

# Every fourth customer upgrades over a pending downgrade. The others have nothing pending.
awk -v customers="$customers" 'BEGIN {
  print "date,customer,action,plan,users,until"
  for (i = 1; i <= customers; i++) {
    print "2026-04-01,c" i ",subscribe,team," i ","
    if (i % 4 == 0) print "2026-04-02,c" i ",downgrade,basic,,2028-01-01"
    print "2026-04-16,c" i ",upgrade,business,,"
    print "2026-06-11,c" i ",add_users,,2,"
    print "2026-09-11,c" i ",pause,,,2026-11-21"
  }
}' > log.csv

code=0
"$PROGRAM" plans.csv log.csv > report || code=$?

set -x
[ "$code" = 1 ]
[ "$(grep -c '^move ' report)" = $((customers - customers / 4)) ]
[ "$(grep -c '2028-0022 of 2028-01-01 is the first to differ' report)" = $((customers / 4)) ]
