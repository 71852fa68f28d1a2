#!/bin/sh
set -eu
# Runs the built program, $PROGRAM, on one customer whose every row changes the gap on an invoice.
rows=${ROWS:-20000}

printf 'plan,price\nbasic,9.00\nteam,30.00\nbusiness,60.00\n' > plans.csv

awk -v rows="$rows" 'BEGIN {
  print "date,customer,action,plan,users,until"
  print "2026-04-01,acme,subscribe,team,1,"
  print "2026-04-02,acme,downgrade,basic,,"
  print "2026-04-16,acme,upgrade,business,,"
  for (i = 1; i <= rows; i++) print "2026-04-21,acme,add_users,,1,"
}' > log.csv

code=0
"$PROGRAM" plans.csv log.csv > report || code=$?

set -x
[ "$code" = 1 ]
[ "$(grep -c '^  Changed after line ' report)" = "$rows" ]
