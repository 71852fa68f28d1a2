#!/bin/sh
set -eu
# Runs the built program, $PROGRAM, on one customer who adds a user every month for centuries. Most
# of their invoices differ, so this would take many minutes if each new try began at the signup.
years=${YEARS:-500}
first=$((2100 - years))

printf 'plan,price\nteam,30.00\n' > plans.csv

awk -v first="$first" 'BEGIN {
  print "date,customer,action,plan,users,until"
  printf "%04d-01-01,acme,subscribe,team,1,\n", first
  for (year = first; year <= 2099; year++)
    for (month = 1; month <= 12; month++) printf "%04d-%02d-11,acme,add_users,,1,\n", year, month
}' > log.csv

code=0
"$PROGRAM" plans.csv log.csv --cutover "$(printf %04d $((first + 1)))-01-15" > report || code=$?

set -x
[ "$code" = 1 ]
grep -q -- '-0013: team, 13 users, credit 0.00.$' report
[ "$(tail -n 1 report)" = '  Can move from 2100-01-02.' ]
