#!/bin/sh
# Checks 500 requests against 100,000 setups, with a chain of 20,000 prerequisites in the catalog.
set -eu

awk 'BEGIN {
  print "item,delivery_days,prerequisites"
  for (i = 0; i < 20; i++) print "item" i ",1,"
  for (i = 20000; i > 1; i--) print "link" i ",1,link" (i - 1)
  print "link1,1,"
}' > catalog

# Everyone has items 1 to 19, and nine in ten have item 0.
common=$(seq -s ';' -f 'item%g' 1 19)
awk -v common="$common" 'BEGIN {
  print "person,role,team,site,items"
  for (i = 0; i < 100000; i++) {
    print "p" i ",role" (i % 7) ",team" (i % 101) ",site" (i % 3) "," common (i % 10 ? ";item0" : "")
  }
}' > setups

# Nobody shares a role, team or site with these hires, so each is compared with the whole company.
awk -v common="$common" 'BEGIN {
  print "person,role,team,site,first_day,items"
  for (i = 0; i < 500; i++) print "h" i ",new,new,new,2027-02-01," common (i ? "" : ";link20000")
}' > requests

code=0
"$PROGRAM" --requests requests --setups setups --catalog catalog --today 2027-01-08 > out || code=$?
[ "$code" = 1 ]
[ "$(grep -c 'probable omission  *item0  *90,000 of 100,000 peers' out)" = 500 ]
[ "$(grep -c 'missing prerequisite' out)" = 19999 ]
grep -F '19,976 days late (waits 19,999 days for link19999)' out
grep -Fx 'Checked 500 requests as of 2027-01-08: 500 to look at, with 20,501 findings.' out
