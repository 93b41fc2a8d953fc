#!/bin/sh
# Checks the report's last lines for 200,000 colleagues. Half have no items, and each of the others
# has a pager and an item of their own, neither of which is in the catalog.
set -eu

printf 'item,delivery_days,prerequisites\nLaptop,5,\n' > catalog
printf 'person,role,team,site,first_day,items\n' > requests
awk 'BEGIN {
  print "person,role,team,site,items"
  for (i = 199999; i >= 100000; i--) {
    print "holder" i ",role,team,site,Laptop;Asset " i ";Pager"
    print "p" i ",role,team,site,"
  }
}' > setups

"$PROGRAM" --requests requests --setups setups --catalog catalog --today 2027-01-08 > out

assets=$(seq -s ' ' -f 'Asset %g (1);' 100000 100018)
people=$(seq -s ' ' -f 'p%g;' 199999 -1 199980)
diff - out <<END
Checked 0 requests as of 2027-01-08: 0 to look at, with 0 findings.
Held by colleagues but not in the catalog: Pager (100,000); $assets and 99,981 more.
Colleagues with no items: $people and 99,980 more.
END
