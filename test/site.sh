#!/bin/sh
# Checks one site's share of 1,300 requests against 100,000 colleagues.
set -eu

printf 'item,delivery_days,prerequisites\nLaptop,1,\n' > catalog

# Every hire has an early setup in Évora, with no items. Only the requests for Oslo lack a laptop.
awk 'BEGIN {
  print "person,role,team,site,items"
  for (i = 0; i < 100000; i++) print "p" i ",Engineer,Core," (i % 2 ? "Évora" : "Oslo") ",Laptop"
  for (i = 0; i < 1300; i++) print "h" i ",Engineer,Core,Évora,"
}' > setups

awk 'BEGIN {
  print "person,role,team,site,first_day,items"
  for (i = 0; i < 1300; i++) {
    site = i % 13 ? "Oslo" : (i % 2 ? "Évora" : "")
    print "h" i ",Engineer,Core," site ",2027-02-01," (site == "Oslo" ? "" : "Laptop")
  }
}' > requests

"$PROGRAM" --requests requests --setups setups --catalog catalog --today 2027-01-08 \
  --site ' éVORA' > out
[ "$(grep -c 'Compared with 50,000 peers: same role, team and site' out)" = 50 ]
[ "$(grep -c 'Compared with 100,000 peers: same role and team' out)" = 50 ]

cat > expected <<'END'
Checked 100 requests as of 2027-01-08: 0 to look at, with 0 findings.
Skipped 1,200 requests for other sites.
Left out 1,300 setups of people with pending requests.
END
tail -n 3 out | diff expected -

# No colleague is in Evora, so this desk checks these hires too, though their early setups say Evora.
awk 'BEGIN { for (i = 0; i < 10; i++) print "t" i ",Engineer,Core,Evora," }' >> setups
awk 'BEGIN { for (i = 0; i < 10; i++) print "t" i ",Engineer,Core,Evora,2027-02-01," }' >> requests

code=0
"$PROGRAM" --requests requests --setups setups --catalog catalog --today 2027-01-08 \
  --site Évora > out || code=$?
[ "$code" = 1 ]
grep -Fx 'Checked 110 requests as of 2027-01-08: 10 to look at, with 10 findings.' out
grep -Fx 'Skipped 1,200 requests for other sites.' out
