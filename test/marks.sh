#!/bin/sh
# Makes suggestions for 100,000 colleagues, 2,000 items and 1,000 teams, and then checks 500
# requests with the suggested marks filled in.
set -eu

# Each team has two items of its own, and each of the four sites has a badge. One person in each
# team lacks its drive, and has the next team's.
awk 'BEGIN {
  print "person,role,team,site,items"
  for (i = 0; i < 100000; i++) {
    team = i % 1000
    site = int(i / 1000) % 4
    printf "p%d,role%d,team%d,site%d,Laptop;Badge %d;Chat %03d;Drive %03d\n",
      i, i % 7, team, site, site, team, (i < 1000 ? (team + 1) % 1000 : team)
  }
}' > setups

write_catalog() {
  echo 'item,delivery_days,prerequisites,goes_with'
  echo 'Laptop,1,,'
  seq -f "Drive %03g,1,,$1" 0 999
  seq -f "Chat %03g,1,,$1" 0 999
  seq -f "Badge %g,1,,$2" 0 3
}

# Nobody has these hires' role or works at their site, and each has forgotten the team's drive.
awk 'BEGIN {
  print "person,role,team,site,first_day,items"
  for (i = 0; i < 500; i++) printf "h%d,new,team%d,new,2027-02-01,Laptop;Badge 0;Chat %03d\n", i, i, i
}' > requests

check() { "$PROGRAM" --requests requests --setups setups --catalog catalog --today 2027-01-08 "$@"; }

write_catalog '' '' > catalog
check --suggest > out
awk 'BEGIN {
  for (i = 0; i < 4; i++) {
    printf "Badge %d may go with site: site%d 25,000 of 25,000, others 0 of 75,000.\n", i, i
  }
  for (i = 0; i < 1000; i++) {
    printf "Chat %03d may go with team: team%d 100 of 100, others 0 of 99,900.\n", i, i
  }
  for (i = 0; i < 1000; i++) {
    printf "Drive %03d may go with team: team%d 99 of 100, others 1 of 99,900.\n", i, i
  }
}' | diff - out

write_catalog team site > catalog
[ "$(check --suggest)" = 'No suggestions.' ]

code=0
check > out || code=$?
[ "$code" = 1 ]
[ "$(grep -c 'probable omission  Drive ...  99 of 100 peers  if added' out)" = 500 ]
[ "$(grep -c 'too few peers  *Badge 0  *0 of 0 peers  *same site; requested$' out)" = 500 ]
grep -Fx 'Checked 500 requests as of 2027-01-08: 500 to look at, with 1,000 findings.' out
