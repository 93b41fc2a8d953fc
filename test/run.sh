#!/bin/sh
# Tries the built program, $PROGRAM, on what a simulated machine can't show.
set -eu

printf 'item,delivery_days,prerequisites\nLaptop,5,\n' > catalog
printf 'person,role,team,site,items\nAnn,Engineer,Web,Oslo,Laptop\n' > setups
printf 'person,role,team,site,first_day,items\nBo,Engineer,Web,Oslo,9999-01-01,Laptop\n' > requests

check() { "$PROGRAM" --requests requests --setups setups --catalog catalog --min-peers 1 "$@"; }

expect_exit() {
  expected=$1
  shift
  code=0
  "$@" || code=$?
  [ "$code" = "$expected" ] || { echo "$*: expected exit code $expected, got $code" >&2; exit 1; }
}

expect_exit 0 check > out
grep -F 'Nothing unusual.' out

expect_exit 1 check --today 9998-12-28 > out
grep -F 'arrives 9999-01-02, 1 day late' out

if [ -w /dev/full ]; then expect_exit 3 check > /dev/full; fi
if [ -w /dev/full ]; then expect_exit 3 check --suggest > /dev/full; fi

# These zones never share a date. The date is read twice, in case midnight passes.
for zone in EAST-14 WEST+12; do
  export TZ=$zone
  before=$(date +%F)
  check > out
  grep -F -e "as of $before:" -e "as of $(date +%F):" out
done

export TZ=Nowhere/Unknown
expect_exit 2 check 2> err
grep -F 'give the date with --today' err
expect_exit 0 check --today 2027-01-08 > out
