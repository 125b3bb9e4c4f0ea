#!/bin/sh
# Runs each command of the built program, $PROGRAM, on two rulers who take a million turns on the
# throne.
set -eu
. "$(dirname "$0")/helpers.sh"

# Prints a campaign whose years last $1 days. Ann's reigns last $2 days, and Bran's $3.
campaign() {
  printf 'calendar Plain\n  month Only %s days\n' "$1"
  awk -v year="$1" -v ann="$2" -v bran="$3" 'BEGIN {
    for (reign = 0; reign < 1000000; reign++) {
      printf "  reign %s from %d Only %d\n", reign % 2 ? "Bran" : "Ann", day % year + 1, day / year + 1
      day += reign % 2 ? bran : ann
    }
  }'
  printf 'campaign Ages\n  start day 0\n  turns 100000 of 100 days\n'
  printf 'event Court\n  when Ann in Plain\n'
}

# All the reigns are in one year.
campaign 1000000 1 1 > crowded
"$PROGRAM" find crowded Court > out
same "$(grep -c ', year 1 of Ann$' out)" 500000
same "$("$PROGRAM" date crowded 999999 Only, year 1 of Ann in Plain | sed -n 1p)" \
  "Day 999998, in turn 10000"

# Each of Ann's reigns has one new year, and each of Bran's the same five dates as his first.
campaign 10 15 5 > long
same "$("$PROGRAM" check long | sed -n 2p)" "  Court  500,000 times, from turn 1 to turn 100000"
"$PROGRAM" almanac long > out
same "$(grep -c '^  \* Court' out)" 500000
same "$("$PROGRAM" date long day 9999994 | sed -n 2p)" \
  "  Plain  5 Only, year 500001 of Ann (the year 1000000)"
same "$("$PROGRAM" date long day 9999995 | sed -n 2p)" "  Plain  6 Only 1000000"
same "$("$PROGRAM" date long 6 Only, year 1 of Bran in Plain | sed -n 1p)" "Day 15, in turn 1"

# Each reign is dated in the outgoing ruler's years, and then one more takes the last line's date.
sed -e '/^campaign/,$d' -e '/Bran from/s/ 1$/, year 1 of Ann/' \
  -e '4,$s/ 1$/, year 1 of Bran/' crowded > handed
same "$("$PROGRAM" date handed day 999999 | sed -n 2p)" \
  "  Plain  1000000 Only, year 1 of Bran (the year 1)"
echo '  reign Ann from 1000000 Only 2' >> handed
code=0
"$PROGRAM" date handed day 0 2> err || code=$?
same "$code" 2
same "$(grep -c 'handed:1000002: that date also means another day in the years of Ann' err)" 1
