#!/bin/sh
# Runs each command of the built program, $PROGRAM, on the longest leap cycle and the longest
# campaign that the limits allow.
set -eu
. "$(dirname "$0")/helpers.sh"

# The leap rule repeats after 1,000,000 years of 5 months. Prints a campaign with the given turns.
campaign() {
  cat <<END
calendar Vast
  week A, B, C, D, E, F, G
  month One 91 days
  month Two 91 days
  month Three 91 days
  month Four 91 days
  festival Feast
  leap 1 day in Feast every 4 years, except every 1000000
moon Pale every 29.530588 days, full on day 0
cycle Even every 2 days from day 0
cycle Fifth every 5 days from day 0
campaign Ages
  start day 0
  turns $1
event Tenth
  when Even and Fifth
event Never
  when Feast in Vast and A in Vast and Pale is full
END
}

campaign '10000000 of 1 day' > many
campaign '1 of 10000000 days' > long
campaign '100000 of 100 days' > pages

for day in -1000000000 1000000000; do
  date=$("$PROGRAM" date many day "$day" | sed -n 's/^  Vast  *//p' | sed 's/ (.*//')
  same "$("$PROGRAM" date many "$date in Vast" | sed -n '1s/,.*//p')" "Day $day"
done

code=0
"$PROGRAM" check many > out 2> err || code=$?
same "$code" 1
same "$(sed -n 2p out)" "  Tenth  1,000,000 times, from turn 1 to turn 9999991"
same "$(grep -c warning err)" 1

"$PROGRAM" find many Tenth > out
same "$(grep -c '' out)" 1000000
"$PROGRAM" find long Tenth > out
same "$(grep -c '^Turn 1:' out)" 1000000

"$PROGRAM" almanac pages > out 2> err
same "$(grep -c '^Turn' out)" 100000
same "$(grep -c '^  \* Tenth' out)" 1000000
"$PROGRAM" almanac many --from 10000000 > out 2> err
same "$(sed -n 3p out)" "Turn 10000000 (1 day)"

# The most runs that a campaign has room for, and then a run that never ends.
campaign '5000000 starting when Even' > runs
"$PROGRAM" almanac runs --from 5000000 > out 2> err
same "$(sed -n 3p out)" "Turn 5000000 (2 days)"
campaign '1 starting when Even or not Even' > endless
code=0
"$PROGRAM" check endless 2> err || code=$?
same "$code" 2
same "$(grep -c "turn 1 doesn't end" err)" 1

campaign '10000000 of 2 days' > over
code=0
"$PROGRAM" check over 2> err || code=$?
same "$code" 2
