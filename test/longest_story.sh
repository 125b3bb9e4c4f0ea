#!/bin/sh
# Runs each command of the built program, $PROGRAM, on stories that fill the longest campaign.
set -eu
. "$(dirname "$0")/helpers.sh"

# Tenth has a million occurrences, on days 0, 10, 20 and so on.
campaign() {
  cat <<END
calendar Plain
  week A, B, C, D, E
  month Only 100 days
cycle Even every 2 days from day 0
cycle Fifth every 5 days from day 0
campaign Ages
  start day 0
  turns 10000000 of 1 day
event Tenth
  when Even and Fifth
END
}

# The last line of what `check` prints for a file, without its padding.
last_row() {
  "$PROGRAM" check "$1" | sed -n '$s/  */ /gp'
}

# Each occurrence could search the whole campaign, in either direction.
campaign > barren
cat >> barren <<END
event After
  follows Tenth
  when Even and not Even
event Before
  foretells Tenth
  when A in Plain and B in Plain
event Early
  foretells Tenth
  when on day 1 or Even and not Even
END
code=0
"$PROGRAM" check barren > out 2> err || code=$?
same "$code" 1
same "$(grep -c 'but no day fits' err)" 2
same "$(sed -n '$p' out)" "  Early   1 time, in turn 2"

# The furthest that two days can be apart, with and without a gap.
for gap in '' 'gap 9999999 to 10000000 days' 'gap 9999999 turns'; do
  campaign > far
  printf 'event First\n when on day 0\nevent Last\n follows First\n when on day 9999999\n' >> far
  printf ' %s\nevent Back\n foretells Last\n when on day 0\n %s\n' "$gap" "$gap" >> far
  same "$(last_row far)" " Back 1 time, in turn 1"
done

# Prints a campaign with a chain of a hundred events, each of which has the given lines too.
chain() {
  campaign
  leader=Tenth
  for link in $(seq 100); do
    printf "event Link $link\n $1 $leader\n $2\n"
    leader="Link $link"
  done
}

# Each link is two days after the one above, and a few fall off the end.
chain follows 'gap 2 days' > late
same "$(last_row late)" " Link 100 999,980 times, from turn 201 to turn 9999991"
"$PROGRAM" find late Link 100 > out
same "$(grep -c '' out)" 999980
"$PROGRAM" almanac late --from 9990001 > out
same "$(grep -c '^  \* Link 100:' out)" 1000

# Each link is five days before the one above, so the even ones are on Tenth's days.
chain foretells 'when A in Plain' > early
same "$("$PROGRAM" date early day 5000000 | grep -c '^  Event  Link')" 50
