# Notes

## Rules that must always hold
1. Every day converts to each calendar and back unchanged. In an accepted file, one full date never
   means two days, wherever it's written.
2. A date that doesn't exist is refused, and never taken for a nearby one. A `monthday` is accepted
   exactly if some month has that day in some year.
3. A day outside the week never advances the weekday, and every other day advances it by one.
4. An event falling between the starts of two turns is assigned to exactly one turn, and is never
   lost. That goes for every day that a leader picks too, unless `at most` is used up.
5. An event is never announced for a day on which its conditions don't hold. If it has a leader,
   each of its days was picked by an occurrence that `find` lists for that leader.
6. An event never occurs more often than its `at most` allows.
7. Every event that never occurs during the campaign is warned about, and no other is. All that a
   warning says is true, so it never says "can never occur" if there's any day on which it does.
8. With `starting when`, every turn but the first begins on the first day of a run of matching days,
   and no run that begins after the campaign's first day and within the campaign is passed over.
9. A condition that names a ruler holds on just the days on which they reign.
10. Swapping `'` and `’` never changes what a name means.

## Other rules

### Calendars and moons
- Every calendar has a year 0 and negative years, and its leap rules apply to them too.
- With no anchor, a calendar's year 1 begins on day 0. If the anchor gives no weekday, the first day
  of year 1 that's in the week has the week's first name.
- A calendar needs a month that has at least one day in every year, which may be a leap day.
- A festival comes between months, and never in the middle of one. One that has at most one day in
  every year is written with no number.
- Leap days go at the end of their month or festival, and are outside the week only in a festival.
  A month's leap rules add up in the years that they share.
- A season that begins on a leap day begins on the next day in other years.
- A moon is exactly full or new at noon on the day that the file gives. It's new, full or at a
  quarter only on the one day in which that moment falls.
- Moons and cycles also run backward from the day that the file gives.

### Reigns
- Before the first reign and in an interregnum, dates have the calendar's own year. The last reign
  never ends.
- A ruler's year 1 ends at the calendar's new year, and not on the anniversary of the accession.
- A ruler who returns on a new year's day still returns in their old year number. So a whole year
  of their dates can be repeats, and have the calendar's own year.
- A weekday doesn't tell two days with one date apart, so it doesn't save a `reign` or `interregnum`
  line from being refused. That's checked after the rest of the calendar has been read.

### Events and warnings
- An occurrence that's under way when the campaign starts belongs to turn 1, and occurrences are cut
  off at both ends of the campaign.
- A leader may be defined above the campaign, if it has only `when` lines.
- `at most` doesn't stand in for `when`: an event with no leader still needs one.
- A warning about an event with no leader looks 10,000,000 days past the campaign for its next day.
  It says "can never occur" only if the conflicting cycles repeat together within the days that were
  searched.
- A warning about an event with a leader names just that leader, by the leader's own title, and not
  those further up the chain.

### Names
- Within a calendar no two things share a name, and nor do any two calendars, moons or cycles.
- `find` tries an event's title before a condition.
- A ruler's name needs its capital only in their first `reign` line.
- A digit of any script counts as a digit in a festival's last word.
- The advice to keep a name's capitals follows the reason for the refusal, whatever that is, and is
  given for each such name.
