# Notes

## Open questions
- **Which turn gets an event that lasts several days and crosses into the next turn?** The spec says
  exactly one. So matching days in a row count as one occurrence, which belongs to the turn in which
  it begins.
- **When does a reign's second year begin?** We chose the calendar's next new year, and not the
  anniversary of the accession.

## Rules that must always hold
1. Every day converts to each calendar and back unchanged.
2. A day outside the week never advances the weekday, and every other day advances it by one.
3. An event falling between the starts of two turns is assigned to exactly one turn, and is never
   lost.
4. An event is never announced for a day on which its conditions don't hold.
5. I'm warned about every event that never occurs during my campaign, and about no other.
6. A date that doesn't exist is refused, and never taken for a nearby one.
