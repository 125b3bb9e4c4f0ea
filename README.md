# omens

`omens` is a command for designers of strategy campaigns. It links your invented calendars, moons
and reigns to the game's turns, and finds the turns on which your scripted events happen. It also
translates dates between kingdoms, prints an almanac, and warns of events that never occur.

## A first campaign

You describe a campaign in one text file. This one has a single omen, the Blood Market, which needs
both moons to be full on a market day in winter. It's
[examples/long-winter.txt](examples/long-winter.txt):

    calendar Vale
      week Workday, Marketday, Restday
      month Frost 30 days
      festival Lamps
      month Sun 30 days
      season Winter from 1 Frost
      season Summer from 1 Sun

    moon Pale every 12 days, full on 2 Frost 1 in Vale
    moon Ember every 8 days, full on 6 Frost 1 in Vale

    campaign The Long Winter
      start 1 Frost 1 in Vale
      turns 24 of 10 days

    event Blood Market
      when Pale is full and Ember is full
      when Marketday in Vale and Winter in Vale

Build the command with `stet release -o out/omens`, and put `out/` on your PATH. Then ask it which
turns have the omen:

    $ omens find examples/long-winter.txt Blood Market
    Turn 2: Marketday, 14 Frost 1
    Turn 21: Marketday, 23 Frost 4

## Commands

There are four commands. They're shown here on [examples/salt-war.txt](examples/salt-war.txt), a
larger campaign with two kingdoms.

`date` translates a day into every calendar:

    $ omens date examples/salt-war.txt Midwinter 412 in Averon
    Day 45, in turn 2
      Averon      Midwinter, year 13 of Aldric II (the year 412, Winter, outside the week)
      Salt Isles  Oar, 11 Drowned Moon, year 3 of Ysolde (the year 87)
      Selune      full
      Vesh        first quarter
      Great Fair  today
      Event       The King's Peace

`find` lists the turns of an event, or of a condition that you're trying out:

    $ omens find examples/salt-war.txt "Selune is full and Vesh is full and Winter in Averon"
    Turn 12: Marketday, 23 Dusk, year 13 of Aldric II

`check` counts each event, and warns about those that never occur:

    $ omens check examples/salt-war.txt
    The Salt War (48 turns, 1,440 days)
      Blood Market       1 time, in turn 12
      The King's Peace   8 times, from turn 2 to turn 39
      Smugglers' Tide    11 times, from turn 1 to turn 42
      Fair of Strangers  3 times, from turn 5 to turn 11
      The Hairy Star     never
      Midwinter Market   never
    examples/salt-war.txt:62: warning: "The Hairy Star" never occurs during the campaign
      This never holds in that time: Comet
      It next occurs 334 days after the campaign, on Restday, 40 Leaffall, year 17 of Aldric II.
    examples/salt-war.txt:65: warning: "Midwinter Market" never occurs during the campaign
      These never hold together in that time: Midwinter in Averon; Marketday in Averon
      It can never occur, as the cycles repeat every 146,097 days.

`almanac` prints every turn, or some of them, and then gives the same warnings on standard error:

    $ omens almanac examples/salt-war.txt --from 12 --to 12 2>/dev/null
    The Salt War

    Turn 12 (30 days)
      Averon      Restday, 13 Dusk, year 13 of Aldric II to Fieldday, 42 Dusk, year 13 of Aldric II
      Salt Isles  Oar, 30 Gale, year 4 of Ysolde to Net, 59 Gale, year 4 of Ysolde
      Selune      full on 23 Dusk, new on 38 Dusk
      Vesh        new on 18 Dusk, full on 23 Dusk, new on 29 Dusk, full on 34 Dusk, new on 40 Dusk
      * Blood Market: Marketday, 23 Dusk, year 13 of Aldric II

Events are dated in the file's first calendar, unless you choose one with `--in "Salt Isles"`.
Matching days in a row are one occurrence, even if they match for different reasons, and it belongs
to the turn in which it begins.

The exit code is 1 if `find` or `check` warns. It's 2 for a mistake in the file or the command, or
if the file can't be read or standard output can't be written. A closed pipe ends `find` and
`almanac` quietly, with 141. Otherwise it's 0.

## The campaign file

A block is a line at the margin and the indented lines below it. It can use what's defined above
it. `#` begins a comment. There are five kinds of block:

    calendar Vale
      week Workday, Marketday, Restday
      month Frost 30 days                   # Months and festivals go in the year's order.
      festival Lamps                        # A festival is outside the week. This one is 1 day.
      month Sun 30 days
      festival Leapday 0 days               # This exists only in leap years.
      leap 1 day in Leapday every 4 years, except every 100, unless every 400
      leap 2 days in Sun in years 3, 6 of 7
      anchor Restday, 1 Frost 412 is day 0  # Or it "is" a date in a calendar above.
      season Winter from 20 Sun             # A season lasts until the next one.
      season Summer from Lamps
      reign Ann from 3 Sun 400              # So does a reign.
      interregnum from 1 Frost 420

    moon Pale every 29.53 days, full on Lamps 412 in Vale  # Or "new on".
    cycle Fair every 40 days for 3 days from day 7

    campaign A Short War
      start 1 Frost 412 in Vale
      turns 36 of 10, 10, 11 days           # Or "turns 24 starting when CONDITION".

    event Moon Market
      when Pale is full and Marketday in Vale
      when not Summer in Vale               # Every "when" line has to hold.

**A day** is `day 45` in the count that all calendars share, `turn 3` for that turn's first day, or
a date and its calendar: `3 Sun 412 in Vale`, `Lamps 412 in Vale` or
`Restday, 1 Frost, year 13 of Ann in Vale`. The weekday is optional, and is checked if you give it.

**A condition** is any of these, combined with `not`, `and`, `or` and parentheses.

| Condition | Holds |
|-|-|
| `Pale is full`, `Pale is not new` | in a phase: new, waxing crescent, first quarter, waxing gibbous, full, waning gibbous, last quarter or waning crescent |
| `Fair` | on the days of a cycle |
| `Winter in Vale` | in a season, a month, a festival or any of a ruler's reigns, or on a weekday |
| `3 Sun in Vale` | on that date in each year that has it |
| `monthday 1 in Vale` | on that day of each month, but not of a festival. It's refused unless some month has that day in some year |
| `on DAY`, `before DAY`, `after DAY` | as it says, and here `turn 3` means the whole turn |

**With `starting when`,** the first turn begins at `start`. After that, a turn begins on each day
that matches when the day before it doesn't. So matching days in a row begin one turn, even if they
match for different reasons, and a run that's under way at `start` begins no further turn. The last
turn ends the day before the next would begin. This gives one turn for each winter:

    turns 24 starting when Winter in Vale

The file is refused if a turn never ends, as when the condition holds on every day. Joining all the
seasons with `or` does that, so to get a turn for each season, name their first days:

    turns 24 starting when 20 Sun in Vale or Lamps in Vale

That needs first days that every year has, and that aren't next to each other.

## Restorations

A ruler may reign any number of times, with another ruler or an interregnum in between. Two reigns
in a row for one ruler are refused. Case and spacing don't matter, and the name is written as in
their first `reign` line. This is [examples/restoration.txt](examples/restoration.txt):

    calendar Vale
      week Workday, Marketday, Restday
      month Frost 30 days
      festival Lamps
      month Sun 30 days
      reign Ann from 3 Frost 400
      reign Bran from 10 Frost 404
      reign Ann from 20 Sun 409

    campaign The Restoration
      start 1 Frost 404 in Vale
      turns 7 of 61 days

The court doesn't count the years of exile. A returning ruler picks up at the year number of their
last day on the throne, and it goes up at each new year. Ann's last day is 9 Frost, year 5 of Ann,
so she returns in her year 5. The condition `Ann in Vale` covers all of her reigns:

    $ omens find examples/restoration.txt Ann in Vale
    Turn 1: Workday, 1 Frost, year 5 of Ann (9 days)
    Turn 6: Marketday, 20 Sun, year 5 of Ann (72 days, into turn 7)

    $ omens date examples/restoration.txt 1 Frost 410 in Vale
    Day 24949, in turn 7
      Vale  Workday, 1 Frost, year 6 of Ann (the year 410)

A date that names a ruler may be in any of their reigns, and is refused if it's in none:

    $ omens date examples/restoration.txt Lamps, year 5 of Ann in Vale
    omens: that date isn't in any reign of Ann

**No two days share a date.** If Ann returned on 5 Frost 409, then 5 to 9 Frost would come twice in
her year 5. Such a date means the first day that had it, so just those five days of 409 are written
with the calendar's own year, as in `5 Frost 409`, and that's how you name them too. `Ann in Vale`
still holds on them, and the next day is 10 Frost, year 5 of Ann.

A `reign` or `interregnum` line may use the outgoing ruler's years, as in
`reign Bran from 10 Frost, year 5 of Ann`, though Ann no longer reigns on that day. The file is
refused if that date also means another day, in one of her reigns or in another such line. Use the
calendar's own year there.

## Story events

An event can follow or foretell another, and can be limited to so many times. It takes these lines
in any order, each at most once, and the campaign has to be defined above it.

| Line | Means |
|-|-|
| `follows TITLE` or `foretells TITLE` | The event above with that title is its leader. Case and spacing don't matter, and `when` is optional |
| `gap 3 days`, `gap 3 to 10 days` | It's that far from its leader, with both ends included. With no `gap`, any distance from one day will do |
| `gap 1 turn`, `gap 1 to 3 turns` | It's on any day of the turns that are that far from the turn of the day that's counted from |
| `at most 2 times` | It keeps its first occurrences in the campaign, each of them whole, and holds on no other day. This needs no leader |

Units may be singular or plural. A `gap` needs a leader, and has its smaller number first.

Each of the leader's occurrences in the campaign picks one day at most: the nearest that's in the
campaign, is within the gap and meets every `when`. `follows` counts forward from the occurrence's
last day, and `foretells` counts backward from its first. So with a gap in turns and no `when`,
`follows` picks a turn's first day, and `foretells` its last. The event holds on just the picked
days. Days in a row are one occurrence, and so is a day that's picked twice.

A leader may have its own, and several events may share one. Only the occurrences that a leader's
`at most` keeps are followed or foretold. This is [examples/uprising.txt](examples/uprising.txt):

    calendar Vale
      week Workday, Marketday, Restday
      month Frost 30 days
      month Sun 30 days

    moon Pale every 20 days, full on 14 Frost 1 in Vale

    campaign The Uprising
      start 1 Frost 1 in Vale
      turns 18 of 10 days

    event Blood Market
      when Pale is full and Marketday in Vale

    event Prophecy
      foretells Blood Market
      gap 1 turn

    event Riot
      follows Blood Market
      gap 3 to 10 days
      when Restday in Vale
      at most 2 times

    event Coronation
      follows Riot
      when 1 Sun in Vale
      at most 1 time

    event Ancient Curse
      foretells Coronation
      gap 5 to 9 turns

The third Blood Market has its prophecy but no riot, and only the first riot brings a coronation:

    $ omens find examples/uprising.txt Prophecy
    Turn 1: Workday, 10 Frost 1
    Turn 7: Workday, 10 Frost 2
    Turn 13: Workday, 10 Frost 3

    $ omens find examples/uprising.txt Riot
    Turn 2: Restday, 18 Frost 1
    Turn 8: Restday, 18 Frost 2

    $ omens check examples/uprising.txt
    The Uprising (18 turns, 180 days)
      Blood Market   3 times, from turn 2 to turn 14
      Prophecy       3 times, from turn 1 to turn 13
      Riot           2 times, from turn 2 to turn 8
      Coronation     1 time, in turn 4
      Ancient Curse  never
    examples/uprising.txt:30: warning: "Ancient Curse" never occurs during the campaign
      It foretells "Coronation", which does occur, but no day fits.

A warning about an event with a leader says either that no day fits or that the leader never occurs,
and doesn't look past the campaign. An event with only `at most` is warned about like any other.
Outside the campaign, `date` never shows an event that has any of these lines.

## Writing names and numbers

Keywords are in lower case, so a name can't begin with a letter from a to z. It may have several
words, but no numbers, commas or parentheses, and none of `and or not is in from every year`. The
title of a campaign or an event can have any of those.

Names and titles are matched whatever their case and spacing, and `'` is the same as `’`. Two that
differ only in those ways clash, and each is written as it was first defined. Case goes by Unicode's
default rules, so Turkish `Işık` and `IŞIK` are two names.

A keyword in lower case stays a keyword, so keep that word's capital when you use a name that has
one. The keywords that matter are `and or not is in from every year` anywhere in a name, and
`day turn on before after monthday` as its first word. So write `Day of Ashes 412 in vale` and
`New Year in vale`. If a date or a condition on the command line is refused, and has such a name
with its keyword in lower case, the message gives the name as it's defined.

A word of a name may have a digit, as in `festival 12th Night`. But a festival needs its length if
its last word has one, or is `days` in lower case. So `festival Yule 3days` is refused, while
`festival Ann's 25th 1 day` and `festival Dog days 3 days` are fine. `festival Yule one week` can't
be told from a name, so it makes a festival of one day that's called that.

Write numbers in digits and with no commas, as in `1461`. In a list, a comma that has a digit
directly before it and exactly three directly after it is refused, so write `120, 125` and not
`120,125`.

## Limits

**Sizes**
- Days run from -1,000,000,000 to 1,000,000,000. A campaign lasts at most 10,000,000 of them, and
  ends before the very last.
- A year, a moon's period or a cycle lasts at most 1,000,000 days. A moon's period is at least
  4 days, and may have 6 decimal places.
- A calendar's year 1 has to begin on one of the days, and its leap rules have to repeat within
  5,000,000 months and festivals.
- The numbers in `gap` and `at most` run from 1 to 10,000,000.
- A condition may have 100 levels of parentheses.

**Time**
- Every command works out the whole story as it reads the file. In the longest campaign, a story of
  a hundred events can take about two minutes, even if they share one `when`. Each event can take
  about as long as an ordinary one with its `when` does in `check`.
- In that campaign, a plain chain of a hundred events with a million occurrences each takes about
  5 seconds and 400 MB. Gaps in turns, or a weekday for each event, make that 10 to 40 seconds.
- A warning is slow if the conditions that clash have cycles that don't soon repeat together. In the
  Salt War, it takes about 2 seconds for three of them, and can take over 10 for eight.
- A file with a million reigns takes about a second to read. A date is slower if its ruler keeps one
  year number through thousands of the calendar's years, by never reigning over a new year, since
  each of those may be tried. Ten thousand such years and as many dates take up to about 7 seconds,
  or 12 if the dates are in `reign` or `interregnum` lines.

**Reading and writing**
- A line ends with LF or CR LF, and can't end with CR alone. If a file with such lines begins with a
  comment, it's read as empty, so `date FILE day 0` exits with 0.
- A warning that can't be written to standard error is lost, and doesn't change the exit code.

## What's proved

These are proved for every calendar, condition and campaign. Most of the proofs suppose that the
program doesn't crash.

**Dates**
- Every day converts to a calendar's year, month and day and back unchanged. In a calendar's own
  years, later days have later dates.
- A day outside the week has no weekday and never advances it. Each other day has the next weekday.
- The weekday, day, month, year and ruler that are written for a day are read back as that same day.
  A date is only taken for a day of which all its parts are true, and only a festival that never has
  a second day can do without the day's number.
- A ruler's first reign begins in their year 1, and they return in the year number of their last day
  on the throne. A date in a ruler's years means the first day that has it, in any of their reigns.
  A day of a reign is dated in the ruler's years unless an earlier day has that date.
- Those two proofs don't cover a `reign` or `interregnum` line in the outgoing ruler's years. Of the
  lines that it's given, the check of such dates finds the first whose date is also that of another,
  or of a day in a reign, and finds none if there's none.
- A date with no year, such as a season's first day, is only accepted if some year has it.
- A `monthday` is accepted exactly if some month has that day in some year. Leap days count, and
  festivals don't.
- When a calendar is anchored, all the parts of the anchor's date become true of its day.

**Turns**
- A campaign that's accepted with `starting when` has the first day and the number of turns that
  were asked for. Every turn but the first begins on the first day of a run of matching days, as
  does the day after the campaign. No run that begins after the first day and within the campaign
  is passed over.

**Events**
- The search, which leaps from cycle to cycle, finds the first matching day and skips none.
- A ruler's condition holds on just the days of their reigns.
- Each matching day of the campaign is in an occurrence of exactly one turn, and an occurrence has
  only matching days.
- `find` goes through each occurrence once, in order, with its own turn. `check` counts them all,
  and finds the turns of the first and the last. `almanac` goes through each turn in its range once,
  and that turn's page has a line for each occurrence that belongs to it. `date` picks just the
  events that hold on its day.

**Story events**
- An event with a leader holds on just the days that the leader's occurrences pick, until its
  `at most` is used up. An event with `at most` and no leader holds on just the campaign's matching
  days, until that's used up.
- A story event holds on no day outside the campaign, and all that's said above of events goes for
  it too.
- An event never occurs more often than its `at most` allows.

**Warnings**
- Unless they stop at an error, `check` and `almanac` give a warning that names each event that
  holds on no day of the campaign, and no other event. `check` exits with 0 exactly when there's
  none.
- If an event "can never occur", no day from -1,000,000,000 to 1,000,000,000 meets its `when` lines.
  If it doesn't occur within so many days, none of those meets them.
- The day on which an event "next occurs" is the first after the campaign that meets its `when`
  lines, though an event with `at most` doesn't hold on that day.
- The conditions that are blamed are the event's own, and never hold together in the campaign.

## What's only tested

The proofs begin once your text has been read, and end before an answer is put into words. So these
jobs are only tested.

- **Reading.** Tests cover reading the file's lines, its dates and conditions, and the command's
  options. That includes finding the calendar or the ruler that a condition names, and finding a
  leader by its title.
- **Printing.** Tests cover joining a date's parts into text, all the other wording and layout, that
  each line is printed, and that a page has nothing extra.
- **Dates.** Tests check that months have the lengths that their leap rules give, and that seasons,
  reigns, cycles and moons' phases fall where the file says. They check that a good anchor is
  accepted, and that the rest of the file leaves the calendar where it was anchored.
- **Reigns that are dated in the outgoing ruler's years.** Tests cover reading those lines, passing
  over those of a ruler who reigns once, and refusing the file if a date means two days.
- **Turns.** Tests check that turns of set lengths fall where the file says, and that a campaign
  with `starting when` is refused only if a turn doesn't end in time.
- **Story events.** Tests check that an event with no `gap` may be at any distance from its leader.
  They also cover keeping a leader's days and a condition's from one event to the next, to save
  time.
- **Warnings.** Tests check that `find` warns, what a warning says of a leader, the number of days
  after which the cycles repeat, and that conditions which aren't to blame are left out.
- **Speed.** Tests run long stories, though not the slowest that the limits describe. They check
  that a warning takes about as long as it would with just the conditions that clash.
- **Crashes.** Tests look for input that causes a crash, but it isn't proved that there's none.

Most of that is tested against a model, which draws campaigns with several calendars anchored to
each other and walks through their days one by one (src/model.tests). The output of all four
commands is compared with it, around day 0 and at both ends of the range of days. Its calendars and
campaigns are small, so the scripts in test/ run the largest through the built program.

The program also checks some things as it runs, and stops if one is false. It checks that any
arithmetic which isn't proved to fit does fit, that a turn has at least one day, and that an event
with only `at most` is warned about only if its `when` lines are never met.
