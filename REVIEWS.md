# Reviews

## 2027-01-07, at 2c2692d

### Bug: one date in a file is taken for two days, five years apart

    calendar Vale
      month Frost 30 days
      month Sun 30 days
      reign Ann from 3 Frost 400
      reign Bran from 20 Sun, year 5 of Ann
      reign Ann from 1 Sun 409
    campaign War
      start 1 Frost 404 in Vale
      turns 7 of 60 days
    event Coup
      when on 20 Sun, year 5 of Ann in Vale

**The right answer:** lines 5 and 11 have the same date, so either the Coup is on Bran's first day,
or the file is refused with exit code 2. README.md says "No two days share a date", and NOTES.md
says that a date that repeats means the first day that had it.

**What it did:** line 5 is taken for 20 Sun 404, and line 11 for 20 Sun 409. `check` gives no
warning and exits with 0.

    $ omens find coup.txt Bran in Vale
    Turn 1: 20 Sun, year 1 of Bran (281 days, into turn 6)
    $ omens find coup.txt Coup
    Turn 6: 20 Sun, year 5 of Ann

Without Ann's return on line 6, the Coup's date is refused.

### For the owner to decide
1. **May a reign's first day be written in the outgoing ruler's years?** With no restoration,
   `reign Bran from 20 Sun, year 5 of Ann` is accepted, though that day is in no reign of Ann's and
   the date is refused everywhere else. The ticket says to refuse such a date, but also that old
   files keep their answers, and this one was accepted before. A restoration can't be written in the
   returning ruler's years: in examples/restoration.txt, `20 Sun, year 5 of Ann` is what's printed
   for her return, but her `reign` line can't use it.
2. **The open question in NOTES.md can cost a whole year.** If Bran reigns from 1 Frost 405 and Ann
   returns on 1 Frost 409, no date in 409 names her, so the almanac reads like an interregnum. An
   event on `5 Sun, year 5 of Ann` falls in 404 with no warning. This happens at every restoration
   in a file whose reigns all begin on new year's day.
3. **Is a story that takes over a minute acceptable?** README.md allows for it if each event has a
   different `when`, but it can also happen when they share one. With the Salt War's calendars and
   `turns 1000000 of 10 days` from day 0, even `date` took:
   - 67 seconds, for a chain of 100 events that follow each Marketday, where event N has
     `when Marketday in Averon or on day N`
   - 111 seconds, for 100 events that each foretell the Comet, and all have the impossible
     `when Marketday in Averon and Restday in Averon`. One such event takes a second.
4. **One warning can take 9 seconds in the 48 turns of the Salt War.** Add an event with these
   lines. With just the first two it takes a second.

       when Marketday in Averon or Selune is full
       when Restday in Averon and Selune is not full
       when not Great Fair and not Comet and Vesh is not new
       when not Winter in Averon and not Oar in Salt Isles

5. **Should an event with `at most` be said to "next occur"?** In the Salt War, one with `when Comet`
   and `at most 1 time` "next occurs 334 days after the campaign", but `date` doesn't show it on that
   day. NOTES.md says so.
6. **Should case be ignored in Turkish names?** `reign IŞIK` after an earlier `reign Işık` makes a
   new ruler, who counts from year 1, with no warning. Unicode's default rules don't pair I with ı.

### What was tried, with no other bug found
- About 13,000 drawn campaigns, against a day-by-day model written for this review. They had leap
  days, festivals, up to 25 reigns with restorations, a moon, both kinds of turns and story events.
  All four commands agreed with it, as did reading dates back and refusing those in no reign.
- About 148,000 copies of the examples with words, numbers or lines changed. None crashed. The two
  examples with no restoration were also run through the program from before that ticket, with the
  same answers. Seven long campaigns with rulers were no slower than they were then.
- Names in other scripts, with emoji, accents and odd spacing; negative and huge years; a ruler with
  a season's name; an empty file, a missing one, a folder, and a full disk for the output.
- The slow case that README.md gives for restorations, which took the 7 seconds that it says.

## 2027-01-07, at 20291cc

This looked where the review above didn't. The code hasn't changed since, so its bug is still there.

### Bug: `festival Yule 3days` makes a one-day festival, and later dates are wrong with no warning

    calendar Vale
      month Frost 30 days
      festival Yule 3days
      month Sun 30 days
    campaign War
      start 1 Frost 1 in Vale
      turns 2 of 40 days
    event Fair
      when 8 Sun in Vale

**The right answer:** either Yule lasts 3 days and the Fair is in turn 2, or line 3 is refused with
exit code 2, as `month Frost 30days` is. README.md says that a name has no numbers, and the owner
called the same result a fault for `festival Yule three days` (the ticket in f7305d7).

**What it did:** it made a festival of one day called "Yule 3days", so each year is two days short.
`check` says `Fair  1 time, in turn 1`, gives no warning and exits with 0. `Yule 3-day`, `Yule 3d`
and `Leapday 0days` also last one day. So do `Yule one week` and `Yule three Days`, but those can't
be told from names.

### Small bug: some names are refused when they're typed in lower case

    calendar Vale
      month Frost 30 days
      festival Day of Ashes

    $ omens date ashes.txt day of ashes 412 in vale

**The right answer:** day 12771, as for `Day of Ashes 412 in vale`. README.md allows the name, and
NOTES.md says that names are matched whatever their case.

**What it did:** it said `expected a day, but found "of"`, and exited with 2. It also refuses
`turn of the tide 412 in vale` for a festival Turn of the Tide, and `find` refuses
`after harvest in vale` and `new year in vale` for a season After Harvest and a festival New Year.
Each of these works with its capitals, and none gave a wrong day.

### For the owner to decide
1. **One warning can take 40 seconds in the 48 turns of the Salt War,** and not just the 9 above.
   Add an event with these lines. `check` takes 2 seconds with the first two and 40 with all six,
   and `almanac --to 1` takes as long.

       when Marketday in Averon or Oar in Salt Isles
       when Sunday in Averon and not Oar in Salt Isles
       when not Yule in Averon and not Midwinter in Averon and not Midsummer in Averon
       when not Winter in Averon and not Drowned Moon in Salt Isles and not Gale in Salt Isles
       when not Great Fair and not Comet and Selune is not full and Vesh is not new
       when Aldric II in Averon and Ysolde in Salt Isles and after turn 2

2. **Should straight and curly apostrophes match?** `reign Jeanne d’Arc` after an earlier
   `reign Jeanne d'Arc` makes a new ruler, who counts from year 1, with no warning.
3. **Should a file whose lines end with CR alone be refused?** NOTES.md says that CR doesn't end a
   line. So if the file begins with a comment, as the Salt War does, all of it is a comment.
   `date FILE day 0` prints just `Day 0` and exits with 0, and `check` says there's no campaign.
4. **Should `almanac` exit with 2 if it can't write its warnings?** With `2>/dev/full` they're lost,
   and it exits with 0. README.md says 2 if writing fails.

### What was tried, with no other bug found
- About 3,100 drawn campaigns, against a new day-by-day model. They had up to three calendars
  anchored to each other, with their lines in any order, seasons that begin on leap days, cycles,
  two moons, nested conditions, stories that share clauses, and `--in`. All four commands agreed
  with it. So did about 3,900 warnings, in what they blamed, their next day and their period.
- The real Gregorian and Julian calendars, for every day of the years 1 to 9999, against Python's
  dates and the usual formula, with every Friday the 13th.
- About 14,600 drawn events in the Salt War, for time. One in a hundred took over a second.
- Files with 20,000 events, calendars, moons, cycles, seasons or links in a chain, which each took
  under a second. Only contrived conditions were slow: with 1,000 dates joined by `or`, `almanac`
  takes a minute for a million turns, and a warning about 20,000 `when` lines takes 24 seconds.
- Options that are repeated, empty or out of range; a file from a pipe or a link, in UTF-16 or
  Latin-1, or with its content twice; the almanac piped back in; and a closed output.
