# Reviews

## 2027-01-07, at 2c2692d

### Bug: one date in a file is taken for two days, five years apart

    calendar Vale
      month Frost 30 days
      month Sun 30 days
      reign Ann from 3 Frost 400
      reign Bran from 20 Sun, year 5 of Ann
      reign Ann from 1 Sun 409
    campaign War
      start 1 Frost 404 in Vale
      turns 7 of 60 days
    event Coup
      when on 20 Sun, year 5 of Ann in Vale

**The right answer:** lines 5 and 11 have the same date, so either the Coup is on Bran's first day,
or the file is refused with exit code 2. README.md says "No two days share a date", and NOTES.md
says that a date that repeats means the first day that had it.

**What it did:** line 5 is taken for 20 Sun 404, and line 11 for 20 Sun 409. `check` gives no
warning and exits with 0.

    $ omens find coup.txt Bran in Vale
    Turn 1: 20 Sun, year 1 of Bran (281 days, into turn 6)
    $ omens find coup.txt Coup
    Turn 6: 20 Sun, year 5 of Ann

Without Ann's return on line 6, the Coup's date is refused.

### For the owner to decide
1. **May a reign's first day be written in the outgoing ruler's years?** With no restoration,
   `reign Bran from 20 Sun, year 5 of Ann` is accepted, though that day is in no reign of Ann's and
   the date is refused everywhere else. The ticket says to refuse such a date, but also that old
   files keep their answers, and this one was accepted before. A restoration can't be written in the
   returning ruler's years: in examples/restoration.txt, `20 Sun, year 5 of Ann` is what's printed
   for her return, but her `reign` line can't use it.
2. **The open question in NOTES.md can cost a whole year.** If Bran reigns from 1 Frost 405 and Ann
   returns on 1 Frost 409, no date in 409 names her, so the almanac reads like an interregnum. An
   event on `5 Sun, year 5 of Ann` falls in 404 with no warning. This happens at every restoration
   in a file whose reigns all begin on new year's day.
3. **Is a story that takes over a minute acceptable?** README.md allows for it if each event has a
   different `when`, but it can also happen when they share one. With the Salt War's calendars and
   `turns 1000000 of 10 days` from day 0, even `date` took:
   - 67 seconds, for a chain of 100 events that follow each Marketday, where event N has
     `when Marketday in Averon or on day N`
   - 111 seconds, for 100 events that each foretell the Comet, and all have the impossible
     `when Marketday in Averon and Restday in Averon`. One such event takes a second.
4. **One warning can take 9 seconds in the 48 turns of the Salt War.** Add an event with these
   lines. With just the first two it takes a second.

       when Marketday in Averon or Selune is full
       when Restday in Averon and Selune is not full
       when not Great Fair and not Comet and Vesh is not new
       when not Winter in Averon and not Oar in Salt Isles

5. **Should an event with `at most` be said to "next occur"?** In the Salt War, one with `when Comet`
   and `at most 1 time` "next occurs 334 days after the campaign", but `date` doesn't show it on that
   day. NOTES.md says so.
6. **Should case be ignored in Turkish names?** `reign IŞIK` after an earlier `reign Işık` makes a
   new ruler, who counts from year 1, with no warning. Unicode's default rules don't pair I with ı.

### What was tried, with no other bug found
- About 13,000 drawn campaigns, against a day-by-day model written for this review. They had leap
  days, festivals, up to 25 reigns with restorations, a moon, both kinds of turns and story events.
  All four commands agreed with it, as did reading dates back and refusing those in no reign.
- About 148,000 copies of the examples with words, numbers or lines changed. None crashed. The two
  examples with no restoration were also run through the program from before that ticket, with the
  same answers. Seven long campaigns with rulers were no slower than they were then.
- Names in other scripts, with emoji, accents and odd spacing; negative and huge years; a ruler with
  a season's name; an empty file, a missing one, a folder, and a full disk for the output.
- The slow case that README.md gives for restorations, which took the 7 seconds that it says.
