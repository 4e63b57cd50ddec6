# Notes

## Open questions
None.

## Rules that must always hold
1. A week requires the weekly mandate times its open school days, divided by five and rounded up.
2. Every session counts toward exactly one week's delivered or credited minutes, and a makeup never
   credits more than that week's shortfall.
3. No missing minute is hidden: a week that got less than it required is in the state report, even
   if nobody logged anything in it.
4. A parent sees nothing until they have confirmed their address, and never another child's rows.
5. Among sessions with a start, given or missed, no minute of a child's day counts twice toward one
   service, even when entries arrive at the same moment.
6. Recording or removing a missed session never changes a week's required, delivered, credited or
   short minutes, and never takes a week off the state report.
7. A week's excused and owed minutes add up to its shortfall, and no more is ever excused than the
   child missed on that week's open school days.
8. A missed session is never accepted for more minutes than its week's mandate then gives.
9. A student is never named on a session that they didn't share a minute of, and being in a group
   never changes a week's figures or the state report, or gets a session refused.
10. A report is never empty, or wider than asked, because a filter named something that doesn't exist.
    Nor is it empty because its `from` is in a week that hasn't ended.
11. A student number that's accepted under README.md's rule is in the state report exactly as entered.
12. Every week that's already stored keeps its figures through an upgrade.
13. No parent's or staff token from before a marked restore works after it.

## Other rules
These are the ones that neither SPEC.md nor README.md gives.

### Sessions
- Only a session's date says whether it's in the future, and its time ignores clock changes.
- A session that was given on a closed day or a weekend counts. A missed one belongs to the week of its
  date, and counts for nothing while a later closure or transfer has closed its day, but stays listed.
- Neither extra minutes nor missed ones carry over to another week.
- A session takes up its time until it's removed, even a missed one whose day is closed, and another
  may start just as it ends. One from before starts were recorded has a null `start`, and counts but
  overlaps nothing, though a new makeup with its student, service, date, minutes and week gets
  `already_logged`.
- A removed session, given or missed, isn't kept, even if its week was reported.

### Makeups and what's owed
- A makeup is listed under the week that it names. It may be given after the mandate has ended, and may
  name a week that's wholly excused.
- A week's figures follow the week as it now stands. A makeup's minutes beyond the shortfall show as
  `uncredited` there, and never move to another week. If the shortfall shrinks later, by a late entry, a
  closure or a lower mandate, the credit shrinks with it, even to nothing, and comes back if that is undone.
- In `/owed`, equal totals go by student id, and then by service. Filters pick the weeks before
  they're totaled, and a page never splits an item. One whose total changes between two pages may
  be on both, or on neither.

### Children, parents and schools
- A child's record is never erased.
- A caller who is neither staff nor a parent sees no child.
- A parent's address is ASCII and has a dot in its domain, or it can't be listed. Its case doesn't matter.
- Taking an address off a child doesn't end its tokens. They show the child again if the address is
  listed again before they expire.
- Ids count upward across the district, so a parent can tell roughly how many students and sessions
  there are, though not whose.
- A new school's name can't begin or end with white space, as Unicode defines it.

### The CSV
- A cell that a spreadsheet would run as a formula gets a `'` before it. So does a formula that follows
  a comma, semicolon, tab or line break inside a cell, so `Lee,=1` is written `Lee,'=1`.
- A cell that already begins with `'` gets a second one if the first could be taken for such a mark,
  as when a formula follows, or most text with a digit. So the school `'Iolani K-8` is written
  `''Iolani K-8`, though `'Iolani` and `'12345` are left alone.
