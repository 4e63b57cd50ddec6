# Notes

## Open questions
None.

## Rules that must always hold
1. A week requires the weekly mandate times its open school days, divided by five and rounded up.
2. A makeup session credits exactly one week, and never more minutes than that week's shortfall.
3. Every session counts toward exactly one week's delivered or credited minutes.
4. No missing minute is hidden: a week that got less than it required is in the state report, even
   if nobody logged anything in it.
5. A parent sees nothing until they have confirmed their address, and never another child's rows.
6. Among sessions with a start, given or missed, no minute of a child's day counts twice toward one
   service, even when entries arrive at the same moment.
7. Every week that's already stored keeps its figures through an upgrade.
8. A report is never empty, or wider than asked, because a filter named something that doesn't exist.
   Nor is it empty because its `from` is in a week that hasn't ended.
9. A week's excused and owed minutes add up to its shortfall, and no more is ever excused than the
   child missed on that week's open school days.
10. Recording or removing a missed session never changes a week's required, delivered, credited or
    short minutes, and never takes a week off the state report.
11. A student is never named on a session that they didn't share a minute of.
12. Being in a group never changes a week's figures or the state report, and never gets a session
    refused.
13. A missed session is never accepted for more minutes than its week's mandate then gives.
14. No parent's or staff token from before a marked restore works after it.
15. A student number that's accepted is in the state report exactly as entered. That doesn't cover
    those that were stored before README.md's rule for numbers.

## Other rules
- A week runs from Monday to Sunday, and its school days are Monday to Friday.
- A week is shown once it has begun, and is a shortfall only once it has ended.
- `from` and `to` stand for the whole weeks that they fall in. A makeup is listed under the week that
  it names.
- A mandate names the school whose closures apply, so a transfer is a new mandate. It covers whole
  weeks, for at most ten years.
- A later mandate replaces an earlier one for the weeks that they share, even past ones, and both
  stay on record. One of 0 minutes ends a service.
- A school's name can't begin or end with white space, as Unicode defines it, though one that's already
  stored stays as it is. Schools' names and students' numbers are compared exactly, so case matters.
- A closure is a whole weekday at one school.
- A session has 1 to 1,440 minutes and can't be in the future. It's refused if no mandate covers the
  week that it would count toward.
- A session takes up its minutes from its `start`, which is on the district's clock, from `00:00` to
  `23:59`. It has to end by midnight, and clock changes are ignored. Only its date says whether it's
  in the future.
- A session on a closed day or a weekend counts. Extra minutes don't carry over to another week.
- A makeup has to name a week that's before its own and is still short. It may be given after the
  mandate has ended.
- A makeup's minutes beyond the shortfall show as `uncredited` in the week that it names, and never
  move to another.
- If a week's shortfall shrinks after its makeup, by a late entry, a closure or a lower mandate, the
  credit shrinks with it, even to nothing. It comes back if that is undone.
- A session, makeup or missed session that shares a minute with any other of the same student and
  service gets 409 `already_logged`, whoever logged them and whichever weeks they count toward. Any
  other refusal comes first. One may start just as another ends, and removing one frees its time.
- A session that was stored before starts were recorded has a null `start`. It still counts, and
  overlaps nothing, but a new makeup with the same student, service, date, minutes and week as it
  gets `already_logged`.
- A missed session belongs to the week of its date, and is checked, listed and removed as an ordinary
  session is. On a weekend, or a day when that week's school is closed, it gets 409 `not_school_day`,
  which comes after `future_date` and `no_mandate`. `over_mandate` comes next.
- If a later closure or transfer closes a missed session's day, it counts for nothing while that
  lasts. It stays listed, and still takes up its time, since the closure may be taken back.
- `excused`, `owed` and `unexplained` follow the week as it now stands, so a makeup pays off `owed`
  first, and may name a week that's wholly excused. Missed minutes don't carry over to another week.
- In `/owed`, equal totals go by student id, and then by service. Filters pick the weeks before
  they're totaled, and a page never splits an item. One whose total changes between two pages may
  be on both, or on neither.
- Two students' sessions were shared if they have the same service, date and account, and a minute in
  common, whichever schools and weeks they count toward. One that's missed, or has no start, is shared
  with nobody.
- A parent's `grouped_with` names only their own children, with no sign of anyone else.
- All staff work for the whole district, with no caseloads or schools of their own.
- A therapist removes only their own sessions, given or missed, and a coordinator anyone's. A removed
  one isn't kept, even if its week was reported.
- A child's record is never erased.
- A code is only mailed to an address that a coordinator has listed for a child, though every address
  gets the same reply. It works once, within an hour.
- A parent's address is an email address. It's ASCII and has a dot in its domain, or it can't be
  listed. Its case doesn't matter.
- A caller who is neither staff nor a parent sees no child.
- A parent's token lasts 30 days, and signing out ends all of theirs. A staff token lasts until it's
  replaced or revoked. A marked restore ends both kinds, but an ordinary restart or upgrade doesn't.
- Taking an address off a child ends its access at once, but not its tokens. They work again if it's
  listed again within their 30 days.
- Ids count upward across the district, so a parent can tell roughly how many students and sessions
  there are, though not whose.
- In the CSV, a cell that a spreadsheet would run as a formula gets a `'` before it. So does a formula
  that follows a comma, semicolon, tab or line break inside a cell, so `Lee,=1` is written `Lee,'=1`.
- A cell that already begins with `'` gets a second one if the first could be taken for such a mark,
  as when a formula follows, or most text with a digit. So the school `'Iolani K-8` is written
  `''Iolani K-8`, though `'Iolani` and `'12345` are left alone.
