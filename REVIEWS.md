# Reviews

## 2027-01-07
**Tried,** through the built program on Postgres, with up to 15,000 children and 1.5 million weeks:
- Odd names, numbers, addresses, filters and cursors, the years 1 and 9999, and a zone at UTC+14.
- Racing sessions, makeups and mandates, a holiday at 32 schools at once, and closing a school of
  3,000 children while their sessions were being logged.
- Retries after a removal or a revoked token, and a parent who's taken off and listed again.
- A mail relay with TLS and a login that refuses or stalls on some addresses, and losing the database.
- Truncating tables and moving rows by hand. The database refused each that would have changed a week.
- Four slips in the code that says who sees a child, to see what the claims permit.

**One bug, now fixed.** `POST /students/1/parents` with `pat@gmail` got 201, but `POST /parents/code`
refuses that address, so the parent could never sign in. Both now give 400. Any such address that's
already listed has to be taken off and entered again.

**One gap in the claims, now closed.** Two of the slips gave parents the staff's routes, and left
every claim proved.

**For the owner to decide.** Each of these was seen, and is left as it is, since the spec is silent.
NOTES.md has the questions, and its first two matter most.
- One hour of therapy, entered three ways, filled three weeks.
- A report for a misspelled service was empty, with no warning.
- A report of 1.4 million rows got 507. Writing it to a file would lift that limit, but the server
  would then need a disk.
- `/healthz` stayed at 200 while the database was down and other requests got 503.
- A later mandate rewrites past weeks, and a removed session leaves no record, so a report that has
  been filed can't always be made again.
- Any therapist can read and log sessions for any child, and a day's sessions can add up to more
  than 24 hours.

## 2027-01-07, after missed sessions and groups
**Tried,** through the built program on Postgres:
- 6,000 random requests from 12 callers at once. Weeks, reports, `/owed`, groups and a parent's view
  all matched a separate model. Three writes got 503 for conflicting with others.
- Odd starts, names, filters and cursors, repeated or misspelled fields, and a misspelled `TZ`.
- 6,000 children with 528,000 weeks and 900,000 sessions: filtered lists as staff and as parents,
  groups of 300, and closing a school of 3,000 while its sessions were being logged.
- Killing the server amid 1,000 writes and retrying them all, and upgrading from before starts.
- Racing the server from psql at each isolation level. The database refused each overlap.
- Six slips in a copy of the code, such as giving an expired parent's token a therapist's rank. Every
  claim was still proved, so README.md now says more exactly where the proofs stop.

**One small bug, not fixed.** The CSV changes some student numbers that begin with an apostrophe, as
one copied from a spreadsheet may.
- Input: `POST /students` with `{"number":"'007","name":"Ann"}`, which gets 201. Give her a mandate
  for a week that has ended, and `GET /shortfalls.csv`.
- Right answer: the cell `'007`. It isn't a formula, and NOTES.md says "Nothing else is marked, so
  student numbers are bare."
- What it did: the cell is `''007`, so the state's program gets a number that isn't hers. `'A12`
  becomes `''A12` too, though `'12345` is left alone.

**For the owner to decide.** Each was seen, and breaks no written rule. The first three can cost a
child minutes.
- A missed session can excuse more than was ever planned. One `student_absent` of 1,440 minutes, as
  for "out all day", excused the whole of a 60-minute week, and took it off `/owed`. A false reason
  does the same. The week stays on the state report.
- One half hour, entered at `09:00` and again at `21:00`, filled a 60-minute week. A session from
  before starts were recorded also counts twice if it's entered again with a start.
- One child's hour at `09:00` counted in full as both speech and occupational, from one therapist.
- A substitute can't log a session that they gave once the absent therapist has recorded it as missed.
  They get 409, and 404 for removing that entry, so it takes that therapist or a coordinator.
- A group goes by the account. When a therapist logged one child and the admin the other, it looked
  like one-to-one. README.md only warns of the reverse.
- A mistyped year, as in `from=2062-09-07`, gives an empty report with no warning.
- The state's program gets a file that's made for spreadsheets. It begins with a byte-order mark, which
  README.md doesn't mention, and the student number `-A12` is written `'-A12`, since it's a formula.

## 2027-01-07, on running it: two servers, restores and strangers
**Tried,** through the built program on Postgres:
- Two servers started together on an empty database, and 3,000 racing writes, each sent to both under
  one idempotency key. Each counted once, and the weeks and groups matched a separate model.
- Killing a server with 40 codes still to mail. Another sent each once. Also another address's code,
  one code from 16 callers at once, a token as it expires, and 20 odd addresses.
- A dump and restore, and a database role with another date style, time zone and isolation level. The
  lists and the CSV came out the same.
- Reports of 270,000 weeks: 30 at once, one whose mandates changed meanwhile, and one whose database
  connection was cut. Each was whole, or got 503.
- Ten-year mandates for 300 children, ten years of daily sessions, 40 closures at once, and 43 names
  that resemble formulas or need quoting in the CSV.

Not tried: a pooler, a failover, and a database whose collation isn't C.

**No new bug.** The last review's is still there: the student number `'007` is `''007` in the CSV.

**For the owner to decide.** Each was seen, and breaks no written rule. The first two matter most.
- A closure can take a past week off the state report, even on a day when the child had therapy there.
  A week with 48 of 60 minutes, all given on the Tuesday, left it once that Tuesday was closed, with no
  warning. Unlike a mandate, a closure doesn't say who entered it, or when.
- A restore signs a parent back in. One who signed out after the backup could read their child's rows
  with the old token, though the restore was marked as a copy, and the log said that "sessions and
  codes" had been cleared. A staff token that was revoked after the backup worked again too.
- Behind a proxy, one stranger can stop every parent from signing in. After 600 junk requests to each of
  `/parents/code` and `/parents/token`, which took about a second, another client's valid code got 429,
  and was told to retry in an hour. `STET_BEHIND_PROXY=https` prevents that, but README.md doesn't
  list it.
- README.md doesn't say that the mail relay needs TLS. With one that had none, the server started and
  parents got 202, but no code was sent. Only the log said so.
- A misspelled school or service can't be renamed or removed. `Mapel` stays in the state report unless
  each mandate is entered again under a new school. Once `speach` has been added, a report for it is
  empty, with no warning.
- An invisible character makes a second student. `1001` was accepted again with a byte-order mark before
  it, as the first cell of an imported file may have, and again with a zero-width space after it.
- A report for just the week in progress is empty, with no warning, so it reads as full compliance.
