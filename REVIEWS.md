# Reviews

## 2027-01-07
**Tried,** through the built program on Postgres, with up to 15,000 children and 1.5 million weeks:
- Odd names, numbers, addresses, filters and cursors, the years 1 and 9999, and a zone at UTC+14.
- Racing sessions, makeups and mandates, a holiday at 32 schools at once, and closing a school of
  3,000 children while their sessions were being logged.
- Retries after a removal or a revoked token, and a parent who's taken off and listed again.
- A mail relay with TLS and a login that refuses or stalls on some addresses, and losing the database.
- Truncating tables and moving rows by hand. The database refused each that would have changed a week.
- Four slips in the code that says who sees a child, to see what the claims permit.

**One bug, now fixed.** `POST /students/1/parents` with `pat@gmail` got 201, but `POST /parents/code`
refuses that address, so the parent could never sign in. Both now give 400. Any such address that's
already listed has to be taken off and entered again.

**One gap in the claims, now closed.** Two of the slips gave parents the staff's routes, and left
every claim proved.

**For the owner to decide.** Each of these was seen, and is left as it is, since the spec is silent.
NOTES.md has the questions, and its first two matter most.
- One hour of therapy, entered three ways, filled three weeks.
- A report for a misspelled service was empty, with no warning.
- A report of 1.4 million rows got 507. Writing it to a file would lift that limit, but the server
  would then need a disk.
- `/healthz` stayed at 200 while the database was down and other requests got 503.
- A later mandate rewrites past weeks, and a removed session leaves no record, so a report that has
  been filed can't always be made again.
- Any therapist can read and log sessions for any child, and a day's sessions can add up to more
  than 24 hours.
