# Therapy Minutes Ledger

An HTTP service on Postgres that compares the therapy minutes that each child got with the weekly
mandate in their plan. Therapists log sessions and makeups, record why a session was missed, and see
what's still owed. Coordinators download the shortfalls for the state report, and parents confirm
their email address to see their own child's weeks.

## Running it
`stet build` writes the program to tmp/main. It needs Postgres 14 or later, and makes its own tables.
Stop any build from before missed sessions when you upgrade. It won't start again afterward.

| Setting | What it is |
|-|-|
| `DATABASE_URL` | The Postgres database |
| `ADMIN_TOKEN` | The admin's bearer token, of at least 16 bytes |
| `SMTP`, `SMTP_LOGIN` | The mail relay as HOST:PORT, and user:password@HOST if it needs a login. `SMTP=log` prints mail instead |
| `MAIL_FROM` | The address that codes come from |
| `TZ` | The district's time zone, which decides when a week ends. It's the machine's by default |
| `HOST`, `PORT`, `HOSTS` | Where it listens (127.0.0.1:8080), and the names that it answers to |

To try it on a development database:

    export ADMIN_TOKEN=$(openssl rand -hex 16)
    SMTP=log MAIL_FROM=ledger@example.org kit/bin/with-database tmp/main &

Once it's ready:

    api() { path=$1; shift; curl -s "127.0.0.1:8080$path" -H "Authorization: Bearer $ADMIN_TOKEN" "$@"; }
    api /schools --json '{"name":"Elm"}'
    api /students --json '{"number":"1001","name":"Ann Lee"}'
    api /students/1/mandates --json '{"service":"speech","school_id":1,"weekly_minutes":60,"first_week":"2026-09-07","last_week":"2026-09-14"}'
    api /schools/1/closures/2026-09-07 -X PUT
    api /sessions --json '{"student_id":1,"service":"speech","date":"2026-09-08","start":"09:00","minutes":30}'
    api /sessions --json '{"student_id":1,"service":"speech","date":"2026-09-15","start":"09:00","minutes":10,"makeup_for":"2026-09-07"}'
    api /missed-sessions --json '{"student_id":1,"service":"speech","date":"2026-09-16","start":"09:00","minutes":30,"reason":"student_absent"}'
    api /missed-sessions --json '{"student_id":1,"service":"speech","date":"2026-09-17","start":"09:00","minutes":20,"reason":"therapist_absent"}'
    api '/shortfalls.csv?school_id=1&service=speech'
    api '/shortfalls.csv?reasons=true'
    api /owed
    api /students/1/parents --json '{"email":"pat@example.com"}'
    curl -s 127.0.0.1:8080/parents/code --json '{"email":"pat@example.com"}'

The report has the first week 8 minutes short of 48, and the second 60 short. Of those 60, Ann's
absence excuses 30, and the other 30 are owed, with 10 unexplained. So `/owed` has 38 minutes of her
speech. The parent's code is in the log. With it in `CODE`:

    token=$(curl -s 127.0.0.1:8080/parents/token --json '{"email":"pat@example.com","code":"'$CODE'"}' | jq -r .token)
    curl -s 127.0.0.1:8080/weeks -H "Authorization: Bearer $token"

## Backing up and restoring
Back up with `pg_dump -Fc -f ledger.dump ledger`. To restore, stop every server, and load the backup
into a new database that belongs to the server's role. Mark it as a copy before any server starts on it:

    createdb -O ROLE restored
    pg_restore -d restored ledger.dump
    psql -d restored -c "update public.st_origin set is_copy = true"

Mark any other kind of restore too, such as from a snapshot, or the tokens that were ended since the
backup work again. Then point `DATABASE_URL` at it, and start this build or a later one, even if the
backup is older. An earlier build would use up the mark and end no tokens.

That first start ends every parent's and staff token, and every mailed code. The admin's token still
works. All else is as it was at the backup, so:
- An address that was taken off a child since the backup has to be taken off again. Do that before
  parents can reach the server, since its owner could otherwise confirm a new code and see the child.
- The admin issues a new token to each of the staff who should still have one.
- Each parent confirms a new code.

## Routes
The admin may do all that a coordinator may, and a coordinator all that a therapist may. A week is
named by its Monday.

| Who | Route | Body or purpose |
|-|-|-|
| Anyone | `POST /parents/code` | `email`. Mails a code |
| Anyone | `POST /parents/token` | `email`, `code`. Returns a bearer `token` |
| Parent | `DELETE /parents/token` | Signs out |
| Parent or staff | `GET /students`, `/weeks`, `/sessions`, `/missed-sessions` | A parent gets only their own children's |
| Therapist | `POST /sessions` | `student_id`, `service`, `date`, `start` as `HH:MM`, `minutes`, and for a makeup, the week `makeup_for` |
| Therapist | `POST /missed-sessions` | `student_id`, `service`, `date`, `start`, `minutes`, `reason` |
| Therapist | `DELETE /sessions/:id`, `/missed-sessions/:id` | Removes a mistaken entry |
| Therapist | `GET /owed` | Each student and service's total `owed`, largest first, with the ended `weeks` that it's for |
| Therapist | `GET /schools`, `/schools/:id/closures`, `/services`, `/students/:id/mandates` | |
| Coordinator | `GET /shortfalls`, `/shortfalls.csv` | The weeks that ended short |
| Coordinator | `POST /schools` | `name` |
| Coordinator | `PUT`, `DELETE /schools/:id/closures/:day` | Closes a school for a day, or takes that back |
| Coordinator | `PUT /services/:name` | Adds a therapy besides `speech` and `occupational` |
| Coordinator | `POST /students`, `PUT /students/:id` | `number`, `name` |
| Coordinator | `POST /students/:id/mandates` | `service`, `school_id`, `weekly_minutes`, `first_week`, `last_week` |
| Coordinator | `GET`, `POST /students/:id/parents` | `email` |
| Coordinator | `DELETE /students/:id/parents/:parent_id` | Ends that parent's access to the child |
| Admin | `GET`, `POST /accounts` | `name`, and a `role` of `therapist` or `coordinator` |
| Admin | `POST`, `DELETE /accounts/:id/token` | Issues or revokes the account's token |

Weeks, sessions, missed sessions, shortfalls and what's owed are filtered by `student_id`,
`school_id`, `service`, `from` and `to`. A filter with an empty value is no filter. A list has up to
`limit` `items`, and at most 200. Its `next` is the following page's `after`. Send a write with an
`idempotency-key` header to make it safe to retry. `GET /healthz` says that the server is up, even if
the database isn't.

The two reports and `/owed` refuse a mistyped filter with 400, and name it in `field`. That's a
student, school or service that the district doesn't have, a `from` whose week is after that of `to`
or hasn't ended in the district's time zone, or a name that the route doesn't take. `to` may be in the
future. `/shortfalls.csv` takes no `limit` or `after`. The other lists skip an unknown name, and are
empty for an unknown value.

Each item of `GET /sessions` has `grouped_with`, which lists the other students who were in that
session, each with `student_id` and `student_name`, once, and in order of id. They're those who have a
session of the same service and date, logged by the same account, that shares at least one minute
with this one. Makeups count, but missed sessions don't, and nor do those that have no `start`.
Filters and paging don't shorten the list, and each child in a group gets all of the minutes.
- The ledger goes by the account. If one account enters the sessions of several therapists, those at
  the same time look like a group.
- A parent's lists name only their own children, so for them an empty one doesn't mean one-to-one.

A missed session's `minutes` are the length of the planned session, however long the child was out. If
they're more than its week's `weekly_minutes`, it gets 409 `over_mandate`, whatever the reason.
Closures don't lower that limit, and a session that was given has none. An entry that's already stored
still counts if it's longer, as after a lower mandate, so remove one that's wrong and enter it again.

A missed session's `reason` is either the child's, `student_absent` or `student_refused`, or the
district's, `therapist_absent` or `school_event`. It never changes a week's shortfall, but divides it:

| Figure | What it is |
|-|-|
| `excused` | The minutes missed that week for the child's reasons, but at most the shortfall |
| `owed` | The shortfall less `excused` |
| `unexplained` | `owed` less the minutes missed that week for the district's reasons, but at least 0 |

They're in `/weeks`, `/shortfalls` and each reply's `balance`. `/shortfalls.csv` only has them, as its
last columns, if it's given `reasons=true`. `false` or an empty value adds nothing, and any other gets
400.

A new or corrected student `number` begins with an ASCII letter or digit, and has only those, `-`, `.`,
`/`, `_`, and plain spaces that aren't last, up to 200 in all. Any other gets 400 with `field` `number`.
The state's program reads the CSV, so such a number is written just as it was entered. To open the file
in a spreadsheet, import the `student_number` column as text, or it loses leading zeros and long numbers
are rounded.

A number that was stored before this rule stays until it's corrected, and the CSV may mark it, as it
writes `'007` as `''007`. A correction that keeps such a number is refused, even if it's for the name.

## What's proved, checked and tested
The proofs cover each calculation, given its inputs. Loading those from the database, and saving,
showing or acting on the answer, aren't proved. The database checks some of that, as listed below, and
the rest is only tested.

**Proved,** of a week's minutes:
- A mandate's weeks are all those from its first to its last, once each.
- A week requires the mandate times its open school days, divided by five and rounded up.
- Its makeups, even together, never credit more than it was short, and its shortfall is exactly what
  is still missing.
- A session changes only one week. An ordinary one adds all of its minutes to its own week's
  delivered minutes. A makeup adds to the named week's credit, up to the shortfall.
- Among one child's sessions of one service that have starts, a new one is found to be already logged
  exactly when it shares a minute with another.

**Proved,** of a week's shortfall:
- Just the minutes missed for the child's reasons, on that week's open school days, are excused, up to
  the shortfall. The district's reasons excuse nothing, and only lower `unexplained`.
- The excused and owed minutes add up to the shortfall. That's proved of the calculation behind a
  reply's `balance`. The lists and the CSV work out `owed` and `unexplained` in SQL, which is only tested.
- When the shortfall falls, as by a makeup, what's owed is paid off first.

**Proved,** of a session's `grouped_with`:
- Of the sessions that were loaded, it names just the other students who shared a minute of this one,
  under the same account and service.
- Each is named once, and they're in order of id.

**Proved,** of who sees a child:
- A parent's token is only made after a code for the same address has been accepted.
- The check of a parent's token passes it as that parent alone, never as staff, and only until it
  expires. That signing in goes by this check, with the right time, is only tested.
- Only a caller who is signed in as a therapist, a coordinator or the admin gets the whole district. A
  role that's added to the code sees no child, or else fails the proof. That each token signs in with
  the right role, and that a therapist can't do a coordinator's or the admin's work, are only tested.
- Each query behind `GET /students`, `/weeks`, `/sessions` and `/missed-sessions`, including the one for
  `grouped_with`, is given a rule: a child's rows pass only for staff, or for that child's listed parents.
- The code has no other way to a table, apart from the functions listed in src/main.stet.

So it isn't proved from end to end that a parent never sees another child. The SQL is only tested: that
it finds the right parent for an address or a token, applies the rule, and gives each row the right
child's name and parents. So is that codes are right, expire and work once, and that the listed
functions are only for staff or for signing in.

**What no proof or check can tell** is whether an entry is true:
- One session that's entered under two different times counts twice. So does one from before starts
  were recorded, if it's entered again, unless it's an identical makeup.
- If a therapist records their own absence as the child's, or gives a child's absence too many minutes,
  those are excused and leave `/owed`, though the week stays on the state report. Only an entry that's
  longer than the week's mandate is refused, and a smaller overstatement can't be told. So in a week of
  two half hours, one absence that's entered as 60 minutes still excuses both.

**Checked by the database at each commit,** whichever program wrote:
- Each week of each mandate is stored, with the minutes and school of the latest mandate that covers
  it, and no other week is. A mandate is never changed or deleted.
- Each stored week has exactly the required, delivered, credited and short minutes that the formulas
  give for its mandate, closures and sessions. So a makeup's minutes are only `uncredited` once the
  week is full.
- No week excuses more than its shortfall, or than the child missed in it. If it has no closure, its
  excused, owed and unexplained minutes are exactly what the formulas give.
- Each session, given or missed, belongs to exactly one stored week, and a missed one is on a weekday.
- A missed session that's being added is no longer than its week's mandate.
- Among sessions with a start, given or missed, each ends by midnight, and no two of one child and
  service share a minute.

The database's owner can drop these checks. When an upgrade adds one about weeks, the server checks the
stored rows too, and won't start if one fails. If that's because a week was changed or deleted by hand,
use the older build to enter a mandate for that week alone, with the same terms, which works it out anew.

**Only tested:**
- A parent never gets another child's rows. One test tries every route as each of two families. Two
  more check that no reply to a parent changes when another child is enrolled or gets therapy.
- The report has just the weeks that ended short, and the right figures for each. The CSV, the lists,
  their filters and each parent's view are compared with a plain model on generated histories, which
  have two services, plans that end or have no minutes, a week in progress, and restarts.
- A stored week's `excused` and `unexplained` leave out what was missed on a day that's now closed.
  The same model checks that, and the totals, order and pages of `/owed`.
- The same model checks `grouped_with` for staff and parents, and that being in a group changes no
  week's figures or report, and gets no session refused.
- Recording a missed session leaves the state report as it was, and one on a closed day is refused.
  One that's over its mandate gets `over_mandate`, and one that's just as long is accepted.
- A report with a mistyped filter is refused, for generated ids, services, names and dates. So is one
  whose first week hasn't ended.
- A student number is accepted just if it fits its rule, and is then in the CSV as it was entered. A
  school's name with white space at either end is refused.
- An address that a coordinator can list can also be sent a code, and sign in.
- A valid session is accepted. One in the future is refused, and so is a makeup for a full week.
- Of overlapping entries that arrive at once, one is accepted, and the rest get `already_logged`.
- An upgrade keeps each week's figures, and a makeup from before starts can't be entered again.
- A marked restore ends every parent's and staff token, even in a backup from an earlier release. A
  restart or an upgrade ends none.
- A report that's sent is complete, and a retried makeup counts once, under crashes and lost replies.
- Roles, the district's time zone, the CSV's format and simultaneous writes.

By hand, a report of 600,000 rows for 15,000 children took about two seconds, and the server about
90 MB. A report is built in memory, and one of 1.4 million rows got 507, so download one of that size
a school or a year at a time. Each page of `/owed` totals all the weeks that its filters pick, which
took a second for those 600,000, and a tenth of that for one school.

Among 600,000 sessions, a page of 200 took about 15 ms with its groups, and 0.1 s if one account had
entered them all. With all 15,000 children in one group, a page of 100 took 0.6 s and was 83 MB, and
one of 200 got 507, so ask for a smaller `limit` if that happens.
