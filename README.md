# Therapy Minutes Ledger

A school district has to show that each child gets the minutes of therapy that their plan requires
each week. This program keeps that record. It's an HTTP service that stores its data in Postgres.
Therapists log the sessions that they gave or missed, coordinators download the weeks that fell short
for the state report, and parents confirm their email address to see their own child's weeks.

Start with the example, and then read the part for [therapists](#for-therapists),
[coordinators](#for-coordinators), [parents](#for-parents) or
[whoever runs the server](#for-whoever-runs-the-server). The last part says
[what's proved and what's only tested](#whats-proved-checked-and-tested), and NOTES.md has the finer rules.

## How minutes are counted
- A **week** runs from Monday to Sunday, and is named by its Monday. Its school days are Monday to Friday.
- A **mandate** says how many minutes of one **service**, such as speech, a child should get each week.
- A week **requires** the mandate times its open school days, divided by five and rounded up.
- A session's minutes are **delivered** in its own week. A **makeup** is instead **credited** to one
  earlier week that the therapist names, up to what that week is short.
- A week's **shortfall** is what it requires, less what was delivered and credited. A week is shown
  once it has begun, and is reported once it has ended.

## An example, from enrolling a child to the state report
You need Stet, Postgres 14 or later, curl, jq and openssl. Run these commands in one shell, from the
top of the project. First, build the program and start it on a new development database:

```sh
stet build
export ADMIN_TOKEN=$(openssl rand -hex 16)
DATABASE_URL= DATA=$(mktemp -d) SMTP=log MAIL_FROM=ledger@example.org \
  kit/bin/with-database tmp/main > tmp/server.log 2>&1 &
server=$!
curl -s --retry 30 --retry-delay 1 --retry-connrefused -o /dev/null 127.0.0.1:8080/healthz
api() { route=$1; shift; curl -s "127.0.0.1:8080$route" -H "Authorization: Bearer $ADMIN_TOKEN" "$@"; echo; }
```

The admin's token can do all of the staff's work, so the example uses it throughout. Enroll Ann, give
her 60 minutes of speech a week at Elm for two weeks, and close the school on the first Monday:

```sh
api /schools --json '{"name":"Elm"}'
api /students --json '{"number":"1001","name":"Ann Lee"}'
api /students/1/mandates --json '{"service":"speech","school_id":1,"weekly_minutes":60,"first_week":"2026-09-07","last_week":"2026-09-14"}'
api /schools/1/closures/2026-09-07 -X PUT
```

Log a session and a makeup for her first week, and two sessions that were missed in her second:

```sh
api /sessions --json '{"student_id":1,"service":"speech","date":"2026-09-08","start":"09:00","minutes":30}'
api /sessions --json '{"student_id":1,"service":"speech","date":"2026-09-15","start":"09:00","minutes":10,"makeup_for":"2026-09-07"}'
api /missed-sessions --json '{"student_id":1,"service":"speech","date":"2026-09-16","start":"09:00","minutes":30,"reason":"student_absent"}'
api /missed-sessions --json '{"student_id":1,"service":"speech","date":"2026-09-17","start":"09:00","minutes":20,"reason":"therapist_absent"}'
```

Download the state report:

```sh
api '/shortfalls.csv?school_id=1&service=speech'
```

```csv
week,school,student_number,student_name,service,weekly_minutes,open_days,required,delivered,credited,shortfall
2026-09-07,Elm,1001,Ann Lee,speech,60,4,48,30,10,8
2026-09-14,Elm,1001,Ann Lee,speech,60,5,60,0,0,60
```

The first week had four open days, so it required 48 minutes, and is 8 short. The second is 60 short.
Ann's absence excuses 30 of those, and the other 30 are owed, with 10 unexplained. The first command
below shows those figures, and the second shows that the district owes her 38 minutes in all:

```sh
api '/shortfalls.csv?reasons=true'
api /owed
```

Last, list a parent for Ann, sign in as that parent with the code from the log, and stop the server:

```sh
api /students/1/parents --json '{"email":"pat@example.com"}'
curl -s 127.0.0.1:8080/parents/code --json '{"email":"pat@example.com"}'
sleep 2
code=$(sed -n 's/.*Your code is \([a-z0-9-]*\).*/\1/p' tmp/server.log)
token=$(curl -s 127.0.0.1:8080/parents/token --json '{"email":"pat@example.com","code":"'$code'"}' | jq -r .token)
curl -s 127.0.0.1:8080/weeks -H "Authorization: Bearer $token" | jq
kill $server
```

## For every caller
Send your token in the header `Authorization: Bearer TOKEN`, and any body as JSON. The admin may do
all that a coordinator may, and a coordinator all that a therapist may. All staff work for the whole
district, with no caseloads or schools of their own.

Staff see every child in these four lists, and a parent sees only their own children:

| Route | What it lists |
|-|-|
| `GET /students` | The children |
| `GET /weeks` | Each week of each child's service, with its figures |
| `GET /sessions` | The sessions that were given, including makeups |
| `GET /missed-sessions` | The sessions that were missed, with their reasons |

You can filter weeks, sessions, missed sessions, shortfalls and what's owed by `student_id`,
`school_id`, `service`, `from` and `to`. The last two are dates, and stand for the whole weeks that
they fall in. A filter with an empty value is no filter. The lists above skip a name that they don't
know, and are empty for an unknown value, but [the reports are stricter](#mistyped-filters).

A list has up to `limit` `items`, and at most 200. To get the following page, send its `next` as `after`.

Send a write with an `idempotency-key` header to make it safe to retry. A repeat gets the first reply,
or 409 `already_done` if its entry has since been removed. A different request under the same key gets
409 `key_reused`.

## For therapists
| Route | What it takes or does |
|-|-|
| `POST /sessions` | Takes `student_id`, `service`, `date`, `start`, `minutes`, and for a makeup, the week `makeup_for` |
| `POST /missed-sessions` | Takes `student_id`, `service`, `date`, `start`, `minutes` and `reason` |
| `DELETE /sessions/:id`, `/missed-sessions/:id` | Removes a mistaken entry of your own. A coordinator may remove anyone's |
| `GET /owed` | Lists each student and service's total `owed`, largest first, with the ended `weeks` that it's for |
| `GET /schools`, `/schools/:id/closures`, `/services`, `/students/:id/mandates` | Lists what the coordinators have entered |

A session's `start` is a time on the district's clock, written as `HH:MM` from `00:00` to `23:59`, and
it has 1 to 1,440 `minutes`. The reply to a new entry has its `id`, the `week` that it counts toward,
and that week's `balance`.

### Why a session is refused
An entry gets the first of these refusals that applies to it. The reply names a `field` or has a `code`.

| Status | Refusal | What it means |
|-|-|-|
| 400 | A `field` | That field is missing or malformed. It's also `start` if the session wouldn't end by midnight |
| 400 | `future_date` | The session's date hasn't come yet |
| 409 | `no_mandate` | No mandate covers that student and service in the week that the session would count toward. For a makeup, that's the week that it names. A student or service that doesn't exist gets this too |
| 400 | `week_not_over` | A makeup names its own week or a later one. Log one for its own week as an ordinary session |
| 409 | `no_shortfall` | A makeup names a week that isn't short of any minutes |
| 409 | `not_school_day` | A missed session is on a weekend, or on a day when that week's school is closed |
| 409 | `over_mandate` | A missed session has more `minutes` than its week's `weekly_minutes`, whatever its reason |
| 409 | `already_logged` | It shares a minute with another session of that child and service, given or missed, whoever logged that one and whichever week it counts toward |

### Missed sessions
A missed session's `minutes` are the length of the planned session, however long the child was out.
Closures don't lower the limit behind `over_mandate`, and a session that was given has no such limit.
An entry that's already stored still counts if it's longer, as after a lower mandate, so remove one
that's wrong and enter it again.

Its `reason` is either the child's, `student_absent` or `student_refused`, or the district's,
`therapist_absent` or `school_event`. A reason never changes a week's shortfall, but divides it into
three figures, which are in `/weeks`, `/shortfalls` and each reply's `balance`:

| Figure | What it is |
|-|-|
| `excused` | The minutes missed that week for the child's reasons, but at most the shortfall |
| `owed` | The shortfall less `excused` |
| `unexplained` | `owed` less the minutes missed that week for the district's reasons, but at least 0 |

### Groups
Log a group as one session for each child, and each of them gets all of its minutes. Each item of
`GET /sessions` then has `grouped_with`, which lists the other students who were in that session, each
with `student_id` and `student_name`, once, and in order of id. Filters and paging don't shorten it.

Two children were in a group if their sessions have the same service and date, were logged by the same
account, and share at least one minute, whichever schools and weeks they count toward. Makeups count,
but missed sessions don't, and nor do old sessions that have no `start`.

The ledger goes by the account, and that can mislead in two ways. A child whose session another account
logged is left out of the group. And if one account enters the sessions of several therapists, those
at the same time look like a group.

## For coordinators
| Route | What it takes or does |
|-|-|
| `POST /schools` | Takes a `name` |
| `PUT`, `DELETE /schools/:id/closures/:day` | Closes one school for a whole weekday, or takes that back |
| `PUT /services/:name` | Adds a therapy besides `speech` and `occupational` |
| `POST /students`, `PUT /students/:id` | Enrolls a child or corrects them, and takes `number` and `name` |
| `POST /students/:id/mandates` | Takes `service`, `school_id`, `weekly_minutes`, `first_week` and `last_week` |
| `GET`, `POST /students/:id/parents` | Lists a child's parents, or adds one by `email` |
| `DELETE /students/:id/parents/:parent_id` | Ends that parent's access to the child at once |
| `GET /shortfalls`, `/shortfalls.csv` | Lists the weeks that ended short, as JSON or as the state report |

### Schools, students and mandates
Schools' names and students' numbers are compared exactly, so case matters. An invisible character in
a name can make a second school that looks just like the first, and a school can't be renamed or removed.

A new or corrected student `number` begins with an ASCII letter or digit, and has only those, `-`, `.`,
`/`, `_`, and plain spaces that aren't last, up to 200 in all. Any other gets 400 with `field` `number`.
A number that was stored before this rule stays until it's corrected, and the CSV may mark it, as it
writes `'007` as `''007`. A correction that keeps such a number is refused, even if it's for the name.

A mandate covers whole weeks, for at most ten years. It names the school whose closures apply, so a
transfer is a new mandate. A later mandate replaces an earlier one for the weeks that they share, even
past ones, and both stay on record. One of 0 minutes ends a service.

### The state report
`/shortfalls.csv` has the columns that the example shows. With `reasons=true`, it also has `excused`,
`owed` and `unexplained`, as its last columns. `false` or an empty value adds nothing, and any other
value gets 400. The file isn't paged, so it takes no `limit` or `after`.

The file is UTF-8, and begins with a byte-order mark, which a program that reads it has to skip. Its
lines end with CR LF. The state's program reads it, so a number that fits the rule above is written
just as it was entered. To open the file in a spreadsheet, import the `student_number` column as text,
or it loses leading zeros and long numbers are rounded.

### Mistyped filters
An empty report reads as full compliance, so `/shortfalls`, `/shortfalls.csv` and `/owed` refuse a
mistyped filter with 400, and name it in `field`. They refuse:
- A name that the route doesn't take.
- A `from` whose week is after that of `to`, or hasn't ended in the district's time zone.
- A student, school or service that the district doesn't have.

`to` may be in the future, or long ago. So a mistyped `to`, such as one in 1926, gives an empty report
with no warning.

## For parents
A coordinator first has to list your email address for your child. Then you can sign in:

| Route | What it takes or does |
|-|-|
| `POST /parents/code` | Takes your `email`, and mails you a code. It needs no token |
| `POST /parents/token` | Takes your `email` and the `code`, and returns a bearer `token`. It needs no token |
| `DELETE /parents/token` | Signs you out on all of your devices |

Every address gets the same 202, but a code is only mailed to one that's listed for a child. The code
works once, within an hour, and the token lasts 30 days.

With the token, you can read [the four lists](#for-every-caller) for your own children. A session's
`grouped_with` names only your own children too, with no sign of anyone else, so an empty one doesn't
mean that the session was one-to-one.

## For whoever runs the server
`stet build` writes the program to tmp/main. It needs Postgres 14 or later, makes its own tables, and
reads these settings from its environment:

| Setting | What it is |
|-|-|
| `DATABASE_URL` | The Postgres database |
| `ADMIN_TOKEN` | The admin's bearer token, of at least 16 bytes |
| `SMTP`, `SMTP_LOGIN` | The mail relay as HOST:PORT, and user:password@HOST if it needs a login. `SMTP=log` prints mail instead |
| `MAIL_FROM` | The address that codes come from |
| `TZ` | The district's time zone, which decides when a week ends. It's the machine's by default |
| `HOST`, `PORT`, `HOSTS` | Where it listens (127.0.0.1:8080), and the names that it answers to |
| `STET_BEHIND_PROXY` | `https` behind one proxy that callers reach by HTTPS, or `https,2` behind two |

**Behind a proxy, you have to set `STET_BEHIND_PROXY`.** Signing in is limited for each client's address.
Without the setting, every request seems to come from the proxy, so one stranger's requests can block
every parent's sign-in.

**The mail relay needs TLS.** Without it the server still starts, but parents get 202 and no code, and
only the log says why.

`GET /healthz` says that the server is up, even if the database isn't.

### Staff accounts
Only the admin may use these routes. A staff token lasts until it's replaced or revoked.

| Route | What it takes or does |
|-|-|
| `GET`, `POST /accounts` | Lists the accounts, or adds one with a `name`, and a `role` of `therapist` or `coordinator` |
| `POST`, `DELETE /accounts/:id/token` | Issues or revokes the account's token |

### Upgrading
A new build upgrades the tables when it starts. Neither an upgrade nor a restart signs anyone out. Stop
any build from before missed sessions when you upgrade. It won't start again afterward.

When an upgrade adds one of the database's checks about weeks, the server checks the stored rows too,
and won't start if one fails. If that's because a week was changed or deleted by hand, use the older
build to enter a mandate for that week alone, with the same terms, which works it out anew.

### Backing up and restoring
Back up with `pg_dump -Fc -f ledger.dump ledger`. To restore, stop every server, and load the backup
into a new database that belongs to the server's role. Mark it as a copy before any server starts on it:

    createdb -O ROLE restored
    pg_restore -d restored ledger.dump
    psql -d restored -c "update public.st_origin set is_copy = true"

Mark any other kind of restore too, such as from a snapshot, or the tokens that were ended since the
backup work again. Then point `DATABASE_URL` at it, and start this build or a later one, even if the
backup is older. An earlier build would use up the mark and end no tokens.

That first start ends every parent's and staff token, and every mailed code. The admin's token still
works. All else is as it was at the backup, so:
- An address that was taken off a child since the backup has to be taken off again. Do that before
  parents can reach the server, since its owner could otherwise confirm a new code and see the child.
- The admin issues a new token to each of the staff who should still have one.
- Each parent confirms a new code.

### Large districts
These figures were measured by hand. A report of 600,000 rows for 15,000 children took about two
seconds, and the server about 90 MB. A report is built in memory, and one of 1.4 million rows got 507,
so download one of that size a school or a year at a time. Each page of `/owed` totals all the weeks
that its filters pick, which took a second for those 600,000, and a tenth of that for one school.

Among 600,000 sessions, a page of 200 took about 15 ms with its groups, and 0.1 s if one account had
entered them all. With all 15,000 children in one group, a page of 100 took 0.6 s and was 83 MB, and
one of 200 got 507, so ask for a smaller `limit` if that happens.

## What's proved, checked and tested
The proofs cover each calculation, given its inputs. Loading those from the database, and saving,
showing or acting on the answer, aren't proved. The database checks some of that, as listed below, and
the rest is only tested. `stet prove --thorough` runs the proofs, and `stet test --thorough --scripts`
runs the tests.

### What's proved
These are proved of a week's minutes:
- A mandate's weeks are all those from its first to its last, once each.
- A week requires the mandate times its open school days, divided by five and rounded up.
- Its makeups, even together, never credit more than it was short, and its shortfall is exactly what
  is still missing.
- A session changes only one week. An ordinary one adds all of its minutes to its own week's
  delivered minutes. A makeup adds to the named week's credit, up to the shortfall.
- Among the sessions that were loaded and have starts, given or missed, a new one is found to be
  already logged exactly when it shares a minute with another. Loading just that child's sessions of
  that service is only tested.

These are proved of a week's shortfall:
- Just the minutes missed for the child's reasons, on that week's open school days, are excused, up to
  the shortfall. The district's reasons excuse nothing, and only lower `unexplained`.
- The excused and owed minutes add up to the shortfall. That's proved of the calculation behind a
  reply's `balance`. The lists and the CSV work out `owed` and `unexplained` in SQL, which is only tested.
- When the shortfall falls, as by a makeup, what's owed is paid off first.

These are proved of a session's `grouped_with`:
- Of the sessions that were loaded, it names just the other students who shared a minute of this one,
  under the same account and service.
- Each is named once, and they're in order of id.

These are proved of who sees a child:
- A parent's token is only made after a code for the same address has been accepted.
- The check of a parent's token passes it as that parent alone, never as staff, and only until it
  expires. That signing in goes by this check, with the right time, is only tested.
- Only a caller who is signed in as a therapist, a coordinator or the admin gets the whole district. A
  role that's added to the code sees no child, or else fails the proof. That each token signs in with
  the right role, and that a therapist can't do a coordinator's or the admin's work, are only tested.
- Each query behind `GET /students`, `/weeks`, `/sessions` and `/missed-sessions`, including the one for
  `grouped_with`, is given a rule: a child's rows pass only for staff, or for that child's listed parents.
- The code has no other way to a table, apart from the functions listed in src/main.stet.

So it isn't proved from end to end that a parent never sees another child. The SQL is only tested: that
it finds the right parent for an address or a token, applies the rule, and gives each row the right
child's name and parents. So is that codes are right, expire and work once, and that the listed
functions are only for staff or for signing in.

### What the database checks
The database checks these at each commit, whichever program wrote the rows:
- Each week of each mandate is stored, with the minutes and school of the latest mandate that covers
  it, and no other week is. A mandate is never changed or deleted.
- Each stored week has exactly the required, delivered, credited and short minutes that the formulas
  give for its mandate, closures and sessions. So a makeup's minutes are only `uncredited` once the
  week is full.
- No week excuses more than its shortfall, or than the child missed in it. If it has no closure, its
  excused, owed and unexplained minutes are exactly what the formulas give.
- Each session, given or missed, belongs to exactly one stored week, and a missed one is on a weekday.
- A missed session that's being added is no longer than its week's mandate.
- Among sessions with a start, given or missed, each ends by midnight, and no two of one child and
  service share a minute.

The database's owner can drop these checks.

### What's only tested
- A parent never gets another child's rows. One test tries every route as each of two families. Two
  more check that no reply to a parent changes when another child is enrolled or gets therapy.
- The report has just the weeks that ended short, and the right figures for each. The CSV, the lists,
  their filters and each parent's view are compared with a plain model on generated histories, which
  have two services, plans that end or have no minutes, a week in progress, and restarts.
- A stored week's `excused` and `unexplained` leave out what was missed on a day that's now closed.
  The same model checks that, and the totals, order and pages of `/owed`.
- The same model checks `grouped_with` for staff and parents, and that being in a group changes no
  week's figures or report, and gets no session refused.
- Recording a missed session leaves the state report as it was, and one on a closed day is refused.
  One that's over its mandate gets `over_mandate`, and one that's just as long is accepted.
- A report with a mistyped filter is refused, for generated ids, services, names and dates. So is one
  whose first week hasn't ended.
- A student number is accepted just if it fits its rule, and is then in the CSV as it was entered. A
  school's name with white space at either end is refused.
- An address that a coordinator can list can also be sent a code, and sign in.
- A valid session is accepted. One in the future is refused, and so is a makeup for a full week. An
  entry with several faults gets the first refusal in the therapists' table.
- Of overlapping entries that arrive at once, one is accepted, and the rest get `already_logged`.
- An upgrade keeps each week's figures, and a makeup from before starts can't be entered again.
- A marked restore ends every parent's and staff token, even in a backup from an earlier release. A
  restart or an upgrade ends none.
- A report that's sent is complete, and a retried makeup counts once, under crashes and lost replies.
- Each role can do only its own work, weeks end in the district's time zone, the CSV has the format
  that's given above, and writes that arrive at once all count.

### What nothing can check
No proof, check or test can tell whether an entry is true:
- One session that's entered under two different times counts twice. So does one from before starts
  were recorded, if it's entered again, unless it's an identical makeup.
- If a therapist records their own absence as the child's, or gives a child's absence too many minutes,
  those are excused and leave `/owed`, though the week stays on the state report. Only an entry that's
  longer than the week's mandate is refused, and a smaller overstatement can't be told. So in a week of
  two half hours, one absence that's entered as 60 minutes still excuses both.
