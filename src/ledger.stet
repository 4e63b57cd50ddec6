// The ledger has a line for each week of each mandate, so a week in which nothing was logged still
// has its shortfall. Only this module writes the lines. It never adjusts one, but works it out
// again from the week's facts, in the transaction that changed them.
import sql { Row }
import server/db { Tx }
import ./access { MissedSessions, Sessions }
import ./calendar { Day, OpenDays, Week }
import ./minutes { Accounted, Balance, MissedSession, Session, Standing, WeeklyMinutes }
import ./slots { Booking }

pub data Key is Row { student_id: Int, service: Text, week: Week }

// What a mandate says of one week.
pub data Terms is Row { key: Key, school_id: Int, weekly_minutes: WeeklyMinutes }

pub data Line is Row { terms: Terms, open_days: OpenDays, balance: Balance, accounted: Accounted }

// Returns none if no mandate covers that week.
pub fn find(edit tx: Tx, key: Key) -> Line? {
  tx.one<Line>("""
    select * from {access.whole_ledger()}
    where student_id = {key.student_id} and service = {key.service} and week = {key.week}
    """)
}

// Returns a child's sessions of one service on that day, given or missed, whoever logged them, and
// whichever weeks they count toward.
pub fn bookings_on(edit tx: Tx, student_id: Int, service: Str, date: Day) -> List<Booking> {
  tx.all<Booking>("""
    select date, start, minutes, makeup_for from {access.all_sessions()}
    where student_id = {student_id} and service = {service} and date = {date}
    union all
    select date, start, minutes, null from {access.all_missed()}
    where student_id = {student_id} and service = {service} and date = {date}
    """)
}

// Writes the line for each of these weeks, in place of any that it had, and returns them.
pub fn settle(edit tx: Tx, weeks: [Terms]) -> List<Line> {
  closures = load_closures(edit tx, weeks)
  sessions = load_entries<Session, Sessions>(edit tx, access.all_sessions(), weeks)
  missed = load_entries<MissedSession, MissedSessions>(edit tx, access.all_missed(), weeks)
  lines = weeks.map(terms => {
    week = terms.key.week
    closed = closures.get((terms.school_id, week)) else []
    balance = minutes.balance(week, terms.weekly_minutes, closed, sessions.get(terms.key) else [])
    Line {
      terms,
      open_days: calendar.open_days(week, closed),
      balance,
      accounted: minutes.account_for(
        balance.shortfall,
        week,
        closed,
        missed.get(terms.key) else [],
      ),
    }
  })

  _ = tx.insert_all(access.whole_ledger(), lines, on_conflict: """
    (student_id, service, week) do update set
      school_id = excluded.school_id, weekly_minutes = excluded.weekly_minutes,
      open_days = excluded.open_days, required = excluded.required, delivered = excluded.delivered,
      credited = excluded.credited, uncredited = excluded.uncredited, shortfall = excluded.shortfall,
      excused = excluded.excused, explained = excluded.explained
    """)
  lines
}

pub fn settle_school(edit tx: Tx, school_id: Int, week: Week) {
  weeks = tx.all<Terms>(
    "select * from {access.whole_ledger()} where school_id = {school_id} and week = {week}"
  )
  _ = settle(edit tx, weeks)
}

// Settles the week of a session, given or missed, that has been added or removed.
pub fn settle_week(edit tx: Tx, key: Key) -> Standing {
  line = find(edit tx, key) else panic("a foreign key gives each session a line")
  settled = settle(edit tx, [line.terms])[0]
  minutes.standing(settled.balance, settled.accounted)
}

data Closure is Row { school_id: Int, week: Week, day: Day }

// Returns the closed days of each school and week.
fn load_closures(edit tx: Tx, weeks: [Terms]) -> Map<(Int, Week), List<Day>> {
  school_ids = weeks.map(terms => terms.school_id)
  mondays = weeks.map(terms => terms.key.week)
  rows = tx.all<Closure>("""
    select * from {access.all_closures()}
    where (school_id, week) in (select * from unnest({school_ids}::bigint[], {mondays}::date[]))
    """)

  var closed = Map<(Int, Week), List<Day>>()
  for row in rows {
    closed.get_or_insert((row.school_id, row.week), []).push(row.day)
  }

  closed
}

data Keyed<Entry: Row> is Row { key: Key, entry: Entry }

// Returns those of a table's sessions, given or missed, that count toward each week.
fn load_entries<Entry: Row + Owned, Table: sql.Named>(
  edit tx: Tx,
  table: sql.Rows<Table>,
  weeks: [Terms],
) -> Map<Key, List<Entry>> {
  student_ids = weeks.map(terms => terms.key.student_id)
  services = weeks.map(terms => terms.key.service)
  mondays = weeks.map(terms => terms.key.week)
  rows = tx.all<Keyed<Entry>>("""
    select * from {table}
    where (student_id, service, week) in (
      select * from unnest({student_ids}::bigint[], {services}::text[], {mondays}::date[]))
    """)

  var entries = Map<Key, List<Entry>>()
  for row in take rows { entries.get_or_insert(row.key, []).push(row.entry) }
  entries
}
