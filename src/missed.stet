// Therapists record the sessions that were missed, and why.
import error
import json { Json }
import server/db { Tx }
import server/http { Created }
import server/row
import server/row_ids { Id }
import server/verbs { Verbs }
import ./access { MissedSessions, Therapist }
import ./calendar { ClockTime, Day, Week }
import ./inputs { Service }
import ./ledger { Key }
import ./minutes { Reason, SessionMinutes, Standing }
import ./sessions
import ./slots { Slot }

pub fn add_routes(edit router: http.Router<Text>) {
  router.change("POST /missed-sessions", record_missed)
  router.change("DELETE /missed-sessions/:id", remove_missed)
}

data NewMissed is Json {
  student_id: Int,
  service: Service,
  date: Day,
  start: ClockTime,
  minutes: SessionMinutes,
  reason: Reason,
}

data Recorded is Json { id: Id<MissedSessions>, week: Week, balance: Standing }

fn record_missed(staff: Therapist, edit tx: Tx, new: NewMissed) -> Created<Recorded> {
  planned = Slot { date: new.date, start: new.start, minutes: new.minutes }
  sessions.check_start(planned)
  key = Key { student_id: new.student_id, service: new.service, week: calendar.week_of(new.date) }
  line = sessions.line_for_entry(edit tx, key, new.date)

  closed = tx.all<Day>("""
    select day from {access.closures(staff)}
    where school_id = {line.terms.school_id} and week = {key.week}
    """)
  if not calendar.is_open_day(new.date, key.week, closed) {
    fail error.conflict("school wasn't open on that day", code: "not_school_day")
  }

  // The mandate is the limit, and not what's required, since a closure doesn't shorten a session.
  if new.minutes > line.terms.weekly_minutes {
    fail error.conflict(
      "that's more than the week's mandate, so give the length of the planned session",
      code: "over_mandate",
    )
  }

  sessions.check_time_is_free(edit tx, key, planned)

  id = row.required(tx.execute_one<Id<MissedSessions>>("""
    insert into {access.missed_to_change(staff)}
      (student_id, service, week, date, start, minutes, reason, logged_by)
    values ({key.student_id}, {key.service}, {key.week}, {new.date}, {new.start},
      {new.minutes}, {new.reason}, {access.account_id(staff)})
    returning id
    """))

  Created(Recorded { id, week: key.week, balance: ledger.settle_week(edit tx, key) })
}

// Another therapist's gets 404.
fn remove_missed(staff: Therapist, edit tx: Tx, id: Int) {
  key = error.found(
    tx.execute_one<Key>("delete from {access.missed_to_change(staff)} where id = {id} returning *")
  )
  _ = ledger.settle_week(edit tx, key)
}
