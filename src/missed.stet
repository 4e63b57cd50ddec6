// Therapists record the sessions that were missed, and why.
import error
import json { Json }
import server/db { Tx }
import server/http { Created }
import server/row_ids { Id }
import server/verbs { Verbs }
import ./access { MissedSessions, Therapist }
import ./calendar { ClockTime, Day }
import ./entries { Added }
import ./inputs { Service }
import ./ledger { Key, Terms }
import ./minutes { Reason, SessionMinutes }
import ./slots { Slot }

pub fn add_routes(edit router: http.Router<Text>) {
  router.change("POST /missed-sessions", record_missed)
  router.change("DELETE /missed-sessions/:id", remove_missed)
}

data NewMissed is Json {
  student_id: Int,
  service: Service,
  date: Day,
  start: ClockTime,
  minutes: SessionMinutes,
  reason: Reason,
}

fn record_missed(
  staff: Therapist,
  edit tx: Tx,
  new: NewMissed,
) -> Created<Added<Id<MissedSessions>>> {
  planned = Slot { date: new.date, start: new.start, minutes: new.minutes }
  key = Key { student_id: new.student_id, service: new.service, week: calendar.week_of(new.date) }
  line = entries.line_for(edit tx, key, planned)
  check_school_was_open(staff, edit tx, new.date, line.terms)
  check_fits_mandate(new.minutes, line.terms)
  entries.check_time_is_free(edit tx, key, planned)

  entries.add<Id<MissedSessions>>(edit tx, key, """
    insert into {access.missed_to_change(staff)}
      (student_id, service, week, date, start, minutes, reason, logged_by)
    values ({key.student_id}, {key.service}, {key.week}, {new.date}, {new.start},
      {new.minutes}, {new.reason}, {access.account_id(staff)})
    returning id
    """)
}

fn check_school_was_open(staff: Therapist, edit tx: Tx, date: Day, terms: Terms) {
  closed = tx.all<Day>("""
    select day from {access.closures(staff)}
    where school_id = {terms.school_id} and week = {terms.key.week}
    """)
  if not calendar.is_open_day(date, terms.key.week, closed) {
    fail error.conflict("school wasn't open on that day", code: "not_school_day")
  }
}

// The mandate is the limit, and not what's required, since a closure doesn't shorten a session.
fn check_fits_mandate(length: SessionMinutes, terms: Terms) {
  if length > terms.weekly_minutes {
    fail error.conflict(
      "that's more than the week's mandate, so give the length of the planned session",
      code: "over_mandate",
    )
  }
}

fn remove_missed(staff: Therapist, edit tx: Tx, id: Int) {
  entries.remove(edit tx, access.missed_to_change(staff), id)
}
