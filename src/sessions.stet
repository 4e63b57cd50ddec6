// Therapists log the sessions that they gave.
import error
import json { Json }
import server/db { Tx }
import server/http { Created }
import server/row
import server/row_ids { Id }
import server/verbs { Verbs }
import ./access { Sessions, Therapist }
import ./calendar { ClockTime, Day, Week }
import ./inputs { Service }
import ./ledger { Key, Line }
import ./local_time
import ./minutes { Balance, Session, SessionMinutes, Standing }
import ./slots { Slot }

pub fn add_routes(edit router: http.Router<Text>) {
  router.change("POST /sessions", log_session)
  router.change("DELETE /sessions/:id", remove_session)
}

data NewSession is Json {
  student_id: Int,
  service: Service,
  date: Day,
  start: ClockTime,
  minutes: SessionMinutes,
  makeup_for: Week? = none,
}

// `week` is the one that the session counts toward, and `balance` is how it now stands.
data Logged is Json { id: Id<Sessions>, week: Week, balance: Standing }

fn log_session(staff: Therapist, edit tx: Tx, new: NewSession) -> Created<Logged> {
  slot = Slot { date: new.date, start: new.start, minutes: new.minutes }
  check_start(slot)
  session = Session { date: new.date, minutes: new.minutes, makeup_for: new.makeup_for }
  key = Key { student_id: new.student_id, service: new.service, week: session.week() }
  line = line_for_entry(edit tx, key, session.date)
  if session.makeup_for is some(missed) { check_makeup(session.date, missed, line.balance) }
  check_time_is_free(edit tx, key, slot, session.makeup_for)

  id = row.required(tx.execute_one<Id<Sessions>>("""
    insert into {access.sessions_to_change(staff)}
      (student_id, service, week, date, start, minutes, makeup_for, logged_by)
    values ({key.student_id}, {key.service}, {key.week}, {session.date}, {slot.start},
      {session.minutes}, {session.makeup_for}, {access.account_id(staff)})
    returning id
    """))

  Created(Logged { id, week: key.week, balance: ledger.settle_week(edit tx, key) })
}

pub fn check_start(slot: Slot) {
  fits = slot.ends_by_midnight()
  inputs.check("start", fits, "is too late for the session to end by midnight")
}

// Returns the line that an entry for `date` would count toward, unless that day is still to come.
pub fn line_for_entry(edit tx: Tx, key: Key, date: Day) -> Line {
  error.check(date <= local_time.today(), "that day hasn't come yet", code: "future_date")
  ledger.find(edit tx, key)
    else fail error.conflict("no mandate covers that student, service and week", code: "no_mandate")
}

pub fn check_time_is_free(edit tx: Tx, key: Key, slot: Slot, makeup_for: Week? = none) {
  same_day = ledger.bookings_on(edit tx, key.student_id, key.service, slot.date)
  if slots.is_already_logged(slot, makeup_for, same_day) {
    fail error.conflict("that time has already been logged", code: "already_logged")
  }
}

fn check_makeup(date: Day, missed: Week, balance: Balance) {
  refusal = minutes.makeup_refusal(date, missed, balance.shortfall) else return
  fail match refusal {
    :week_not_over => error.bad_request(
      "a makeup is for an earlier week, so log one for its own week as an ordinary session",
      code: "week_not_over",
    )
    :no_shortfall => error.conflict("that week isn't short of any minutes", code: "no_shortfall")
  }
}

// This is how a mistake is corrected. Another therapist's session gets 404.
fn remove_session(staff: Therapist, edit tx: Tx, id: Int) {
  key = error.found(
    tx.execute_one<Key>(
      "delete from {access.sessions_to_change(staff)} where id = {id} returning *"
    )
  )
  _ = ledger.settle_week(edit tx, key)
}
