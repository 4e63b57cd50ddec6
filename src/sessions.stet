// Therapists log the sessions that they gave.
import error
import json { Json }
import sql { Row }
import server/db { Tx }
import server/http { Created }
import server/row
import server/row_ids { Id }
import server/verbs { Verbs }
import ./access { Sessions, Therapist }
import ./calendar { Day, Week }
import ./inputs { Service }
import ./ledger { Key }
import ./local_time
import ./minutes { Session, SessionMinutes }

pub fn add_routes(edit router: http.Router<Text>) {
  router.change("POST /sessions", log_session)
  router.change("DELETE /sessions/:id", remove_session)
}

data NewSession is Json { student_id: Int, service: Service, date: Day, minutes: SessionMinutes }

// `week` is the one that the session counts toward.
data Logged is Json, Row { id: Id<Sessions>, week: Week }

fn log_session(staff: Therapist, edit tx: Tx, new: NewSession) -> Created<Logged> {
  session = Session { date: new.date, minutes: new.minutes }
  key = Key { student_id: new.student_id, service: new.service, week: session.week() }
  error.check(session.date <= local_time.today(), "that day hasn't come yet", code: "future_date")
  _ = ledger.find(edit tx, key)
    else fail error.conflict("no mandate covers that student, service and week", code: "no_mandate")

  logged = row.required(tx.execute_one<Logged>("""
    insert into {access.sessions_to_change(staff)}
      (student_id, service, week, date, minutes, logged_by)
    values ({key.student_id}, {key.service}, {key.week}, {session.date}, {session.minutes},
      {access.account_id(staff)})
    returning *
    """))
  ledger.settle_week(edit tx, key)
  Created(logged)
}

// This is how a mistake is corrected. Another therapist's session gets 404.
fn remove_session(staff: Therapist, edit tx: Tx, id: Int) {
  key = error.found(
    tx.execute_one<Key>(
      "delete from {access.sessions_to_change(staff)} where id = {id} returning *"
    )
  )
  ledger.settle_week(edit tx, key)
}
