// Therapists log the sessions that they gave.
import error
import json { Json }
import server/db { Tx }
import server/http { Created }
import server/row_ids { Id }
import server/verbs { Verbs }
import ./access { Sessions, Therapist }
import ./calendar { ClockTime, Day, Week }
import ./entries { Added }
import ./inputs { Service }
import ./ledger { Key }
import ./minutes { Balance, Session, SessionMinutes }
import ./slots { Slot }

pub fn add_routes(edit router: http.Router<Text>) {
  router.change("POST /sessions", log_session)
  router.change("DELETE /sessions/:id", remove_session)
}

data NewSession is Json {
  student_id: Int,
  service: Service,
  date: Day,
  start: ClockTime,
  minutes: SessionMinutes,
  makeup_for: Week? = none,
}

fn log_session(staff: Therapist, edit tx: Tx, new: NewSession) -> Created<Added<Id<Sessions>>> {
  session = Session { date: new.date, minutes: new.minutes, makeup_for: new.makeup_for }
  slot = Slot { date: new.date, start: new.start, minutes: new.minutes }
  key = Key { student_id: new.student_id, service: new.service, week: session.week() }
  line = entries.line_for(edit tx, key, slot)
  if new.makeup_for is some(named_week) { check_makeup(new.date, named_week, line.balance) }
  entries.check_time_is_free(edit tx, key, slot, new.makeup_for)

  entries.add<Id<Sessions>>(edit tx, key, """
    insert into {access.sessions_to_change(staff)}
      (student_id, service, week, date, start, minutes, makeup_for, logged_by)
    values ({key.student_id}, {key.service}, {key.week}, {new.date}, {new.start},
      {new.minutes}, {new.makeup_for}, {access.account_id(staff)})
    returning id
    """)
}

fn check_makeup(date: Day, named_week: Week, balance: Balance) {
  refusal = minutes.makeup_refusal(date, named_week, balance.shortfall) else return
  fail match refusal {
    :week_not_over => error.bad_request(
      "a makeup is for an earlier week, so log one for its own week as an ordinary session",
      code: "week_not_over",
    )
    :no_shortfall => error.conflict("that week isn't short of any minutes", code: "no_shortfall")
  }
}

fn remove_session(staff: Therapist, edit tx: Tx, id: Int) {
  entries.remove(edit tx, access.sessions_to_change(staff), id)
}
