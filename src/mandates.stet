// What a child's plan requires. A mandate is never changed or deleted. A later one replaces it for
// the weeks that they share, so it's on record who lowered a child's minutes, and when.
import error
import json { Json }
import sql { Row }
import time { Date }
import server/db { Page, Tx }
import server/http { Created }
import server/row
import server/row_ids { Id }
import server/verbs { Verbs }
import ./access { Coordinator, Mandates, Therapist }
import ./calendar { Week }
import ./directory
import ./inputs { Paging, Service }
import ./ledger { Key, Terms }
import ./minutes { WeeklyMinutes }

pub fn add_routes(edit router: http.Router<Text>) {
  router.read("GET /students/:student_id/mandates", list_mandates)
  router.change("POST /students/:student_id/mandates", add_mandate)
}

// Ten years. Each week is a row, so one request can't be allowed to span centuries.
const max_weeks = 522

data NewMandate is Json {
  service: Service,
  school_id: Int,
  weekly_minutes: WeeklyMinutes,
  first_week: Week,
  last_week: Week,
}

data Mandate is Json, Row {
  id: Id<Mandates>,
  service: Text,
  school_id: Int,
  weekly_minutes: Int,
  first_week: Date,
  last_week: Date,
  set_by: Int,
  set_at: Moment,
}

fn list_mandates(staff: Therapist, student_id: Int, paging: Paging) -> Page<Mandate> {
  db.page<Mandate>(access.mandates(staff).where("student_id = {student_id}"), "id", paging.page())
}

fn add_mandate(
  coordinator: Coordinator,
  edit tx: Tx,
  student_id: Int,
  new: NewMandate,
) -> Created<Mandate> {
  check_span(new)
  directory.require_student(coordinator, edit tx, student_id)
  named = directory.Fields { school_id: new.school_id, service: new.service }
  directory.check_fields(coordinator, named, lookup => tx.one<Int>(lookup))

  added = row.required(tx.execute_one<Mandate>("""
    insert into {access.mandates_to_change(coordinator)}
      (student_id, service, school_id, weekly_minutes, first_week, last_week, set_by)
    values ({student_id}, {new.service}, {new.school_id}, {new.weekly_minutes}, {new.first_week},
      {new.last_week}, {access.account_id(coordinator)})
    returning *
    """))

  weeks = calendar.weeks(new.first_week, new.last_week).map(week => Terms {
    key: Key { student_id, service: new.service, week },
    school_id: new.school_id,
    weekly_minutes: new.weekly_minutes,
  })

  _ = ledger.settle(edit tx, weeks)
  Created(added)
}

fn check_span(new: NewMandate) {
  days = time.days_between(new.first_week, new.last_week)
  error.check(days >= 0, "last_week is before first_week", code: "bad_span")
  error.check(days < max_weeks * 7, "a mandate can cover at most ten years", code: "bad_span")
}
