// The school days on which a school was, or will be, closed.
import error
import json { Json }
import sql { Row }
import server/db { Page, Tx }
import server/http
import server/verbs { Verbs }
import ./access { Coordinator, Therapist }
import ./calendar { Day }
import ./directory
import ./inputs { Paging }
import ./ledger

pub fn add_routes(edit router: http.Router<Text>) {
  router.read("GET /schools/:school_id/closures", list_closures)
  router.change("PUT /schools/:school_id/closures/:day", add_closure)
  router.change("DELETE /schools/:school_id/closures/:day", remove_closure)
}

data Closure is Json, Row { day: Day }

fn list_closures(staff: Therapist, school_id: Int, paging: Paging) -> Page<Closure> {
  db.page<Closure>(access.closures(staff).where("school_id = {school_id}"), "day", paging.page())
}

fn add_closure(coordinator: Coordinator, edit tx: Tx, school_id: Int, day: Day) {
  directory.require_school(coordinator, edit tx, school_id)
  error.check(day.weekday() <= 5, "only Monday to Friday are school days", code: "weekend")

  tx.execute("""
    insert into {access.closures_to_change(coordinator)} (school_id, day)
    values ({school_id}, {day}) on conflict (school_id, day) do nothing
    """)
  ledger.settle_school(edit tx, school_id, calendar.week_of(day))
}

fn remove_closure(coordinator: Coordinator, edit tx: Tx, school_id: Int, day: Day) {
  closures = access.closures_to_change(coordinator)
  tx.must_change("delete from {closures} where school_id = {school_id} and day = {day}")
  ledger.settle_school(edit tx, school_id, calendar.week_of(day))
}
