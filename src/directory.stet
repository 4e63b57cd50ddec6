// Checks that the students, schools and services that a request names are the district's.
import error
import sql
import server/db { Tx }
import server/verbs { HasRole }
import ./access { Coordinator }

// These two are for an id in a path, and fail with 404.
pub fn require_student(coordinator: Coordinator, edit tx: Tx, id: Int) {
  _ = error.found(tx.one<Int>(find_student(coordinator, id)))
}

pub fn require_school(coordinator: Coordinator, edit tx: Tx, id: Int) {
  _ = error.found(tx.one<Int>(find_school(coordinator, id)))
}

// The fields of a body or a query string that name something. One that's none isn't checked.
pub data Fields { student_id: Int? = none, school_id: Int? = none, service: Str? = none }

// Fails with 400, and names the first field that's unknown. `run` sends a lookup, in the caller's
// transaction if it has one.
pub fn check_fields<rank>(
  staff: HasRole<Text, rank>,
  fields: Fields,
  run: fn(sql.Statement<Int>) -> Int? fails error.Error,
) {
  if fields.student_id is some(id) {
    _ = error.check_field("student_id", run(find_student(staff, id)), "isn't a student")
  }

  if fields.school_id is some(id) {
    _ = error.check_field("school_id", run(find_school(staff, id)), "isn't a school")
  }

  if fields.service is some(name) {
    _ = error.check_field("service", run(find_service(staff, name)), "isn't a service")
  }
}

fn find_student<rank>(staff: HasRole<Text, rank>, id: Int) -> sql.Statement<Int> {
  "select 1 from {access.directory(staff).students} where id = {id}"
}

fn find_school<rank>(staff: HasRole<Text, rank>, id: Int) -> sql.Statement<Int> {
  "select 1 from {access.directory(staff).schools} where id = {id}"
}

fn find_service<rank>(staff: HasRole<Text, rank>, name: Str) -> sql.Statement<Int> {
  "select 1 from {access.directory(staff).services} where name = {name}"
}
