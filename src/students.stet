// The children who get therapy.
import error
import json { Json }
import sql { Row }
import server/db { Page, Tx }
import server/http { Created }
import server/row_ids { Id }
import server/verbs { Verbs }
import ./access { Coordinator, Students, Viewer }
import ./inputs { Name, Paging, StudentNumber }

pub fn add_routes(edit router: http.Router<Text>) {
  router.read("GET /students", list_students)
  router.change("POST /students", add_student)
  router.change("PUT /students/:id", correct_student)
}

// `number` is what the district and the state know the child by.
data Details is Json { number: StudentNumber, name: Name }
data Student is Json, Row { id: Id<Students>, number: Text, name: Text }

fn list_students(viewer: Viewer, paging: Paging) -> Page<Student> {
  access.visible_students(viewer).page<Student>(paging.page())
}

fn add_student(coordinator: Coordinator, edit tx: Tx, new: Details) -> Created<Student> {
  added = tx.execute_one<Student>("""
    insert into {access.students_to_change(coordinator)} (number, name)
    values ({new.number}, {new.name})
    on conflict (number) do nothing returning *
    """)
  Created(added else fail error.conflict("a student has that number", code: "number_taken"))
}

// If another student has the number, the unique key refuses it with 409.
fn correct_student(coordinator: Coordinator, edit tx: Tx, id: Int, new: Details) -> Student {
  error.found(tx.execute_one<Student>("""
    update {access.students_to_change(coordinator)} set number = {new.number}, name = {new.name}
    where id = {id} returning *
    """))
}
