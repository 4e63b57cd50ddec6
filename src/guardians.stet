// Coordinators say who a child's parents are, by email address. A child may have several parents,
// and a parent several children.
import json { Json }
import sql { Row }
import server/db { Page, Tx }
import server/http { Created }
import server/row
import server/row_ids { Id }
import server/verbs { Verbs }
import ./access { Coordinator, Parents }
import ./directory
import ./inputs { Paging }

pub fn add_routes(edit router: http.Router<Text>) {
  router.read("GET /students/:student_id/parents", list_parents)
  router.change("POST /students/:student_id/parents", add_parent)
  router.change("DELETE /students/:student_id/parents/:parent_id", remove_parent)
}

data NewParent is Json { email: Text }
data Parent is Json, Row { id: Id<Parents>, email: Text }

fn list_parents(coordinator: Coordinator, student_id: Int, paging: Paging) -> Page<Parent> {
  rows: sql.Rows<Parent> = """
    select parent.id, parent.email
    from {access.guardians(coordinator)} join {access.parents(coordinator)} on parent.id = parent_id
    where student_id = {student_id}
    """
  db.page<Parent>(rows, "id", paging.page())
}

fn add_parent(
  coordinator: Coordinator,
  edit tx: Tx,
  student_id: Int,
  new: NewParent,
) -> Created<Parent> {
  email = inputs.email(new.email)
  directory.require_student(coordinator, edit tx, student_id)

  parents = access.parents(coordinator)
  tx.execute("insert into {parents} (email) values ({email}) on conflict (email) do nothing")
  parent = row.required(tx.one<Parent>("select * from {parents} where email = {email}"))
  tx.execute("""
    insert into {access.guardians(coordinator)} (student_id, parent_id)
    values ({student_id}, {parent.id}) on conflict do nothing
    """)
  Created(parent)
}

fn remove_parent(coordinator: Coordinator, edit tx: Tx, student_id: Int, parent_id: Int) {
  guardians = access.guardians(coordinator)
  tx.must_change(
    "delete from {guardians} where student_id = {student_id} and parent_id = {parent_id}"
  )
}
