// The kinds of therapy. A new district has speech and occupational, and coordinators add others.
import json { Json }
import sql { Row }
import server/db { Page, Tx }
import server/http
import server/verbs { Verbs }
import ./access { Coordinator, Therapist }
import ./inputs { Paging, Service }

pub fn add_routes(edit router: http.Router<Text>) {
  router.read("GET /services", list_services)
  router.change("PUT /services/:name", add_service)
}

data Listed is Json, Row { name: Text }

fn list_services(staff: Therapist, paging: Paging) -> Page<Listed> {
  db.page<Listed>(access.services(staff), "name", paging.page())
}

fn add_service(coordinator: Coordinator, edit tx: Tx, name: Service) {
  tx.execute("""
    insert into {access.services_to_change(coordinator)} (name) values ({name})
    on conflict (name) do nothing
    """)
}
