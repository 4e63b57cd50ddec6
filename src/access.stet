// Who is calling, and which rows they may reach. A statement can only get a table from one of these
// functions, and each takes the caller that it needs.

import keys
import sql
import server/auth
import server/http
import server/row_ids
import server/tables
import server/verbs { HasRole }

// ## Callers

// The library knows a role by its rank, and lets a higher one do all that a lower one may.
const coordinator_rank = 2
const admin_rank = 3

pub type Coordinator = HasRole<Text, coordinator_rank>

const admin_id: Str = "1"

pub fn sign_in(request: http.SignInRequest, admin_token: keys.Key) -> auth.SignIn<Text> {
  proof = auth.verify_key("ADMIN_TOKEN", request.bearer(), admin_token) catch e {
    return auth.key_unavailable(e)
  }

  auth.by_proof_lookup(proof, _ => :found(copy admin_id, admin_rank))
}

// ## Schools

pub type Schools {}
Schools is tables.Shared { name = "school" }

pub Schools is row_ids.Table {
  Key = Int
  fn column() -> row_ids.Column { Schools.whole().ids_in("id") }
}

pub fn schools_to_change(_: Coordinator) -> sql.Writable<Schools, sql.Everyone> { Schools.rows() }
