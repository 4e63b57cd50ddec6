// Who is calling, and which rows they may reach. This file has the roles, and the rest is in parts:
// - access/parent_rule.stet is why a parent sees only their own children.
// - access/lists.stet has the queries that go by that rule.
// - access/staff_tables.stet has every other way to a table.
// - access/signing_in.stet turns a token into a caller.
// They're one module so that the tables' lines stay private to it.
part access/parent_rule, access/lists, access/staff_tables, access/signing_in

import error
import filters { Filter }
import json { Json }
import keys
import sql { Row }
import time { Date }
import server/auth
import server/db_query { column }
import server/http { SignedIn }
import server/row_ids
import server/tables
import server/verbs { Caller, HasRole }
import ./slots { Slot }

// The library knows a role by its rank, and lets a higher one do all that a lower one may.
const parent_rank = 0
const therapist_rank = 1
const coordinator_rank = 2
const admin_rank = 3

pub type Therapist = HasRole<Text, therapist_rank>
pub type Coordinator = HasRole<Text, coordinator_rank>
pub type Admin = HasRole<Text, admin_rank>

// The roles that a stored token can have.
pub table Role | rank: Int {
  therapist    | therapist_rank
  coordinator  | coordinator_rank
}

pub Role is Json
pub Role is Row

// A therapist's rank opens every child's rows, so a new role can't have it until it's named here.
claim every role: Role {
  (role.rank >= therapist_rank) == (role is :therapist | :coordinator) and role.rank != parent_rank
}

// A migration adds this account. Its token is a setting, and is never stored.
const admin_id = 1

pub fn account_id<rank>(staff: HasRole<Text, rank>) -> Int {
  staff.caller.id.to_int() else panic("sign_in names the staff by their accounts' ids")
}

// A parent's id at sign-in begins with this, so that it's never taken for an account's.
const parent_prefix: Str = "parent:"
