// The tables, and each way to them but the parent's. A statement can only get a table from a
// function, and each one here takes one of the staff, or else package.stet limits who may use it.
part of access

// ## Staff

pub type Accounts {}
Accounts is tables.Shared { name = "account" }

pub Accounts is row_ids.Table {
  Key = Int
  fn column() -> row_ids.Column { Accounts.whole().ids_in("id") }
}

pub fn accounts(_: Admin) -> sql.Writable<Accounts, sql.Everyone> {
  Accounts.rows().where("id <> {admin_id}")
}

// ## Schools

pub type Schools {}
Schools is tables.Shared { name = "school" }

pub Schools is row_ids.Table {
  Key = Int
  fn column() -> row_ids.Column { Schools.whole().ids_in("id") }
}

pub fn schools(_: Therapist) -> sql.Rows<Schools> { Schools.rows().read_only() }

pub fn schools_to_change(_: Coordinator) -> sql.Writable<Schools, sql.Everyone> { Schools.rows() }

pub type Closures {}
Closures is tables.Shared { name = "closure" }

pub fn closures(_: Therapist) -> sql.Rows<Closures> { Closures.rows().read_only() }

pub fn closures_to_change(_: Coordinator) -> sql.Writable<Closures, sql.Everyone> {
  Closures.rows()
}

// ## Services

pub type Services {}
Services is tables.Shared { name = "service" }

pub fn services(_: Therapist) -> sql.Rows<Services> { Services.rows().read_only() }

pub fn services_to_change(_: Coordinator) -> sql.Writable<Services, sql.Everyone> {
  Services.rows()
}

// ## Students

pub type Students {}
Students is tables.Shared { name = "student" }

pub Students is row_ids.Table {
  Key = Int
  fn column() -> row_ids.Column { Students.whole().ids_in("id") }
}

pub fn students_to_change(_: Coordinator) -> sql.Writable<Students, sql.Everyone> {
  Students.rows()
}

// ## Parents

pub type Parents {}
Parents is tables.Shared { name = "parent" }

pub Parents is row_ids.Table {
  Key = Int
  fn column() -> row_ids.Column { Parents.whole().ids_in("id") }
}

// Each row says that one parent may see one child.
pub type Guardians {}
Guardians is tables.Shared { name = "guardian" }

pub fn parents(_: Coordinator) -> sql.Writable<Parents, sql.Everyone> { Parents.rows() }

pub fn guardians(_: Coordinator) -> sql.Writable<Guardians, sql.Everyone> { Guardians.rows() }

pub type ParentTokens {}
ParentTokens is tables.Shared { name = "parent_token" }

// These two take no caller, so package.stet lets only confirming.stet use them.
pub fn all_parent_tokens() -> sql.Writable<ParentTokens, sql.Everyone> { ParentTokens.rows() }

// Selects the id of the parent who has this address, if they're listed for any child.
pub fn parent_on_file(email: Str) -> sql.Statement<Int> {
  """
    select id from {Parents.rows()}
    where email = {email} and id in (select parent_id from {Guardians.rows()})
    """
}

// ## Mandates

pub type Mandates {}
Mandates is tables.Shared { name = "mandate" }

pub Mandates is row_ids.Table {
  Key = Int
  fn column() -> row_ids.Column { Mandates.whole().ids_in("id") }
}

pub fn mandates(_: Therapist) -> sql.Rows<Mandates> { Mandates.rows().read_only() }

pub fn mandates_to_change(_: Coordinator) -> sql.Writable<Mandates, sql.Everyone> {
  Mandates.rows()
}

// ## Sessions

pub type Sessions {}
Sessions is tables.Shared { name = "session" }

pub Sessions is row_ids.Table {
  Key = Int
  fn column() -> row_ids.Column { Sessions.whole().ids_in("id") }
}

// A therapist has their own, and a coordinator everyone's.
pub fn sessions_to_change(staff: Therapist) -> sql.Writable<Sessions, sql.Everyone> {
  if staff.caller.role >= coordinator_rank { return Sessions.rows() }
  Sessions.rows().restrict_to("logged_by = {account_id(staff)}")
}

pub type MissedSessions {}
MissedSessions is tables.Shared { name = "missed_session" }

pub MissedSessions is row_ids.Table {
  Key = Int
  fn column() -> row_ids.Column { MissedSessions.whole().ids_in("id") }
}

pub fn missed_to_change(staff: Therapist) -> sql.Writable<MissedSessions, sql.Everyone> {
  if staff.caller.role >= coordinator_rank { return MissedSessions.rows() }
  MissedSessions.rows().restrict_to("logged_by = {account_id(staff)}")
}

// ## The directory

// The tables whose rows a request can name.
pub data Directory {
  students: sql.Rows<Students>,
  schools: sql.Rows<Schools>,
  services: sql.Rows<Services>,
}

// This is for a route of any of the staff's ranks.
pub fn directory<rank>(_: HasRole<Text, rank>) -> Directory {
  proved require rank >= therapist_rank

  Directory {
    students: Students.rows().read_only(),
    schools: Schools.rows().read_only(),
    services: Services.rows().read_only(),
  }
}

// ## The ledger
// These take no caller, so package.stet lets only ledger.stet use them.

pub type Ledger {}
Ledger is tables.Shared { name = "ledger" }

pub fn whole_ledger() -> sql.Writable<Ledger, sql.Everyone> { Ledger.rows() }
pub fn all_closures() -> sql.Rows<Closures> { Closures.rows().read_only() }
pub fn all_sessions() -> sql.Rows<Sessions> { Sessions.rows().read_only() }
pub fn all_missed() -> sql.Rows<MissedSessions> { MissedSessions.rows().read_only() }
