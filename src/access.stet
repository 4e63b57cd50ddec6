// Who is calling, and which rows they may reach. A statement can only get a table from one of these
// functions. Each takes the caller that it needs, or else package.stet limits who may use it.

import error
import filters { Filter }
import json { Json }
import keys
import sql { Row }
import time { Date }
import server/auth
import server/db_query { column }
import server/http { SignedIn }
import server/row_ids
import server/tables
import server/verbs { Caller, HasRole }
import ./slots { Slot }

// ## Callers

// The library knows a role by its rank, and lets a higher one do all that a lower one may.
const parent_rank = 0
const therapist_rank = 1
const coordinator_rank = 2
const admin_rank = 3

pub type Therapist = HasRole<Text, therapist_rank>
pub type Coordinator = HasRole<Text, coordinator_rank>
pub type Admin = HasRole<Text, admin_rank>

// The roles that a stored token can have.
pub table Role | rank: Int {
  therapist    | therapist_rank
  coordinator  | coordinator_rank
}

pub Role is Json
pub Role is Row

// A therapist's rank opens every child's rows, so a new role can't have it until it's named here.
claim every role: Role {
  (role.rank >= therapist_rank) == (role is :therapist | :coordinator) and role.rank != parent_rank
}

// A migration adds this account. Its token is a setting, and is never stored.
const admin_id = 1

pub fn account_id<rank>(staff: HasRole<Text, rank>) -> Int {
  staff.caller.id.to_int() else panic("sign_in names the staff by their accounts' ids")
}

// A parent's id at sign-in begins with this, so that it's never taken for an account's.
const parent_prefix: Str = "parent:"

// Whose rows a caller may see.
type Reach = district | children_of(Int)

// Returns none for a rank that isn't listed here, so a new one sees nobody until that's decided.
fn reach_of(rank: Int, id: Str) -> Reach? {
  claim (result == some(:district))
    == (rank == therapist_rank or rank == coordinator_rank or rank == admin_rank)
  claim if result is some(:children_of(_)) { rank == parent_rank }

  if rank == therapist_rank or rank == coordinator_rank or rank == admin_rank { return :district }
  if rank != parent_rank { return none }
  :children_of(
    id.strip_prefix(parent_prefix)?.to_int() else panic("sign_in names parents by their ids")
  )
}

pub check SignedInParent { pub id: Int }

pub SignedInParent is verbs.Caller<Text> {
  checks = ["parent"]
  fn admit(take by: SignedIn<Text>, _given: (), edit _tx: verbs.NoDatabase) -> SignedInParent {
    if reach_of(by.role, by.id) is some(:children_of(id)) { return SignedInParent { id } }
    fail error.forbidden("this is only for parents")
  }
}

// One of the staff, who sees every child, or a parent, who sees their own.
pub check Viewer { caller: SignedIn<Text> }

pub Viewer is verbs.Caller<Text> {
  checks = ["parent or staff"]
  fn admit(take by: SignedIn<Text>, _given: (), edit _tx: verbs.NoDatabase) -> Viewer {
    _ = required_reach(by)
    Viewer { caller: by }
  }
}

fn required_reach(caller: SignedIn<Text>) -> Reach {
  reach_of(caller.role, caller.id) else fail error.forbidden("this role may see no child")
}

data StaffToken is Row { id: Int, role: Role }
data ParentToken is Row { parent_id: Int, expires_at: Moment }

fn ParentToken.holder(self, now: Moment) -> auth.LookupResult<Text> {
  claim (result is :found(_, _)) == (now < @expires_at)

  // It's never taken for another parent's token, or for the staff's.
  claim if result is :found(id, rank) { reach_of(rank, id) == some(:children_of(@parent_id)) }

  // Its rank is too low for any function that takes one of the staff.
  claim if result is :found(_, rank) {
    rank < Therapist.role and rank < Coordinator.role and rank < Admin.role
  }

  if now >= @expires_at { return :unknown }
  :found("{parent_prefix}{@parent_id}", parent_rank)
}

pub fn sign_in(request: http.SignInRequest, admin_token: keys.Key) -> auth.SignIn<Text> {
  proof = auth.verify_key("ADMIN_TOKEN", request.bearer(), admin_token) catch e {
    return auth.key_unavailable(e)
  }

  if proof is not none {
    return auth.by_proof_lookup(proof, _ => :found("{admin_id}", admin_rank))
  }

  auth.by_hash(request.bearer(), hash => {
    if Accounts.whole().find_by_token<StaffToken>("token_hash", hash) is some(staff) {
      return :found("{staff.id}", staff.role.rank)
    }

    token = ParentTokens.whole().find_by_token<ParentToken>("hash", hash) else return :unknown
    token.holder(Clock.now())
  })
}

// ## Staff

pub type Accounts {}
Accounts is tables.Shared { name = "account" }

pub Accounts is row_ids.Table {
  Key = Int
  fn column() -> row_ids.Column { Accounts.whole().ids_in("id") }
}

pub fn accounts(_: Admin) -> sql.Writable<Accounts, sql.Everyone> {
  Accounts.rows().where("id <> {admin_id}")
}

// ## Schools

pub type Schools {}
Schools is tables.Shared { name = "school" }

pub Schools is row_ids.Table {
  Key = Int
  fn column() -> row_ids.Column { Schools.whole().ids_in("id") }
}

pub fn schools(_: Therapist) -> sql.Rows<Schools> { Schools.rows().read_only() }

pub fn schools_to_change(_: Coordinator) -> sql.Writable<Schools, sql.Everyone> { Schools.rows() }

pub type Closures {}
Closures is tables.Shared { name = "closure" }

pub fn closures(_: Therapist) -> sql.Rows<Closures> { Closures.rows().read_only() }

pub fn closures_to_change(_: Coordinator) -> sql.Writable<Closures, sql.Everyone> {
  Closures.rows()
}

// ## Services

pub type Services {}
Services is tables.Shared { name = "service" }

pub fn services(_: Therapist) -> sql.Rows<Services> { Services.rows().read_only() }

pub fn services_to_change(_: Coordinator) -> sql.Writable<Services, sql.Everyone> {
  Services.rows()
}

// ## Students

pub type Students {}
Students is tables.Shared { name = "student" }

pub Students is row_ids.Table {
  Key = Int
  fn column() -> row_ids.Column { Students.whole().ids_in("id") }
}

pub fn students_to_change(_: Coordinator) -> sql.Writable<Students, sql.Everyone> {
  Students.rows()
}

// ## Parents

pub type Parents {}
Parents is tables.Shared { name = "parent" }

pub Parents is row_ids.Table {
  Key = Int
  fn column() -> row_ids.Column { Parents.whole().ids_in("id") }
}

// Each row says that one parent may see one child.
pub type Guardians {}
Guardians is tables.Shared { name = "guardian" }

pub fn parents(_: Coordinator) -> sql.Writable<Parents, sql.Everyone> { Parents.rows() }

pub fn guardians(_: Coordinator) -> sql.Writable<Guardians, sql.Everyone> { Guardians.rows() }

pub type ParentTokens {}
ParentTokens is tables.Shared { name = "parent_token" }

// These two take no caller, so package.stet lets only confirming.stet use them.
pub fn all_parent_tokens() -> sql.Writable<ParentTokens, sql.Everyone> { ParentTokens.rows() }

// Selects the id of the parent who has this address, if they're listed for any child.
pub fn parent_on_file(email: Str) -> sql.Statement<Int> {
  """
    select id from {Parents.rows()}
    where email = {email} and id in (select parent_id from {Guardians.rows()})
    """
}

// ## Mandates

pub type Mandates {}
Mandates is tables.Shared { name = "mandate" }

pub Mandates is row_ids.Table {
  Key = Int
  fn column() -> row_ids.Column { Mandates.whole().ids_in("id") }
}

pub fn mandates(_: Therapist) -> sql.Rows<Mandates> { Mandates.rows().read_only() }

pub fn mandates_to_change(_: Coordinator) -> sql.Writable<Mandates, sql.Everyone> {
  Mandates.rows()
}

// ## Sessions

pub type Sessions {}
Sessions is tables.Shared { name = "session" }

pub Sessions is row_ids.Table {
  Key = Int
  fn column() -> row_ids.Column { Sessions.whole().ids_in("id") }
}

// A therapist has their own, and a coordinator everyone's.
pub fn sessions_to_change(staff: Therapist) -> sql.Writable<Sessions, sql.Everyone> {
  if staff.caller.role >= coordinator_rank { return Sessions.rows() }
  Sessions.rows().restrict_to("logged_by = {account_id(staff)}")
}

pub type MissedSessions {}
MissedSessions is tables.Shared { name = "missed_session" }

pub MissedSessions is row_ids.Table {
  Key = Int
  fn column() -> row_ids.Column { MissedSessions.whole().ids_in("id") }
}

pub fn missed_to_change(staff: Therapist) -> sql.Writable<MissedSessions, sql.Everyone> {
  if staff.caller.role >= coordinator_rank { return MissedSessions.rows() }
  MissedSessions.rows().restrict_to("logged_by = {account_id(staff)}")
}

// ## The directory

// The tables whose rows a request can name.
pub data Directory {
  students: sql.Rows<Students>,
  schools: sql.Rows<Schools>,
  services: sql.Rows<Services>,
}

// This is for a route of any of the staff's ranks.
pub fn directory<rank>(_: HasRole<Text, rank>) -> Directory {
  proved require rank >= therapist_rank

  Directory {
    students: Students.rows().read_only(),
    schools: Schools.rows().read_only(),
    services: Services.rows().read_only(),
  }
}

// ## The ledger
// These take no caller, so package.stet lets only ledger.stet use them.

pub type Ledger {}
Ledger is tables.Shared { name = "ledger" }

pub fn whole_ledger() -> sql.Writable<Ledger, sql.Everyone> { Ledger.rows() }
pub fn all_closures() -> sql.Rows<Closures> { Closures.rows().read_only() }
pub fn all_sessions() -> sql.Rows<Sessions> { Sessions.rows().read_only() }
pub fn all_missed() -> sql.Rows<MissedSessions> { MissedSessions.rows().read_only() }

// ## Progress
// Each query here has a rule for the rows that its caller may see, which no filter can widen.

// Whether a caller may see the rows of a child who has these parents.
spec fn may_see(caller: SignedIn<Text>, parent_ids: [Int]) -> Bool {
  match reach_of(caller.role, caller.id) {
    some(:district) => true
    some(:children_of(id)) => parent_ids.has(id)
    none => false
  }
}

// Whether such a child's rows pass a rule. It's none if the rule reads a row's own fields, or
// follows another relation.
spec fn passes(rule: Filter, parent_ids: [Int]) -> Bool? {
  filters.meaning(
    rule,
    _ => none,
    (relation, wanted) => {
      if relation != filters.Name { text: "guardians" } { return none }
      some(any id in parent_ids { guardian_passes(wanted, id) != some(false) })
    },
  )
}

spec fn guardian_passes(wanted: Filter, parent_id: Int) -> Bool? {
  filters.meaning(
    wanted,
    field => if field == filters.Name { text: "parent_id" } { some(:int(parent_id)) } else { none },
    (_, _) => none,
  )
}

fn rule_for(caller: SignedIn<Text>) -> Filter {
  claim if succeeds {
    every parent_ids: List<Int> {
      passes(result, parent_ids) == some(may_see(caller, parent_ids))
    }
  }

  match required_reach(caller) {
    :district => filters.everything()
    :children_of(id) =>
      :exists(filters.Name { text: "guardians" }, filters.compare("parent_id", :equal, :int(id)))
  }
}

// Only a rule can follow this, from the column that has a row's student.
fn to_guardians(student_column: Str) -> db_query.Relation {
  db_query.relation("guardians", student_column, "guardians", "student_id").hidden()
}

fn query(caller: SignedIn<Text>, name: Str, filter: Filter, order: Str) -> db_query.Query {
  from constants

  // No table that it can reach lets through a row of a child whom the caller may not see.
  claim before db_query.table(_, _, rule, _, _) {
    every parent_ids: List<Int> {
      may_see(caller, parent_ids) or passes(rule, parent_ids) == some(false)
    }
  }

  db_query.build(name, filter, filters.parse_sort(order), wanted => match wanted {
    "students" => students_table(rule_for(caller))
    "weeks" => weeks_table(rule_for(caller))
    "sessions" => sessions_table(rule_for(caller))
    "attendance" => attendance_table(rule_for(caller))
    "missed_sessions" => missed_table(rule_for(caller))
    "guardians" => guardians_table()
    else => panic("each table that a query or a relation names is listed here")
  })
}

fn guardians_table() -> db_query.Table {
  db_query.table(
    Guardians.rows().read_only(),
    fields: [column("parent_id", :int), column("student_id", :int)],
    rule: filters.no_rows(),
    key: ["parent_id", "student_id"],
  )
}

pub fn visible_students(viewer: Viewer) -> db_query.Query {
  query(viewer.caller, "students", filters.everything(), "id")
}

fn students_table(take rule: Filter) -> db_query.Table {
  db_query.table(
    Students.rows().read_only(),
    fields: [column("id", :int), column("number", :text), column("name", :text)],
    rule,
    relations: [to_guardians("id")],
  )
}

pub data WeekRow is Json, Row {
  week: Date,
  school_id: Int,
  school_name: Text,
  student_id: Int,
  student_number: Text,
  student_name: Text,
  service: Text,
  weekly_minutes: Int,
  open_days: Int,
  required: Int,
  delivered: Int,
  credited: Int,
  uncredited: Int,
  shortfall: Int,
  excused: Int,
  owed: Int,
  unexplained: Int,
}

const week_order: Str = "week,student_id,service"

pub fn visible_weeks(viewer: Viewer, filter: Filter) -> db_query.Query {
  query(viewer.caller, "weeks", filter, week_order)
}

pub fn district_weeks<rank>(staff: HasRole<Text, rank>, filter: Filter) -> db_query.Query {
  query(staff.caller, "weeks", filter, week_order)
}

fn weeks_table(take rule: Filter) -> db_query.Table {
  rows: sql.Rows<WeekRow> = """
    select ledger.*, school.name as school_name,
      student.number as student_number, student.name as student_name,
      shortfall - excused as owed, shortfall - excused - explained as unexplained
    from {Ledger.rows()}
      join {Students.rows()} on student.id = ledger.student_id
      join {Schools.rows()} on school.id = ledger.school_id
    """
  db_query.table(
    rows,
    fields: [
      column("week", :date),
      column("school_id", :int),
      column("school_name", :text),
      column("student_id", :int),
      column("student_number", :text),
      column("student_name", :text),
      column("service", :text),
      column("weekly_minutes", :int),
      column("open_days", :int),
      column("required", :int),
      column("delivered", :int),
      column("credited", :int),
      column("uncredited", :int),
      column("shortfall", :int),
      column("excused", :int),
      column("owed", :int),
      column("unexplained", :int),
    ],
    rule,
    key: ["week", "student_id", "service"],
    relations: [to_guardians("student_id")],
  )
}

pub data SessionRow is Row {
  id: Int,
  student_id: Int,
  school_id: Int,
  service: Text,
  date: Date,
  start: Text?,
  minutes: Int,
  makeup_for: Date?,
  week: Date,
  logged_by: Text,
}

pub SessionRow is Json { writes_null = true }

pub fn visible_sessions(viewer: Viewer, filter: Filter) -> db_query.Query {
  query(viewer.caller, "sessions", filter, "week,id")
}

fn sessions_table(take rule: Filter) -> db_query.Table {
  rows: sql.Rows<SessionRow> = """
    select session.id, student_id, school_id, service, date, to_char(start, 'HH24:MI') as start,
      minutes, makeup_for, week, account.name as logged_by
    from {Sessions.rows()}
      join {Ledger.rows()} using (student_id, service, week)
      join {Accounts.rows()} on account.id = session.logged_by
    """
  db_query.table(
    rows,
    fields: [
      column("id", :int),
      column("student_id", :int),
      column("school_id", :int),
      column("service", :text),
      column("date", :date),
      column("start", :text),
      column("minutes", :int),
      column("makeup_for", :date),
      column("week", :date),
      column("logged_by", :text),
    ],
    rule,
    relations: [to_guardians("student_id")],
  )
}

// When a student was in a session, and which account logged it.
pub data Attendance is Row {
  id: Int,
  student_id: Int,
  student_name: Text,
  account_id: Int,
  service: Text,
  slot: Slot,
}

// It leaves out the sessions from before starts were recorded.
pub fn visible_attendance(viewer: Viewer) -> db_query.Query {
  query(viewer.caller, "attendance", filters.everything(), "id")
}

fn attendance_table(take rule: Filter) -> db_query.Table {
  rows: sql.Rows<Attendance> = """
    select session.id, student_id, student.name as student_name, logged_by as account_id, service,
      date, start, minutes
    from {Sessions.rows()} join {Students.rows()} on student.id = session.student_id
    where start is not null
    """
  db_query.table(
    rows,
    fields: [
      column("id", :int),
      column("student_id", :int),
      column("student_name", :text),
      column("account_id", :int),
      column("service", :text),
      column("date", :date),
      column("start", :text),  // There's no kind for a time of day, and no filter reads this.
      column("minutes", :int),
    ],
    rule,
    relations: [to_guardians("student_id")],
  )
}

pub data MissedRow is Json, Row {
  id: Int,
  student_id: Int,
  school_id: Int,
  service: Text,
  date: Date,
  start: Text,
  minutes: Int,
  reason: Text,
  week: Date,
  logged_by: Text,
}

pub fn visible_missed(viewer: Viewer, filter: Filter) -> db_query.Query {
  query(viewer.caller, "missed_sessions", filter, "week,id")
}

fn missed_table(take rule: Filter) -> db_query.Table {
  rows: sql.Rows<MissedRow> = """
    select missed_session.id, student_id, school_id, service, date,
      to_char(start, 'HH24:MI') as start, minutes, reason, week, account.name as logged_by
    from {MissedSessions.rows()}
      join {Ledger.rows()} using (student_id, service, week)
      join {Accounts.rows()} on account.id = missed_session.logged_by
    """
  db_query.table(
    rows,
    fields: [
      column("id", :int),
      column("student_id", :int),
      column("school_id", :int),
      column("service", :text),
      column("date", :date),
      column("start", :text),
      column("minutes", :int),
      column("reason", :text),
      column("week", :date),
      column("logged_by", :text),
    ],
    rule,
    relations: [to_guardians("student_id")],
  )
}
