// The queries that both parents and staff read. Each is built by `query` in parent_rule.stet, which
// hands its table the rule for that caller.
part of access

// ## Students

pub fn visible_students(viewer: Viewer) -> db_query.Query {
  query(viewer.caller, "students", filters.everything(), "id")
}

fn students_table(take rule: Filter) -> db_query.Table {
  db_query.table(
    Students.rows().read_only(),
    fields: [column("id", :int), column("number", :text), column("name", :text)],
    rule,
    relations: [to_guardians("id")],
  )
}

// ## Weeks

pub data WeekRow is Json, Row {
  week: Date,
  school_id: Int,
  school_name: Text,
  student_id: Int,
  student_number: Text,
  student_name: Text,
  service: Text,
  weekly_minutes: Int,
  open_days: Int,
  required: Int,
  delivered: Int,
  credited: Int,
  uncredited: Int,
  shortfall: Int,
  excused: Int,
  owed: Int,
  unexplained: Int,
}

const week_order: Str = "week,student_id,service"

pub fn visible_weeks(viewer: Viewer, filter: Filter) -> db_query.Query {
  query(viewer.caller, "weeks", filter, week_order)
}

pub fn district_weeks<rank>(staff: HasRole<Text, rank>, filter: Filter) -> db_query.Query {
  query(staff.caller, "weeks", filter, week_order)
}

fn weeks_table(take rule: Filter) -> db_query.Table {
  rows: sql.Rows<WeekRow> = """
    select ledger.*, school.name as school_name,
      student.number as student_number, student.name as student_name,
      shortfall - excused as owed, shortfall - excused - explained as unexplained
    from {Ledger.rows()}
      join {Students.rows()} on student.id = ledger.student_id
      join {Schools.rows()} on school.id = ledger.school_id
    """
  db_query.table(
    rows,
    fields: [
      column("week", :date),
      column("school_id", :int),
      column("school_name", :text),
      column("student_id", :int),
      column("student_number", :text),
      column("student_name", :text),
      column("service", :text),
      column("weekly_minutes", :int),
      column("open_days", :int),
      column("required", :int),
      column("delivered", :int),
      column("credited", :int),
      column("uncredited", :int),
      column("shortfall", :int),
      column("excused", :int),
      column("owed", :int),
      column("unexplained", :int),
    ],
    rule,
    key: ["week", "student_id", "service"],
    relations: [to_guardians("student_id")],
  )
}

// ## Sessions

pub data SessionRow is Row {
  id: Int,
  student_id: Int,
  school_id: Int,
  service: Text,
  date: Date,
  start: Text?,
  minutes: Int,
  makeup_for: Date?,
  week: Date,
  logged_by: Text,
}

pub SessionRow is Json { writes_null = true }

pub fn visible_sessions(viewer: Viewer, filter: Filter) -> db_query.Query {
  query(viewer.caller, "sessions", filter, "week,id")
}

fn sessions_table(take rule: Filter) -> db_query.Table {
  rows: sql.Rows<SessionRow> = """
    select session.id, student_id, school_id, service, date, to_char(start, 'HH24:MI') as start,
      minutes, makeup_for, week, account.name as logged_by
    from {Sessions.rows()}
      join {Ledger.rows()} using (student_id, service, week)
      join {Accounts.rows()} on account.id = session.logged_by
    """
  db_query.table(
    rows,
    fields: [
      column("id", :int),
      column("student_id", :int),
      column("school_id", :int),
      column("service", :text),
      column("date", :date),
      column("start", :text),
      column("minutes", :int),
      column("makeup_for", :date),
      column("week", :date),
      column("logged_by", :text),
    ],
    rule,
    relations: [to_guardians("student_id")],
  )
}

// ## Who was in a session

// When a student was in a session, and which account logged it.
pub data Attendance is Row {
  id: Int,
  student_id: Int,
  student_name: Text,
  account_id: Int,
  service: Text,
  slot: Slot,
}

// It leaves out the sessions from before starts were recorded.
pub fn visible_attendance(viewer: Viewer) -> db_query.Query {
  query(viewer.caller, "attendance", filters.everything(), "id")
}

fn attendance_table(take rule: Filter) -> db_query.Table {
  rows: sql.Rows<Attendance> = """
    select session.id, student_id, student.name as student_name, logged_by as account_id, service,
      date, start, minutes
    from {Sessions.rows()} join {Students.rows()} on student.id = session.student_id
    where start is not null
    """
  db_query.table(
    rows,
    fields: [
      column("id", :int),
      column("student_id", :int),
      column("student_name", :text),
      column("account_id", :int),
      column("service", :text),
      column("date", :date),
      column("start", :text),  // There's no kind for a time of day, and no filter reads this.
      column("minutes", :int),
    ],
    rule,
    relations: [to_guardians("student_id")],
  )
}

// ## Missed sessions

pub data MissedRow is Json, Row {
  id: Int,
  student_id: Int,
  school_id: Int,
  service: Text,
  date: Date,
  start: Text,
  minutes: Int,
  reason: Text,
  week: Date,
  logged_by: Text,
}

pub fn visible_missed(viewer: Viewer, filter: Filter) -> db_query.Query {
  query(viewer.caller, "missed_sessions", filter, "week,id")
}

fn missed_table(take rule: Filter) -> db_query.Table {
  rows: sql.Rows<MissedRow> = """
    select missed_session.id, student_id, school_id, service, date,
      to_char(start, 'HH24:MI') as start, minutes, reason, week, account.name as logged_by
    from {MissedSessions.rows()}
      join {Ledger.rows()} using (student_id, service, week)
      join {Accounts.rows()} on account.id = missed_session.logged_by
    """
  db_query.table(
    rows,
    fields: [
      column("id", :int),
      column("student_id", :int),
      column("school_id", :int),
      column("service", :text),
      column("date", :date),
      column("start", :text),
      column("minutes", :int),
      column("reason", :text),
      column("week", :date),
      column("logged_by", :text),
    ],
    rule,
    relations: [to_guardians("student_id")],
  )
}
