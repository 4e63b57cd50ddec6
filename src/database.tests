// No route should ever break one of the database's own checks, so these send it plain statements.
import keys { KeyChecks }
import sql
import server/scenarios { TestClient, anonymous, becomes_true, checkpoint, kill, start }
import server/test_db
import ./access { Role }
import ./district {
  admin, bad_field, close, confirmed_parent, conflict, enroll, enroll_with_mandate, fake_keys,
  figures, grouped, hire, listed, log, mailed_code, mandate, miss, open_school, send_code, weekly,
  with_old_database, with_server, with_token,
}

with scenarios, Keys, KeyChecks = fake_keys()

// Sends the writes in one transaction. Returns why it was refused, or "" if it was committed.
fn refusal(writes: [Sql]) -> Text {
  with db.Pool = db.new_pool(), db.Db = test_db.of_scene() {
    db.transaction(tx => for write in writes { tx.execute(db.unchecked(write)) }) catch e {
      return "{e.detail()}"
    }
  }

  ""
}

// Each write has to be refused, by the rule that's named beside it.
fn expect_refused(writes: [(Sql, Str)]) {
  for (write, rule) in writes { expect refusal([write]).contains(rule) }
}

test "the database refuses a week that disagrees with its formulas, closures or sessions" {
  with_server(() => {
    ann = enroll_with_mandate("ann")
    _ = log(admin(), ann, "2027-02-02", 40)
    _ = log(admin(), ann, "2027-02-09", 30, makeup_for: "2027-02-01")

    expect_refused([
      ("update ledger set weekly_minutes = 61", "required_is_prorated"),
      ("update ledger set credited = 30, uncredited = 0 where credited > 0", "credit_is_capped"),
      ("update ledger set shortfall = 0", "shortfall_is_the_rest"),
      ("insert into closure values (1, '2027-02-05')", "open_days_follow_closures"),
      ("delete from session where makeup_for is null", "delivered_adds_up"),
      ("delete from session where makeup_for is not null", "makeups_add_up"),
      ("update session set week = '2027-02-15'", "session_check"),
      ("delete from ledger", "session_student_id_service_week_fkey"),
    ])
    expect weekly(ann, "shortfall") == "0 60 60 60"
  })
}

test "the database refuses a credit that no makeup gave, and one that's held back" {
  with_server(() => {
    ann = enroll_with_mandate("ann")
    invented: Sql = "update ledger set credited = 60, uncredited = -60, shortfall = 0"
    expect refusal([invented]).contains("uncredited_is_the_excess")

    _ = log(admin(), ann, "2027-02-09", 30, makeup_for: "2027-02-01")
    held_back: Sql =
      "update ledger set credited = 29, uncredited = 1, shortfall = 31 where credited = 30"
    expect refusal([held_back]).contains("uncredited_is_the_excess")
    expect weekly(ann, "shortfall") == "30 60 60 60"
  })
}

test "the database refuses a week that doesn't have its latest mandate's minutes and school" {
  with_server(() => {
    (ann, elm, oak) = (enroll("ann"), open_school("Elm"), open_school("Oak"))
    _ = mandate(ann, elm, 30)
    _ = mandate(ann, oak, 60, first_week: "2027-02-08", last_week: "2027-02-15")

    writes: List<Sql> = [
      "update ledger set weekly_minutes = 0, required = 0, shortfall = 0",
      "update ledger set school_id = 1",
      // These are the terms of the mandate that was replaced.
      "update ledger set school_id = 1, weekly_minutes = 30, required = 30, shortfall = 30",
      // No mandate covers these.
      "insert into ledger values (1, 'speech', '2027-03-01', 1, 30, 5, 30, 0, 0, 0, 30)",
      "insert into ledger values (1, 'occupational', '2027-02-01', 1, 30, 5, 30, 0, 0, 0, 30)",
      // Its weeks are left as they were.
      "insert into mandate values (3, 1, 'speech', 1, 90, '2027-02-22', '2027-02-22', 1)",
    ]
    for write in writes {
      expect refusal([write]).contains("week_follows_latest_mandate")
    }

    expect weekly(ann, "shortfall") == "30 60 60 30"
  })
}

test "the database refuses to lose a week of a mandate, or to rewrite the mandate" {
  with_server(() => {
    ann = enroll_with_mandate("ann")
    expect_refused([
      ("delete from ledger", "mandate_has_every_week"),
      ("delete from ledger where week = '2027-02-08'", "mandate_has_every_week"),
      (
        "insert into mandate values (2, 1, 'speech', 1, 60, '2027-02-22', '2027-03-01', 1)",
        "mandate_has_every_week",
      ),
      (
        "insert into mandate values (2, 1, 'speech', 1, 60, '2027-02-02', '2027-02-08', 1)",
        "mandate_has_whole_weeks",
      ),
      (
        "insert into mandate values (2, 1, 'speech', 1, -1, '2027-02-01', '2027-02-01', 1)",
        "mandate_fits_in_a_week",
      ),
    ])

    // This refusal doesn't name a rule.
    expect refusal(["truncate ledger cascade"]) != ""

    // Each pair leaves the two tables in agreement.
    expect refusal(["delete from ledger", "delete from mandate"])
      .contains("mandate_is_never_deleted")
    expect refusal([
      "update mandate set weekly_minutes = 0",
      "update ledger set weekly_minutes = 0, required = 0, shortfall = 0",
    ]).contains("mandate_is_never_changed")
    expect weekly(ann, "shortfall") == "60 60 60 60"
  })
}

test "the database refuses a session that runs past midnight, or starts within a minute" {
  with_server(() => {
    _ = log(admin(), enroll_with_mandate("ann"), "2027-02-02", 30)
    expect_refused([
      ("update session set start = '23:31'", "session_fits_in_its_day"),
      ("update session set start = '24:00'", "session_fits_in_its_day"),
      ("update session set start = '09:00:30'", "session_fits_in_its_day"),
    ])
    expect refusal(["update session set start = '23:30'"]) == ""
  })
}

test "the database refuses two sessions that share a minute of one child's service" {
  with_server(() => {
    ann = enroll_with_mandate("ann")
    _ = log(admin(), ann, "2027-02-09", 30, start: "23:00")
    _ = log(admin(), ann, "2027-02-09", 30, makeup_for: "2027-02-01", start: "23:30")
    _ = log(admin(), ann, "2027-02-10", 30, start: "23:10")
    expect_refused([
      ("update session set start = '23:01' where id = 1", "moved_session_overlaps_none"),
      ("update session set start = '23:29' where id = 2", "moved_session_overlaps_none"),
      ("update session set date = '2027-02-09' where id = 3", "moved_session_overlaps_none"),
    ])

    // Its week is settled too, so no other rule is broken.
    expect refusal([
      "insert into session (student_id, service, date, start, minutes, week, logged_by) values (1, 'speech', '2027-02-09', '23:59', 1, '2027-02-08', 1)",
      "update ledger set delivered = 61 where week = '2027-02-08'",
    ]).contains("new_session_overlaps_none")
    expect weekly(ann, "shortfall") == "30 0 60 60"
  })
}

test "the database refuses a missed session that shares a minute, or is outside its school week" {
  with_server(() => {
    ann = enroll_with_mandate("ann")
    _ = log(admin(), ann, "2027-02-09", 30, start: "10:00")
    for start in ["10:30", "11:00"] {
      _ = miss(admin(), ann, "2027-02-09", "school_event", start: start)
    }

    expect_refused([
      ("update session set start = '10:01'", "moved_session_overlaps_no_missed"),
      ("update missed_session set start = '10:29' where id = 1", "moved_missed_overlaps_none"),
      ("update missed_session set start = '10:59' where id = 2", "moved_missed_overlaps_none"),
      (
        "insert into missed_session values (3, 1, 'speech', '2027-02-09', '09:31', 30, 'school_event', '2027-02-08', 1)",
        "new_missed_overlaps_none",
      ),
      ("update missed_session set start = '23:31' where id = 2", "missed_session_fits_in_its_day"),
      ("update missed_session set date = '2027-02-13'", "missed_on_a_weekday_of_its_week"),
      ("update missed_session set week = '2027-02-15'", "missed_on_a_weekday_of_its_week"),
      ("update missed_session set reason = 'sick'", "missed_session_reason_check"),
    ])

    // Its week is settled too, so no other rule is broken.
    _ = log(admin(), ann, "2027-02-02", 60)
    expect refusal([
      "insert into session (student_id, service, date, start, minutes, makeup_for, week, logged_by) values (1, 'speech', '2027-02-09', '11:29', 1, '2027-02-01', '2027-02-01', 1)",
      "update ledger set uncredited = 1 where week = '2027-02-01'",
    ]).contains("new_session_overlaps_no_missed")
  })
}

test "the database refuses a new missed session that's longer than its own week's mandate" {
  with_server(() => {
    (ann, elm) = (enroll("ann"), open_school("Elm"))
    expect mandate(ann, elm, 60).status() == 201
    _ = mandate(ann, elm, 90, first_week: "2027-02-08")
    _ = mandate(ann, elm, 90, "occupational")
    _ = log(admin(), ann, "2027-02-02", 60)  // The week is full, so no other rule is broken.
    expect refusal([
      "insert into missed_session values (1, 1, 'speech', '2027-02-03', '09:00', 61, 'school_event', '2027-02-01', 1)",
    ]).contains("new_missed_fits_its_mandate")
    expect refusal([
      "insert into missed_session values (1, 1, 'speech', '2027-02-03', '09:00', 60, 'school_event', '2027-02-01', 1)",
    ]) == ""
  })
}

test "the database refuses a week whose reasons disagree with its missed sessions" {
  with_server(() => {
    (ann, elm) = (enroll("ann"), open_school("Elm"))
    expect mandate(ann, elm, 60).status() == 201
    _ = miss(admin(), ann, "2027-02-02", "student_absent", 40)
    _ = miss(admin(), ann, "2027-02-09", "school_event", 40)
    _ = miss(admin(), ann, "2027-02-16", "student_refused", 10)
    _ = close(elm, "2027-02-19")
    writes: List<Sql> = [
      "update ledger set excused = 41 where excused = 40",
      "update ledger set excused = 39 where excused = 40",
      "update ledger set explained = 0",
      "update missed_session set reason = 'student_refused'",
      "delete from missed_session where id = 1",
      "delete from missed_session where id = 2",
      // These are in the week that has a closure.
      "update ledger set excused = 11 where open_days = 4",
      "update ledger set excused = -1 where open_days = 4",
      "update ledger set explained = 1 where open_days = 4",
    ]
    for write in writes {
      expect refusal([write]).contains("reasons_follow_missed_sessions")
    }

    expect figures() == "60/40/20/20 60/0/60/20 48/10/38/38 60/0/60/60"
  })
}

// ## Upgrading

fn upgrade() {
  start([])
  expect becomes_true(20s, () => anonymous().get("/healthz").end is :status(200))
}

// The first release had this many, and none that tied the ledger to the mandates.
const first_release_steps = 20

const first_release_rows: List<Sql> = [
  "insert into school values (1, 'Elm')",
  "insert into student values (1, '1001', 'Ann')",
  """
    insert into mandate values
      (1, 1, 'speech', 1, 60, '2027-02-01', '2027-02-08', 1),
      (2, 1, 'speech', 1, 30, '2027-02-08', '2027-02-08', 1)
    """,
  """
    insert into ledger values
      (1, 'speech', '2027-02-01', 1, 60, 5, 60, 0, 0, 0, 60),
      (1, 'speech', '2027-02-08', 1, 30, 5, 30, 0, 0, 0, 30)
    """,
]

test "a sound ledger from the first release is served as it was" {
  with_old_database(first_release_steps, first_release_rows, () => {
    upgrade()
    expect weekly(1, "shortfall") == "60 30"
    expect refusal(["delete from ledger"]).contains("mandate_has_every_week")
  })
}

test "the server won't start on a ledger in which a shortfall has already been hidden" {
  damages: List<(Sql, Str)> = [
    ("update ledger set credited = required, uncredited = -required, shortfall = 0", "uncredited"),
    ("update ledger set weekly_minutes = 0, required = 0, shortfall = 0", "latest_mandate"),
    ("delete from ledger", "mandate_has_every_week"),
  ]
  (damage, rule) = each(damages)
  with_old_database(first_release_steps, first_release_rows + [damage], () => {
    since = checkpoint()
    start([])
    expect becomes_true(20s, () => since.exit_codes() == [2])
    expect since.log_lines().any(line => line.contains(rule))
  })
}

// The last release in which sessions had no starts had this many.
const steps_before_starts = 27

// The database checks its rules after each statement, so one adds the rows that depend on each
// other.
const rows_before_starts: List<Sql> = [
  "insert into school values (1, 'Elm')",
  "insert into student values (1, '1001', 'Ann')",
  """
    with plan as (insert into mandate values (1, 1, 'speech', 1, 60, '2026-09-07', '2026-09-21', 1)),
      weeks as (insert into ledger values
        (1, 'speech', '2026-09-07', 1, 60, 5, 60, 0, 15, 0, 45),
        (1, 'speech', '2026-09-14', 1, 60, 5, 60, 60, 0, 0, 0),
        (1, 'speech', '2026-09-21', 1, 60, 5, 60, 0, 0, 0, 60))
    insert into session (student_id, service, date, minutes, makeup_for, week, logged_by) values
      (1, 'speech', '2026-09-15', 30, null, '2026-09-14', 1),
      (1, 'speech', '2026-09-15', 30, null, '2026-09-14', 1),
      (1, 'speech', '2026-09-22', 15, '2026-09-07', '2026-09-07', 1)
    """,
]

test "sessions from before starts still count and overlap nothing, but a makeup can't be repeated" {
  with_old_database(steps_before_starts, rows_before_starts, () => {
    upgrade()
    stored = admin().get("/sessions")
    expect stored.int_at("items.size") == 3
    for at in 0..3 { expect stored.json_at("items.{at}.start") == "null" }
    expect weekly(1, "delivered") == "0 60 0" and weekly(1, "credited") == "15 0 0"
    expect weekly(1, "shortfall") == "45 0 60"

    repeat = log(admin(), 1, "2026-09-22", 15, makeup_for: "2026-09-07")
    expect conflict(repeat) == "already_logged"
    expect log(admin(), 1, "2026-09-15", 30).status() == 201
    expect weekly(1, "delivered") == "0 90 0"

    // Each of these differs from the stored makeup in one way.
    expect log(admin(), 1, "2026-09-22", 14, makeup_for: "2026-09-07").status() == 201
    expect log(admin(), 1, "2026-09-23", 15, makeup_for: "2026-09-07").status() == 201
    expect log(admin(), 1, "2026-09-22", 15, start: "00:00").status() == 201

    expect admin().delete("/sessions/3").status() == 204
    expect log(admin(), 1, "2026-09-22", 15, makeup_for: "2026-09-07", start: "10:00").status()
      == 201
    expect weekly(1, "credited") == "44 0 0"
  })
}

test "a stored number or school with a stray space is kept, and the number can be corrected" {
  strays: List<Sql> = ["update student set number = '1001 '", "update school set name = ' Elm'"]
  with_old_database(steps_before_starts, rows_before_starts + strays, () => {
    upgrade()
    expect admin().get("/students").text_at("items.0.number") == "1001 "
    expect admin().get("/schools").text_at("items.0.name") == " Elm"
    expect admin().get("/shortfalls.csv").body.contains(" Elm")

    expect admin().put("/students/1", `{"number":"1001","name":"Ann"}`).status() == 200
    expect weekly(1, "student_number") == "1001 1001 1001"
  })
}

// The last release that had no missed sessions had this many.
const steps_before_reasons = 33

const rows_before_reasons: List<Sql> = [
  "insert into school values (1, 'Elm')",
  "insert into student values (1, '1001', 'Ann')",
  """
    with plan as (insert into mandate values (1, 1, 'speech', 1, 60, '2026-09-07', '2026-09-21', 1)),
      weeks as (insert into ledger values
        (1, 'speech', '2026-09-07', 1, 60, 5, 60, 30, 10, 0, 20),
        (1, 'speech', '2026-09-14', 1, 60, 5, 60, 0, 0, 0, 60),
        (1, 'speech', '2026-09-21', 1, 60, 5, 60, 0, 0, 0, 60))
    insert into session (student_id, service, date, start, minutes, makeup_for, week, logged_by)
    values
      (1, 'speech', '2026-09-08', '09:00', 30, null, '2026-09-07', 1),
      (1, 'speech', '2026-09-15', '09:00', 10, '2026-09-07', '2026-09-07', 1)
    """,
]

test "a shortfall from before reasons were recorded is owed and unexplained, and reported as it was" {
  with_old_database(steps_before_reasons, rows_before_reasons, () => {
    upgrade()
    expect figures() == "20/0/20/20 60/0/60/60 60/0/60/60"
    expect admin().get("/shortfalls.csv").body
      == "\u{feff}week,school,student_number,student_name,service,weekly_minutes,open_days,"
        + "required,delivered,credited,shortfall\r\n"
        + "2026-09-07,Elm,1001,Ann,speech,60,5,60,30,10,20\r\n"
        + "2026-09-14,Elm,1001,Ann,speech,60,5,60,0,0,60\r\n"
        + "2026-09-21,Elm,1001,Ann,speech,60,5,60,0,0,60\r\n"

    owed = admin().get("/owed")
    expect listed(owed, "service") == "speech" and listed(owed, "owed") == "140"

    expect miss(admin(), 1, "2026-09-15").text_at("code") == "already_logged"
    expect miss(admin(), 1, "2026-09-10").status() == 201
    expect figures() == "20/20/0/0 60/0/60/60 60/0/60/60"
  })
}

test "a missed session overlaps no session from before starts" {
  with_old_database(steps_before_starts, rows_before_starts, () => {
    upgrade()
    expect miss(admin(), 1, "2026-09-15").status() == 201
    expect miss(admin(), 1, "2026-09-22", minutes: 15).status() == 201
  })
}

// The last release that didn't show groups had this many.
const steps_before_groups = 41

// Cy's session is from before starts were recorded.
const rows_before_groups: List<Sql> = [
  "insert into school values (1, 'Elm')",
  "insert into student values (1, '1001', 'Ann'), (2, '1002', 'Ben'), (3, '1003', 'Cy')",
  """
    with plan as (
        insert into mandate select id, id, 'speech', 1, 60, '2026-09-14', '2026-09-14', 1 from student),
      weeks as (
        insert into ledger select id, 'speech', '2026-09-14', 1, 60, 5, 60, 30, 0, 0, 30 from student)
    insert into session (student_id, service, date, start, minutes, week, logged_by) values
      (1, 'speech', '2026-09-15', '09:00', 30, '2026-09-14', 1),
      (2, 'speech', '2026-09-15', '09:00', 30, '2026-09-14', 1),
      (3, 'speech', '2026-09-15', null, 30, '2026-09-14', 1)
    """,
]

test "sessions that were already stored are grouped if they have starts, and reported as they were" {
  with_old_database(steps_before_groups, rows_before_groups, () => {
    upgrade()
    expect grouped(admin().get("/sessions")) == "[Ben] [Ann] []"
    expect grouped(admin().get("/sessions?student_id=3")) == "[]"
    expect admin().get("/shortfalls.csv").body
      == "\u{feff}week,school,student_number,student_name,service,weekly_minutes,open_days,"
        + "required,delivered,credited,shortfall\r\n"
        + "2026-09-14,Elm,1001,Ann,speech,60,5,60,30,0,30\r\n"
        + "2026-09-14,Elm,1002,Ben,speech,60,5,60,30,0,30\r\n"
        + "2026-09-14,Elm,1003,Cy,speech,60,5,60,30,0,30\r\n"
  })
}

// The last release that took a missed session of any length had this many.
const steps_before_limits = 42

// Ann's whole Tuesday is recorded as an absence.
const rows_before_limits: List<Sql> = [
  "insert into school values (1, 'Elm')",
  "insert into student values (1, '1001', 'Ann')",
  """
    with plan as (insert into mandate values (1, 1, 'speech', 1, 60, '2026-09-07', '2026-09-07', 1)),
      weeks as (insert into ledger values (1, 'speech', '2026-09-07', 1, 60, 5, 60, 0, 0, 0, 60, 60))
    insert into missed_session (student_id, service, date, start, minutes, reason, week, logged_by)
    values (1, 'speech', '2026-09-08', '08:30', 390, 'student_absent', '2026-09-07', 1)
    """,
]

test "a stored absence that's longer than its mandate counts as it did, until it's removed" {
  with_old_database(steps_before_limits, rows_before_limits, () => {
    upgrade()
    expect listed(admin().get("/missed-sessions"), "minutes") == "390"
    expect figures() == "60/60/0/0"
    expect miss(admin(), 1, "2026-09-10", "therapist_absent").status() == 201
    expect figures() == "60/60/0/0"

    expect admin().delete("/missed-sessions/1").status() == 204
    expect figures() == "60/0/60/30"
  })
}

test "a stored number that would now be refused is reported as it was, until it's corrected" {
  pasted: Sql = "update student set number = '''007'"
  with_old_database(steps_before_limits, rows_before_limits + [pasted], () => {
    upgrade()
    expect admin().get("/shortfalls.csv").body
      == "\u{feff}week,school,student_number,student_name,service,weekly_minutes,open_days,"
        + "required,delivered,credited,shortfall\r\n"
        + `"2026-09-07","Elm","''007","Ann","speech","60","5","60","0","0","60"`
        + "\r\n"

    expect bad_field(admin().put("/students/1", `{"number":"'007","name":"Ann Lee"}`)) == "number"
    expect admin().put("/students/1", `{"number":"007","name":"Ann"}`).status() == 200
    expect admin().get("/shortfalls.csv").body.contains("\n2026-09-07,Elm,007,Ann,")
  })
}

// ## Restoring
// The database as it stands is the backup. test/school-year.py makes and restores a real one.

const mark_as_copy: Sql = "update st_origin set is_copy = true"

fn statuses(clients: [TestClient]) -> List<Int> {
  clients.map(client => client.get("/students").status())
}

test "the first start on a marked copy ends every token but the admin's, and no other start does" {
  with_server(() => {
    ann = enroll_with_mandate("ann")
    staff = Role.all.map(role => hire(role.name, role.name))
    holders = staff + [confirmed_parent(ann, "pat"), confirmed_parent(ann, "sam")]
    (report, unused_code) = (admin().get("/shortfalls.csv").body, mailed_code("pat@example.com"))
    kill()
    start([])
    expect statuses(holders).all(status => status == 200)

    kill()
    expect refusal([mark_as_copy]) == ""
    start([])
    expect statuses(holders).all(status => status == 401)
    expect send_code("pat@example.com", unused_code).text_at("code") == "bad_code"
    expect admin().get("/shortfalls.csv").body == report

    renewed = [
      with_token("tess", admin().post("/accounts/2/token", "").text_at("token")),
      with_token(
        "pat",
        send_code("pat@example.com", mailed_code("pat@example.com")).text_at("token"),
      ),
    ]
    expect statuses(renewed) == [200, 200]
    kill()
    start([])
    expect statuses(renewed) == [200, 200] and statuses(holders).all(status => status == 401)
  })
}

// Each token is its holder's name.
const old_tokens: List<Sql> = [
  """
    insert into account (name, role, token_hash)
    values ('tess', 'therapist', sha256('tess')), ('cora', 'coordinator', sha256('cora'))
    """,
  "insert into parent values (1, 'pat@example.com')",
  "insert into guardian values (1, 1)",
  "insert into parent_token values (sha256('pat'), 1, now() + interval '30 days')",
]

fn old_holders() -> List<TestClient> { ["pat", "tess", "cora"].map(name => with_token(name, name)) }

test "an upgrade signs nobody out" {
  with_old_database(steps_before_limits, rows_before_limits + old_tokens, () => {
    upgrade()
    expect statuses(old_holders()) == [200, 200, 200]
  })
}

test "a marked copy of an older release's database loses its tokens too" {
  with_old_database(steps_before_limits, rows_before_limits + old_tokens + [mark_as_copy], () => {
    upgrade()
    expect statuses(old_holders()) == [401, 401, 401]
    expect figures() == "60/60/0/0"
  })
}
