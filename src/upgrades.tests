// Each scene starts this build on a database as an earlier release left it.
import keys { KeyChecks }
import sql
import server/scenarios { anonymous, becomes_true, checkpoint, start }
import ./database { refusal }
import ./district {
  admin, bad_field, conflict, csv_file, csv_heading, fake_keys, figures, grouped, listed, log, miss,
  weekly, with_old_database,
}

with scenarios, Keys, KeyChecks = fake_keys()

// `steps` is how many migrations that release had, and `rows` is what it stored besides Elm and
// Ann. The database checks its rules after each statement, so one adds the rows that depend on each
// other.
pub data Release { steps: Size, rows: List<Sql> }

pub fn Release.and_then(self, changes: [Sql]) -> Release {
  Release { steps: @steps, rows: @rows + changes }
}

const ann = 1

const elm_and_ann: List<Sql> = [
  "insert into school values (1, 'Elm')",
  "insert into student values (1, '1001', 'Ann')",
]

const anns_three_weeks: Sql =
  "insert into mandate values (1, 1, 'speech', 1, 60, '2026-09-07', '2026-09-21', 1)"

// The server hasn't been started when the scene begins.
fn before_upgrade(from: Release, scene: fn()) {
  with_old_database(from.steps, elm_and_ann + from.rows, scene)
}

pub fn after_upgrade(from: Release, scene: fn()) {
  before_upgrade(from, () => {
    start([])
    expect becomes_true(20s, () => anonymous().get("/healthz").end is :status(200))
    scene()
  })
}

// ## From the first release

// It had no rule that tied the ledger to the mandates.
const first_release = Release {
  steps: 20,
  rows: [
    """
      insert into mandate values
        (1, 1, 'speech', 1, 60, '2027-02-01', '2027-02-08', 1),
        (2, 1, 'speech', 1, 30, '2027-02-08', '2027-02-08', 1)
      """,
    """
      insert into ledger values
        (1, 'speech', '2027-02-01', 1, 60, 5, 60, 0, 0, 0, 60),
        (1, 'speech', '2027-02-08', 1, 30, 5, 30, 0, 0, 0, 30)
      """,
  ],
}

test "a sound ledger from the first release is served as it was" {
  after_upgrade(first_release, () => {
    expect weekly(ann, "shortfall") == "60 30"
    expect refusal(["delete from ledger"]).contains("mandate_has_every_week")
  })
}

test "the server won't start on a ledger in which a shortfall has already been hidden" {
  damages: List<(Sql, Str)> = [
    ("update ledger set credited = required, uncredited = -required, shortfall = 0", "uncredited"),
    ("update ledger set weekly_minutes = 0, required = 0, shortfall = 0", "latest_mandate"),
    ("delete from ledger", "mandate_has_every_week"),
  ]
  (damage, rule) = each(damages)
  before_upgrade(first_release.and_then([damage]), () => {
    since = checkpoint()
    start([])
    expect becomes_true(20s, () => since.exit_codes() == [2])
    expect since.log_lines().any(line => line.contains(rule))
  })
}

// ## From before sessions had starts

const before_starts = Release {
  steps: 27,
  rows: [
    """
      with plan as ({anns_three_weeks}),
        weeks as (insert into ledger values
          (1, 'speech', '2026-09-07', 1, 60, 5, 60, 0, 15, 0, 45),
          (1, 'speech', '2026-09-14', 1, 60, 5, 60, 60, 0, 0, 0),
          (1, 'speech', '2026-09-21', 1, 60, 5, 60, 0, 0, 0, 60))
      insert into session (student_id, service, date, minutes, makeup_for, week, logged_by) values
        (1, 'speech', '2026-09-15', 30, null, '2026-09-14', 1),
        (1, 'speech', '2026-09-15', 30, null, '2026-09-14', 1),
        (1, 'speech', '2026-09-22', 15, '2026-09-07', '2026-09-07', 1)
      """,
  ],
}

test "sessions from before starts still count and overlap nothing, but a makeup can't be repeated" {
  after_upgrade(before_starts, () => {
    stored = admin().get("/sessions")
    expect stored.int_at("items.size") == 3
    for at in 0..3 { expect stored.json_at("items.{at}.start") == "null" }
    expect weekly(ann, "delivered") == "0 60 0" and weekly(ann, "credited") == "15 0 0"
    expect weekly(ann, "shortfall") == "45 0 60"

    repeat = log(admin(), ann, "2026-09-22", 15, makeup_for: "2026-09-07")
    expect conflict(repeat) == "already_logged"
    expect log(admin(), ann, "2026-09-15", 30).status() == 201
    expect weekly(ann, "delivered") == "0 90 0"

    // Each of these differs from the stored makeup in one way.
    expect log(admin(), ann, "2026-09-22", 14, makeup_for: "2026-09-07").status() == 201
    expect log(admin(), ann, "2026-09-23", 15, makeup_for: "2026-09-07").status() == 201
    expect log(admin(), ann, "2026-09-22", 15, start: "00:00").status() == 201

    expect admin().delete("/sessions/3").status() == 204
    expect log(admin(), ann, "2026-09-22", 15, makeup_for: "2026-09-07", start: "10:00").status()
      == 201
    expect weekly(ann, "credited") == "44 0 0"
  })
}

test "a missed session overlaps no session from before starts" {
  after_upgrade(before_starts, () => {
    expect miss(admin(), ann, "2026-09-15").status() == 201
    expect miss(admin(), ann, "2026-09-22", minutes: 15).status() == 201
  })
}

test "a stored number or school with a stray space is kept, and the number can be corrected" {
  strays: List<Sql> = ["update student set number = '1001 '", "update school set name = ' Elm'"]
  after_upgrade(before_starts.and_then(strays), () => {
    expect admin().get("/students").text_at("items.0.number") == "1001 "
    expect admin().get("/schools").text_at("items.0.name") == " Elm"
    expect admin().get("/shortfalls.csv").body.contains(" Elm")

    expect admin().put("/students/{ann}", `{"number":"1001","name":"Ann"}`).status() == 200
    expect weekly(ann, "student_number") == "1001 1001 1001"
  })
}

// ## From before missed sessions were recorded

const before_missed_sessions = Release {
  steps: 33,
  rows: [
    """
      with plan as ({anns_three_weeks}),
        weeks as (insert into ledger values
          (1, 'speech', '2026-09-07', 1, 60, 5, 60, 30, 10, 0, 20),
          (1, 'speech', '2026-09-14', 1, 60, 5, 60, 0, 0, 0, 60),
          (1, 'speech', '2026-09-21', 1, 60, 5, 60, 0, 0, 0, 60))
      insert into session (student_id, service, date, start, minutes, makeup_for, week, logged_by)
      values
        (1, 'speech', '2026-09-08', '09:00', 30, null, '2026-09-07', 1),
        (1, 'speech', '2026-09-15', '09:00', 10, '2026-09-07', '2026-09-07', 1)
      """,
  ],
}

test "a shortfall from before reasons were recorded is owed and unexplained, and reported as it was" {
  after_upgrade(before_missed_sessions, () => {
    expect figures() == "20/0/20/20 60/0/60/60 60/0/60/60"
    expect admin().get("/shortfalls.csv").body == csv_file([
      csv_heading,
      "2026-09-07,Elm,1001,Ann,speech,60,5,60,30,10,20",
      "2026-09-14,Elm,1001,Ann,speech,60,5,60,0,0,60",
      "2026-09-21,Elm,1001,Ann,speech,60,5,60,0,0,60",
    ])

    owed = admin().get("/owed")
    expect listed(owed, "service") == "speech" and listed(owed, "owed") == "140"

    expect miss(admin(), ann, "2026-09-15").text_at("code") == "already_logged"
    expect miss(admin(), ann, "2026-09-10").status() == 201
    expect figures() == "20/20/0/0 60/0/60/60 60/0/60/60"
  })
}

// ## From before groups were shown

// Cy's session is from before starts were recorded.
const before_groups = Release {
  steps: 41,
  rows: [
    "insert into student values (2, '1002', 'Ben'), (3, '1003', 'Cy')",
    """
      with plan as (
          insert into mandate select id, id, 'speech', 1, 60, '2026-09-14', '2026-09-14', 1 from student),
        weeks as (
          insert into ledger select id, 'speech', '2026-09-14', 1, 60, 5, 60, 30, 0, 0, 30 from student)
      insert into session (student_id, service, date, start, minutes, week, logged_by) values
        (1, 'speech', '2026-09-15', '09:00', 30, '2026-09-14', 1),
        (2, 'speech', '2026-09-15', '09:00', 30, '2026-09-14', 1),
        (3, 'speech', '2026-09-15', null, 30, '2026-09-14', 1)
      """,
  ],
}

test "sessions that were already stored are grouped if they have starts, and reported as they were" {
  after_upgrade(before_groups, () => {
    expect grouped(admin().get("/sessions")) == "[Ben] [Ann] []"
    expect grouped(admin().get("/sessions?student_id=3")) == "[]"
    expect admin().get("/shortfalls.csv").body == csv_file([
      csv_heading,
      "2026-09-14,Elm,1001,Ann,speech,60,5,60,30,0,30",
      "2026-09-14,Elm,1002,Ben,speech,60,5,60,30,0,30",
      "2026-09-14,Elm,1003,Cy,speech,60,5,60,30,0,30",
    ])
  })
}

// ## From before `over_mandate` and the rule for student numbers

// It took a missed session of any length, and Ann's whole Tuesday is recorded as an absence.
pub const before_over_mandate = Release {
  steps: 42,
  rows: [
    """
      with plan as (insert into mandate values (1, 1, 'speech', 1, 60, '2026-09-07', '2026-09-07', 1)),
        weeks as (insert into ledger values (1, 'speech', '2026-09-07', 1, 60, 5, 60, 0, 0, 0, 60, 60))
      insert into missed_session (student_id, service, date, start, minutes, reason, week, logged_by)
      values (1, 'speech', '2026-09-08', '08:30', 390, 'student_absent', '2026-09-07', 1)
      """,
  ],
}

test "a stored absence that's longer than its mandate counts as it did, until it's removed" {
  after_upgrade(before_over_mandate, () => {
    expect listed(admin().get("/missed-sessions"), "minutes") == "390"
    expect figures() == "60/60/0/0"
    expect miss(admin(), ann, "2026-09-10", "therapist_absent").status() == 201
    expect figures() == "60/60/0/0"

    expect admin().delete("/missed-sessions/1").status() == 204
    expect figures() == "60/0/60/30"
  })
}

test "a stored number that would now be refused is reported as it was, until it's corrected" {
  pasted: Sql = "update student set number = '''007'"
  after_upgrade(before_over_mandate.and_then([pasted]), () => {
    expect admin().get("/shortfalls.csv").body == csv_file([
      csv_heading,
      `"2026-09-07","Elm","''007","Ann","speech","60","5","60","0","0","60"`,
    ])

    expect bad_field(admin().put("/students/{ann}", `{"number":"'007","name":"Ann Lee"}`))
      == "number"
    expect admin().put("/students/{ann}", `{"number":"007","name":"Ann"}`).status() == 200
    expect admin().get("/shortfalls.csv").body.contains("\n2026-09-07,Elm,007,Ann,")
  })
}
