// The steps that the scenes share, each of which calls the real server.
import csv
import json
import keys { FakeKeys }
import smtp
import sql
import server/db { Schema }
import server/scenarios {
  Reply, TestClient, anonymous, as_user, becomes_true, checkpoint, last_as_reply,
  mail_relay_address,
}
import server/test_db
import ./database
import ./main as server

const admin_token: Str = "the admin's token for tests"

// The test database accepts any client, so its password is empty.
pub fn fake_keys() -> FakeKeys {
  FakeKeys.with_keys([("DATABASE_URL", "".bytes), ("ADMIN_TOKEN", admin_token.bytes)])
}

// Runs the real server beside an empty database, on a simulated network and clock.
pub fn with_server(scene: fn()) { with_server_in("UTC", scene) }

pub fn with_server_in(time_zone: Str, scene: fn()) {
  given = settings_for(time_zone)
  test_db.run(server.main, database.Migrations.steps, settings: given.map(it => it[..]), scene)
}

// The database has had only the first `steps` migrations, and the scene starts the server itself.
pub fn with_old_database(steps: Size, inserts: [Sql], scene: fn()) {
  given = settings_for("UTC")
  test_db.run(
    server.main,
    database.Migrations.steps[..steps],
    autostart: false,
    settings: given.map(it => it[..]),
    inserts: inserts,
    scene,
  )
}

fn settings_for(time_zone: Str) -> List<Text> {
  ["TZ={time_zone}", "SMTP={mail_relay_address("smtp")}", "MAIL_FROM=ledger@example.org"]
}

pub fn with_token(name: Str, token: Str) -> TestClient {
  as_user(name).with_header("authorization", "Bearer {token}")
}

pub fn admin() -> TestClient { with_token("admin", admin_token) }

pub fn post_school(name: Str) -> Reply {
  admin().post("/schools", json.object().put("name", name).finish())
}

pub fn hire(name: Str, role: Str) -> TestClient {
  body = json.object().put("name", name).put("role", role).finish()
  id = admin().post("/accounts", body).int_at("id")
  with_token(name, admin().post("/accounts/{id}/token", "").text_at("token"))
}

// Returns the student's id. Their number is their name after "no-".
pub fn enroll(name: Str) -> Int {
  body = json.object().put("number", "no-{name}").put("name", name).finish()
  admin().post("/students", body).int_at("id")
}

pub fn open_school(name: Str) -> Int { post_school(name).int_at("id") }

// Unless it's told otherwise, this covers the four weeks before the scene begins, on 2027-03-01.
pub fn mandate(
  student_id: Int,
  school_id: Int,
  weekly_minutes: Int,
  service: Str = "speech",
  first_week: Str = "2027-02-01",
  last_week: Str = "2027-02-22",
) -> Reply {
  body = json.object()
    .put("service", service)
    .put("school_id", school_id)
    .put("weekly_minutes", weekly_minutes)
    .put("first_week", first_week)
    .put("last_week", last_week)
  admin().post("/students/{student_id}/mandates", body.finish())
}

// Returns one field of each item in a reply's list, with spaces between them.
pub fn listed(reply: Reply, field: Str, list: Str = "items") -> Text {
  List.filled_by(reply.int_at("{list}.size"), at => reply.text_at("{list}.{at}.{field}")).join(" ")
}

pub const report_paths: List<Text> = ["/shortfalls", "/shortfalls.csv", "/owed"]

// The CSV's first line, unless it's asked for reasons.
pub const csv_heading: Str = "week,school,student_number,student_name,service,weekly_minutes,open_days,required,delivered,credited,shortfall"

// Returns the exact text of a CSV file that has these lines.
pub fn csv_file(lines: [Text]) -> Text { "\u{feff}" + lines.map(line => "{line}\r\n").join("") }

pub fn cells_of(file: Reply) -> List<List<Text>> { csv.rows(file.body, ',') }

// Returns one field of each of the student's weeks.
pub fn weekly(student_id: Int, field: Str) -> Text {
  listed(admin().get("/weeks?student_id={student_id}"), field)
}

// Returns the week at `path` in a reply, as shortfall/excused/owed/unexplained.
pub fn figures_at(reply: Reply, path: Str) -> Text {
  names: List<Text> = ["shortfall", "excused", "owed", "unexplained"]
  names.map(name => reply.text_at("{path}.{name}")).join("/")
}

// Returns those figures for each week of a list, with spaces between the weeks.
pub fn figures(list: Str = "/weeks") -> Text {
  reply = admin().get(list)
  List.filled_by(reply.int_at("items.size"), at => figures_at(reply, "items.{at}")).join(" ")
}

// Returns each listed session's `grouped_with` as names, such as "[Ben Cy] []".
pub fn grouped(reply: Reply) -> Text {
  List
    .filled_by(reply.int_at("items.size"), at => {
      path = "items.{at}.grouped_with"
      names = List.filled_by(reply.int_at("{path}.size"), mate => {
        reply.text_at("{path}.{mate}.student_name")
      })

      "[{names.join(" ")}]"
    })
    .join(" ")
}

pub fn close(school_id: Int, day: Str) -> Reply {
  admin().put("/schools/{school_id}/closures/{day}", "")
}

pub fn log(
  therapist: TestClient,
  student_id: Int,
  date: Str,
  minutes: Int,
  service: Str = "speech",
  makeup_for: Str? = none,
  start: Str = "09:00",
) -> Reply {
  body = json.object()
    .put("makeup_for", makeup_for)
    .put("student_id", student_id)
    .put("service", service)
    .put("date", date)
    .put("start", start)
    .put("minutes", minutes)
  therapist.post("/sessions", body.finish())
}

pub fn miss(
  therapist: TestClient,
  student_id: Int,
  date: Str,
  reason: Str = "student_absent",
  minutes: Int = 30,
  service: Str = "speech",
  start: Str = "09:00",
) -> Reply {
  body = json.object()
    .put("student_id", student_id)
    .put("service", service)
    .put("date", date)
    .put("start", start)
    .put("minutes", minutes)
    .put("reason", reason)
  therapist.post("/missed-sessions", body.finish())
}

// Returns a student who is owed 60 minutes of speech in each week of February, at a school of
// their own.
pub fn enroll_with_mandate(name: Str) -> Int {
  student_id = enroll(name)
  expect mandate(student_id, open_school("{name}'s school"), 60).status() == 201
  student_id
}

// Returns Ann, number 1001, who is owed 60 minutes of speech at that school in each week from
// 2026-09-07 to `last_week`. Those have all ended when the scene begins.
pub fn ann_in_september(school_id: Int, last_week: Str = "2026-09-21") -> Int {
  ann = admin().post("/students", `{"number":"1001","name":"Ann"}`).int_at("id")
  expect mandate(ann, school_id, 60, "speech", "2026-09-07", last_week).status() == 201
  ann
}

// Returns the field that a 400 names.
pub fn bad_field(reply: Reply) -> Text {
  expect reply.status() == 400
  reply.text_at("field")
}

// Returns the code of a 409.
pub fn conflict(reply: Reply) -> Text {
  expect reply.status() == 409
  reply.text_at("code")
}

pub fn link_parent(student_id: Int, email: Str) -> Reply {
  admin().post("/students/{student_id}/parents", json.object().put("email", email).finish())
}

pub fn ask_for_code(email: Str) -> Reply {
  anonymous().post("/parents/code", json.object().put("email", email).finish())
}

pub fn mailed_code(email: Str) -> Text {
  since = checkpoint()
  expect ask_for_code(email).status() == 202
  address = smtp.Address.parse(email.lower_ascii()) else panic("that isn't an address")
  inbox = "MAIL {address.smtp_text()}"  // The relay is given an odd one in quotes.
  expect becomes_true(20s, () => not since.outgoing_calls(inbox).is_empty())
  last_as_reply(since.outgoing_calls(inbox)).body.words().get(3) else panic("the mail has no code")
}

pub fn send_code(email: Str, code: Str) -> Reply {
  anonymous().post("/parents/token", json.object().put("email", email).put("code", code).finish())
}

pub fn confirmed_parent(student_id: Int, name: Str) -> TestClient {
  email = "{name}@example.com"
  _ = link_parent(student_id, email)
  with_token(name, send_code(email, mailed_code(email)).text_at("token"))
}
