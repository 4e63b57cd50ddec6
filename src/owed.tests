import keys { KeyChecks }
import server/scenarios { Reply, anonymous }
import ./district {
  admin, ann_in_september, bad_field, confirmed_parent, enroll, fake_keys, hire, listed, log,
  mandate, miss, open_school, with_server,
}

with scenarios, Keys, KeyChecks = fake_keys()

// Returns each item's student, service and total.
fn totals(reply: Reply) -> List<Text> {
  List.filled_by(reply.int_at("items.size"), at => {
    names: List<Text> = ["student_name", "service", "owed"]
    names.map(name => reply.text_at("items.{at}.{name}")).join(" ")
  })
}

// Ann's first week is excused, and so is Cy's. Cy's other one is under way. Returns Ann and Ben.
fn set_up_three_children() -> (Int, Int) {
  elm = open_school("Elm")
  (ann, ben, cy) = (ann_in_september(elm), enroll("Ben"), enroll("Cy"))
  _ = log(admin(), ann, "2026-09-08", 30)
  _ = miss(admin(), ann, "2026-09-10", "student_absent")
  _ = miss(admin(), ann, "2026-09-15", "therapist_absent")
  _ = mandate(ben, elm, 120, "speech", "2026-09-07", "2026-09-07")
  _ = mandate(ben, elm, 150, "occupational", "2026-09-21", "2026-09-21")
  for week in ["2026-09-07", "2027-03-01"] { _ = mandate(cy, elm, 30, "speech", week, week) }
  _ = miss(admin(), cy, "2026-09-08", "student_absent")
  (ann, ben)
}

test "the list has what's owed for weeks that have ended, with the largest total first" {
  with_server(() => {
    _ = set_up_three_children()
    tess = hire("tess", "therapist")
    whole = tess.get("/owed")
    expect totals(whole) == ["Ben occupational 150", "Ann speech 120", "Ben speech 120"]
    expect whole.json_at("items.1")
      == `{"student_id":1,"student_number":"1001","student_name":"Ann","service":"speech",`
        + `"owed":120,"weeks":[{"week":"2026-09-14","school_id":1,"owed":60},`
        + `{"week":"2026-09-21","school_id":1,"owed":60}]}`

    var after = ""
    for at in 0..3 {
      page = tess.get("/owed?limit=1&after={after}")
      expect page.json_at("items") == "[{whole.json_at("items.{at}")}]"
      after = json.parse(page.body).at("next").opt_text() else ""
      expect after.is_empty() == (at == 2)
    }
  })
}

test "filters pick the weeks before they're totaled" {
  with_server(() => {
    (ann, ben) = set_up_three_children()
    expect totals(admin().get("/owed?to=2026-09-14")) == ["Ben speech 120", "Ann speech 60"]
    expect totals(admin().get("/owed?student_id={ben}&service=speech")) == ["Ben speech 120"]

    oak = open_school("Oak")
    _ = mandate(ann, oak, 45, "speech", "2026-09-21", "2026-09-21")
    at_oak = admin().get("/owed?school_id={oak}")
    expect totals(at_oak) == ["Ann speech 45"]
    expect at_oak.json_at("items.0.weeks") == `[{"week":"2026-09-21","school_id":2,"owed":45}]`
  })
}

test "one child's equal totals go by service, across pages too" {
  with_server(() => {
    elm = open_school("Elm")
    _ = mandate(ann_in_september(elm), elm, 180, "occupational", "2026-09-07", "2026-09-07")
    first = admin().get("/owed?limit=1")
    expect totals(first) == ["Ann occupational 180"]
    expect totals(admin().get("/owed?after={first.text_at("next")}")) == ["Ann speech 180"]
  })
}

test "the list is for staff, and takes the same options as /shortfalls" {
  with_server(() => {
    (tess, ann) = (hire("tess", "therapist"), ann_in_september(open_school("Elm")))
    pat = confirmed_parent(ann, "pat")
    expect pat.get("/owed").status() == 403 and anonymous().get("/owed").status() == 401
    expect bad_field(tess.get("/owed?reasons=true")) == "reasons"

    for query in ["limit=0", "limit=201", "limit=x", "after=x"] {
      (ours, reports) = (tess.get("/owed?{query}"), admin().get("/shortfalls?{query}"))
      expect ours.status() == reports.status()
      if reports.status() != 200 { expect ours.body == reports.body }
    }

    expect listed(tess.get("/owed?service=occupational"), "owed") == ""
  })
}
