import keys { KeyChecks }
import server/scenarios
import ./district {
  admin, enroll, enroll_with_mandate, fake_keys, hire, listed, log, mandate, open_school,
  with_server, with_server_in,
}

with scenarios, Keys, KeyChecks = fake_keys()

test "weeks are filtered by student, school, service and date, and come in pages" {
  with_server(() => {
    (ann, bo, elm, oak) = (enroll("ann"), enroll("bo"), open_school("Elm"), open_school("Oak"))
    _ = mandate(ann, elm, 60)
    _ = mandate(ann, elm, 30, service: "occupational")
    _ = mandate(bo, oak, 45)

    expect listed(admin().get("/weeks?student_id={ann}&to=2027-02-07"), "required") == "30 60"
    expect listed(admin().get("/weeks?school_id={oak}"), "student_name") == "bo bo bo bo"
    expect listed(admin().get("/weeks?service=speech&from=2027-02-24"), "required") == "60 45"

    first = admin().get("/weeks?student_id={bo}&limit=3")
    expect listed(first, "week") == "2027-02-01 2027-02-08 2027-02-15"
    rest = admin().get("/weeks?student_id={bo}&after={first.text_at("next")}")
    expect listed(rest, "week") == "2027-02-22"
  })
}

// The scene begins on Monday at 09:00 UTC, when it's still Sunday in Hawaii.
test "a week is listed once it has begun in the district's time zone" {
  (time_zone, weeks) = each(("UTC", "2027-02-22 2027-03-01"), ("HST10", "2027-02-22"))
  with_server_in(time_zone, () => {
    _ = mandate(enroll("ann"), open_school("Elm"), 60, last_week: "2027-06-07")
    expect listed(admin().get("/weeks?from=2027-02-22"), "week") == weeks
  })
}

test "a session is listed under the week that it counts toward" {
  with_server(() => {
    (tess, ann) = (hire("tess", "therapist"), enroll_with_mandate("ann"))
    _ = log(tess, ann, "2027-02-09", 30)
    _ = log(tess, ann, "2027-02-10", 20, makeup_for: "2027-02-01")

    expect listed(tess.get("/sessions"), "week") == "2027-02-01 2027-02-08"
    expect listed(tess.get("/sessions?from=2027-02-08"), "minutes") == "30"
    makeup = tess.get("/sessions?to=2027-02-07")
    expect listed(makeup, "date") == "2027-02-10" and listed(makeup, "logged_by") == "tess"
  })
}
