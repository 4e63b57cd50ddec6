import keys { KeyChecks }
import tasks
import server/scenarios { TestClient }
import ./district {
  admin, confirmed_parent, enroll, fake_keys, grouped, hire, link_parent, listed, log, mandate,
  miss, open_school, with_server,
}

with scenarios, Keys, KeyChecks = fake_keys()

const ann = 1
const ben = 2
const cy = 3
const tuesday: Str = "2026-09-15"

// Enrolls Ann, Ben and Cy at Elm, and returns the therapists Tess and Uma.
fn set_up() -> (TestClient, TestClient) {
  elm = open_school("Elm")
  for (name, id) in [("Ann", ann), ("Ben", ben), ("Cy", cy)] {
    expect enroll(name) == id
    for service in ["speech", "occupational"] {
      expect mandate(id, elm, 60, service, "2026-09-07", "2026-09-14").status() == 201
    }
  }

  (hire("Tess", "therapist"), hire("Uma", "therapist"))
}

// Logs speech on that Tuesday, and returns the session's id.
fn give(therapist: TestClient, student_id: Int, start: Str = "09:00", minutes: Int = 30) -> Int {
  log(therapist, student_id, tuesday, minutes, start: start).int_at("id")
}

fn speech_delivered() -> Text {
  listed(admin().get("/weeks?service=speech&from=2026-09-14"), "delivered")
}

test "each child in a group has the others, in order of id, and gets all of its minutes" {
  with_server(() => {
    (tess, uma) = set_up()
    for student_id in [cy, ben, ann] { _ = give(tess, student_id) }
    expect grouped(uma.get("/sessions")) == "[Ann Ben] [Ann Cy] [Ben Cy]"
    expect uma.get("/sessions").json_at("items.2")
      == `{"id":3,"student_id":1,"school_id":1,"service":"speech","date":"2026-09-15",`
        + `"start":"09:00","minutes":30,"makeup_for":null,"week":"2026-09-14","logged_by":"Tess",`
        + `"grouped_with":[{"student_id":2,"student_name":"Ben"},`
        + `{"student_id":3,"student_name":"Cy"}]}`
    expect speech_delivered() == "30 30 30"

    _ = give(tess, ann, "11:00")
    expect grouped(uma.get("/sessions?student_id={ann}")) == "[Ben Cy] []"
  })
}

test "a session has just those who share one of its own minutes" {
  (first, second, third) = each(("09:00", "09:29", "09:30"), ("23:00", "23:29", "23:30"))
  with_server(() => {
    (tess, uma) = set_up()
    for (student_id, start) in [(ann, first), (ben, second), (cy, third)] {
      _ = give(tess, student_id, start)
    }

    expect grouped(uma.get("/sessions")) == "[Ben] [Ann Cy] [Ben]"
    for (student_id, names) in [(ann, "[Ben]"), (ben, "[Ann Cy]"), (cy, "[Ben]")] {
      expect grouped(uma.get("/sessions?student_id={student_id}")) == names
    }
  })
}

test "another account, service or date isn't a group, and nor is a missed session" {
  differs = each(0..5)
  with_server(() => {
    (tess, uma) = set_up()
    _ = give(tess, ann)
    other = match differs {
      0 => log(uma, ben, tuesday, 30)
      1 => log(hire("Tess", "therapist"), ben, tuesday, 30)
      2 => log(tess, ben, tuesday, 30, "occupational")
      3 => log(tess, ben, "2026-09-16", 30)
      else => miss(tess, ben, tuesday)
    }

    expect other.status() == 201
    expect grouped(uma.get("/sessions")) == if differs < 4 { "[] []" } else { "[]" }
  })
}

test "a student is named once, a makeup counts, and no filter or page shortens a list" {
  with_server(() => {
    (tess, uma) = set_up()
    _ = give(tess, ann, minutes: 60)
    for start in ["09:00", "09:30"] { _ = give(tess, ben, start, 15) }
    _ = log(tess, cy, tuesday, 30, makeup_for: "2026-09-07", start: "09:30")

    expect grouped(uma.get("/sessions")) == "[Ann Ben] [Ben Cy] [Ann] [Ann Cy]"
    expect grouped(uma.get("/sessions?student_id={ann}")) == "[Ben Cy]"
    expect grouped(uma.get("/sessions?from=2026-09-14")) == "[Ben Cy] [Ann] [Ann Cy]"
    expect grouped(uma.get("/sessions?to=2026-09-07")) == "[Ann Ben]"

    first = uma.get("/sessions?limit=1")
    expect grouped(first) == "[Ann Ben]"
    expect grouped(uma.get("/sessions?limit=1&after={first.text_at("next")}")) == "[Ben Cy]"

    // Cy now goes to another school.
    _ = mandate(cy, open_school("Oak"), 60, "speech", "2026-09-07", "2026-09-14")
    expect grouped(uma.get("/sessions?school_id=1")) == "[Ben Cy] [Ann] [Ann Cy]"
  })
}

test "a list follows a corrected name and a removed session" {
  with_server(() => {
    (tess, uma) = set_up()
    (_, bens) = (give(tess, ann), give(tess, ben))
    _ = admin().put("/students/{ben}", `{"number":"no-Ben","name":"Benjamin"}`)
    expect grouped(uma.get("/sessions")) == "[Benjamin] [Ann]"
    expect tess.delete("/sessions/{bens}").status() == 204
    expect grouped(uma.get("/sessions")) == "[]"
  })
}

test "a parent's lists name only the children that they're listed for" {
  with_server(() => {
    (tess, _) = set_up()
    pat = confirmed_parent(ann, "pat")
    _ = give(tess, ann)
    alone = pat.get("/sessions")
    for student_id in [ben, cy] { _ = give(tess, student_id) }
    expect grouped(alone) == "[]" and pat.get("/sessions").body == alone.body

    pat_id = link_parent(cy, "pat@example.com").int_at("id")
    expect grouped(pat.get("/sessions")) == "[Cy] [Ann]"
    expect grouped(pat.get("/sessions?student_id={ann}")) == "[Cy]"

    _ = admin().delete("/students/{cy}/parents/{pat_id}")
    expect pat.get("/sessions").body == alone.body
  })
}

test "a group's entries may arrive at once, and a list that's read meanwhile is of one moment" {
  set_time_limit(120s)
  with_server(() => {
    (tess, uma) = set_up()
    anns = give(tess, ann)
    replies = simulate(only: [], () => tasks.map_index(4, at => match at {
      0 => uma.get("/sessions")
      1 => tess.delete("/sessions/{anns}")
      else => log(tess, at, tuesday, 30)
    }))

    expect replies.map(reply => reply.status()) == [200, 204, 201, 201]
    present = replies[0].int_at("items.size")
    for at in 0..present {
      expect replies[0].int_at("items.{at}.grouped_with.size") == present - 1
    }

    expect speech_delivered() == "0 30 30"
  })
}
