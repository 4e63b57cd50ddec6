import keys { KeyChecks }
import tasks
import server/scenarios
import ./district {
  admin, ann_in_september, bad_field, close, conflict, enroll, enroll_with_mandate, fake_keys, hire,
  listed, log, mandate, open_school, weekly, with_server,
}

with scenarios, Keys, KeyChecks = fake_keys()

test "a session is delivered in its own week, for its own student and service" {
  with_server(() => {
    (tess, ann, bo) = (hire("tess", "therapist"), enroll("ann"), enroll_with_mandate("bo"))
    elm = open_school("Elm")
    for service in ["occupational", "speech"] {
      _ = mandate(ann, elm, 60, service, last_week: "2027-02-08")
    }

    expect log(tess, ann, "2027-02-07", 20).text_at("week") == "2027-02-01"
    for start in ["09:00", "10:00"] { _ = log(tess, ann, "2027-02-08", 35, start: start) }

    expect weekly(ann, "service") == "occupational speech occupational speech"
    expect weekly(ann, "delivered") == "0 20 0 70" and weekly(ann, "shortfall") == "60 40 60 0"
    expect weekly(bo, "delivered") == "0 0 0 0"
  })
}

test "a session that couldn't count toward a week, or hasn't happened, is refused" {
  with_server(() => {
    (tess, ann) = (hire("tess", "therapist"), enroll_with_mandate("ann"))
    expect log(tess, ann, "2027-01-31", 30).text_at("code") == "no_mandate"
    expect log(tess, ann, "2027-02-02", 30, "occupational").text_at("code") == "no_mandate"
    expect log(tess, 99, "2027-02-02", 30).text_at("code") == "no_mandate"
    expect log(tess, ann, "2027-03-02", 30).text_at("code") == "future_date"
    for given in [0, -30, 1441] { expect log(tess, ann, "2027-02-02", given).status() == 400 }
    expect weekly(ann, "delivered") == "0 0 0 0"
  })
}

test "a session needs a start, exactly as HH:MM, and has to end by midnight" {
  with_server(() => {
    (tess, ann) = (hire("tess", "therapist"), ann_in_september(open_school("Elm")))
    for start in ["9:00", "24:00", "09:60", "09:00:00", "", " 9:00", "+9:00", "09.00", "09:00Z"] {
      expect bad_field(log(tess, ann, "2026-09-08", 30, start: start)) == "start"
    }

    for start in ["", `,"start":null`, `,"start":540`] {
      body = `{"student_id":1,"service":"speech","date":"2026-09-08","minutes":30` + start + `}`
      expect bad_field(tess.post("/sessions", body)) == "start"
    }

    expect bad_field(log(tess, ann, "2026-09-08", 31, start: "23:30")) == "start"
    expect log(tess, ann, "2026-09-08", 30, start: "23:30").status() == 201
    expect log(tess, ann, "2026-09-09", 1440, start: "00:00").status() == 201
    expect listed(tess.get("/sessions"), "start") == "23:30 00:00"
  })
}

// The scene begins at 09:00 on that day.
test "a session later today isn't in the future" {
  with_server(() => {
    ann = enroll("ann")
    _ = mandate(ann, open_school("Elm"), 60, last_week: "2027-03-01")
    expect log(admin(), ann, "2027-03-01", 1, start: "23:59").status() == 201
  })
}

test "a session is removed by its own therapist or a coordinator, and its minutes go with it" {
  with_server(() => {
    (tess, tom) = (hire("tess", "therapist"), hire("tom", "therapist"))
    (cora, ann) = (hire("cora", "coordinator"), enroll_with_mandate("ann"))
    first = log(tess, ann, "2027-02-02", 20).int_at("id")
    second = log(tess, ann, "2027-02-03", 30).int_at("id")

    expect tom.delete("/sessions/{first}").status() == 404
    expect tess.delete("/sessions/{first}").status() == 204
    expect weekly(ann, "delivered") == "30 0 0 0"
    expect cora.delete("/sessions/{second}").status() == 204
    expect weekly(ann, "shortfall") == "60 60 60 60"
  })
}

test "sessions whose entries arrive at once all count" {
  with_server(() => {
    (tess, ann) = (hire("tess", "therapist"), enroll_with_mandate("ann"))
    statuses =
      tasks.map_index(4, at => log(tess, ann, "2027-02-02", 10, start: "09:{at}0").status())
    expect statuses.all(it => it == 201)
    expect weekly(ann, "delivered") == "40 0 0 0"
  })
}

test "a retry under the same key counts once, even if a reply is lost" {
  with_server(() => {
    tess = hire("tess", "therapist").with_header("idempotency-key", "k")
    ann = enroll_with_mandate("ann")
    _ = simulate(only: [:lost_reply], () => log(tess, ann, "2027-02-02", 30))
    expect log(tess, ann, "2027-02-02", 30).status() == 201
    expect weekly(ann, "delivered") == "30 0 0 0"
  })
}

test "a key repeats its first reply, takes no other session, and can't bring a removed one back" {
  with_server(() => {
    tess = hire("tess", "therapist")
    ann = ann_in_september(open_school("Elm"), last_week: "2026-09-14")
    keyed = tess.with_header("idempotency-key", "given")
    (first, again) = (log(keyed, ann, "2026-09-09", 30), log(keyed, ann, "2026-09-09", 30))
    expect first.status() == 201 and again.status() == 201 and again.body == first.body
    expect conflict(log(keyed, ann, "2026-09-09", 20)) == "key_reused"

    expect tess.delete("/sessions/{first.int_at("id")}").status() == 204
    expect conflict(log(keyed, ann, "2026-09-09", 30)) == "already_done"
    expect listed(tess.get("/sessions"), "id") == ""
  })
}

test "a makeup credits only the week that it names, and no more than its shortfall" {
  with_server(() => {
    (tess, ann) = (hire("tess", "therapist"), enroll_with_mandate("ann"))
    _ = log(tess, ann, "2027-02-02", 40)
    expect log(tess, ann, "2027-02-16", 30, makeup_for: "2027-02-01").json_at("balance")
      == `{"required":60,"delivered":40,"credited":20,"uncredited":10,"shortfall":0,`
        + `"excused":0,"owed":0,"unexplained":0}`
    expect weekly(ann, "delivered") == "40 0 0 0" and weekly(ann, "credited") == "20 0 0 0"
    expect weekly(ann, "shortfall") == "0 60 60 60"

    // It may be given after the mandate has ended.
    expect log(tess, ann, "2027-03-01", 15, makeup_for: "2027-02-22").status() == 201
  })
}

test "a makeup has to name an earlier week that's short, and is only logged once" {
  with_server(() => {
    (tess, ann) = (hire("tess", "therapist"), enroll_with_mandate("ann"))
    _ = log(tess, ann, "2027-02-02", 60)
    _ = log(tess, ann, "2027-02-21", 20, makeup_for: "2027-02-08")
    for (week, code) in [
      ("2027-01-25", "no_mandate"),
      ("2027-02-01", "no_shortfall"),
      ("2027-02-08", "already_logged"),
      ("2027-02-15", "week_not_over"),
      ("2027-02-22", "week_not_over"),
    ] {
      expect log(tess, ann, "2027-02-21", 20, makeup_for: week).text_at("code") == code
    }

    expect log(tess, ann, "2027-02-21", 20, makeup_for: "2027-02-09").status() == 400
    expect weekly(ann, "credited") == "0 20 0 0"
  })
}

test "a credit follows a late entry, a closure and a new mandate" {
  with_server(() => {
    (tess, ann, elm) = (hire("tess", "therapist"), enroll("ann"), open_school("Elm"))
    _ = mandate(ann, elm, 60)
    _ = log(tess, ann, "2027-02-09", 60, makeup_for: "2027-02-01")

    late = log(tess, ann, "2027-02-02", 10).int_at("id")
    expect weekly(ann, "credited") == "50 0 0 0"
    _ = close(elm, "2027-02-05")
    expect weekly(ann, "credited") == "38 0 0 0"
    _ = mandate(ann, elm, 0)
    expect weekly(ann, "credited") == "0 0 0 0" and weekly(ann, "uncredited") == "60 0 0 0"

    _ = mandate(ann, elm, 100)
    _ = admin().delete("/sessions/{late}")
    expect weekly(ann, "credited") == "60 0 0 0" and weekly(ann, "shortfall") == "20 100 100 100"
  })
}

test "when two therapists make up a whole week at once, only one is accepted" {
  with_server(() => {
    (staff, ann) =
      ([hire("tess", "therapist"), hire("tom", "therapist")], enroll_with_mandate("ann"))
    statuses = tasks.map_index(2, at => {
      log(staff[at], ann, "2027-02-1{at}", 60, makeup_for: "2027-02-01").status()
    })

    expect statuses.sorted() == [201, 409]
    expect weekly(ann, "credited") == "60 0 0 0" and weekly(ann, "uncredited") == "0 0 0 0"
  })
}

test "a makeup, a late entry and a closure that race are all reflected" {
  with_server(() => {
    (tess, ann, elm) = (hire("tess", "therapist"), enroll("ann"), open_school("Elm"))
    _ = mandate(ann, elm, 60)
    statuses = tasks.map_index(3, at => match at {
      0 => log(tess, ann, "2027-02-09", 60, makeup_for: "2027-02-01").status()
      1 => log(tess, ann, "2027-02-02", 10).status()
      else => close(elm, "2027-02-05").status()
    })

    expect statuses == [201, 201, 204] and weekly(ann, "credited") == "38 0 0 0"
  })
}

test "whatever fails, a makeup that's retried under its key is credited once" {
  set_time_limit(5m)
  with_server(() => {
    tess = hire("tess", "therapist").with_header("idempotency-key", "k")
    ann = enroll_with_mandate("ann")
    _ = simulate(() => log(tess, ann, "2027-02-09", 70, makeup_for: "2027-02-01"))
    expect log(tess, ann, "2027-02-09", 70, makeup_for: "2027-02-01").status() == 201
    expect weekly(ann, "credited") == "60 0 0 0" and weekly(ann, "uncredited") == "10 0 0 0"
  })
}

// ## Counting each minute once

test "one hour can't be entered for several weeks" {
  with_server(() => {
    (tess, ann) = (hire("tess", "therapist"), ann_in_september(open_school("Elm")))
    expect log(tess, ann, "2026-09-22", 60, makeup_for: "2026-09-07").status() == 201
    expect conflict(log(tess, ann, "2026-09-22", 60, makeup_for: "2026-09-14")) == "already_logged"
    expect conflict(log(tess, ann, "2026-09-22", 60)) == "already_logged"

    report = admin().get("/shortfalls")
    expect listed(report, "week") == "2026-09-14 2026-09-21"
    expect listed(report, "shortfall") == "60 60"
    expect listed(tess.get("/sessions"), "start") == "09:00"
  })
}

test "makeups that differ only in their starts all count, until the week is full" {
  with_server(() => {
    (tess, ann) = (hire("tess", "therapist"), ann_in_september(open_school("Elm")))
    week: Str = "2026-09-07"
    for start in ["09:00", "09:15"] {
      expect log(tess, ann, "2026-09-22", 15, makeup_for: week, start: start).status() == 201
    }

    expect weekly(ann, "credited") == "30 0 0" and weekly(ann, "shortfall") == "30 60 60"
    expect log(tess, ann, "2026-09-22", 30, makeup_for: week, start: "09:30").status() == 201
    again = log(tess, ann, "2026-09-22", 30, makeup_for: week, start: "09:30")
    expect conflict(again) == "no_shortfall"
  })
}

test "a session can't share a minute with another therapist's, until that one is removed" {
  with_server(() => {
    (tess, tom) = (hire("tess", "therapist"), hire("tom", "therapist"))
    ann = ann_in_september(open_school("Elm"))
    first = log(tess, ann, "2026-09-15", 30, start: "10:00").int_at("id")
    for (given, start) in [(30, "10:29"), (31, "09:30"), (5, "10:10"), (120, "09:00")] {
      expect conflict(log(tom, ann, "2026-09-15", given, start: start)) == "already_logged"
    }

    expect log(tom, ann, "2026-09-15", 30, start: "09:30").status() == 201
    expect weekly(ann, "delivered") == "0 60 0"

    expect tess.delete("/sessions/{first}").status() == 204
    expect log(tom, ann, "2026-09-15", 30, start: "10:29").status() == 201
  })
}

test "children and services may share a time, but of entries that race for one, just one counts" {
  with_server(() => {
    elm = open_school("Elm")
    (tess, ann, ben) = (hire("tess", "therapist"), ann_in_september(elm), enroll("ben"))
    _ = mandate(ann, elm, 60, "occupational", "2026-09-07", "2026-09-21")
    _ = mandate(ben, elm, 60, "speech", "2026-09-07", "2026-09-21")
    for (student_id, service) in [(ann, "speech"), (ann, "occupational"), (ben, "speech")] {
      expect log(tess, student_id, "2026-09-08", 30, service).status() == 201
    }

    // Each counts toward a different week, so no two of them write the same line of the ledger.
    weeks: List<Text?> = [none, "2026-09-07", "2026-09-14"]
    replies = simulate(only: [], () => tasks.map_index(3, at => {
      log(tess, ann, "2026-09-22", 30, makeup_for: weeks[at], start: "11:00")
    }))

    refused = replies.filter(reply => reply.status() != 201)
    expect refused.map(conflict) == ["already_logged", "already_logged"]
    short = listed(admin().get("/shortfalls?student_id={ann}&service=speech"), "shortfall")
    expect short.words().filter_map(word => word.to_int()).sum() == 120
  })
}

// ## The order of refusals

test "a session is checked for its start, then its date, and then its mandate" {
  with_server(() => {
    _ = ann_in_september(open_school("Elm"), last_week: "2026-09-14")
    expect bad_field(log(admin(), 999, "2062-09-08", 31, start: "23:30")) == "start"
    future = log(admin(), 999, "2062-09-08", 30, start: "23:30")
    expect future.status() == 400 and future.text_at("code") == "future_date"
    expect conflict(log(admin(), 999, "2026-09-08", 30, start: "23:30")) == "no_mandate"
  })
}

test "a makeup is checked for its mandate, then the week that it names, and then its time" {
  with_server(() => {
    ann = ann_in_september(open_school("Elm"), last_week: "2026-09-14")
    expect log(admin(), ann, "2026-09-15", 60).status() == 201
    for (date, week, status, code) in [
      ("2026-09-15", "2026-09-14", 400, "week_not_over"),
      ("2026-09-15", "2026-09-21", 409, "no_mandate"),
      ("2026-09-15", "2026-09-07", 409, "already_logged"),
      ("2026-09-22", "2026-09-14", 409, "no_shortfall"),
    ] {
      reply = log(admin(), ann, date, 30, makeup_for: week)
      expect reply.status() == status and reply.text_at("code") == code
    }
  })
}
