import keys { KeyChecks }
import tasks
import server/scenarios
import ./district {
  admin, ann_in_september, bad_field, close, confirmed_parent, conflict, enroll, fake_keys, figures,
  figures_at, hire, listed, log, mandate, miss, open_school, weekly, with_server,
}

with scenarios, Keys, KeyChecks = fake_keys()

test "a missed session is listed with its reason, apart from the sessions that were given" {
  with_server(() => {
    (tess, ann) = (hire("tess", "therapist"), ann_in_september(open_school("Elm")))
    _ = log(tess, ann, "2026-09-08", 30)
    expect miss(tess, ann, "2026-09-22", "school_event").text_at("week") == "2026-09-21"
    for (date, reason) in [
      ("2026-09-11", "student_absent"),
      ("2026-09-07", "student_refused"),
      ("2026-09-15", "therapist_absent"),
    ] {
      expect miss(tess, ann, date, reason).status() == 201
    }

    expect listed(tess.get("/missed-sessions"), "reason")
      == "student_absent student_refused therapist_absent school_event"
    expect tess.get("/missed-sessions").json_at("items.0")
      == `{"id":2,"student_id":1,"school_id":1,"service":"speech","date":"2026-09-11",`
        + `"start":"09:00","minutes":30,"reason":"student_absent","week":"2026-09-07",`
        + `"logged_by":"tess"}`
    expect listed(tess.get("/missed-sessions?from=2026-09-20&to=2026-09-14"), "id") == "4"
    next = tess.get("/missed-sessions?limit=3").text_at("next")
    expect listed(tess.get("/missed-sessions?after={next}"), "id") == "1"

    expect listed(tess.get("/sessions"), "date") == "2026-09-08"
    expect weekly(ann, "shortfall") == "30 60 60"
  })
}

test "a missed session needs one of the four reasons, and is checked as a session is" {
  with_server(() => {
    (tess, ann) = (hire("tess", "therapist"), ann_in_september(open_school("Elm")))
    for reason in ["sick", "", "Student_Absent", "student_absent "] {
      expect bad_field(miss(tess, ann, "2026-09-08", reason)) == "reason"
    }

    entry = `{"student_id":1,"service":"speech","date":"2026-09-15","start":"09:00","minutes":30`
    for (rest, field) in [
      ("", "reason"),
      (`,"reason":null`, "reason"),
      (`,"reason":0`, "reason"),
      (`,"reason":{"student_absent":[]}`, "reason"),
      (`,"reason":"student_absent","makeup_for":"2026-09-07"`, "makeup_for"),
    ] {
      expect bad_field(tess.post("/missed-sessions", entry + rest + `}`)) == field
    }

    expect bad_field(miss(tess, ann, "2026-09-08", minutes: 31, start: "23:30")) == "start"
    expect bad_field(miss(tess, ann, "2026-09-08", minutes: 0)) == "minutes"

    // The scene begins on 2027-03-01. The last date of each pair is a Saturday.
    for date in ["2027-03-02", "2027-03-06"] {
      expect miss(tess, ann, date).text_at("code") == "future_date"
    }

    for date in ["2026-09-28", "2026-10-03"] {
      expect conflict(miss(tess, ann, date)) == "no_mandate"
    }

    expect listed(tess.get("/missed-sessions"), "id") == ""
  })
}

test "a missed session is checked for its start, then its date, and then its mandate" {
  with_server(() => {
    _ = ann_in_september(open_school("Elm"), last_week: "2026-09-14")
    expect bad_field(miss(admin(), 999, "2062-09-08", minutes: 31, start: "23:30")) == "start"
    future = miss(admin(), 999, "2062-09-08", start: "23:30")
    expect future.status() == 400 and future.text_at("code") == "future_date"
    expect conflict(miss(admin(), 999, "2026-09-08", start: "23:30")) == "no_mandate"
  })
}

test "a session can only be missed on a day when that week's school is open" {
  with_server(() => {
    (elm, oak) = (open_school("Elm"), open_school("Oak"))
    ann = ann_in_september(elm)
    _ = mandate(ann, oak, 60, "speech", "2026-09-14", "2026-09-14")
    for day in ["2026-09-08", "2026-09-15"] { _ = close(elm, day) }
    for day in ["2026-09-09", "2026-09-16"] { _ = close(oak, day) }

    for day in ["2026-09-08", "2026-09-12", "2026-09-13", "2026-09-16"] {
      expect conflict(miss(admin(), ann, day)) == "not_school_day"
    }

    for day in ["2026-09-09", "2026-09-15"] { expect miss(admin(), ann, day).status() == 201 }
  })
}

test "a missed session is removed by its own therapist or a coordinator" {
  with_server(() => {
    (tess, tom) = (hire("tess", "therapist"), hire("tom", "therapist"))
    (cora, ann) = (hire("cora", "coordinator"), ann_in_september(open_school("Elm")))
    first = miss(tess, ann, "2026-09-08").int_at("id")
    second = miss(tess, ann, "2026-09-09").int_at("id")

    expect tess.delete("/sessions/{first}").status() == 404
    expect tom.delete("/missed-sessions/{first}").status() == 404
    expect tess.delete("/missed-sessions/{first}").status() == 204
    expect listed(tess.get("/missed-sessions"), "id") == "{second}"
    expect cora.delete("/missed-sessions/{second}").status() == 204
    expect cora.delete("/missed-sessions/{second}").status() == 404
  })
}

test "a parent sees their own child's missed sessions, and can't record or remove one" {
  with_server(() => {
    elm = open_school("Elm")
    (ann, ben) = (ann_in_september(elm), enroll("ben"))
    _ = mandate(ben, elm, 60, "speech", "2026-09-07", "2026-09-21")
    for student_id in [ann, ben] {
      expect miss(admin(), student_id, "2026-09-08").status() == 201
    }

    pat = confirmed_parent(ann, "pat")
    expect listed(pat.get("/missed-sessions"), "student_id") == "{ann}"
    others = pat.get("/missed-sessions?student_id={ben}")
    expect others.status() == 200 and listed(others, "id") == ""
    expect miss(pat, ann, "2026-09-09").status() == 403
    expect pat.delete("/missed-sessions/1").status() == 403
  })
}

// ## No longer than the mandate

test "a whole day's absence is refused, so it can't excuse a session that the district missed" {
  with_server(() => {
    (tess, ann) = (hire("tess", "therapist"), ann_in_september(open_school("Elm")))
    all_day = miss(tess, ann, "2026-09-08", minutes: 390, start: "08:30")
    expect conflict(all_day) == "over_mandate" and all_day.contains("length of the planned session")
    expect listed(tess.get("/missed-sessions"), "id") == ""

    expect miss(tess, ann, "2026-09-08", minutes: 30, start: "08:30").status() == 201
    expect miss(tess, ann, "2026-09-10", "therapist_absent", 30).status() == 201
    expect figures("/weeks?to=2026-09-07") == "60/30/30/0"
    expect listed(tess.get("/owed?to=2026-09-07"), "owed") == "30"
  })
}

test "the limit is the whole mandate whatever the closures, and only for a session that was missed" {
  with_server(() => {
    elm = open_school("Elm")
    ann = ann_in_september(elm)
    _ = close(elm, "2026-09-07")
    whole = miss(admin(), ann, "2026-09-08", minutes: 60)
    expect whole.status() == 201 and figures_at(whole, "balance") == "48/48/0/0"

    // These overlap that one too, and the last is on the closed day.
    for reason in ["student_absent", "student_refused", "therapist_absent", "school_event"] {
      expect conflict(miss(admin(), ann, "2026-09-08", reason, 61)) == "over_mandate"
    }

    expect conflict(miss(admin(), ann, "2026-09-07", minutes: 61)) == "not_school_day"
    expect log(admin(), ann, "2026-09-09", 90).status() == 201
  })
}

test "a lower mandate limits new missed sessions, and leaves those that are stored" {
  with_server(() => {
    elm = open_school("Elm")
    ann = ann_in_september(elm)
    _ = miss(admin(), ann, "2026-09-08", minutes: 60)
    expect mandate(ann, elm, 30, "speech", "2026-09-07", "2026-09-07").status() == 201
    expect listed(admin().get("/missed-sessions"), "minutes") == "60"
    expect figures("/weeks?to=2026-09-07") == "30/30/0/0"
    expect conflict(miss(admin(), ann, "2026-09-09", minutes: 31)) == "over_mandate"

    expect mandate(ann, elm, 0, "speech", "2026-09-07", "2026-09-07").status() == 201
    expect conflict(miss(admin(), ann, "2026-09-09", minutes: 1)) == "over_mandate"
    expect miss(admin(), ann, "2026-09-15", minutes: 60).status() == 201
  })
}

test "a missed session that races with a lower mandate is only accepted under the higher one" {
  with_server(() => {
    elm = open_school("Elm")
    (tess, ann) = (hire("tess", "therapist"), ann_in_september(elm))
    replies = simulate(only: [], () => tasks.map_index(2, at => match at {
      0 => miss(tess, ann, "2026-09-08", minutes: 60)
      else => mandate(ann, elm, 30, "speech", "2026-09-07", "2026-09-07")
    }))

    expect replies[1].status() == 201
    if replies[0].status() == 201 {
      expect replies[0].int_at("balance.required") == 60
      expect figures("/weeks?to=2026-09-07") == "30/30/0/0"
    } else {
      expect conflict(replies[0]) == "over_mandate"
      expect figures("/weeks?to=2026-09-07") == "30/0/30/30"
    }
  })
}

// ## Taking up time

test "a missed session can't share a minute with a session, a makeup or another, until it's removed" {
  with_server(() => {
    (tess, tom) = (hire("tess", "therapist"), hire("tom", "therapist"))
    ann = ann_in_september(open_school("Elm"))
    day: Str = "2026-09-15"
    _ = log(tess, ann, day, 30, start: "10:00")
    expect conflict(miss(tess, ann, day, start: "10:29")) == "already_logged"
    recorded = miss(tess, ann, day, start: "10:30")
    expect recorded.status() == 201

    expect conflict(log(tom, ann, day, 30, start: "10:59")) == "already_logged"
    expect conflict(log(tom, ann, day, 30, makeup_for: "2026-09-07", start: "10:45"))
      == "already_logged"
    expect conflict(miss(tom, ann, day, start: "10:30")) == "already_logged"

    expect tom.delete("/missed-sessions/{recorded.int_at("id")}").status() == 404
    expect tess.delete("/missed-sessions/{recorded.int_at("id")}").status() == 204
    expect log(tom, ann, day, 30, start: "10:59").status() == 201
  })
}

test "a missed session keeps its time while its day is closed, but other refusals come first" {
  with_server(() => {
    elm = open_school("Elm")
    ann = ann_in_september(elm)
    _ = miss(admin(), ann, "2026-09-08")
    _ = close(elm, "2026-09-08")
    expect conflict(miss(admin(), ann, "2026-09-08")) == "not_school_day"
    expect conflict(log(admin(), ann, "2026-09-08", 30)) == "already_logged"
  })
}

test "when a missed session races a session or a makeup for one time, just one is accepted" {
  with_server(() => {
    (tess, ann) = (hire("tess", "therapist"), ann_in_september(open_school("Elm")))
    rival: Text? = each(none, some("2026-09-07"))
    replies = simulate(only: [], () => tasks.map_index(2, at => match at {
      0 => log(tess, ann, "2026-09-22", 30, makeup_for: rival, start: "11:00")
      else => miss(tess, ann, "2026-09-22", start: "11:00")
    }))

    expect replies.filter(reply => reply.status() != 201).map(conflict) == ["already_logged"]
    expect tess.get("/sessions").int_at("items.size")
        + tess.get("/missed-sessions").int_at("items.size")
      == 1
  })
}

// ## A week's figures

test "the child's reasons excuse minutes, and the district's only explain them" {
  with_server(() => {
    (tess, ann) = (hire("tess", "therapist"), ann_in_september(open_school("Elm")))
    _ = log(tess, ann, "2026-09-08", 30)
    report = admin().get("/shortfalls.csv").bytes()

    absent = miss(tess, ann, "2026-09-10", "student_absent")
    expect absent.status() == 201 and absent.text_at("week") == "2026-09-07"
    expect absent.int_at("balance.delivered") == 30 and figures_at(absent, "balance") == "30/30/0/0"
    expect figures_at(miss(tess, ann, "2026-09-15", "therapist_absent"), "balance") == "60/0/60/30"

    for list in ["/weeks", "/shortfalls"] {
      expect figures(list) == "30/30/0/0 60/0/60/30 60/0/60/60"
    }

    expect admin().get("/shortfalls.csv").bytes() == report
  })
}

test "a makeup pays off what's owed first, and may then fill a week that's wholly excused" {
  with_server(() => {
    (tess, ann) = (hire("tess", "therapist"), ann_in_september(open_school("Elm")))
    week: Str = "2026-09-07"
    _ = miss(tess, ann, "2026-09-08", "student_refused")
    expect figures_at(miss(tess, ann, "2026-09-10", "school_event"), "balance") == "60/30/30/0"
    expect figures_at(log(tess, ann, "2026-09-22", 20, makeup_for: week), "balance") == "40/30/10/0"
    second = log(tess, ann, "2026-09-23", 20, makeup_for: week)
    expect figures_at(second, "balance") == "20/20/0/0"

    third = log(tess, ann, "2026-09-24", 30, makeup_for: week)
    expect third.status() == 201 and figures_at(third, "balance") == "0/0/0/0"
    expect third.int_at("balance.credited") == 60 and third.int_at("balance.uncredited") == 10

    for makeup in [second, third] { _ = tess.delete("/sessions/{makeup.int_at("id")}") }
    expect figures("/weeks?to={week}") == "40/30/10/0"
  })
}

test "no more is excused than the week is short, and the rest doesn't carry over" {
  with_server(() => {
    ann = ann_in_september(open_school("Elm"))
    given = log(admin(), ann, "2026-09-08", 45).int_at("id")
    absent = miss(admin(), ann, "2026-09-10").int_at("id")
    expect figures() == "15/15/0/0 60/0/60/60 60/0/60/60"
    _ = admin().delete("/sessions/{given}")
    expect figures() == "60/30/30/30 60/0/60/60 60/0/60/60"
    _ = admin().delete("/missed-sessions/{absent}")
    expect figures() == "60/0/60/60 60/0/60/60 60/0/60/60"
  })
}

test "a missed session counts for nothing while a closure or a transfer has closed its day" {
  with_server(() => {
    (elm, oak) = (open_school("Elm"), open_school("Oak"))
    ann = ann_in_september(elm)
    first_week: Str = "/weeks?to=2026-09-07"
    _ = miss(admin(), ann, "2026-09-08")
    expect figures(first_week) == "60/30/30/30"

    _ = close(elm, "2026-09-08")
    expect figures(first_week) == "48/0/48/48"
    expect listed(admin().get("/missed-sessions"), "date") == "2026-09-08"
    for day in ["2026-09-08", "2026-09-12"] {
      expect conflict(miss(admin(), ann, day)) == "not_school_day"
    }

    _ = admin().delete("/schools/{elm}/closures/2026-09-08")
    _ = close(oak, "2026-09-08")
    expect figures(first_week) == "60/30/30/30"
    _ = mandate(ann, oak, 60, "speech", "2026-09-07", "2026-09-07")
    expect figures(first_week) == "48/0/48/48"
  })
}

test "a missed session that races with the closing of its day excuses nothing" {
  with_server(() => {
    elm = open_school("Elm")
    (tess, ann) = (hire("tess", "therapist"), ann_in_september(elm))
    replies = simulate(only: [], () => tasks.map_index(2, at => {
      if at == 0 { miss(tess, ann, "2026-09-08") } else { close(elm, "2026-09-08") }
    }))

    expect replies[0].status() == 201 or conflict(replies[0]) == "not_school_day"
    expect replies[1].status() == 204 and figures("/weeks?to=2026-09-07") == "48/0/48/48"
  })
}

test "a missed session that's retried under its key is excused once, even if a reply is lost" {
  with_server(() => {
    tess = hire("tess", "therapist").with_header("idempotency-key", "k")
    ann = ann_in_september(open_school("Elm"))
    _ = simulate(only: [:lost_reply], () => miss(tess, ann, "2026-09-08"))
    expect miss(tess, ann, "2026-09-08").status() == 201
    expect figures("/weeks?to=2026-09-07") == "60/30/30/30"
  })
}

// A given session has the same id, so a repeat has to look for its row in the right table.
test "a key repeats its first reply, takes no other entry, and can't bring a removed one back" {
  with_server(() => {
    tess = hire("tess", "therapist")
    ann = ann_in_september(open_school("Elm"), last_week: "2026-09-14")
    keyed = tess.with_header("idempotency-key", "missed")
    (first, again) = (miss(keyed, ann, "2026-09-09"), miss(keyed, ann, "2026-09-09"))
    expect first.status() == 201 and again.status() == 201 and again.body == first.body
    expect conflict(miss(keyed, ann, "2026-09-09", minutes: 20)) == "key_reused"

    expect log(tess, ann, "2026-09-10", 30).int_at("id") == first.int_at("id")
    expect tess.delete("/missed-sessions/{first.int_at("id")}").status() == 204
    expect conflict(miss(keyed, ann, "2026-09-09")) == "already_done"
    expect listed(tess.get("/missed-sessions"), "id") == ""
  })
}
