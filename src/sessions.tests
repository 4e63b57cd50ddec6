import keys { KeyChecks }
import tasks
import server/scenarios
import ./district {
  enroll, enroll_with_mandate, fake_keys, hire, log, mandate, open_school, weekly, with_server,
}

with scenarios, Keys, KeyChecks = fake_keys()

test "a session is delivered in its own week, for its own student and service" {
  with_server(() => {
    (tess, ann, bo) = (hire("tess", "therapist"), enroll("ann"), enroll_with_mandate("bo"))
    elm = open_school("Elm")
    for service in ["occupational", "speech"] {
      _ = mandate(ann, elm, 60, service, last_week: "2027-02-08")
    }

    expect log(tess, ann, "2027-02-07", 20).text_at("week") == "2027-02-01"
    for _ in 0..2 { _ = log(tess, ann, "2027-02-08", 35) }

    expect weekly(ann, "service") == "occupational speech occupational speech"
    expect weekly(ann, "delivered") == "0 20 0 70" and weekly(ann, "shortfall") == "60 40 60 0"
    expect weekly(bo, "delivered") == "0 0 0 0"
  })
}

test "a session that couldn't count toward a week, or hasn't happened, is refused" {
  with_server(() => {
    (tess, ann) = (hire("tess", "therapist"), enroll_with_mandate("ann"))
    expect log(tess, ann, "2027-01-31", 30).text_at("code") == "no_mandate"
    expect log(tess, ann, "2027-02-02", 30, "occupational").text_at("code") == "no_mandate"
    expect log(tess, 99, "2027-02-02", 30).text_at("code") == "no_mandate"
    expect log(tess, ann, "2027-03-02", 30).text_at("code") == "future_date"
    for given in [0, -30, 1441] { expect log(tess, ann, "2027-02-02", given).status() == 400 }
    expect weekly(ann, "delivered") == "0 0 0 0"
  })
}

test "a session is removed by its own therapist or a coordinator, and its minutes go with it" {
  with_server(() => {
    (tess, tom) = (hire("tess", "therapist"), hire("tom", "therapist"))
    (cora, ann) = (hire("cora", "coordinator"), enroll_with_mandate("ann"))
    first = log(tess, ann, "2027-02-02", 20).int_at("id")
    second = log(tess, ann, "2027-02-03", 30).int_at("id")

    expect tom.delete("/sessions/{first}").status() == 404
    expect tess.delete("/sessions/{first}").status() == 204
    expect weekly(ann, "delivered") == "30 0 0 0"
    expect cora.delete("/sessions/{second}").status() == 204
    expect weekly(ann, "shortfall") == "60 60 60 60"
  })
}

test "sessions that are logged at the same time all count" {
  with_server(() => {
    (tess, ann) = (hire("tess", "therapist"), enroll_with_mandate("ann"))
    expect tasks.map_index(4, _ => log(tess, ann, "2027-02-02", 10).status()).all(it => it == 201)
    expect weekly(ann, "delivered") == "40 0 0 0"
  })
}

test "a retry under the same key counts once, even if a reply is lost" {
  with_server(() => {
    tess = hire("tess", "therapist").with_header("idempotency-key", "k")
    ann = enroll_with_mandate("ann")
    _ = simulate(only: [:lost_reply], () => log(tess, ann, "2027-02-02", 30))
    expect log(tess, ann, "2027-02-02", 30).status() == 201
    expect weekly(ann, "delivered") == "30 0 0 0"
  })
}
