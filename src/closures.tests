import keys { KeyChecks }
import server/scenarios
import ./district {
  admin, close, enroll, fake_keys, listed, mandate, open_school, weekly, with_server,
}

with scenarios, Keys, KeyChecks = fake_keys()

test "a closure lowers its own school's week, whether it's entered before or after the mandate" {
  with_server(() => {
    (ann, bo, elm, oak) = (enroll("ann"), enroll("bo"), open_school("Elm"), open_school("Oak"))
    expect close(elm, "2027-02-05").status() == 204
    _ = mandate(ann, elm, 32)
    _ = mandate(bo, oak, 32)
    for day in 15..=19 { _ = close(elm, "2027-02-{day}") }

    expect weekly(ann, "open_days") == "4 5 0 5" and weekly(ann, "required") == "26 32 0 32"
    expect weekly(bo, "required") == "32 32 32 32"
  })
}

test "a closure counts once, and can be taken back" {
  with_server(() => {
    (ann, elm) = (enroll("ann"), open_school("Elm"))
    _ = mandate(ann, elm, 60)
    for _ in 0..2 { expect close(elm, "2027-02-01").status() == 204 }
    expect weekly(ann, "required") == "48 60 60 60"
    expect listed(admin().get("/schools/{elm}/closures"), "day") == "2027-02-01"

    expect admin().delete("/schools/{elm}/closures/2027-02-01").status() == 204
    expect admin().delete("/schools/{elm}/closures/2027-02-01").status() == 404
    expect weekly(ann, "required") == "60 60 60 60"
  })
}

test "only a school day of a real school can be closed" {
  with_server(() => {
    elm = open_school("Elm")
    expect close(elm, "2027-02-06").text_at("code") == "weekend"
    expect close(elm, "2027-02-30").status() == 404 and close(99, "2027-02-05").status() == 404
  })
}

test "a school that doesn't exist has no closures" {
  with_server(() => {
    _ = close(open_school("Elm"), "2026-09-07")
    reply = admin().get("/schools/999/closures")
    expect reply.status() == 200 and listed(reply, "day") == ""
  })
}
