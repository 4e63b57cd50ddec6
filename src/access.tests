import keys { KeyChecks }
import server/access_test { Customer }
import server/request_search
import server/scenarios { TestClient, anonymous }
import server/two_worlds
import ./district {
  admin, ask_for_code, close, confirmed_parent, enroll, enroll_with_mandate, fake_keys, hire,
  link_parent, listed, log, mandate, miss, open_school, send_code, with_server,
}

with scenarios, Keys, KeyChecks = fake_keys()

test "a rank that nobody has decided on sees no child" {
  expect reach_of(each(parent_rank - 1, admin_rank + 1), each("2", "parent:2")) is none
  expect reach_of(parent_rank, "parent:2") == some(:children_of(2))
  expect reach_of(each(therapist_rank, coordinator_rank, admin_rank), "2") == some(:district)
}

test "a parent sees their own child's rows, and no filter or cursor shows another's" {
  with_server(() => {
    (ann, bo, elm) = (enroll("ann"), enroll("bo"), open_school("Elm"))
    for student_id in [ann, bo] {
      _ = mandate(student_id, elm, 60, last_week: "2027-02-08")
      for date in ["2027-02-02", "2027-02-09"] { _ = log(admin(), student_id, date, 30) }
      for date in ["2027-02-03", "2027-02-10"] { _ = miss(admin(), student_id, date) }
    }

    (pat, _) = (confirmed_parent(bo, "pat"), confirmed_parent(ann, "sam"))
    _ = link_parent(bo, "another@example.com")

    expect listed(pat.get("/students"), "name") == "bo"
    for path in ["/weeks", "/sessions", "/missed-sessions"] {
      expect anonymous().get(path).status() == 401
      expect listed(pat.get(path), "student_id") == "{bo} {bo}"
      expect listed(pat.get("{path}?school_id={elm}&service=speech"), "student_id") == "{bo} {bo}"
      expect pat.get("{path}?student_id={ann}").body == pat.get("{path}?student_id=99").body
      expect listed(pat.get("{path}?student_id={ann}"), "student_id") == ""

      cursor = admin().get("{path}?limit=1").text_at("next")
      expect listed(pat.get("{path}?after={cursor}"), "student_id") == "{bo} {bo}"
    }
  })
}

test "a parent sees each child that they're listed for, until they're taken off" {
  with_server(() => {
    (ann, bo) = (enroll_with_mandate("ann"), enroll_with_mandate("bo"))
    _ = log(admin(), ann, "2027-02-02", 30)
    pat = confirmed_parent(ann, "pat")
    id = link_parent(bo, "pat@example.com").int_at("id")
    expect listed(pat.get("/weeks?to=2027-02-01"), "student_name") == "ann bo"

    _ = admin().delete("/students/{ann}/parents/{id}")
    expect listed(pat.get("/students"), "name") == "bo"
    expect listed(pat.get("/weeks?to=2027-02-01"), "student_name") == "bo"
    expect listed(pat.get("/sessions"), "id") == ""
  })
}

// ## What a parent can tell
// Each scene is played with a secret and without it, and then every route is tried in both. So
// these catch a count, a cursor or a refusal that gives away what no row does.

// Returns a parent whose child has two weeks at that school, with a session given and one missed
// in each.
fn family_at(school_id: Int) -> TestClient {
  bo = enroll("bo")
  _ = mandate(bo, school_id, 60, last_week: "2027-02-08")
  for date in ["2027-02-02", "2027-02-09"] { _ = log(admin(), bo, date, 30) }
  for date in ["2027-02-03", "2027-02-10"] { _ = miss(admin(), bo, date) }
  confirmed_parent(bo, "pat")
}

// The pages end at the family's last row, where only a hidden one could make a next page.
fn searches_for(student_id: Int) -> List<Text> {
  [
    "limit=1",
    "limit=2",
    "student_id={student_id}",
    "school_id=1&service=speech",
    "from=2027-02-08",
  ].flat_map(search => ["/weeks?{search}", "/sessions?{search}", "/missed-sessions?{search}"])
    + ["/students?limit=1"]
}

test "a parent can't tell that another child gets therapy" {
  set_time_limit(5m)
  two_worlds.run(with_server, worlds => {
    elm = open_school("Elm")
    pat = family_at(elm)
    enrolled = worlds.secretly(owner: admin(), outsiders: [pat, anonymous()], () => {
      reply = admin().post("/students", `{"number":"1001","name":"ann"}`)
      ann = reply.int_at("id")
      expect mandate(ann, elm, 45).status() == 201
      expect log(admin(), ann, "2027-02-09", 20).status() == 201  // She's in a group with Bo.
      expect log(admin(), ann, "2027-02-10", 25, makeup_for: "2027-02-01").status() == 201
      expect miss(admin(), ann, "2027-02-11").status() == 201
      expect link_parent(ann, "sam@example.com").status() == 201
      reply
    })

    _ = ask_for_code("sam@example.com")
    _ = send_code("sam@example.com", "aaaa-bbbb-cccc")
    worlds.also_get(searches_for(enrolled.int_at("id")))
  })
}

test "a parent who has been taken off a child can't tell what that child gets afterward" {
  set_time_limit(5m)
  two_worlds.run(with_server, worlds => {
    elm = open_school("Elm")
    (pat, ann) = (family_at(elm), enroll("ann"))
    _ = mandate(ann, elm, 45)
    pat_id = link_parent(ann, "pat@example.com").int_at("id")
    expect listed(pat.get("/students"), "name") == "bo ann"
    expect admin().delete("/students/{ann}/parents/{pat_id}").status() == 204

    sam = confirmed_parent(ann, "sam")
    _ = worlds.secretly(owner: sam, outsiders: [pat], () => log(admin(), ann, "2027-02-09", 20))
    worlds.also_get(searches_for(ann))
  })
}

// ## Every route

fn set_up_family(name: Str) -> Customer {
  (therapist, coordinator) = (hire("t-{name}", "therapist"), hire("c-{name}", "coordinator"))
  (student_id, school_id) = (enroll(name), open_school(name))
  _ = admin().put("/services/physical", "")
  _ = mandate(student_id, school_id, 60)
  _ = close(school_id, "2027-02-05")
  parent = confirmed_parent(student_id, name)

  // A session can only be logged once, so the parent has to be there to try it first.
  _ = log(therapist, student_id, "2027-02-02", 30)
  _ = log(therapist, student_id, "2027-02-09", 10, makeup_for: "2027-02-01")
  _ = miss(therapist, student_id, "2027-02-03")
  _ = miss(therapist, student_id, "2027-02-10", "therapist_absent")
  for path in ["/weeks", "/sessions", "/missed-sessions"] {
    _ = parent.get("{path}?after={parent.get("{path}?limit=1").text_at("next")}")
  }

  Customer {
    people: [parent],
    staff: [admin(), coordinator, therapist],
    staff_only: [
      "/accounts/*",
      "/schools/*",
      "/services/*",
      "/shortfalls",
      "/shortfalls.csv",
      "/owed",
      "POST /students",
      "/students/:id",
      "/students/:student_id/*",
      "POST /sessions",
      "/sessions/:id",
      "POST /missed-sessions",
      "/missed-sessions/:id",
    ],
    refused: [
      (therapist, "POST PUT DELETE /* except /sessions/* /missed-sessions/* /parents/*"),
      (coordinator, "/accounts/*"),
    ],
  }
}

// This finds each route by itself, including any that are added later.
test "each route keeps families apart" {
  set_time_limit(5m)
  access_test.run(with_server, set_up_family)
}

test "no generated request breaks a rule of the ledger or gets a 500" (seed: request_search.Seed) {
  set_time_limit(5m)
  request_search.run(with_server, seed, set_up_family, requests: 300)
}
