import keys { KeyChecks }
import tasks
import server/scenarios
import server/test_db
import ./district {
  admin, ann_in_september, bad_field, enroll, fake_keys, mandate, open_school, weekly, with_server,
}

with scenarios, Keys, KeyChecks = fake_keys()

fn stored_weeks() -> List<Text> {
  test_db.rows("select concat_ws(' ', week, school_id, shortfall) from ledger order by week")
    .filter_map(cells => cells[0])
}

test "a later mandate replaces an earlier one for the weeks that they share" {
  with_server(() => {
    (ann, elm, oak) = (enroll("ann"), open_school("Elm"), open_school("Oak"))
    expect mandate(ann, elm, 60).status() == 201
    expect mandate(ann, oak, 45, first_week: "2027-02-22", last_week: "2027-03-01").status() == 201
    expect stored_weeks() == [
      "2027-02-01 1 60", "2027-02-08 1 60", "2027-02-15 1 60", "2027-02-22 2 45", "2027-03-01 2 45",
    ]

    history = admin().get("/students/{ann}/mandates")
    expect history.int_at("items.size") == 2 and history.int_at("items.0.weekly_minutes") == 60
  })
}

test "a mandate covers whole weeks, of a student, a school and a service that exist" {
  with_server(() => {
    (ann, elm) = (enroll("ann"), open_school("Elm"))
    expect mandate(99, elm, 60).status() == 404
    expect mandate(ann, 99, 60).text_at("field") == "school_id"
    expect mandate(ann, elm, 60, service: "music").text_at("field") == "service"
    expect mandate(ann, elm, -1).text_at("field") == "weekly_minutes"
    expect mandate(ann, elm, 60, first_week: "2027-02-02").text_at("field") == "first_week"
    expect mandate(ann, elm, 60, first_week: "0000-01-03").text_at("field") == "first_week"
    expect mandate(ann, elm, 60, first_week: "2027-03-01").text_at("code") == "bad_span"
    expect mandate(ann, elm, 60, last_week: "2037-02-02").text_at("code") == "bad_span"
    expect stored_weeks().is_empty()

    expect mandate(ann, elm, 60, last_week: "2037-01-26").status() == 201
    expect stored_weeks().size == max_weeks
  })
}

test "a mandate is checked for its weeks, then its student, its school and its service" {
  with_server(() => {
    elm = open_school("Elm")
    ann = ann_in_september(elm, last_week: "2026-09-14")
    (early, late) = ("2026-09-07", "2026-09-14")
    backward = mandate(999, 999, 60, "music", late, early)
    expect backward.status() == 400 and backward.text_at("code") == "bad_span"
    expect mandate(999, 999, 60, "music", early, late).status() == 404
    expect bad_field(mandate(ann, 999, 60, "music", early, late)) == "school_id"
    expect bad_field(mandate(ann, elm, 60, "music", early, late)) == "service"
  })
}

test "when mandates race, the one that's last on record sets the weeks" {
  set_time_limit(120s)
  with_server(() => {
    (ann, elm) = (enroll("ann"), open_school("Elm"))
    statuses = simulate(only: [], () => {
      tasks.map_index(3, at => mandate(ann, elm, 10 + at, last_week: "2027-02-08").status())
    })

    expect statuses == [201, 201, 201]
    latest = admin().get("/students/{ann}/mandates").int_at("items.2.weekly_minutes")
    expect weekly(ann, "required") == "{latest} {latest}"
  })
}
