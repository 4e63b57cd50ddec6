import keys { KeyChecks }
import server/scenarios { move_clock }
import ./district {
  admin, ann_in_september, bad_field, cells_of, close, csv_heading, enroll, enroll_with_mandate,
  fake_keys, hire, listed, log, mandate, miss, open_school, with_server, with_server_in,
}

with scenarios, Keys, KeyChecks = fake_keys()

test "a shortfall is a week that has ended, and that sessions and makeups haven't filled" {
  with_server(() => {
    (tess, cora) = (hire("tess", "therapist"), hire("cora", "coordinator"))
    ann = enroll("ann")
    _ = mandate(ann, open_school("Elm"), 60, last_week: "2027-06-07")
    _ = log(tess, ann, "2027-02-02", 60)
    _ = log(tess, ann, "2027-02-16", 59)
    _ = log(tess, ann, "2027-02-17", 60, makeup_for: "2027-02-08")

    found = cora.get("/shortfalls")
    expect listed(found, "week") == "2027-02-15 2027-02-22" and listed(found, "shortfall") == "1 60"
    expect tess.get("/shortfalls").status() == 403 and tess.get("/shortfalls.csv").status() == 403
  })
}

test "the state report has the shortfalls of the chosen school and service" {
  with_server(() => {
    (ann, elm) = (enroll("ann"), open_school("Elm"))
    _ = enroll_with_mandate("bo")
    _ = mandate(ann, elm, 32, last_week: "2027-02-08")
    _ = mandate(ann, elm, 30, service: "occupational")
    _ = close(elm, "2027-02-05")
    _ = log(admin(), ann, "2027-02-02", 10)
    _ = log(admin(), ann, "2027-02-09", 7, makeup_for: "2027-02-01")

    report = admin().get("/shortfalls.csv?school_id={elm}&service=speech")
    expect report.header("content-type") == "text/csv; charset=utf-8"
    expect cells_of(report).map(cells => cells.join(",")) == [
      csv_heading,
      "2027-02-01,Elm,no-ann,ann,speech,32,4,26,10,7,9",
      "2027-02-08,Elm,no-ann,ann,speech,32,5,32,0,0,32",
    ]
    expect cells_of(admin().get("/shortfalls.csv")).size == 1 + 2 + 4 + 4
  })
}

test "the state report only has the three figures for reasons if they're asked for" {
  with_server(() => {
    ann = ann_in_september(open_school("Elm"))
    _ = log(admin(), ann, "2026-09-08", 30)
    before = admin().get("/shortfalls.csv")
    _ = miss(admin(), ann, "2026-09-10", "student_absent")
    _ = miss(admin(), ann, "2026-09-15", "therapist_absent")
    for query in ["", "?reasons=false", "?reasons="] {
      expect admin().get("/shortfalls.csv{query}").bytes() == before.bytes()
    }

    rows = cells_of(admin().get("/shortfalls.csv?reasons=true"))
    expect rows.map(cells => copy cells[..11]) == cells_of(before)
    expect rows.map(cells => cells[11..].join(","))
      == ["excused,owed,unexplained", "30,0,0", "0,60,30", "0,60,60"]

    for value in ["maybe", "1", "0", "on", "off", "yes", "TRUE", "true+", "true&reasons=false"] {
      expect bad_field(admin().get("/shortfalls.csv?reasons={value}")) == "reasons"
    }

    expect bad_field(admin().get("/shortfalls?reasons=true")) == "reasons"
  })
}

test "a name can't break the report's columns or run as a formula, and a number keeps its zeros" {
  with_server(() => {
    id = admin().post("/students", `{"number":"007","name":"Lee, \"Zoë\""}`).int_at("id")
    _ = mandate(id, open_school("=1+1"), 60)
    expect cells_of(admin().get("/shortfalls.csv"))[1][1..4] == ["'=1+1", "007", `Lee, "Zoë"`]
  })
}

test "a formula inside a name is marked, and so is an apostrophe that could be taken for a mark" {
  with_server(() => {
    ann = enroll("ann")
    for (name, cell) in [
      ("Lee,=1", "Lee,'=1"),
      ("'=1", "''=1"),
      ("'Iolani K-8", "''Iolani K-8"),
      ("'Iolani", "'Iolani"),
      ("'12345", "'12345"),
    ] {
      _ = mandate(ann, open_school(name), 60)
      expect cells_of(admin().get("/shortfalls.csv"))[1][1] == cell
    }
  })
}

// The scene begins on Monday at 09:00 UTC, which is an hour before Sunday ends in Hawaii.
test "a week is reported, and can be made up, once it has ended in the district's time zone" {
  with_server_in("HST10", () => {
    ann = enroll("ann")
    _ = mandate(ann, open_school("Elm"), 60, first_week: "2027-02-22")
    move_clock(55m)
    expect cells_of(admin().get("/shortfalls.csv")).size == 1
    expect log(admin(), ann, "2027-03-01", 20, makeup_for: "2027-02-22").text_at("code")
      == "future_date"

    move_clock(5m)
    expect log(admin(), ann, "2027-03-01", 20, makeup_for: "2027-02-22").status() == 201
    expect cells_of(admin().get("/shortfalls.csv"))[1][10] == "40"
  })
}

// It has too many rows for one page, or for one of the database's batches.
test "whatever fails, a report that's sent with a 200 has every short week" {
  set_time_limit(5m)
  with_server(() => {
    (ann, elm) = (enroll("a".repeat(190)), open_school("e".repeat(200)))
    _ = mandate(ann, elm, 60, first_week: "2023-02-27")
    whole = admin().get("/shortfalls.csv")
    expect cells_of(whole).size == 1 + 209

    report = simulate(() => admin().get("/shortfalls.csv"))
    if report.end is :status(200) { expect report.body == whole.body }
  })
}
