// How the three reports treat their filters.
import keys { KeyChecks }
import server/scenarios { move_clock }
import ./district {
  admin, ann_in_september, bad_field, cells_of, confirmed_parent, csv_file, csv_heading, fake_keys,
  hire, listed, open_school, report_paths, with_server, with_server_in,
}

with scenarios, Keys, KeyChecks = fake_keys()

// Paging is the library's record, so a name that it gained would no longer be refused.
test "a report's names are just those that README.md gives" {
  expect query_names<Search> == ["student_id", "school_id", "service", "from", "to"]
  expect query_names<inputs.Paging> == ["after", "limit"]
}

// Returns each week that a report names.
fn reported_weeks(path: Str, query: Str) -> Text {
  report = admin().get("{path}?{query}")
  expect report.status() == 200
  match path {
    "/shortfalls" => listed(report, "week")
    "/shortfalls.csv" => cells_of(report)[1..].map(cells => cells[0]).join(" ")
    "/owed" => List
      .filled_by(report.int_at("items.size"), at => listed(report, "week", "items.{at}.weeks"))
      .join(" ")
    else => panic("that isn't a report")
  }
}

test "a report is refused if a filter names something that doesn't exist, or its weeks are reversed" {
  with_server(() => {
    (tess, _) = (hire("tess", "therapist"), ann_in_september(open_school("Elm")))
    for (query, field) in [
      ("service=speach", "service"),
      ("school_id=999", "school_id"),
      ("student_id=999", "student_id"),
      ("school=1", "school"),
      ("from=2026-09-14&to=2026-09-13", "from"),
    ] {
      for path in report_paths { expect bad_field(admin().get("{path}?{query}")) == field }
      expect bad_field(tess.get("/owed?{query}")) == field
    }

    expect reported_weeks("/shortfalls", "limit=1") == "2026-09-07"
    next = admin().get("/shortfalls?limit=1").text_at("next")
    expect reported_weeks("/shortfalls", "after={next}") == "2026-09-14 2026-09-21"
    expect bad_field(admin().get("/shortfalls.csv?limit=1")) == "limit"
    expect bad_field(admin().get("/shortfalls.csv?after={next}")) == "after"
  })
}

// The scene begins on Monday 2027-03-01, and this moves it on to Wednesday.
test "a report is refused if its first week hasn't ended, but its last may be any" {
  with_server(() => {
    _ = ann_in_september(open_school("Elm"))
    move_clock(48h)
    for path in report_paths {
      for from in ["2062-09-07", "2027-03-03", "2027-03-01", "2027-03-01&to=2027-03-07"] {
        expect bad_field(admin().get("{path}?from={from}")) == "from"
      }

      expect admin().get("{path}?from=2027-02-28").status() == 200
      expect admin().get("{path}?from=2026-09-07&to=2062-09-07").body.contains("2026-09-07")
    }

    for path in ["/weeks", "/sessions", "/missed-sessions"] {
      reply = admin().get("{path}?from=2062-09-07")
      expect reply.status() == 200 and listed(reply, "week") == ""
    }
  })
}

// In Hawaii, the week before the scene's has an hour to go.
test "a report can begin with a week once that has ended in the district's time zone" {
  with_server_in("HST10", () => {
    move_clock(55m)
    for path in report_paths {
      expect bad_field(admin().get("{path}?from=2027-02-22")) == "from"
      expect admin().get("{path}?from=2027-02-21").status() == 200
    }

    move_clock(5m)
    for path in report_paths { expect admin().get("{path}?from=2027-02-28").status() == 200 }
  })
}

test "a report's filter may be empty or match nothing, and other routes' may name anything" {
  with_server(() => {
    pat = confirmed_parent(ann_in_september(open_school("Elm")), "pat")
    for path in report_paths {
      expect reported_weeks(path, "service=occupational") == ""
      expect reported_weeks(path, "service=") == "2026-09-07 2026-09-14 2026-09-21"
      expect reported_weeks(path, "from=2026-09-09&to=2026-09-08") == "2026-09-07"
    }

    for path in ["/weeks", "/sessions"] {
      for query in ["student_id=999", "service=speach&school=1", "from=2026-09-14&to=2026-09-13"] {
        reply = pat.get("{path}?{query}")
        expect reply.status() == 200 and listed(reply, "week") == ""
      }
    }
  })
}

test "a report's filter that's spelled oddly is either applied or refused, and never skipped" {
  with_server(() => {
    _ = ann_in_september(open_school("Elm"))
    for path in report_paths {
      for query in [
        "%73ervice=occupational", "&&service=occupational&", "student_id=1&to=2026-09-06",
      ] {
        expect reported_weeks(path, query) == ""
      }

      expect admin().get("{path}?=speech").status() == 400
      for (query, field) in [
        ("%73ervice=speach", "service"),
        ("Service=speech", "Service"),
        ("service+=speech", "service "),
        ("?service=speech", "?service"),
        ("service=&service=speach", "service"),
        ("to=2026-09-07;school_id=999", "to"),
        ("school=", "school"),
        ("speech", "speech"),
      ] {
        expect bad_field(admin().get("{path}?{query}")) == field
      }
    }
  })
}

test "of several mistyped filters, each report names the same one first" {
  with_server(() => {
    _ = ann_in_september(open_school("Elm"), last_week: "2026-09-14")
    for (query, field) in [
      ("service=speach&school_id=999&student_id=999&from=2062-09-07&school=1", "school"),
      ("service=speach&school_id=999&student_id=999&from=2062-09-07", "from"),
      ("service=speach&school_id=999&student_id=999", "student_id"),
      ("service=speach&school_id=999", "school_id"),
      ("service=speach", "service"),
    ] {
      for path in report_paths { expect bad_field(admin().get("{path}?{query}")) == field }
    }
  })
}

test "a `to` that's before every mandate gives an empty report" {
  with_server(() => {
    _ = ann_in_september(open_school("Elm"), last_week: "2026-09-14")
    for path in report_paths { expect reported_weeks(path, "to=1926-09-07") == "" }
    file = admin().get("/shortfalls.csv?to=1926-09-07&reasons=true")
    expect file.status() == 200
    expect file.body == csv_file(["{csv_heading},excused,owed,unexplained"])
    expect admin().get("/owed?to=1926-09-07").json_at("items") == "[]"
  })
}
