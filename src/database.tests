// No route should ever break one of the database's own checks, so these send it plain statements.
import keys { KeyChecks }
import sql
import server/scenarios
import server/test_db
import ./district {
  admin, close, enroll, enroll_with_mandate, fake_keys, figures, log, mandate, miss, open_school,
  weekly, with_server,
}

with scenarios, Keys, KeyChecks = fake_keys()

// Sends the writes in one transaction, which fails if the database refuses it.
pub fn commit(writes: [Sql]) {
  with db.Pool = db.new_pool(), db.Db = test_db.of_scene() {
    db.transaction(tx => for write in writes { tx.execute(db.unchecked(write)) })
  }
}

// The database has to refuse the writes. Returns why it did.
pub fn refusal(writes: [Sql]) -> Text {
  commit(writes) catch e { return "{e.detail()}" }
  panic("the database accepted those writes")
}

// Each write has to be refused, by the rule that's named beside it.
fn expect_refused(writes: [(Sql, Str)]) {
  for (write, rule) in writes { expect refusal([write]).contains(rule) }
}

test "the database refuses a week that disagrees with its formulas, closures or sessions" {
  with_server(() => {
    ann = enroll_with_mandate("ann")
    _ = log(admin(), ann, "2027-02-02", 40)
    _ = log(admin(), ann, "2027-02-09", 30, makeup_for: "2027-02-01")

    expect_refused([
      ("update ledger set weekly_minutes = 61", "required_is_prorated"),
      ("update ledger set credited = 30, uncredited = 0 where credited > 0", "credit_is_capped"),
      ("update ledger set shortfall = 0", "shortfall_is_the_rest"),
      ("insert into closure values (1, '2027-02-05')", "open_days_follow_closures"),
      ("delete from session where makeup_for is null", "delivered_adds_up"),
      ("delete from session where makeup_for is not null", "makeups_add_up"),
      ("update session set week = '2027-02-15'", "session_check"),
      ("delete from ledger", "session_student_id_service_week_fkey"),
    ])
    expect weekly(ann, "shortfall") == "0 60 60 60"
  })
}

test "the database refuses a credit that no makeup gave, and one that's held back" {
  with_server(() => {
    ann = enroll_with_mandate("ann")
    invented: Sql = "update ledger set credited = 60, uncredited = -60, shortfall = 0"
    expect refusal([invented]).contains("uncredited_is_the_excess")

    _ = log(admin(), ann, "2027-02-09", 30, makeup_for: "2027-02-01")
    held_back: Sql =
      "update ledger set credited = 29, uncredited = 1, shortfall = 31 where credited = 30"
    expect refusal([held_back]).contains("uncredited_is_the_excess")
    expect weekly(ann, "shortfall") == "30 60 60 60"
  })
}

test "the database refuses a week that doesn't have its latest mandate's minutes and school" {
  with_server(() => {
    (ann, elm, oak) = (enroll("ann"), open_school("Elm"), open_school("Oak"))
    _ = mandate(ann, elm, 30)
    _ = mandate(ann, oak, 60, first_week: "2027-02-08", last_week: "2027-02-15")

    writes: List<Sql> = [
      "update ledger set weekly_minutes = 0, required = 0, shortfall = 0",
      "update ledger set school_id = 1",
      // These are the terms of the mandate that was replaced.
      "update ledger set school_id = 1, weekly_minutes = 30, required = 30, shortfall = 30",
      // No mandate covers these.
      "insert into ledger values (1, 'speech', '2027-03-01', 1, 30, 5, 30, 0, 0, 0, 30)",
      "insert into ledger values (1, 'occupational', '2027-02-01', 1, 30, 5, 30, 0, 0, 0, 30)",
      // Its weeks are left as they were.
      "insert into mandate values (3, 1, 'speech', 1, 90, '2027-02-22', '2027-02-22', 1)",
    ]
    for write in writes {
      expect refusal([write]).contains("week_follows_latest_mandate")
    }

    expect weekly(ann, "shortfall") == "30 60 60 30"
  })
}

test "the database refuses to lose a week of a mandate, or to rewrite the mandate" {
  with_server(() => {
    ann = enroll_with_mandate("ann")
    expect_refused([
      ("delete from ledger", "mandate_has_every_week"),
      ("delete from ledger where week = '2027-02-08'", "mandate_has_every_week"),
      (
        "insert into mandate values (2, 1, 'speech', 1, 60, '2027-02-22', '2027-03-01', 1)",
        "mandate_has_every_week",
      ),
      (
        "insert into mandate values (2, 1, 'speech', 1, 60, '2027-02-02', '2027-02-08', 1)",
        "mandate_has_whole_weeks",
      ),
      (
        "insert into mandate values (2, 1, 'speech', 1, -1, '2027-02-01', '2027-02-01', 1)",
        "mandate_fits_in_a_week",
      ),
    ])

    // This refusal doesn't name a rule.
    expect refusal(["truncate ledger cascade"]) != ""

    // Each pair leaves the two tables in agreement.
    expect refusal(["delete from ledger", "delete from mandate"])
      .contains("mandate_is_never_deleted")
    expect refusal([
      "update mandate set weekly_minutes = 0",
      "update ledger set weekly_minutes = 0, required = 0, shortfall = 0",
    ]).contains("mandate_is_never_changed")
    expect weekly(ann, "shortfall") == "60 60 60 60"
  })
}

test "the database refuses a session that runs past midnight, or starts within a minute" {
  with_server(() => {
    _ = log(admin(), enroll_with_mandate("ann"), "2027-02-02", 30)
    expect_refused([
      ("update session set start = '23:31'", "session_fits_in_its_day"),
      ("update session set start = '24:00'", "session_fits_in_its_day"),
      ("update session set start = '09:00:30'", "session_fits_in_its_day"),
    ])
    commit(["update session set start = '23:30'"])
  })
}

test "the database refuses two sessions that share a minute of one child's service" {
  with_server(() => {
    ann = enroll_with_mandate("ann")
    _ = log(admin(), ann, "2027-02-09", 30, start: "23:00")
    _ = log(admin(), ann, "2027-02-09", 30, makeup_for: "2027-02-01", start: "23:30")
    _ = log(admin(), ann, "2027-02-10", 30, start: "23:10")
    expect_refused([
      ("update session set start = '23:01' where id = 1", "moved_session_overlaps_none"),
      ("update session set start = '23:29' where id = 2", "moved_session_overlaps_none"),
      ("update session set date = '2027-02-09' where id = 3", "moved_session_overlaps_none"),
    ])

    // Its week is settled too, so no other rule is broken.
    expect refusal([
      "insert into session (student_id, service, date, start, minutes, week, logged_by) values (1, 'speech', '2027-02-09', '23:59', 1, '2027-02-08', 1)",
      "update ledger set delivered = 61 where week = '2027-02-08'",
    ]).contains("new_session_overlaps_none")
    expect weekly(ann, "shortfall") == "30 0 60 60"
  })
}

test "the database refuses a missed session that shares a minute, or is outside its school week" {
  with_server(() => {
    ann = enroll_with_mandate("ann")
    _ = log(admin(), ann, "2027-02-09", 30, start: "10:00")
    for start in ["10:30", "11:00"] {
      _ = miss(admin(), ann, "2027-02-09", "school_event", start: start)
    }

    expect_refused([
      ("update session set start = '10:01'", "moved_session_overlaps_no_missed"),
      ("update missed_session set start = '10:29' where id = 1", "moved_missed_overlaps_none"),
      ("update missed_session set start = '10:59' where id = 2", "moved_missed_overlaps_none"),
      (
        "insert into missed_session values (3, 1, 'speech', '2027-02-09', '09:31', 30, 'school_event', '2027-02-08', 1)",
        "new_missed_overlaps_none",
      ),
      ("update missed_session set start = '23:31' where id = 2", "missed_session_fits_in_its_day"),
      ("update missed_session set date = '2027-02-13'", "missed_on_a_weekday_of_its_week"),
      ("update missed_session set week = '2027-02-15'", "missed_on_a_weekday_of_its_week"),
      ("update missed_session set reason = 'sick'", "missed_session_reason_check"),
    ])

    // Its week is settled too, so no other rule is broken.
    _ = log(admin(), ann, "2027-02-02", 60)
    expect refusal([
      "insert into session (student_id, service, date, start, minutes, makeup_for, week, logged_by) values (1, 'speech', '2027-02-09', '11:29', 1, '2027-02-01', '2027-02-01', 1)",
      "update ledger set uncredited = 1 where week = '2027-02-01'",
    ]).contains("new_session_overlaps_no_missed")
  })
}

test "the database refuses a new missed session that's longer than its own week's mandate" {
  with_server(() => {
    (ann, elm) = (enroll("ann"), open_school("Elm"))
    expect mandate(ann, elm, 60).status() == 201
    _ = mandate(ann, elm, 90, first_week: "2027-02-08")
    _ = mandate(ann, elm, 90, "occupational")
    _ = log(admin(), ann, "2027-02-02", 60)  // The week is full, so no other rule is broken.
    expect refusal([
      "insert into missed_session values (1, 1, 'speech', '2027-02-03', '09:00', 61, 'school_event', '2027-02-01', 1)",
    ]).contains("new_missed_fits_its_mandate")
    commit([
      "insert into missed_session values (1, 1, 'speech', '2027-02-03', '09:00', 60, 'school_event', '2027-02-01', 1)",
    ])
  })
}

test "the database refuses a week whose reasons disagree with its missed sessions" {
  with_server(() => {
    (ann, elm) = (enroll("ann"), open_school("Elm"))
    expect mandate(ann, elm, 60).status() == 201
    _ = miss(admin(), ann, "2027-02-02", "student_absent", 40)
    _ = miss(admin(), ann, "2027-02-09", "school_event", 40)
    _ = miss(admin(), ann, "2027-02-16", "student_refused", 10)
    _ = close(elm, "2027-02-19")
    writes: List<Sql> = [
      "update ledger set excused = 41 where excused = 40",
      "update ledger set excused = 39 where excused = 40",
      "update ledger set explained = 0",
      "update missed_session set reason = 'student_refused'",
      "delete from missed_session where id = 1",
      "delete from missed_session where id = 2",
      // These are in the week that has a closure.
      "update ledger set excused = 11 where open_days = 4",
      "update ledger set excused = -1 where open_days = 4",
      "update ledger set explained = 1 where open_days = 4",
    ]
    for write in writes {
      expect refusal([write]).contains("reasons_follow_missed_sessions")
    }

    expect figures() == "60/40/20/20 60/0/60/20 48/10/38/38 60/0/60/60"
  })
}
