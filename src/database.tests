// No route should ever break one of the database's own checks, so these send it plain statements.
import keys { KeyChecks }
import sql
import server/scenarios
import server/test_db
import ./district { admin, enroll_with_mandate, fake_keys, log, weekly, with_server }

with scenarios, Keys, KeyChecks = fake_keys()

// Sends the writes in one transaction. Returns why it was refused, or "" if it was committed.
fn refusal(writes: [Sql]) -> Text {
  with db.Pool = db.new_pool(), db.Db = test_db.of_scene() {
    db.transaction(tx => for write in writes { tx.execute(db.unchecked(write)) }) catch e {
      return "{e.detail()}"
    }
  }

  ""
}

// Each write has to be refused, by the rule that's named beside it.
fn expect_refused(writes: [(Sql, Str)]) {
  for (write, rule) in writes { expect refusal([write]).contains(rule) }
}

test "the database refuses a week that disagrees with its formulas, closures or sessions" {
  with_server(() => {
    ann = enroll_with_mandate("ann")
    _ = log(admin(), ann, "2027-02-02", 40)
    _ = log(admin(), ann, "2027-02-09", 30, makeup_for: "2027-02-01")

    expect_refused([
      ("update ledger set weekly_minutes = 61", "required_is_prorated"),
      ("update ledger set credited = 30, uncredited = 0 where credited > 0", "credit_is_capped"),
      ("update ledger set shortfall = 0", "shortfall_is_the_rest"),
      ("insert into closure values (1, '2027-02-05')", "open_days_follow_closures"),
      ("delete from session where makeup_for is null", "delivered_adds_up"),
      ("delete from session where makeup_for is not null", "makeups_add_up"),
      ("update session set week = '2027-02-15'", "session_check"),
      ("delete from ledger", "session_student_id_service_week_fkey"),
    ])
    expect weekly(ann, "shortfall") == "0 60 60 60"
  })
}

test "the database refuses a credit that no makeup gave, and one that's held back" {
  with_server(() => {
    ann = enroll_with_mandate("ann")
    invented: Sql = "update ledger set credited = 60, uncredited = -60, shortfall = 0"
    expect refusal([invented]).contains("uncredited_is_the_excess")

    _ = log(admin(), ann, "2027-02-09", 30, makeup_for: "2027-02-01")
    held_back: Sql =
      "update ledger set credited = 29, uncredited = 1, shortfall = 31 where credited = 30"
    expect refusal([held_back]).contains("uncredited_is_the_excess")
    expect weekly(ann, "shortfall") == "30 60 60 60"
  })
}
