import keys { KeyChecks }
import server/scenarios { kill, start }
import ./district {
  admin, close, enroll, fake_keys, listed, log, mandate, open_school, with_server,
}

with scenarios, Keys, KeyChecks = fake_keys()

// ## A plain model
// It's written from the spec, and calls none of the server's code. Weeks and days are counted from
// Monday 2027-02-01. There are few of everything, so that actions often meet.

type Which = Int where 0 <= it <= 1
type WeekNumber = Int where 0 <= it <= 2
type DayNumber = Int where 0 <= it <= 27
type FewMinutes = Int where 1 <= it <= 90

data Plan { student: Which, school: Which, weekly: FewMinutes, first: WeekNumber }
data Visit { student: Which, day: DayNumber, minutes: FewMinutes, makeup_for: WeekNumber? }
data DayOff { school: Which, day: DayNumber }

type Action = plan(Plan) | visit(Visit) | toggle(DayOff) | remove_oldest | crash
type Actions = List<Action> where it.size <= 24

data Model { plans: List<Plan> = [], visits: List<(Int, Visit)> = [], days_off: List<DayOff> = [] }
data Expected { required: Int, delivered: Int, credited: Int, shortfall: Int }

fn date_of(day: Int) -> Text { "2027-02-{(day + 1).zero_pad(2)}" }

fn Model.week(self, student: Int, week: Int) -> Expected {
  plan = @plans.last_where(plan => plan.student == student and plan.first <= week)
    else panic("the scene begins with a plan for every week")
  open = 5 - @days_off.count(off => off.school == plan.school and off.day / 7 == week)
  var required = 0
  while required * 5 < plan.weekly * open { required += 1 }

  visits = @visits.map(((_, visit)) => visit).filter(visit => visit.student == student)
  var delivered = 0, credited = 0
  for visit in visits {
    if visit.makeup_for is none and visit.day / 7 == week { delivered += visit.minutes }
  }

  var shortfall = max(required - delivered, 0)
  for visit in visits {
    if visit.makeup_for is some(named) and named == week {
      credit = min(visit.minutes, shortfall)
      credited += credit
      shortfall -= credit
    }
  }

  Expected { required, delivered, credited, shortfall }
}

fn Model.accepts(self, visit: Visit) -> Bool {
  named = visit.makeup_for else return true
  named < visit.day / 7
    and @week(visit.student, named).shortfall > 0
    and not @visits.any(((_, earlier)) => earlier == visit)
}

// Takes the action on both the server and the model.
fn Model.act(edit self, action: Action, students: [Int], schools: [Int]) {
  match action {
    :plan(plan) => {
      (student_id, school_id) = (students[plan.student], schools[plan.school])
      first_week = date_of(plan.first * 7)
      expect mandate(student_id, school_id, plan.weekly, first_week: first_week).status() == 201
      @plans.push(plan)
    }
    :visit(visit) => {
      named = visit.makeup_for.map(week => date_of(week * 7))
      reply =
        log(admin(), students[visit.student], date_of(visit.day), visit.minutes, makeup_for: named)
      if @accepts(visit) {
        @visits.push((reply.int_at("id"), visit))
      } else {
        expect reply.text_at("code") is "week_not_over" | "no_shortfall" | "already_logged"
      }
    }
    :toggle(off) => if @days_off.find(off) is some(at) {
      path = "/schools/{schools[off.school]}/closures/{date_of(off.day)}"
      expect admin().delete(path).status() == 204
      _ = @days_off.remove(at)
    } else {
      is_school_day = off.day % 7 < 5
      expect close(schools[off.school], date_of(off.day)).status()
        == if is_school_day { 204 } else { 400 }
      if is_school_day { @days_off.push(off) }
    }
    :remove_oldest => if not @visits.is_empty() {
      expect admin().delete("/sessions/{@visits.remove(0).0}").status() == 204
    }
    :crash => {
      kill()
      start([])
    }
  }
}

fn Model.compare(self) {
  var expected = List<Expected>()
  for week in 0..4 {
    for student in 0..2 { expected.push(@week(student, week)) }
  }

  weeks = admin().get("/weeks")
  expect listed(weeks, "required") == expected.map(week => "{week.required}").join(" ")
  expect listed(weeks, "delivered") == expected.map(week => "{week.delivered}").join(" ")
  expect listed(weeks, "credited") == expected.map(week => "{week.credited}").join(" ")
  expect listed(admin().get("/shortfalls"), "shortfall")
    == expected.filter(week => week.shortfall > 0).map(week => "{week.shortfall}").join(" ")
}

test "the ledger agrees with a plain model after every action" (actions: Actions) {
  set_time_limit(120s)
  with_server(() => {
    (students, schools) = ([enroll("ann"), enroll("bo")], [open_school("Elm"), open_school("Oak")])
    var model = Model {}

    // One child's weeks are filled by almost any session, and the other's take several.
    for (student, owed) in [(0, 2), (1, 61)] {
      model.act(:plan(Plan { student, school: 0, weekly: owed, first: 0 }), students, schools)
    }

    for action in actions {
      model.act(action, students, schools)
      model.compare()
    }
  })
}
