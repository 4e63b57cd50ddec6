import csv
import json { Json }
import keys { KeyChecks }
import time { Date }
import server/scenarios { Reply, TestClient, kill, move_clock, start }
import ./district {
  admin, bad_field, close, confirmed_parent, enroll, fake_keys, link_parent, listed, log, mandate,
  open_school, with_server,
}

with scenarios, Keys, KeyChecks = fake_keys()

// ## A plain model
// It's written from the spec, and calls none of the server's code. Weeks and days are counted from
// Monday 2027-02-08, so a scene begins as week 3 does, and week 4 is still to come. There are few
// of everything, so that actions often meet.

type Which = Int where 0 <= it <= 1
type WeekNumber = Int where 0 <= it <= 4
type DayNumber = Int where 0 <= it <= 34
type MinuteNumber = Int where 0 <= it < 1440
type FewMinutes = Int where 1 <= it <= 90
type FewWeekly = Int where 0 <= it <= 90

// A student's, a parent's or a school's id is one more than its position.
const student_names: List<Text> = ["ann", "bo"]
const parent_names: List<Text> = ["pat", "sam"]
const school_names: List<Text> = ["Elm", "Oak"]
const service_names: List<Text> = ["occupational", "speech"]

data Care { student: Which, service: Which }
data Plan { care: Care, school: Which, weekly: FewWeekly, ends: (WeekNumber, WeekNumber) }

data Visit {
  care: Care,
  day: DayNumber,
  start: MinuteNumber = 540,
  minutes: FewMinutes,
  makeup_for: WeekNumber? = none,
}

data DayOff { school: Which, day: DayNumber }
data Link { parent: Which, student: Which }

data Choice {
  student: Which? = none,
  school: Which? = none,
  service: Which? = none,
  from: DayNumber? = none,
  to: DayNumber? = none,
}

// A filter that names what the district doesn't have, or that the reports don't have.
type Typo =
  | student(UnknownId)
  | school(UnknownId)
  | service(UnknownService)
  | stray(StrayName, Text)

type UnknownId = Int where it != 1 and it != 2
type UnknownService = Text where not it.is_empty() and not service_names.has(it)
type StrayName = Text where not query_names.has(it)

const query_names: List<Text> = [
  "student_id", "school_id", "service", "from", "to", "limit", "after",
]

type Action =
  | plan(Plan)
  | visit(Visit)
  | make_up_latest(FewMinutes)
  | toggle(DayOff)
  | relink(Link)
  | remove_oldest
  | skip_to(DayNumber)
  | search(Choice)
  | mistype(Choice, Typo)
  | crash

type Actions = List<Action> where it.size <= 24

data Model {
  today: DayNumber = 21,
  plans: List<Plan> = [],
  visits: List<(Int, Visit)> = [],
  days_off: List<DayOff> = [],
  parents: List<TestClient> = [],
  links: List<Link> = [],
}

data SeenWeek is Json {
  week: Text,
  school_id: Int,
  school_name: Text,
  student_id: Int,
  student_number: Text,
  student_name: Text,
  service: Text,
  weekly_minutes: Int,
  open_days: Int,
  required: Int,
  delivered: Int,
  credited: Int,
  uncredited: Int,
  shortfall: Int,
}

data SeenSession is Json {
  id: Int,
  student_id: Int,
  service: Text,
  week: Text,
  date: Text,
  start: Text,
  minutes: Int,
  makeup_for: Text?,
}

fn date_of(day: Int) -> Text {
  date = Date.of(2027, 2, 8)?.plus_days(day) else panic("that isn't a date")
  "{date}"
}

fn time_of(minute: Int) -> Text { "{(minute / 60).zero_pad(2)}:{(minute % 60).zero_pad(2)}" }

fn Plan.first(self) -> Int { min(@ends.0, @ends.1) }
fn Plan.last(self) -> Int { max(@ends.0, @ends.1) }
fn Visit.week(self) -> WeekNumber { @makeup_for else (@day / 7) }
fn Visit.taken(self) -> Set<Int> { Set.of(List.filled_by(@minutes, at => @start + at)) }

fn Visit.shares_a_minute(self, other: Visit) -> Bool {
  @care == other.care and @day == other.day and @taken().has_any(other.taken())
}

// Returns none if no plan covers that week.
fn Model.week(self, care: Care, week: Int) -> SeenWeek? {
  plan = try @plans.last_where(plan => plan.care == care and plan.first() <= week <= plan.last())
  open_days = 5 - @days_off.count(off => off.school == plan.school and off.day / 7 == week)
  var required = 0
  while required * 5 < plan.weekly * open_days { required += 1 }

  visits = @visits.map(((_, visit)) => visit).filter(it => it.care == care and it.week() == week)
  delivered = visits.filter(visit => visit.makeup_for is none).sum(visit => visit.minutes)
  var shortfall = max(required - delivered, 0), credited = 0, uncredited = 0
  for makeup in visits.filter(visit => visit.makeup_for is not none) {
    credit = min(makeup.minutes, shortfall)
    credited += credit
    uncredited += makeup.minutes - credit
    shortfall -= credit
  }

  SeenWeek {
    week: date_of(week * 7),
    school_id: plan.school + 1,
    school_name: school_names[plan.school],
    student_id: care.student + 1,
    student_number: "no-{student_names[care.student]}",
    student_name: student_names[care.student],
    service: service_names[care.service],
    weekly_minutes: plan.weekly,
    open_days,
    required,
    delivered,
    credited,
    uncredited,
    shortfall,
  }
}

// Returns each reason that the server could give for refusing it.
fn Model.refusals(self, visit: Visit) -> List<Text> {
  var reasons = List<Text>()
  week = @week(visit.care, visit.week())
  if visit.day > @today { reasons.push("future_date") }
  if week is none { reasons.push("no_mandate") }
  if visit.makeup_for is some(named) {
    if named >= visit.day / 7 { reasons.push("week_not_over") }
    if week?.shortfall == some(0) { reasons.push("no_shortfall") }
  }

  if reasons.is_empty() and @visits.any(((_, earlier)) => earlier.shares_a_minute(visit)) {
    reasons.push("already_logged")
  }

  reasons
}

// Takes the action on both the server and the model.
fn Model.act(edit self, action: Action) {
  match action {
    :plan(plan) => {
      reply = mandate(
        plan.care.student + 1,
        plan.school + 1,
        plan.weekly,
        service_names[plan.care.service],
        date_of(plan.first() * 7),
        date_of(plan.last() * 7),
      )
      expect reply.status() == 201
      @plans.push(plan)
    }
    :visit(visit) => @log(visit)
    // Two visits seldom pick the same week by chance, and a full week takes two.
    :make_up_latest(given) => if @visits.last() is some((_, latest)) {
      next = (latest.start + latest.minutes) % 1440
      @log(Visit { ..latest, day: @today, start: next, minutes: given, makeup_for: latest.week() })
    }
    :toggle(off) => if @days_off.find(off) is some(at) {
      expect admin().delete("/schools/{off.school + 1}/closures/{date_of(off.day)}").status() == 204
      _ = @days_off.remove(at)
    } else {
      is_school_day = off.day % 7 < 5
      expect close(off.school + 1, date_of(off.day)).status()
        == if is_school_day { 204 } else { 400 }
      if is_school_day { @days_off.push(off) }
    }
    :relink(link) => if @links.find(link) is some(at) {
      path = "/students/{link.student + 1}/parents/{link.parent + 1}"
      expect admin().delete(path).status() == 204
      _ = @links.remove(at)
    } else {
      email = "{parent_names[link.parent]}@example.com"
      expect link_parent(link.student + 1, email).status() == 201
      @links.push(link)
    }
    :remove_oldest => if not @visits.is_empty() {
      expect admin().delete("/sessions/{@visits.remove(0).0}").status() == 204
    }
    :skip_to(day) => if day > @today {
      move_clock(24h * (day - @today))
      @today = day
    }
    :search(choice) => @compare(choice)
    :mistype(choice, typo) => expect_refused_report(choice, typo)
    :crash => {
      kill()
      start([])
    }
  }
}

fn Model.log(edit self, visit: Visit) {
  service = service_names[visit.care.service]
  named = visit.makeup_for.map(week => date_of(week * 7))
  (date, at) = (date_of(visit.day), time_of(visit.start))
  reply = log(admin(), visit.care.student + 1, date, visit.minutes, service, named, at)
  refusals = @refusals(visit)
  if visit.taken().has(1440) {
    expect bad_field(reply) == "start"
  } else if refusals.is_empty() {
    expect reply.status() == 201
    @visits.push((reply.int_at("id"), visit))
  } else {
    expect refusals.has(reply.text_at("code"))
  }
}

fn Choice.query(self) -> Text {
  var terms = List<Text>()
  if @student is some(student) { terms.push("student_id={student + 1}") }
  if @school is some(school) { terms.push("school_id={school + 1}") }
  if @service is some(service) { terms.push("service={service_names[service]}") }
  if @from is some(day) { terms.push("from={date_of(day)}") }
  if @to is some(day) { terms.push("to={date_of(day)}") }
  terms.join("&")
}

fn Choice.is_reversed(self) -> Bool { (@from else 0) / 7 > (@to else 34) / 7 }

// The typo takes the place of the choice's own filter of that name.
fn expect_refused_report(choice: Choice, typo: Typo) {
  (rest, name, value): (Choice, Text, Text) = match typo {
    :student(id) => (Choice { ..choice, student: none }, "student_id", "{id}")
    :school(id) => (Choice { ..choice, school: none }, "school_id", "{id}")
    :service(given) => (Choice { ..choice, service: none }, "service", given)
    :stray(stray, given) => (choice, stray, given)
  }

  query = "{rest.query()}&{name.percent_encode()}={value.percent_encode()}"
  for path in ["/shortfalls", "/shortfalls.csv"] {
    reply = admin().get("{path}?{query}")
    expect reply.status() == 400

    // A value with no name before it has no field to name.
    field = json.parse(reply.body).at("field").opt_text() else ""
    expect field == name or (field == "from" and choice.is_reversed())
  }
}

// Returns none if the week has no plan, or the choice leaves it out.
fn Model.chosen_week(self, choice: Choice, care: Care, week: Int) -> SeenWeek? {
  seen = try @week(care, week)
  is_chosen = (choice.student is none or choice.student == some(care.student))
    and (choice.service is none or choice.service == some(care.service))
    and (choice.school is none or choice.school == Which.of(seen.school_id - 1))
    and (choice.from else 0) / 7 <= week <= (choice.to else 34) / 7
  if is_chosen { seen } else { none }
}

// Returns the chosen rows of the first `count` weeks.
fn Model.weeks(self, choice: Choice, count: Int) -> List<SeenWeek> {
  var weeks = List<SeenWeek>()
  for week in 0..count {
    for student in 0..2 {
      for service in 0..2 {
        if @chosen_week(choice, Care { student, service }, week) is some(seen) { weeks.push(seen) }
      }
    }
  }

  weeks
}

fn Model.sessions(self, choice: Choice) -> List<SeenSession> {
  @visits
    .filter(((_, visit)) => @chosen_week(choice, visit.care, visit.week()) is not none)
    .sorted_by(((id, visit)) => (visit.week(), id))
    .map(((id, visit)) => SeenSession {
      id,
      student_id: visit.care.student + 1,
      service: service_names[visit.care.service],
      week: date_of(visit.week() * 7),
      date: date_of(visit.day),
      start: time_of(visit.start),
      minutes: visit.minutes,
      makeup_for: visit.makeup_for.map(week => date_of(week * 7)),
    })
}

fn SeenWeek.report_line(self) -> Text {
  "{@week},{@school_name},{@student_number},{@student_name},{@service},{@weekly_minutes},"
    + "{@open_days},{@required},{@delivered},{@credited},{@shortfall}"
}

fn weeks_in(reply: Reply) -> List<SeenWeek> { json.decode<List<SeenWeek>>(reply.json_at("items")) }

fn sessions_in(reply: Reply) -> List<SeenSession> {
  json.decode<List<SeenSession>>(reply.json_at("items"))
}

fn Model.compare(self, choice: Choice) {
  (query, ended) = (choice.query(), @today / 7)
  weeks = weeks_in(admin().get("/weeks?{query}"))
  sessions = sessions_in(admin().get("/sessions?{query}"))
  expect weeks == @weeks(choice, ended + 1)
  expect sessions == @sessions(choice)

  // Whatever the model says, no logged minute is lost or counted twice.
  expect weeks.sum(week => week.delivered + week.credited + week.uncredited)
    == sessions.sum(session => session.minutes)

  (page, file) = (admin().get("/shortfalls?{query}"), admin().get("/shortfalls.csv?{query}"))
  if choice.is_reversed() {
    expect bad_field(page) == "from" and bad_field(file) == "from"
  } else {
    short = @weeks(choice, ended).filter(week => week.shortfall > 0)
    expect weeks_in(page) == short
    report = csv.rows(file.body, ',')
    expect report[1..].map(cells => cells.join(",")) == short.map(week => week.report_line())
  }

  for at, parent in @parents {
    own = @links.filter(link => link.parent == at).map(link => link.student + 1).sorted()
    expect listed(parent.get("/students"), "id") == own.map(id => "{id}").join(" ")
    expect weeks_in(parent.get("/weeks?{query}")) == weeks.filter(week => own.has(week.student_id))
    expect sessions_in(parent.get("/sessions?{query}"))
      == sessions.filter(session => own.has(session.student_id))
  }
}

const ann_speech = Care { student: 0, service: 1 }
const ann_occupational = Care { student: 0, service: 0 }
const bo_speech = Care { student: 1, service: 1 }
const bo_occupational = Care { student: 1, service: 0 }

// Ann's first plan is filled by almost any session, and Bo's takes several. One plan ends before
// the others, and one has no minutes.
const first_plans: List<Plan> = [
  Plan { care: ann_occupational, school: 0, weekly: 2, ends: (0, 4) },
  Plan { care: bo_occupational, school: 0, weekly: 61, ends: (0, 4) },
  Plan { care: ann_speech, school: 1, weekly: 32, ends: (0, 1) },
  Plan { care: bo_speech, school: 1, weekly: 0, ends: (1, 3) },
]

fn play(actions: [Action]) {
  with_server(() => {
    for at, name in student_names { expect enroll(name) == at + 1 }
    for at, name in school_names { expect open_school(name) == at + 1 }

    // No parent begins with the child whose id is the same as theirs.
    var model = Model {}
    for (parent, student) in [(0, 1), (1, 0)] {
      model.parents.push(confirmed_parent(student + 1, parent_names[parent]))
      model.links.push(Link { parent, student })
    }

    for plan in first_plans { model.act(:plan(plan)) }
    model.act(:visit(Visit { care: ann_speech, day: 1, minutes: 30 }))  // It's 2 minutes short.
    for action in actions {
      model.act(action)
      model.compare(Choice {})
    }
  })
}

test "the ledger agrees with a plain model after every action" (actions: Actions) {
  set_time_limit(5m)
  play(actions)
}

// Visits that are drawn from a whole history seldom meet, so these crowd into a day's last minutes.
// Unless they say otherwise, they're all for Bo's occupational therapy, on the same day.
type LateMinute = Int where 1430 <= it < 1440
type BriefMinutes = Int where 1 <= it <= 5

data LateVisit {
  care: Care?,
  days_later: Which?,
  start: LateMinute,
  minutes: BriefMinutes,
  makeup_for: Which?,
}

type LateVisits = List<LateVisit> where 8 <= it.size <= 16

test "a session is refused just if one of its minutes has been counted" (visits: LateVisits) {
  set_time_limit(5m)
  play(visits.map(late => :visit(Visit {
    care: late.care else bo_occupational,
    day: 14 + (late.days_later else 0),
    start: late.start,
    minutes: late.minutes,
    makeup_for: late.makeup_for,
  })))
}

type Searches = List<(Choice, Typo)> where 4 <= it.size <= 8

test "a report has just the rows that were asked for, or names the typo" (searches: Searches) {
  set_time_limit(5m)
  play(searches.flat_map(((choice, typo)) => [:search(choice), :mistype(choice, typo)]))
}

// A generated history only meets some of these by chance.
test "the ledger agrees with the model as plans end, weeks end and credits shrink" {
  set_time_limit(120s)
  play([
    // A plan that has ended takes a makeup but no session, and one of no minutes the reverse.
    :visit(Visit { care: ann_speech, day: 14, minutes: 10 }),
    :visit(Visit { care: ann_speech, day: 14, minutes: 40, makeup_for: 1 }),
    :visit(Visit { care: bo_speech, day: 7, minutes: 10 }),
    :visit(Visit { care: bo_speech, day: 14, minutes: 10, makeup_for: 1 }),
    // The credit follows a closure, a transfer in the middle of a plan, and a plan of no minutes.
    :toggle(DayOff { school: 1, day: 8 }),
    :plan(Plan { care: ann_speech, school: 0, weekly: 50, ends: (1, 1) }),
    :plan(Plan { care: bo_occupational, school: 1, weekly: 45, ends: (1, 2) }),
    :search(Choice { school: 1, service: 0, from: 9, to: 14 }),
    :plan(Plan { care: ann_speech, school: 0, weekly: 0, ends: (0, 2) }),
    // The week in progress takes sessions up to today, and is reported once its Sunday is over.
    :visit(Visit { care: bo_occupational, day: 21, minutes: 20 }),
    :visit(Visit { care: bo_occupational, day: 22, minutes: 20 }),
    :skip_to(27),
    :visit(Visit { care: bo_occupational, day: 27, minutes: 15 }),
    :visit(Visit { care: bo_occupational, day: 27, minutes: 5, makeup_for: 3 }),
    :skip_to(28),
    :visit(Visit { care: bo_occupational, day: 28, minutes: 25, makeup_for: 3 }),
    :crash,
    :remove_oldest,
    :search(Choice { student: 1, from: 27 }),
  ])
}

test "the ledger agrees with the model as parents gain and lose children" {
  set_time_limit(120s)
  play([
    :visit(Visit { care: ann_speech, day: 0, minutes: 10 }),
    :visit(Visit { care: bo_speech, day: 7, minutes: 20 }),
    :relink(Link { parent: 0, student: 0 }),
    :search(Choice { student: 1 }),
    :relink(Link { parent: 1, student: 0 }),
    :relink(Link { parent: 0, student: 1 }),
  ])
}
