import csv
import json { Json }
import keys { KeyChecks }
import time { Date }
import server/scenarios { Reply, TestClient, kill, move_clock, start }
import ./district {
  admin, bad_field, close, confirmed_parent, enroll, fake_keys, figures_at, hire, link_parent,
  listed, log, mandate, miss, open_school, report_paths, with_server,
}

with scenarios, Keys, KeyChecks = fake_keys()

// ## A plain model
// It's written from the spec, and calls none of the server's code. Weeks and days are counted from
// Monday 2027-02-08, so a scene begins as week 3 does, and week 4 is still to come. There are few
// of everything, so that actions often meet.

type Which = Int where 0 <= it <= 1
type WeekNumber = Int where 0 <= it <= 4
type DayNumber = Int where 0 <= it <= 34
type MinuteNumber = Int where 0 <= it < 1440
type FewMinutes = Int where 1 <= it <= 90
type FewWeekly = Int where 0 <= it <= 90

// A student's, a parent's or a school's id is one more than its position.
const student_names: List<Text> = ["ann", "bo"]
const parent_names: List<Text> = ["pat", "sam"]
const school_names: List<Text> = ["Elm", "Oak"]
const service_names: List<Text> = ["occupational", "speech"]

// This is the model's own table, so that a slip in the server's can't change both.
table Reason       | is_childs: Bool {
  student_absent   | true
  student_refused  | true
  therapist_absent | false
  school_event     | false
}

data Care { student: Which, service: Which }
data Plan { care: Care, school: Which, weekly: FewWeekly, ends: (WeekNumber, WeekNumber) }

data Visit {
  care: Care,
  day: DayNumber,
  start: MinuteNumber = 540,
  minutes: FewMinutes,
  makeup_for: WeekNumber? = none,
  account: Which = 0,
}

data Miss {
  care: Care,
  day: DayNumber,
  start: MinuteNumber = 540,
  minutes: FewMinutes,
  reason: Reason,
}

data DayOff { school: Which, day: DayNumber }
data Link { parent: Which, student: Which }

data Choice {
  student: Which? = none,
  school: Which? = none,
  service: Which? = none,
  from: DayNumber? = none,
  to: DayNumber? = none,
}

// A filter that names what the district doesn't have, or that the reports don't have.
type Typo =
  | student(UnknownId)
  | school(UnknownId)
  | service(UnknownService)
  | stray(StrayName, Text)

type UnknownId = Int where it != 1 and it != 2
type UnknownService = Text where not it.is_empty() and not service_names.has(it)
type StrayName = Text where not query_names.has(it)

const query_names: List<Text> = [
  "student_id", "school_id", "service", "from", "to", "limit", "after",
]

type Action =
  | plan(Plan)
  | visit(Visit)
  | make_up_latest(FewMinutes)
  | miss(Miss)
  | toggle(DayOff)
  | relink(Link)
  | remove_oldest
  | remove_oldest_miss
  | skip_to(DayNumber)
  | search(Choice)
  | mistype(Choice, Typo)
  | crash

type Actions = List<Action> where it.size <= 24

data Model {
  today: DayNumber = 21,
  plans: List<Plan> = [],
  visits: List<(Int, Visit)> = [],
  misses: List<(Int, Miss)> = [],
  days_off: List<DayOff> = [],
  accounts: List<TestClient>,
  parents: List<TestClient> = [],
  links: List<Link> = [],
}

data SeenWeek is Json {
  week: Text,
  school_id: Int,
  school_name: Text,
  student_id: Int,
  student_number: Text,
  student_name: Text,
  service: Text,
  weekly_minutes: Int,
  open_days: Int,
  required: Int,
  delivered: Int,
  credited: Int,
  uncredited: Int,
  shortfall: Int,
  excused: Int,
  owed: Int,
  unexplained: Int,
}

data SeenSession is Json {
  id: Int,
  student_id: Int,
  service: Text,
  week: Text,
  date: Text,
  start: Text,
  minutes: Int,
  makeup_for: Text?,
  grouped_with: List<SeenMate>,
}

data SeenMate is Json { student_id: Int, student_name: Text }

data SeenMiss is Json {
  id: Int,
  student_id: Int,
  service: Text,
  week: Text,
  date: Text,
  start: Text,
  minutes: Int,
  reason: Text,
}

data SeenOwedWeek is Json { week: Text, school_id: Int, owed: Int }
data SeenOwed is Json { student_id: Int, service: Text, owed: Int, weeks: List<SeenOwedWeek> }

fn date_of(day: Int) -> Text {
  date = Date.of(2027, 2, 8)?.plus_days(day) else panic("that isn't a date")
  "{date}"
}

fn time_of(minute: Int) -> Text { "{(minute / 60).zero_pad(2)}:{(minute % 60).zero_pad(2)}" }

fn Plan.first(self) -> Int { min(@ends.0, @ends.1) }
fn Plan.last(self) -> Int { max(@ends.0, @ends.1) }
fn Visit.week(self) -> WeekNumber { @makeup_for else (@day / 7) }
fn Visit.taken(self) -> Set<Int> { Set.of(List.filled_by(@minutes, at => @start + at)) }

fn Visit.shares_a_minute(self, other: Visit) -> Bool {
  @care == other.care and @day == other.day and @taken().has_any(other.taken())
}

fn Miss.planned(self) -> Visit {
  Visit { care: @care, day: @day, start: @start, minutes: @minutes }
}

fn Model.is_open(self, school: Int, day: Int) -> Bool {
  day % 7 < 5 and not @days_off.any(off => off.school == school and off.day == day)
}

fn Model.is_taken(self, visit: Visit) -> Bool {
  @visits.any(((_, earlier)) => earlier.shares_a_minute(visit))
    or @misses.any(((_, earlier)) => earlier.planned().shares_a_minute(visit))
}

// Returns none if no plan covers that week.
fn Model.week(self, care: Care, week: Int) -> SeenWeek? {
  plan = try @plans.last_where(plan => plan.care == care and plan.first() <= week <= plan.last())
  open_days = 5 - @days_off.count(off => off.school == plan.school and off.day / 7 == week)
  var required = 0
  while required * 5 < plan.weekly * open_days { required += 1 }

  visits = @visits.map(((_, visit)) => visit).filter(it => it.care == care and it.week() == week)
  delivered = visits.filter(visit => visit.makeup_for is none).sum(visit => visit.minutes)
  var shortfall = max(required - delivered, 0), credited = 0, uncredited = 0
  for makeup in visits.filter(visit => visit.makeup_for is not none) {
    credit = min(makeup.minutes, shortfall)
    credited += credit
    uncredited += makeup.minutes - credit
    shortfall -= credit
  }

  misses = @misses
    .map(((_, missed)) => missed)
    .filter(it => it.care == care and it.day / 7 == week and @is_open(plan.school, it.day))
  excused = min(misses.filter(it => it.reason.is_childs).sum(it => it.minutes), shortfall)
  owed = shortfall - excused

  SeenWeek {
    week: date_of(week * 7),
    school_id: plan.school + 1,
    school_name: school_names[plan.school],
    student_id: care.student + 1,
    student_number: "no-{student_names[care.student]}",
    student_name: student_names[care.student],
    service: service_names[care.service],
    weekly_minutes: plan.weekly,
    open_days,
    required,
    delivered,
    credited,
    uncredited,
    shortfall,
    excused,
    owed,
    unexplained: max(owed - misses.filter(it => not it.reason.is_childs).sum(it => it.minutes), 0),
  }
}

// Returns each reason that the server could give for refusing it.
fn Model.refusals(self, visit: Visit) -> List<Text> {
  var reasons = List<Text>()
  week = @week(visit.care, visit.week())
  if visit.day > @today { reasons.push("future_date") }
  if week is none { reasons.push("no_mandate") }
  if visit.makeup_for is some(named) {
    if named >= visit.day / 7 { reasons.push("week_not_over") }
    if week?.shortfall == some(0) { reasons.push("no_shortfall") }
  }

  if reasons.is_empty() and @is_taken(visit) { reasons.push("already_logged") }

  reasons
}

// Takes the action on both the server and the model.
fn Model.act(edit self, action: Action) {
  match action {
    :plan(plan) => {
      reply = mandate(
        plan.care.student + 1,
        plan.school + 1,
        plan.weekly,
        service_names[plan.care.service],
        date_of(plan.first() * 7),
        date_of(plan.last() * 7),
      )
      expect reply.status() == 201
      @plans.push(plan)
    }
    :visit(visit) => @log(visit)
    // Two visits seldom pick the same week by chance, and a full week takes two.
    :make_up_latest(given) => if @visits.last() is some((_, latest)) {
      next = (latest.start + latest.minutes) % 1440
      @log(Visit { ..latest, day: @today, start: next, minutes: given, makeup_for: latest.week() })
    }
    :miss(missed) => @record(missed)
    :toggle(off) => if @days_off.find(off) is some(at) {
      expect admin().delete("/schools/{off.school + 1}/closures/{date_of(off.day)}").status() == 204
      _ = @days_off.remove(at)
    } else {
      is_school_day = off.day % 7 < 5
      expect close(off.school + 1, date_of(off.day)).status()
        == if is_school_day { 204 } else { 400 }
      if is_school_day { @days_off.push(off) }
    }
    :relink(link) => if @links.find(link) is some(at) {
      path = "/students/{link.student + 1}/parents/{link.parent + 1}"
      expect admin().delete(path).status() == 204
      _ = @links.remove(at)
    } else {
      email = "{parent_names[link.parent]}@example.com"
      expect link_parent(link.student + 1, email).status() == 201
      @links.push(link)
    }
    :remove_oldest => if not @visits.is_empty() {
      expect admin().delete("/sessions/{@visits.remove(0).0}").status() == 204
    }
    :remove_oldest_miss => if not @misses.is_empty() {
      expect admin().delete("/missed-sessions/{@misses.remove(0).0}").status() == 204
    }
    :skip_to(day) => if day > @today {
      move_clock(24h * (day - @today))
      @today = day
    }
    :search(choice) => @compare(choice)
    :mistype(choice, typo) => @expect_refused_report(choice, typo)
    :crash => {
      kill()
      start([])
    }
  }
}

fn Model.log(edit self, visit: Visit) {
  service = service_names[visit.care.service]
  named = visit.makeup_for.map(week => date_of(week * 7))
  (date, at) = (date_of(visit.day), time_of(visit.start))
  reply =
    log(@accounts[visit.account], visit.care.student + 1, date, visit.minutes, service, named, at)
  refusals = @refusals(visit)
  if visit.taken().has(1440) {
    expect bad_field(reply) == "start"
  } else if refusals.is_empty() {
    expect reply.status() == 201
    @visits.push((reply.int_at("id"), visit))
  } else {
    expect refusals.has(reply.text_at("code"))
  }
}

// Returns the first reason for refusing it.
fn Model.miss_refusal(self, missed: Miss) -> Text? {
  if missed.day > @today { return "future_date" }
  week = @week(missed.care, missed.day / 7) else return "no_mandate"
  if not @is_open(week.school_id - 1, missed.day) { return "not_school_day" }
  if missed.minutes > week.weekly_minutes { return "over_mandate" }
  if @is_taken(missed.planned()) { "already_logged" } else { none }
}

fn Model.record(edit self, missed: Miss) {
  (reason, service) = (missed.reason.name, service_names[missed.care.service])
  (date, at) = (date_of(missed.day), time_of(missed.start))
  report = admin().get("/shortfalls.csv")
  reply = miss(admin(), missed.care.student + 1, date, reason, missed.minutes, service, at)
  if missed.planned().taken().has(1440) {
    expect bad_field(reply) == "start"
  } else if @miss_refusal(missed) is some(code) {
    expect reply.text_at("code") == code
  } else {
    expect reply.status() == 201
    @misses.push((reply.int_at("id"), missed))
    expect figures_at(reply, "balance") == @week(missed.care, missed.day / 7)?.figures()
  }

  // Whatever the model says, no reason changes what the state is told.
  expect admin().get("/shortfalls.csv").body == report.body
}

fn Choice.query(self) -> Text {
  var terms = List<Text>()
  if @student is some(student) { terms.push("student_id={student + 1}") }
  if @school is some(school) { terms.push("school_id={school + 1}") }
  if @service is some(service) { terms.push("service={service_names[service]}") }
  if @from is some(day) { terms.push("from={date_of(day)}") }
  if @to is some(day) { terms.push("to={date_of(day)}") }
  terms.join("&")
}

fn Choice.spans(self, week: Int) -> Bool { (@from else 0) / 7 <= week <= (@to else 34) / 7 }

// An empty report says that nobody was short, so it has to be about some week that's over.
fn Model.can_report(self, choice: Choice) -> Bool {
  List.filled_by(@today / 7, week => week).any(week => choice.spans(week))
}

// The typo takes the place of the choice's own filter of that name.
fn Model.expect_refused_report(self, choice: Choice, typo: Typo) {
  (rest, name, value): (Choice, Text, Text) = match typo {
    :student(id) => (Choice { ..choice, student: none }, "student_id", "{id}")
    :school(id) => (Choice { ..choice, school: none }, "school_id", "{id}")
    :service(given) => (Choice { ..choice, service: none }, "service", given)
    :stray(stray, given) => (choice, stray, given)
  }

  query = "{rest.query()}&{name.percent_encode()}={value.percent_encode()}"
  is_csv_option = name == "reasons" and value is "" | "true" | "false"
  for path in report_paths {
    reply = admin().get("{path}?{query}")
    if is_csv_option and path == "/shortfalls.csv" and @can_report(choice) {
      expect reply.status() == 200
      continue
    }

    expect reply.status() == 400

    // A value with no name before it has no field to name.
    field = json.parse(reply.body).at("field").opt_text() else ""
    expect field == name or (field == "from" and not @can_report(choice))
  }
}

// Returns none if the week has no plan, or the choice leaves it out.
fn Model.chosen_week(self, choice: Choice, care: Care, week: Int) -> SeenWeek? {
  seen = try @week(care, week)
  is_chosen = (choice.student is none or choice.student == some(care.student))
    and (choice.service is none or choice.service == some(care.service))
    and (choice.school is none or choice.school == Which.of(seen.school_id - 1))
    and choice.spans(week)
  if is_chosen { seen } else { none }
}

// Returns the chosen rows of the first `count` weeks.
fn Model.weeks(self, choice: Choice, count: Int) -> List<SeenWeek> {
  var weeks = List<SeenWeek>()
  for week in 0..count {
    for student in 0..2 {
      for service in 0..2 {
        if @chosen_week(choice, Care { student, service }, week) is some(seen) { weeks.push(seen) }
      }
    }
  }

  weeks
}

fn Model.grouped_with(self, visit: Visit) -> List<SeenMate> {
  var mates = List<SeenMate>()
  for student, student_name in student_names {
    was_there = @visits.any(((_, other)) => {
      other.care.student == student
        and other.care.service == visit.care.service
        and other.day == visit.day
        and other.account == visit.account
        and other.taken().has_any(visit.taken())
    })

    if was_there and student != visit.care.student {
      mates.push(SeenMate { student_id: student + 1, student_name })
    }
  }

  mates
}

fn Model.sessions(self, choice: Choice) -> List<SeenSession> {
  @visits
    .filter(((_, visit)) => @chosen_week(choice, visit.care, visit.week()) is not none)
    .sorted_by(((id, visit)) => (visit.week(), id))
    .map(((id, visit)) => SeenSession {
      id,
      student_id: visit.care.student + 1,
      service: service_names[visit.care.service],
      week: date_of(visit.week() * 7),
      date: date_of(visit.day),
      start: time_of(visit.start),
      minutes: visit.minutes,
      makeup_for: visit.makeup_for.map(week => date_of(week * 7)),
      grouped_with: @grouped_with(visit),
    })
}

fn Model.missed(self, choice: Choice) -> List<SeenMiss> {
  @misses
    .filter(((_, missed)) => @chosen_week(choice, missed.care, missed.day / 7) is not none)
    .sorted_by(((id, missed)) => (missed.day / 7, id))
    .map(((id, missed)) => SeenMiss {
      id,
      student_id: missed.care.student + 1,
      service: service_names[missed.care.service],
      week: date_of(missed.day / 7 * 7),
      date: date_of(missed.day),
      start: time_of(missed.start),
      minutes: missed.minutes,
      reason: missed.reason.name,
    })
}

// Returns the list of what's owed for these weeks, which come oldest first.
fn owed_for(weeks: [SeenWeek]) -> List<SeenOwed> {
  var items = List<SeenOwed>()
  for student_id in 1..=2 {
    for service in service_names {
      own = weeks
        .filter(it => it.student_id == student_id and it.service == service and it.owed > 0)
        .map(it => SeenOwedWeek { week: it.week, school_id: it.school_id, owed: it.owed })
      if own.is_empty() { continue }
      items.push(SeenOwed { student_id, service, owed: own.sum(it => it.owed), weeks: own })
    }
  }

  items.sorted_by(item => -item.owed)  // Ties stay in the order of the loops.
}

fn SeenWeek.figures(self) -> Text { "{@shortfall}/{@excused}/{@owed}/{@unexplained}" }

fn SeenWeek.report_line(self) -> Text {
  "{@week},{@school_name},{@student_number},{@student_name},{@service},{@weekly_minutes},"
    + "{@open_days},{@required},{@delivered},{@credited},{@shortfall}"
}

fn weeks_in(reply: Reply) -> List<SeenWeek> { json.decode<List<SeenWeek>>(reply.json_at("items")) }

fn sessions_in(reply: Reply) -> List<SeenSession> {
  json.decode<List<SeenSession>>(reply.json_at("items"))
}

fn misses_in(reply: Reply) -> List<SeenMiss> { json.decode<List<SeenMiss>>(reply.json_at("items")) }

// There are at most four items, so this takes one page or two.
fn owed_in_pages(query: Str) -> List<SeenOwed> {
  var items = List<SeenOwed>(), after = ""
  loop {
    page = admin().get("/owed?{query}&limit=2&after={after}")
    items += json.decode<List<SeenOwed>>(page.json_at("items"))
    after = json.parse(page.body).at("next").opt_text() else return items
  }
}

fn Model.compare(self, choice: Choice) {
  (query, ended) = (choice.query(), @today / 7)
  weeks = weeks_in(admin().get("/weeks?{query}"))
  sessions = sessions_in(admin().get("/sessions?{query}"))
  expect weeks == @weeks(choice, ended + 1)
  expect sessions == @sessions(choice)
  misses = misses_in(admin().get("/missed-sessions?{query}"))
  expect misses == @missed(choice)

  // Whatever the model says, no logged minute is lost or counted twice.
  expect weeks.sum(week => week.delivered + week.credited + week.uncredited)
    == sessions.sum(session => session.minutes)

  (page, file) = (admin().get("/shortfalls?{query}"), admin().get("/shortfalls.csv?{query}"))
  if not @can_report(choice) {
    expect bad_field(page) == "from" and bad_field(file) == "from"
    expect bad_field(admin().get("/owed?{query}")) == "from"
  } else {
    short = @weeks(choice, ended).filter(week => week.shortfall > 0)
    expect weeks_in(page) == short
    report = csv.rows(file.body, ',')
    expect report[1..].map(cells => cells.join(",")) == short.map(week => week.report_line())
    with_reasons = csv.rows(admin().get("/shortfalls.csv?{query}&reasons=true").body, ',')
    expect with_reasons[1..].map(cells => cells.join(","))
      == short.map(week => "{week.report_line()},{week.excused},{week.owed},{week.unexplained}")
    expect owed_in_pages(query) == owed_for(@weeks(choice, ended))
  }

  for at, parent in @parents {
    own = @links.filter(link => link.parent == at).map(link => link.student + 1).sorted()
    expect listed(parent.get("/students"), "id") == own.map(id => "{id}").join(" ")
    expect weeks_in(parent.get("/weeks?{query}")) == weeks.filter(week => own.has(week.student_id))
    expect sessions_in(parent.get("/sessions?{query}"))
      == sessions.filter(session => own.has(session.student_id)).map(session => SeenSession {
        ..session,
        grouped_with: session.grouped_with.filter(mate => own.has(mate.student_id)),
      })

    expect misses_in(parent.get("/missed-sessions?{query}"))
      == misses.filter(missed => own.has(missed.student_id))
  }
}

const ann_speech = Care { student: 0, service: 1 }
const ann_occupational = Care { student: 0, service: 0 }
const bo_speech = Care { student: 1, service: 1 }
const bo_occupational = Care { student: 1, service: 0 }

// Ann's first plan is filled by almost any session, and Bo's takes several. One plan ends before
// the others, and one has no minutes.
const first_plans: List<Plan> = [
  Plan { care: ann_occupational, school: 0, weekly: 2, ends: (0, 4) },
  Plan { care: bo_occupational, school: 0, weekly: 61, ends: (0, 4) },
  Plan { care: ann_speech, school: 1, weekly: 32, ends: (0, 1) },
  Plan { care: bo_speech, school: 1, weekly: 0, ends: (1, 3) },
]

fn play(actions: [Action]) {
  with_server(() => {
    for at, name in student_names { expect enroll(name) == at + 1 }
    for at, name in school_names { expect open_school(name) == at + 1 }

    // The two accounts have the same name.
    var model = Model { accounts: [admin(), hire("admin", "therapist")] }

    // No parent begins with the child whose id is the same as theirs.
    for (parent, student) in [(0, 1), (1, 0)] {
      model.parents.push(confirmed_parent(student + 1, parent_names[parent]))
      model.links.push(Link { parent, student })
    }

    for plan in first_plans { model.act(:plan(plan)) }
    model.act(:visit(Visit { care: ann_speech, day: 1, minutes: 30 }))  // It's 2 minutes short.
    for action in actions {
      model.act(action)
      model.compare(Choice {})
    }
  })
}

test "the ledger agrees with a plain model after every action" (actions: Actions) {
  set_time_limit(5m)
  play(actions)
}

// Visits that are drawn from a whole history seldom meet, so these crowd into a day's last minutes.
// Unless they say otherwise, they're all for Bo's occupational therapy, on the same day.
type LateMinute = Int where 1430 <= it < 1440
type BriefMinutes = Int where 1 <= it <= 5

data LateVisit {
  care: Care?,
  days_later: Which?,
  start: LateMinute,
  minutes: BriefMinutes,
  makeup_for: Which?,
}

fn LateVisit.visit(self) -> Visit {
  Visit {
    care: @care else bo_occupational,
    day: 14 + (@days_later else 0),
    start: @start,
    minutes: @minutes,
    makeup_for: @makeup_for,
  }
}

type LateVisits = List<LateVisit> where 8 <= it.size <= 16

test "a session is refused just if one of its minutes has been counted" (visits: LateVisits) {
  set_time_limit(5m)
  play(visits.map(late => :visit(late.visit())))
}

// The same, where each entry that has a reason is a missed session.
type LateEntries = List<(LateVisit, Reason?)> where 8 <= it.size <= 16

test "no minute is shared by sessions that were given or missed" (entries: LateEntries) {
  set_time_limit(5m)
  play(entries.map(((late, why)) => {
    visit = late.visit()
    reason = why else return :visit(visit)
    :miss(Miss {
      care: visit.care,
      day: visit.day,
      start: visit.start,
      minutes: visit.minutes,
      reason,
    })
  }))
}

// The same minutes again, for either child, and mostly from one account. Pat is a parent of both
// children, and Sam only of Ann.
type GroupVisits = List<(LateVisit, Which, Which?)> where 8 <= it.size <= 16

test "a session is grouped with just the children who shared a minute of it" (visits: GroupVisits) {
  set_time_limit(5m)
  logged: List<Action> = visits.map(((late, student, account)) => :visit(Visit {
    ..late.visit(),
    care: late.care else Care { student, service: 0 },
    account: account else 0,
  }))

  first: List<Action> = [:relink(Link { parent: 0, student: 0 })]
  last: List<Action> = [:search(Choice { student: 0 }), :search(Choice { student: 1, from: 14 })]
  play(first + logged + last)
}

// These all happen to one week of Bo's occupational therapy, so that they meet.
type Weekday = Int where 0 <= it <= 4
type Hour = Int where 8 <= it <= 15
type PartOfHour = Int where 1 <= it <= 40

type WeekEvent =
  | miss(Weekday, Hour, PartOfHour, Reason)
  | give(Weekday, Hour, PartOfHour)
  | make_up(Hour, PartOfHour)
  | toggle(Which, Weekday)
  | transfer(Which, FewWeekly)
  | remove_oldest_miss

type WeekEvents = List<WeekEvent> where 8 <= it.size <= 16

fn WeekEvent.action(self) -> Action {
  care = bo_occupational
  match self {
    :miss(day, hour, minutes, reason) =>
      :miss(Miss { care, day, start: hour * 60, minutes, reason })
    :give(day, hour, minutes) => :visit(Visit { care, day, start: hour * 60, minutes })
    :make_up(hour, minutes) =>
      :visit(Visit { care, day: 14, start: hour * 60, minutes, makeup_for: 0 })
    :toggle(school, day) => :toggle(DayOff { school, day })
    :transfer(school, weekly) => :plan(Plan { care, school, weekly, ends: (0, 0) })
    :remove_oldest_miss => :remove_oldest_miss
  }
}

test "what's excused, owed and unexplained follows the week as it stands" (events: WeekEvents) {
  set_time_limit(5m)
  first: List<WeekEvent> = [:miss(0, 8, 20, :student_refused), :miss(1, 8, 20, :therapist_absent)]
  play((first + events).map(event => event.action()))
}

type Searches = List<(Choice, Typo)> where 4 <= it.size <= 8

test "a report has just the rows that were asked for, or names the typo" (searches: Searches) {
  set_time_limit(5m)
  play(searches.flat_map(((choice, typo)) => [:search(choice), :mistype(choice, typo)]))
}

test "`reasons` is a stray name to every report but the CSV" {
  values: List<Text> = ["", "true", "false", "maybe"]
  choice = each(Choice {}, Choice { from: 7, to: 0 })
  play(values.map(value => :mistype(choice, :stray("reasons", value))))
}

// A generated history only meets some of these by chance.
test "the ledger agrees with the model as plans end, weeks end and credits shrink" {
  set_time_limit(120s)
  play([
    // A plan that has ended takes a makeup but no session, and one of no minutes the reverse.
    :visit(Visit { care: ann_speech, day: 14, minutes: 10 }),
    :visit(Visit { care: ann_speech, day: 14, minutes: 40, makeup_for: 1 }),
    :visit(Visit { care: bo_speech, day: 7, minutes: 10 }),
    :visit(Visit { care: bo_speech, day: 14, minutes: 10, makeup_for: 1 }),
    // The credit follows a closure, a transfer in the middle of a plan, and a plan of no minutes.
    :toggle(DayOff { school: 1, day: 8 }),
    :plan(Plan { care: ann_speech, school: 0, weekly: 50, ends: (1, 1) }),
    :plan(Plan { care: bo_occupational, school: 1, weekly: 45, ends: (1, 2) }),
    :search(Choice { school: 1, service: 0, from: 9, to: 14 }),
    :plan(Plan { care: ann_speech, school: 0, weekly: 0, ends: (0, 2) }),
    // The week in progress takes sessions up to today, and is reported once its Sunday is over.
    :visit(Visit { care: bo_occupational, day: 21, minutes: 20 }),
    :visit(Visit { care: bo_occupational, day: 22, minutes: 20 }),
    :skip_to(27),
    :search(Choice { from: 21 }),
    :visit(Visit { care: bo_occupational, day: 27, minutes: 15 }),
    :visit(Visit { care: bo_occupational, day: 27, minutes: 5, makeup_for: 3 }),
    :skip_to(28),
    :visit(Visit { care: bo_occupational, day: 28, minutes: 25, makeup_for: 3 }),
    :crash,
    :remove_oldest,
    :search(Choice { student: 1, from: 27 }),
  ])
}

test "the ledger agrees with the model as parents gain and lose children" {
  set_time_limit(120s)
  play([
    :visit(Visit { care: ann_speech, day: 0, minutes: 10 }),
    :visit(Visit { care: bo_speech, day: 7, minutes: 20 }),
    :miss(Miss { care: ann_speech, day: 2, minutes: 10, reason: :student_absent }),
    :miss(Miss { care: bo_occupational, day: 8, minutes: 20, reason: :school_event }),
    :relink(Link { parent: 0, student: 0 }),
    :search(Choice { student: 1 }),
    :relink(Link { parent: 1, student: 0 }),
    :relink(Link { parent: 0, student: 1 }),
  ])
}
