// Plays actions on both the real server and the model, and expects the two to agree.
import json
import server/scenarios { Reply, TestClient, kill, move_clock, start }
import ./district {
  admin, bad_field, cells_of, close, confirmed_parent, enroll, figures_at, hire, link_parent,
  listed, log, mandate, miss, open_school, report_paths, with_server,
}
import ./model {
  Care, Choice, DayNumber, DayOff, FewMinutes, Link, Miss, Model, Plan, SeenMiss, SeenOwed,
  SeenSession, SeenWeek, Visit, date_of, owed_for, parent_names, school_names, service_names,
  student_names, time_of,
}

// A filter that names what the district doesn't have, or that the reports don't have.
pub type Typo =
  | student(UnknownId)
  | school(UnknownId)
  | service(UnknownService)
  | stray(StrayName, Text)

type UnknownId = Int where it != 1 and it != 2
type UnknownService = Text where not it.is_empty() and not service_names.has(it)
type StrayName = Text where not query_names.has(it)

const query_names: List<Text> = [
  "student_id", "school_id", "service", "from", "to", "limit", "after",
]

pub type Action =
  | plan(Plan)
  | visit(Visit)
  | make_up_latest(FewMinutes)
  | miss(Miss)
  | toggle(DayOff)
  | relink(Link)
  | remove_oldest
  | remove_oldest_miss
  | skip_to(DayNumber)
  | search(Choice)
  | mistype(Choice, Typo)
  | crash

// The staff and the parents are in the model's order.
data Run { model: Model = Model {}, accounts: List<TestClient>, parents: List<TestClient> = [] }

// ## Acting

// Takes the action on both the server and the model.
fn Run.act(edit self, action: Action) {
  match action {
    :plan(plan) => {
      reply = mandate(
        plan.care.student + 1,
        plan.school + 1,
        plan.weekly,
        service_names[plan.care.service],
        date_of(plan.first() * 7),
        date_of(plan.last() * 7),
      )
      expect reply.status() == 201
      @model.plans.push(plan)
    }
    :visit(visit) => @log(visit)
    // Two visits seldom pick the same week by chance, and a full week takes two.
    :make_up_latest(given) => if @model.visits.last() is some((_, latest)) {
      next = (latest.start + latest.minutes) % 1440
      @log(Visit {
        ..latest,
        day: @model.today,
        start: next,
        minutes: given,
        makeup_for: latest.week(),
      })
    }
    :miss(missed) => @record(missed)
    :toggle(off) => if @model.days_off.find(off) is some(at) {
      expect admin().delete("/schools/{off.school + 1}/closures/{date_of(off.day)}").status() == 204
      _ = @model.days_off.remove(at)
    } else {
      is_school_day = off.day % 7 < 5
      expect close(off.school + 1, date_of(off.day)).status()
        == if is_school_day { 204 } else { 400 }
      if is_school_day { @model.days_off.push(off) }
    }
    :relink(link) => if @model.links.find(link) is some(at) {
      path = "/students/{link.student + 1}/parents/{link.parent + 1}"
      expect admin().delete(path).status() == 204
      _ = @model.links.remove(at)
    } else {
      email = "{parent_names[link.parent]}@example.com"
      expect link_parent(link.student + 1, email).status() == 201
      @model.links.push(link)
    }
    :remove_oldest => if not @model.visits.is_empty() {
      expect admin().delete("/sessions/{@model.visits.remove(0).0}").status() == 204
    }
    :remove_oldest_miss => if not @model.misses.is_empty() {
      expect admin().delete("/missed-sessions/{@model.misses.remove(0).0}").status() == 204
    }
    :skip_to(day) => if day > @model.today {
      move_clock(24h * (day - @model.today))
      @model.today = day
    }
    :search(choice) => @compare(choice)
    :mistype(choice, typo) => @expect_refused_report(choice, typo)
    :crash => {
      kill()
      start([])
    }
  }
}

fn Run.log(edit self, visit: Visit) {
  service = service_names[visit.care.service]
  named = visit.makeup_for.map(week => date_of(week * 7))
  (date, at) = (date_of(visit.day), time_of(visit.start))
  reply =
    log(@accounts[visit.account], visit.care.student + 1, date, visit.minutes, service, named, at)
  refusals = @model.refusals(visit)
  if visit.taken().has(1440) {
    expect bad_field(reply) == "start"
  } else if refusals.is_empty() {
    expect reply.status() == 201
    @model.visits.push((reply.int_at("id"), visit))
  } else {
    expect refusals.has(reply.text_at("code"))
  }
}

fn Run.record(edit self, missed: Miss) {
  (reason, service) = (missed.reason.name, service_names[missed.care.service])
  (date, at) = (date_of(missed.day), time_of(missed.start))
  report = admin().get("/shortfalls.csv")
  reply = miss(admin(), missed.care.student + 1, date, reason, missed.minutes, service, at)
  if missed.planned().taken().has(1440) {
    expect bad_field(reply) == "start"
  } else if @model.miss_refusal(missed) is some(code) {
    expect reply.text_at("code") == code
  } else {
    expect reply.status() == 201
    @model.misses.push((reply.int_at("id"), missed))
    expect figures_at(reply, "balance") == @model.week(missed.care, missed.day / 7)?.figures()
  }

  // Whatever the model says, no reason changes what the state is told.
  expect admin().get("/shortfalls.csv").body == report.body
}

// ## Comparing

fn Choice.query(self) -> Text {
  var terms = List<Text>()
  if @student is some(student) { terms.push("student_id={student + 1}") }
  if @school is some(school) { terms.push("school_id={school + 1}") }
  if @service is some(service) { terms.push("service={service_names[service]}") }
  if @from is some(day) { terms.push("from={date_of(day)}") }
  if @to is some(day) { terms.push("to={date_of(day)}") }
  terms.join("&")
}

// The typo takes the place of the choice's own filter of that name.
fn Run.expect_refused_report(self, choice: Choice, typo: Typo) {
  (rest, name, value): (Choice, Text, Text) = match typo {
    :student(id) => (Choice { ..choice, student: none }, "student_id", "{id}")
    :school(id) => (Choice { ..choice, school: none }, "school_id", "{id}")
    :service(given) => (Choice { ..choice, service: none }, "service", given)
    :stray(stray, given) => (choice, stray, given)
  }

  query = "{rest.query()}&{name.percent_encode()}={value.percent_encode()}"
  is_csv_option = name == "reasons" and value is "" | "true" | "false"
  for path in report_paths {
    reply = admin().get("{path}?{query}")
    if is_csv_option and path == "/shortfalls.csv" and @model.can_report(choice) {
      expect reply.status() == 200
      continue
    }

    expect reply.status() == 400

    // A value with no name before it has no field to name.
    field = json.parse(reply.body).at("field").opt_text() else ""
    expect field == name or (field == "from" and not @model.can_report(choice))
  }
}

fn weeks_in(reply: Reply) -> List<SeenWeek> { json.decode<List<SeenWeek>>(reply.json_at("items")) }

fn sessions_in(reply: Reply) -> List<SeenSession> {
  json.decode<List<SeenSession>>(reply.json_at("items"))
}

fn misses_in(reply: Reply) -> List<SeenMiss> { json.decode<List<SeenMiss>>(reply.json_at("items")) }

// There are at most four items, so this takes one page or two.
fn owed_in_pages(query: Str) -> List<SeenOwed> {
  var items = List<SeenOwed>(), after = ""
  loop {
    page = admin().get("/owed?{query}&limit=2&after={after}")
    items += json.decode<List<SeenOwed>>(page.json_at("items"))
    after = json.parse(page.body).at("next").opt_text() else return items
  }
}

fn Run.compare(self, choice: Choice) {
  (query, ended) = (choice.query(), @model.today / 7)
  weeks = weeks_in(admin().get("/weeks?{query}"))
  sessions = sessions_in(admin().get("/sessions?{query}"))
  expect weeks == @model.weeks(choice, ended + 1)
  expect sessions == @model.sessions(choice)
  misses = misses_in(admin().get("/missed-sessions?{query}"))
  expect misses == @model.missed(choice)

  // Whatever the model says, no logged minute is lost or counted twice.
  expect weeks.sum(week => week.delivered + week.credited + week.uncredited)
    == sessions.sum(session => session.minutes)

  (page, file) = (admin().get("/shortfalls?{query}"), admin().get("/shortfalls.csv?{query}"))
  if not @model.can_report(choice) {
    expect bad_field(page) == "from" and bad_field(file) == "from"
    expect bad_field(admin().get("/owed?{query}")) == "from"
  } else {
    short = @model.weeks(choice, ended).filter(week => week.shortfall > 0)
    expect weeks_in(page) == short
    report = cells_of(file)
    expect report[1..].map(cells => cells.join(",")) == short.map(week => week.report_line())
    with_reasons = cells_of(admin().get("/shortfalls.csv?{query}&reasons=true"))
    expect with_reasons[1..].map(cells => cells.join(","))
      == short.map(week => "{week.report_line()},{week.excused},{week.owed},{week.unexplained}")
    expect owed_in_pages(query) == owed_for(@model.weeks(choice, ended))
  }

  for at, parent in @parents {
    own = @model.links.filter(link => link.parent == at).map(link => link.student + 1).sorted()
    expect listed(parent.get("/students"), "id") == own.map(id => "{id}").join(" ")
    expect weeks_in(parent.get("/weeks?{query}")) == weeks.filter(week => own.has(week.student_id))
    expect sessions_in(parent.get("/sessions?{query}"))
      == sessions.filter(session => own.has(session.student_id)).map(session => SeenSession {
        ..session,
        grouped_with: session.grouped_with.filter(mate => own.has(mate.student_id)),
      })

    expect misses_in(parent.get("/missed-sessions?{query}"))
      == misses.filter(missed => own.has(missed.student_id))
  }
}

// ## A whole run

pub const ann_speech = Care { student: 0, service: 1 }
pub const ann_occupational = Care { student: 0, service: 0 }
pub const bo_speech = Care { student: 1, service: 1 }
pub const bo_occupational = Care { student: 1, service: 0 }

// Ann's first plan is filled by almost any session, and Bo's takes several. One plan ends before
// the others, and one has no minutes.
const first_plans: List<Plan> = [
  Plan { care: ann_occupational, school: 0, weekly: 2, ends: (0, 4) },
  Plan { care: bo_occupational, school: 0, weekly: 61, ends: (0, 4) },
  Plan { care: ann_speech, school: 1, weekly: 32, ends: (0, 1) },
  Plan { care: bo_speech, school: 1, weekly: 0, ends: (1, 3) },
]

// Takes each action in turn, and compares every list and report with the model after each.
pub fn play(actions: [Action]) {
  with_server(() => {
    for at, name in student_names { expect enroll(name) == at + 1 }
    for at, name in school_names { expect open_school(name) == at + 1 }

    // The two accounts have the same name.
    var run = Run { accounts: [admin(), hire("admin", "therapist")] }

    // No parent begins with the child whose id is the same as theirs.
    for (parent, student) in [(0, 1), (1, 0)] {
      run.parents.push(confirmed_parent(student + 1, parent_names[parent]))
      run.model.links.push(Link { parent, student })
    }

    for plan in first_plans { run.act(:plan(plan)) }
    run.act(:visit(Visit { care: ann_speech, day: 1, minutes: 30 }))  // It's 2 minutes short.
    for action in actions {
      run.act(action)
      run.compare(Choice {})
    }
  })
}
