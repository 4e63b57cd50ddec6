// A plain model of the whole service, which says what each reply should be. It's written from the
// spec, and calls none of the server's code. model_runs.tests compares the two, and histories.tests
// has the tests that do so.
import json { Json }
import time { Date }

// Weeks and days are counted from Monday 2027-02-08, so a scene begins as week 3 does, and week 4
// is still to come. There are few of everything, so that actions often meet.
pub type Which = Int where 0 <= it <= 1
pub type WeekNumber = Int where 0 <= it <= 4
pub type DayNumber = Int where 0 <= it <= 34
pub type MinuteNumber = Int where 0 <= it < 1440
pub type FewMinutes = Int where 1 <= it <= 90
pub type FewWeekly = Int where 0 <= it <= 90

// A student's, a parent's or a school's id is one more than its position.
pub const student_names: List<Text> = ["ann", "bo"]
pub const parent_names: List<Text> = ["pat", "sam"]
pub const school_names: List<Text> = ["Elm", "Oak"]
pub const service_names: List<Text> = ["occupational", "speech"]

// This is the model's own table, so that a slip in the server's can't change both.
pub table Reason   | is_childs: Bool {
  student_absent   | true
  student_refused  | true
  therapist_absent | false
  school_event     | false
}

// ## What has happened

pub data Care { student: Which, service: Which }
pub data Plan { care: Care, school: Which, weekly: FewWeekly, ends: (WeekNumber, WeekNumber) }

pub data Visit {
  care: Care,
  day: DayNumber,
  start: MinuteNumber = 540,
  minutes: FewMinutes,
  makeup_for: WeekNumber? = none,
  account: Which = 0,
}

pub data Miss {
  care: Care,
  day: DayNumber,
  start: MinuteNumber = 540,
  minutes: FewMinutes,
  reason: Reason,
}

pub data DayOff { school: Which, day: DayNumber }
pub data Link { parent: Which, student: Which }

pub data Model {
  today: DayNumber = 21,
  plans: List<Plan> = [],
  visits: List<(Int, Visit)> = [],
  misses: List<(Int, Miss)> = [],
  days_off: List<DayOff> = [],
  links: List<Link> = [],
}

// ## What the replies show

// The filters of a list or a report.
pub data Choice {
  student: Which? = none,
  school: Which? = none,
  service: Which? = none,
  from: DayNumber? = none,
  to: DayNumber? = none,
}

pub data SeenWeek is Json {
  week: Text,
  school_id: Int,
  school_name: Text,
  student_id: Int,
  student_number: Text,
  student_name: Text,
  service: Text,
  weekly_minutes: Int,
  open_days: Int,
  required: Int,
  delivered: Int,
  credited: Int,
  uncredited: Int,
  shortfall: Int,
  excused: Int,
  owed: Int,
  unexplained: Int,
}

pub data SeenSession is Json {
  id: Int,
  student_id: Int,
  service: Text,
  week: Text,
  date: Text,
  start: Text,
  minutes: Int,
  makeup_for: Text?,
  grouped_with: List<SeenMate>,
}

pub data SeenMate is Json { student_id: Int, student_name: Text }

pub data SeenMiss is Json {
  id: Int,
  student_id: Int,
  service: Text,
  week: Text,
  date: Text,
  start: Text,
  minutes: Int,
  reason: Text,
}

pub data SeenOwedWeek is Json { week: Text, school_id: Int, owed: Int }
pub data SeenOwed is Json { student_id: Int, service: Text, owed: Int, weeks: List<SeenOwedWeek> }

// ## The rules

pub fn date_of(day: Int) -> Text {
  date = Date.of(2027, 2, 8)?.plus_days(day) else panic("that isn't a date")
  "{date}"
}

pub fn time_of(minute: Int) -> Text { "{(minute / 60).zero_pad(2)}:{(minute % 60).zero_pad(2)}" }

pub fn Plan.first(self) -> Int { min(@ends.0, @ends.1) }
pub fn Plan.last(self) -> Int { max(@ends.0, @ends.1) }
pub fn Visit.week(self) -> WeekNumber { @makeup_for else (@day / 7) }
pub fn Visit.taken(self) -> Set<Int> { Set.of(List.filled_by(@minutes, at => @start + at)) }

fn Visit.shares_a_minute(self, other: Visit) -> Bool {
  @care == other.care and @day == other.day and @taken().has_any(other.taken())
}

pub fn Miss.planned(self) -> Visit {
  Visit { care: @care, day: @day, start: @start, minutes: @minutes }
}

fn Model.is_open(self, school: Int, day: Int) -> Bool {
  day % 7 < 5 and not @days_off.any(off => off.school == school and off.day == day)
}

fn Model.is_taken(self, visit: Visit) -> Bool {
  @visits.any(((_, earlier)) => earlier.shares_a_minute(visit))
    or @misses.any(((_, earlier)) => earlier.planned().shares_a_minute(visit))
}

// Returns none if no plan covers that week.
pub fn Model.week(self, care: Care, week: Int) -> SeenWeek? {
  plan = try @plans.last_where(plan => plan.care == care and plan.first() <= week <= plan.last())
  open_days = 5 - @days_off.count(off => off.school == plan.school and off.day / 7 == week)
  var required = 0
  while required * 5 < plan.weekly * open_days { required += 1 }

  visits = @visits.map(((_, visit)) => visit).filter(it => it.care == care and it.week() == week)
  delivered = visits.filter(visit => visit.makeup_for is none).sum(visit => visit.minutes)
  var shortfall = max(required - delivered, 0), credited = 0, uncredited = 0
  for makeup in visits.filter(visit => visit.makeup_for is not none) {
    credit = min(makeup.minutes, shortfall)
    credited += credit
    uncredited += makeup.minutes - credit
    shortfall -= credit
  }

  misses = @misses
    .map(((_, missed)) => missed)
    .filter(it => it.care == care and it.day / 7 == week and @is_open(plan.school, it.day))
  excused = min(misses.filter(it => it.reason.is_childs).sum(it => it.minutes), shortfall)
  owed = shortfall - excused

  SeenWeek {
    week: date_of(week * 7),
    school_id: plan.school + 1,
    school_name: school_names[plan.school],
    student_id: care.student + 1,
    student_number: "no-{student_names[care.student]}",
    student_name: student_names[care.student],
    service: service_names[care.service],
    weekly_minutes: plan.weekly,
    open_days,
    required,
    delivered,
    credited,
    uncredited,
    shortfall,
    excused,
    owed,
    unexplained: max(owed - misses.filter(it => not it.reason.is_childs).sum(it => it.minutes), 0),
  }
}

// Returns each reason that the server could give for refusing it.
pub fn Model.refusals(self, visit: Visit) -> List<Text> {
  var reasons = List<Text>()
  week = @week(visit.care, visit.week())
  if visit.day > @today { reasons.push("future_date") }
  if week is none { reasons.push("no_mandate") }
  if visit.makeup_for is some(named) {
    if named >= visit.day / 7 { reasons.push("week_not_over") }
    if week?.shortfall == some(0) { reasons.push("no_shortfall") }
  }

  if reasons.is_empty() and @is_taken(visit) { reasons.push("already_logged") }

  reasons
}

// Returns the first reason for refusing it.
pub fn Model.miss_refusal(self, missed: Miss) -> Text? {
  if missed.day > @today { return "future_date" }
  week = @week(missed.care, missed.day / 7) else return "no_mandate"
  if not @is_open(week.school_id - 1, missed.day) { return "not_school_day" }
  if missed.minutes > week.weekly_minutes { return "over_mandate" }
  if @is_taken(missed.planned()) { "already_logged" } else { none }
}

// ## The lists and the reports

fn Choice.spans(self, week: Int) -> Bool { (@from else 0) / 7 <= week <= (@to else 34) / 7 }

// An empty report says that nobody was short, so it has to be about some week that's over.
pub fn Model.can_report(self, choice: Choice) -> Bool {
  List.filled_by(@today / 7, week => week).any(week => choice.spans(week))
}

// Returns none if the week has no plan, or the choice leaves it out.
fn Model.chosen_week(self, choice: Choice, care: Care, week: Int) -> SeenWeek? {
  seen = try @week(care, week)
  is_chosen = (choice.student is none or choice.student == some(care.student))
    and (choice.service is none or choice.service == some(care.service))
    and (choice.school is none or choice.school == Which.of(seen.school_id - 1))
    and choice.spans(week)
  if is_chosen { seen } else { none }
}

// Returns the chosen rows of the first `count` weeks.
pub fn Model.weeks(self, choice: Choice, count: Int) -> List<SeenWeek> {
  var weeks = List<SeenWeek>()
  for week in 0..count {
    for student in 0..2 {
      for service in 0..2 {
        if @chosen_week(choice, Care { student, service }, week) is some(seen) { weeks.push(seen) }
      }
    }
  }

  weeks
}

fn Model.grouped_with(self, visit: Visit) -> List<SeenMate> {
  var mates = List<SeenMate>()
  for student, student_name in student_names {
    was_there = @visits.any(((_, other)) => {
      other.care.student == student
        and other.care.service == visit.care.service
        and other.day == visit.day
        and other.account == visit.account
        and other.taken().has_any(visit.taken())
    })

    if was_there and student != visit.care.student {
      mates.push(SeenMate { student_id: student + 1, student_name })
    }
  }

  mates
}

pub fn Model.sessions(self, choice: Choice) -> List<SeenSession> {
  @visits
    .filter(((_, visit)) => @chosen_week(choice, visit.care, visit.week()) is not none)
    .sorted_by(((id, visit)) => (visit.week(), id))
    .map(((id, visit)) => SeenSession {
      id,
      student_id: visit.care.student + 1,
      service: service_names[visit.care.service],
      week: date_of(visit.week() * 7),
      date: date_of(visit.day),
      start: time_of(visit.start),
      minutes: visit.minutes,
      makeup_for: visit.makeup_for.map(week => date_of(week * 7)),
      grouped_with: @grouped_with(visit),
    })
}

pub fn Model.missed(self, choice: Choice) -> List<SeenMiss> {
  @misses
    .filter(((_, missed)) => @chosen_week(choice, missed.care, missed.day / 7) is not none)
    .sorted_by(((id, missed)) => (missed.day / 7, id))
    .map(((id, missed)) => SeenMiss {
      id,
      student_id: missed.care.student + 1,
      service: service_names[missed.care.service],
      week: date_of(missed.day / 7 * 7),
      date: date_of(missed.day),
      start: time_of(missed.start),
      minutes: missed.minutes,
      reason: missed.reason.name,
    })
}

// Returns the list of what's owed for these weeks, which come oldest first.
pub fn owed_for(weeks: [SeenWeek]) -> List<SeenOwed> {
  var items = List<SeenOwed>()
  for student_id in 1..=2 {
    for service in service_names {
      own = weeks
        .filter(it => it.student_id == student_id and it.service == service and it.owed > 0)
        .map(it => SeenOwedWeek { week: it.week, school_id: it.school_id, owed: it.owed })
      if own.is_empty() { continue }
      items.push(SeenOwed { student_id, service, owed: own.sum(it => it.owed), weeks: own })
    }
  }

  items.sorted_by(item => -item.owed)  // Ties stay in the order of the loops.
}

pub fn SeenWeek.figures(self) -> Text { "{@shortfall}/{@excused}/{@owed}/{@unexplained}" }

pub fn SeenWeek.report_line(self) -> Text {
  "{@week},{@school_name},{@student_number},{@student_name},{@service},{@weekly_minutes},"
    + "{@open_days},{@required},{@delivered},{@credited},{@shortfall}"
}
