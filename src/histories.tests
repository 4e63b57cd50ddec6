// Histories, both generated and written out, on which the server has to agree with the model.
import keys { KeyChecks }
import server/scenarios
import ./district { fake_keys }
import ./model { Care, Choice, DayOff, FewWeekly, Link, Miss, Plan, Reason, Visit, Which }
import ./model_runs { Action, Typo, ann_speech, bo_occupational, bo_speech, play }

with scenarios, Keys, KeyChecks = fake_keys()

type Actions = List<Action> where it.size <= 24

test "the ledger agrees with a plain model after every action" (actions: Actions) {
  set_time_limit(5m)
  play(actions)
}

// Visits that are drawn from a whole history seldom meet, so these crowd into a day's last minutes.
// Unless they say otherwise, they're all for Bo's occupational therapy, on the same day.
type LateMinute = Int where 1430 <= it < 1440
type BriefMinutes = Int where 1 <= it <= 5

data LateVisit {
  care: Care?,
  days_later: Which?,
  start: LateMinute,
  minutes: BriefMinutes,
  makeup_for: Which?,
}

fn LateVisit.visit(self) -> Visit {
  Visit {
    care: @care else bo_occupational,
    day: 14 + (@days_later else 0),
    start: @start,
    minutes: @minutes,
    makeup_for: @makeup_for,
  }
}

type LateVisits = List<LateVisit> where 8 <= it.size <= 16

test "a session is refused just if one of its minutes has been counted" (visits: LateVisits) {
  set_time_limit(5m)
  play(visits.map(late => :visit(late.visit())))
}

// The same, where each entry that has a reason is a missed session.
type LateEntries = List<(LateVisit, Reason?)> where 8 <= it.size <= 16

test "no minute is shared by sessions that were given or missed" (entries: LateEntries) {
  set_time_limit(5m)
  play(entries.map(((late, why)) => {
    visit = late.visit()
    reason = why else return :visit(visit)
    :miss(Miss {
      care: visit.care,
      day: visit.day,
      start: visit.start,
      minutes: visit.minutes,
      reason,
    })
  }))
}

// The same minutes again, for either child, and mostly from one account. Pat is a parent of both
// children, and Sam only of Ann.
type GroupVisits = List<(LateVisit, Which, Which?)> where 8 <= it.size <= 16

test "a session is grouped with just the children who shared a minute of it" (visits: GroupVisits) {
  set_time_limit(5m)
  logged: List<Action> = visits.map(((late, student, account)) => :visit(Visit {
    ..late.visit(),
    care: late.care else Care { student, service: 0 },
    account: account else 0,
  }))

  first: List<Action> = [:relink(Link { parent: 0, student: 0 })]
  last: List<Action> = [:search(Choice { student: 0 }), :search(Choice { student: 1, from: 14 })]
  play(first + logged + last)
}

// These all happen to one week of Bo's occupational therapy, so that they meet.
type Weekday = Int where 0 <= it <= 4
type Hour = Int where 8 <= it <= 15
type PartOfHour = Int where 1 <= it <= 40

type WeekEvent =
  | miss(Weekday, Hour, PartOfHour, Reason)
  | give(Weekday, Hour, PartOfHour)
  | make_up(Hour, PartOfHour)
  | toggle(Which, Weekday)
  | transfer(Which, FewWeekly)
  | remove_oldest_miss

type WeekEvents = List<WeekEvent> where 8 <= it.size <= 16

fn WeekEvent.action(self) -> Action {
  care = bo_occupational
  match self {
    :miss(day, hour, minutes, reason) =>
      :miss(Miss { care, day, start: hour * 60, minutes, reason })
    :give(day, hour, minutes) => :visit(Visit { care, day, start: hour * 60, minutes })
    :make_up(hour, minutes) =>
      :visit(Visit { care, day: 14, start: hour * 60, minutes, makeup_for: 0 })
    :toggle(school, day) => :toggle(DayOff { school, day })
    :transfer(school, weekly) => :plan(Plan { care, school, weekly, ends: (0, 0) })
    :remove_oldest_miss => :remove_oldest_miss
  }
}

test "what's excused, owed and unexplained follows the week as it stands" (events: WeekEvents) {
  set_time_limit(5m)
  first: List<WeekEvent> = [:miss(0, 8, 20, :student_refused), :miss(1, 8, 20, :therapist_absent)]
  play((first + events).map(event => event.action()))
}

type Searches = List<(Choice, Typo)> where 4 <= it.size <= 8

test "a report has just the rows that were asked for, or names the typo" (searches: Searches) {
  set_time_limit(5m)
  play(searches.flat_map(((choice, typo)) => [:search(choice), :mistype(choice, typo)]))
}

test "`reasons` is a stray name to every report but the CSV" {
  values: List<Text> = ["", "true", "false", "maybe"]
  choice = each(Choice {}, Choice { from: 7, to: 0 })
  play(values.map(value => :mistype(choice, :stray("reasons", value))))
}

// A generated history only meets some of these by chance.
test "the ledger agrees with the model as plans end, weeks end and credits shrink" {
  set_time_limit(120s)
  play([
    // A plan that has ended takes a makeup but no session, and one of no minutes the reverse.
    :visit(Visit { care: ann_speech, day: 14, minutes: 10 }),
    :visit(Visit { care: ann_speech, day: 14, minutes: 40, makeup_for: 1 }),
    :visit(Visit { care: bo_speech, day: 7, minutes: 10 }),
    :visit(Visit { care: bo_speech, day: 14, minutes: 10, makeup_for: 1 }),
    // The credit follows a closure, a transfer in the middle of a plan, and a plan of no minutes.
    :toggle(DayOff { school: 1, day: 8 }),
    :plan(Plan { care: ann_speech, school: 0, weekly: 50, ends: (1, 1) }),
    :plan(Plan { care: bo_occupational, school: 1, weekly: 45, ends: (1, 2) }),
    :search(Choice { school: 1, service: 0, from: 9, to: 14 }),
    :plan(Plan { care: ann_speech, school: 0, weekly: 0, ends: (0, 2) }),
    // The week in progress takes sessions up to today, and is reported once its Sunday is over.
    :visit(Visit { care: bo_occupational, day: 21, minutes: 20 }),
    :visit(Visit { care: bo_occupational, day: 22, minutes: 20 }),
    :skip_to(27),
    :search(Choice { from: 21 }),
    :visit(Visit { care: bo_occupational, day: 27, minutes: 15 }),
    :visit(Visit { care: bo_occupational, day: 27, minutes: 5, makeup_for: 3 }),
    :skip_to(28),
    :visit(Visit { care: bo_occupational, day: 28, minutes: 25, makeup_for: 3 }),
    :crash,
    :remove_oldest,
    :search(Choice { student: 1, from: 27 }),
  ])
}

test "the ledger agrees with the model as parents gain and lose children" {
  set_time_limit(120s)
  play([
    :visit(Visit { care: ann_speech, day: 0, minutes: 10 }),
    :visit(Visit { care: bo_speech, day: 7, minutes: 20 }),
    :miss(Miss { care: ann_speech, day: 2, minutes: 10, reason: :student_absent }),
    :miss(Miss { care: bo_occupational, day: 8, minutes: 20, reason: :school_event }),
    :relink(Link { parent: 0, student: 0 }),
    :search(Choice { student: 1 }),
    :relink(Link { parent: 1, student: 0 }),
    :relink(Link { parent: 0, student: 1 }),
  ])
}
