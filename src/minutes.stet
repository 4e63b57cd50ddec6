// The ledger's arithmetic, for one child and one service. Nothing here uses the database.
import format { Flat }
import json { Json }
import sql { Row }
import ./calendar { Day, OpenDays, Week, is_in_week, week_of }

// No session is longer than a day, and no mandate asks for more than a week has.
pub type SessionMinutes = Int where 1 <= it <= 24 * 60
pub type WeeklyMinutes = Int where 0 <= it <= 7 * 24 * 60

// A session that was given, so its minutes count toward a week.
pub data Session { date: Day, minutes: SessionMinutes, makeup_for: Week? = none }
pub Session is Row

// Why a session was missed. A reason is either the child's or the district's.
pub table Reason   | is_childs: Bool {
  student_absent   | true
  student_refused  | true
  therapist_absent | false
  school_event     | false
}

pub Reason is Json
pub Reason is Row

pub data MissedSession { date: Day, minutes: SessionMinutes, reason: Reason }
pub MissedSession is Row

// Where one week stands. `uncredited` is what its makeups gave beyond its shortfall.
pub data Balance { required: Int, delivered: Int, credited: Int, uncredited: Int, shortfall: Int }
pub Balance is Json
pub Balance is Row

pub fn required_minutes(weekly: WeeklyMinutes, open_days: OpenDays) -> WeeklyMinutes {
  claim (result - 1) * 5 < weekly * open_days <= result * 5

  // A child is owed the whole mandate in a full week, and closures never add to it.
  claim result <= weekly and if open_days == 5 { result == weekly }

  // Rounding never lets the district off a week in which school was open.
  claim (result == 0) == (weekly == 0 or open_days == 0)

  (weekly * open_days).ceil_div(5)
}

fn Session.delivered_in(self, week: Week) -> Int {
  if @makeup_for is none and week_of(@date) == week { @minutes } else { 0 }
}

fn Session.made_up_for(self, week: Week) -> Int {
  if @makeup_for == some(week) { @minutes } else { 0 }
}

// `sessions` may have those of other weeks too. The credit is worked out from all of them each
// time, so the order in which they were logged doesn't matter.
pub fn balance(week: Week, weekly: WeeklyMinutes, closures: [Day], sessions: [Session]) -> Balance {
  claim result.required == required_minutes(weekly, calendar.open_days(week, closures))
  claim result.delivered == sessions.sum(session => {
    if session.makeup_for is none and is_in_week(session.date, week) { session.minutes } else { 0 }
  })

  claim result.credited + result.uncredited == sessions.sum(session => {
    if session.makeup_for == some(week) { session.minutes } else { 0 }
  })

  // Even together, a week's makeups never credit more than it was short.
  claim 0 <= result.credited <= max(result.required - result.delivered, 0)

  // No missing minute is hidden, and none is reported that has been made up.
  claim result.shortfall == max(result.required - result.delivered - result.credited, 0)
  claim result.uncredited >= 0 and if result.uncredited > 0 { result.shortfall == 0 }

  required = required_minutes(weekly, calendar.open_days(week, closures))
  delivered = sessions.sum(session => session.delivered_in(week))
  made_up = sessions.sum(session => session.made_up_for(week))
  unmet = max(required - delivered, 0)
  credited = min(made_up, unmet)
  Balance {
    required,
    delivered,
    credited,
    uncredited: made_up - credited,
    shortfall: unmet - credited,
  }
}

// The parts of a week's shortfall that have a reason. `excused` has one of the child's, and
// `explained` one of the district's.
pub data Accounted { excused: Int, explained: Int }
pub Accounted is Row

// The minutes missed on that week's open school days, for any of these reasons.
spec fn missed_for(reasons: [Reason], week: Week, closures: [Day], missed: [MissedSession]) -> Int {
  missed.sum(session => {
    day = session.date.day_number()
    was_open = week.day_number() <= day < week.day_number() + 5
      and closures.all(closed => closed.day_number() != day)
    if was_open and reasons.has(session.reason) { session.minutes } else { 0 }
  })
}

// `missed` may have those of other weeks and of closed days too, which count for nothing.
pub fn account_for(
  shortfall: Int,
  week: Week,
  closures: [Day],
  missed: [MissedSession],
) -> Accounted {
  require shortfall >= 0

  spec childs = missed_for([:student_absent, :student_refused], week, closures, missed)
  spec districts = missed_for([:therapist_absent, :school_event], week, closures, missed)
  claim result.excused == min(childs, shortfall)
  claim result.explained == min(districts, shortfall - result.excused)

  // No minute is accounted for twice, or that isn't missing.
  claim result.excused >= 0 and result.explained >= 0
  claim result.excused + result.explained <= shortfall

  // The district can't let itself off.
  claim if missed.all(session => session.reason is :therapist_absent | :school_event) {
    result.excused == 0
  }

  by_child = missed.sum(session => session.counted_in(week, closures, is_childs: true))
  by_district = missed.sum(session => session.counted_in(week, closures, is_childs: false))
  excused = min(by_child, shortfall)
  Accounted { excused, explained: min(by_district, shortfall - excused) }
}

fn MissedSession.counted_in(self, week: Week, closures: [Day], is_childs: Bool) -> Int {
  is_counted = @reason.is_childs == is_childs and calendar.is_open_day(@date, week, closures)
  if is_counted { @minutes } else { 0 }
}

// A week's balance as a reply shows it.
pub data Standing { balance: Flat<Balance>, excused: Int, owed: Int, unexplained: Int }
pub Standing is Json

pub fn standing(figures: Balance, accounted: Accounted) -> Standing {
  claim result.balance.value == figures and result.excused == accounted.excused
  claim result.excused + result.owed == figures.shortfall
  claim result.unexplained + accounted.explained == result.owed

  owed = figures.shortfall - accounted.excused
  Standing {
    balance: Flat(figures),
    excused: accounted.excused,
    owed,
    unexplained: owed - accounted.explained,
  }
}

// The one week that a session counts toward.
pub fn Session.week(self) -> Week {
  claim if @makeup_for is some(named) { result == named } else { is_in_week(@date, result) }

  @makeup_for else week_of(@date)
}

pub type MakeupRefusal = week_not_over | no_shortfall

// Returns why a makeup given on `date` can't name `week`, which is `shortfall` minutes short.
pub fn makeup_refusal(date: Day, week: Week, shortfall: Int) -> MakeupRefusal? {
  claim (result is none) == (date.day_number() >= week.day_number() + 7 and shortfall > 0)

  if week >= week_of(date) { :week_not_over } else if shortfall <= 0 { :no_shortfall } else { none }
}

// Adding a session adds all of its minutes to its own week, and changes no other.
pub proof fn a_session_counts_once(
  week: Week,
  weekly: WeeklyMinutes,
  closures: [Day],
  sessions: [Session],
  added: Session,
) {
  require sessions.size < Size.max_items()

  spec without = balance(week, weekly, closures, sessions)
  spec with_it = balance(week, weekly, closures, sessions + [added])
  claim if week != added.week() { with_it == without }
  claim if week == added.week() and added.makeup_for is none {
    with_it.delivered == without.delivered + added.minutes
  }

  claim if week == added.week() and added.makeup_for is not none {
    with_it.delivered == without.delivered
      and with_it.credited == without.credited + min(added.minutes, without.shortfall)
  }
}

// Whatever lowers a week's shortfall, as a makeup does, pays off what's owed before what's excused.
pub proof fn owed_is_paid_first(
  shortfall: Int,
  paid: Int,
  week: Week,
  closures: [Day],
  missed: [MissedSession],
) {
  require 0 <= paid <= shortfall

  spec owed_before = shortfall - account_for(shortfall, week, closures, missed).excused
  spec owed_after = shortfall - paid - account_for(shortfall - paid, week, closures, missed).excused
  claim owed_after == max(owed_before - paid, 0)
}
