// Days, weeks and times of day. A week runs from Monday to Sunday, and school is open from Monday
// to Friday.
import time { Date, TimeOfDay }

// Postgres has no year 0.
pub type Day = Date where it.year >= 1, "can't be in the year 0"

// A week is named by its Monday.
pub type Week = Day where it.weekday() == 1, "must be a Monday"

pub type OpenDays = Int where 0 <= it <= 5

pub spec fn is_in_week(day: Date, week: Week) -> Bool {
  week.day_number() <= day.day_number() < week.day_number() + 7
}

pub fn week_of(day: Day) -> Week {
  claim is_in_week(day, result)

  day.monday()
}

// Returns each week from `first` to `last`, including both.
pub fn weeks(first: Week, last: Week) -> List<Week> {
  claim every week: Week {
    result.has(week) == (first.day_number() <= week.day_number() <= last.day_number())
  }

  // They're in order, with none twice.
  claim every at in 1..result.size { result[at - 1].day_number() < result[at].day_number() }

  first.through(last).filter_map(date => Week.of(date))
}

// `closures` may be in any order, repeat a day, and have days of other weeks.
pub fn open_days(week: Week, closures: [Day]) -> OpenDays {
  claim result == range_list(0, 5).count(offset => {
    closures.all(closed => closed.day_number() != week.day_number() + offset)
  })

  [0, 1, 2, 3, 4].count(offset => not closures.any(day => time.days_between(week, day) == offset))
}

// Whether `day` is one of the days that `open_days` counts.
pub fn is_open_day(day: Day, week: Week, closures: [Day]) -> Bool {
  claim result
    == (week.day_number() <= day.day_number() < week.day_number() + 5
      and closures.all(closed => closed.day_number() != day.day_number()))

  0 <= time.days_between(week, day) < 5 and not closures.has(day)
}

// Clock changes are ignored, so every day has this many.
pub const minutes_in_day = 24 * 60

pub type MinuteOfDay = Int where 0 <= it < minutes_in_day

// A time on the district's clock, which is written as HH:MM. `minute` counts from midnight.
pub data ClockTime { minute: MinuteOfDay }

pub ClockTime is Shown {
  fn text(self) -> Text { "{(@minute / 60).zero_pad(2)}:{(@minute % 60).zero_pad(2)}" }
}

pub ClockTime is FromText {
  misfit = "must be a time from 00:00 to 23:59, as HH:MM"

  fn read(text: Str) -> ClockTime? {
    if text.size == "HH:MM".size { clock_time(text) } else { none }
  }

  // Postgres adds the seconds, which are always zero.
  fn read_saved(text: Str) -> ClockTime? { clock_time(text) }
}

fn clock_time(text: Str) -> ClockTime? {
  parsed = try TimeOfDay.parse(text)
  ClockTime { minute: Int(parsed.hour) * 60 + parsed.minute }
}
