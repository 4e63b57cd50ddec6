// The time that a session takes up, whether it was given or missed. Nothing here counts toward a
// week, or uses the database.
import sql { Row }
import ./calendar { ClockTime, Day, Week }
import ./minutes { SessionMinutes }

pub data Slot is Row { date: Day, start: ClockTime, minutes: SessionMinutes }

pub spec fn Slot.takes_up(self, day: Day, minute: Int) -> Bool {
  @date == day and @start.minute <= minute < @start.minute + @minutes
}

fn Slot.end(self) -> Int { @start.minute + @minutes }

pub fn Slot.ends_by_midnight(self) -> Bool { @end() <= calendar.minutes_in_day }

pub fn Slot.shares_a_minute(self, other: Slot) -> Bool {
  claim result == any minute: Int { @takes_up(@date, minute) and other.takes_up(@date, minute) }

  last_start = max(@start.minute, other.start.minute)
  first_end = min(@end(), other.end())

  // If they share any minute, they share this one.
  prove if last_start < first_end {
    @takes_up(@date, last_start) and other.takes_up(other.date, last_start)
  }

  last_start < first_end and @date == other.date
}

// A stored session, given or missed, that a new one mustn't repeat. `start` is none if it's from
// before starts were recorded.
pub data Booking is Row { date: Day, start: ClockTime?, minutes: SessionMinutes, makeup_for: Week? }

spec fn Booking.takes_up(self, day: Day, minute: Int) -> Bool {
  @date == day and @start is some(start) and start.minute <= minute < start.minute + @minutes
}

// Whether a session in this slot would count again what `booked` already does.
fn Slot.repeats(self, makeup_for: Week?, booked: Booking) -> Bool {
  claim if booked.start is not none {
    result == any minute: Int { @takes_up(@date, minute) and booked.takes_up(@date, minute) }
  }

  if booked.start is some(start) {
    return @shares_a_minute(Slot { date: booked.date, start, minutes: booked.minutes })
  }

  // With no start to go by, only an identical makeup is taken for the same session.
  makeup_for is not none
    and makeup_for == booked.makeup_for
    and @date == booked.date
    and @minutes == booked.minutes
}

pub fn is_already_logged(new: Slot, makeup_for: Week?, bookings: [Booking]) -> Bool {
  // Whichever weeks they count toward, a session that's let in has its minutes to itself.
  claim if not result {
    every day: Day, minute: Int {
      if new.takes_up(day, minute) {
        every booked in bookings { not booked.takes_up(day, minute) }
      }
    }
  }

  // No session is turned away unless it repeats one.
  claim if result {
    any booked in bookings { new.repeats(makeup_for, booked) }
  }

  bookings.any(booked => new.repeats(makeup_for, booked))
}
