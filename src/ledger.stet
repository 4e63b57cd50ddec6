// The ledger has a line for each week of each mandate, so a week in which nothing was logged still
// has its shortfall. Only this module writes the lines. It never adjusts one, but works it out
// again from the week's facts, in the transaction that changed them.
import sql { Row }
import server/db { Tx }
import ./access
import ./calendar { OpenDays, Week }
import ./minutes { Balance, WeeklyMinutes }

pub data Key is Row { student_id: Int, service: Text, week: Week }

// What a mandate says of one week.
pub data Terms is Row { key: Key, school_id: Int, weekly_minutes: WeeklyMinutes }

data Line is Row { terms: Terms, open_days: OpenDays, balance: Balance }

// Writes the line for each of these weeks, in place of any that it had.
pub fn settle(edit tx: Tx, weeks: [Terms]) {
  lines = weeks.map(terms => Line {
    terms,
    open_days: calendar.open_days(terms.key.week, []),
    balance: minutes.balance(terms.key.week, terms.weekly_minutes, [], []),
  })

  _ = tx.insert_all(access.whole_ledger(), lines, on_conflict: """
    (student_id, service, week) do update set
      school_id = excluded.school_id, weekly_minutes = excluded.weekly_minutes,
      open_days = excluded.open_days, required = excluded.required, delivered = excluded.delivered,
      credited = excluded.credited, uncredited = excluded.uncredited, shortfall = excluded.shortfall
    """)
}
