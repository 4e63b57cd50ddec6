// Who shared a session. That's worked out from the sessions each time they're listed, and is never
// stored, so it can't change a week or get a session refused.
import json { Json }
import time { Date }
import server/db { Tx }
import ./access { Attendance, SessionRow, Viewer }

pub data Groupmate is Json { student_id: Int, student_name: Text }

// Returns the other students in each of these sessions, as far as the viewer may see them.
pub fn load(edit tx: Tx, viewer: Viewer, sessions: [SessionRow]) -> List<List<Groupmate>> {
  by_date = load_nearby(edit tx, viewer, sessions.map(session => session.id))
  sessions.map(session => {
    if session.start is none { return [] }
    nearby = by_date.get(session.date) else []
    own = nearby.first_where(it => it.id == session.id) else panic("a session is near itself")
    groupmates(own, nearby)
  })
}

// For each account, service and date of these sessions, this finds all that were given between the
// first one's start and the last one's end. So a large group is read once, and not for each member.
fn load_nearby(edit tx: Tx, viewer: Viewer, session_ids: [Int]) -> Map<Date, List<Attendance>> {
  visible = access.visible_attendance(viewer).rows<Attendance>()
  rows = tx.all<Attendance>("""
    with span as (
      select account_id, service, date, min(start) as first_start, max(start + minutes) as last_end
      from {visible} where id = any({session_ids}) group by account_id, service, date)
    select id, student_id, student_name, account_id, service, date, start, minutes
    from {visible} join span using (account_id, service, date)
    where start < last_end and first_start < start + minutes
    """)
  rows.group_by(row => row.date)
}

spec fn is_during(session: Attendance, day: Date, minute: Int) -> Bool {
  session.date == day and session.start <= minute < session.start + session.minutes
}

spec fn have_a_minute_in_common(own: Attendance, other: Attendance) -> Bool {
  any minute: Int {
    is_during(own, own.date, minute) and is_during(other, own.date, minute)
  }
}

fn was_shared(own: Attendance, other: Attendance) -> Bool {
  claim result
    == (have_a_minute_in_common(own, other)
      and own.student_id != other.student_id
      and own.account_id == other.account_id
      and own.service == other.service)

  last_start = max(own.start, other.start)
  first_end = min(own.start + own.minutes, other.start + other.minutes)

  // If they share any minute, they share this one.
  prove if last_start < first_end {
    is_during(own, own.date, last_start) and is_during(other, other.date, last_start)
  }

  last_start < first_end
    and own.student_id != other.student_id
    and own.account_id == other.account_id
    and own.service == other.service
    and own.date == other.date
}

// `others` may be in any order, and have any sessions, including `own`.
fn groupmates(own: Attendance, others: [Attendance]) -> List<Groupmate> {
  claim every student_id: Int {
    result.any(mate => mate.student_id == student_id)
      == others.any(other => other.student_id == student_id and was_shared(own, other))
  }

  // They're in order, with none twice.
  claim every at in 1..result.size { result[at - 1].student_id < result[at].student_id }

  // Nobody is named who wasn't there, or under another child's name.
  claim every mate in result {
    any other in others {
      other.student_id == mate.student_id
        and other.student_name == mate.student_name
        and have_a_minute_in_common(own, other)
    }
  }

  var mates = others
    .filter(other => was_shared(own, other))
    .map(other => Groupmate { student_id: other.student_id, student_name: other.student_name })
  mates.sort_by(mate => mate.student_id)
  mates.dedup_by(mate => mate.student_id)
  mates
}
