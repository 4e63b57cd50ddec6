// Who shared a session. That's worked out from the sessions each time they're listed, and is never
// stored, so it can't change a week or get a session refused.
import json { Json }
import time { Date }
import server/db { Tx }
import ./access { Attendance, SessionRow, Viewer }

pub data Groupmate is Json { student_id: Int, student_name: Text }

// Returns the other students in each of these sessions, as far as the viewer may see them.
pub fn load(edit tx: Tx, viewer: Viewer, sessions: [SessionRow]) -> List<List<Groupmate>> {
  by_date = load_nearby(edit tx, viewer, sessions.map(session => session.id))
  sessions.map(session => {
    if session.start is none { return [] }
    nearby = by_date.get(session.date) else []
    own = nearby.first_where(it => it.id == session.id) else panic("a session is near itself")
    groupmates(own, nearby)
  })
}

// For each account, service and date of these sessions, this finds all that were given between the
// first one's start and the last one's end. So a large group is read once, and not for each member.
fn load_nearby(edit tx: Tx, viewer: Viewer, session_ids: [Int]) -> Map<Date, List<Attendance>> {
  visible = access.visible_attendance(viewer).rows<Attendance>()

  // A time of day would wrap around at midnight, so this compares the intervals since 00:00.
  rows = tx.all<Attendance>("""
    with span as (
      select account_id, service, date, min(start::interval) as first_start,
        max(start::interval + minutes * interval '1 minute') as last_end
      from {visible} where id = any({session_ids}) group by account_id, service, date)
    select id, student_id, student_name, account_id, service, date, start, minutes
    from {visible} join span using (account_id, service, date)
    where start::interval < last_end
      and first_start < start::interval + minutes * interval '1 minute'
    """)
  rows.group_by(row => row.slot.date)
}

spec fn have_a_minute_in_common(own: Attendance, other: Attendance) -> Bool {
  any minute: Int {
    own.slot.takes_up(own.slot.date, minute) and other.slot.takes_up(own.slot.date, minute)
  }
}

fn was_shared(own: Attendance, other: Attendance) -> Bool {
  claim result
    == (have_a_minute_in_common(own, other)
      and own.student_id != other.student_id
      and own.account_id == other.account_id
      and own.service == other.service)

  own.slot.shares_a_minute(other.slot)
    and own.student_id != other.student_id
    and own.account_id == other.account_id
    and own.service == other.service
}

// `others` may be in any order, and have any sessions, including `own`.
fn groupmates(own: Attendance, others: [Attendance]) -> List<Groupmate> {
  claim every student_id: Int {
    result.any(mate => mate.student_id == student_id)
      == others.any(other => other.student_id == student_id and was_shared(own, other))
  }

  // They're in order, with none twice.
  claim every at in 1..result.size { result[at - 1].student_id < result[at].student_id }

  // Nobody is named who wasn't there, or under another child's name.
  claim every mate in result {
    any other in others {
      other.student_id == mate.student_id
        and other.student_name == mate.student_name
        and have_a_minute_in_common(own, other)
    }
  }

  var mates = others
    .filter(other => was_shared(own, other))
    .map(other => Groupmate { student_id: other.student_id, student_name: other.student_name })
  mates.sort_by(mate => mate.student_id)
  mates.dedup_by(mate => mate.student_id)
  mates
}
