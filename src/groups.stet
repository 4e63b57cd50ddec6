// Who shared a session. That's worked out from the sessions each time they're listed, and is never
// stored, so it can't change a week or get a session refused.
import json { Json }
import time { Date }
import server/db { Tx }
import ./access { Attendance, SessionRow, Viewer }

pub data Groupmate is Json { student_id: Int, student_name: Text }

// Returns the other students in each of these sessions, as far as the viewer may see them.
pub fn load(edit tx: Tx, viewer: Viewer, sessions: [SessionRow]) -> List<List<Groupmate>> {
  by_date = load_nearby(edit tx, viewer, sessions.map(session => session.id))
  sessions.map(session => {
    if session.start is none { return [] }
    nearby = by_date.get(session.date) else []
    own = nearby.first_where(it => it.id == session.id) else panic("a session is near itself")
    groupmates(own, nearby)
  })
}

// For each account, service and date of these sessions, this finds all that were given between the
// first one's start and the last one's end. So a large group is read once, and not for each member.
fn load_nearby(edit tx: Tx, viewer: Viewer, session_ids: [Int]) -> Map<Date, List<Attendance>> {
  visible = access.visible_attendance(viewer).rows<Attendance>()
  rows = tx.all<Attendance>("""
    with span as (
      select account_id, service, date, min(start) as first_start, max(start + minutes) as last_end
      from {visible} where id = any({session_ids}) group by account_id, service, date)
    select id, student_id, student_name, account_id, service, date, start, minutes
    from {visible} join span using (account_id, service, date)
    where start < last_end and first_start < start + minutes
    """)
  rows.group_by(row => row.date)
}

fn was_shared(own: Attendance, other: Attendance) -> Bool {
  max(own.start, other.start) < min(own.start + own.minutes, other.start + other.minutes)
    and own.student_id != other.student_id
    and own.account_id == other.account_id
    and own.service == other.service
    and own.date == other.date
}

// `others` may be in any order, and have any sessions, including `own`.
fn groupmates(own: Attendance, others: [Attendance]) -> List<Groupmate> {
  var mates = others
    .filter(other => was_shared(own, other))
    .map(other => Groupmate { student_id: other.student_id, student_name: other.student_name })
  mates.sort_by(mate => mate.student_id)
  mates.dedup_by(mate => mate.student_id)
  mates
}
