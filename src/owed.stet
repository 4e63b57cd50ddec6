// What the district still has to make up to each child, for therapists to work from.
import json { Json }
import sql { Row }
import time { Date }
import server/db { Page, Tx }
import server/http
import server/verbs { Verbs }
import ./access { Therapist, WeekRow }
import ./inputs { Paging }
import ./progress { Search }
import ./reports

pub fn add_routes(edit router: http.Router<Text>) { router.read("GET /owed", list_owed) }

// A page sorts all of its columns the same way, so `minus_owed` is what puts the largest first.
data Total is Row {
  student_id: Int,
  student_number: Text,
  student_name: Text,
  service: Text,
  owed: Int,
  minus_owed: Int,
}

data OwedWeek is Json, Row { week: Date, school_id: Int, owed: Int }

data Item is Json {
  student_id: Int,
  student_number: Text,
  student_name: Text,
  service: Text,
  owed: Int,
  weeks: List<OwedWeek>,
}

fn list_owed(
  staff: Therapist,
  request: http.Request,
  search: Search,
  paging: Paging,
) -> Page<Item> {
  weeks = reports.ended_weeks_with(:owed, staff, request, search, paging).rows<WeekRow>()
  db.snapshot(tx => load_page(edit tx, weeks, paging))
}

// The totals are paged, and then only that page's weeks are read. The two have to share a snapshot,
// or a total might not be the sum of its weeks.
fn load_page(edit tx: Tx, weeks: sql.Rows<WeekRow>, paging: Paging) -> Page<Item> {
  totals: sql.Rows<Total> = """
    select student_id, student_number, student_name, service, sum(owed)::bigint as owed,
      -sum(owed)::bigint as minus_owed
    from {weeks} group by student_id, student_number, student_name, service
    """
  page = tx.page<Total>(totals, "minus_owed, student_id, service", paging.page())

  var listed = load_weeks(edit tx, weeks, page.items)
  items = page.items.map(total => Item {
    student_id: total.student_id,
    student_number: total.student_number,
    student_name: total.student_name,
    service: total.service,
    owed: total.owed,
    weeks: listed.swap_remove((total.student_id, total.service))
      else panic("a total has the weeks that it was added up from"),
  })

  Page { items, next: page.next }
}

data Listed is Row { student_id: Int, service: Text, week: OwedWeek }

// Returns the weeks behind each total, oldest first.
fn load_weeks(
  edit tx: Tx,
  weeks: sql.Rows<WeekRow>,
  totals: [Total],
) -> Map<(Int, Text), List<OwedWeek>> {
  student_ids = totals.map(total => total.student_id)
  services = totals.map(total => total.service)
  rows = tx.all<Listed>("""
    select student_id, service, week, school_id, owed from {weeks}
    where (student_id, service) in (
      select * from unnest({student_ids}::bigint[], {services}::text[]))
    order by week
    """)

  var listed = Map<(Int, Text), List<OwedWeek>>()
  for row in rows {
    listed.get_or_insert((row.student_id, row.service), []).push(row.week)
  }

  listed
}
