// The weeks that have ended and are still short, for coordinators and the state report.
import csv
import filters
import server/db { Page }
import server/db_query
import server/http
import server/sheets
import server/verbs { Verbs }
import ./access { Coordinator, WeekRow }
import ./inputs { Paging }
import ./local_time
import ./progress { Search }

pub fn add_routes(edit router: http.Router<Text>) {
  router.read("GET /shortfalls", list_shortfalls)
  router.with(http.Options { time_limit: 120s, priority: :low }, group => {
    group.read("GET /shortfalls.csv", download_shortfalls)
  })
}

fn shortfalls(coordinator: Coordinator, search: Search) -> db_query.Query {
  has_ended = filters.compare("week", :less, :date(local_time.this_week()))
  is_short = filters.compare("shortfall", :greater, :int(0))
  access.district_weeks(coordinator, search.and_also(:all_of([has_ended, is_short])))
}

fn list_shortfalls(coordinator: Coordinator, search: Search, paging: Paging) -> Page<WeekRow> {
  shortfalls(coordinator, search).page<WeekRow>(paging.page())
}

// The file is built in full before any of it is sent, so a failure can't leave a report that looks
// complete and isn't.
fn download_shortfalls(coordinator: Coordinator, search: Search) -> http.Response {
  var sheet = csv.Writer.for_people(',')
  sheet.write_row([
    "week", "school", "student_number", "student_name", "service", "weekly_minutes", "open_days",
    "required", "delivered", "credited", "shortfall",
  ])

  db.each_batch(shortfalls(coordinator, search).select<WeekRow>(), rows => {
    for row in rows {
      sheet.write_row([
        "{row.week}",
        row.school_name,
        row.student_number,
        row.student_name,
        row.service,
        "{row.weekly_minutes}",
        "{row.open_days}",
        "{row.required}",
        "{row.delivered}",
        "{row.credited}",
        "{row.shortfall}",
      ])
    }
  })

  sheets.download("shortfalls.csv", sheet)
}
