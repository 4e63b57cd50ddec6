// The weeks that have ended and are still short, for coordinators and the state report.
import csv
import server/db { Page }
import server/http
import server/sheets
import server/verbs { Verbs }
import ./access { Coordinator, WeekRow }
import ./inputs { Paging }
import ./progress { Search }
import ./reports

pub fn add_routes(edit router: http.Router<Text>) {
  router.read("GET /shortfalls", list_shortfalls)
  router.with(http.Options { time_limit: 120s, priority: :low }, group => {
    group.read("GET /shortfalls.csv", download_shortfalls)
  })
}

fn list_shortfalls(
  coordinator: Coordinator,
  request: http.Request,
  search: Search,
  paging: Paging,
) -> Page<WeekRow> {
  query = reports.ended_weeks_with(:shortfall, coordinator, request, search, paging)
  query.page<WeekRow>(paging.page())
}

// A Bool in a query would take other spellings too, such as 1.
type TrueOrFalse = Text where it == "true" or it == "false", "must be true or false"

// The state's program reads the file, so it only gets more columns on request.
data Extras is http.Query { reasons: TrueOrFalse? = none }

// The file is built in full before any of it is sent, so a failure can't leave a report that looks
// complete and isn't.
fn download_shortfalls(
  coordinator: Coordinator,
  request: http.Request,
  search: Search,
  extras: Extras,
) -> http.Response {
  has_reasons = extras.reasons == some("true")
  query = reports.ended_weeks_with(:shortfall, coordinator, request, search, extras)

  var sheet = csv.Writer.for_people(',')
  var headings: List<Text> = [
    "week", "school", "student_number", "student_name", "service", "weekly_minutes", "open_days",
    "required", "delivered", "credited", "shortfall",
  ]
  if has_reasons { headings += ["excused", "owed", "unexplained"] }
  sheet.write_row(headings)

  db.each_batch(query.select<WeekRow>(), rows => {
    for row in rows {
      var cells: List<Text> = [
        "{row.week}",
        row.school_name,
        row.student_number,
        row.student_name,
        row.service,
        "{row.weekly_minutes}",
        "{row.open_days}",
        "{row.required}",
        "{row.delivered}",
        "{row.credited}",
        "{row.shortfall}",
      ]
      if has_reasons {
        cells += ["{row.excused}", "{row.owed}", "{row.unexplained}"]
      }

      sheet.write_row(cells)
    }
  })

  sheets.download("shortfalls.csv", sheet)
}
