// The weeks that have ended and are still short, for coordinators and the state report.
import csv
import filters
import server/db { Page }
import server/db_query
import server/http
import server/sheets
import server/verbs { HasRole, Verbs }
import ./access { Coordinator, WeekRow }
import ./calendar { Week, week_of }
import ./directory
import ./inputs { Paging }
import ./local_time
import ./progress { Search }

pub fn add_routes(edit router: http.Router<Text>) {
  router.read("GET /shortfalls", list_shortfalls)
  router.with(http.Options { time_limit: 120s, priority: :low }, group => {
    group.read("GET /shortfalls.csv", download_shortfalls)
  })
}

// The weeks of a search that have ended with that figure above zero.
pub fn ended_weeks_with<rank>(
  figure: Str,
  staff: HasRole<Text, rank>,
  search: Search,
) -> db_query.Query {
  this_week = local_time.this_week()
  check_search(staff, search, this_week)
  has_ended = filters.compare("week", :less, :date(this_week))
  has_some = filters.compare(figure, :greater, :int(0))
  access.district_weeks(staff, search.and_also(:all_of([has_ended, has_some])))
}

// An empty report reads as full compliance, so a filter that couldn't match anything is refused.
// What these find is never deleted, so they needn't share a snapshot with the report.
fn check_search<rank>(staff: HasRole<Text, rank>, search: Search, this_week: Week) {
  if search.from is some(first) and search.to is some(last) {
    inputs.check("from", week_of(first) <= week_of(last), "is in a later week than `to`")
  }

  if search.from is some(first) {
    inputs.check("from", week_of(first) < this_week, "is in a week that hasn't ended")
  }

  named = directory.Fields {
    student_id: search.student_id,
    school_id: search.school_id,
    service: search.service,
  }

  directory.check_fields(staff, named, lookup => db.one<Int>(lookup))
}

fn list_shortfalls(
  coordinator: Coordinator,
  request: http.Request,
  search: Search,
  paging: Paging,
) -> Page<WeekRow> {
  inputs.check_query_names(request, progress.search_names + inputs.paging_names)
  ended_weeks_with("shortfall", coordinator, search).page<WeekRow>(paging.page())
}

// A Bool in a query would take other spellings too, such as 1.
type TrueOrFalse = Text where it == "true" or it == "false", "must be true or false"

// The state's program reads the file, so it only gets more columns on request.
data Extras is http.Query { reasons: TrueOrFalse? = none }

// The file is built in full before any of it is sent, so a failure can't leave a report that looks
// complete and isn't.
fn download_shortfalls(
  coordinator: Coordinator,
  request: http.Request,
  search: Search,
  extras: Extras,
) -> http.Response {
  inputs.check_query_names(request, progress.search_names + ["reasons"])
  has_reasons = extras.reasons == some("true")
  query = ended_weeks_with("shortfall", coordinator, search)

  var sheet = csv.Writer.for_people(',')
  var headings: List<Text> = [
    "week", "school", "student_number", "student_name", "service", "weekly_minutes", "open_days",
    "required", "delivered", "credited", "shortfall",
  ]
  if has_reasons { headings += ["excused", "owed", "unexplained"] }
  sheet.write_row(headings)

  db.each_batch(query.select<WeekRow>(), rows => {
    for row in rows {
      var cells: List<Text> = [
        "{row.week}",
        row.school_name,
        row.student_number,
        row.student_name,
        row.service,
        "{row.weekly_minutes}",
        "{row.open_days}",
        "{row.required}",
        "{row.delivered}",
        "{row.credited}",
        "{row.shortfall}",
      ]
      if has_reasons {
        cells += ["{row.excused}", "{row.owed}", "{row.unexplained}"]
      }

      sheet.write_row(cells)
    }
  })

  sheets.download("shortfalls.csv", sheet)
}
