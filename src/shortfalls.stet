// The weeks that have ended and are still short, for coordinators and the state report.
import csv
import server/db { Page }
import server/http
import server/sheets
import server/verbs { Verbs }
import ./access { Coordinator, WeekRow }
import ./inputs { Paging }
import ./progress { Search }
import ./reports

pub fn add_routes(edit router: http.Router<Text>) {
  router.read("GET /shortfalls", list_shortfalls)
  router.with(http.Options { time_limit: 120s, priority: :low }, group => {
    group.read("GET /shortfalls.csv", download_shortfalls)
  })
}

fn list_shortfalls(
  coordinator: Coordinator,
  request: http.Request,
  search: Search,
  paging: Paging,
) -> Page<WeekRow> {
  query = reports.ended_weeks_with(:shortfall, coordinator, request, search, paging)
  query.page<WeekRow>(paging.page())
}

// A Bool in a query would take other spellings too, such as 1.
type TrueOrFalse = Text where it == "true" or it == "false", "must be true or false"

// The state's program reads the file, so it only gets more columns on request.
data Extras is http.Query { reasons: TrueOrFalse? = none }

// The file's columns, in order. Each one's name is its heading.
table Column     | needs_reasons: Bool {
  week           | false
  school         | false
  student_number | false
  student_name   | false
  service        | false
  weekly_minutes | false
  open_days      | false
  required       | false
  delivered      | false
  credited       | false
  shortfall      | false
  excused        | true
  owed           | true
  unexplained    | true
}

fn Column.fill(self, edit cell: Text, row: WeekRow) {
  cell.clear()
  match self {
    :week => cell.add("{row.week}")
    :school => cell.add(row.school_name)
    :student_number => cell.add(row.student_number)
    :student_name => cell.add(row.student_name)
    :service => cell.add(row.service)
    :weekly_minutes => cell.add_int(row.weekly_minutes)
    :open_days => cell.add_int(row.open_days)
    :required => cell.add_int(row.required)
    :delivered => cell.add_int(row.delivered)
    :credited => cell.add_int(row.credited)
    :shortfall => cell.add_int(row.shortfall)
    :excused => cell.add_int(row.excused)
    :owed => cell.add_int(row.owed)
    :unexplained => cell.add_int(row.unexplained)
  }
}

// The file is built in full before any of it is sent, so a failure can't leave a report that looks
// complete and isn't.
fn download_shortfalls(
  coordinator: Coordinator,
  request: http.Request,
  search: Search,
  extras: Extras,
) -> http.Response {
  query = reports.ended_weeks_with(:shortfall, coordinator, request, search, extras)
  has_reasons = extras.reasons == some("true")
  columns = Column.all.filter(column => has_reasons or not column.needs_reasons)

  var sheet = csv.Writer.for_people(',')
  sheet.write_row(columns.map(column => column.name))

  // Every row uses the same cells, since making new ones slows a large report by a tenth.
  var cells = columns.map(_ => Text())
  db.each_batch(query.select<WeekRow>(), rows => {
    for row in rows {
      for at, column in columns { column.fill(edit cells[at], row) }
      sheet.write_row(cells)
    }
  })

  sheets.download("shortfalls.csv", sheet)
}
