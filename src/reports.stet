// What /shortfalls, /shortfalls.csv and /owed share. An empty report reads as full compliance, so
// each gets its weeks from here, where a filter that's mistyped is refused.
import filters
import format
import url
import server/db
import server/db_query
import server/http
import server/verbs { HasRole }
import ./access
import ./calendar { Week, week_of }
import ./directory
import ./inputs
import ./local_time
import ./progress { Search }

// What a report is about. Each is named after its column.
pub type Figure = shortfall | owed

// Selects the weeks of a search that have ended with that figure above zero. `_options` is the rest
// of what the route reads from the query string, and any name that neither has is refused.
pub fn ended_weeks_with<rank, Options: http.Query>(
  figure: Figure,
  staff: HasRole<Text, rank>,
  request: http.Request,
  search: Search,
  _options: Options,
) -> db_query.Query {
  this_week = local_time.this_week()
  check_query_names<Options>(request)
  check_from(search, this_week)

  // What this finds is never deleted, so it needn't share a snapshot with the report.
  named = directory.Fields {
    student_id: search.student_id,
    school_id: search.school_id,
    service: search.service,
  }

  directory.check_fields(staff, named, lookup => db.one<Int>(lookup))

  has_ended = filters.compare("week", :less, :date(this_week))
  has_some = filters.compare(figure.name, :greater, :int(0))
  access.district_weeks(staff, search.and_also(:all_of([has_ended, has_some])))
}

const query_names<Input: http.Query>: List<Str> = format.names_of<Input, http.InQuery>()

// The library would skip a name that the route doesn't take.
fn check_query_names<Options: http.Query>(request: http.Request) {
  (_, query) = request.target().cut('?')
  for param in url.parse_query(query else "") {
    is_taken = query_names<Search>.has(param.name) or query_names<Options>.has(param.name)
    inputs.check(param.name, is_taken, "isn't a name that this route takes")
  }
}

// A report that could have no week that has ended would always be empty.
fn check_from(search: Search, this_week: Week) {
  first_week = week_of(search.from else return)
  if search.to is some(last_day) {
    inputs.check("from", first_week <= week_of(last_day), "is in a later week than `to`")
  }

  inputs.check("from", first_week < this_week, "is in a week that hasn't ended")
}
