// How each week compares with its mandate, and its sessions, both given and missed.
import filters { Filter }
import format { Flat }
import json { Json }
import server/db { Page, Tx }
import server/http
import server/verbs { Verbs }
import ./access { MissedRow, SessionRow, Viewer, WeekRow }
import ./calendar { Day }
import ./groups { Groupmate }
import ./inputs { Paging, Service }
import ./local_time

pub fn add_routes(edit router: http.Router<Text>) {
  router.read("GET /weeks", list_weeks)
  router.read("GET /missed-sessions", list_missed)

  // If one account enters a whole district's sessions, a page can have millions of names.
  router.with(http.Options { cpu: 2s }, group => group.query("GET /sessions", list_sessions))
}

// `from` and `to` may be any days, and stand for the whole weeks that they're in.
pub data Search is http.Query {
  student_id: Int? = none,
  school_id: Int? = none,
  service: Service? = none,
  from: Day? = none,
  to: Day? = none,
}

pub fn Search.and_also(self, take condition: Filter) -> Filter {
  var all: List<Filter> = [condition]
  if @student_id is some(id) { all.push(filters.compare("student_id", :equal, :int(id))) }
  if @school_id is some(id) { all.push(filters.compare("school_id", :equal, :int(id))) }
  if @service is some(name) { all.push(filters.compare("service", :equal, :text(name))) }
  if @from is some(day) {
    all.push(filters.compare("week", :at_least, :date(day.monday())))
  }

  if @to is some(day) { all.push(filters.compare("week", :at_most, :date(day))) }
  :all_of(all)
}

fn list_weeks(viewer: Viewer, search: Search, paging: Paging) -> Page<WeekRow> {
  has_begun = filters.compare("week", :at_most, :date(local_time.this_week()))
  access.visible_weeks(viewer, search.and_also(has_begun)).page<WeekRow>(paging.page())
}

data ListedSession is Json { session: Flat<SessionRow>, grouped_with: List<Groupmate> }

fn list_sessions(
  viewer: Viewer,
  edit tx: Tx,
  search: Search,
  paging: Paging,
) -> Page<ListedSession> {
  filter = search.and_also(filters.everything())
  page = access.visible_sessions(viewer, filter).page_in<SessionRow>(edit tx, paging.page())
  var items = List<ListedSession>()
  for at, grouped_with in take groups.load(edit tx, viewer, page.items) {
    items.push(ListedSession { session: Flat(page.items[at]), grouped_with })
  }

  Page { items, next: page.next }
}

fn list_missed(viewer: Viewer, search: Search, paging: Paging) -> Page<MissedRow> {
  filter = search.and_also(filters.everything())
  access.visible_missed(viewer, filter).page<MissedRow>(paging.page())
}
