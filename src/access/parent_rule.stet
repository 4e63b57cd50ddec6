// Why a parent sees only their own children. `reach_of` says whose rows a caller may see,
// `rule_for` turns that into a rule, and `query` gives the rule to each table, where no filter can
// widen it. A claim in main.stet leaves a parent's request no other way to a child's rows.
part of access

// Whose rows a caller may see.
type Reach = district | children_of(Int)

// Returns none for a rank that isn't listed here, so a new one sees nobody until that's decided.
fn reach_of(rank: Int, id: Str) -> Reach? {
  claim (result == some(:district))
    == (rank == therapist_rank or rank == coordinator_rank or rank == admin_rank)
  claim if result is some(:children_of(_)) { rank == parent_rank }

  if rank == therapist_rank or rank == coordinator_rank or rank == admin_rank { return :district }
  if rank != parent_rank { return none }
  :children_of(
    id.strip_prefix(parent_prefix)?.to_int() else panic("sign_in names parents by their ids")
  )
}

// One of the staff, who sees every child, or a parent, who sees their own.
pub check Viewer { caller: SignedIn<Text> }

pub Viewer is verbs.Caller<Text> {
  checks = ["parent or staff"]
  fn admit(take by: SignedIn<Text>, _given: (), edit _tx: verbs.NoDatabase) -> Viewer {
    _ = required_reach(by)
    Viewer { caller: by }
  }
}

fn required_reach(caller: SignedIn<Text>) -> Reach {
  reach_of(caller.role, caller.id) else fail error.forbidden("this role may see no child")
}

// A row passes a parent's rule if a coordinator has listed that parent for the row's student.
fn rule_for(caller: SignedIn<Text>) -> Filter {
  claim if succeeds {
    every parent_ids: List<Int> {
      passes(result, parent_ids) == some(may_see(caller, parent_ids))
    }
  }

  match required_reach(caller) {
    :district => filters.everything()
    :children_of(id) =>
      :exists(filters.Name { text: "guardians" }, filters.compare("parent_id", :equal, :int(id)))
  }
}

// Only a rule can follow this, from the column that has a row's student.
fn to_guardians(student_column: Str) -> db_query.Relation {
  db_query.relation("guardians", student_column, "guardians", "student_id").hidden()
}

fn query(caller: SignedIn<Text>, name: Str, filter: Filter, order: Str) -> db_query.Query {
  from constants

  // No table that it can reach lets through a row of a child whom the caller may not see.
  claim before db_query.table(_, _, rule, _, _) {
    every parent_ids: List<Int> {
      may_see(caller, parent_ids) or passes(rule, parent_ids) == some(false)
    }
  }

  db_query.build(name, filter, filters.parse_sort(order), wanted => match wanted {
    "students" => students_table(rule_for(caller))
    "weeks" => weeks_table(rule_for(caller))
    "sessions" => sessions_table(rule_for(caller))
    "attendance" => attendance_table(rule_for(caller))
    "missed_sessions" => missed_table(rule_for(caller))
    "guardians" => guardians_table()
    else => panic("each table that a query or a relation names is listed here")
  })
}

fn guardians_table() -> db_query.Table {
  db_query.table(
    Guardians.rows().read_only(),
    fields: [column("parent_id", :int), column("student_id", :int)],
    rule: filters.no_rows(),
    key: ["parent_id", "student_id"],
  )
}

// ## What the claims above mean

// Whether a caller may see the rows of a child who has these parents.
spec fn may_see(caller: SignedIn<Text>, parent_ids: [Int]) -> Bool {
  match reach_of(caller.role, caller.id) {
    some(:district) => true
    some(:children_of(id)) => parent_ids.has(id)
    none => false
  }
}

// Whether such a child's rows pass a rule. It's none if the rule reads a row's own fields, or
// follows another relation.
spec fn passes(rule: Filter, parent_ids: [Int]) -> Bool? {
  filters.meaning(
    rule,
    _ => none,
    (relation, wanted) => {
      if relation != filters.Name { text: "guardians" } { return none }
      some(any id in parent_ids { guardian_passes(wanted, id) != some(false) })
    },
  )
}

spec fn guardian_passes(wanted: Filter, parent_id: Int) -> Bool? {
  filters.meaning(
    wanted,
    field => if field == filters.Name { text: "parent_id" } { some(:int(parent_id)) } else { none },
    (_, _) => none,
  )
}
