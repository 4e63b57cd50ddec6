// The tables. At startup the server runs each step that it hasn't run before. To change a table,
// add a step at the end, and never edit one that has run.
import server/db
import server/db_rules
import server/idempotency_sql
import server/jobs_sql
import server/members_sql

pub type Migrations {}

// A session with no start makes each comparison null, so it overlaps nothing.
const overlaps_no_session: Literal = """
  not exists (
    select 1 from session other
    where other.student_id = new.student_id and other.service = new.service
      and other.date = new.date and other.id <> new.id
      and other.start - new.start < new.minutes * interval '1 minute'
      and new.start - other.start < other.minutes * interval '1 minute')
  """

const overlaps_no_missed_session: Literal = """
  not exists (
    select 1 from missed_session other
    where other.student_id = new.student_id and other.service = new.service
      and other.date = new.date
      and other.start - new.start < new.minutes * interval '1 minute'
      and new.start - other.start < other.minutes * interval '1 minute')
  """

// The two tables number their rows apart, so an id only tells a missed session from its own kind.
const missed_overlaps_nothing: Literal = """
  not exists (
    select 1 from session other
    where other.student_id = new.student_id and other.service = new.service
      and other.date = new.date
      and other.start - new.start < new.minutes * interval '1 minute'
      and new.start - other.start < other.minutes * interval '1 minute')
  and not exists (
    select 1 from missed_session other
    where other.student_id = new.student_id and other.service = new.service
      and other.date = new.date and other.id <> new.id
      and other.start - new.start < new.minutes * interval '1 minute'
      and new.start - other.start < other.minutes * interval '1 minute')
  """

pub Migrations is db.Schema {
  steps = [
    db.app_id("8ec0ce034ecc76c2"),
    idempotency_sql.create_table,
    db.step(
      "create_school",
      "create table school (id bigserial primary key, name text not null unique)",
    ),
    db.step(
      "create_account",
      """
        create table account (
          id bigserial primary key,
          name text not null,
          role text not null check (role in ('therapist', 'coordinator', 'admin')),
          token_hash bytea unique);
        insert into account (name, role) values ('admin', 'admin')
        """,
    ),
    db.step(
      "create_service",
      """
        create table service (name text primary key);
        insert into service values ('speech'), ('occupational')
        """,
    ),
    db.step(
      "create_student",
      """
        create table student (
          id bigserial primary key,
          number text not null unique,
          name text not null)
        """,
    ),
    db.step(
      "create_mandate",
      """
        create table mandate (
          id bigserial primary key,
          student_id bigint not null references student,
          service text not null references service,
          school_id bigint not null references school,
          weekly_minutes bigint not null,
          first_week date not null,
          last_week date not null check (last_week >= first_week),
          set_by bigint not null references account,
          set_at timestamptz not null default now());
        create index mandate_by_student on mandate (student_id, id)
        """,
    ),
    db.step(
      "create_ledger",
      """
        create table ledger (
          student_id bigint not null references student,
          service text not null references service,
          week date not null check (extract(isodow from week) = 1),
          school_id bigint not null references school,
          weekly_minutes bigint not null,
          open_days bigint not null,
          required bigint not null,
          delivered bigint not null,
          credited bigint not null,
          uncredited bigint not null,
          shortfall bigint not null,
          primary key (student_id, service, week),
          constraint required_is_prorated check (required = ceil(weekly_minutes * open_days / 5.0)),
          constraint credit_is_capped
            check (credited between 0 and greatest(required - delivered, 0)),
          constraint shortfall_is_the_rest
            check (shortfall = greatest(required - delivered - credited, 0)));
        create index ledger_by_school on ledger (school_id, week)
        """,
    ),
    db.step(
      "index_ledger_by_week",
      "create index ledger_by_week on ledger (week, student_id, service)",
    ),
    db.step(
      "create_closure",
      """
        create table closure (
          school_id bigint not null references school,
          day date not null check (extract(isodow from day) <= 5),
          week date not null generated always as (day + 1 - extract(isodow from day)::int) stored,
          primary key (school_id, day));
        create index closure_by_week on closure (school_id, week)
        """,
    ),
    db_rules.always(
      "open_days_follow_closures",
      "ledger",
      """
        open_days = 5 - (
          select count(*) from closure where school_id = ledger.school_id and week = ledger.week)
        """,
    ),
    // `week` is the one week that a session counts toward.
    db.step(
      "create_session",
      """
        create table session (
          id bigserial primary key,
          student_id bigint not null,
          service text not null,
          date date not null,
          minutes bigint not null check (minutes > 0),
          makeup_for date,
          week date not null
            check (week = coalesce(makeup_for, date + 1 - extract(isodow from date)::int)),
          logged_by bigint not null references account,
          logged_at timestamptz not null default now(),
          foreign key (student_id, service, week) references ledger);
        create index session_by_week on session (student_id, service, week)
        """,
    ),
    db_rules.always(
      "delivered_adds_up",
      "ledger",
      """
        delivered = (
          select coalesce(sum(minutes), 0) from session
          where student_id = ledger.student_id and service = ledger.service and week = ledger.week
            and makeup_for is null)
        """,
    ),
    db.step(
      "limit_makeups",
      """
        alter table session add constraint makeup_comes_later check (date >= makeup_for + 7);
        create unique index makeup_logged_once
          on session (student_id, service, makeup_for, date, minutes) where makeup_for is not null
        """,
    ),
    db_rules.always(
      "makeups_add_up",
      "ledger",
      """
        credited + uncredited = (
          select coalesce(sum(minutes), 0) from session
          where student_id = ledger.student_id and service = ledger.service and week = ledger.week
            and makeup_for is not null)
        """,
    ),
    db.step("index_session_in_order", "create index session_in_order on session (week, id)"),
    db.step(
      "create_parent",
      """
        create table parent (id bigserial primary key, email text not null unique);
        create table guardian (
          parent_id bigint not null references parent,
          student_id bigint not null references student,
          primary key (parent_id, student_id));
        create index guardian_by_student on guardian (student_id)
        """,
    ),
    jobs_sql.create_calls_table,
    members_sql.create_email_code_table,
    db.step(
      "create_parent_token",
      """
        create table parent_token (
          hash bytea primary key,
          parent_id bigint not null references parent,
          expires_at timestamptz not null);
        create index parent_token_by_parent on parent_token (parent_id)
        """,
    ),
    // With makeups_add_up and credit_is_capped, this leaves a week's credit only one value.
    db.step(
      "limit_uncredited",
      """
        alter table ledger add constraint uncredited_is_the_excess
          check (uncredited = 0 or (uncredited > 0 and shortfall = 0)) not valid
        """,
    ),
    db.step("check_uncredited", "alter table ledger validate constraint uncredited_is_the_excess"),
    db.step(
      "limit_mandates",
      """
        alter table mandate
          add constraint mandate_has_whole_weeks
            check (extract(isodow from first_week) = 1 and extract(isodow from last_week) = 1),
          add constraint mandate_fits_in_a_week check (weekly_minutes between 0 and 10080)
        """,
    ),
    // A week that no mandate covers gives null, which breaks the rule too.
    db_rules.always(
      "week_follows_latest_mandate",
      "ledger",
      """
        (
          select school_id = ledger.school_id and weekly_minutes = ledger.weekly_minutes
          from mandate
          where student_id = ledger.student_id and service = ledger.service
            and ledger.week between first_week and last_week
          order by id desc limit 1)
        """,
    ),
    db_rules.always(
      "mandate_has_every_week",
      "mandate",
      """
        (last_week - first_week) / 7 + 1 = (
          select count(*) from ledger
          where student_id = mandate.student_id and service = mandate.service
            and week between mandate.first_week and mandate.last_week)
        """,
    ),
    // Otherwise a shortfall could be hidden by rewriting a mandate along with its weeks.
    db_rules.on_update("mandate_is_never_changed", "mandate", "false"),
    db_rules.on_delete("mandate_is_never_deleted", "mandate", "false"),
    // It's null for the sessions that were already stored.
    db.step(
      "add_session_start",
      """
        alter table session
          add column start time,
          add constraint session_fits_in_its_day
            check (extract(second from start) = 0
              and date + start + minutes * interval '1 minute' <= date + 1) not valid
        """,
    ),
    db.step(
      "check_session_start",
      "alter table session validate constraint session_fits_in_its_day",
    ),
    db.step(
      "index_session_by_day",
      "create index concurrently if not exists session_by_day on session (student_id, service, date)",
    ),
    db_rules.on_insert("new_session_overlaps_none", "session", overlaps_no_session),
    db_rules.on_update("moved_session_overlaps_none", "session", overlaps_no_session),
    // Sessions that have starts are told apart by those.
    db.step(
      "limit_only_makeups_without_starts",
      """
        drop index makeup_logged_once;
        create unique index makeup_logged_once
          on session (student_id, service, makeup_for, date, minutes)
          where makeup_for is not null and start is null
        """,
    ),
    db.step(
      "create_missed_session",
      """
        create table missed_session (
          id bigserial primary key,
          student_id bigint not null,
          service text not null,
          date date not null,
          start time not null,
          minutes bigint not null check (minutes > 0),
          reason text not null check (
            reason in ('student_absent', 'student_refused', 'therapist_absent', 'school_event')),
          week date not null,
          logged_by bigint not null references account,
          logged_at timestamptz not null default now(),
          foreign key (student_id, service, week) references ledger,
          constraint missed_on_a_weekday_of_its_week check (date - week between 0 and 4),
          constraint missed_session_fits_in_its_day
            check (extract(second from start) = 0
              and date + start + minutes * interval '1 minute' <= date + 1));
        create index missed_session_by_week on missed_session (student_id, service, week);
        create index missed_session_in_order on missed_session (week, id)
        """,
    ),
    db.step(
      "index_missed_session_by_day",
      "create index missed_session_by_day on missed_session (student_id, service, date)",
    ),
    db_rules.on_insert("new_session_overlaps_no_missed", "session", overlaps_no_missed_session),
    db_rules.on_update("moved_session_overlaps_no_missed", "session", overlaps_no_missed_session),
    db_rules.on_insert("new_missed_overlaps_none", "missed_session", missed_overlaps_nothing),
    db_rules.on_update("moved_missed_overlaps_none", "missed_session", missed_overlaps_nothing),
    // Zero is right for each week that's already stored, so no row has to be rewritten. An older
    // build could close a day and leave its minutes excused, so it must not start.
    db.step(
      "add_ledger_reasons",
      """
        alter table ledger
          add column excused bigint not null default 0,
          add column explained bigint not null default 0
        """,
    ).block_rollback(),
    // In a week with a closure, this is only a limit. If it read the closures too, its three tables
    // would have just the week in common, and all of the district's writes to one would take turns.
    db_rules.always(
      "reasons_follow_missed_sessions",
      "ledger",
      """
        (
          select ledger.excused between 0 and most.excused
            and ledger.explained between 0 and most.explained
            and (ledger.open_days < 5
              or (ledger.excused = most.excused and ledger.explained = most.explained))
          from (
            select
              least(ledger.shortfall, coalesce(sum(minutes) filter (
                where reason in ('student_absent', 'student_refused')), 0)) as excused,
              least(ledger.shortfall - ledger.excused, coalesce(sum(minutes) filter (
                where reason in ('therapist_absent', 'school_event')), 0)) as explained
            from missed_session
            where student_id = ledger.student_id and service = ledger.service
              and week = ledger.week) most)
        """,
    ),
    // The date comes first, as it roughly does in the table, or Postgres would sooner scan it all.
    db.step(
      "index_session_by_date",
      "create index concurrently if not exists session_by_date on session (date, logged_by, service)",
    ),
    // It's only a rule for new rows, since one that's stored still counts under a lower mandate.
    db_rules.on_insert(
      "new_missed_fits_its_mandate",
      "missed_session",
      """
        new.minutes <= (
          select weekly_minutes from ledger
          where student_id = new.student_id and service = new.service and week = new.week)
        """,
    ),
    // A backup still has the tokens that were ended after it. These run at the first start on a
    // marked copy, and unlike a step, they're edited when their tables change.
    db.clear_in_copies("delete from parent_token"),
    db.clear_in_copies("update account set token_hash = null"),
  ]
}
