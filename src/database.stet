// The tables. At startup the server runs each step that it hasn't run before. To change a table,
// add a step at the end, and never edit one that has run.
import server/db
import server/idempotency_sql

pub type Migrations {}

pub Migrations is db.Schema {
  steps = [
    db.app_id("8ec0ce034ecc76c2"),
    idempotency_sql.create_table,
    db.step(
      "create_school",
      "create table school (id bigserial primary key, name text not null unique)",
    ),
    db.step(
      "create_account",
      """
        create table account (
          id bigserial primary key,
          name text not null,
          role text not null check (role in ('therapist', 'coordinator', 'admin')),
          token_hash bytea unique);
        insert into account (name, role) values ('admin', 'admin')
        """,
    ),
    db.step(
      "create_service",
      """
        create table service (name text primary key);
        insert into service values ('speech'), ('occupational')
        """,
    ),
    db.step(
      "create_student",
      """
        create table student (
          id bigserial primary key,
          number text not null unique,
          name text not null)
        """,
    ),
  ]
}
