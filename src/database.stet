// The tables, and the rules that the database itself keeps.
import server/db
import server/idempotency_sql

pub type Migrations {}

// At startup the server runs any of these that it hasn't run before. To change a table, add a step
// at the end, and never edit one that has run.
pub Migrations is db.Schema {
  steps = [
    // Another app has another id, so neither starts on the other's database.
    db.app_id("91fa678c7416e71f"),
    idempotency_sql.create_table,
    db.step(
      "create_account",
      """
        create table account (
          id bigserial primary key,
          name text not null,
          roles text[] not null,
          token_hash bytea unique)
        """,
    ),
    db.step(
      "create_part",
      """
        create table part (id bigserial primary key, number text not null, name text not null);
        create unique index part_by_number on part (lower(number))
        """,
    ),
  ]
}
