// The tables.
import server/db
import server/idempotency_sql
import server/members_sql
import server/session_sql

pub const accounts: members_sql.Accounts = members_sql.Accounts {}

pub type Migrations {}

// At startup the server runs any of these that it hasn't run before. To change a table, add a step
// at the end, and never edit one that has run.
pub Migrations is db.Schema {
  steps = [
    // Another app has another id, so neither starts on the other's database.
    db.app_id("93bf91ecc41bd0a4"),
    db.step(
      "create_cell",
      """
        create table cell (
          id bigserial primary key,
          name text not null unique,
          revision bigint not null check (revision >= 1))
        """,
    ),
    members_sql.create_table,
    session_sql.create_table,
    idempotency_sql.create_table,
  ]
}
