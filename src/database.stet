// The tables. Every statement in the program is checked against them.
import server/db
import server/idempotency_sql

pub type Migrations {}

// At startup the server runs any of these that it hasn't run before. To change a table, add a step
// at the end, and never edit one that has run.
pub Migrations is db.Schema {
  steps = [
    // Another app has another id, so neither starts on the other's database.
    db.app_id("563f24783f8f015d"),
    idempotency_sql.create_table,
    db.step("create_tenant", "create table tenant (id bigserial primary key, name text not null)"),
    db.step(
      "create_account",
      """
        create table account (
          id bigserial primary key,
          name text not null,
          role text not null,
          tenant_id bigint references tenant,
          token_hash bytea unique,
          check ((role = 'publisher') = (tenant_id is null)))
        """,
    ),
  ]
}
