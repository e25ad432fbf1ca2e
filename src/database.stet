// The tables. Every statement in the program is checked against them.
import server/db
import server/idempotency_sql

pub type Migrations {}

// At startup the server runs any of these that it hasn't run before. To change a table, add a step
// at the end, and never edit one that has run.
pub Migrations is db.Schema {
  steps = [
    // Another app has another id, so neither starts on the other's database.
    db.app_id("563f24783f8f015d"),
    idempotency_sql.create_table,
    db.step("create_tenant", "create table tenant (id bigserial primary key, name text not null)"),
    db.step(
      "create_account",
      """
        create table account (
          id bigserial primary key,
          name text not null,
          role text not null,
          tenant_id bigint references tenant,
          token_hash bytea unique,
          check ((role = 'publisher') = (tenant_id is null)))
        """,
    ),
    db.step(
      "create_catalog",
      """
        create table add_on (
          name text primary key,
          publisher_id bigint not null references account);
        create index add_on_by_publisher on add_on (publisher_id);
        create table release (
          add_on text not null references add_on,
          version int not null,
          primary key (add_on, version));
        create table release_piece (
          add_on text not null,
          version int not null,
          name text not null,
          definition jsonb not null,
          primary key (add_on, version, name),
          foreign key (add_on, version) references release)
        """,
    ),
    db.step(
      "create_piece",
      """
        create table piece (
          tenant_id bigint not null references tenant,
          name text not null,
          definition jsonb not null,
          is_customers boolean not null,
          primary key (tenant_id, name));
        create table piece_use (
          tenant_id bigint not null,
          piece text not null,
          used text not null,
          primary key (tenant_id, piece, used),
          foreign key (tenant_id, piece) references piece,
          constraint used_piece_exists foreign key (tenant_id, used) references piece);
        create index piece_use_by_used on piece_use (tenant_id, used)
        """,
    ),
    db.step(
      "create_record",
      """
        alter table tenant add column record_count bigint not null default 0;
        create table record (
          tenant_id bigint not null references tenant,
          id text not null,
          primary key (tenant_id, id));
        create table field_value (
          tenant_id bigint not null,
          record_id text not null,
          field text not null,
          value text not null,
          primary key (tenant_id, record_id, field),
          foreign key (tenant_id, record_id) references record on delete cascade,
          constraint field_exists foreign key (tenant_id, field) references piece);
        create index field_value_by_field on field_value (tenant_id, field)
        """,
    ),
    db.step(
      "create_installation",
      """
        create table installation (
          tenant_id bigint not null references tenant,
          add_on text not null,
          version int not null,
          primary key (tenant_id, add_on),
          foreign key (add_on, version) references release);
        create index installation_by_add_on on installation (add_on, tenant_id)
        """,
    ),
  ]
}
