// The tables, against which every statement in the program is checked, and how Postgres is kept to
// their indexes.
import server/db { Tx }
import server/db_rules
import server/idempotency_sql

pub type Migrations {}

// At startup the server runs any of these that it hasn't run before. To change a table, add a step
// at the end, and never edit one that has run.
pub Migrations is db.Schema {
  steps = [
    // Another app has another id, so neither starts on the other's database.
    db.app_id("563f24783f8f015d"),
    idempotency_sql.create_table,
    db.step("create_tenant", "create table tenant (id bigserial primary key, name text not null)"),
    db.step(
      "create_account",
      """
        create table account (
          id bigserial primary key,
          name text not null,
          role text not null,
          tenant_id bigint references tenant,
          token_hash bytea unique,
          check ((role = 'publisher') = (tenant_id is null)))
        """,
    ),
    db.step(
      "create_catalog",
      """
        create table add_on (
          name text primary key,
          publisher_id bigint not null references account);
        create index add_on_by_publisher on add_on (publisher_id);
        create table release (
          add_on text not null references add_on,
          version int not null,
          primary key (add_on, version));
        create table release_piece (
          add_on text not null,
          version int not null,
          name text not null,
          definition jsonb not null,
          primary key (add_on, version, name),
          foreign key (add_on, version) references release)
        """,
    ),
    db.step(
      "create_piece",
      """
        create table piece (
          tenant_id bigint not null references tenant,
          name text not null,
          definition jsonb not null,
          is_customers boolean not null,
          primary key (tenant_id, name));
        create table piece_use (
          tenant_id bigint not null,
          piece text not null,
          used text not null,
          primary key (tenant_id, piece, used),
          foreign key (tenant_id, piece) references piece,
          constraint used_piece_exists foreign key (tenant_id, used) references piece);
        create index piece_use_by_used on piece_use (tenant_id, used)
        """,
    ),
    db.step(
      "create_record",
      """
        alter table tenant add column record_count bigint not null default 0;
        create table record (
          tenant_id bigint not null references tenant,
          id text not null,
          primary key (tenant_id, id));
        create table field_value (
          tenant_id bigint not null,
          record_id text not null,
          field text not null,
          value text not null,
          primary key (tenant_id, record_id, field),
          foreign key (tenant_id, record_id) references record on delete cascade,
          constraint field_exists foreign key (tenant_id, field) references piece);
        create index field_value_by_field on field_value (tenant_id, field)
        """,
    ),
    db.step(
      "create_installation",
      """
        create table installation (
          tenant_id bigint not null references tenant,
          add_on text not null,
          version int not null,
          primary key (tenant_id, add_on),
          foreign key (add_on, version) references release);
        create index installation_by_add_on on installation (add_on, tenant_id)
        """,
    ),

    // The proofs stop at what storage.stet is asked to save. So the steps from here to
    // check_owners check the rows that it wrote, at each commit. Older builds keep these rules too.
    db_rules.on_update("release_is_never_edited", "release_piece", "false").ignorable(),
    db_rules.on_delete("release_is_never_cut", "release_piece", "false").ignorable(),
    db_rules.on_update(
      "piece_keeps_its_shape",
      "piece",
      """
        new.tenant_id = old.tenant_id and new.name = old.name
          and new.definition -> 'kind' = old.definition -> 'kind'
          and new.definition -> 'type' is not distinct from old.definition -> 'type'
          and new.definition -> 'pick_list' is not distinct from old.definition -> 'pick_list'
        """,
    ).ignorable(),

    // With the foreign key on piece_use, this means that no reference dangles.
    db_rules.always(
      "uses_are_recorded",
      "piece",
      """
        jsonb_path_query_array(piece.definition, '$.pick_list')
          || jsonb_path_query_array(piece.definition, '$.columns[*]')
          || jsonb_path_query_array(piece.definition, '$.date_field')
          || jsonb_path_query_array(piece.definition, '$.view')
        <@ (select coalesce(jsonb_agg(used), '[]') from piece_use
          where piece_use.tenant_id = piece.tenant_id and piece_use.piece = piece.name)
        """,
    ).ignorable(),

    // The next two are plain triggers, which rely on the tenant's lock to order its writes. As
    // db_rules, one would slow the writing of every value, and the other would have all tenants'
    // changes take turns, since they share release_piece. They raise the error that db_rules does.
    db.step(
      "check_chosen_options",
      """
        create function check_chosen_options() returns trigger language plpgsql as $$
        begin
          if not (new.definition -> 'options') @> (
            select coalesce(jsonb_agg(chosen.value::jsonb), '[]') from (
              select distinct value from piece_use join field_value using (tenant_id)
              where tenant_id = new.tenant_id and used = new.name and field = piece_use.piece) chosen)
          then
            raise sqlstate '23R01' using constraint = 'chosen_options_stay';
          end if;
          return null;
        end $$;
        create constraint trigger chosen_options_stay after update on piece
          initially deferred for each row
          when (new.definition -> 'options' <> old.definition -> 'options'
            and not (new.definition -> 'options') @> (old.definition -> 'options'))
          execute function check_chosen_options()
        """,
    ).ignorable(),

    // A tenant has all that its add-ons ship, and every other piece is the customer's.
    db.step(
      "check_owners",
      """
        create function check_owner(of_tenant bigint, of_name text) returns void language plpgsql
          set enable_seqscan = off set jit = off as $$
        declare
          is_shipped boolean := exists (
            select from installation join release_piece using (add_on, version)
            where tenant_id = of_tenant and name = of_name);
          is_own boolean := (
            select is_customers from piece where tenant_id = of_tenant and name = of_name);
        begin
          if is_shipped and is_own is null then
            raise sqlstate '23R01' using constraint = 'shipped_piece_exists';
          elsif not is_shipped and not is_own then
            raise sqlstate '23R01' using constraint = 'piece_has_owner';
          end if;
        end $$;

        create function check_owner_of_piece() returns trigger language plpgsql as $$
        begin
          perform check_owner(coalesce(new.tenant_id, old.tenant_id), coalesce(new.name, old.name));
          return null;
        end $$;
        create constraint trigger piece_has_owner
          after insert or update of is_customers or delete on piece
          initially deferred for each row execute function check_owner_of_piece();

        create function check_owners_in_release() returns trigger language plpgsql as $$
        begin
          perform check_owner(old.tenant_id, name) from release_piece
            where add_on = old.add_on and version = old.version;
          perform check_owner(new.tenant_id, name) from release_piece
            where add_on = new.add_on and version = new.version;
          return null;
        end $$;
        create constraint trigger release_has_pieces after insert or update or delete on installation
          initially deferred for each row execute function check_owners_in_release()
        """,
    ).ignorable(),

    // It has the version too, so that it's just as good if Postgres picks it for check_owner.
    db.step(
      "index_release_piece_by_name",
      """
        create index concurrently if not exists release_piece_by_name
          on release_piece (add_on, name, version)
        """,
    ),

    // storage.stet says what a null means, which is right for every older row. This isn't
    // ignorable, since an older build would leave a base behind as it replaced a piece.
    db.step("add_piece_base", "alter table piece add column base jsonb"),

    // Nor is this, since an older build wouldn't forget a list's added options as it was edited.
    db.step("add_piece_added_for", "alter table piece add column added_for jsonb"),

    // Postgres takes a tenant that it hasn't seen for one with no rows, so it's content to go
    // through all that an index has for that tenant. In the two tables that have a second index,
    // none begins with the tenant. And the second is partial, though it leaves out no row, so that
    // only a statement which tests its first column can use it.
    db.step(
      "index_field_value_of_record",
      """
        create unique index concurrently if not exists field_value_of_record
          on field_value (record_id, tenant_id, field)
        """,
    ),
    db.step(
      "index_field_value_in_field",
      """
        create index concurrently if not exists field_value_in_field
          on field_value (field, tenant_id) where field is not null
        """,
    ),
    db.step(
      "key_field_value_by_record",
      """
        alter table field_value
          drop constraint field_value_pkey, add primary key using index field_value_of_record;
        drop index field_value_by_field
        """,
    ).ignorable(),
    db.step(
      "index_piece_use_of_piece",
      """
        create unique index concurrently if not exists piece_use_of_piece
          on piece_use (piece, tenant_id, used)
        """,
    ),
    db.step(
      "index_piece_use_of_used",
      """
        create index concurrently if not exists piece_use_of_used
          on piece_use (used, tenant_id) where used is not null
        """,
    ),
    db.step(
      "key_piece_use_by_piece",
      """
        alter table piece_use
          drop constraint piece_use_pkey, add primary key using index piece_use_of_piece;
        drop index piece_use_by_used
        """,
    ).ignorable(),

    // This runs for each list, so it finds the list's fields first. As a join, it could go through
    // all of the tenant's values. Postgres also expects many in any field, and would start workers.
    db.step(
      "check_chosen_options_by_field",
      """
        create or replace function check_chosen_options() returns trigger language plpgsql
          set enable_seqscan = off set jit = off set max_parallel_workers_per_gather = 0 as $$
        begin
          if not (new.definition -> 'options') @> (
            select coalesce(jsonb_agg(chosen.value::jsonb), '[]') from (
              select distinct value from field_value
              where tenant_id = new.tenant_id and field = any(array(
                select piece from piece_use
                where tenant_id = new.tenant_id and used = new.name))) chosen)
          then
            raise sqlstate '23R01' using constraint = 'chosen_options_stay';
          end if;
          return null;
        end $$
        """,
    ).ignorable(),

    // This isn't ignorable, since an older build wouldn't settle an option as a list was edited.
    db.step("add_piece_settled", "alter table piece add column settled jsonb"),

    // An older build forgot where an option came from once no removal could take it back. So any
    // that a list has beyond its base is taken for an installation's, which only keeps it off.
    db.step(
      "settle_older_options",
      """
        update piece set settled = (
          select jsonb_agg(option) from (
            select jsonb_array_elements(definition -> 'options')
            except select jsonb_array_elements(base -> 'options')
            except select jsonb_path_query(added_for, '$.*[*]')) beyond (option))
        where settled is null and not (base -> 'options') @> (definition -> 'options')
        """,
    ).ignorable(),
  ]
}

// Postgres plans by averages, and keeps a plan while a table grows, so it may scan a whole table
// for a few rows. Every statement on a tenant's rows has an index, and so do the database's own
// checks. This has them use it for the rest of the transaction. A scan that can't be avoided then
// looks so costly that Postgres would compile it, unless `jit` is off.
pub fn use_indexes(edit tx: Tx) {
  _ = tx.one<Text>(
    "select set_config('enable_seqscan', 'off', true) || set_config('jit', 'off', true)"
  )
}
