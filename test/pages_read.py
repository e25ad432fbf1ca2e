#!/usr/bin/env python3
"""A request reads only the rows that it concerns, whatever Postgres believes about the tables. This
counts the pages that it touches, so a busy machine makes no difference. It needs psql."""
import json
import time

from harness import (
    call, change, choice_of, field, load_records, new_account, offer, pick_list, server, sql, tenant_with)

TABLES = ["record", "field_value", "piece_use"]
ROUNDS = 10

# Of each table, in each round. That's twice what a round needs, and about one pass over the values
# that it doesn't concern.
MAX_PAGES = 1000

# Long names take up more pages.
FIELDS = [f"{n:064}" for n in range(50)]
VIEWS = 300
RECORDS = 30_000


def release(options):
    choices = {name: choice_of("tiers") for name in "vwxyz"}
    return {"tiers": pick_list(options), **choices}


def use_every_route(tenant, admin, publisher):
    """Reaches records and values in each way that the service does, and leaves none behind."""

    def preview_and_make(action, add_on, **rest):
        for route in ["previews", "changes"]:
            call(admin, "POST", f"{tenant}/{route}", change(action, add_on, **rest))

    preview_and_make("install", "loyalty", version=1)
    for record in ["ann", "ann", "bo", "cy"]:
        call(admin, "PUT", f"{tenant}/records/{record}", {"values": {"x": "a"}})
    call(admin, "GET", f"{tenant}/records/ann")
    call(admin, "GET", f"{tenant}/records?limit=3")
    call(admin, "DELETE", f"{tenant}/records/bo")

    preview_and_make("install", "shop", version=1)
    preview_and_make("remove", "shop")
    call(publisher, "GET", "/add-ons/loyalty/releases/2/conflicts")
    preview_and_make("upgrade", "loyalty", version=2)
    call(admin, "PUT", f"{tenant}/pieces/tiers", pick_list("a"))
    preview_and_make("remove", "loyalty", delete_data={"x": 2})
    call(admin, "DELETE", f"{tenant}/pieces/tiers")
    for record in ["ann", "cy"]:
        call(admin, "DELETE", f"{tenant}/records/{record}")


def fill(tenant, records=RECORDS, views=VIEWS):
    load_records(tenant, records, FIELDS[:2], "text")
    view = json.dumps({"kind": "view", "label": "View", "columns": FIELDS})
    sql(f"""
        set enable_seqscan = off; set jit = off;
        with added as (
          insert into piece select {tenant.split("/")[-1]}, lpad(n::text, 64, 'v'), '{view}', true
          from generate_series(1, {views}) n returning tenant_id, name)
        insert into piece_use select tenant_id, name, used from added, unnest(array{FIELDS}) used""")


def pages_so_far(once_ended):
    """A session may not report its pages until it ends, so this first waits for those that match."""
    while sql(f"""
            select pid from pg_stat_activity where datname = current_database()
            and backend_type = 'client backend' and pid <> pg_backend_pid() and {once_ended}"""):
        time.sleep(0.1)
    pages = "heap_blks_read + heap_blks_hit + idx_blks_read + idx_blks_hit"
    return {table: int(sql(f"select {pages} from pg_statio_user_tables where relid = '{table}'::regclass")) for table in TABLES}


def analyze():
    sql(f"analyze {', '.join(TABLES)}")


with server():
    publisher = new_account("publisher")
    offer(publisher, "crm", {name: field("text") for name in FIELDS})
    offer(publisher, "loyalty", release("abc"), release("ab"))
    offer(publisher, "shop", {"tiers": pick_list("s")})

for table in TABLES:
    sql(f"alter table {table} set (autovacuum_enabled = false)")

too_many = []
for seen in ["nothing", "empty tables", "one record", "another tenant", "this tenant"]:
    sql("delete from field_value; delete from record; delete from piece_use; delete from piece; delete from installation")
    sql(f"vacuum full {', '.join(TABLES)}")
    began = sql("select now()").strip()
    with server():
        tenant, admin = tenant_with("crm")
        if seen == "one record":
            fill(tenant_with("crm")[0], records=1, views=1)
        if seen == "another tenant":
            fill(tenant_with("crm")[0])
        if seen != "nothing":
            analyze()

        # Postgres keeps a statement's plan once it has run a few times. Then the tenant grows.
        for _ in range(6):
            use_every_route(tenant, admin, publisher)
        fill(tenant)
        if seen == "this tenant":
            call(admin, "POST", f"{tenant}/changes", change("install", "loyalty", 1))
            analyze()
            call(admin, "POST", f"{tenant}/changes", change("remove", "loyalty"))

        before = pages_so_far("application_name = 'psql'")
        for _ in range(ROUNDS):
            use_every_route(tenant, admin, publisher)

    after = pages_so_far(f"backend_start > '{began}'")
    pages = {table: (after[table] - before[table]) // ROUNDS for table in TABLES}
    print(f"Postgres has seen {seen}: {pages}", flush=True)
    too_many += [(seen, table) for table in TABLES if pages[table] > MAX_PAGES]

assert not too_many, too_many
