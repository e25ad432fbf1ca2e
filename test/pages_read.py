#!/usr/bin/env python3
"""A request reads only the rows that it concerns, whatever Postgres believes about the tables. This
counts the pages that it touches, so a busy machine makes no difference. It needs psql."""
import json
import time

from harness import call, load_records, new_account, new_tenant, offer, server, sql

TABLES = ["record", "field_value", "piece_use"]
ROUNDS = 10

# Of each table, in each round. That's twice what a round needs, and about one pass over the values
# that it doesn't concern.
MAX_PAGES = 1000

# Long names take up more pages.
FIELDS = [f"{n:064}" for n in range(50)]
VIEWS = 300
RECORDS = 30_000


def pick_list(options):
    return {"kind": "pick_list", "label": "List", "options": list(options)}


def release(options):
    choices = {name: {"kind": "field", "label": "Choice", "type": "choice", "pick_list": "tiers"} for name in "vwxyz"}
    return {"tiers": pick_list(options), **choices}


def use_every_route(tenant, admin, publisher):
    """Reaches records and values in each way that the service does, and leaves none behind."""

    def change(action, add_on, **rest):
        for route in ["previews", "changes"]:
            call(admin, "POST", f"{tenant}/{route}", {"action": action, "add_on": add_on, **rest})

    change("install", "loyalty", version=1)
    for record in ["ann", "ann", "bo", "cy"]:
        call(admin, "PUT", f"{tenant}/records/{record}", {"values": {"x": "a"}})
    call(admin, "GET", f"{tenant}/records/ann")
    call(admin, "GET", f"{tenant}/records?limit=3")
    call(admin, "DELETE", f"{tenant}/records/bo")

    change("install", "shop", version=1)
    change("remove", "shop")
    call(publisher, "GET", "/add-ons/loyalty/releases/2/conflicts")
    change("upgrade", "loyalty", version=2)
    call(admin, "PUT", f"{tenant}/pieces/tiers", pick_list("a"))
    change("remove", "loyalty", delete_data={"x": 2})
    call(admin, "DELETE", f"{tenant}/pieces/tiers")
    for record in ["ann", "cy"]:
        call(admin, "DELETE", f"{tenant}/records/{record}")


def tenant_with_fields():
    tenant, admin = new_tenant()
    call(admin, "POST", f"{tenant}/changes", {"action": "install", "add_on": "crm", "version": 1})
    return tenant, admin


def fill(tenant, records=RECORDS, views=VIEWS):
    load_records(tenant, records, FIELDS[:2], "text")
    view = json.dumps({"kind": "view", "label": "View", "columns": FIELDS})
    sql(f"""
        set enable_seqscan = off; set jit = off;
        with added as (
          insert into piece select {tenant.split("/")[-1]}, lpad(n::text, 64, 'v'), '{view}', true
          from generate_series(1, {views}) n returning tenant_id, name)
        insert into piece_use select tenant_id, name, used from added, unnest(array{FIELDS}) used""")


def pages_so_far(once_ended):
    """A session may not report its pages until it ends, so this first waits for those that match."""
    while sql(f"""
            select pid from pg_stat_activity where datname = current_database()
            and backend_type = 'client backend' and pid <> pg_backend_pid() and {once_ended}"""):
        time.sleep(0.1)
    pages = "heap_blks_read + heap_blks_hit + idx_blks_read + idx_blks_hit"
    return {table: int(sql(f"select {pages} from pg_statio_user_tables where relid = '{table}'::regclass")) for table in TABLES}


def analyze():
    sql(f"analyze {', '.join(TABLES)}")


with server():
    publisher = new_account("publisher")
    offer(publisher, "crm", {name: {"kind": "field", "label": "Field", "type": "text"} for name in FIELDS})
    offer(publisher, "loyalty", release("abc"), release("ab"))
    offer(publisher, "shop", {"tiers": pick_list("s")})

for table in TABLES:
    sql(f"alter table {table} set (autovacuum_enabled = false)")

too_many = []
for seen in ["nothing", "empty tables", "one record", "another tenant", "this tenant"]:
    sql("delete from field_value; delete from record; delete from piece_use; delete from piece; delete from installation")
    sql(f"vacuum full {', '.join(TABLES)}")
    began = sql("select now()").strip()
    with server():
        tenant, admin = tenant_with_fields()
        if seen == "one record":
            fill(tenant_with_fields()[0], records=1, views=1)
        if seen == "another tenant":
            fill(tenant_with_fields()[0])
        if seen != "nothing":
            analyze()

        # Postgres keeps a statement's plan once it has run a few times. Then the tenant grows.
        for _ in range(6):
            use_every_route(tenant, admin, publisher)
        fill(tenant)
        if seen == "this tenant":
            call(admin, "POST", f"{tenant}/changes", {"action": "install", "add_on": "loyalty", "version": 1})
            analyze()
            call(admin, "POST", f"{tenant}/changes", {"action": "remove", "add_on": "loyalty"})

        before = pages_so_far("application_name = 'psql'")
        for _ in range(ROUNDS):
            use_every_route(tenant, admin, publisher)

    after = pages_so_far(f"backend_start > '{began}'")
    pages = {table: (after[table] - before[table]) // ROUNDS for table in TABLES}
    print(f"Postgres has seen {seen}: {pages}", flush=True)
    too_many += [(seen, table) for table in TABLES if pages[table] > MAX_PAGES]

assert not too_many, too_many
