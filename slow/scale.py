#!/usr/bin/env python3
"""Times the work that grows with the data: a publisher's count over many tenants, and a removal
from a tenant that has as many records as it may. It needs psql. README.md says how to run it."""
import pathlib
import sys
import time
from concurrent.futures import ThreadPoolExecutor

sys.path.insert(0, str(pathlib.Path(__file__).parent.parent / "test"))
from harness import OPERATOR, call, change, field, new_account, offer, send, server, sql, tenant_with, timed

TENANTS = 20_000
BATCH = 200
RECORDS = 1_000_000


with server():
    pieces = {f"f{n}": field("number") for n in range(50)}
    publisher = new_account("publisher")
    offer(publisher, "big", pieces, pieces)
    tenant, admin = tenant_with("big")

    sql(f"insert into tenant (name) select 'Copy' from generate_series(2, {TENANTS})")

    # The database's rules keep a note of each piece until the commit, so these go in batches.
    for first in range(2, TENANTS + 1, BATCH):
        batch = f"id between {first} and {first + BATCH - 1}"
        sql(f"""
            insert into installation select id, 'big', 1 from tenant where {batch};
            insert into piece select id, piece.name, definition, is_customers from tenant, piece
              where {batch} and tenant_id = 1""")

    sql(f"""
        insert into record select 1, 'r' || n from generate_series(1, {RECORDS}) n;
        insert into field_value select 1, id, field, '1' from record, unnest(array['f0', 'f1']) field;
        update tenant set record_count = {RECORDS} where id = 1;
        analyze tenant, installation, piece, record, field_value""")

    counts = timed("count", publisher, "GET", "/add-ons/big/removal-conflicts")
    assert counts == {"installations": TENANTS, "conflicting": 1}

    # The publisher's token is replaced while their second count waits for the first.
    with ThreadPoolExecutor(2) as pool:
        first = pool.submit(call, publisher, "GET", "/add-ons/big/removal-conflicts")
        time.sleep(1)
        second = pool.submit(send, publisher, "GET", "/add-ons/big/releases/2/conflicts")
        time.sleep(1)
        publisher = call(OPERATOR, "POST", "/accounts/1/token")["token"]
        assert first.result() == counts and second.result()[0] == 401
    assert call(publisher, "GET", "/add-ons/big/releases/2/conflicts") == {**counts, "conflicting": 0}

    assert send(admin, "PUT", f"{tenant}/records/extra", {"values": {}})[1]["code"] == "over_quota"
    timed("write", admin, "PUT", f"{tenant}/records/r1", {"values": {"f0": 2, "f1": 2}})
    timed("list", admin, "GET", f"{tenant}/records")
    removal = change("remove", "big", delete_data={"f0": RECORDS})
    stale = {**removal, "plan_id": timed("preview", admin, "POST", f"{tenant}/previews", removal)["plan_id"]}

    # One value in a million changes. The service didn't write it, as with one from an older build.
    sql("update field_value set value = '3' where record_id = 'r500000' and field = 'f0' and tenant_id = 1")
    assert send(admin, "POST", f"{tenant}/changes", stale)[1]["code"] == "stale_plan"

    fresh = {**removal, "plan_id": call(admin, "POST", f"{tenant}/previews", removal)["plan_id"]}
    timed("remove", admin, "POST", f"{tenant}/changes", fresh)
    assert call(admin, "GET", f"{tenant}/records/r1")["values"] == {"f1": 2}
