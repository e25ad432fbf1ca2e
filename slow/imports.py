#!/usr/bin/env python3
"""A new tenant imports its records beside ten large ones. It needs psql. README.md says how to
run it."""
import pathlib
import statistics
import sys

sys.path.insert(0, str(pathlib.Path(__file__).parent.parent / "test"))
from harness import call, field, load_records, new_account, offer, seconds, server, sql, tenant_with

FIELDS = {f"f{n}": field("text") for n in range(20)}
RECORD = {"values": {name: "some text" for name in FIELDS}}


with server():
    offer(new_account("publisher"), "crm", FIELDS)
    for _ in range(10):
        load_records(tenant_with("crm")[0], 20_000, FIELDS, "some text")

# Nothing tells Postgres of the new tenant.
sql("alter table field_value set (autovacuum_enabled = false); analyze record, field_value")

with server():
    tenant, admin = tenant_with("crm")
    thousands = []
    for first in range(0, 10_000, 1000):
        paths = [f"{tenant}/records/r{n}" for n in range(first, first + 1000)]
        thousands.append(seconds(lambda: [call(admin, "PUT", path, RECORD) for path in paths]))
        print(f"records from {first}: {thousands[-1]:.2f} s", flush=True)

    read = statistics.median(seconds(lambda: call(admin, "GET", path)) for path in paths[:21])
    print(f"read: {read * 1000:.1f} ms")
    assert thousands[-1] < 2 * thousands[0] and read < 0.01
