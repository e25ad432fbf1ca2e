#!/usr/bin/env python3
"""A new tenant imports its records beside ten large ones. Run it as the scripts in test/ are. It
needs psql."""
import pathlib
import statistics
import sys

sys.path.insert(0, str(pathlib.Path(__file__).parent.parent / "test"))
from harness import call, load_records, new_account, new_tenant, offer, seconds, server, sql

FIELDS = {f"f{n}": {"kind": "field", "label": "Field", "type": "text"} for n in range(20)}
RECORD = {"values": {name: "some text" for name in FIELDS}}


def tenant_with_fields():
    tenant, admin = new_tenant()
    call(admin, "POST", f"{tenant}/changes", {"action": "install", "add_on": "crm", "version": 1})
    return tenant, admin


with server():
    offer(new_account("publisher"), "crm", FIELDS)
    for _ in range(10):
        load_records(tenant_with_fields()[0], 20_000, FIELDS, "some text")

# Nothing tells Postgres of the new tenant.
sql("alter table field_value set (autovacuum_enabled = false); analyze record, field_value")

with server():
    tenant, admin = tenant_with_fields()
    thousands = []
    for first in range(0, 10_000, 1000):
        paths = [f"{tenant}/records/r{n}" for n in range(first, first + 1000)]
        thousands.append(seconds(lambda: [call(admin, "PUT", path, RECORD) for path in paths]))
        print(f"records from {first}: {thousands[-1]:.2f} s", flush=True)

    read = statistics.median(seconds(lambda: call(admin, "GET", path)) for path in paths[:21])
    print(f"read: {read * 1000:.1f} ms")
    assert thousands[-1] < 2 * thousands[0] and read < 0.01
