#!/usr/bin/env python3
"""Replaces tokens while an administrator deletes 30,000,000 values. Loading those takes minutes.
It needs psql. README.md says how to run it."""
import pathlib
import sys
import time
from concurrent.futures import ThreadPoolExecutor

sys.path.insert(0, str(pathlib.Path(__file__).parent.parent / "test"))
from harness import (
    OPERATOR, call, change, field, load_records, new_account, new_tenant, offer, seconds, send, server, sql)

RECORDS = 1_000_000
FIELDS = {f"f{n}": field("text") for n in range(30)}


def replace_token(account):
    began = time.monotonic()
    token = call(OPERATOR, "POST", f"/accounts/{account}/token")["token"]
    assert time.monotonic() - began < 1
    return token


with server(), ThreadPoolExecutor(1) as pool:
    (tenant, first), _ = new_tenant(), new_tenant()
    offer(new_account("publisher"), "crm", FIELDS)
    call(first, "POST", f"{tenant}/changes", change("install", "crm", 1))
    load_records(tenant, RECORDS, FIELDS, "text")
    sql("analyze record, field_value")

    body = change("remove", "crm", delete_data={name: RECORDS for name in FIELDS})
    print(f"preview: {seconds(lambda: call(first, 'POST', f'{tenant}/previews', body)):.2f} s", flush=True)
    removal = pool.submit(seconds, lambda: call(first, "POST", f"{tenant}/changes", body))
    time.sleep(2)
    second = replace_token(1)
    assert send(first, "GET", tenant)[0] == 401
    time.sleep(1)
    newest = replace_token(1)
    time.sleep(1)
    replace_token(2)
    assert [send(token, "GET", tenant)[0] for token in [first, second, newest]] == [401, 401, 200]
    assert not removal.done()

    print(f"remove: {removal.result():.2f} s")
    assert call(newest, "GET", f"{tenant}/configuration") == {"add_ons": {}, "pieces": {}}
