#!/usr/bin/env python3
"""Takes options off many lists that no record uses, in a tenant that has as many records as it may.
It needs psql. README.md says how to run it."""
import pathlib
import sys

sys.path.insert(0, str(pathlib.Path(__file__).parent.parent / "test"))
from harness import (
    call, change, choice_of, load_records, new_account, new_tenant, offer, pick_list, seconds, server, sql)


def with_fields(lists, options):
    return {name: pick_list(options) for name in lists} | {f"of-{name}": choice_of(name) for name in lists}


def make_quickly(action, add_on, version=None):
    took = seconds(lambda: call(admin, "POST", f"{tenant}/changes", change(action, add_on, version)))
    print(f"{action} {add_on}: {took:.2f} s", flush=True)
    assert took < 3


def expect_options(lists, options):
    pieces = call(admin, "GET", f"{tenant}/configuration")["pieces"]
    assert all(pieces[name]["definition"] == pick_list(options) for name in lists)


with server():
    publisher = new_account("publisher")
    tenant, admin = new_tenant()
    for name, definition in [("own", pick_list("abc")), ("f0", choice_of("own")), ("f1", choice_of("own"))]:
        call(admin, "PUT", f"{tenant}/pieces/{name}", definition)
    load_records(tenant, 1_000_000, ["f0", "f1"], "a")
    sql("analyze piece, piece_use, record, field_value")

    # A release has room for 250 lists with their fields, so 500 take two add-ons.
    for count, add_ons in [(200, ["a"]), (250, ["a1", "a2"])]:
        shipped = {add_on: [f"{add_on}-{n}" for n in range(count)] for add_on in add_ons}
        for add_on, lists in shipped.items():
            offer(publisher, add_on, with_fields(lists, "abc"), with_fields(lists, "ab"))
            make_quickly("install", add_on, 1)

        every_list = sum(shipped.values(), [])
        offer(publisher, f"b{count}", {name: pick_list("x") for name in every_list})
        make_quickly("install", f"b{count}", 1)
        expect_options(every_list, "abcx")
        make_quickly("remove", f"b{count}")
        expect_options(every_list, "abc")

        for add_on, lists in shipped.items():
            make_quickly("upgrade", add_on, 2)
            expect_options(lists, "ab")
            make_quickly("remove", add_on)
