#!/usr/bin/env python3
"""Takes options off many lists that no record uses, in a tenant that has as many records as it may.
Run it as the scripts in test/ are. It needs psql."""
import pathlib
import sys

sys.path.insert(0, str(pathlib.Path(__file__).parent.parent / "test"))
from harness import call, load_records, new_account, new_tenant, offer, seconds, server, sql


def pick_list(options):
    return {"kind": "pick_list", "label": "List", "options": list(options)}


def choice_of(name):
    return {"kind": "field", "label": "Choice", "type": "choice", "pick_list": name}


def with_fields(lists, options):
    return {name: pick_list(options) for name in lists} | {f"of-{name}": choice_of(name) for name in lists}


def change(action, add_on, version=None):
    body = {"action": action, "add_on": add_on, "version": version}
    took = seconds(lambda: call(admin, "POST", f"{tenant}/changes", body))
    print(f"{action} {add_on}: {took:.2f} s", flush=True)
    assert took < 3


def expect_options(lists, options):
    pieces = call(admin, "GET", f"{tenant}/configuration")["pieces"]
    assert all(pieces[name]["definition"] == pick_list(options) for name in lists)


with server():
    publisher = new_account("publisher")
    tenant, admin = new_tenant()
    for name, definition in [("own", pick_list("abc")), ("f0", choice_of("own")), ("f1", choice_of("own"))]:
        call(admin, "PUT", f"{tenant}/pieces/{name}", definition)
    load_records(tenant, 1_000_000, ["f0", "f1"], "a")
    sql("analyze piece, piece_use, record, field_value")

    # A release has room for 250 lists with their fields, so 500 take two add-ons.
    for count, add_ons in [(200, ["a"]), (250, ["a1", "a2"])]:
        shipped = {add_on: [f"{add_on}-{n}" for n in range(count)] for add_on in add_ons}
        for add_on, lists in shipped.items():
            offer(publisher, add_on, with_fields(lists, "abc"), with_fields(lists, "ab"))
            change("install", add_on, 1)

        every_list = sum(shipped.values(), [])
        offer(publisher, f"b{count}", {name: pick_list("x") for name in every_list})
        change("install", f"b{count}", 1)
        expect_options(every_list, "abcx")
        change("remove", f"b{count}")
        expect_options(every_list, "abc")

        for add_on, lists in shipped.items():
            change("upgrade", add_on, 2)
            expect_options(lists, "ab")
            change("remove", add_on)
