#!/usr/bin/env python3
"""Takes a tenant to the limits on add-ons, pieces and release size, and then uses each route."""
from harness import call, change, field, new_account, new_tenant, offer, pick_list, send, server, timed


def release(group, label):
    """500 pieces in nearly 512 KiB. Short options take the most memory for their size."""
    fields = [f"f{group}-{n}" for n in range(50)]
    pieces = {name: field("number", label) for name in fields}
    for n in range(50):
        pieces[f"v{group}-{n}"] = {"kind": "view", "label": label, "columns": fields}
    options = [f"{n:x}" for n in range(235)]
    for n in range(400):
        pieces[f"p{group}-{n}"] = pick_list(options, label)
    return pieces


with server():
    publisher = new_account("publisher")
    tenant, admin = new_tenant()
    changes = f"{tenant}/changes"

    # Add-on 0 has its pieces to itself. The other 49 share three more sets.
    for n in range(50):
        group = 0 if n == 0 else 1 + n % 3
        offer(publisher, f"a{n}", release(group, "x"), *([release(group, "y")] if n == 0 else []))
        call(admin, "POST", changes, change("install", f"a{n}", 1))

    offer(publisher, "extra", {})
    assert send(admin, "POST", changes, change("install", "extra", 1))[1]["code"] == "over_quota"
    mine = field("number", "Mine")
    assert send(admin, "PUT", f"{tenant}/pieces/extra", mine)[1]["code"] == "over_quota"

    assert len(timed("read", admin, "GET", f"{tenant}/configuration")["pieces"]) == 2000
    timed("edit", admin, "PUT", f"{tenant}/pieces/f1-0", mine)
    timed("adopt", admin, "PUT", f"{tenant}/pieces/v1-0/owner", {"owner": "customer"})

    values = {f"f{group}-{n}": n for group in range(4) for n in range(50)}
    for n in range(100):
        call(admin, "PUT", f"{tenant}/records/r{n}", {"values": values})
    assert len(timed("list", admin, "GET", f"{tenant}/records")["items"]) == 100

    counts = timed("count", publisher, "GET", "/add-ons/a0/removal-conflicts")
    assert counts == {"installations": 1, "conflicting": 1}
    plan = timed("upgrade", admin, "POST", changes, change("upgrade", "a0", 2))
    assert [step["action"] for step in plan["steps"]] == ["replace"] * 500

    removal = change("remove", "a0", delete_data={f"f0-{n}": 100 for n in range(50)})
    preview = timed("preview", admin, "POST", f"{tenant}/previews", removal)
    assert timed("remove", admin, "POST", changes, removal) == preview
    assert len(call(admin, "GET", f"{tenant}/configuration")["pieces"]) == 1500
    assert len(call(admin, "GET", f"{tenant}/records/r0")["values"]) == 150

    # Another tenant has nothing but fields, and a page of records that fill them all.
    tenant, admin = new_tenant()
    names = [f"n{n}" for n in range(2000)]
    for n in range(4):
        offer(publisher, f"wide{n}", {name: mine for name in names[n::4]})
        call(admin, "POST", f"{tenant}/changes", change("install", f"wide{n}", 1))
    for n in range(100):
        call(admin, "PUT", f"{tenant}/records/r{n}", {"values": {name: n for name in names}})
    page = timed("wide list", admin, "GET", f"{tenant}/records")
    assert [len(record["values"]) for record in page["items"]] == [2000] * 100

    too_many = {"version": 2, "pieces": {name: mine for name in names[:501]}}
    assert send(publisher, "POST", "/add-ons/extra/releases", too_many)[0] == 400
    for n in range(100 - len(call(publisher, "GET", "/add-ons")["items"])):
        offer(publisher, f"spare{n}")
    assert send(publisher, "POST", "/add-ons", {"name": "one-more"})[1]["code"] == "over_quota"
