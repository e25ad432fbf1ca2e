#!/usr/bin/env python3
"""Fills a tenant with add-ons that all need the same added options, in as many lists as they may.
It needs psql."""
import json

from harness import call, change, new_account, new_tenant, offer, pick_list, server, sql, timed

SHIPPED = [f"{n:x}" for n in range(189)]
FIRST = [f"first {n}" for n in range(60)]
MINE = [f"{n:064}" for n in range(250)]


def release(group, options):
    """With SHIPPED, it's 500 pieces in nearly 512 KiB."""
    return {f"p{group}-{n}": pick_list(options, "x") for n in range(500)}


def outcomes(plan):
    return [(step["action"], step["merged"]["options"]) for step in plan["steps"]]


with server():
    publisher = new_account("publisher")
    tenant, admin = new_tenant()
    changes = f"{tenant}/changes"

    # Add-ons 0 to 3 make the lists. The other 45 each need 189 options that add-on 0's lack.
    for n in range(49):
        offer(publisher, f"a{n}", release(n, FIRST) if n < 4 else release(0, SHIPPED))
    for n in range(5):
        call(admin, "POST", changes, change("install", f"a{n}", 1))

    # This is what the other installations would leave, and edits that fill the other 1,500 lists.
    sql(f"""
        insert into installation select 1, 'a' || n, 1 from generate_series(5, 48) n;
        update piece set added_for = (
            select jsonb_object_agg('a' || n, added_for -> 'a4') from generate_series(4, 48) n)
          where name like 'p0-%';
        update piece set base = definition, is_customers = true, definition = '{json.dumps(pick_list(MINE, "x"))}'
          where name not like 'p0-%'""")

    # The last brings those lists to 250 options.
    offer(publisher, "last", release(0, SHIPPED + ["new"]))
    before = timed("read", admin, "GET", f"{tenant}/configuration")
    install = change("install", "last", 1)
    preview = timed("preview", admin, "POST", f"{tenant}/previews", install)
    assert outcomes(preview) == [("extend", FIRST + SHIPPED + ["new"])] * 500
    assert timed("install", admin, "POST", changes, {**install, "plan_id": preview["plan_id"]}) == preview

    timed("upgrade", admin, "POST", changes, change("upgrade", "last", 1))
    counts = timed("count", publisher, "GET", "/add-ons/last/removal-conflicts")
    assert counts == {"installations": 1, "conflicting": 0}
    timed("edit", admin, "PUT", f"{tenant}/pieces/p1-0", pick_list(MINE, "x"))
    removal = timed("remove", admin, "POST", changes, change("remove", "last"))
    assert outcomes(removal) == [("retract", FIRST + SHIPPED)] * 500
    assert call(admin, "GET", f"{tenant}/configuration") == before
