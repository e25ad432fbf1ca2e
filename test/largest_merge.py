#!/usr/bin/env python3
"""Merges a whole release into a tenant that's at its quotas, and has changed every piece to be as
large as it may. It needs psql."""
import json

from harness import call, change, new_account, new_tenant, offer, pick_list, server, sql, timed

SHIPPED = [f"{n:x}" for n in range(190)]
MINE = [f"{n:064}" for n in range(249)]


def release(group, label, options):
    """500 pieces in nearly 512 KiB."""
    return {f"p{group}-{n}": pick_list(options, label) for n in range(500)}


with server():
    publisher = new_account("publisher")
    tenant, admin = new_tenant()
    changes = f"{tenant}/changes"

    # Add-on 0 has its pieces to itself. The other 49 share three more sets.
    for n in range(50):
        group = 0 if n == 0 else 1 + n % 3
        later = [release(0, "y", SHIPPED[1:] + ["new"])] if n == 0 else []
        offer(publisher, f"a{n}", release(group, "x", SHIPPED), *later)
        call(admin, "POST", changes, change("install", f"a{n}", 1))

    # This is what 2,000 edits would leave, but those would take half an hour.
    sql(f"""update piece set base = definition, is_customers = true,
        definition = '{json.dumps(pick_list(MINE, "x"))}'""")

    names = list(release(0, "x", SHIPPED))
    upgrade = change("upgrade", "a0", 2, merge=names)
    preview = timed("preview", admin, "POST", f"{tenant}/previews", upgrade)
    assert [step["merged"] for step in preview["steps"]] == [pick_list(MINE + ["new"], "y")] * 500
    assert timed("merge", admin, "POST", changes, {**upgrade, "plan_id": preview["plan_id"]}) == preview

    again = timed("merge again", admin, "POST", changes, upgrade)
    assert all(step["merged"] == step["current"] for step in again["steps"])
    pieces = timed("read", admin, "GET", f"{tenant}/configuration")["pieces"]
    assert all(pieces[name]["definition"] == pick_list(MINE + ["new"], "y") for name in names)
