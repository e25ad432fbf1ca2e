#!/usr/bin/env python3
"""Merges a whole release into a tenant that's at its quotas, and has changed every piece to be as
large as it may. It needs psql."""
import json
import os
import subprocess
import time

from harness import call, new_account, new_tenant, offer, server

SHIPPED = [f"{n:x}" for n in range(190)]
MINE = [f"{n:064}" for n in range(249)]


def timed(what, *request):
    began = time.monotonic()
    reply = call(*request)
    print(f"{what}: {time.monotonic() - began:.2f} s")
    return reply


def pick_list(label, options):
    return {"kind": "pick_list", "label": label, "options": options}


def release(group, label, options):
    """500 pieces in nearly 512 KiB."""
    return {f"p{group}-{n}": pick_list(label, options) for n in range(500)}


with server():
    publisher = new_account("publisher")
    tenant, admin = new_tenant()
    changes = f"{tenant}/changes"

    # Add-on 0 has its pieces to itself. The other 49 share three more sets.
    for n in range(50):
        group = 0 if n == 0 else 1 + n % 3
        later = [release(0, "y", SHIPPED[1:] + ["new"])] if n == 0 else []
        offer(publisher, f"a{n}", release(group, "x", SHIPPED), *later)
        call(admin, "POST", changes, {"action": "install", "add_on": f"a{n}", "version": 1})

    # This is what 2,000 edits would leave, but those would take half an hour.
    edits = f"""update piece set base = definition, is_customers = true,
        definition = '{json.dumps(pick_list("x", MINE))}'"""
    subprocess.run(["psql", os.environ["DATABASE_URL"], "-qc", edits], check=True)

    names = list(release(0, "x", SHIPPED))
    upgrade = {"action": "upgrade", "add_on": "a0", "version": 2, "merge": names}
    preview = timed("preview", admin, "POST", f"{tenant}/previews", upgrade)
    assert [step["merged"] for step in preview["steps"]] == [pick_list("y", MINE + ["new"])] * 500
    assert timed("merge", admin, "POST", changes, {**upgrade, "plan_id": preview["plan_id"]}) == preview

    again = timed("merge again", admin, "POST", changes, upgrade)
    assert all(step["merged"] == step["current"] for step in again["steps"])
    pieces = timed("read", admin, "GET", f"{tenant}/configuration")["pieces"]
    assert all(pieces[name]["definition"] == pick_list("y", MINE + ["new"]) for name in names)
