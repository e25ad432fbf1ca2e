#!/usr/bin/env python3
"""Races two copies of the built server on one database, and then restarts it."""
from concurrent.futures import ThreadPoolExecutor

from harness import PORT, call, change, field, new_account, offer, send, server, tenant_with

OTHER_PORT = PORT + 1
REMOVE = change("remove", "loyalty")
VALUES = {"points": 5}


def confirmation(tenant, admin):
    removal = {**REMOVE, "delete_data": {"points": 1}}
    return {**removal, "plan_id": call(admin, "POST", f"{tenant}/previews", removal)["plan_id"]}


with server(), server(OTHER_PORT), ThreadPoolExecutor(2) as pool:
    offer(new_account("publisher"), "loyalty", {"points": field("number", "Points")})

    # One copy removes the add-on while the other enters a value in its field.
    saved = {}
    for _ in range(40):
        tenant, admin = tenant_with("loyalty")
        removal = pool.submit(call, admin, "POST", f"{tenant}/changes", REMOVE)
        entry = pool.submit(send, admin, "PUT", f"{tenant}/records/ann", {"values": VALUES}, OTHER_PORT)
        outcome = (removal.result()["steps"][0]["action"], entry.result()[0])
        assert outcome in [("hand_over", 204), ("delete", 409)], outcome
        saved[tenant, admin] = [{"id": "ann", "values": VALUES}] if outcome[1] == 204 else []

    # One copy previews deleting a value, and the other is asked to confirm.
    firm, ann = tenant_with("loyalty")
    call(ann, "PUT", f"{firm}/records/bo", {"values": VALUES})
    stale = confirmation(firm, ann)
    call(ann, "PUT", f"{firm}/records/bo", {"values": {"points": 6}})
    assert send(ann, "POST", f"{firm}/changes", stale, OTHER_PORT)[1]["code"] == "stale_plan"
    fresh = confirmation(firm, ann)
    call(ann, "POST", f"{firm}/previews", fresh, OTHER_PORT)

# Both were killed, and every value that was accepted is still there.
with server():
    for (tenant, admin), records in saved.items():
        assert call(admin, "GET", f"{tenant}/records")["items"] == records

    call(ann, "POST", f"{firm}/changes", fresh)
    assert call(ann, "GET", f"{firm}/records/bo")["values"] == {}
