#!/usr/bin/env python3
"""Sees that a request's work doesn't grow with the number of releases that an add-on has had. It goes
by how many rows Postgres read, which doesn't depend on the machine's speed. It needs psql."""
import time

from harness import call, change, field, new_account, new_tenant, offer, server, sql

RELEASES = 1000
FIELD = field("number")
PIECES = {f"f{n}": FIELD for n in range(100)}


def rows_read_so_far():
    # A connection reports what it has read when it ends.
    while int(sql("""
            select count(*) from pg_stat_activity where datname = current_database()
              and backend_type = 'client backend' and pid <> pg_backend_pid()""")):
        time.sleep(0.05)
    return int(sql("""
        select seq_tup_read + (select sum(idx_tup_read) from pg_stat_user_indexes where relid = t.relid)
        from pg_stat_user_tables t where relname = 'release_piece'"""))


def expect_little_work(token, method, path, body=None):
    before = rows_read_so_far()
    with server():
        call(token, method, path, body)
    read = rows_read_so_far() - before
    assert read <= 20 * len(PIECES), f"{method} {path} read {read} of the releases' pieces"


with server():
    publisher = new_account("publisher")
    offer(publisher, "old", PIECES)
    tenant, admin = new_tenant()

sql(f"""
    insert into release select 'old', generate_series(2, {RELEASES});
    insert into release_piece select add_on, n, name, definition
      from generate_series(2, {RELEASES}) n, release_piece;
    analyze release, release_piece""")

# Each route that reads the releases' pieces.
changes = f"{tenant}/changes"
upgrade = change("upgrade", "old", RELEASES)
expect_little_work(admin, "GET", f"/add-ons/old/releases/{RELEASES}")
expect_little_work(admin, "POST", changes, change("install", "old", 1))
expect_little_work(admin, "GET", f"{tenant}/configuration")
expect_little_work(admin, "PUT", f"{tenant}/pieces/mine", FIELD)
expect_little_work(admin, "PUT", f"{tenant}/pieces/f0/owner", {"owner": "customer"})
expect_little_work(admin, "DELETE", f"{tenant}/pieces/mine")
expect_little_work(publisher, "GET", f"/add-ons/old/releases/{RELEASES}/conflicts")
expect_little_work(publisher, "GET", "/add-ons/old/removal-conflicts")
expect_little_work(admin, "POST", f"{tenant}/previews", upgrade)
expect_little_work(admin, "POST", changes, upgrade)
expect_little_work(admin, "POST", changes, change("remove", "old"))

# Names that every release has had, and names that none has, which sort before and after those.
for n, prefix in enumerate(["f", "a", "z"], 1):
    pieces = {prefix + name[1:]: FIELD for name in PIECES}
    expect_little_work(publisher, "POST", "/add-ons/old/releases", {"version": RELEASES + n, "pieces": pieces})
