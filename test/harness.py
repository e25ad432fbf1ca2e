"""What the scripts share. They're run with the built program's path in PROGRAM, a free port in PORT
and an empty database in DATABASE_URL. README.md has the commands."""
import contextlib
import http.client
import json
import os
import socket
import subprocess
import time

PORT = int(os.environ["PORT"])
OPERATOR = "the-operator-token-for-tests"


@contextlib.contextmanager
def server(port=PORT):
    """Runs the server for the length of the block, and then kills it."""
    settings = {**os.environ, "ADMIN_TOKEN": OPERATOR, "PORT": str(port)}
    with open(f"server-{port}.log", "a") as log:
        process = subprocess.Popen([os.environ["PROGRAM"]], env=settings, stderr=log)
    try:
        while True:
            assert process.poll() is None, "the server didn't start"
            with contextlib.suppress(ConnectionRefusedError):
                socket.create_connection(("127.0.0.1", port)).close()
                break
            time.sleep(0.05)
        yield process
    except BaseException:
        with open(f"server-{port}.log") as log:
            print("".join(log.readlines()[-10:]))
        raise
    finally:
        process.kill()
        process.wait()


def send(token, method, path, body=None, port=PORT):
    """Returns the response's status and its JSON body."""
    headers = {"Content-Type": "application/json", "Authorization": f"Bearer {token}"}
    sent = None if body is None else json.dumps(body, separators=(",", ":"))
    with contextlib.closing(http.client.HTTPConnection("127.0.0.1", port, timeout=300)) as connection:
        connection.request(method, path, sent, headers)
        response = connection.getresponse()
        return response.status, json.loads(response.read() or "null")


def call(token, method, path, body=None, port=PORT):
    """Returns the body of a response that has to succeed."""
    status, reply = send(token, method, path, body, port)
    assert status < 300, (method, path, status, reply)
    return reply


def new_account(role, tenant=None):
    account = call(OPERATOR, "POST", "/accounts", {"name": role, "role": role, "tenant": tenant})
    return call(OPERATOR, "POST", f"/accounts/{account['id']}/token")["token"]


def new_tenant():
    """Returns the tenant's path and its administrator's token."""
    tenant = call(OPERATOR, "POST", "/tenants", {"name": "Acme"})["id"]
    return f"/tenants/{tenant}", new_account("administrator", tenant)


def offer(publisher, add_on, *releases):
    call(publisher, "POST", "/add-ons", {"name": add_on})
    for version, pieces in enumerate(releases, 1):
        call(publisher, "POST", f"/add-ons/{add_on}/releases", {"version": version, "pieces": pieces})


def field(holds, label="Field"):
    return {"kind": "field", "label": label, "type": holds}


def choice_of(name):
    return {**field("choice", "Choice"), "pick_list": name}


def pick_list(options, label="List"):
    return {"kind": "pick_list", "label": label, "options": list(options)}


def change(action, add_on, version=None, **rest):
    """The body of a preview or a change."""
    return {"action": action, "add_on": add_on, "version": version, **rest}


def tenant_with(add_on):
    """Returns the path and the administrator's token of a new tenant that has version 1."""
    tenant, admin = new_tenant()
    call(admin, "POST", f"{tenant}/changes", change("install", add_on, 1))
    return tenant, admin


def sql(statements):
    """Runs them with psql, and returns what they print."""
    command = ["psql", os.environ["DATABASE_URL"], "-qAtc", statements]
    return subprocess.run(command, check=True, stdout=subprocess.PIPE, text=True).stdout


def load_records(tenant, count, fields, value):
    """Puts the records r1, r2 and so on straight into the database, each with `value` in `fields`."""
    number = tenant.split("/")[-1]
    sql(f"""
        set enable_seqscan = off; set jit = off;
        with added as (insert into record select {number}, 'r' || n from generate_series(1, {count}) n returning id)
        insert into field_value select {number}, id, field, '{json.dumps(value)}' from added, unnest(array{list(fields)}) field;
        update tenant set record_count = record_count + {count} where id = {number}""")


def seconds(action):
    began = time.monotonic()
    action()
    return time.monotonic() - began


def timed(what, *request):
    """Makes a call, prints how long it took, and returns its body."""
    began = time.monotonic()
    reply = call(*request)
    print(f"{what}: {time.monotonic() - began:.2f} s", flush=True)
    return reply
