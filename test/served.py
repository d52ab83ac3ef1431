"""Starts and calls the built server, for the scripts. Its path is in PROGRAM and a free port in PORT."""
import contextlib
import http.client
import json
import os
import subprocess

OWNER = {"name": "olive", "password": "a long password"}


@contextlib.contextmanager
def new_server(log=None, **more):
    """Yields the server's process and the owner's token, and then kills it. `more` has extra settings."""
    settings = dict(os.environ, OWNER_NAME=OWNER["name"], OWNER_PASSWORD=OWNER["password"], **more)
    server = subprocess.Popen([os.environ["PROGRAM"]], env=settings, stdout=subprocess.PIPE, stderr=log)
    try:
        assert server.stdout.readline(), "the server didn't start"
        yield server, call(None, "POST", "/login", OWNER)["token"]
    finally:
        server.kill()
        server.wait()


def connect():
    return http.client.HTTPConnection("127.0.0.1", int(os.environ["PORT"]), timeout=60)


def send(token, method, path, body=None):
    """Returns the reply's status and its body."""
    headers = {"content-type": "application/json"}
    if token:
        headers["authorization"] = f"Bearer {token}"
    connection = connect()
    text = body if body is None or isinstance(body, str) else json.dumps(body, separators=(",", ":"))
    connection.request(method, path, text, headers)
    response = connection.getresponse()
    reply = json.load(response)
    connection.close()
    return response.status, reply


def call(token, method, path, body=None, status=200):
    got, reply = send(token, method, path, body)
    assert got == status, (method, path, got, reply)
    return reply


def ask(key, predicate, status=200):
    return call(key, "POST", "/counts", {"predicate": predicate}, status)


def break_down(key, body, status=200):
    return call(key, "POST", "/breakdowns", body, status)


def add_analyst(owner, name, budget):
    call(owner, "PUT", f"/analysts/{name}", {"budget": budget})
    return call(owner, "POST", f"/analysts/{name}/keys", {}, 201)["key"]


def load_wide_table(owner, rows, is_sick):
    """Its columns are `sick`, then `c0` to `c97`, which are always 0, and `n`, which numbers the rows."""
    columns = [{"type": "boolean", "name": "sick"}]
    columns += [{"type": "integer", "name": f"c{n}", "min": 0, "max": 9} for n in range(98)]
    columns.append({"type": "integer", "name": "n", "min": 0, "max": 10**15})
    call(owner, "PUT", "/table", {"columns": columns, "epsilon": 0.001})
    zeros = ",".join(f'"c{n}":0' for n in range(98))
    for first in range(0, rows, 2_000):
        batch = range(first, min(first + 2_000, rows))
        put = ",".join(f'"p{n}":{{"sick":{json.dumps(is_sick(n))},{zeros},"n":{n}}}' for n in batch)
        call(owner, "POST", "/rows", f'{{"put":{{{put}}}}}')


def padded_predicate(number):
    """Its key is nearly as long as one can be."""
    first = 10**14 + 1_000 * number
    return {"predicate": f"n in ({', '.join(str(first + 2 * at) for at in range(470))})"}
