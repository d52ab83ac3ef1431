"""Starts and calls the built server, for the scripts. Its path is in PROGRAM and a free port in PORT."""
import http.client
import json
import os
import subprocess

OWNER = {"name": "olive", "password": "a long password"}


def start():
    settings = dict(os.environ, OWNER_NAME=OWNER["name"], OWNER_PASSWORD=OWNER["password"])
    server = subprocess.Popen([os.environ["PROGRAM"]], env=settings, stdout=subprocess.PIPE)
    assert server.stdout.readline(), "the server didn't start"
    return server


def call(token, method, path, body=None, status=200):
    headers = {"content-type": "application/json"}
    if token:
        headers["authorization"] = f"Bearer {token}"
    connection = http.client.HTTPConnection("127.0.0.1", int(os.environ["PORT"]), timeout=60)
    text = body if body is None or isinstance(body, str) else json.dumps(body, separators=(",", ":"))
    connection.request(method, path, text, headers)
    response = connection.getresponse()
    reply = json.load(response)
    connection.close()
    assert response.status == status, (method, path, response.status, reply)
    return reply


def ask(key, predicate, status=200):
    return call(key, "POST", "/counts", {"predicate": predicate}, status)


def break_down(key, body, status=200):
    return call(key, "POST", "/breakdowns", body, status)


def add_analyst(owner, name, budget):
    call(owner, "PUT", f"/analysts/{name}", {"budget": budget})
    return call(owner, "POST", f"/analysts/{name}/keys", {}, 201)["key"]
