#!/usr/bin/env python3
"""Fills the built server's memory. An owner can still remove someone, even under a key."""
import http.client
import json
import os
import subprocess

VENDOR_KEY = "a-long-vendor-secret-0001"


def send(user, method, path, body, key=None):
    headers = {"content-type": "application/json", "vendor-key": VENDOR_KEY}
    if user:
        headers["authorization"] = "Bearer " + user["token"]
    if key:
        headers["idempotency-key"] = key
    connection.request(method, path, json.dumps(body), headers)
    response = connection.getresponse()
    return response.status, json.loads(response.read())


def call(*arguments):
    status, reply = send(*arguments)
    assert status in (200, 201), (status, reply)
    return reply


server = subprocess.Popen([os.environ["PROGRAM"]], stdout=subprocess.PIPE, stderr=open("log", "a"),
                          env={**os.environ, "VENDOR_KEY": VENDOR_KEY, "STET_MEMORY": "64M"})
try:
    assert server.stdout.readline(), "the server didn't start"
    connection = http.client.HTTPConnection("127.0.0.1", int(os.environ["PORT"]))
    ana, beto = (call(None, "POST", "/join", {"name": name, "password": "a long password"}) for name in ["ana", "beto"])
    client = "/clients/" + call(ana, "POST", "/clients", {"name": "Tacos SA", "country": "mexico"})["id"]
    roles = f"{client}/people/{beto['id']}"
    call(ana, "PUT", roles, {"roles": ["bookkeeper"]})
    call(ana, "POST", client + "/accounts", {"accounts": [{"code": code, "name": code} for code in "ab"]})
    call(ana, "POST", client + "/periods", {"periods": [{"name": "jan", "first_day": "2026-01-01", "last_day": "2026-01-31"}]})

    lines = [{"account": "a", "side": "debit", "amount": 1}, {"account": "b", "side": "credit", "amount": 1}]
    entry = {"date": "2026-01-10", "memo": "m" * 1000, "lines": lines * 100}
    statuses = (send(beto, "POST", client + "/entries", entry)[0] for _ in range(20_000))
    assert next(status for status in statuses if status != 201) == 507

    assert len(call(ana, "PUT", roles, {"roles": []}, "remove")["people"]) == 1
finally:
    server.kill()
