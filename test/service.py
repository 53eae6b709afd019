"""How the scripts in this folder start and call the built server. With no #! line, it isn't run as one."""
import contextlib
import http.client
import json
import os
import subprocess
import threading

VENDOR_KEY = "a-long-vendor-secret-0001"
connections = {}  # one for each thread


@contextlib.contextmanager
def running(**settings):
    """Starts the server, and kills it at the end of the block unless it has been stopped."""
    server = subprocess.Popen([os.environ["PROGRAM"]], stdout=subprocess.PIPE, stderr=open("log", "a"),
                              env={**os.environ, "VENDOR_KEY": VENDOR_KEY, **settings})
    try:
        assert server.stdout.readline(), "the server didn't start"
        yield server
    finally:
        server.kill()
        server.wait()
        connections.clear()


def stop(server):
    server.terminate()
    assert server.wait(30) == 0


def send(user, method, path, body=None, key=None):
    """Returns the reply's status and its bytes. `key` is an idempotency key."""
    headers = {"content-type": "application/json", "vendor-key": VENDOR_KEY}
    if user:
        headers["authorization"] = "Bearer " + user["token"]
    if key:
        headers["idempotency-key"] = key
    thread = threading.current_thread()
    if thread not in connections:
        connections[thread] = http.client.HTTPConnection("127.0.0.1", int(os.environ["PORT"]))
    connections[thread].request(method, path, None if body is None else json.dumps(body), headers)
    response = connections[thread].getresponse()
    return response.status, response.read()


def call(user, method, path, body=None, key=None):
    """Returns the JSON of a reply that has to be a success."""
    status, text = send(user, method, path, body, key)
    assert status in (200, 201), (path, status, text[:300])
    return json.loads(text)


def sign_in(path, name):
    """Returns the user that /join or /login gives."""
    return call(None, "POST", path, {"name": name, "password": "a long password"})
