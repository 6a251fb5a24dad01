"""What the scripts beside this file share. It has no #! line, so it isn't run as one of them."""
import contextlib
import http.client
import json
import os
import secrets
import subprocess
import threading
import time
from concurrent.futures import ThreadPoolExecutor

TOKEN = secrets.token_hex(16)

# The most batches of one kind that a sender may have waiting at a provider.
MAX_WAITING_BATCHES = 1_000

# How long one sender's work may hold up another's ask, in seconds (rule 11 in NOTES.md).
MAX_WAIT = 1


@contextlib.contextmanager
def running_server():
    """Starts the built server on the data in this folder, and kills it when the block ends."""
    tokens = {"MAILER_TOKENS": f"mta:{TOKEN}", "REVIEWER_TOKENS": f"rita:{secrets.token_hex(16)}"}
    server = subprocess.Popen([os.environ["PROGRAM"]], env=os.environ | tokens, stdout=subprocess.PIPE)
    try:
        assert server.stdout.readline(), "the server didn't start"
        yield server
    finally:
        server.kill()
        server.wait()


def call(method, path, status, body=None):
    """Makes a mailer's request, checks its status, and returns its JSON."""
    # This outlasts the server's own limit of two minutes.
    connection = http.client.HTTPConnection("127.0.0.1", int(os.environ["PORT"]), timeout=150)
    headers = {"authorization": f"Bearer {TOKEN}", "content-type": "application/json"}
    connection.request(method, path, json.dumps(body) if body else None, headers)
    response = connection.getresponse()
    reply = json.load(response)
    connection.close()
    assert response.status == status, (path, response.status, reply)
    return reply


def get(path):
    return call("GET", path, 200)


def post(path, status, body=None):
    return call("POST", path, status, body)


def register(*senders):
    for sender in senders:
        post("/senders", 201, {"name": sender})


def check_other_goes_on(name, write, numbers, *, other_is_urgent, mailers=None):
    """Calls `write` for each number, and returns the results. That many mailers share the calls, or
    else all are made at once. Meanwhile the sender "other" asks for one message after another, and
    must never wait as long as MAX_WAIT."""
    mailers = mailers or len(numbers)
    start = threading.Barrier(mailers)
    began = time.monotonic()
    longest = 0
    with ThreadPoolExecutor(mailers, initializer=start.wait) as pool:
        writes = [pool.submit(write, number) for number in numbers]
        while not all(each.done() for each in writes):
            asked = time.monotonic()
            unique = secrets.token_hex(8)
            body = {"name": unique, "messages": {unique: 1}, "urgent": other_is_urgent}
            post("/senders/other/batches", 201, body)
            longest = max(longest, time.monotonic() - asked)
            time.sleep(0.02)

    results = [each.result() for each in writes]
    print(f"{name}: another sender waited {longest:.2f} s of {time.monotonic() - began:.2f} s")
    assert longest < MAX_WAIT, "another sender was held up"
    return results
