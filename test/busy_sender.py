#!/usr/bin/env python3
"""Checks that an urgent ask is answered within a second, behind another sender's burst of calls."""
import http.client
import json
import os
import pathlib
import secrets
import subprocess
import threading
import time
from concurrent.futures import ThreadPoolExecutor

MAILER, REVIEWER = secrets.token_hex(16), secrets.token_hex(16)
PROVIDERS = [f"p{number}" for number in range(20)]
SENDER_WITH = {100: "rung-1", 1_000: "rung-4", 2_500: "rung-5", 1_000_000: "rung-13"}


def post(path, status, body=None, token=MAILER):
    connection = http.client.HTTPConnection("127.0.0.1", int(os.environ["PORT"]), timeout=150)
    headers = {"authorization": f"Bearer {token}", "content-type": "application/json"}
    connection.request("POST", path, json.dumps(body) if body else None, headers)
    response = connection.getresponse()
    reply = json.load(response)
    connection.close()
    assert response.status == status, (path, response.status, reply)
    return reply


def permitted(reply):
    """What the batch was permitted, which is the same at each provider."""
    (count,) = {part["permitted"] for part in reply["providers"].values()}
    return count


def ask(sender, batch, size, urgent=False):
    body = {"name": f"b{batch}", "messages": dict.fromkeys(PROVIDERS, size), "urgent": urgent}
    return permitted(post(f"/senders/{sender}/batches", 201, body))


def release(sender, batch):
    return permitted(post(f"/senders/{sender}/batches/b{batch}/release", 200))


def fill(sender, batches, size, urgent=False):
    with ThreadPoolExecutor(4) as mailers:
        assert set(mailers.map(lambda batch: ask(sender, batch, size, urgent), batches)) == {0}


def burst(name, call, batches):
    """Makes all of these calls at once, while another sender asks for one message after another."""
    start = threading.Barrier(len(batches))

    def call_at_start(batch):
        start.wait()
        return call(batch)

    began = time.monotonic()
    longest = 0
    with ThreadPoolExecutor(len(batches)) as mailers:
        calls = [mailers.submit(call_at_start, batch) for batch in batches]
        while not all(each.done() for each in calls):
            asked = time.monotonic()
            reset = secrets.token_hex(8)
            post("/senders/other/batches", 201, {"name": reset, "messages": {reset: 1}, "urgent": True})
            longest = max(longest, time.monotonic() - asked)
            time.sleep(0.02)

    print(f"{name}: another sender waited {longest:.2f} s of {time.monotonic() - began:.2f} s")
    assert longest < 1, "another sender was held up"
    return [each.result() for each in calls]


def check_releases(allowance, size):
    sender = SENDER_WITH[allowance]
    assert ask(sender, "-first", allowance) == allowance
    fill(sender, range(1000), size)
    name = f"releases at an allowance of {allowance}"
    assert set(burst(name, lambda batch: release(sender, batch), range(744, 1000))) == {0}


def check_asks():
    sender = SENDER_WITH[100]
    assert ask(sender, "-first", 100) == 100
    fill(sender, range(936), 1)
    assert set(burst("asks", lambda batch: ask(sender, batch, 1), range(936, 1000))) == {0}


def check_longest_walks():
    """With room for all that waits, each call has to count every batch that's ahead of it."""
    sender = SENDER_WITH[2_500]
    post(f"/senders/{sender}/probation/impose", 200, {"reason": "to fill its queues"}, REVIEWER)
    assert ask(sender, "-first", 50) == 50
    fill(sender, range(500), 1, urgent=True)
    fill(sender, range(500, 1000), 1)
    post(f"/senders/{sender}/probation/lift", 200, {"reason": "to give it room"}, REVIEWER)

    def ask_or_release(batch):
        return release(sender, batch) if batch < 1000 else ask(sender, batch, 1, batch % 2 == 0)

    assert set(burst("asks and releases with room", ask_or_release, range(968, 1032))) == {1}


def check_feedback():
    def report(number):
        events = [
            {"provider": provider, "message": number * 50 + message, "kind": "bounce"}
            for provider in PROVIDERS
            for message in range(1, 51)
        ]
        path = f"/senders/{SENDER_WITH[1_000_000]}/batches/b-first/feedback"
        return post(path, 200, {"events": events})["outcomes"]

    assert burst("feedback", report, range(256)) == [["counted"] * 1000] * 256


seed = pathlib.Path(__file__).resolve().parent / "seed" / "rungs.stet"
subprocess.run(["stet", "build", seed, "--dev", "-o", "seed"], check=True)
subprocess.run(["./seed"], check=True)

tokens = {"MAILER_TOKENS": f"mta:{MAILER}", "REVIEWER_TOKENS": f"rita:{REVIEWER}"}
server = subprocess.Popen([os.environ["PROGRAM"]], env=os.environ | tokens, stdout=subprocess.PIPE)
try:
    assert server.stdout.readline(), "the server didn't start"
    for each in ["other", *SENDER_WITH.values()]:
        post("/senders", 201, {"name": each})

    check_releases(allowance=1_000, size=1)
    check_releases(allowance=1_000_000, size=1_000)
    check_asks()
    check_longest_walks()
    check_feedback()
finally:
    server.kill()
