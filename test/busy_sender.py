#!/usr/bin/env python3
"""Checks that an urgent ask is answered within a second, behind another sender's burst of calls."""
import http.client
import json
import os
import pathlib
import secrets
import subprocess
import threading
import time
from concurrent.futures import ThreadPoolExecutor

TOKEN = secrets.token_hex(16)
PROVIDERS = [f"p{number}" for number in range(20)]

# Each has a rung, the size of its batches, how many of them are urgent, and how many there are.
SENDERS = {
    "hundred": (1, 1, 0, 936),
    "thousand": (4, 1, 0, 1_000),
    "million": (13, 1_000, 0, 1_000),
    "with-room": (5, 1, 968, 1_968),
}


def post(path, status, body=None):
    connection = http.client.HTTPConnection("127.0.0.1", int(os.environ["PORT"]), timeout=150)
    headers = {"authorization": f"Bearer {TOKEN}", "content-type": "application/json"}
    connection.request("POST", path, json.dumps(body) if body else None, headers)
    response = connection.getresponse()
    reply = json.load(response)
    connection.close()
    assert response.status == status, (path, response.status, reply)
    return reply


def permitted(reply):
    """What the batch was permitted, which is the same at each provider."""
    (count,) = {part["permitted"] for part in reply["providers"].values()}
    return count


def ask(sender, batch, size, urgent=False):
    body = {"name": f"b{batch}", "messages": dict.fromkeys(PROVIDERS, size), "urgent": urgent}
    return permitted(post(f"/senders/{sender}/batches", 201, body))


def release(sender, batch):
    return permitted(post(f"/senders/{sender}/batches/b{batch}/release", 200))


def burst(name, call, batches):
    """Makes all of these calls at once, while another sender asks for one message after another."""
    start = threading.Barrier(len(batches))

    def call_at_start(batch):
        start.wait()
        return call(batch)

    began = time.monotonic()
    longest = 0
    with ThreadPoolExecutor(len(batches)) as mailers:
        calls = [mailers.submit(call_at_start, batch) for batch in batches]
        while not all(each.done() for each in calls):
            asked = time.monotonic()
            reset = secrets.token_hex(8)
            post("/senders/other/batches", 201, {"name": reset, "messages": {reset: 1}, "urgent": True})
            longest = max(longest, time.monotonic() - asked)
            time.sleep(0.02)

    print(f"{name}: another sender waited {longest:.2f} s of {time.monotonic() - began:.2f} s")
    assert longest < 1, "another sender was held up"
    return [each.result() for each in calls]


def check_releases(sender, allowance):
    assert ask(sender, "-first", allowance, urgent=True) == allowance
    name = f"releases at an allowance of {allowance}"
    assert set(burst(name, lambda batch: release(sender, batch), range(744, 1000))) == {0}


def check_asks():
    assert ask("hundred", "-first", 100, urgent=True) == 100
    assert set(burst("asks", lambda batch: ask("hundred", batch, 1), range(936, 1000))) == {0}


def check_longest_walks():
    """With room for all that waits, each call has to count every batch that's ahead of it."""
    def ask_or_release(batch):
        if batch < 1968:
            return release("with-room", batch)
        return ask("with-room", batch, 1, urgent=batch % 2 == 0)

    assert set(burst("asks and releases with room", ask_or_release, range(1952, 1984))) == {1}


def check_feedback():
    def report(number):
        events = [
            {"provider": provider, "message": number * 50 + message, "kind": "bounce"}
            for provider in PROVIDERS
            for message in range(1, 51)
        ]
        return post("/senders/million/batches/b-first/feedback", 200, {"events": events})["outcomes"]

    assert burst("feedback", report, range(256)) == [["counted"] * 1000] * 256


seed = pathlib.Path(__file__).resolve().parent / "seed" / "busy.stet"
subprocess.run(["stet", "build", seed, "--dev", "-o", "seed"], check=True)
for name, numbers in SENDERS.items():
    subprocess.run(["./seed", name, *map(str, numbers)], check=True)

tokens = {"MAILER_TOKENS": f"mta:{TOKEN}", "REVIEWER_TOKENS": f"rita:{secrets.token_hex(16)}"}
server = subprocess.Popen([os.environ["PROGRAM"]], env=os.environ | tokens, stdout=subprocess.PIPE)
try:
    assert server.stdout.readline(), "the server didn't start"
    for each in ["other", *SENDERS]:
        post("/senders", 201, {"name": each})

    check_releases("thousand", allowance=1_000)
    check_releases("million", allowance=1_000_000)
    check_asks()
    check_longest_walks()
    check_feedback()
finally:
    server.kill()
