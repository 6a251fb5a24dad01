#!/usr/bin/env python3
"""Fills one sender's queues at 20 providers, and checks that its writes don't hold up another's."""
import datetime
import http.client
import json
import os
import secrets
import subprocess
import time
from concurrent.futures import ThreadPoolExecutor

TOKEN = secrets.token_hex(16)
TODAY = datetime.datetime.now(datetime.timezone.utc).date()
SIZES = {f"p{number}": 1000 for number in range(20)}


def post(path, status, body=None):
    connection = http.client.HTTPConnection("127.0.0.1", int(os.environ["PORT"]), timeout=60)
    headers = {"authorization": f"Bearer {TOKEN}", "content-type": "application/json"}
    connection.request("POST", path, json.dumps(body) if body else None, headers)
    response = connection.getresponse()
    reply = json.load(response)
    connection.close()
    assert response.status == status, (path, response.status, reply)


def ask(number, status=201, sizes=SIZES):
    """A third of the batches are urgent, and every other one has a last day of its own."""
    last_day = str(TODAY + datetime.timedelta(days=2 + number * 5)) if number % 2 else None
    terms = {"urgent": number % 3 == 0, "last_day": last_day}
    post("/senders/busy/batches", status, {"name": f"b{number}", "messages": sizes} | terms)


def check_others_go_on(write):
    """Has 8 mailers make 24 of this write, while another sender asks for one batch after another."""
    began = time.monotonic()
    longest = 0
    with ThreadPoolExecutor(8) as mailers:
        writes = [mailers.submit(write, number) for number in range(976, 1000)]
        while not all(each.done() for each in writes):
            asked = time.monotonic()
            name = secrets.token_hex(8)
            post("/senders/other/batches", 201, {"name": name, "messages": {name: 1}})
            longest = max(longest, time.monotonic() - asked)
            time.sleep(0.02)

    for each in writes:
        each.result()

    # Waiting behind the 8 mailers would take a third of the whole time, on a machine of any speed.
    whole = time.monotonic() - began
    print(f"another sender waited {longest:.2f} s of {whole:.2f} s")
    assert longest < max(1, whole / 6), "another sender was held up"


tokens = {"MAILER_TOKENS": f"mta:{TOKEN}", "REVIEWER_TOKENS": f"rita:{secrets.token_hex(16)}"}
server = subprocess.Popen([os.environ["PROGRAM"]], env=os.environ | tokens, stdout=subprocess.PIPE)
try:
    assert server.stdout.readline(), "the server didn't start"
    for sender in ["busy", "other"]:
        post("/senders", 201, {"name": sender})

    with ThreadPoolExecutor(4) as mailers:
        list(mailers.map(ask, range(976)))

    check_others_go_on(ask)
    check_others_go_on(lambda number: ask(number, status=200))
    check_others_go_on(lambda number: post(f"/senders/busy/batches/b{number}/release", 200))
    check_others_go_on(lambda number: post(f"/senders/busy/batches/b{number}/cancel", 200))
    check_others_go_on(lambda number: ask(number, sizes=dict.fromkeys(SIZES, 999)))
finally:
    server.kill()
