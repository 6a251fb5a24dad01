#!/usr/bin/env python3
"""Fills one sender's queues at 20 providers, and checks that its writes don't hold up another's.

The queues are made by real asks, and mix both kinds of mail with hundreds of last days. Every kind
of write to a batch is then tried on them, including the retries, cancels and corrections that
busy_sender.py leaves out. That script has the largest bursts and the high allowances.
"""
import datetime
from concurrent.futures import ThreadPoolExecutor

from harness import MAX_WAITING_BATCHES, check_other_goes_on, post, register, running_server

TODAY = datetime.datetime.now(datetime.timezone.utc).date()
PROVIDERS = [f"p{number}" for number in range(20)]
BATCHES = "/senders/busy/batches"

# Each write is tried on these, which are at the back of the queues.
LAST_BATCHES = range(MAX_WAITING_BATCHES - 24, MAX_WAITING_BATCHES)


def ask(number, status=201, size=1_000):
    """A third of the batches are urgent, and every other one has a last day of its own."""
    last_day = str(TODAY + datetime.timedelta(days=2 + number * 5)) if number % 2 else None
    terms = {"urgent": number % 3 == 0, "last_day": last_day}
    post(BATCHES, status, {"name": f"b{number}", "messages": dict.fromkeys(PROVIDERS, size)} | terms)


def check(name, write):
    check_other_goes_on(name, write, LAST_BATCHES, other_is_urgent=False, mailers=8)


with running_server():
    register("busy", "other")
    with ThreadPoolExecutor(4) as mailers:
        list(mailers.map(ask, range(LAST_BATCHES.start)))

    check("asks", ask)
    check("retries", lambda number: ask(number, status=200))
    check("releases", lambda number: post(f"{BATCHES}/b{number}/release", 200))
    check("cancels", lambda number: post(f"{BATCHES}/b{number}/cancel", 200))
    check("corrections", lambda number: ask(number, size=999))
