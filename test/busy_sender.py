#!/usr/bin/env python3
"""Checks that an urgent ask is answered at once, behind another sender's burst of calls.

These are the costliest calls that there are: at high allowances, small batches make each one walk
a whole queue. So this is the test that a sender's requests take turns. Its queues have to be
seeded, and are all alike. full_queues.py has the mixed ones, and the other kinds of write.
"""
import dataclasses
import pathlib
import subprocess

from harness import MAX_WAITING_BATCHES, check_other_goes_on, post, register, running_server

PROVIDERS = [f"p{number}" for number in range(20)]
RUNG_OF_ALLOWANCE = {100: 1, 1_000: 4, 2_500: 5, 1_000_000: 13}

# How many calls each burst has.
RELEASES = 256
ASKS = 64
CALLS_WITH_ROOM = 32
REPORTS = 256


@dataclasses.dataclass
class Sender:
    """What's seeded at each provider. The batches are b0, b1 and so on, with the urgent ones first."""

    name: str
    allowance: int
    batch_size: int
    ordinary_batches: int
    urgent_batches: int = 0

    @property
    def batches(self):
        return self.urgent_batches + self.ordinary_batches


# Its burst of asks fills its queues.
HUNDRED = Sender("hundred", allowance=100, batch_size=1, ordinary_batches=MAX_WAITING_BATCHES - ASKS)

# Their queues are full, with just a day's allowance.
THOUSAND = Sender("thousand", allowance=1_000, batch_size=1, ordinary_batches=MAX_WAITING_BATCHES)
MILLION = Sender("million", allowance=1_000_000, batch_size=1_000, ordinary_batches=MAX_WAITING_BATCHES)

# Both kinds are full or nearly so, and today has room for all of them and for its burst.
WITH_ROOM = Sender(
    "with-room",
    allowance=2_500,
    batch_size=1,
    ordinary_batches=MAX_WAITING_BATCHES,
    urgent_batches=MAX_WAITING_BATCHES - CALLS_WITH_ROOM,
)

SENDERS = [HUNDRED, THOUSAND, MILLION, WITH_ROOM]


def seed():
    source = pathlib.Path(__file__).resolve().parent / "seed" / "busy.stet"
    subprocess.run(["stet", "build", source, "--dev", "-o", "seed"], check=True)
    for sender in SENDERS:
        rung = RUNG_OF_ALLOWANCE[sender.allowance]
        numbers = [rung, sender.batch_size, sender.urgent_batches, sender.batches]
        subprocess.run(["./seed", sender.name, *map(str, numbers)], check=True)


def permitted(reply):
    """What the batch was permitted, which is the same at each provider."""
    (count,) = {part["permitted"] for part in reply["providers"].values()}
    return count


def ask(sender, batch, size, urgent=False):
    body = {"name": f"b{batch}", "messages": dict.fromkeys(PROVIDERS, size), "urgent": urgent}
    return permitted(post(f"/senders/{sender.name}/batches", 201, body))


def release(sender, batch):
    return permitted(post(f"/senders/{sender.name}/batches/b{batch}/release", 200))


def burst(name, call, numbers):
    return check_other_goes_on(name, call, numbers, other_is_urgent=True)


def use_up_today(sender):
    assert ask(sender, "-first", sender.allowance, urgent=True) == sender.allowance


def check_releases(sender):
    use_up_today(sender)
    last_batches = range(sender.batches - RELEASES, sender.batches)
    name = f"releases at an allowance of {sender.allowance}"
    assert set(burst(name, lambda batch: release(sender, batch), last_batches)) == {0}


def check_asks(sender):
    use_up_today(sender)
    new_batches = range(sender.batches, sender.batches + ASKS)
    assert set(burst("asks", lambda batch: ask(sender, batch, 1), new_batches)) == {0}


def check_longest_walks(sender):
    """With room for all that waits, each call has to count every batch that's ahead of it."""
    def ask_or_release(batch):
        if batch < sender.batches:
            return release(sender, batch)
        return ask(sender, batch, 1, urgent=batch % 2 == 0)

    half = CALLS_WITH_ROOM // 2
    last_and_new = range(sender.batches - half, sender.batches + half)
    assert set(burst("asks and releases with room", ask_or_release, last_and_new)) == {1}


def check_feedback(sender):
    """Reports bounces of the mail that `use_up_today` has sent, with 1,000 in each request."""
    def report(number):
        events = [
            {"provider": provider, "message": number * 50 + message, "kind": "bounce"}
            for provider in PROVIDERS
            for message in range(1, 51)
        ]
        path = f"/senders/{sender.name}/batches/b-first/feedback"
        return post(path, 200, {"events": events})["outcomes"]

    assert burst("feedback", report, range(REPORTS)) == [["counted"] * 1000] * REPORTS


seed()
with running_server():
    register("other", *(sender.name for sender in SENDERS))
    check_releases(THOUSAND)
    check_releases(MILLION)
    check_asks(HUNDRED)
    check_longest_walks(WITH_ROOM)
    check_feedback(MILLION)
