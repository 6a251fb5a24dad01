#!/usr/bin/env python3
"""Sends the built server its largest requests, fills a queue, and checks what survives a kill."""
from harness import get, post, register, running_server

SENDER = "s" * 64
PROVIDERS = [f"p{number}".ljust(64, "x") for number in range(20)]
BATCHES = f"/senders/{SENDER}/batches"


def ask(name, providers, size, status=201, **terms):
    body = {"name": name, "messages": dict.fromkeys(providers, size)}
    return post(BATCHES, status, body | terms)


def complain():
    events = [
        {"provider": provider, "message": message, "kind": "complaint"}
        for provider in PROVIDERS
        for message in range(1, 51)
    ]
    return post(f"{BATCHES}/widest/feedback", 200, {"events": events})["outcomes"]


with running_server():
    register(SENDER)
    ask("too-wide", PROVIDERS + ["another"], 1, status=400)
    widest = ask("widest", PROVIDERS, 10_000_000)["providers"]
    assert [(part["permitted"], part["deferred"]) for part in widest.values()] == [(100, 9_999_900)] * 20
    assert complain() == ["counted"] * 1000

    # This leaves 1,000 batches and 100 million messages waiting, at the lowest allowance.
    for number in range(998):
        ask(f"batch-{number}", PROVIDERS[:1], 90_000)
    last = ask("last", PROVIDERS, 180_100)
    assert last["providers"][PROVIDERS[0]]["schedule"][-1]["through"] > "7500"
    assert ask("one-more", PROVIDERS[:1], 1, status=409)["error"] == "queue_full"

# That server has been killed, and this one starts on its data.
with running_server() as server:
    assert complain() == ["duplicate"] * 1000
    queue = get(f"/senders/{SENDER}/providers/{PROVIDERS[0]}/queue")["batches"]
    assert len(queue) == 1000 and sum(batch["messages"] for batch in queue) == 100_000_000
    post(f"{BATCHES}/last/release", 200)
    post(f"{BATCHES}/last/cancel", 200)
    ask("one-more", PROVIDERS[:1], 1)

    # Half of the lowest allowance doesn't get through a full queue by the last date there is.
    post(f"{BATCHES}/one-more/cancel", 200)
    post(f"/senders/{SENDER}/reserve", 200, {"percent": 50})
    part = get(f"{BATCHES}/batch-997")["providers"][PROVIDERS[0]]
    assert (part["schedule"], part["unscheduled"]) == ([], 90_000)
    urgent = ask("urgent", PROVIDERS, 180_100, urgent=True, last_day="9999-12-31")["providers"]
    assert all(part["schedule"][0]["per_day"] == 50 for part in urgent.values())
    assert all(part["unscheduled"] == 0 for part in urgent.values())

    # Urgent mail has as much again, beside the ordinary mail that was there.
    for number in range(998):
        ask(f"urgent-{number}", PROVIDERS[:1], 100_000, urgent=True)
    ask("urgent-last", PROVIDERS, 19_900, urgent=True)
    assert ask("one-more-urgent", PROVIDERS[:1], 1, status=409, urgent=True)["error"] == "queue_full"
    queue = get(f"/senders/{SENDER}/providers/{PROVIDERS[0]}/queue")["batches"]
    assert [batch["urgent"] for batch in queue] == [True] * 1000 + [False] * 999
    assert sum(batch["messages"] for batch in queue[:1000]) == 100_000_000

    # The widest corrections: one overfills a queue, and one trades 20 providers for 20 others.
    assert ask("last", PROVIDERS, 10_000_000, status=409)["error"] == "queue_full"
    kept = ask("last", PROVIDERS, 180_100, status=200)["providers"]
    assert all(part["canceled"] for part in kept.values())
    others = [provider.replace("p", "q") for provider in PROVIDERS]
    corrected = ask("last", others, 10_000_000)["providers"]
    assert {name: part["permitted"] for name, part in corrected.items()} == dict.fromkeys(others, 50)

    # The widest ask is remembered once it's replaced, in whatever order its providers come.
    for size in [1_000, 999]:
        ask("twice", others, size, last_day="9999-12-31")
        post(f"{BATCHES}/twice/cancel", 200)
    late = ask("twice", reversed(others), 1_000, status=409, last_day="9999-12-31")
    assert late["error"] == "batch_exists"

    # A batch that was permitted mail keeps its name and its feedback.
    post(f"{BATCHES}/widest/cancel", 200)
    assert ask("widest", PROVIDERS, 1, status=409)["error"] == "batch_exists"
    assert complain() == ["duplicate"] * 1000

    server.terminate()
    assert server.wait(30) == 0, "the server didn't stop cleanly"
