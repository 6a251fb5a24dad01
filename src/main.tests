// Tests of the whole server through crashes.
import server/scenarios { day }
import ./scenes { allowance_at, ask, gmail_days, pass, send_feedback, split, with_acme }

with scenarios

test "whatever fails, what was acknowledged is kept, and a retry counts nothing twice" {
  set_time_limit(120s)
  with_acme(() => {
    (asked, reported) = simulate(() => (ask("a", 60), send_feedback("a", "complaint", [1, 2])))
    if asked.end is :status(201) { expect scenes.show_batch("a").status() == 200 }
    if reported.end is :status(200) { expect allowance_at("gmail") == 50 }

    expect split(ask("a", 60)) == (60, 0)
    expect send_feedback("a", "complaint", [1, 2]).status() == 200
    expect gmail_days().int_at("items.0.sent") == 60
    expect gmail_days().int_at("items.0.complaints") == 2
    expect scenes.reviewer().get("/senders/acme/history").int_at("items.size") == 1
  })
}

test "whatever fails while a day is judged, it earns exactly one rise" {
  set_time_limit(120s)
  with_acme(() => {
    expect ask("a", 100).status() == 201
    simulate(() => pass(day * 4))
    scenarios.wait(2m)
    expect allowance_at("gmail") == 250
    expect scenes.reviewer().get("/senders/acme/history").int_at("items.size") == 1
  })
}

test "the server starts again on a full disk, and can be read" {
  with_acme(() => {
    expect ask("a", 160).status() == 201
    scenarios.kill()
    scenarios.set_disk_fault(:full)
    scenarios.start([])
    expect split(scenes.show_batch("a")) == (100, 60)
  })
}
