import tasks
import server/scenarios { day, kill, move_clock, start }
import ./scenes {
  allowance_at, ask, gmail_days, pass, release_batch, send_feedback, show_batch, split, with_acme,
}

with scenarios

test "a bad day lowers the allowance at once, at that provider alone" {
  with_acme(() => {
    expect ask("a", 300).status() == 201 and ask("b", 100, "yahoo").status() == 201
    expect send_feedback("a", "complaint", [1]).status() == 200
    expect allowance_at("gmail") == 100
    expect send_feedback("a", "complaint", [2]).status() == 200
    expect allowance_at("gmail") == 50 and allowance_at("yahoo") == 100
    expect gmail_days().text_at("items.0.verdict") == "lowered"

    expect split(show_batch("a")) == (100, 200)
    expect show_batch("a").json_at("providers.gmail.schedule")
      == `[{"from":"2027-03-02","through":"2027-03-05","per_day":50}]`
  })
}

test "a day falls on its first few messages, and clean mail later that day doesn't undo it" {
  with_acme(() => {
    expect split(ask("a", 5)) == (5, 0)
    expect send_feedback("a", "bounce", [1, 2, 3, 4, 0]).status() == 400
    expect gmail_days().int_at("items.0.bounces") == 0
    expect send_feedback("a", "bounce", [1, 2, 3, 4]).json_at("outcomes")
      == `["counted","counted","counted","counted"]`
    expect allowance_at("gmail") == 100
    expect send_feedback("a", "bounce", [5]).status() == 200 and allowance_at("gmail") == 50

    expect split(ask("b", 60)) == (45, 15)
    pass(day * 4)
    expect allowance_at("gmail") == 50 and gmail_days().text_at("items.0.verdict") == "lowered"
  })
}

test "a clean day raises the allowance three days after it ends" {
  with_acme(() => {
    expect ask("a", 1000).status() == 201
    pass(day * 3 + 14h + 59m)
    expect allowance_at("gmail") == 100
    pass(1m)
    expect allowance_at("gmail") == 250 and allowance_at("yahoo") == 100
    expect split(release_batch("a")) == (350, 650)
  })
}

test "a rise is dated at the start of the day when it's made, and a fall at its own time" {
  with_acme(() => {
    expect ask("news", 100).status() == 201
    kill()
    (days, midnight) = each((4, "2027-03-05T00:00:00.000Z"), (6, "2027-03-07T00:00:00.000Z"))
    move_clock(day * days)
    start([])
    scenarios.wait(3s)
    expect send_feedback("news", "complaint", [1, 2]).status() == 200

    history = scenes.reviewer().get("/senders/acme/history")
    expect history.int_at("items.1.from") == 100 and history.int_at("items.1.to") == 250
    expect history.text_at("items.1.at") == midnight
    expect history.text_at("items.0.at").contains("T09:00:")
  })
}

test "small batches earn nothing, however many there are" {
  with_acme(() => {
    for i in 0..4 { expect ask("batch-{i}", 24).status() == 201 }
    pass(day * 4)
    expect allowance_at("gmail") == 100 and gmail_days().text_at("items.0.verdict") == "held"
  })
}

test "a complaint that trickles in before the day is judged stops the rise" {
  with_acme(() => {
    expect ask("a", 100).status() == 201
    pass(day * 3)
    expect send_feedback("a", "complaint", [1]).status() == 200
    pass(day)
    expect allowance_at("gmail") == 100
  })
}

test "days sent on one rung earn one rise, even if they're judged together after an outage" {
  with_acme(() => {
    for i in 0..3 {
      expect ask("batch-{i}", 100).status() == 201
      pass(day)
    }

    kill()
    move_clock(day * 30)
    start([])
    pass(1m)
    expect allowance_at("gmail") == 250 and not gmail_days().contains("pending")
  })
}

test "late complaints take back a day's rise and cost a rung, but only once" {
  with_acme(() => {
    for i, size in [100, 250, 500] {
      expect ask("batch-{i}", size).status() == 201
      pass(day * 4)
    }

    expect allowance_at("gmail") == 1000
    expect send_feedback("batch-0", "complaint", [1, 2]).status() == 200
    expect allowance_at("gmail") == 250
    expect send_feedback("batch-0", "bounce", [1, 2, 3, 4, 5, 6]).status() == 200
    expect allowance_at("gmail") == 250
  })
}

test "complaints that race with the day's judging cost the same, whichever comes first" {
  with_acme(() => {
    expect ask("a", 100).status() == 201
    is_judged_first = each(false, true)
    if is_judged_first { pass(day * 4) }
    replies = simulate(only: [], () => {
      move_clock(day * 4)
      tasks.map_index(3, i => send_feedback("a", "complaint", [i + 1]))
    })

    expect replies.all(reply => reply.text_at("outcomes.0") == "counted")
    pass(1m)
    expect allowance_at("gmail") == 50 and gmail_days().text_at("items.0.verdict") == "lowered"
  })
}

test "clean days from before a fall don't undo it, but later ones do" {
  with_acme(() => {
    expect ask("bad", 100).status() == 201
    pass(day)
    expect ask("before", 100).status() == 201
    expect send_feedback("bad", "complaint", [1, 2]).status() == 200
    pass(day)
    expect ask("after", 50).status() == 201
    pass(day * 3)
    expect allowance_at("gmail") == 50
    pass(day)
    expect allowance_at("gmail") == 100
  })
}
