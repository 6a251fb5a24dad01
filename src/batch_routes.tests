import tasks
import server/scenarios { day, move_clock }
import ./scenes {
  ask, cancel_batch, is_refused, mailer, release_batch, reviewer, show_batch, split, under_key,
  with_acme,
}

with scenarios

test "a batch is split at each provider, with a schedule for the rest" {
  with_acme(() => {
    reply = ask("spring", 330, also: [("yahoo", 40)])
    expect reply.status() == 201 and split(reply) == (100, 230)
    expect reply.json_at("providers.gmail.releases")
      == `[{"day":"2027-03-01","first":1,"last":100}]`
    expect reply.json_at("providers.gmail.schedule.0")
      == `{"from":"2027-03-02","through":"2027-03-03","per_day":100}`
    expect reply.json_at("providers.gmail.schedule.1")
      == `{"from":"2027-03-04","through":"2027-03-04","per_day":30}`
    expect reply.int_at("providers.yahoo.permitted") == 40
    expect reply.json_at("providers.yahoo.schedule") == "[]"
    expect show_batch("spring").body == reply.body
  })
}

test "a day's batches share the allowance, and what's unused isn't carried over" {
  with_acme(() => {
    expect split(ask("a", 10)) == (10, 0)
    move_clock(day)
    expect split(ask("b", 60)) == (60, 0)
    expect split(ask("c", 60)) == (40, 20)
  })
}

test "a new batch doesn't take the room that an earlier one is waiting for" {
  with_acme(() => {
    expect split(ask("a", 170)) == (100, 70)
    move_clock(day)
    expect split(ask("b", 50)) == (30, 20)
    expect show_batch("a").text_at("providers.gmail.schedule.0.from") == "2027-03-02"
    expect show_batch("b").text_at("providers.gmail.schedule.0.from") == "2027-03-03"
  })
}

test "asking again uses no more allowance, and a name can't be used for another batch" {
  with_acme(() => {
    first = ask("a", 60)
    again = ask("a", 60)
    expect again.status() == 200 and again.body == first.body
    expect is_refused(ask("a", 61), "batch_exists")
    expect is_refused(ask("a", 60, "yahoo"), "batch_exists")
    expect split(ask("b", 60)) == (40, 20)
  })
}

test "a repeat under an idempotency key changes nothing, and shows the batch as it stands" {
  with_acme(() => {
    (asker, releaser) = (under_key("ask"), under_key("release"))
    expect release_batch("a", by: releaser).status() == 404
    expect split(ask("a", 250, by: asker)) == (100, 150)
    move_clock(16h)
    for _ in 0..2 { expect split(release_batch("a", by: releaser)) == (200, 50) }

    again = ask("a", 250, by: asker)
    expect again.status() == 201 and split(again) == (200, 50)
    expect is_refused(cancel_batch("a", by: asker), "key_reused")
  })
}

test "mailers that ask at the same time get one allowance between them" {
  with_acme(() => {
    replies = simulate(only: [], () => tasks.map_index(3, i => ask("batch-{i}", 70)))
    expect replies.map(reply => split(reply)).sorted() == [(0, 70), (30, 40), (70, 0)]
  })
}

test "releases, a repeat and a new batch at the same time share one allowance, in order" {
  with_acme(() => {
    expect split(ask("a", 160)) == (100, 60) and split(ask("b", 30)) == (0, 30)
    move_clock(day)
    replies = simulate(only: [], () => tasks.map(["a", "a", "b", "c"], batch => {
      if batch == "c" { ask(batch, 50) } else { release_batch(batch) }
    }))

    expect replies.map(reply => split(reply)) == [(160, 0), (160, 0), (30, 0), (10, 40)]
    expect scenes.gmail_days().int_at("items.0.sent") == 100
  })
}

test "bad batches are refused" {
  with_acme(() => {
    for size in [0, -1, 10_000_001] { expect ask("a", size).status() == 400 }
    expect ask("a", 1, "Gmail").status() == 400
    for messages in [`{}`, `{"gmail":1,"gmail":2}`] {
      malformed = `{"name":"a","messages":` + messages + `}`
      expect mailer().post("/senders/acme/batches", malformed).status() == 400
    }

    expect ask("a", 1, sender: "nobody").status() == 404
    expect ask("a", 1, by: reviewer()).status() == 403
    expect show_batch("a").status() == 404
  })
}

test "a batch that overfills one queue is refused whole" {
  with_acme(() => {
    for i in 0..10 { expect ask("batch-{i}", 10_000_000).status() == 201 }
    reply = ask("a", 100, "aol", also: [("gmail", 101)])
    expect is_refused(reply, "queue_full")
    expect ask("a", 100, "aol").int_at("providers.aol.permitted") == 100
    expect split(ask("b", 100)) == (0, 100)
  })
}

test "the remainder is released as scheduled, and a repeat releases no more" {
  with_acme(() => {
    expect split(ask("a", 230)) == (100, 130)
    for expected in [(100, 130), (200, 30), (230, 0), (230, 0)] {
      for _ in 0..2 { expect split(release_batch("a")) == expected }
      move_clock(day)
    }

    expect show_batch("a").json_at("providers.gmail.releases.2")
      == `{"day":"2027-03-03","first":201,"last":230}`
    expect release_batch("missing").status() == 404
  })
}

test "a later batch that's released first can't jump the queue" {
  with_acme(() => {
    expect split(ask("b", 180)) == (100, 80) and split(ask("a", 50)) == (0, 50)
    move_clock(day)
    expect split(release_batch("a")) == (20, 30)
    expect split(release_batch("b")) == (180, 0)
  })
}

test "a batch goes to the back of the queue even if the clock was set back" {
  with_acme(() => {
    expect split(ask("a", 200)) == (100, 100)
    scenarios.kill()
    move_clock(-2h)
    scenarios.start([])
    expect ask("b", 50).text_at("providers.gmail.schedule.0.from") == "2027-03-03"
  })
}

test "canceling gives up a batch's place, but not what it was permitted" {
  with_acme(() => {
    expect split(ask("a", 1000)) == (100, 900)
    expect ask("b", 50).text_at("providers.gmail.schedule.0.from") == "2027-03-11"

    canceled = cancel_batch("a")
    expect split(canceled) == (100, 900) and canceled.json_at("providers.gmail.schedule") == "[]"
    expect release_batch("b").text_at("providers.gmail.schedule.0.from") == "2027-03-02"

    move_clock(day)
    expect split(release_batch("a")) == (100, 900) and split(release_batch("b")) == (50, 0)
    expect cancel_batch("missing").status() == 404
  })
}
