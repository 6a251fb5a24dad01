// Scenes in which a canceled batch is asked for again.
import tasks
import server/scenarios { Reply, day, kill, start }
import ./scenes {
  allowance_at, ask, cancel_batch, gmail_days, is_marked, is_refused, mailer, pass, queue,
  release_batch, schedule, send_feedback, set_reserve, show_batch, split, under_key, with_acme,
}

with scenarios

// Runs a scene in which `news` has taken all of the first day's room at gmail.
fn after_news(scene: fn()) {
  with_acme(() => {
    expect split(ask("news", 250)) == (100, 150)
    scene()
  })
}

// Leaves `sale` canceled, with 500 messages and none permitted.
fn cancel_sale() -> Reply {
  expect split(ask("sale", 500)) == (0, 500)
  canceled = cancel_batch("sale")
  expect is_marked(canceled, "canceled") and canceled.int_at("providers.gmail.messages") == 500
  canceled
}

test "a corrected ask takes the canceled batch's name, at the back of the line" {
  after_news(() => {
    expect split(ask("sale", 5_000)) == (0, 5_000) and split(ask("next", 30)) == (0, 30)
    expect is_refused(ask("sale", 500), "batch_exists")
    expect cancel_batch("sale").status() == 200

    sale = ask("sale", 500)
    expect sale.status() == 201 and sale.int_at("providers.gmail.messages") == 500
    expect split(sale) == (0, 500) and not is_marked(sale, "canceled")
    expect schedule(sale)
      == ["20 on 2027-03-03", "100 on 2027-03-04 to 2027-03-07", "80 on 2027-03-08"]
    expect queue()
      == `[{"batch":"news","messages":150,"dormant":false,"urgent":false},`
        + `{"batch":"next","messages":30,"dormant":false,"urgent":false},`
        + `{"batch":"sale","messages":500,"dormant":false,"urgent":false}]`

    kill()
    start([])
    again = ask("sale", 500)
    expect again.status() == 200 and again.body == sale.body
    expect is_refused(ask("sale", 5_000), "batch_exists")
  })
}

test "a correction can make a batch urgent" {
  with_acme(() => {
    expect set_reserve(20).status() == 200 and split(ask("news", 250)) == (80, 170)
    expect split(ask("reset", 1)) == (0, 1) and cancel_batch("reset").status() == 200
    reset = ask("reset", 1, is_urgent: true)
    expect reset.status() == 201
    expect reset.json_at("providers.gmail.releases") == `[{"day":"2027-03-01","first":1,"last":1}]`
    expect mailer().get("/senders/acme/providers/gmail").int_at("sent_today") == 81
  })
}

test "a correction replaces the batch at the providers that it leaves out" {
  with_acme(() => {
    expect ask("news", 250, also: [("yahoo", 250)]).status() == 201
    first = ask("sale", 40, also: [("yahoo", 40)])
    expect split(first) == (0, 40) and first.int_at("providers.yahoo.permitted") == 0
    expect cancel_batch("sale").status() == 200

    sale = ask("sale", 40, also: [("aol", 30)])
    expect sale.status() == 201 and sale.int_at("providers.aol.permitted") == 30
    expect schedule(sale) == ["40 on 2027-03-03"]
    expect not sale.body.contains("yahoo") and show_batch("sale").body == sale.body
  })
}

test "a retry or a bad correction leaves the batch canceled" {
  after_news(() => {
    canceled = cancel_sale()
    again = ask("sale", 500)
    expect again.status() == 200 and again.body == canceled.body
    expect ask("sale", 500, raw: `"urgent":false,"last_day":null`).status() == 200
    expect ask("sale", 400, last_day: "2027-02-28").status() == 400
    expect show_batch("sale").body == canceled.body
    expect queue() == `[{"batch":"news","messages":150,"dormant":false,"urgent":false}]`
  })
}

test "an expired batch keeps its name until it's canceled" {
  after_news(() => {
    expect split(ask("sale", 40, last_day: "2027-03-01")) == (0, 40)
    pass(day)
    expect is_marked(show_batch("sale"), "expired")
    expect is_refused(ask("sale", 40, last_day: "2027-03-09"), "batch_exists")
    expect cancel_batch("sale").status() == 200
    expect ask("sale", 40, last_day: "2027-03-01").status() == 200

    sale = ask("sale", 40, last_day: "2027-03-09")
    expect sale.status() == 201 and not is_marked(sale, "expired")
    expect schedule(sale) == ["40 on 2027-03-03"]
  })
}

test "a correction that would overfill a queue leaves the canceled batch as it was" {
  set_time_limit(5m)
  after_news(() => {
    canceled = cancel_sale()
    for i in 0..999 { expect ask("batch-{i}", 10).status() == 201 }
    expect is_refused(ask("sale", 400), "queue_full")
    expect is_refused(ask("sale", 30, "aol", also: [("gmail", 400)]), "queue_full")
    expect show_batch("sale").body == canceled.body
    expect mailer().get("/senders/acme/providers/aol").int_at("sent_today") == 0
  })
}

test "a correction counts as called today, and a dormant batch keeps its name" {
  after_news(() => {
    _ = cancel_sale()
    expect split(ask("idle", 10)) == (0, 10)
    pass(day * 4)
    expect allowance_at("gmail") == 250 and is_marked(show_batch("news"), "dormant")
    expect is_marked(show_batch("idle"), "dormant") and is_refused(ask("idle", 9), "batch_exists")

    sale = ask("sale", 300)
    expect sale.status() == 201 and not is_marked(sale, "dormant")
    expect sale.json_at("providers.gmail.releases") == `[{"day":"2027-03-05","first":1,"last":250}]`
    expect schedule(sale) == ["50 on 2027-03-06"]
  })
}

test "a canceled batch that was permitted mail keeps its name, so its complaints count on their day" {
  with_acme(() => {
    expect split(ask("sale", 500)) == (100, 400)
    expect send_feedback("sale", "complaint", [1]).text_at("outcomes.0") == "counted"
    canceled = cancel_batch("sale")
    pass(day)
    for provider in ["gmail", "yahoo"] {
      expect is_refused(ask("sale", 50, provider), "batch_exists")
    }

    expect ask("sale", 500).status() == 200 and show_batch("sale").body == canceled.body
    expect send_feedback("sale", "complaint", [1, 100]).json_at("outcomes")
      == `["duplicate","counted"]`
    days = gmail_days()
    expect days.text_at("items.0.day") == "2027-03-01" and days.int_at("items.0.complaints") == 2
  })
}

test "one message that was permitted at any provider keeps the whole batch" {
  after_news(() => {
    other = each("aol", "yahoo")
    expect split(ask("sale", 40, also: [(other, 1)])) == (0, 40)
    canceled = cancel_batch("sale")
    expect is_refused(ask("sale", 30), "batch_exists") and show_batch("sale").body == canceled.body
    expect send_feedback("sale", "bounce", [1], other).text_at("outcomes.0") == "counted"
  })
}

test "a correction can be corrected, and feedback is about the batch that has the name" {
  after_news(() => {
    _ = cancel_sale()
    expect send_feedback("sale", "complaint", [1]).text_at("outcomes.0") == "not_sent"
    expect ask("sale", 400).status() == 201 and cancel_batch("sale").status() == 200
    expect is_marked(ask("sale", 400), "canceled")
    expect is_refused(ask("sale", 500), "batch_exists") and ask("sale", 600).status() == 201

    pass(day * 2)
    expect cancel_batch("news").status() == 200 and split(release_batch("sale")) == (100, 500)
    expect send_feedback("sale", "complaint", [1]).text_at("outcomes.0") == "counted"
    days = gmail_days()
    expect days.text_at("items.0.day") == "2027-03-03" and days.int_at("items.0.complaints") == 1
  })
}

test "an ask that a correction has replaced never returns under that name" {
  with_acme(() => {
    expect split(ask("news", 100)) == (100, 0)
    for size in [5_000, 500] {
      expect ask("sale", size).status() == 201 and cancel_batch("sale").status() == 200
    }

    kill()
    start([])
    expect is_refused(ask("sale", 5_000), "batch_exists")
    sale = show_batch("sale")
    expect sale.int_at("providers.gmail.messages") == 500 and is_marked(sale, "canceled")
    expect queue() == "[]"
    again = ask("sale", 500)
    expect again.status() == 200 and is_marked(again, "canceled")

    third = ask("sale", 50)
    expect third.status() == 201 and schedule(third) == ["50 on 2027-03-02"]
    expect cancel_batch("sale").status() == 200
    for size in [5_000, 500] { expect is_refused(ask("sale", size), "batch_exists") }

    expect ask("sale-2", 5_000).status() == 201 and scenes.register("other").status() == 201
    expect ask("sale", 5_000, sender: "other").status() == 201
  })
}

test "a refused correction replaces nothing, and a replaced ask stays so after its last day" {
  with_acme(() => {
    expect split(ask("news", 100)) == (100, 0)
    expect ask("sale", 40, last_day: "2027-03-01").status() == 201
    expect cancel_batch("sale").status() == 200
    expect ask("sale", 40, last_day: "2027-02-28").status() == 400
    expect ask("sale", 40, last_day: "2027-03-01").status() == 200
    expect ask("sale", 40, last_day: "2027-03-09").status() == 201
    expect cancel_batch("sale").status() == 200

    pass(day)
    expect is_refused(ask("sale", 40, last_day: "2027-03-01"), "batch_exists")
    sale = ask("sale", 40)
    expect sale.status() == 201 and split(sale) == (40, 0)
  })
}

test "a correction goes to the back of the line even if the clock was set back" {
  after_news(() => {
    _ = cancel_sale()
    expect split(ask("next", 50)) == (0, 50)
    kill()
    scenarios.move_clock(-2h)
    start([])
    expect schedule(ask("sale", 10)) == ["10 on 2027-03-04"]
  })
}

test "a repeat under an idempotency key neither restores the old ask nor cancels the new one" {
  after_news(() => {
    (asker, canceler) = (under_key("ask"), under_key("cancel"))
    expect ask("sale", 500, by: asker).status() == 201
    expect is_marked(cancel_batch("sale", by: canceler), "canceled")
    expect is_marked(ask("sale", 500, by: asker), "canceled")

    sale = ask("sale", 400)
    expect sale.status() == 201
    expect cancel_batch("sale", by: canceler).body == sale.body
    expect is_refused(ask("sale", 500, by: asker), "batch_exists")
    expect show_batch("sale").body == sale.body
  })
}

test "a cancel that's repeated with no key cancels the correction" {
  with_acme(() => {
    expect split(ask("news", 100)) == (100, 0)
    expect ask("sale", 40).status() == 201 and cancel_batch("sale").status() == 200
    expect ask("sale", 130, "aol").int_at("providers.aol.permitted") == 100

    again = cancel_batch("sale")
    expect again.status() == 200 and not again.body.contains("gmail")
    expect again.json_at("providers.aol.canceled") == "true"
    expect again.int_at("providers.aol.deferred") == 30
    expect mailer().get("/senders/acme/history").json_at("items") == "[]"
    expect is_refused(ask("sale", 30, "aol"), "batch_exists")
  })
}

test "an ask's repeat under its idempotency key isn't told of the correction's mail" {
  with_acme(() => {
    expect split(ask("news", 100)) == (100, 0)
    asker = under_key("k1")
    for _ in 0..2 {
      reply = ask("sale", 5_000, by: asker)
      expect reply.status() == 201 and reply.int_at("providers.gmail.messages") == 5_000
    }

    expect cancel_batch("sale").status() == 200
    sale = ask("sale", 30, "aol")
    expect sale.int_at("providers.aol.permitted") == 30 and not sale.body.contains("gmail")

    expect is_refused(ask("sale", 5_000, by: asker), "batch_exists")
    expect show_batch("sale").body == sale.body
    expect mailer().get("/senders/acme/providers/aol").int_at("sent_today") == 30
  })
}

test "of two corrections and a retry at the same time, just one correction gets the name" {
  after_news(() => {
    _ = cancel_sale()
    replies = simulate(only: [], () => tasks.map([300, 400, 500], size => ask("sale", size)))
    winner = if replies[0].status() == 201 { 0 } else { 1 }
    expect replies[winner].status() == 201 and is_refused(replies[1 - winner], "batch_exists")
    expect replies[2].status() == 200 or is_refused(replies[2], "batch_exists")
    expect split(show_batch("sale")) == (0, [300, 400][winner])
  })
}

test "an ask that races a cancel and a correction is shown its own batch, or is refused" {
  after_news(() => {
    expect split(ask("sale", 500)) == (0, 500)
    replies = simulate(only: [], () => tasks.map([true, false], is_retry => {
      if is_retry { return ask("sale", 500) }
      expect cancel_batch("sale").status() == 200
      ask("sale", 30, "aol")
    }))

    expect replies[1].status() == 201
    expect is_refused(replies[0], "batch_exists")
      or (replies[0].status() == 200 and split(replies[0]) == (0, 500))
  })
}

test "a release that races a cancel and a correction never has its mail replaced" {
  after_news(() => {
    expect split(ask("sale", 500)) == (0, 500) and cancel_batch("news").status() == 200
    pass(day)
    replies = simulate(only: [], () => tasks.map([true, false], is_release => {
      if is_release { return release_batch("sale") }
      expect cancel_batch("sale").status() == 200
      ask("sale", 30)
    }))

    is_kept = is_refused(replies[1], "batch_exists")
    expect is_kept or replies[1].status() == 201
    expect split(show_batch("sale")) == if is_kept { (100, 400) } else { (30, 0) }
    expect gmail_days().int_at("items.0.sent") == if is_kept { 100 } else { 30 }
  })
}

test "whatever fails during a correction, the name has one whole batch, and a retry sends once" {
  set_time_limit(120s)
  after_news(() => {
    canceled = cancel_sale()
    reply = simulate(() => ask("sale", 30, "aol"))
    shown = show_batch("sale")
    is_saved = shown.body != canceled.body
    if reply.end is :status(201) { expect is_saved }

    again = ask("sale", 30, "aol")
    expect again.status() == if is_saved { 200 } else { 201 }
    expect not again.body.contains("gmail")
    expect mailer().get("/senders/acme/providers/aol").int_at("sent_today") == 30
  })
}
