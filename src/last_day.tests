// Scenes in which a batch's mail is only worth sending until some day.
import server/scenarios { Reply, day, kill, move_clock, start }
import ./scenes {
  ask, cancel_batch, is_marked, is_refused, pass, queue, release_batch, schedule, set_reserve,
  show_batch, split, with_acme,
}

with scenarios

fn unscheduled(reply: Reply) -> Int { reply.int_at("providers.gmail.unscheduled") }

test "a schedule stops at the last day, and what still waits expires at the next midnight" {
  with_acme(() => {
    sale = ask("sale", 1_000, last_day: "2027-03-03")
    expect sale.body.starts_with(
      `{"name":"sale","urgent":false,"last_day":"2027-03-03","providers"`
    )
    expect split(sale) == (100, 900) and unscheduled(sale) == 700
    expect schedule(sale) == ["100 on 2027-03-02 to 2027-03-03"]
    next = ask("next", 150)
    expect next.json_at("last_day") == "null"
    expect schedule(next) == ["100 on 2027-03-04", "50 on 2027-03-05"]
    flash = ask("flash", 10, last_day: "2027-03-02")
    expect flash.status() == 201 and schedule(flash).is_empty() and unscheduled(flash) == 10

    pass(day * 2 + 14h + 59m)
    last = release_batch("sale")
    expect last.json_at("providers.gmail.releases.1")
      == `{"day":"2027-03-03","first":101,"last":200}`
    expect unscheduled(last) == 800 and not is_marked(last, "expired")

    pass(1m)
    late = release_batch("sale")
    expect late.status() == 200 and split(late) == (200, 800) and schedule(late).is_empty()
    expect late.body.contains(`"dormant":false,"expired":true,"unscheduled":0,"releases"`)
    expect queue() == `[{"batch":"next","messages":150,"dormant":false,"urgent":false}]`
    expect split(release_batch("next")) == (100, 50)
    expect scenes.send_feedback("sale", "complaint", [150]).text_at("outcomes.0") == "counted"
    days = scenes.gmail_days()
    expect days.text_at("items.1.day") == "2027-03-03" and days.int_at("items.1.complaints") == 1
  })
}

test "unscheduled urgent mail takes no ordinary room, and a last day never changes" {
  with_acme(() => {
    expect set_reserve(20).status() == 200 and split(ask("news", 300)) == (80, 220)
    alert = ask("alert", 500, is_urgent: true, last_day: "2027-03-03")
    expect split(alert) == (20, 480) and unscheduled(alert) == 280
    expect schedule(alert) == ["100 on 2027-03-02 to 2027-03-03"]
    expect schedule(show_batch("news")) == ["80 on 2027-03-04 to 2027-03-05", "60 on 2027-03-06"]

    pass(day * 3)
    again = ask("alert", 500, is_urgent: true, last_day: "2027-03-03")
    expect again.status() == 200 and is_marked(again, "expired")
    for members in [
      `"last_day":"2027-03-03"`,
      `"urgent":true`,
      `"urgent":true,"last_day":"2027-03-09"`,
      `"urgent":true,"last_day":"2027-03-02"`,
    ] {
      expect is_refused(ask("alert", 500, raw: members), "batch_exists")
    }

    expect ask("news", 300, raw: `"urgent":false,"last_day":null`).status() == 200
    expect is_refused(ask("news", 300, last_day: "9999-12-31"), "batch_exists")
  })
}

test "a new batch's last day has to be a date that hasn't passed" {
  with_acme(() => {
    for last_day in [
      "2027-02-28", "0000-01-01", "2027-04-31", "2027-3-9", "20270309", "2027-03-09T00:00:00Z", "",
      " 2027-03-09", "10000-01-01",
    ] {
      expect ask("bad", 1, last_day: last_day).status() == 400
    }

    expect ask("bad", 1, raw: `"last_day":20270309`).status() == 400
    expect show_batch("bad").status() == 404
    expect split(ask("today", 101, last_day: "2027-03-01")) == (100, 1)
    expect schedule(ask("far", 1, last_day: "9999-12-31")) == ["1 on 2027-03-02"]
  })
}

test "unscheduled mail keeps its place, and takes room that opens" {
  with_acme(() => {
    expect split(ask("first", 300)) == (100, 200)
    expect unscheduled(ask("sale", 150, last_day: "2027-03-02")) == 150
    expect schedule(ask("later", 50)) == ["50 on 2027-03-04"]
    pass(day)
    expect cancel_batch("first").status() == 200
    expect split(release_batch("later")) == (0, 50) and split(release_batch("sale")) == (100, 50)
  })
}

test "mail expires though the server was down, but only where it waits and isn't canceled" {
  with_acme(() => {
    expect ask("sale", 2_000, also: [("yahoo", 100)], last_day: "2027-03-06").status() == 201
    pass(day * 5)
    expect show_batch("sale").body.contains(`"dormant":true,"expired":false,"unscheduled":1650`)

    kill()
    move_clock(day)
    start([])
    sale = show_batch("sale")
    expect sale.body.count(`"dormant":false`) == 2
      and is_marked(sale, "expired")
      and queue() == "[]"
    expect sale.json_at("providers.yahoo.expired") == "false"
    expect cancel_batch("sale").body.contains(`"canceled":true,"dormant":false,"expired":false`)
  })
}

test "unscheduled batches count toward a queue's limit until they expire" {
  set_time_limit(5m)
  with_acme(() => {
    expect set_reserve(20).status() == 200
    for i in 0..1_000 {
      expect ask("batch-{i}", 500, last_day: "2027-03-01").status() == 201
    }

    reset = ask("reset", 1, is_urgent: true)
    expect reset.status() == 201 and split(reset) == (1, 0)
    expect is_refused(ask("news", 130), "queue_full")

    kill()
    move_clock(day)
    start([])
    expect queue() == "[]"
    codes = ask("codes", 130, is_urgent: true)
    expect codes.status() == 201 and split(codes) == (100, 30)
    expect schedule(codes) == ["30 on 2027-03-03"]
    expect split(ask("news", 130)) == (0, 130)
  })
}

test "unscheduled messages count too, and wait again if the clock is set back" {
  with_acme(() => {
    expect set_reserve(20).status() == 200
    for i in 0..10 {
      expect ask("sale-{i}", 10_000_000, last_day: "2027-03-01").status() == 201
    }

    expect is_refused(ask("news", 81), "queue_full")

    pass(day)
    for i in 0..10 { expect ask("news-{i}", 10_000_000).status() == 201 }
    expect is_refused(ask("more", 81), "queue_full") and ask("more", 80).status() == 201

    pass(-day)
    expect unscheduled(show_batch("sale-9")) == 10_000_000 and unscheduled(show_batch("more")) == 0
    expect is_refused(ask("another", 1), "queue_full")
    expect split(ask("reset", 1, is_urgent: true)) == (1, 0)
  })
}

test "mail that's too far back to have a date is unscheduled" {
  with_acme(() => {
    expect set_reserve(50).status() == 200 and scenes.probation("impose").status() == 200
    replies = List.filled_by(10, i => ask("batch-{i}", 10_000_000))
    expect replies.all(reply => reply.status() == 201)
    expect unscheduled(replies[6]) == 0 and schedule(replies[7])[0].ends_with("to 9999-12-31")
    expect schedule(replies[9]).is_empty() and unscheduled(replies[9]) == 10_000_000
  })
}

// The owner has settled that this keeps to rule 10 in NOTES.md.
test "room that was kept for an earlier batch can go to urgent mail, unless it's released first" {
  with_acme(() => {
    expect split(ask("a", 130, last_day: "2027-03-02")) == (100, 30)
      and split(ask("b", 70)) == (0, 70)
    pass(day)
    is_in_order = each(false, true)
    if is_in_order {
      expect release_batch("a").json_at("providers.gmail.releases.1")
        == `{"day":"2027-03-02","first":101,"last":130}`
    }

    expect split(release_batch("b")) == (70, 0)
    expect split(ask("codes", 30, is_urgent: true)) == if is_in_order { (0, 30) } else { (30, 0) }
    a = release_batch("a")
    expect (split(a).0, unscheduled(a)) == if is_in_order { (130, 0) } else { (100, 30) }
  })
}
