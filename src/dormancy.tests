// Scenes in which a mailer forgets a batch.
import tasks
import server/scenarios { Reply, day, kill, move_clock, start }
import ./scenes {
  ask, cancel_batch, is_marked, is_refused, pass, queue, release_batch, schedule, show_batch, split,
  under_key, with_acme,
}

with scenarios

// On March 1, acme asks for `old`. That day earns a rise, so the allowance is 250 from March 5.
fn with_old_batch(scene: fn()) {
  with_acme(() => {
    expect split(ask("old", 10_000)) == (100, 9_900)
    scene()
  })
}

test "a batch is dormant after three whole days with no call, even if the server was down" {
  with_old_batch(() => {
    kill()
    move_clock(day * 3 + 14h + 59m)
    start([])
    expect not is_marked(show_batch("old"), "dormant")
    pass(1m)
    expect show_batch("old").body.contains(`"canceled":false,"dormant":true,"expired"`)
  })
}

test "a batch isn't dormant where nothing waits" {
  with_acme(() => {
    expect ask("a", 101, also: [("yahoo", 100)]).status() == 201
    pass(day * 4)
    expect is_marked(show_batch("a"), "dormant")
    expect show_batch("a").json_at("providers.yahoo.dormant") == "false"
    expect not is_marked(cancel_batch("a"), "dormant")
  })
}

test "a dormant batch holds up no other, keeps its own schedule, and wakes in its old place" {
  with_old_batch(() => {
    pass(day * 4)
    expect split(ask("new", 60)) == (60, 0)
    if each(false, true) {
      kill()
      start([])
    }

    forgotten = show_batch("old")
    expect split(forgotten) == (100, 9_900) and is_marked(forgotten, "dormant")
    expect schedule(forgotten)
      == ["190 on 2027-03-05", "250 on 2027-03-06 to 2027-04-12", "210 on 2027-04-13"]
    expect queue() == `[{"batch":"old","messages":9900,"dormant":true,"urgent":false}]`

    woken = release_batch("old")
    expect woken.json_at("providers.gmail.releases.1")
      == `{"day":"2027-03-05","first":101,"last":290}`
    expect not is_marked(woken, "dormant")
    third = ask("third", 10)
    expect split(third) == (0, 10) and schedule(third) == ["10 on 2027-04-13"]
  })
}

test "a batch holds up later mail until the minute that it's dormant" {
  with_old_batch(() => {
    pass(day * 3 + 14h + 59m)
    new = ask("new", 60)
    expect split(new) == (0, 60) and schedule(new) == ["60 on 2027-06-11"]
    pass(1m)
    expect split(release_batch("new")) == (60, 0)
  })
}

test "a release that permits nothing wakes a batch, and what others were permitted stands" {
  with_old_batch(() => {
    pass(day * 4)
    new = ask("new", 1_000)
    expect split(new) == (250, 750) and schedule(new) == ["250 on 2027-03-06 to 2027-03-08"]
    woken = release_batch("old")
    expect split(woken) == (100, 9_900) and not is_marked(woken, "dormant")
    expect schedule(show_batch("new"))[0] == "100 on 2027-04-14"

    pass(day)
    expect split(release_batch("new")) == (250, 750)
    expect release_batch("old").json_at("providers.gmail.releases.1")
      == `{"day":"2027-03-06","first":101,"last":350}`
  })
}

test "a read, a repeated ask and feedback aren't calls, but any release is" {
  with_old_batch(() => {
    expect split(ask("mid", 500)) == (0, 500)
    pass(day * 3)
    expect split(release_batch("mid")) == (0, 500)
    expect show_batch("old").status() == 200 and ask("old", 10_000).status() == 200
    expect scenes.send_feedback("old", "bounce", [1]).text_at("outcomes.0") == "counted"

    pass(day)
    expect is_marked(show_batch("old"), "dormant") and not is_marked(show_batch("mid"), "dormant")
    new = ask("new", 60)
    expect split(new) == (0, 60) and schedule(new) == ["60 on 2027-03-07"]
    expect split(release_batch("mid")) == (250, 250)

    expect scenes.send_feedback("old", "bounce", [2]).text_at("outcomes.0") == "counted"
    expect is_marked(ask("old", 10_000), "dormant")
  })
}

test "a release's repeat under its idempotency key isn't a call, even on the next day" {
  with_acme(() => {
    expect split(ask("news", 1_000)) == (100, 900)
    pass(day + 14h)
    expect split(release_batch("news", by: under_key("r1"))) == (200, 800)
    pass(2h)
    again = release_batch("news", by: under_key("r1"))
    expect again.status() == 200 and split(again) == (200, 800)
    expect schedule(again) == ["100 on 2027-03-03 to 2027-03-10"]

    pass(day * 2 + 22h)
    expect not is_marked(show_batch("news"), "dormant")
    pass(1h)
    expect is_marked(show_batch("news"), "dormant")
  })
}

test "dormant batches count toward a queue's limit until they're canceled" {
  set_time_limit(5m)
  with_old_batch(() => {
    for i in 0..999 { expect ask("batch-{i}", 500).status() == 201 }
    pass(day * 4)
    expect queue().count(`"dormant":true`) == 1_000
    expect is_refused(ask("new", 300), "queue_full")

    expect cancel_batch("old").body.contains(`"canceled":true,"dormant":false`)
    new = ask("new", 300)
    expect new.status() == 201 and split(new) == (250, 50) and schedule(new) == ["50 on 2027-03-06"]
  })
}

test "dormant messages count toward a queue's limit too" {
  with_acme(() => {
    for i in 0..10 { expect ask("batch-{i}", 10_000_000).status() == 201 }
    pass(day * 4)
    expect is_refused(ask("new", 351), "queue_full")
    expect split(ask("new", 350)) == (250, 100)
  })
}

test "a batch that's released every day is never overtaken, though later ones call first" {
  with_old_batch(() => {
    expect split(ask("later", 1)) == (0, 1)
    for i in 0..10 {
      pass(day)
      expect split(release_batch("later")) == (0, 1) and split(ask("batch-{i}", 1)) == (0, 1)
      expect release_batch("old").int_at("providers.gmail.releases.size") == i + 2
    }
  })
}

// The owner has settled that this keeps to rule 10 in NOTES.md.
test "a batch that wakes goes before a later one that room was being kept for" {
  with_old_batch(() => {
    pass(day * 3)
    expect split(ask("daily", 100)) == (0, 100)
    pass(day)
    expect split(ask("new", 200)) == (150, 50)
    expect split(release_batch("old")) == (200, 9_800)
    expect schedule(release_batch("daily")) == ["100 on 2027-04-14"]
  })
}

test "a batch that wakes as others are asked for shares one allowance with them" {
  with_old_batch(() => {
    pass(day * 4)
    permitted = simulate(only: [], () => tasks.map(["a", "old", "b"], batch => {
      split(if batch == "old" { release_batch(batch) } else { ask(batch, 60) }).0
    }))

    expect permitted is [0, 350, 0] | [60, 290, 0] | [0, 290, 60] | [60, 230, 60]
    expect scenes.gmail_days().int_at("items.0.sent") == 250
  })
}

test "a call from before the clock was set back counts until the next one" {
  with_old_batch(() => {
    pass(day * 365)
    expect split(release_batch("old")) == (350, 9_650)
    pass(day * -364)
    expect split(ask("new", 60)) == (0, 60)
    expect split(release_batch("old")) == (600, 9_400)
    pass(day * 4)
    expect split(release_batch("new")) == (60, 0)
  })
}
