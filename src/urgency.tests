// Scenes in which some mail can't wait.
import json
import tasks
import server/scenarios { Reply, day }
import ./model { Waiting }
import ./scenes {
  allowance_at, ask, cancel_batch, is_marked, is_refused, pass, queue, release_batch, schedule,
  show_batch, split, with_acme,
}

with scenarios

test "urgent mail goes ahead of ordinary mail, until it's dormant" {
  with_acme(() => {
    expect split(ask("news", 1_000)) == (100, 900)
    alert = ask("alert", 130, is_urgent: true)
    expect split(alert) == (0, 130) and schedule(alert) == ["100 on 2027-03-02", "30 on 2027-03-03"]
    expect schedule(show_batch("news"))
      == ["70 on 2027-03-03", "100 on 2027-03-04 to 2027-03-11", "30 on 2027-03-12"]

    pass(day)
    expect split(release_batch("news")) == (100, 900)
    pass(day * 3)
    expect is_marked(show_batch("alert"), "dormant")
    expect release_batch("news").json_at("providers.gmail.releases.1")
      == `{"day":"2027-03-05","first":101,"last":350}`
    woken = release_batch("alert")
    expect split(woken) == (0, 130) and schedule(woken) == ["130 on 2027-03-06"]
    expect schedule(show_batch("news"))[0] == "120 on 2027-03-06"
  })
}

test "each kind of mail keeps the order of asking" {
  with_acme(() => {
    expect split(ask("d", 110)) == (100, 10) and split(ask("c", 80, is_urgent: true)) == (0, 80)
    expect split(ask("b", 20)) == (0, 20) and split(ask("a", 30, is_urgent: true)) == (0, 30)
    expect queue()
      == `[{"batch":"c","messages":80,"dormant":false,"urgent":true},`
        + `{"batch":"a","messages":30,"dormant":false,"urgent":true},`
        + `{"batch":"d","messages":10,"dormant":false,"urgent":false},`
        + `{"batch":"b","messages":20,"dormant":false,"urgent":false}]`

    pass(day)
    expect ["b", "d", "a", "c"].map(batch => split(release_batch(batch)))
      == [(0, 20), (100, 10), (20, 10), (80, 0)]
  })
}

test "urgent mail gets the same however much ordinary mail waits, even if their releases race" {
  with_acme(() => {
    expect split(ask("news", each(100, 101, 50_000))).0 == 100
    pass(day)
    codes = ask("codes", 130, is_urgent: true)
    expect split(codes) == (100, 30) and schedule(codes) == ["30 on 2027-03-03"]
    pass(day)
    _ = simulate(only: [], () => tasks.map(["news", "codes"], batch => release_batch(batch)))
    expect split(show_batch("codes")) == (130, 0)
  })
}

test "forgotten newsletters don't get a password reset refused" {
  with_acme(() => {
    for i in 0..10 { expect ask("news-{i}", 10_000_000).status() == 201 }
    expect split(ask("news-10", 100)) == (0, 100)
    pass(day * 30)
    expect queue().count(`"dormant":true`) == 11 and allowance_at("gmail") == 250

    expect split(ask("codes", 250, is_urgent: true)) == (250, 0)
    reset = ask("reset", 1, is_urgent: true)
    expect reset.status() == 201 and split(reset) == (0, 1)
    expect schedule(reset) == ["1 on 2027-04-01"] and queue().starts_with(`[{"batch":"reset",`)
    expect is_refused(ask("more", 1), "queue_full")
  })
}

test "each kind of mail may have 1,000 batches waiting" {
  set_time_limit(5m)
  with_acme(() => {
    expect split(ask("news", 100)) == (100, 0)
    for i in 0..1_000 { expect ask("news-{i}", 1).status() == 201 }
    for i in 0..1_000 { expect ask("reset-{i}", 1, is_urgent: true).status() == 201 }
    expect is_refused(ask("more", 1), "queue_full")
      and is_refused(ask("more", 1, is_urgent: true), "queue_full")

    expect cancel_batch("news-0").status() == 200
      and is_refused(ask("more", 1, is_urgent: true), "queue_full")
    more = ask("more", 1)
    expect more.status() == 201 and schedule(more) == ["1 on 2027-03-21"]
    waiting = json.decode<List<Waiting>>(queue())
    expect waiting.map(it => it.urgent) == List.filled(1_000, true) + List.filled(1_000, false)
  })
}

test "a batch's urgency never changes, and has to be true or false" {
  with_acme(() => {
    expect ask("news", 10).json_at("urgent") == "false"
    expect ask("reset", 1, is_urgent: true).json_at("urgent") == "true"
    expect ask("news", 10, raw: `"urgent":false`).status() == 200
    expect ask("reset", 1, is_urgent: true).status() == 200
    expect is_refused(ask("news", 10, is_urgent: true), "batch_exists")
    expect is_refused(ask("reset", 1), "batch_exists")

    for value in [`"yes"`, `"true"`, "1", "null"] {
      expect ask("bad", 1, raw: `"urgent":` + value).status() == 400
    }

    expect show_batch("bad").status() == 404
  })
}

test "tiny urgent batches earn no rise, and their complaints still count" {
  with_acme(() => {
    for i in 0..60 { expect split(ask("reset-{i}", 1, is_urgent: true)) == (1, 0) }
    pass(day * 4)
    expect allowance_at("gmail") == 100
    for i in 0..2 {
      expect scenes.send_feedback("reset-{i}", "complaint", [1]).status() == 200
    }

    expect allowance_at("gmail") == 50
  })
}
