// Scenes in which part of the allowance is kept for urgent mail.
import tasks
import server/scenarios { Reply, day, kill, start }
import ./scenes {
  ask, mailer, pass, queue, release_batch, reviewer, schedule, set_reserve, show_batch, split,
  with_acme,
}

with scenarios

fn with_reserve(percent: Int, scene: fn()) {
  with_acme(() => {
    expect set_reserve(percent).status() == 200
    scene()
  })
}

fn standing() -> Text { mailer().get("/senders/acme/providers/gmail").body }

fn latest_release(reply: Reply) -> (Int, Int) {
  release = "providers.gmail.releases.{reply.int_at("providers.gmail.releases.size") - 1}"
  (reply.int_at("{release}.first"), reply.int_at("{release}.last"))
}

test "the reserve gets a password reset past a newsletter, and grows with the allowance" {
  with_reserve(20, () => {
    news = ask("news", 1_000)
    expect split(news) == (80, 920)
    expect schedule(news) == ["80 on 2027-03-02 to 2027-03-12", "40 on 2027-03-13"]
    expect split(ask("reset", 1, is_urgent: true)) == (1, 0)
    codes = ask("codes", 30, is_urgent: true)
    expect split(codes) == (19, 11) and schedule(codes) == ["11 on 2027-03-02"]
    if each(false, true) {
      kill()
      start([])
    }

    expect show_batch("news").body == news.body and show_batch("codes").body == codes.body
    expect queue()
      == `[{"batch":"codes","messages":11,"dormant":false,"urgent":true},`
        + `{"batch":"news","messages":920,"dormant":false,"urgent":false}]`

    pass(day)
    expect latest_release(release_batch("news")) == (81, 160)
    expect latest_release(release_batch("codes")) == (20, 30)
    pass(day * 3)
    expect standing() == `{"provider":"gmail","rung":2,"allowance":250,"sent_today":0,"reserve":50}`
    expect latest_release(release_batch("news")) == (161, 360)
  })
}

test "ordinary mail leaves the larger of the reserve and the urgent mail, and a change is at once" {
  with_reserve(20, () => {
    (codes, first, latest) = each((5, 80, (81, 95)), (30, 70, (1, 70)))
    expect split(ask("codes", codes, is_urgent: true)) == (codes, 0)
    expect split(ask("news", 1_000)).0 == first
    expect set_reserve(0).status() == 200
    expect latest_release(release_batch("news")) == latest
  })
}

test "a larger reserve takes back nothing that was permitted" {
  with_acme(() => {
    expect split(ask("news", 90)) == (90, 0)
    expect set_reserve(50).status() == 200
    expect schedule(ask("more", 60)) == ["50 on 2027-03-02", "10 on 2027-03-03"]
    expect split(show_batch("news")) == (90, 0)
      and split(ask("codes", 30, is_urgent: true)) == (10, 20)
  })
}

test "a fall can leave no room for urgent mail that day, whatever the reserve" {
  with_reserve(20, () => {
    expect split(ask("news", 80)) == (80, 0)
    expect scenes.send_feedback("news", "complaint", [1, 2]).status() == 200
    expect standing() == `{"provider":"gmail","rung":0,"allowance":50,"sent_today":80,"reserve":10}`
    reset = ask("reset", 1, is_urgent: true)
    expect reset.status() == 201 and split(reset) == (0, 1)
    expect schedule(reset) == ["1 on 2027-03-02"]
  })
}

test "with a reserve of 50 percent, one small batch costs the day its rise" {
  with_reserve(50, () => {
    has_small_batch = each(true, false)
    if has_small_batch {
      expect split(ask("a", 1)) == (1, 0) and split(ask("b", 49)) == (49, 0)
    } else {
      expect split(ask("a", 50)) == (50, 0)
    }

    pass(day * 4)
    days = scenes.gmail_days()
    expect (
      days.int_at("items.0.sampled"),
      days.text_at("items.0.verdict"),
      scenes.allowance_at("gmail"),
    ) == if has_small_batch { (49, "held", 100) } else { (50, "raised", 250) }
  })
}

test "on probation the reserve is a share of 50, rounded down" {
  with_reserve(25, () => {
    expect scenes.probation("impose").status() == 200
    expect standing().ends_with(`"reserve":12}`)
    expect split(ask("news", 1_000)) == (38, 962)
      and split(ask("codes", 30, is_urgent: true)) == (12, 18)
  })
}

test "urgent and ordinary asks at the same time leave the reserve to the urgent one" {
  with_reserve(20, () => {
    permitted = simulate(only: [], () => tasks.map(["a", "codes", "b"], batch => {
      split(if batch == "codes" { ask(batch, 30, is_urgent: true) } else { ask(batch, 60) }).0
    }))

    expect permitted is [60, 20, 20] | [20, 20, 60] | [60, 30, 10] | [10, 30, 60]
  })
}

test "only staff set a reserve, to a whole percentage of up to 50" {
  with_acme(() => {
    (path, body) = ("/senders/acme/reserve", `{"percent":50}`)
    for percent in ["51", "-1", "2.5", `"20"`, "null"] {
      expect mailer().post(path, `{"percent":` + percent + "}").status() == 400
    }

    expect mailer().post(path, "\{\}").status() == 400
    expect scenes.with_new_key("acme").post(path, body).status() == 403
    expect set_reserve(20, "nobody").status() == 404
    expect mailer().get("/senders/acme").int_at("reserve_percent") == 0

    reply = reviewer().post(path, body)
    expect reply.status() == 200 and reply.body.ends_with(`"probation":null,"reserve_percent":50}`)
    expect mailer().get("/senders/acme").body == reply.body
  })
}
