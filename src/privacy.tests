// `two_worlds` plays a scene with and without acme's data, and fails if another sender is sent
// anything different. It tries each pair of a scene's words in each route, so keep those few.
import json
import server/scenarios { Reply, TestClient, day, move_clock }
import server/two_worlds
import ./scenes { SentEvent, ask, mailer, pass, reviewer, with_new_key, with_server }

with scenarios

fn post(client: TestClient, path: Str, body: Str = "") -> Reply {
  reply = client.post(path, body)
  expect reply.status() is 200 | 201
  reply
}

fn first_day(sender: Str) -> Reply {
  reply = ask("a", 400, also: [("yahoo", 100)], sender: sender)
  expect reply.status() == 201
  reply
}

// Leaves a sender with two days of mail, a queue, a fall, a rise to come and probation lifted.
fn second_day(sender: Str) -> Reply {
  path = "/senders/{sender}"
  complaints = [1, 2].map(message => SentEvent { provider: "gmail", message, kind: "complaint" })
  _ = post(mailer(), "{path}/batches/a/release")
  expect ask("b", 100, sender: sender).status() == 201
  _ = post(mailer(), "{path}/batches/a/feedback", json.object().put("events", complaints).finish())
  _ = decide(sender, "impose")
  decide(sender, "lift")
}

fn decide(sender: Str, action: Str) -> Reply {
  post(reviewer(), "/senders/{sender}/probation/{action}", `{"reason":"spam"}`)
}

fn register_with_key(sender: Str) -> TestClient {
  expect scenes.register(sender).status() == 201
  with_new_key(sender)
}

// `two_worlds` can't make up a cancel's body, so a scene has to show it one.
fn try_to_cancel(outsider: TestClient) {
  expect outsider.post("/senders/acme/batches/a/cancel", "").status() == 403
}

test "no reply to a sender depends on another's mail, standing or history, or that it exists" {
  set_time_limit(5m)
  two_worlds.run(with_server, worlds => {
    neighbor = register_with_key("acm")
    _ = worlds.secretly(owner: reviewer(), outsiders: [neighbor], () => {
      expect scenes.register("acme").status() == 201
      first_day("acme")
    })

    _ = first_day("acm")
    move_clock(day)
    _ = worlds.secretly(owner: reviewer(), outsiders: [neighbor], () => {
      _ = second_day("acme")
      decide("acme", "impose")
    })

    _ = second_day("acm")
    try_to_cancel(neighbor)
    pass(day * 4)
    lists = ["history", "providers", "providers/gmail/days"]
    worlds.also_get(lists.map(list => "/senders/acm/{list}?limit=1"))
  })
}

test "a sender's rises don't tell what days another had due, even after an outage" {
  set_time_limit(5m)
  two_worlds.run(with_server, worlds => {
    neighbor = register_with_key("acm")
    _ = worlds.secretly(owner: reviewer(), outsiders: [neighbor], () => {
      expect scenes.register("acme").status() == 201
      expect scenes.set_reserve(20).status() == 200
      expect ask("b", 200, is_urgent: true, last_day: "2027-03-03").status() == 201
      first_day("acme")
    })

    move_clock(day)
    _ = first_day("acm")
    move_clock(day)
    _ = post(mailer(), "/senders/acm/batches/a/release")
    scenarios.kill()
    move_clock(day * 4)
    scenarios.start([])
    scenarios.wait(3s)
    expect neighbor.get("/senders/acm/history").int_at("items.size") == 2
    try_to_cancel(neighbor)
  })
}

// The store's ids go on from the latest one when the clock is behind it, whoever that was for.
test "a page's cursor doesn't tell when another sender was active, even if the clock is set back" {
  set_time_limit(5m)
  two_worlds.run(with_server, worlds => {
    (acme, other) = (register_with_key("acme"), register_with_key("other"))
    _ = decide("other", "impose")
    move_clock(1h)
    _ = worlds.secretly(owner: acme, outsiders: [other], () => ask("a", 1))
    move_clock(-30m)
    _ = decide("other", "lift")
    worlds.also_get(["/senders/other/history?limit=1"])
  })
}

// Rows are stored in the order of their sender's name, so acme's are on each side of these two's.
test "paging gives a sender its own items, and another's cursor gets the first page" {
  with_server(() => {
    name = each("acm", "acme2")
    (acme, neighbor) = (register_with_key("acme"), register_with_key(name))
    for sender in ["acme", name] { _ = first_day(sender) }
    move_clock(day)
    for sender in ["acme", name] { _ = second_day(sender) }

    for (list, size) in [("history", 3), ("providers", 2), ("providers/gmail/days", 2)] {
      path = "/senders/{name}/{list}"
      whole = neighbor.get(path)
      var cursor = ""
      for at in 0..size {
        page = neighbor.get("{path}?limit=1&from={cursor}")
        expect page.json_at("items") == "[{whole.json_at("items.{at}")}]"
        expect (page.json_at("next") == "null") == (at == size - 1)
        if at < size - 1 { cursor = page.text_at("next") }
      }

      acmes_cursor = acme.get("/senders/acme/{list}?limit=1").text_at("next")
      expect neighbor.get("{path}?from={acmes_cursor}").body == whole.body
    }
  })
}
