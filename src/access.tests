import json
import server/access_test { Customer }
import server/request_search
import server/scenarios
import ./scenes { mailer, reviewer, with_acme, with_new_key, with_server }

with scenarios

test "a sender's key shows its own schedule, and nothing of another's" {
  with_acme(() => {
    expect scenes.register("other").status() == 201 and scenes.ask("a", 150).status() == 201
    (acme, other) = (with_new_key("acme"), with_new_key("other"))
    expect acme.get("/senders/acme/batches/a").int_at("providers.gmail.schedule.0.per_day") == 50
    for rest in [
      "", "/history", "/batches/a", "/providers", "/providers/gmail", "/providers/gmail/days",
      "/providers/gmail/queue",
    ] {
      expect acme.get("/senders/acme{rest}").status() == 200
      expect other.get("/senders/acme{rest}").status() == 404
    }
  })
}

test "the health check takes no token" {
  with_server(() => { expect scenarios.anonymous().get("/healthz").status() == 200 })
}

test "a new key replaces the old one" {
  with_acme(() => {
    (first, second) = (with_new_key("acme"), with_new_key("acme"))
    expect first.get("/senders/acme").status() == 401
    expect second.get("/senders/acme").status() == 200
  })
}

// Makes a sender that has mail waiting, a complaint and a history. A list of days has only numbers,
// so each sender has its own count at yahoo, by which the test can tell whose list it is.
fn set_up_customer(name: Str) -> Customer {
  path = "/senders/{name}"
  at_yahoo = if name == access_test.names[0] { 37 } else { 83 }
  events = `{"events":[{"provider":"gmail","message":1,"kind":"complaint"}]}`
  grounds = json.object().put("reason", "{name} was reviewed").finish()

  expect scenes.register(name).status() == 201
  expect scenes.set_reserve(10, name).status() == 200
  expect scenes.ask("{name}-news", 400, also: [("yahoo", at_yahoo)], sender: name).status() == 201
  expect mailer().post("{path}/batches/{name}-news/release", "").status() == 200
  expect mailer().post("{path}/batches/{name}-news/feedback", events).status() == 200
  for action in ["impose", "lift"] {
    expect reviewer().post("{path}/probation/{action}", grounds).status() == 200
  }

  sender = with_new_key(name)
  for rest in ["gmail", "gmail/queue", "yahoo/days"] {
    expect sender.get("{path}/providers/{rest}").status() == 200
  }

  Customer {
    people: [sender],
    staff: [mailer(), reviewer()],
    staff_only: ["POST /*", "GET /senders"],
  }
}

test "each route keeps senders apart" {
  set_time_limit(5m)
  access_test.run(with_server, set_up_customer)
}

test "no sequence of requests breaks a rule" (seed: request_search.Seed) {
  set_time_limit(5m)

  // The search sends requests as `people`, and only staff can write.
  request_search.run(with_server, seed, name => {
    customer = set_up_customer(name)
    Customer { people: customer.staff + customer.people }
  })
}
