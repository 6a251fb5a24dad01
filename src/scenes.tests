// Helpers for the tests that run the real server on a simulated network, disk and clock. A scene
// begins on 2027-03-01, just after 09:00 UTC.
import json
import server/scenarios { Reply, TestClient, as_user }
import ./main

const mailer_token = "mailer-token-for-tests"
const reviewer_token = "reviewer-token-for-tests"

pub fn staff_settings() -> List<Text> {
  ["MAILER_TOKENS=mta:{mailer_token}", "REVIEWER_TOKENS=rita:{reviewer_token}"]
}

pub fn with_server(scene: fn()) { scenarios.run(main.main, settings: staff_settings(), scene) }

pub fn with_token(name: Str, token: Str) -> TestClient {
  as_user(name).with_header("authorization", "Bearer {token}")
}

pub fn mailer() -> TestClient { with_token("mta", mailer_token) }
pub fn reviewer() -> TestClient { with_token("rita", reviewer_token) }

pub fn register(name: Str) -> Reply {
  mailer().post("/senders", json.object().put("name", name).finish())
}

pub fn with_new_key(sender: Str) -> TestClient {
  with_token(sender, mailer().post("/senders/{sender}/key", "").text_at("key"))
}

// Runs a scene on a server that has one sender, acme, which the helpers below are about.
pub fn with_acme(scene: fn()) {
  with_server(() => {
    expect register("acme").status() == 201
    scene()
  })
}

pub fn ask(batch: Str, messages: Int, provider: Str = "gmail") -> Reply {
  body = json.object().put("name", batch).object("messages", json.object().put(provider, messages))
  mailer().post("/senders/acme/batches", body.finish())
}

// Asks for mail to gmail, with more members of the body, such as `"urgent":true`.
pub fn ask_with(batch: Str, messages: Int, members: Str) -> Reply {
  body = "\{\"name\":\"{batch}\",\"messages\":\{\"gmail\":{messages}\},{members}\}"
  mailer().post("/senders/acme/batches", body)
}

pub fn ask_urgent(batch: Str, messages: Int) -> Reply { ask_with(batch, messages, `"urgent":true`) }

pub fn ask_until(batch: Str, messages: Int, last_day: Str, is_urgent: Bool = false) -> Reply {
  ask_with(batch, messages, "\"urgent\":{is_urgent},\"last_day\":\"{last_day}\"")
}

pub fn release_batch(batch: Str) -> Reply {
  mailer().post("/senders/acme/batches/{batch}/release", "")
}

pub fn cancel_batch(batch: Str) -> Reply {
  mailer().post("/senders/acme/batches/{batch}/cancel", "")
}

pub fn show_batch(batch: Str) -> Reply { mailer().get("/senders/acme/batches/{batch}") }

// How many of a batch's messages for gmail are permitted, and how many deferred.
pub fn split(reply: Reply) -> (Int, Int) {
  (reply.int_at("providers.gmail.permitted"), reply.int_at("providers.gmail.deferred"))
}

data Run is json.Json { from: Text, through: Text, per_day: Int }

pub fn schedule(reply: Reply) -> List<Text> {
  runs = json.decode<List<Run>>(reply.json_at("providers.gmail.schedule"))
  runs.map(
    run => "{run.per_day} on {run.from}"
      + if run.through == run.from { "" } else { " to {run.through}" }
  )
}

pub fn queue() -> Text {
  mailer().get("/senders/acme/providers/gmail/queue").json_at("batches")
}

pub data SentEvent { provider: Text, message: Int, kind: Text }
pub SentEvent is json.Json

// Reports a bounce or a complaint for each of these messages.
pub fn send_feedback(batch: Str, kind: Str, messages: [Int], provider: Str = "gmail") -> Reply {
  events = messages.map(message => SentEvent { provider, message, kind })
  mailer()
    .post("/senders/acme/batches/{batch}/feedback", json.object().put("events", events).finish())
}

// The days on which mail went to gmail, with the latest first.
pub fn gmail_days() -> Reply { reviewer().get("/senders/acme/providers/gmail/days") }

pub fn allowance_at(provider: Str) -> Int {
  reviewer().get("/senders/acme/providers/{provider}").int_at("allowance")
}

// Moves the clock on, and gives the server a few seconds to judge the days that are due.
pub fn pass(time: Duration) {
  scenarios.move_clock(time)
  scenarios.wait(3s)
}

pub fn set_reserve(percent: Int, sender: Str = "acme") -> Reply {
  mailer().post("/senders/{sender}/reserve", json.object().put("percent", percent).finish())
}

// `action` is "impose" or "lift".
pub fn probation(action: Str) -> Reply {
  reviewer().post("/senders/acme/probation/{action}", `{"reason":"reviewed"}`)
}
