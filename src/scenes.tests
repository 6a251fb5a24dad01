// Helpers for the tests that run the real server on a simulated network, disk and clock. A scene
// begins on 2027-03-01, just after 09:00 UTC.
import json
import server/scenarios { Reply, TestClient, as_user }
import ./main

const mailer_token = "mailer-token-for-tests"
const reviewer_token = "reviewer-token-for-tests"

pub fn staff_settings() -> List<Text> {
  ["MAILER_TOKENS=mta:{mailer_token}", "REVIEWER_TOKENS=rita:{reviewer_token}"]
}

pub fn with_server(scene: fn()) { scenarios.run(main.main, settings: staff_settings(), scene) }

pub fn with_token(name: Str, token: Str) -> TestClient {
  as_user(name).with_header("authorization", "Bearer {token}")
}

pub fn mailer() -> TestClient { with_token("mta", mailer_token) }
pub fn reviewer() -> TestClient { with_token("rita", reviewer_token) }

// The mailer, with an idempotency key on each of its requests.
pub fn under_key(key: Str) -> TestClient { mailer().with_header("idempotency-key", key) }

pub fn register(name: Str) -> Reply {
  mailer().post("/senders", json.object().put("name", name).finish())
}

pub fn with_new_key(sender: Str) -> TestClient {
  with_token(sender, mailer().post("/senders/{sender}/key", "").text_at("key"))
}

// Runs a scene on a server that has one sender, acme, which the helpers below are about.
pub fn with_acme(scene: fn()) {
  with_server(() => {
    expect register("acme").status() == 201
    scene()
  })
}

// Asks for a batch. `also` has its mail for any other providers. `raw` has more members of the body
// as JSON text, for a scene that's about how they're written, such as `"urgent":null`.
pub fn ask(
  batch: Str,
  messages: Int,
  provider: Str = "gmail",
  also: [(Str, Int)] = [],
  is_urgent: Bool = false,
  last_day: Str? = none,
  raw: Str = "",
  sender: Str = "acme",
  by: TestClient = mailer(),
) -> Reply {
  var sizes = json.object().put(provider, messages)
  for (other, size) in also { sizes = sizes.put(other, size) }
  var members: List<Text> = ["\"name\":{json.quote(batch)}", "\"messages\":{sizes.finish()}"]
  if is_urgent { members.push(`"urgent":true`) }
  if last_day is some(day) { members.push("\"last_day\":{json.quote(day)}") }
  if not raw.is_empty() { members.push(raw) }
  by.post("/senders/{sender}/batches", "\{{members.join(",")}\}")
}

pub fn release_batch(batch: Str, by: TestClient = mailer()) -> Reply {
  by.post("/senders/acme/batches/{batch}/release", "")
}

pub fn cancel_batch(batch: Str, by: TestClient = mailer()) -> Reply {
  by.post("/senders/acme/batches/{batch}/cancel", "")
}

pub fn show_batch(batch: Str) -> Reply { mailer().get("/senders/acme/batches/{batch}") }

// How many of a batch's messages for gmail are permitted, and how many deferred.
pub fn split(reply: Reply) -> (Int, Int) {
  (reply.int_at("providers.gmail.permitted"), reply.int_at("providers.gmail.deferred"))
}

// `flag` is "canceled", "dormant" or "expired", and is read from the batch's part for gmail.
pub fn is_marked(reply: Reply, flag: Str) -> Bool {
  reply.json_at("providers.gmail.{flag}") == "true"
}

pub fn is_refused(reply: Reply, code: Str) -> Bool {
  reply.status() == 409 and reply.text_at("error") == code
}

data Run is json.Json { from: Text, through: Text, per_day: Int }

pub fn schedule(reply: Reply) -> List<Text> {
  runs = json.decode<List<Run>>(reply.json_at("providers.gmail.schedule"))
  runs.map(
    run => "{run.per_day} on {run.from}"
      + if run.through == run.from { "" } else { " to {run.through}" }
  )
}

pub fn queue() -> Text {
  mailer().get("/senders/acme/providers/gmail/queue").json_at("batches")
}

pub data SentEvent { provider: Text, message: Int, kind: Text }
pub SentEvent is json.Json

// Reports a bounce or a complaint for each of these messages.
pub fn send_feedback(batch: Str, kind: Str, messages: [Int], provider: Str = "gmail") -> Reply {
  events = messages.map(message => SentEvent { provider, message, kind })
  mailer()
    .post("/senders/acme/batches/{batch}/feedback", json.object().put("events", events).finish())
}

// The days on which mail went to gmail, with the latest first.
pub fn gmail_days() -> Reply { reviewer().get("/senders/acme/providers/gmail/days") }

pub fn allowance_at(provider: Str) -> Int {
  reviewer().get("/senders/acme/providers/{provider}").int_at("allowance")
}

// Moves the clock on, and gives the server a few seconds to judge the days that are due.
pub fn pass(time: Duration) {
  scenarios.move_clock(time)
  scenarios.wait(3s)
}

pub fn set_reserve(percent: Int, sender: Str = "acme") -> Reply {
  mailer().post("/senders/{sender}/reserve", json.object().put("percent", percent).finish())
}

// `action` is "impose" or "lift".
pub fn probation(action: Str) -> Reply {
  reviewer().post("/senders/acme/probation/{action}", `{"reason":"reviewed"}`)
}
