// Scenes in which a request has a body that its route doesn't take.
import json { Sample }
import server/scenarios { Reply, TestClient, day }
import ./scenes { ask, mailer, pass, reviewer, show_batch, with_acme, with_new_key }

with scenarios

fn post(path: Str, body: Str) -> Reply { mailer().post("/senders/acme/{path}", body) }

// What a reply says of a batch at gmail, which has to be what it says at yahoo.
fn at_both(reply: Reply, field: Str) -> Text {
  expect reply.json_at("providers.gmail.{field}") == reply.json_at("providers.yahoo.{field}")
  reply.json_at("providers.gmail.{field}")
}

test "a cancel, a release and the issue of a key take an empty body or an empty object" {
  with_acme(() => {
    sale = ask("sale", 250, also: [("yahoo", 250)])
    expect at_both(sale, "permitted") == "100"
    for body in [`{"providers":["gmail"]}`, `{`] {
      expect post("batches/sale/cancel", body).status() == 400
    }

    expect at_both(show_batch("sale"), "canceled") == "false"

    pass(day * 3)
    expect post("batches/sale/release", `{"providers":["gmail"]}`).status() == 400
    pass(day)
    expect at_both(show_batch("sale"), "dormant") == "true"
    expect at_both(show_batch("sale"), "permitted") == "100"
    expect at_both(post("batches/sale/release", `{}`), "releases.1")
      == `{"day":"2027-03-05","first":101,"last":250}`
    expect post("batches/sale/cancel", "").status() == 200

    acme = with_new_key("acme")
    expect post("key", `{"days":7}`).status() == 400
    expect acme.get("/senders/acme").status() == 200
  })
}

// Every route that writes, with the members of a body that it takes. In this order, each succeeds.
const writes: List<(Text, Text)> = [
  ("/senders", `"name":"other"`),
  ("/senders/acme/key", ""),
  ("/senders/acme/reserve", `"percent":20`),
  ("/senders/acme/batches", `"name":"b","messages":{"gmail":1}`),
  ("/senders/acme/batches/a/release", ""),
  (
    "/senders/acme/batches/a/feedback",
    `"events":[{"provider":"gmail","message":1,"kind":"bounce"}]`,
  ),
  ("/senders/acme/batches/a/cancel", ""),
  ("/senders/acme/probation/impose", `"reason":"spam"`),
  ("/senders/acme/probation/lift", `"reason":"mended"`),
]

// What a sender's key and the staff can read of all that those routes change.
fn readable(acme: TestClient) -> List<Text> {
  paths = ["", "/batches/a", "/batches/b", "/providers/gmail/days", "/history"]
  paths.map(path => acme.get("/senders/acme{path}").body) + [reviewer().get("/senders").body]
}

test "no route that writes ignores any of its body" (name: Text, value: Sample) {
  set_time_limit(120s)
  (stray, junk) = (json.quote("x{name}"), json.encode_deep(value.tree()))
  with_acme(() => {
    expect ask("a", 250).status() == 201
    pass(day)
    for (path, members) in writes {
      client = if path.contains("probation") { reviewer() } else { mailer() }
      acme = with_new_key("acme")
      before = readable(acme)
      (good, comma) = ("\{{members}\}", if members.is_empty() { "" } else { "," })
      with_stray = "\{{members}{comma}{stray}:{junk}\}"
      for body in [with_stray, "{good}{junk}", "[{junk}]", "\{{members}", "null", " "] {
        expect client.post(path, body).status() == 400
      }

      expect readable(acme) == before
      expect client.post(path, " \{ {members}\}\n").status() is 200 | 201
    }
  })
}
