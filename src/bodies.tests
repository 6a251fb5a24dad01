// Scenes in which a request has a body that its route doesn't take.
import server/scenarios { Reply, day }
import ./scenes { mailer, pass, show_batch, with_acme, with_new_key }

with scenarios

fn post(path: Str, body: Str) -> Reply { mailer().post("/senders/acme/{path}", body) }

// What a reply says of a batch at gmail, which has to be what it says at yahoo.
fn at_both(reply: Reply, field: Str) -> Text {
  expect reply.json_at("providers.gmail.{field}") == reply.json_at("providers.yahoo.{field}")
  reply.json_at("providers.gmail.{field}")
}

test "a cancel, a release and the issue of a key take an empty body or an empty object" {
  with_acme(() => {
    sale = post("batches", `{"name":"sale","messages":{"gmail":250,"yahoo":250}}`)
    expect at_both(sale, "permitted") == "100"
    for body in [`{"providers":["gmail"]}`, `{`] {
      expect post("batches/sale/cancel", body).status() == 400
    }

    expect at_both(show_batch("sale"), "canceled") == "false"

    pass(day * 3)
    expect post("batches/sale/release", `{"providers":["gmail"]}`).status() == 400
    pass(day)
    expect at_both(show_batch("sale"), "dormant") == "true"
    expect at_both(show_batch("sale"), "permitted") == "100"
    expect at_both(post("batches/sale/release", `{}`), "releases.1")
      == `{"day":"2027-03-05","first":101,"last":250}`
    expect post("batches/sale/cancel", "").status() == 200

    acme = with_new_key("acme")
    expect post("key", `{"days":7}`).status() == 400
    expect acme.get("/senders/acme").status() == 200
  })
}
