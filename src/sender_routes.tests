import server/scenarios { anonymous, kill, start }
import ./scenes { reviewer, with_server, with_token }

with scenarios

test "a sender is registered once, and survives a crash" {
  with_server(() => {
    expect scenes.register("acme").status() == 201
    kill()
    start([])
    expect scenes.register("acme").text_at("error") == "sender_exists"
    expect scenes.register("Acme").status() == 400
  })
}

test "only the platform's staff register senders" {
  with_server(() => {
    body = `{"name":"acme"}`
    expect anonymous().post("/senders", body).status() == 401
    expect with_token("eve", "a-token-that-nobody-issued").post("/senders", body).status() == 401
    expect reviewer().post("/senders", body).status() == 201
  })
}

test "the list of senders shows who is on probation" {
  with_server(() => {
    for name in ["zeta", "acme"] { expect scenes.register(name).status() == 201 }
    expect scenes.probation("impose").status() == 200

    listed = reviewer().get("/senders")
    expect listed.text_at("items.0.probation.reason") == "reviewed"
    expect listed.text_at("items.1.name") == "zeta"
      and listed.json_at("items.1.probation") == "null"
  })
}
