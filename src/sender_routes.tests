import server/scenarios { anonymous, kill, start }
import ./scenes { is_refused, reviewer, with_server, with_token }

with scenarios

test "a sender is registered once, and survives a crash" {
  with_server(() => {
    expect scenes.register("acme").status() == 201
    kill()
    start([])
    expect is_refused(scenes.register("acme"), "sender_exists")
    expect scenes.register("Acme").status() == 400
  })
}

test "only the platform's staff register senders" {
  with_server(() => {
    body = `{"name":"acme"}`
    expect anonymous().post("/senders", body).status() == 401
    expect with_token("eve", "a-token-that-nobody-issued").post("/senders", body).status() == 401
    expect reviewer().post("/senders", body).status() == 201
  })
}

test "the list of senders shows who is on probation" {
  with_server(() => {
    for name in ["zeta", "acme"] { expect scenes.register(name).status() == 201 }
    expect scenes.probation("impose").status() == 200

    listed = reviewer().get("/senders")
    expect listed.text_at("items.0.probation.reason") == "reviewed"
    expect listed.text_at("items.1.name") == "zeta"
      and listed.json_at("items.1.probation") == "null"
  })
}

test "the list of senders has 50 to a page, or up to 200" {
  scenes.with_acme(() => {
    for i in 0..50 { expect scenes.register("s{i.zero_pad(2)}").status() == 201 }
    first = reviewer().get("/senders")
    expect first.int_at("items.size") == 50
    expect first.text_at("items.0.name") == "acme" and first.text_at("items.49.name") == "s48"

    last = reviewer().get("/senders?from={first.text_at("next")}")
    expect last.int_at("items.size") == 1 and last.text_at("items.0.name") == "s49"
    expect last.json_at("next") == "null"
    expect reviewer().get("/senders?limit=200").int_at("items.size") == 51
    for limit in [0, 201] {
      expect reviewer().get("/senders?limit={limit}").status() == 400
    }
  })
}

test "the history explains each change of allowance, with the latest first" {
  scenes.with_acme(() => {
    expect scenes.ask("a", 100).status() == 201
    scenes.pass(96h)
    expect scenes.send_feedback("a", "complaint", [1, 2, 3]).status() == 200
    for action in ["impose", "lift"] { expect scenes.probation(action).status() == 200 }

    history = reviewer().get("/senders/acme/history")
    expect history.int_at("items.size") == 4
    for at, kind in ["probation_lifted", "probation_imposed", "lowered", "raised"] {
      expect history.text_at("items.{at}.type") == kind
    }

    expect history.text_at("items.0.reason") == "reviewed"
    expect history.text_at("items.2.day") == "2027-03-01"
    expect history.int_at("items.2.from") == 250 and history.int_at("items.2.to") == 50
  })
}
