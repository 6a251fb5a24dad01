import json
import server/scenarios { day }
import ./scenes {
  allowance_at, ask, is_refused, mailer, pass, probation, send_feedback, split, with_acme,
}

with scenarios

test "probation holds every provider to 50 a day, and lifting it gives back what was earned" {
  with_acme(() => {
    expect ask("a", 100).status() == 201
    pass(day * 4)
    expect probation("impose").status() == 200
    expect allowance_at("gmail") == 50 and allowance_at("yahoo") == 50
    expect split(ask("b", 300)) == (50, 250)
    expect mailer().get("/senders/acme").text_at("probation.by") == "reviewer:rita"

    expect probation("lift").status() == 200
    expect allowance_at("gmail") == 250 and allowance_at("yahoo") == 100
    expect split(scenes.release_batch("b")) == (250, 50)
    expect mailer().get("/senders/acme").json_at("probation") == "null"
  })
}

test "on probation a sender can fall but can't rise" {
  with_acme(() => {
    expect ask("a", 100).status() == 201 and ask("b", 100, "yahoo").status() == 201
    expect probation("impose").status() == 200
    expect send_feedback("b", "complaint", [1, 2], "yahoo").status() == 200
    pass(day * 4)
    expect probation("lift").status() == 200
    pass(day)
    expect allowance_at("gmail") == 100 and allowance_at("yahoo") == 50
  })
}

test "each spelling of a provider has its own allowance and its own falls, even on probation" {
  with_acme(() => {
    spellings = ["gmail", "gmail.com", "googlemail.com"]
    expect probation("impose").status() == 200
    reply = ask("a", 60, also: [("gmail.com", 60), ("googlemail.com", 60)])
    parts = json.parse(reply.body)
    for name in spellings {
      expect parts.at("providers").at(name).at("permitted").int() == 50
    }

    expect mailer().get("/senders/acme/providers").int_at("items.size") == 3

    expect send_feedback("a", "complaint", [1, 2], "gmail.com").status() == 200
    history = mailer().get("/senders/acme/history")
    expect history.text_at("items.0.provider") == "gmail.com"
    expect history.int_at("items.0.from") == 100 and history.int_at("items.0.to") == 50
    expect probation("lift").status() == 200
    expect spellings.map(name => allowance_at(name)) == [100, 50, 100]
  })
}

test "probation takes a reviewer and a reason, and has to change something" {
  with_acme(() => {
    expect is_refused(probation("lift"), "not_on_probation")
    for action in ["impose", "lift"] {
      path = "/senders/acme/probation/{action}"
      expect mailer().post(path, `{"reason":"why not"}`).status() == 403
      expect scenes.reviewer().post(path, `{"reason":" "}`).status() == 400
      expect probation(action).status() == 200
      expect probation(action).status() == 409
    }
  })
}
