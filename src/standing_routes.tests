import server/scenarios
import ./scenes { ask, reviewer, with_acme }

test "a sender's standing and queue are shown for each provider" with scenarios {
  with_acme(() => {
    expect scenes.allowance_at("gmail") == 100
    for batch in ["c", "b", "a"] { expect ask(batch, 70).status() == 201 }

    expect reviewer().get("/senders/acme/providers").json_at("items")
      == `[{"provider":"gmail","rung":1,"allowance":100,"sent_today":100,"reserve":0}]`
    expect reviewer().get("/senders/acme/providers/gmail/queue").json_at("batches")
      == `[{"batch":"b","messages":40,"dormant":false,"urgent":false},`
        + `{"batch":"a","messages":70,"dormant":false,"urgent":false}]`
    expect reviewer().get("/senders/nobody/providers/gmail").status() == 404
  })
}
