// Scenes in which a mailer forgets a batch.
import server/scenarios { Reply, day, kill, move_clock, start }
import ./scenes { ask, cancel_batch, mailer, pass, release_batch, show_batch, split, with_acme }

with scenarios

// On March 1, acme asks for `old`. That day earns a rise, so the allowance is 250 from March 5.
fn with_old_batch(scene: fn()) {
  with_acme(() => {
    expect split(ask("old", 10_000)) == (100, 9_900)
    scene()
  })
}

fn is_dormant(reply: Reply) -> Bool { reply.json_at("providers.gmail.dormant") == "true" }

test "a batch is dormant after three whole days with no call, even if the server was down" {
  with_old_batch(() => {
    kill()
    move_clock(day * 3 + 14h + 59m)
    start([])
    expect not is_dormant(show_batch("old"))
    pass(1m)
    expect show_batch("old").body.contains(`"canceled":false,"dormant":true,"releases"`)
  })
}

test "a batch isn't dormant where nothing waits" {
  with_acme(() => {
    body = `{"name":"a","messages":{"gmail":101,"yahoo":100}}`
    expect mailer().post("/senders/acme/batches", body).status() == 201
    pass(day * 4)
    expect is_dormant(show_batch("a"))
    expect show_batch("a").json_at("providers.yahoo.dormant") == "false"
    expect not is_dormant(cancel_batch("a"))
  })
}
