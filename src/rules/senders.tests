import ../state { Decision }

test "senders and history can't be removed or rewritten" {
  expect broken(state => state.senders.remove("acme")).contains("never removed")

  var before = sample_state()
  before.history.put(("acme", "1"), :probation_lifted(Decision {
    by: "",
    at: Moment.epoch(),
    reason: "a",
  }))

  expect broken_by(before, 1h, state => state.history.remove(("acme", "1"))).contains("history")
}

test "a mailer can't impose probation" {
  expect broken(state => state.impose_probation()).contains("only a reviewer")
}
