import ../portion { Portion }
import ../state { Terms }

test "ordinary mail stays out of the reserve, and urgent mail within the allowance" {
  var before = sample_state()
  expect before.senders.update("acme", sender => { sender.reserve_percent = 10 })
  expect broken_by(before, 1h, state => state.send("b", 30, sampled: 30)) == ""
  expect broken_by(before, 1h, state => state.send("b", 31, sampled: 31)).contains("the reserve")

  urgent = Part { place: "b", portion: Portion(100), terms: Terms { is_urgent: true } }
  before.parts.put(("acme", "b", "gmail"), urgent)
  for (messages, expected) in [(40, ""), (41, "a day's mail stays within the allowance")] {
    rule = broken_by(before, 1h, state => {
      state.send("b", messages, sampled: messages)
      state.edit_tally(tally => { tally.urgent = messages })
    })

    expect rule == expected
  }
}

test "ordinary mail can't be counted as urgent, then or later" {
  rule = broken(state => {
    state.send("b", 30, sampled: 30)
    state.edit_tally(tally => { tally.urgent = 30 })
  })

  expect rule.contains("its urgent batches")
  expect broken(state => state.edit_tally(tally => { tally.urgent = 1 })).contains("the reserve")
}
