import ../portion { Portion }

test "what's permitted is counted, today and within the allowance" {
  var portion = Portion(10)
  portion.release(sent_on, 10)
  uncounted = Part { place: "2", portion }
  expect broken(state => state.parts.put(("acme", "b", "gmail"), uncounted)).contains("is counted")

  expect broken(state => state.send("b", 40, sampled: 40)) == ""
  expect broken(state => state.send("b", 41, sampled: 41)).contains("within the allowance")
  for (sent, age) in [(101, 1h), (59, 1h), (61, 24h)] {
    rule = broken_by(sample_state(), age, state => state.edit_tally(tally => { tally.sent = sent }))
    expect rule == "a day's mail stays within the allowance"
  }

  expect broken(state => state.edit_tally(tally => { tally.sent = 100 })).contains("from batches")
}

test "a day's sample is all of the mail of the batches that sent 25 or more, and no other" {
  (earlier, messages, owed) = each((0, 24, 0), (0, 25, 25), (20, 4, 0), (20, 5, 25), (25, 3, 3))
  var before = sample_state()
  if earlier > 0 {
    before.send("b", earlier, sampled: if earlier >= 25 { earlier } else { 0 })
  }

  for sampled in 0..=30 {
    rule = broken_by(before, 1h, state => state.send("b", messages, sampled))
    expect rule
      == if sampled == owed { "" } else { "a day's sample is the mail of its large batches" }
  }
}

test "a day's sample can't change without a batch" {
  expect broken(state => state.edit_tally(tally => { tally.sampled = each(59, 61) }))
    .contains("only grows")

  invented = Tally { sent: 60, sampled: 60 }
  expect broken(state => state.tallies.put(("acme", "yahoo", sent_on), invented))
    .contains("from batches")

  // Here the mail adds up over both providers, and only the sample doesn't.
  rule = broken(state => {
    for batch in ["b", "c"] { state.send(batch, 10, sampled: 0) }
    state.edit_tally(tally => { tally.sent = 70 })
    state.tallies.put(("acme", "yahoo", sent_on), Tally { sent: 10, sampled: 10 })
  })

  expect rule.contains("from batches")
}

test "one provider's mail can't be counted at another, to get past its allowance" {
  other: DayKey = each(("acme", "yahoo", sent_on), ("other", "gmail", sent_on))
  rule = broken(state => {
    for batch in ["b", "c"] { state.send(batch, 40, sampled: 40) }
    state.tallies.put(day_key, Tally { sent: 100, sampled: 100 })
    state.tallies.put(other, Tally { sent: 40, sampled: 40 })
  })

  expect rule == "each provider's mail is that of its own batches"
}
