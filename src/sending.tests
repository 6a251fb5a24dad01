import ./dates { march }

// The batch's name is its place in the queue too.
fn State.ask(edit self, batch: Str, size: Messages, today: Date, terms: Terms = Terms {}) {
  add_batch(edit self, "acme", batch, Map.of_pairs([("gmail", size)]), batch, today, terms)
}

test "a release calls a batch at all of its providers, even if it permits nothing" {
  var state = State {}
  (first, second) = (march(1), march(2))
  state.ask("a", 1_000, first)
  add_batch(edit state, "acme", "b", Map.of_pairs([("gmail", 10), ("yahoo", 10)]), "b", first)
  release_batch(edit state, "acme", "b", second)
  expect state.parts.all().values().map(part => (part.portion.permitted, part.called_on))
    == [(100, first), (0, second), (10, second)]
}

test "a batch that was saved with no call counts as called on the day that calls began" {
  var state = State {}
  saved = Part { place: "a", portion: Portion(1_000) }
  state.parts.insert(("acme", "a", "gmail"), saved)
  state.begin_calls(march(10))

  (day, is_dormant) = each((10, false), (13, false), (14, true))
  today = march(day)
  state.begin_calls(today)
  state.ask("b", 60, today)
  expect parts_of(state, "acme", "b").get("gmail")?.portion.permitted
    == some(if is_dormant { 60 } else { 0 })
  expect queue(state, "acme", "gmail", today)[0]
    == Waiting { batch: "a", messages: 1_000, dormant: is_dormant, urgent: false }

  release_batch(edit state, "acme", "a", today)
  expect queue(state, "acme", "gmail", today)[0] == Waiting {
    batch: "a",
    messages: if is_dormant { 960 } else { 900 },
    dormant: false,
    urgent: false,
  }
}
