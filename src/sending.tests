import ./samples { ask_for, march }

test "a release calls a batch at all of its providers, even if it permits nothing" {
  var state = State {}
  (first, second) = (march(1), march(2))
  add_batch(edit state, "acme", "a", ask_for(1_000), "a", first)
  at_both = Ask { sizes: Map.of_pairs([("gmail", 10), ("yahoo", 10)]), terms: Terms {} }
  add_batch(edit state, "acme", "b", at_both, "b", first)
  release_batch(edit state, "acme", "b", second)
  expect state.parts.all().values().map(part => (part.portion.permitted, part.called_on))
    == [(100, first), (0, second), (10, second)]
}
