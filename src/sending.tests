import ./dates { march }

test "a release calls a batch at all of its providers, even if it permits nothing" {
  var state = State {}
  (first, second) = (march(1), march(2))
  add_batch(edit state, "acme", "a", Map.of_pairs([("gmail", 1_000)]), "a", first)
  add_batch(edit state, "acme", "b", Map.of_pairs([("gmail", 10), ("yahoo", 10)]), "b", first)
  release_batch(edit state, "acme", "b", second)
  expect state.parts.all().values().map(part => (part.portion.permitted, part.called_on))
    == [(100, first), (0, second), (10, second)]
}
