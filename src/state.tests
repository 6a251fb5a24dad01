import ./samples { march }

test "an ask's key has all that was asked for, whatever the order of its providers" {
  sizes: Map<Text, Messages> =
    Map.of_pairs(each([("aol", 30), ("gmail", 5_000)], [("gmail", 5_000), ("aol", 30)]))
  expect Ask { sizes, terms: Terms {} }.key() == "ordinary - aol=30 gmail=5000"
  expect Ask { sizes, terms: Terms { is_urgent: true, last_day: march(1) } }.key()
    == "urgent 2027-03-01 aol=30 gmail=5000"
}

test "new history follows the entries that were saved under the store's ids" {
  var state = State {}
  decisions = List.filled_by(12, i => Decision { by: "{i}", at: Moment.epoch(), reason: "a" })
  entries = decisions.map(decision => Entry.probation_lifted(decision))
  state.history.insert(("acme", "f".repeat(32)), entries[0])
  for entry in entries[1..] { state.add_to_history("acme", entry) }
  expect state.history.all().values() == entries
}
