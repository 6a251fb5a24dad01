import ../portion { Portion }
import ../samples { ask_for, march }
import ../sending

test "a batch that was saved with no call counts as called on the day that calls began" {
  var state = State {}
  saved = Part { place: "a", portion: Portion(1_000) }
  state.parts.insert(("acme", "a", "gmail"), saved)
  begin_calls(edit state, march(10))

  (day, is_dormant) = each((10, false), (13, false), (14, true))
  today = march(day)
  begin_calls(edit state, today)
  sending.add_batch(edit state, "acme", "b", ask_for(60), "b", today)
  expect state.parts_of("acme", "b").get("gmail")?.portion.permitted
    == some(if is_dormant { 60 } else { 0 })
  expect list(state, "acme", "gmail", today)[0]
    == Waiting { batch: "a", messages: 1_000, dormant: is_dormant, urgent: false }

  sending.release_batch(edit state, "acme", "a", today)
  expect list(state, "acme", "gmail", today)[0] == Waiting {
    batch: "a",
    messages: if is_dormant { 960 } else { 900 },
    dormant: false,
    urgent: false,
  }
}
