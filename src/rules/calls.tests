import ../queue/queue
import ../samples { march }
import ../state { undated }

test "a batch keeps its place and terms, and a call is dated today" {
  expect broken(state => state.edit_part(part => { part.place = "2" })).contains("keeps its place")
  expect broken(state => state.edit_part(part => { part.terms.is_urgent = true })).contains("terms")

  for day in [undated, march(2), march(3), march(4)] {
    rule =
      broken_by(sample_state(), 48h, state => state.edit_part(part => { part.called_on = day }))
    expect rule
      == if day == march(3) {
        ""
      } else {
        "a batch keeps its place and terms, and a call is dated today"
      }
  }
}

test "no batch is stored or permitted more without a call" {
  var before = State {}
  if each(false, true) { before.set_releases([], sent_on) }
  rule = broken_by(before, 48h, state => {
    state.set_releases([(3, 5)], march(3))
    state.edit_part(part => { part.called_on = sent_on })
  })

  expect rule.contains("a call is dated today")
}

test "calls begin on the day of the first start, for good" {
  expect broken(state => queue.begin_calls(edit state, sent_on)) == ""
  expect broken(state => queue.begin_calls(edit state, march(2))).contains("set once")

  before = State { calls_began: sent_on }
  expect broken_by(before, 24h, state => queue.begin_calls(edit state, march(2))) == ""
  expect broken_by(before, 24h, state => { state.calls_began = each(none, some(march(2))) })
    .contains("set once")
}
