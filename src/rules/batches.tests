import ../portion { Portion }
import ../samples { march }

test "a batch can't be removed or rewritten" {
  expect broken(state => state.parts.remove(part_key)).contains("keeps its size")
  unsent = Part { place: "1", portion: Portion(60) }
  expect broken(state => state.parts.put(part_key, unsent)).contains("keeps its size")
}

test "a new release is dated today, and earlier ones keep their days and their messages" {
  var before = State {}
  before.set_releases([(1, 10), (2, 10)], sent_on)
  today = march(3)
  expect broken_by(before, 48h, state => state.set_releases([(1, 10), (2, 10), (3, 5)], today))
    == ""

  releases: List<(time.Day, Messages)> = each(
    [(1, 10), (2, 10), (2, 5)],
    [(1, 10), (2, 10), (4, 5)],
    [(1, 10), (2, 15)],
    [(1, 10), (3, 10)],
    [(1, 9), (2, 11)],
    [(2, 10), (1, 10)],
    [(1, 20)],
  )
  expect broken_by(before, 48h, state => state.set_releases(releases, today))
    .contains("dated today")
  expect broken_by(State {}, 48h, state => state.set_releases([(2, 5)], today))
    .contains("dated today")
}

test "a batch keeps its last day, and nothing is permitted after it" {
  var before = sample_state()
  terms = Terms { last_day: each(none, sent_on, march(2), sent_on.plus_days(-1)) }
  before.parts.put(("acme", "b", "gmail"), Part { place: "b", portion: Portion(100), terms })
  is_late = terms.last_day is some(day) and day < sent_on
  expect broken_by(before, 23h, state => state.send("b", 1, sampled: 0))
    == if is_late { "nothing is permitted after its last day" } else { "" }

  expect broken(state => state.edit_part(part => { part.terms.last_day = march(9) }))
    .contains("terms")
}
