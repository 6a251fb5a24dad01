import ../portion { Portion }
import ../samples { ask_for, march }
import ../state { Replaced, ReplacedKey }

// Adds a batch "b" that's canceled, and was permitted `sent` messages at gmail.
fn with_canceled(sent: Count) -> State {
  var state = sample_state()
  var portion = Portion(100)
  if sent > 0 { portion.release(sent_on, sent) }
  canceled = Part { place: "2", portion, is_canceled: true, called_on: sent_on }
  state.parts.insert(("acme", "b", "gmail"), canceled)
  state
}

// Remembers the ask of batch "b" as replaced.
fn State.remember_ask(edit self) {
  ask = @ask_of("acme", "b") else panic("the test has added that batch")
  @replaced.put(("acme", "b", ask.key()), Replaced {})
}

test "a part gives way to a new one only if it's canceled and was permitted nothing" {
  (sent, is_canceled) = (each(0, 1), each(false, true))
  var before = with_canceled(sent)
  expect before.parts.update(("acme", "b", "gmail"), part => { part.is_canceled = is_canceled })
  rule = broken_by(before, 24h, state => {
    state.remember_ask()
    state.parts.remove(("acme", "b", "gmail"))
    corrected = Part { place: "3", portion: Portion(50), called_on: march(2) }
    state.parts.insert(("acme", "b", each("gmail", "yahoo")), corrected)
  })

  expect rule
    == if is_canceled and sent == 0 { "" } else { "a batch keeps its size and what was permitted" }
}

test "a part that stays canceled keeps its size and place, and its replacement is called today" {
  key: PartKey = ("acme", "b", "gmail")
  canceled = with_canceled(0).parts.get(key) else panic("it was just added")
  for (part, rule) in [
    (Part { ..canceled, portion: Portion(50) }, "keeps its size"),
    (Part { ..canceled, place: "3" }, "keeps its place"),
    (Part { place: "3", portion: Portion(50), called_on: sent_on }, "a call is dated today"),
  ] {
    expect broken_by(with_canceled(0), 24h, state => state.parts.put(key, part)).contains(rule)
  }
}

test "a canceled batch returns only as a whole, different ask that's further back" {
  (gmail, yahoo): (PartKey, PartKey) = (("acme", "b", "gmail"), ("acme", "b", "yahoo"))
  var before = with_canceled(0)
  before.parts.insert(yahoo, before.parts.get(gmail) else panic("it was just added"))
  same = Part { place: "3", portion: Portion(100), called_on: sent_on }
  smaller = Part { ..same, portion: Portion(50) }
  urgent = Part { ..same, terms: Terms { is_urgent: true } }
  cases: List<(Part?, Part?, Bool)> = [
    (smaller, same, true),
    (urgent, urgent, true),
    (same, none, true),
    (same, same, false),
    (none, none, false),
    (smaller, before.parts.get(yahoo), false),
    (Part { ..smaller, place: "2" }, none, false),
  ]

  for (at_gmail, at_yahoo, is_allowed) in cases {
    rule = broken_by(before, 1h, state => {
      state.remember_ask()
      for (key, part) in [(gmail, at_gmail), (yahoo, at_yahoo)] {
        if part is some(found) { state.parts.put(key, found) } else { state.parts.remove(key) }
      }
    })

    expect rule
      == if is_allowed { "" } else { "a canceled batch returns only corrected, and further back" }
  }
}

test "a correction remembers the ask that it replaces, for good, and isn't one that was replaced" {
  var before = with_canceled(0)
  smaller = ask_for(50)
  key: ReplacedKey = ("acme", "b", smaller.key())
  (remembers, is_a_return) = (each(false, true), each(false, true))
  if is_a_return { before.replaced.insert(key, Replaced {}) }
  rule = broken_by(before, 1h, state => {
    if remembers { state.remember_ask() }
    corrected = Part { place: "3", portion: Portion(50), called_on: sent_on }
    state.parts.put(("acme", "b", "gmail"), corrected)
  })

  expect if remembers and not is_a_return { rule == "" } else { rule.contains("only corrected") }
  if is_a_return {
    expect broken_by(before, 1h, state => state.replaced.remove(key)).contains("never forgotten")
  }
}

test "a canceled batch that was permitted mail never returns" {
  rule = broken_by(with_canceled(1), 1h, state => {
    expect state.parts.update(("acme", "b", "gmail"), part => { part.is_canceled = false })
  })

  expect rule.contains("returns only corrected")
}
