import ./portion { Portion }
import ./state { Part, Terms }

// These are on each side of the ends of months and years.
const dates: List<Text> = [
  "2025-06-15", "2026-12-31", "2027-01-01", "2027-01-02", "2027-01-31", "2027-02-01", "2027-12-31",
  "2028-01-01", "2028-02-29", "2028-03-01", "9999-12-31",
]

fn date(text: Str) -> Date { Date.parse(text) else panic("that's a date") }

test "the expired load is that of the parts whose last day has passed, in that queue alone" {
  var state = State {}
  for at, text in dates {
    terms = Terms { last_day: date(text) }
    part = Part { place: text, portion: Portion(1 << at), terms }
    state.parts.insert(("acme", text, "gmail"), part)
    state.parts.insert(("acme", text, "yahoo"), part)
    state.parts.insert(("acme2", text, "gmail"), part)
    state.parts.insert(("acme", "canceled-{text}", "gmail"), Part { ..part, is_canceled: true })
    state.parts.insert(("acme", "lasting-{text}", "gmail"), Part { ..part, terms: Terms {} })
  }

  for at, text in dates {
    expect expired_load(state, "acme", "gmail", date(text))
      == Load { batches: at, messages: (1 << at) - 1 }
  }
}
