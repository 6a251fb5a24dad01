import ../ladder { Standing }
import ../portion { Messages, Portion }
import ../samples { ask_for, march }
import ../sending
import ../state { Part, Terms }

// These are on each side of the ends of months and years.
const last_days: List<Text> = [
  "2025-06-15", "2026-12-31", "2027-01-01", "2027-01-02", "2027-01-31", "2027-02-01", "2027-12-31",
  "2028-01-01", "2028-02-29", "2028-03-01", "9999-12-31",
]

fn date(text: Str) -> Date { Date.parse(text) else panic("that's a date") }

test "the expired load is that of the parts whose last day has passed, of that queue and kind alone" {
  is_urgent = each(false, true)
  var state = State {}
  for at, text in last_days {
    terms = Terms { is_urgent, last_day: date(text) }
    part = Part { place: text, portion: Portion(1 << at), terms }
    state.parts.insert(("acme", text, "gmail"), part)
    state.parts.insert(("acme", text, "yahoo"), part)
    state.parts.insert(("acme2", text, "gmail"), part)
    state.parts.insert(("acme", "canceled-{text}", "gmail"), Part { ..part, is_canceled: true })
    state.parts.insert(("acme", "lasting-{text}", "gmail"), Part {
      ..part,
      terms: Terms { is_urgent },
    })

    other_kind = Terms { ..terms, is_urgent: not is_urgent }
    state.parts.insert(("acme", "other-{text}", "gmail"), Part { ..part, terms: other_kind })
  }

  for at, text in last_days {
    expect expired_load(state, "acme", "gmail", is_urgent, date(text))
      == Load { batches: at, messages: (1 << at) - 1 }
  }
}

// These leave a queue far from one of its limits, just under it or at it.
table Pile         | batches: Int | size: Messages {
  small            | 3            | 7
  almost_most_mail | 10           | 9_999_999
  most_mail        | 10           | 10_000_000
  almost_longest   | 999          | 1
  longest          | 1_000        | 1
}

type Fate = awake | dormant | unscheduled | expired | canceled
data Mail { pile: Pile, fate: Fate }

fn State.add_mail(edit self, mail: Mail, is_urgent: Bool) {
  last_day: Date? = match mail.fate {
    :unscheduled => date("2027-03-31")
    :expired => date("2027-03-30")
    else => none
  }

  for _ in 0..mail.pile.batches {
    name = @parts.size().zero_pad(5)
    @parts.insert(("acme", name, "gmail"), Part {
      place: name,
      portion: Portion(mail.pile.size),
      is_canceled: mail.fate == :canceled,
      called_on: date(if mail.fate == :dormant { "2027-03-01" } else { "2027-03-30" }),
      terms: Terms { is_urgent, last_day },
    })
  }
}

test "an ask is refused just when the waiting mail of its own kind leaves it no place" (
  own: Mail,
  other: Mail,
  is_urgent: Bool,
  is_large: Bool,
) {
  var state = State {}
  today = date("2027-03-31")
  sending.add_batch(edit state, "acme", "used", ask_for(100), "used", today)
  state.add_mail(own, is_urgent)
  state.add_mail(other, not is_urgent)

  size: Messages = if is_large { 11 } else { 10 }
  ask = ask_for(size, terms: Terms { is_urgent })
  is_refused = {
    sending.add_batch(edit state, "acme", "new", ask, "new", today)
    false
  } catch error.Error { status: 409, .. } {
    true
  }

  batches = if own.fate is :expired | :canceled { 0 } else { own.pile.batches }
  expect is_refused == (batches + 1 > 1_000 or batches * own.pile.size + size > 100_000_000)
}

test "a full queue doesn't refuse a batch that can all go now" {
  var state = State {}
  today = march(1)
  for i in 0..1_000 {
    state.parts.insert(("acme", "{i}", "gmail"), Part { place: "{i}", portion: Portion(1) })
  }

  state.standings.put(("acme", "gmail"), Standing { rung: 5 })
  sending.add_batch(edit state, "acme", "a", ask_for(1_500), "a", today)
  expect sending.add_batch(edit state, "acme", "b", ask_for(1), "b", today) fails error.Error {
    status: 409,
    ..,
  }
}
