// Helpers for the tests in rules/, which break each rule on purpose. The routes never do, so
// nothing else would notice if a rule were weakened or removed.
import ./access
import ./dates { march }
import ./portion { Count, Messages, Portion }
import ./sending
import ./state {
  Ask, DayKey, Decision, Kind, Part, PartKey, Replaced, ReplacedKey, Report, ReportKey, Sender,
  Terms, undated,
}

const sent_on = march(1)
const day_key: DayKey = ("acme", "gmail", sent_on)
const part_key: PartKey = ("acme", "a", "gmail")

// A sender that has sent 60 messages, in one batch.
fn sample_state() -> State {
  var state = State {}
  state.senders.insert("acme", Sender { joined_at: Moment.epoch() })
  sending.add_batch(edit state, "acme", "a", Map.of_pairs([("gmail", 60)]), "1", sent_on)
  state
}

// The name of the first rule that a mailer's edit breaks, or "" if it breaks none. `age` is the
// time since `sent_on` began.
fn broken_by(before: State, age: Duration, make_edit: fn(edit State)) -> Text {
  var after = copy before
  var tx = saved_state.fake_tx("mailer:mta", sent_on.start_of_day() + age, access.mailer_role)
  make_edit(edit after)
  saved_state.run_rules(before, after, edit tx)
  tx.broken_rule?.text() else ""
}

fn broken(make_edit: fn(edit State)) -> Text { broken_by(sample_state(), 1h, make_edit) }

fn State.edit_tally(edit self, change: fn(edit Tally)) { expect @tallies.update(day_key, change) }

fn State.edit_part(edit self, change: fn(edit Part)) { expect @parts.update(part_key, change) }

// Has a batch of 100 send `messages` more on `sent_on`, and adds `sampled` to that day's sample.
fn State.send(edit self, batch: Str, messages: Messages, sampled: Int) {
  var part = @parts.get(("acme", batch, "gmail")) else Part { place: batch, portion: Portion(100) }
  part.portion.release(sent_on, messages)
  part.called_on = sent_on
  @parts.put(("acme", batch, "gmail"), part)
  @edit_tally(tally => {
    tally.sent += messages
    tally.sampled += sampled
  })
}

// Gives batch "a" these releases, as days in March and messages, and counts any more in `today`.
fn State.set_releases(edit self, releases: [(time.Day, Messages)], today: Date) {
  var portion = Portion(60)
  for (day, messages) in releases { portion.release(march(day), messages) }
  added = portion.permitted - (@parts.get(part_key)?.portion.permitted else 0)
  @parts.put(part_key, Part { place: "1", portion, called_on: today })
  if added > 0 {
    @tallies.put(("acme", "gmail", today), Tally { sent: added })
  }
}

fn State.add_report(edit self, kind: Kind, day: Date, message: Messages = 1) {
  @reports.put(("acme", "a", "gmail", message, kind.name), Report {
    kind,
    counted_in: ("acme", "gmail", day),
  })
}

fn State.impose_probation(edit self) {
  probation = Decision { by: "reviewer:rita", at: Moment.epoch(), reason: "spam" }
  @senders.put("acme", Sender { joined_at: Moment.epoch(), probation })
}

test "senders, batches and history can't be removed or rewritten" {
  expect broken(state => state.senders.remove("acme")).contains("never removed")
  expect broken(state => state.parts.remove(part_key)).contains("keeps its size")
  unsent = Part { place: "1", portion: Portion(60) }
  expect broken(state => state.parts.put(part_key, unsent)).contains("keeps its size")

  var before = sample_state()
  before.history.put(("acme", "1"), :probation_lifted(Decision {
    by: "",
    at: Moment.epoch(),
    reason: "a",
  }))

  expect broken_by(before, 1h, state => state.history.remove(("acme", "1"))).contains("history")
}

// Adds a batch "b" that's canceled, and was permitted `sent` messages at gmail.
fn with_canceled(sent: Count) -> State {
  var state = sample_state()
  var portion = Portion(100)
  if sent > 0 { portion.release(sent_on, sent) }
  canceled = Part { place: "2", portion, is_canceled: true, called_on: sent_on }
  state.parts.insert(("acme", "b", "gmail"), canceled)
  state
}

// Remembers the ask of batch "b" as replaced.
fn State.remember_ask(edit self) {
  ask = @ask_of("acme", "b") else panic("the test has added that batch")
  @replaced.put(("acme", "b", ask.key()), Replaced {})
}

test "a part gives way to a new one only if it's canceled and was permitted nothing" {
  (sent, is_canceled) = (each(0, 1), each(false, true))
  var before = with_canceled(sent)
  expect before.parts.update(("acme", "b", "gmail"), part => { part.is_canceled = is_canceled })
  rule = broken_by(before, 24h, state => {
    state.remember_ask()
    state.parts.remove(("acme", "b", "gmail"))
    corrected = Part { place: "3", portion: Portion(50), called_on: march(2) }
    state.parts.insert(("acme", "b", each("gmail", "yahoo")), corrected)
  })

  expect rule
    == if is_canceled and sent == 0 { "" } else { "a batch keeps its size and what was permitted" }
}

test "a part that stays canceled keeps its size and place, and its replacement is called today" {
  key: PartKey = ("acme", "b", "gmail")
  canceled = with_canceled(0).parts.get(key) else panic("it was just added")
  for (part, rule) in [
    (Part { ..canceled, portion: Portion(50) }, "keeps its size"),
    (Part { ..canceled, place: "3" }, "keeps its place"),
    (Part { place: "3", portion: Portion(50), called_on: sent_on }, "a call is dated today"),
  ] {
    expect broken_by(with_canceled(0), 24h, state => state.parts.put(key, part)).contains(rule)
  }
}

test "a canceled batch returns only as a whole, different ask that's further back" {
  (gmail, yahoo): (PartKey, PartKey) = (("acme", "b", "gmail"), ("acme", "b", "yahoo"))
  var before = with_canceled(0)
  before.parts.insert(yahoo, before.parts.get(gmail) else panic("it was just added"))
  same = Part { place: "3", portion: Portion(100), called_on: sent_on }
  smaller = Part { ..same, portion: Portion(50) }
  urgent = Part { ..same, terms: Terms { is_urgent: true } }
  cases: List<(Part?, Part?, Bool)> = [
    (smaller, same, true),
    (urgent, urgent, true),
    (same, none, true),
    (same, same, false),
    (none, none, false),
    (smaller, before.parts.get(yahoo), false),
    (Part { ..smaller, place: "2" }, none, false),
  ]

  for (at_gmail, at_yahoo, is_allowed) in cases {
    rule = broken_by(before, 1h, state => {
      state.remember_ask()
      for (key, part) in [(gmail, at_gmail), (yahoo, at_yahoo)] {
        if part is some(found) { state.parts.put(key, found) } else { state.parts.remove(key) }
      }
    })

    expect rule
      == if is_allowed { "" } else { "a canceled batch returns only corrected, and further back" }
  }
}

test "a correction remembers the ask that it replaces, for good, and isn't one that was replaced" {
  var before = with_canceled(0)
  smaller = Ask { sizes: Map.of_pairs([("gmail", 50)]), terms: Terms {} }
  key: ReplacedKey = ("acme", "b", smaller.key())
  (remembers, is_a_return) = (each(false, true), each(false, true))
  if is_a_return { before.replaced.insert(key, Replaced {}) }
  rule = broken_by(before, 1h, state => {
    if remembers { state.remember_ask() }
    corrected = Part { place: "3", portion: Portion(50), called_on: sent_on }
    state.parts.put(("acme", "b", "gmail"), corrected)
  })

  expect if remembers and not is_a_return { rule == "" } else { rule.contains("only corrected") }
  if is_a_return {
    expect broken_by(before, 1h, state => state.replaced.remove(key)).contains("never forgotten")
  }
}

test "a canceled batch that was permitted mail never returns" {
  rule = broken_by(with_canceled(1), 1h, state => {
    expect state.parts.update(("acme", "b", "gmail"), part => { part.is_canceled = false })
  })

  expect rule.contains("returns only corrected")
}

test "what's permitted is counted, today and within the allowance" {
  var portion = Portion(10)
  portion.release(sent_on, 10)
  uncounted = Part { place: "2", portion }
  expect broken(state => state.parts.put(("acme", "b", "gmail"), uncounted)).contains("is counted")

  expect broken(state => state.send("b", 40, sampled: 40)) == ""
  expect broken(state => state.send("b", 41, sampled: 41)).contains("within the allowance")
  for (sent, age) in [(101, 1h), (59, 1h), (61, 24h)] {
    rule = broken_by(sample_state(), age, state => state.edit_tally(tally => { tally.sent = sent }))
    expect rule == "a day's mail stays within the allowance"
  }

  expect broken(state => state.edit_tally(tally => { tally.sent = 100 })).contains("from batches")
}

test "ordinary mail stays out of the reserve, and urgent mail within the allowance" {
  var before = sample_state()
  expect before.senders.update("acme", sender => { sender.reserve_percent = 10 })
  expect broken_by(before, 1h, state => state.send("b", 30, sampled: 30)) == ""
  expect broken_by(before, 1h, state => state.send("b", 31, sampled: 31)).contains("the reserve")

  urgent = Part { place: "b", portion: Portion(100), terms: Terms { is_urgent: true } }
  before.parts.put(("acme", "b", "gmail"), urgent)
  for (messages, expected) in [(40, ""), (41, "a day's mail stays within the allowance")] {
    rule = broken_by(before, 1h, state => {
      state.send("b", messages, sampled: messages)
      state.edit_tally(tally => { tally.urgent = messages })
    })

    expect rule == expected
  }
}

test "ordinary mail can't be counted as urgent, then or later" {
  rule = broken(state => {
    state.send("b", 30, sampled: 30)
    state.edit_tally(tally => { tally.urgent = 30 })
  })

  expect rule.contains("its urgent batches")
  expect broken(state => state.edit_tally(tally => { tally.urgent = 1 })).contains("the reserve")
}

test "a day's sample is all of the mail of the batches that sent 25 or more, and no other" {
  (earlier, messages, owed) = each((0, 24, 0), (0, 25, 25), (20, 4, 0), (20, 5, 25), (25, 3, 3))
  var before = sample_state()
  if earlier > 0 {
    before.send("b", earlier, sampled: if earlier >= 25 { earlier } else { 0 })
  }

  for sampled in 0..=30 {
    rule = broken_by(before, 1h, state => state.send("b", messages, sampled))
    expect rule
      == if sampled == owed { "" } else { "a day's sample is the mail of its large batches" }
  }
}

test "a day's sample can't change without a batch" {
  expect broken(state => state.edit_tally(tally => { tally.sampled = each(59, 61) }))
    .contains("only grows")

  invented = Tally { sent: 60, sampled: 60 }
  expect broken(state => state.tallies.put(("acme", "yahoo", sent_on), invented))
    .contains("from batches")

  // Here the mail adds up over both providers, and only the sample doesn't.
  rule = broken(state => {
    for batch in ["b", "c"] { state.send(batch, 10, sampled: 0) }
    state.edit_tally(tally => { tally.sent = 70 })
    state.tallies.put(("acme", "yahoo", sent_on), Tally { sent: 10, sampled: 10 })
  })

  expect rule.contains("from batches")
}

test "a new release is dated today, and earlier ones keep their days and their messages" {
  var before = State {}
  before.set_releases([(1, 10), (2, 10)], sent_on)
  today = march(3)
  expect broken_by(before, 48h, state => state.set_releases([(1, 10), (2, 10), (3, 5)], today))
    == ""

  releases: List<(time.Day, Messages)> = each(
    [(1, 10), (2, 10), (2, 5)],
    [(1, 10), (2, 10), (4, 5)],
    [(1, 10), (2, 15)],
    [(1, 10), (3, 10)],
    [(1, 9), (2, 11)],
    [(2, 10), (1, 10)],
    [(1, 20)],
  )
  expect broken_by(before, 48h, state => state.set_releases(releases, today))
    .contains("dated today")
  expect broken_by(State {}, 48h, state => state.set_releases([(2, 5)], today))
    .contains("dated today")
}

test "a batch keeps its place and terms, and a call is dated today" {
  expect broken(state => state.edit_part(part => { part.place = "2" })).contains("keeps its place")
  expect broken(state => state.edit_part(part => { part.terms.is_urgent = true })).contains("terms")

  for day in [undated, march(2), march(3), march(4)] {
    rule =
      broken_by(sample_state(), 48h, state => state.edit_part(part => { part.called_on = day }))
    expect rule
      == if day == march(3) {
        ""
      } else {
        "a batch keeps its place and terms, and a call is dated today"
      }
  }
}

test "a batch keeps its last day, and nothing is permitted after it" {
  var before = sample_state()
  terms = Terms { last_day: each(none, sent_on, march(2), sent_on.plus_days(-1)) }
  before.parts.put(("acme", "b", "gmail"), Part { place: "b", portion: Portion(100), terms })
  is_late = terms.last_day is some(day) and day < sent_on
  expect broken_by(before, 23h, state => state.send("b", 1, sampled: 0))
    == if is_late { "nothing is permitted after its last day" } else { "" }

  expect broken(state => state.edit_part(part => { part.terms.last_day = march(9) }))
    .contains("terms")
}

test "no batch is stored or permitted more without a call" {
  var before = State {}
  if each(false, true) { before.set_releases([], sent_on) }
  rule = broken_by(before, 48h, state => {
    state.set_releases([(3, 5)], march(3))
    state.edit_part(part => { part.called_on = sent_on })
  })

  expect rule.contains("a call is dated today")
}

test "calls begin on the day of the first start, for good" {
  expect broken(state => state.begin_calls(sent_on)) == ""
  expect broken(state => state.begin_calls(march(2))).contains("set once")

  before = State { calls_began: sent_on }
  expect broken_by(before, 24h, state => state.begin_calls(march(2))) == ""
  expect broken_by(before, 24h, state => { state.calls_began = each(none, some(march(2))) })
    .contains("set once")
}

test "feedback is counted once, on the day it was sent" {
  next_day = march(2)
  expect broken(state => state.add_report(:complaint, next_day)).contains("the day its message")
  expect broken(state => state.add_report(:complaint, sent_on)).contains("a day's complaints")
  expect broken(state => state.add_report(:bounce, sent_on)).contains("a day's bounces")

  for complaints in [1, 2] {
    rule = broken(state => {
      state.add_report(:complaint, sent_on)
      state.edit_tally(tally => { tally.complaints = complaints })
    })

    expect rule.is_empty() == (complaints == 1)
  }
}

test "a report is for a message that went, under its own kind, and is kept for good" {
  complaint = Report { kind: :complaint, counted_in: day_key }
  key: ReportKey = each(
    ("acme", "a", "gmail", 61, "complaint"),
    ("acme", "b", "gmail", 1, "complaint"),
    ("acme", "a", "gmail", 1, "bounce"),
  )
  expect broken(state => state.reports.put(key, complaint)).contains("saved once")

  var before = sample_state()
  before.add_report(:complaint, sent_on)
  before.edit_tally(tally => { tally.complaints = 1 })
  expect broken_by(
    before,
    1h,
    state => state.reports.remove(("acme", "a", "gmail", 1, "complaint")),
  ).contains("saved once")
  expect broken_by(before, 1h, state => state.edit_tally(tally => { tally.complaints = 0 }))
    .contains("a day's complaints")
}

test "a mailer can't impose probation" {
  expect broken(state => state.impose_probation()).contains("only a reviewer")
}

test "one provider's mail can't be counted at another, to get past its allowance" {
  other: DayKey = each(("acme", "yahoo", sent_on), ("other", "gmail", sent_on))
  rule = broken(state => {
    for batch in ["b", "c"] { state.send(batch, 40, sampled: 40) }
    state.tallies.put(day_key, Tally { sent: 100, sampled: 100 })
    state.tallies.put(other, Tally { sent: 40, sampled: 40 })
  })

  expect rule == "each provider's mail is that of its own batches"
}
