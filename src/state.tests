// These tests break each rule in `State.rules` on purpose. The routes never do, so nothing else
// would notice if a rule were weakened or removed.
import ./dates { march }
import ./feedback
import ./sending

const sent_on = march(1)
const day_key: DayKey = ("acme", "gmail", sent_on)
const part_key: PartKey = ("acme", "a", "gmail")

// A sender that has sent 60 messages, in one batch.
fn sample_state() -> State {
  var state = State {}
  state.senders.insert("acme", Sender { joined_at: Moment.epoch() })
  sending.add_batch(edit state, "acme", "a", Map.of_pairs([("gmail", 60)]), "1", sent_on)
  state
}

// The name of the first rule that a mailer's edit breaks, or "" if it breaks none. `age` is the
// time since `sent_on` began.
fn broken_by(before: State, age: Duration, make_edit: fn(edit State)) -> Text {
  var after = copy before
  var tx = saved_state.fake_tx("mailer:mta", sent_on.start_of_day() + age, access.mailer_role)
  make_edit(edit after)
  saved_state.run_rules(before, after, edit tx)
  tx.broken_rule?.text() else ""
}

fn broken(make_edit: fn(edit State)) -> Text { broken_by(sample_state(), 1h, make_edit) }

fn State.edit_tally(edit self, change: fn(edit Tally)) { expect @tallies.update(day_key, change) }

// Has a batch of 100 send `messages` more on `sent_on`, and adds `sampled` to that day's sample.
fn State.send(edit self, batch: Str, messages: Messages, sampled: Int) {
  var part = @parts.get(("acme", batch, "gmail")) else Part { place: batch, portion: Portion(100) }
  part.portion.release(sent_on, messages)
  part.called_on = sent_on
  @parts.put(("acme", batch, "gmail"), part)
  @edit_tally(tally => {
    tally.sent += messages
    tally.sampled += sampled
  })
}

fn State.move_to(edit self, rung: ladder.Rung, verdict: ladder.Verdict, since: time.Day = 5) {
  @standings.put(("acme", "gmail"), Standing { rung, since: march(since), moved_by: sent_on })
  @give_verdict(verdict)
}

fn State.give_verdict(edit self, verdict: Verdict) {
  @edit_tally(tally => { tally.verdict = verdict })
}

fn State.add_report(edit self, kind: Kind, day: Date, message: Messages = 1) {
  @reports.put(("acme", "a", "gmail", message, kind.name), Report {
    kind,
    counted_in: ("acme", "gmail", day),
  })
}

// Reports and counts feedback about the first `count` messages.
fn State.add_feedback(edit self, kind: Kind, count: Int) {
  for message in 1..=count { @add_report(kind, sent_on, message) }
  @edit_tally(tally => match kind {
    :bounce => tally.bounces += count
    :complaint => tally.complaints += count
  })
}

// Makes the day bad, and moves the sender for it.
fn State.fall_to(edit self, rung: ladder.Rung, since: time.Day = 2) {
  @add_feedback(:complaint, 2)
  @move_to(rung, :lowered, since)
}

fn State.impose_probation(edit self) {
  probation = Decision { by: "reviewer:rita", at: Moment.epoch(), reason: "spam" }
  @senders.put("acme", Sender { joined_at: Moment.epoch(), probation })
}

test "senders, batches and history can't be removed or rewritten" {
  expect broken(state => state.senders.remove("acme")).contains("never removed")
  expect broken(state => state.parts.remove(part_key)).contains("keeps its size")
  unsent = Part { place: "1", portion: Portion(60) }
  expect broken(state => state.parts.put(part_key, unsent)).contains("keeps its size")

  var before = sample_state()
  before.history.put(("acme", "1"), :probation_lifted(Decision {
    by: "",
    at: Moment.epoch(),
    reason: "a",
  }))

  expect broken_by(before, 1h, state => state.history.remove(("acme", "1"))).contains("history")
}

// Adds a batch "b" that's canceled, and was permitted `sent` messages at gmail.
fn with_canceled(sent: Count) -> State {
  var state = sample_state()
  var portion = Portion(100)
  if sent > 0 { portion.release(sent_on, sent) }
  canceled = Part { place: "2", portion, is_canceled: true, called_on: sent_on }
  state.parts.insert(("acme", "b", "gmail"), canceled)
  state
}

// Remembers the ask of batch "b" as replaced.
fn State.remember_ask(edit self) {
  ask = @ask_of("acme", "b") else panic("the test has added that batch")
  @replaced.put(("acme", "b", ask.key()), Replaced {})
}

test "a part gives way to a new one only if it's canceled and was permitted nothing" {
  (sent, is_canceled) = (each(0, 1), each(false, true))
  var before = with_canceled(sent)
  expect before.parts.update(("acme", "b", "gmail"), part => { part.is_canceled = is_canceled })
  rule = broken_by(before, 24h, state => {
    state.remember_ask()
    state.parts.remove(("acme", "b", "gmail"))
    corrected = Part { place: "3", portion: Portion(50), called_on: march(2) }
    state.parts.insert(("acme", "b", each("gmail", "yahoo")), corrected)
  })

  expect rule
    == if is_canceled and sent == 0 { "" } else { "a batch keeps its size and what was permitted" }
}

test "a part that stays canceled keeps its size and place, and its replacement is called today" {
  key: PartKey = ("acme", "b", "gmail")
  canceled = with_canceled(0).parts.get(key) else panic("it was just added")
  for (part, rule) in [
    (Part { ..canceled, portion: Portion(50) }, "keeps its size"),
    (Part { ..canceled, place: "3" }, "keeps its place"),
    (Part { place: "3", portion: Portion(50), called_on: sent_on }, "a call is dated today"),
  ] {
    expect broken_by(with_canceled(0), 24h, state => state.parts.put(key, part)).contains(rule)
  }
}

test "a canceled batch returns only as a whole, different ask that's further back" {
  (gmail, yahoo): (PartKey, PartKey) = (("acme", "b", "gmail"), ("acme", "b", "yahoo"))
  var before = with_canceled(0)
  before.parts.insert(yahoo, before.parts.get(gmail) else panic("it was just added"))
  same = Part { place: "3", portion: Portion(100), called_on: sent_on }
  smaller = Part { ..same, portion: Portion(50) }
  urgent = Part { ..same, terms: Terms { is_urgent: true } }
  cases: List<(Part?, Part?, Bool)> = [
    (smaller, same, true),
    (urgent, urgent, true),
    (same, none, true),
    (same, same, false),
    (none, none, false),
    (smaller, before.parts.get(yahoo), false),
    (Part { ..smaller, place: "2" }, none, false),
  ]

  for (at_gmail, at_yahoo, is_allowed) in cases {
    rule = broken_by(before, 1h, state => {
      state.remember_ask()
      for (key, part) in [(gmail, at_gmail), (yahoo, at_yahoo)] {
        if part is some(found) { state.parts.put(key, found) } else { state.parts.remove(key) }
      }
    })

    expect rule
      == if is_allowed { "" } else { "a canceled batch returns only corrected, and further back" }
  }
}

test "a correction remembers the ask that it replaces, for good, and isn't one that was replaced" {
  var before = with_canceled(0)
  smaller = Ask { sizes: Map.of_pairs([("gmail", 50)]), terms: Terms {} }
  key: ReplacedKey = ("acme", "b", smaller.key())
  (remembers, is_a_return) = (each(false, true), each(false, true))
  if is_a_return { before.replaced.insert(key, Replaced {}) }
  rule = broken_by(before, 1h, state => {
    if remembers { state.remember_ask() }
    corrected = Part { place: "3", portion: Portion(50), called_on: sent_on }
    state.parts.put(("acme", "b", "gmail"), corrected)
  })

  expect if remembers and not is_a_return { rule == "" } else { rule.contains("only corrected") }
  if is_a_return {
    expect broken_by(before, 1h, state => state.replaced.remove(key)).contains("never forgotten")
  }
}

test "an ask's key has all that was asked for, whatever the order of its providers" {
  sizes: Map<Text, Messages> =
    Map.of_pairs(each([("aol", 30), ("gmail", 5_000)], [("gmail", 5_000), ("aol", 30)]))
  expect Ask { sizes, terms: Terms {} }.key() == "ordinary - aol=30 gmail=5000"
  expect Ask { sizes, terms: Terms { is_urgent: true, last_day: sent_on } }.key()
    == "urgent 2027-03-01 aol=30 gmail=5000"
}

test "a canceled batch that was permitted mail never returns" {
  rule = broken_by(with_canceled(1), 1h, state => {
    expect state.parts.update(("acme", "b", "gmail"), part => { part.is_canceled = false })
  })

  expect rule.contains("returns only corrected")
}

test "what's permitted is counted, today and within the allowance" {
  var portion = Portion(10)
  portion.release(sent_on, 10)
  uncounted = Part { place: "2", portion }
  expect broken(state => state.parts.put(("acme", "b", "gmail"), uncounted)).contains("is counted")

  expect broken(state => state.send("b", 40, sampled: 40)) == ""
  expect broken(state => state.send("b", 41, sampled: 41)).contains("within the allowance")
  for (sent, age) in [(101, 1h), (59, 1h), (61, 24h)] {
    rule = broken_by(sample_state(), age, state => state.edit_tally(tally => { tally.sent = sent }))
    expect rule == "a day's mail stays within the allowance"
  }

  expect broken(state => state.edit_tally(tally => { tally.sent = 100 })).contains("from batches")
}

test "ordinary mail stays out of the reserve, and urgent mail within the allowance" {
  var before = sample_state()
  expect before.senders.update("acme", sender => { sender.reserve_percent = 10 })
  expect broken_by(before, 1h, state => state.send("b", 30, sampled: 30)) == ""
  expect broken_by(before, 1h, state => state.send("b", 31, sampled: 31)).contains("the reserve")

  urgent = Part { place: "b", portion: Portion(100), terms: Terms { is_urgent: true } }
  before.parts.put(("acme", "b", "gmail"), urgent)
  for (messages, expected) in [(40, ""), (41, "a day's mail stays within the allowance")] {
    rule = broken_by(before, 1h, state => {
      state.send("b", messages, sampled: messages)
      state.edit_tally(tally => { tally.urgent = messages })
    })

    expect rule == expected
  }
}

test "ordinary mail can't be counted as urgent, then or later" {
  rule = broken(state => {
    state.send("b", 30, sampled: 30)
    state.edit_tally(tally => { tally.urgent = 30 })
  })

  expect rule.contains("its urgent batches")
  expect broken(state => state.edit_tally(tally => { tally.urgent = 1 })).contains("the reserve")
}

test "a day's sample is all of the mail of the batches that sent 25 or more, and no other" {
  (earlier, messages, owed) = each((0, 24, 0), (0, 25, 25), (20, 4, 0), (20, 5, 25), (25, 3, 3))
  var before = sample_state()
  if earlier > 0 {
    before.send("b", earlier, sampled: if earlier >= 25 { earlier } else { 0 })
  }

  for sampled in 0..=30 {
    rule = broken_by(before, 1h, state => state.send("b", messages, sampled))
    expect rule
      == if sampled == owed { "" } else { "a day's sample is the mail of its large batches" }
  }
}

test "a day's sample can't change without a batch" {
  expect broken(state => state.edit_tally(tally => { tally.sampled = each(59, 61) }))
    .contains("only grows")

  invented = Tally { sent: 60, sampled: 60 }
  expect broken(state => state.tallies.put(("acme", "yahoo", sent_on), invented))
    .contains("from batches")

  // Here the mail adds up over both providers, and only the sample doesn't.
  rule = broken(state => {
    for batch in ["b", "c"] { state.send(batch, 10, sampled: 0) }
    state.edit_tally(tally => { tally.sent = 70 })
    state.tallies.put(("acme", "yahoo", sent_on), Tally { sent: 10, sampled: 10 })
  })

  expect rule.contains("from batches")
}

// Gives batch "a" these releases, as days in March and messages, and counts any more in `today`.
fn State.set_releases(edit self, releases: [(time.Day, Messages)], today: Date) {
  var portion = Portion(60)
  for (day, messages) in releases { portion.release(march(day), messages) }
  added = portion.permitted - (@parts.get(part_key)?.portion.permitted else 0)
  @parts.put(part_key, Part { place: "1", portion, called_on: today })
  if added > 0 {
    @tallies.put(("acme", "gmail", today), Tally { sent: added })
  }
}

test "a new release is dated today, and earlier ones keep their days and their messages" {
  var before = State {}
  before.set_releases([(1, 10), (2, 10)], sent_on)
  today = march(3)
  expect broken_by(before, 48h, state => state.set_releases([(1, 10), (2, 10), (3, 5)], today))
    == ""

  releases: List<(time.Day, Messages)> = each(
    [(1, 10), (2, 10), (2, 5)],
    [(1, 10), (2, 10), (4, 5)],
    [(1, 10), (2, 15)],
    [(1, 10), (3, 10)],
    [(1, 9), (2, 11)],
    [(2, 10), (1, 10)],
    [(1, 20)],
  )
  expect broken_by(before, 48h, state => state.set_releases(releases, today))
    .contains("dated today")
  expect broken_by(State {}, 48h, state => state.set_releases([(2, 5)], today))
    .contains("dated today")
}

fn State.edit_part(edit self, change: fn(edit Part)) { expect @parts.update(part_key, change) }

test "a batch keeps its place and terms, and a call is dated today" {
  expect broken(state => state.edit_part(part => { part.place = "2" })).contains("keeps its place")
  expect broken(state => state.edit_part(part => { part.terms.is_urgent = true })).contains("terms")

  for day in [undated, march(2), march(3), march(4)] {
    rule =
      broken_by(sample_state(), 48h, state => state.edit_part(part => { part.called_on = day }))
    expect rule
      == if day == march(3) {
        ""
      } else {
        "a batch keeps its place and terms, and a call is dated today"
      }
  }
}

test "a batch keeps its last day, and nothing is permitted after it" {
  var before = sample_state()
  terms = Terms { last_day: each(none, sent_on, march(2), sent_on.plus_days(-1)) }
  before.parts.put(("acme", "b", "gmail"), Part { place: "b", portion: Portion(100), terms })
  is_late = terms.last_day is some(day) and day < sent_on
  expect broken_by(before, 23h, state => state.send("b", 1, sampled: 0))
    == if is_late { "nothing is permitted after its last day" } else { "" }

  expect broken(state => state.edit_part(part => { part.terms.last_day = march(9) }))
    .contains("terms")
}

test "no batch is stored or permitted more without a call" {
  var before = State {}
  if each(false, true) { before.set_releases([], sent_on) }
  rule = broken_by(before, 48h, state => {
    state.set_releases([(3, 5)], march(3))
    state.edit_part(part => { part.called_on = sent_on })
  })

  expect rule.contains("a call is dated today")
}

test "calls begin on the day of the first start, for good" {
  expect broken(state => state.begin_calls(sent_on)) == ""
  expect broken(state => state.begin_calls(march(2))).contains("set once")

  before = State { calls_began: sent_on }
  expect broken_by(before, 24h, state => state.begin_calls(march(2))) == ""
  expect broken_by(before, 24h, state => { state.calls_began = each(none, some(march(2))) })
    .contains("set once")
}

test "feedback is counted once, on the day it was sent" {
  next_day = march(2)
  expect broken(state => state.add_report(:complaint, next_day)).contains("the day its message")
  expect broken(state => state.add_report(:complaint, sent_on)).contains("a day's complaints")
  expect broken(state => state.add_report(:bounce, sent_on)).contains("a day's bounces")

  for complaints in [1, 2] {
    rule = broken(state => {
      state.add_report(:complaint, sent_on)
      state.edit_tally(tally => { tally.complaints = complaints })
    })

    expect rule.is_empty() == (complaints == 1)
  }
}

test "a report is for a message that went, under its own kind, and is kept for good" {
  complaint = Report { kind: :complaint, counted_in: day_key }
  key: ReportKey = each(
    ("acme", "a", "gmail", 61, "complaint"),
    ("acme", "b", "gmail", 1, "complaint"),
    ("acme", "a", "gmail", 1, "bounce"),
  )
  expect broken(state => state.reports.put(key, complaint)).contains("saved once")

  var before = sample_state()
  before.add_report(:complaint, sent_on)
  before.edit_tally(tally => { tally.complaints = 1 })
  expect broken_by(
    before,
    1h,
    state => state.reports.remove(("acme", "a", "gmail", 1, "complaint")),
  ).contains("saved once")
  expect broken_by(before, 1h, state => state.edit_tally(tally => { tally.complaints = 0 }))
    .contains("a day's complaints")
}

test "a rise takes a day that's old, large, clean and unused" {
  expect broken_by(sample_state(), 96h, state => state.move_to(2, :raised)) == ""
  expect broken_by(sample_state(), 96h - 1ms, state => state.move_to(2, :raised, since: 4))
    .contains("each rise")
  expect broken_by(sample_state(), 96h, state => state.move_to(3, :raised)).contains("each rise")
  expect broken_by(sample_state(), 96h, state => state.move_to(2, :pending)).contains("each rise")

  good = Tally { sent: 60, sampled: 60 }
  for spoiled in [
    Tally { ..good, sampled: 49 },
    Tally { ..good, bounces: 2 },
    Tally { ..good, complaints: 1 },
    Tally { ..good, verdict: :raised },
  ] {
    var before = sample_state()
    before.tallies.put(day_key, spoiled)
    expect broken_by(before, 96h, state => state.move_to(2, :raised)).contains("each rise")
  }
}

test "a day that has earned a rise gets it, and no day is judged early" {
  expect broken_by(sample_state(), 96h, state => state.give_verdict(:held)).contains("is held only")
  expect broken_by(sample_state(), 96h, state => state.give_verdict(:raised)).contains("left lower")

  var before = sample_state()
  match each(0..4) {
    0 => before.edit_tally(tally => { tally.complaints = 1 })
    1 => before.standings.put(("acme", "gmail"), Standing { since: march(2) })
    2 => before.impose_probation()
    else => {
      before.standings.put(("acme", "gmail"), Standing { rung: ladder.top_rung })
      before.tallies.put(day_key, Tally { sent: 1_000_000, sampled: 1_000_000 })
    }
  }

  expect broken_by(before, 96h, state => state.give_verdict(:held)) == ""
  expect broken_by(before, 96h - 1ms, state => state.give_verdict(:held)).contains("is held only")
}

test "a day from before the latest move earns no rise" {
  var before = sample_state()
  for (since, rule) in [(1, ""), (2, "each rise is for a day of large, old and clean batches")] {
    before.standings.put(("acme", "gmail"), Standing { since: march(since) })
    expect broken_by(before, 96h, state => state.move_to(2, :raised)) == rule
  }
}

test "a rise sets aside the days before it, a fall its own day too, and none comes back" {
  expect broken_by(sample_state(), 96h, state => state.move_to(2, :raised, since: 4))
    .contains("aside")
  expect broken(state => state.fall_to(0, since: 2)) == ""
  expect broken(state => state.fall_to(0, since: 1)).contains("aside")

  var before = sample_state()
  before.standings.put(("acme", "gmail"), Standing { since: march(6) })
  expect broken_by(before, 1h, state => state.fall_to(0, since: 5)).contains("aside")
  expect broken_by(before, 1h, state => state.standings.remove(("acme", "gmail"))).contains("aside")
}

test "a move doesn't keep the days after it from earning a rise" {
  expect broken(state => state.fall_to(0, since: 3)).contains("aside")
  expect broken_by(sample_state(), 96h, state => state.move_to(2, :raised, since: 6))
    .contains("aside")
}

test "a day lowers an allowance only once" {
  expect broken(state => state.fall_to(0)) == ""

  var before = sample_state()
  before.edit_tally(tally => { tally.verdict = :lowered })
  expect broken_by(before, 1h, state => state.move_to(0, :lowered, since: 2)).contains("each fall")
  expect broken_by(before, 1h, state => state.move_to(1, :held)).contains("verdict")
}

test "a day is lowered when it reaches a threshold, and not before" {
  (sent, kind, threshold) =
    each((60, Kind.bounce, 5), (1001, :bounce, 51), (60, :complaint, 2), (1001, :complaint, 4))
  var before = State {}
  before.standings.put(("acme", "gmail"), Standing { rung: 5 })
  sending.add_batch(edit before, "acme", "a", Map.of_pairs([("gmail", sent)]), "1", sent_on)

  (count, is_lowered) = (each(threshold - 1, threshold), each(false, true))
  rule = broken_by(before, 1h, state => {
    state.add_feedback(kind, count)
    if is_lowered { state.move_to(4, :lowered, since: 2) }
  })

  is_right = is_lowered == (count == threshold)
  expect rule == if is_right { "" } else { "a day is lowered just when feedback makes it bad" }
}

test "a bad day costs one rung, or two if it had earned one, and stops at the lowest" {
  (rung, verdict, owed) =
    each((5, Verdict.pending, 4), (5, :held, 4), (5, :raised, 3), (1, :raised, 0), (0, :pending, 0))
  var before = sample_state()
  before.move_to(rung, verdict, since: 1)
  for lower in 0..=rung {
    rule = broken_by(before, 1h, state => state.fall_to(lower))
    if lower < owed { expect rule.contains("left lower") }
    if lower == owed { expect rule == "" }
    if lower > owed { expect rule.contains("costs a rung") }
  }
}

test "a bad day on the lowest rung still has to set the earlier days aside" {
  var before = sample_state()
  before.standings.put(("acme", "gmail"), Standing { rung: 0 })
  rule = broken_by(before, 1h, state => {
    state.add_feedback(:complaint, 2)
    state.give_verdict(:lowered)
  })

  expect rule.contains("costs a rung")
}

test "a bad day lowers no other sender or provider" {
  other: (Text, Text) = each(("acme", "yahoo"), ("other", "gmail"))
  rule = broken(state => {
    state.fall_to(0)
    state.standings.put(other, Standing { rung: 0, since: march(2), moved_by: sent_on })
  })

  expect rule.contains("each fall")
}

test "a mailer can't impose probation, and nobody climbs while on it" {
  expect broken(state => state.impose_probation()).contains("only a reviewer")

  var before = sample_state()
  before.impose_probation()
  expect broken_by(before, 96h, state => state.move_to(2, :raised)).contains("nobody climbs")
}

test "new history follows the entries that were saved under the store's ids" {
  var state = State {}
  decisions = List.filled_by(12, i => Decision { by: "{i}", at: Moment.epoch(), reason: "a" })
  entries = decisions.map(decision => Entry.probation_lifted(decision))
  state.history.insert(("acme", "f".repeat(32)), entries[0])
  for entry in entries[1..] { state.add_to_history("acme", entry) }
  expect state.history.all().values() == entries
}

test "one provider's mail can't be counted at another, to get past its allowance" {
  other: DayKey = each(("acme", "yahoo", sent_on), ("other", "gmail", sent_on))
  rule = broken(state => {
    for batch in ["b", "c"] { state.send(batch, 40, sampled: 40) }
    state.tallies.put(day_key, Tally { sent: 100, sampled: 100 })
    state.tallies.put(other, Tally { sent: 40, sampled: 40 })
  })

  expect rule == "each provider's mail is that of its own batches"
}

test "a rung that one provider doesn't have to lose isn't taken at another" {
  var before = sample_state()
  sending.add_batch(edit before, "acme", "b", Map.of_pairs([("yahoo", 60)]), "2", sent_on)
  before.standings.put(("acme", "gmail"), Standing { rung: 5 })
  before.standings.put(("acme", "yahoo"), Standing { rung: 0 })
  complaints =
    [1, 2].map(message => feedback.Event { provider: "yahoo", message, kind: :complaint })
  for (rung, expected) in [(4, ""), (3, "each ladder moves by what its own days are worth")] {
    rule = broken_by(before, 1h, state => {
      _ = feedback.record_all(edit state, "acme", "b", complaints, sent_on.start_of_day())
      state.fall_to(rung)
    })

    expect rule == expected
  }
}
