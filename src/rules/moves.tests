import ../feedback
import ../samples { ask_for, march }
import ../sending

fn State.move_to(edit self, rung: ladder.Rung, verdict: ladder.Verdict, since: time.Day = 5) {
  @standings.put(("acme", "gmail"), Standing { rung, since: march(since), moved_by: sent_on })
  @give_verdict(verdict)
}

fn State.give_verdict(edit self, verdict: Verdict) {
  @edit_tally(tally => { tally.verdict = verdict })
}

// Reports and counts feedback about the first `count` messages.
fn State.add_feedback(edit self, kind: Kind, count: Int) {
  for message in 1..=count { @add_report(kind, sent_on, message) }
  @edit_tally(tally => match kind {
    :bounce => tally.bounces += count
    :complaint => tally.complaints += count
  })
}

// Makes the day bad, and moves the sender for it.
fn State.fall_to(edit self, rung: ladder.Rung, since: time.Day = 2) {
  @add_feedback(:complaint, 2)
  @move_to(rung, :lowered, since)
}

test "a rise takes a day that's old, large, clean and unused" {
  expect broken_by(sample_state(), 96h, state => state.move_to(2, :raised)) == ""
  expect broken_by(sample_state(), 96h - 1ms, state => state.move_to(2, :raised, since: 4))
    .contains("each rise")
  expect broken_by(sample_state(), 96h, state => state.move_to(3, :raised)).contains("each rise")
  expect broken_by(sample_state(), 96h, state => state.move_to(2, :pending)).contains("each rise")

  good = Tally { sent: 60, sampled: 60 }
  for spoiled in [
    Tally { ..good, sampled: 49 },
    Tally { ..good, bounces: 2 },
    Tally { ..good, complaints: 1 },
    Tally { ..good, verdict: :raised },
  ] {
    var before = sample_state()
    before.tallies.put(day_key, spoiled)
    expect broken_by(before, 96h, state => state.move_to(2, :raised)).contains("each rise")
  }
}

test "a day that has earned a rise gets it, and no day is judged early" {
  expect broken_by(sample_state(), 96h, state => state.give_verdict(:held)).contains("is held only")
  expect broken_by(sample_state(), 96h, state => state.give_verdict(:raised)).contains("left lower")

  var before = sample_state()
  match each(0..4) {
    0 => before.edit_tally(tally => { tally.complaints = 1 })
    1 => before.standings.put(("acme", "gmail"), Standing { since: march(2) })
    2 => before.impose_probation()
    else => {
      before.standings.put(("acme", "gmail"), Standing { rung: ladder.top_rung })
      before.tallies.put(day_key, Tally { sent: 1_000_000, sampled: 1_000_000 })
    }
  }

  expect broken_by(before, 96h, state => state.give_verdict(:held)) == ""
  expect broken_by(before, 96h - 1ms, state => state.give_verdict(:held)).contains("is held only")
}

test "nobody climbs while on probation" {
  var before = sample_state()
  before.impose_probation()
  expect broken_by(before, 96h, state => state.move_to(2, :raised)).contains("nobody climbs")
}

test "a day from before the latest move earns no rise" {
  var before = sample_state()
  for (since, rule) in [(1, ""), (2, "each rise is for a day of large, old and clean batches")] {
    before.standings.put(("acme", "gmail"), Standing { since: march(since) })
    expect broken_by(before, 96h, state => state.move_to(2, :raised)) == rule
  }
}

test "a rise sets aside the days before it, a fall its own day too, and none comes back" {
  expect broken_by(sample_state(), 96h, state => state.move_to(2, :raised, since: 4))
    .contains("aside")
  expect broken(state => state.fall_to(0, since: 2)) == ""
  expect broken(state => state.fall_to(0, since: 1)).contains("aside")

  var before = sample_state()
  before.standings.put(("acme", "gmail"), Standing { since: march(6) })
  expect broken_by(before, 1h, state => state.fall_to(0, since: 5)).contains("aside")
  expect broken_by(before, 1h, state => state.standings.remove(("acme", "gmail"))).contains("aside")
}

test "a move doesn't keep the days after it from earning a rise" {
  expect broken(state => state.fall_to(0, since: 3)).contains("aside")
  expect broken_by(sample_state(), 96h, state => state.move_to(2, :raised, since: 6))
    .contains("aside")
}

test "a day lowers an allowance only once" {
  expect broken(state => state.fall_to(0)) == ""

  var before = sample_state()
  before.edit_tally(tally => { tally.verdict = :lowered })
  expect broken_by(before, 1h, state => state.move_to(0, :lowered, since: 2)).contains("each fall")
  expect broken_by(before, 1h, state => state.move_to(1, :held)).contains("verdict")
}

test "a day is lowered when it reaches a threshold, and not before" {
  (sent, kind, threshold) =
    each((60, Kind.bounce, 5), (1001, :bounce, 51), (60, :complaint, 2), (1001, :complaint, 4))
  var before = State {}
  before.standings.put(("acme", "gmail"), Standing { rung: 5 })
  sending.add_batch(edit before, "acme", "a", ask_for(sent), "1", sent_on)

  (count, is_lowered) = (each(threshold - 1, threshold), each(false, true))
  rule = broken_by(before, 1h, state => {
    state.add_feedback(kind, count)
    if is_lowered { state.move_to(4, :lowered, since: 2) }
  })

  is_right = is_lowered == (count == threshold)
  expect rule == if is_right { "" } else { "a day is lowered just when feedback makes it bad" }
}

test "a bad day costs one rung, or two if it had earned one, and stops at the lowest" {
  (rung, verdict, owed) =
    each((5, Verdict.pending, 4), (5, :held, 4), (5, :raised, 3), (1, :raised, 0), (0, :pending, 0))
  var before = sample_state()
  before.move_to(rung, verdict, since: 1)
  for lower in 0..=rung {
    rule = broken_by(before, 1h, state => state.fall_to(lower))
    if lower < owed { expect rule.contains("left lower") }
    if lower == owed { expect rule == "" }
    if lower > owed { expect rule.contains("costs a rung") }
  }
}

test "a bad day on the lowest rung still has to set the earlier days aside" {
  var before = sample_state()
  before.standings.put(("acme", "gmail"), Standing { rung: 0 })
  rule = broken_by(before, 1h, state => {
    state.add_feedback(:complaint, 2)
    state.give_verdict(:lowered)
  })

  expect rule.contains("costs a rung")
}

test "a bad day lowers no other sender or provider" {
  other: (Text, Text) = each(("acme", "yahoo"), ("other", "gmail"))
  rule = broken(state => {
    state.fall_to(0)
    state.standings.put(other, Standing { rung: 0, since: march(2), moved_by: sent_on })
  })

  expect rule.contains("each fall")
}

test "a rung that one provider doesn't have to lose isn't taken at another" {
  var before = sample_state()
  sending.add_batch(edit before, "acme", "b", ask_for(60, "yahoo"), "2", sent_on)
  before.standings.put(("acme", "gmail"), Standing { rung: 5 })
  before.standings.put(("acme", "yahoo"), Standing { rung: 0 })
  complaints =
    [1, 2].map(message => feedback.Event { provider: "yahoo", message, kind: :complaint })
  for (rung, expected) in [(4, ""), (3, "each ladder moves by what its own days are worth")] {
    rule = broken_by(before, 1h, state => {
      _ = feedback.record_all(edit state, "acme", "b", complaints, sent_on.start_of_day())
      state.fall_to(rung)
    })

    expect rule == expected
  }
}
