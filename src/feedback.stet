// Ties each bounce and complaint to the message that caused it.
import json { Json }
import time
import ./judging
import ./names { Name }
import ./portion { Messages }
import ./rules {
  fared_badly, has_counted_reports, has_equal_totals, has_fair_falls, has_paid, sets_days_aside,
  worth,
}
import ./state { DayKey, Kind, Report, ReportKey, State }

pub data Event is Json { provider: Name, message: Messages, kind: Kind }

pub type Outcome = counted | duplicate | not_sent
pub Outcome is Json

// No mail has been sent, and each standing that has moved names a day that's newly lowered.
spec fn has_only_lowered(before: State, after: State, now: Moment) -> Bool {
  keeps_tallies = every key: DayKey {
    (was, tally) = (before.tally_at(key), after.tally_at(key))
    tally.sent == was.sent
      and tally.sampled == was.sampled
      and tally.urgent == was.urgent
      and (tally.verdict == was.verdict or tally.verdict == :lowered)
  }

  keeps_tallies and every sender: Text, provider: Text {
    (was, standing) = (before.standing(sender, provider), after.standing(sender, provider))
    has_fallen = standing.rung <= was.rung
      and sets_days_aside(was, standing, now)
      and standing.moved_by is some(day)
      and before.tally_at((sender, provider, day)).verdict != :lowered
      and after.tally_at((sender, provider, day)).verdict == :lowered
    standing == was or has_fallen
  }
}

// Just the days that feedback has made bad are newly lowered, and each has cost its provider's
// rungs.
spec fn has_lowered_bad_days(before: State, after: State, now: Moment) -> Bool {
  every key: DayKey {
    (was, tally) = (before.tally_at(key), after.tally_at(key))
    has_feedback = tally.bounces != was.bounces or tally.complaints != was.complaints
    cost = worth(was.verdict) - worth(tally.verdict)
    tally.bounces >= was.bounces
      and tally.complaints >= was.complaints
      and (was.verdict == :lowered
        or (tally.verdict == :lowered) == (has_feedback and fared_badly(tally)))
      and (cost <= 0
        or has_paid(before.standing(key.0, key.1), after.standing(key.0, key.1), cost, now))
  }
}

// No report has changed, and each new one names the day that its message was sent.
spec fn has_tied_reports(before: State, after: State) -> Bool {
  identical(after.parts, before.parts) and every key: ReportKey {
    (sender, batch, provider, message, kind) = key
    is_tied = after.reports.row(key) is some(report)
      and before.parts.row((sender, batch, provider)) is some(part)
      and part.portion.day_of(message) is some(day)
      and report.kind.name == kind
      and report.counted_in == (sender, provider, day)
    after.reports.row(key) == before.reports.row(key)
      or (before.reports.row(key) is none and is_tied)
  }
}

// The event has a report, unless its message never went.
spec fn is_kept(state: State, sender: Str, batch: Str, event: Event) -> Bool {
  permitted = state.parts.row((sender, batch, event.provider))?.portion.permitted else 0
  report = state.reports.row((sender, batch, event.provider, event.message, event.kind.name))
  event.message > permitted or report is not none
}

pub fn record_all(
  edit state: State,
  sender: Str,
  batch: Str,
  events: [Event],
  now: Moment,
) -> List<Outcome> {
  // No event of a request is lost or left unanswered.
  claim every at in 0..events.size { is_kept(state, sender, batch, events[at]) }
  claim result.size == events.size

  claim has_only_lowered(old state, state, now)
  claim has_lowered_bad_days(old state, state, now)
  claim has_fair_falls(old state, state)
  claim has_tied_reports(old state, state)
  claim has_equal_totals(old state, state, time.date(now))
  claim has_counted_reports(old state, state, :bounce)
  claim has_counted_reports(old state, state, :complaint)

  var outcomes = List<Outcome>()
  for event in events {
    invariant has_only_lowered(old state, state, now)
    invariant has_lowered_bad_days(old state, state, now)

    outcomes.push(record(edit state, sender, batch, event, now))
  }

  outcomes
}

// Counts an event against the day that its message was sent, unless it's been counted already.
fn record(edit state: State, sender: Str, batch: Str, event: Event, now: Moment) -> Outcome {
  spec id = (sender, batch, event.provider, event.message, event.kind.name)
  spec permitted = (old state).parts.row((sender, batch, event.provider))?.portion.permitted else 0
  claim (result == :not_sent) == (event.message > permitted)
  claim (result == :counted) == (event.message <= permitted and (old state).reports.row(id) is none)
  claim if result == :counted { state.reports.row(id) is not none }

  // Only the day that a new report names gets another bounce or complaint, and it gets just one.
  claim every day: DayKey {
    (was, tally) = ((old state).tally_at(day), state.tally_at(day))
    is_charged = result == :counted and state.reports.row(id)?.counted_in == some(day)
    tally.bounces - was.bounces == (if is_charged and event.kind == :bounce { 1 } else { 0 })
      and tally.complaints - was.complaints
        == (if is_charged and event.kind == :complaint { 1 } else { 0 })
  }

  // Only a newly lowered day moves a standing: its own provider's, by exactly what the day costs.
  claim every name: Text, provider: Text {
    (was, standing) = ((old state).standing(name, provider), state.standing(name, provider))
    standing == was
      or (name == sender
        and provider == event.provider
        and standing.moved_by is some(day)
        and (old state).tally_at((name, provider, day)).verdict != :lowered
        and standing.rung
          == max(was.rung - 1 - worth((old state).tally_at((name, provider, day)).verdict), 0))
  }

  claim has_only_lowered(old state, state, now)
  claim has_lowered_bad_days(old state, state, now)
  claim has_fair_falls(old state, state)
  claim has_tied_reports(old state, state)
  claim has_equal_totals(old state, state, time.date(now))
  claim has_counted_reports(old state, state, :bounce)
  claim has_counted_reports(old state, state, :complaint)

  Event { provider, message, kind } = event
  part = state.parts.get((sender, batch, provider)) else return :not_sent
  day = part.portion.day_of(message) else return :not_sent
  key: ReportKey = (sender, batch, provider, message, kind.name)
  if state.reports.has(key) { return :duplicate }

  var tally = state.tally(sender, provider, day)
  match kind {
    :bounce => tally.bounces += 1
    :complaint => tally.complaints += 1
  }

  state.reports.insert(key, Report { kind, counted_in: (sender, provider, day) })
  state.tallies.put((sender, provider, day), tally)
  judging.lower_if_bad(edit state, (sender, provider, day), now)
  :counted
}
