// Ties each bounce and complaint to the message that caused it.
import json { Json }
import ./judging
import ./names { Name }
import ./portion { Messages }
import ./state { DayKey, Kind, Report, ReportKey, State }

pub data Event is Json { provider: Name, message: Messages, kind: Kind }

pub type Outcome = counted | duplicate | not_sent
pub Outcome is Json

// No mail has been sent, and each standing that has moved names a day that's newly lowered.
spec fn has_only_lowered(before: State, after: State) -> Bool {
  keeps_tallies = every key: DayKey {
    (was, tally) = (before.tally_at(key), after.tally_at(key))
    tally.sent == was.sent and (tally.verdict == was.verdict or tally.verdict == :lowered)
  }

  keeps_tallies and every sender: Text, provider: Text {
    (was, standing) = (before.standing(sender, provider), after.standing(sender, provider))
    has_fallen = standing.rung <= was.rung
      and standing.moved_by is some(day)
      and before.tally_at((sender, provider, day)).verdict != :lowered
      and after.tally_at((sender, provider, day)).verdict == :lowered
    standing == was or has_fallen
  }
}

pub fn record_all(
  edit state: State,
  sender: Str,
  batch: Str,
  events: [Event],
  now: Moment,
) -> List<Outcome> {
  var outcomes = List<Outcome>()
  for event in events {
    invariant has_only_lowered(old state, state)

    outcomes.push(record(edit state, sender, batch, event, now))
  }

  outcomes
}

// Counts an event against the day that its message was sent, unless it's been counted already.
fn record(edit state: State, sender: Str, batch: Str, event: Event, now: Moment) -> Outcome {
  spec id = (sender, batch, event.provider, event.message, event.kind.name)
  claim if result == :counted {
    (old state).reports.row(id) is none and state.reports.row(id) is not none
  }

  // Only the day that a new report names gets another bounce or complaint, and it gets just one.
  claim every day: DayKey {
    (was, tally) = ((old state).tally_at(day), state.tally_at(day))
    is_charged = result == :counted and state.reports.row(id)?.counted_in == some(day)
    tally.bounces - was.bounces == (if is_charged and event.kind == :bounce { 1 } else { 0 })
      and tally.complaints - was.complaints
        == (if is_charged and event.kind == :complaint { 1 } else { 0 })
  }

  claim has_only_lowered(old state, state)

  Event { provider, message, kind } = event
  part = state.parts.get((sender, batch, provider)) else return :not_sent
  day = part.portion.day_of(message) else return :not_sent
  key: ReportKey = (sender, batch, provider, message, kind.name)
  if state.reports.has(key) { return :duplicate }

  var tally = state.tally(sender, provider, day)
  match kind {
    :bounce => tally.bounces += 1
    :complaint => tally.complaints += 1
  }

  state.reports.insert(key, Report { kind, counted_in: (sender, provider, day) })
  state.tallies.put((sender, provider, day), tally)
  judging.lower_if_bad(edit state, (sender, provider, day), now)
  :counted
}
