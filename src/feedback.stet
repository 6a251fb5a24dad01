// Ties each bounce and complaint to the message that caused it.
import json { Json }
import server/saved_state { Tx }
import ./judging
import ./names { Name }
import ./portion { Messages }
import ./state { Kind, Report, ReportKey, State }

pub data Event is Json { provider: Name, message: Messages, kind: Kind }

pub type Outcome = counted | duplicate | not_sent
pub Outcome is Json

// Counts an event against the day that its message was sent, unless it's been counted already.
pub fn record(edit state: State, edit tx: Tx, sender: Str, batch: Str, event: Event) -> Outcome {
  Event { provider, message, kind } = event
  part = state.parts.get((sender, batch, provider)) else return :not_sent
  day = part.portion.day_of(message) else return :not_sent
  key: ReportKey = (sender, batch, provider, message, kind.name)
  if state.reports.has(key) { return :duplicate }

  var tally = state.tally(sender, provider, day)
  match kind {
    :bounce => tally.bounces += 1
    :complaint => tally.complaints += 1
  }

  state.reports.insert(key, Report { kind, counted_in: (sender, provider, day) })
  state.tallies.put((sender, provider, day), tally)
  judging.lower_if_bad(edit state, edit tx, (sender, provider, day))
  :counted
}
