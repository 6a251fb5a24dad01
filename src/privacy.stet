// Proves that a sender can't learn of another's rows by being let in or refused, or from the
// replies that look rows up by key. Nothing calls this code. A proof can't compare two walks over a
// table that has changed, so the lists and the batches are left to privacy.tests.
import error
import time { Date }
import ./access
import ./ladder { Standing, Tally }
import ./portion { Messages }
import ./sender_routes { SenderReply }
import ./standing_routes { StandingReply }
import ./state { Entry, Part, Replaced, Report, Sender, State }

// A row of any table, with the rest of its key after the sender's name.
pub type Row =
  | sender(Sender)
  | standing(provider: Text, Standing)
  | part(batch: Text, provider: Text, Part)
  | tally(provider: Text, day: Date, Tally)
  | report(batch: Text, provider: Text, message: Messages, kind: Text, Report)
  | entry(id: Text, Entry)
  | replaced(batch: Text, ask: Text)

fn put_row(edit state: State, owner: Str, take row: Row) {
  match take row {
    :sender(sender) => state.senders.put(owner, sender)
    :standing(provider, standing) => state.standings.put((owner, provider), standing)
    :part(batch, provider, part) => state.parts.put((owner, batch, provider), part)
    :tally(provider, day, tally) => state.tallies.put((owner, provider, day), tally)
    :report(batch, provider, message, kind, report) =>
      state.reports.put((owner, batch, provider, message, kind), report)
    :entry(id, entry) => state.history.put((owner, id), entry)
    :replaced(batch, ask) => state.replaced.put((owner, batch, ask), Replaced {})
  }
}

type Outcome = replied(SenderReply, StandingReply) | refused(error.Error)

// What the key of `reader` is told about `sender`, and about its standing at `provider`.
fn outcome(state: State, reader: Str, sender: Str, provider: Str, today: Date) -> Outcome {
  {
    access.check_viewer(state, "sender:{reader}", access.sender_role, sender)
    Outcome.replied(
      sender_routes.look_up(state, sender),
      standing_routes.describe(state, sender, provider, today),
    )
  } catch refusal {
    :refused(refusal)
  }
}

// Adding or changing any row of another sender makes no difference, whoever the reader asks about.
pub fn another_sender_changes_no_reply(
  edit state: State,
  reader: Str,
  sender: Str,
  provider: Str,
  today: Date,
  owner: Str,
  take row: Row,
) -> ProofOnly<Bool> fails nothing {
  claim result

  if owner == reader { return proof_only(true) }
  before = outcome(state, reader, sender, provider, today)
  put_row(edit state, owner, row)
  after = outcome(state, reader, sender, provider, today)
  proof_only(identical(before, after))
}
