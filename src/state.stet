// The stored data, and the rules that every change to it has to follow.
import time { Date }
import server/saved_state { Tx }
import server/store
import ./ladder { Allowance, Standing, Tally }
import ./portion { Count, Portion }

pub data Sender { joined_at: Moment }

// A batch has a part for each of its providers. `place` orders it among the sender's other batches.
pub data Part { place: Text, portion: Portion, is_canceled: Bool = false }

// How many of its messages are in line to be sent. A canceled batch's stay deferred for good.
pub fn Part.waiting(self) -> Count {
  if @is_canceled { 0 } else { @portion.deferred }
}

pub type PartKey = (Text, Text, Text)  // sender, batch and provider
pub type DayKey = (Text, Text, Date)   // sender, provider and the day that the mail was sent

pub data PartIndexes { queue: store.Index<(Text, Text, Text)> }

pub PartIndexes is store.Indexes<PartKey, Part> {
  fn add_keys(edit self, key: PartKey, part: Part) {
    (sender, _, provider) = key
    if part.waiting() > 0 { @queue.add((sender, provider, part.place)) }
  }
}

pub type State {
  pub senders: store.Table<Text, Sender> = store.Table(),
  pub parts: store.Table<PartKey, Part, store.OnDisk, PartIndexes> = store.Table(),
  pub tallies: store.Table<DayKey, Tally, store.OnDisk> = store.Table(),
}

pub State is store.Tables

pub const database = saved_state.Database<State>.new()

pub fn State.tally(self, sender: Str, provider: Str, day: Date) -> Tally {
  @tallies.get((sender, provider, day)) else Tally {}
}

pub fn State.allowance(self, _sender: Str, _provider: Str) -> Allowance {
  ladder.allowance(Standing {}.rung, false)
}

pub State is saved_state.Stored {
  fn rules(before: State, after: State, edit tx: Tx) {
    // A new table won't compile until it's listed here.
    State { senders, parts, tallies } = after
    today = time.date(tx.now)

    senders_stay = senders.all_changes(before.senders, (_, _, sender) => sender is not none)
    kept_senders_stay = tx.keeps_rule("a sender is never removed", senders_stay)
    proved require kept_senders_stay

    // Portion's own claim says that the permitted and deferred messages add up to this whole.
    whole_is_fixed = parts.all_changes(before.parts, (_, old_part, new_part) => {
      was = old_part?.portion else return true
      new_part is some(part)
        and part.portion.whole == was.whole
        and part.portion.permitted >= was.permitted
    })

    kept_whole_is_fixed =
      tx.keeps_rule("a batch keeps its size and what was permitted", whole_is_fixed)
    proved require kept_whole_is_fixed

    is_counted = parts.all_changes(before.parts, ((sender, _, provider), old_part, new_part) => {
      permitted = (new_part?.portion.permitted else 0) - (old_part?.portion.permitted else 0)
      permitted
        == after.tally(sender, provider, today).sent - before.tally(sender, provider, today).sent
    })

    tx.guard_rule("what's permitted is counted in today's mail", is_counted)

    within_allowance = tallies.all_changes(
      before.tallies,
      ((sender, provider, day), old_tally, new_tally) => {
        (was, sent) = (old_tally?.sent else 0, new_tally?.sent else 0)
        sent == was or (day == today and was < sent <= before.allowance(sender, provider))
      },
    )
    tx.guard_rule("a day's mail stays within the allowance", within_allowance)
  }
}
