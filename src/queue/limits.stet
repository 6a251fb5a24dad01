// Limits how much of a sender's mail may wait at a provider. Each kind has its own limits.
import error
import time { Date }
import server/store
import ../state { PartKey, State }
import ./queue { PartIndexes }

// A batch's schedule takes a walk through its providers' queues, so their length is limited.
const max_waiting_batches = 1_000

// The most messages of one kind that a sender may have waiting at one provider.
pub const max_waiting_messages = 100_000_000

data Load { batches: Int = 0, messages: Int = 0 }

fn Load.is_too_much(self) -> Bool {
  @batches > max_waiting_batches or @messages > max_waiting_messages
}

// Adds the totals that an index keeps for one key, which takes no walk.
inline fn Load.add<I: store.SavedKey>(
  edit self,
  state: State,
  index: pure fn(PartIndexes) -> store.Index<I>,
  key: I,
) {
  @batches += state.parts.count_by(index, key)
  @messages += state.parts.sum_by(index, key)
}

// Fails with 409 if this new part has overfilled its queue with mail of its kind.
pub fn check(state: State, key: PartKey, today: Date) {
  (sender, _, provider) = key
  part = state.parts.get(key) else panic("the caller has just stored this part")
  is_urgent = part.terms.is_urgent
  var load = Load {}
  load.add(state, it => it.backlog, (sender, provider, is_urgent))
  if not load.is_too_much() { return }

  // A queue can be over its limits already, if the clock was set back to before some mail expired.
  if part.portion.deferred == 0 { return }

  expired = expired_load(state, sender, provider, is_urgent, today)
  waiting = Load {
    batches: load.batches - expired.batches,
    messages: load.messages - expired.messages,
  }

  if waiting.is_too_much() {
    fail error.conflict("Too much of this sender's mail is already waiting.", code: "queue_full")
  }
}

// Expired mail piles up for good, and other writers wait for this. So it adds up whole years, then
// this year's months and this month's days.
fn expired_load(state: State, sender: Str, provider: Str, is_urgent: Bool, today: Date) -> Load {
  var load = Load {}
  rows = state.parts.all_by(it => it.final_day).under((sender, provider))
  [oldest] = rows.before((sender, provider, today)).limit(1).values() else return load

  for year in oldest.terms.final_day().year..today.year {
    load.add(state, it => it.last_year, (sender, provider, year, is_urgent))
  }

  for month in 1..today.month {
    load.add(state, it => it.last_month, (sender, provider, today.year, month, is_urgent))
  }

  for day in 1..today.day {
    load.add(state, it => it.final_day, (sender, provider, today.with_day(day), is_urgent))
  }

  load
}
