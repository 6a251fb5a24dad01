// Decides what becomes of an ask: it makes a new batch, repeats the one that has its name, corrects
// a canceled one, or is refused.
import error
import time { Date }
import server/saved_state { Tx }
import ./rules { has_equal_totals }
import ./sending
import ./state { Ask, PartKey, Replaced, State }

// A correction makes a new batch too.
pub type Outcome = new_batch | retry

// Carries out an ask, or fails with the first refusal that applies. The last of those is a full
// queue, in `add_batch`. A change that fails saves nothing, so a canceled batch then stays.
pub fn accept(edit state: State, edit tx: Tx, sender: Str, batch: Str, ask: Ask) -> Outcome {
  if not state.senders.has(sender) { fail error.not_found() }

  // A retry uses no more of the allowance, and stays one after a cancel or the last day.
  earlier = state.ask_of(sender, batch)
  if earlier == some(ask) { return :retry }
  if state.was_replaced(sender, batch, ask) { fail ask_was_replaced() }

  free_name(edit state, sender, batch)
  if earlier is some(canceled) {
    state.replaced.insert((sender, batch, canceled.key()), Replaced {})
  }

  today = time.date(tx.now)
  if ask.terms.final_day() < today { fail error.bad_request("That last day has passed.") }
  sending.add_batch(edit state, sender, batch, ask, tx.new_id(), today)
  :new_batch
}

// Fails with 409 unless this ask made the batch that now has the name. Its reply is read after it's
// accepted, and a correction may have the name by then, above all if it's a repeat under an
// idempotency key, which skips `accept`.
pub fn check_still_current(state: State, sender: Str, batch: Str, ask: Ask) {
  if state.ask_of(sender, batch) != some(ask) { fail ask_was_replaced() }
}

// Removes the batch that has this name, if any, so that a corrected one can have it. Fails with 409
// unless it's canceled and was permitted nothing.
fn free_name(edit state: State, sender: Str, batch: Str) {
  claim succeeds == every provider: Text {
    if (old state).parts.row((sender, batch, provider)) is some(part) {
      part.is_canceled and part.portion.permitted == 0
    }
  }

  // Nothing is left of it at any provider, and no other batch is touched.
  claim if succeeds {
    every key: PartKey {
      state.parts.row(key)
        == if key.0 == sender and key.1 == batch { none } else { (old state).parts.row(key) }
    }
  }

  claim every today: Date { has_equal_totals(old state, state, today) }

  keys = state.parts.keys_in(:under((sender, batch)))
  for at, key in keys {
    invariant every done in 0..at {
      state.parts.row(keys[done]) is none
        and (old state).parts.row(keys[done]) is some(was)
        and was.is_replaceable()
    }

    invariant every other: PartKey {
      state.parts.row(other) == (old state).parts.row(other)
        or (state.parts.row(other) is none and other.0 == sender and other.1 == batch)
    }

    part = state.parts.get(key) else panic("this key was just listed")
    if not part.is_canceled {
      fail batch_exists("A different batch already has that name.")
    }

    if not part.is_replaceable() {
      fail batch_exists(
        "The canceled batch keeps that name, to take feedback on the mail that it was permitted."
      )
    }

    state.parts.remove(key)
  }
}

fn ask_was_replaced() -> error.Error {
  batch_exists("A correction has replaced that ask. To ask for it again, use a new name.")
}

fn batch_exists(why: error.Sentence) -> error.Error { error.conflict(why, code: "batch_exists") }
