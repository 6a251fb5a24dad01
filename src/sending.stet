// Takes batches in, and lets their mail go as the allowances permit.
import error
import time { Date }
import ./ladder { Standing }
import ./portion { Messages, Portion }
import ./queue/limits
import ./queue/queue
import ./rules {
  has_equal_totals, has_fair_falls, is_sent_in_time, keeps_place_and_dates_calls,
  only_adds_releases, sample_of, spares_reserve, urgent_of,
}
import ./state { Ask, DayKey, Part, PartKey, State, Terms }

// No standing has changed, and no tally except by more mail today within the allowance, of which
// none that's ordinary is from the reserve.
spec fn has_only_sent(before: State, after: State, today: Date) -> Bool {
  keeps_standings = every sender: Text, provider: Text {
    after.standing(sender, provider) == before.standing(sender, provider)
  }

  keeps_standings and every key: DayKey {
    (sender, provider, day) = key
    (was, tally) = (before.tally_at(key), after.tally_at(key))
    allowance = before.allowance(sender, provider)
    tally.bounces == was.bounces
      and tally.complaints == was.complaints
      and tally.verdict == was.verdict
      and after.allowance(sender, provider) == allowance
      and after.reserve(sender, provider) == before.reserve(sender, provider)
      and spares_reserve(was, tally, allowance, before.reserve(sender, provider))
      and (tally.sent == was.sent or (day == today and was.sent < tally.sent <= allowance))
  }
}

spec fn has_dated_releases(before: State, after: State, today: Date) -> Bool {
  every key: PartKey {
    only_adds_releases(before.parts.row(key), after.parts.row(key), today)
      and keeps_place_and_dates_calls(before.parts.row(key), after.parts.row(key), today)
      and is_sent_in_time(before.parts.row(key), after.parts.row(key), today)
  }
}

// Only this batch has sent, and each of today's tallies has grown by its mail and its sample.
spec fn has_counted_batch(
  before: State,
  after: State,
  sender: Str,
  batch: Str,
  today: Date,
) -> Bool {
  keeps_others = every key: PartKey {
    (key.0 == sender and key.1 == batch) or after.parts.row(key) == before.parts.row(key)
  }

  keeps_others and every key: DayKey {
    (was, tally) = (before.tally_at(key), after.tally_at(key))
    (old_part, part) =
      (before.parts.row((sender, batch, key.1)), after.parts.row((sender, batch, key.1)))
    if key.0 == sender and key.2 == today {
      tally.sent - was.sent
          == (part?.portion.permitted else 0) - (old_part?.portion.permitted else 0)
        and tally.urgent - was.urgent == urgent_of(part) - urgent_of(old_part)
        and tally.sampled - was.sampled == sample_of(part, today) - sample_of(old_part, today)
        and (tally.sampled == was.sampled
          or (tally.sampled > was.sampled and tally.sent > was.sent))
    } else {
      tally == was
    }
  }
}

spec fn is_as_asked(stored: Part?, size: Messages, terms: Terms) -> Bool {
  stored is some(part) and part.portion.whole == size and part.terms == terms
}

spec fn is_in_line(stored: Part?, place: Str) -> Bool {
  stored is some(part) and part.place == place and not part.is_canceled
}

// Stores a new batch, and permits as much of it as may go today.
pub fn add_batch(edit state: State, sender: Str, batch: Str, ask: Ask, place: Str, today: Date) {
  // Each part has the whole and the terms that the mailer asked for, and the place that it's given.
  claim if succeeds {
    every provider, size in ask.sizes {
      is_as_asked(state.parts.row((sender, batch, provider)), size, ask.terms)
        and is_in_line(state.parts.row((sender, batch, provider)), place)
    }
  }

  // Nothing is stored for a provider that wasn't asked for.
  claim every provider: Text {
    key = (sender, batch, provider)
    ask.sizes.has(provider) or state.parts.row(key) == (old state).parts.row(key)
  }

  claim has_only_sent(old state, state, today)
  claim has_dated_releases(old state, state, today)
  claim has_counted_batch(old state, state, sender, batch, today)
  claim has_equal_totals(old state, state, today)
  claim has_fair_falls(old state, state)

  for provider, size in ask.sizes {
    invariant every done, asked in ask.sizes {
      stored = state.parts.row((sender, batch, done))
      _rest.has(done) or (is_as_asked(stored, asked, ask.terms) and is_in_line(stored, place))
    }

    invariant has_only_sent(old state, state, today)
    invariant has_dated_releases(old state, state, today)
    invariant has_counted_batch(old state, state, sender, batch, today)
    invariant has_equal_totals(old state, state, today)
    invariant has_fair_falls(old state, state)

    state.parts.insert((sender, batch, provider), Part {
      place,
      portion: Portion(size),
      called_on: today,
      terms: ask.terms,
    })

    if not state.standings.has((sender, provider)) {
      state.standings.insert((sender, provider), Standing {})
    }

    release(edit state, sender, batch, provider, today)
    limits.check(state, (sender, batch, provider), today)
  }
}

// Records a call, and permits as much of a batch's waiting mail as may go today.
pub fn release_batch(edit state: State, sender: Str, batch: Str, today: Date) {
  // One call covers all of its providers, whether or not it permits anything.
  claim every provider: Text {
    if state.parts.row((sender, batch, provider)) is some(part) { part.called_on == today }
  }

  claim has_only_sent(old state, state, today)
  claim has_dated_releases(old state, state, today)
  claim has_counted_batch(old state, state, sender, batch, today)
  claim has_equal_totals(old state, state, today)
  claim has_fair_falls(old state, state)

  keys = state.parts.keys_in(:under((sender, batch)))
  for at, (_, _, provider) in keys {
    invariant every done in 0..at { state.parts.row(keys[done])?.called_on == some(today) }
    invariant every key: PartKey {
      (state.parts.row(key) is none) == ((old state).parts.row(key) is none)
    }

    invariant has_only_sent(old state, state, today)
    invariant has_counted_batch(old state, state, sender, batch, today)

    release(edit state, sender, batch, provider, today)
  }
}

// Takes a batch's waiting mail out of line.
pub fn cancel_batch(edit state: State, sender: Str, batch: Str) {
  for key in state.parts.keys_in(:under((sender, batch))) {
    invariant every today: Date { has_equal_totals(old state, state, today) }

    // Canceling leaves every split and release as it was.
    invariant every other: PartKey {
      state.parts.row(other)?.portion == (old state).parts.row(other)?.portion
    }

    _ = state.parts.update(key, part => { part.is_canceled = true })
  }
}

pub fn check_batch(state: State, sender: Str, batch: Str) {
  if state.parts.count_under((sender, batch)) == 0 { fail error.not_found() }
}

// Records a call, and permits as much of one part's waiting mail as may go today.
fn release(edit state: State, sender: Str, batch: Str, provider: Str, today: Date) {
  claim state.parts.row((sender, batch, provider))?.called_on == some(today)
  claim has_only_sent(old state, state, today)
  claim has_dated_releases(old state, state, today)
  claim has_counted_batch(old state, state, sender, batch, today)
  claim has_equal_totals(old state, state, today)
  claim has_fair_falls(old state, state)

  var part = state.parts.get((sender, batch, provider)) else panic("the caller has found this part")
  if part.called_on != today {
    part.called_on = today
    state.parts.put((sender, batch, provider), part)
  }

  messages = queue.permits_today(state, sender, provider, part, today)
  if messages == 0 { return }

  var tally = state.tally(sender, provider, today)
  tally.add_sent(messages, earlier: part.portion.sent_on(today), part.terms.is_urgent)
  part.portion.release(today, messages)
  state.tallies.put((sender, provider, today), tally)
  state.parts.put((sender, batch, provider), part)
}
