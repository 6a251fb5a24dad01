// Applies the ladder's rules to the stored tallies and standings.
import time
import server/http
import server/jobs
import ./ladder { Standing, Tally }
import ./state { database, DayKey, Entry, Move, State }

pub fn add_job(edit router: http.Router<Text>) {
  router.background(
    () => jobs.when_due(
      database,
      state => state.tallies.times(it => it.to_judge),
      (state, tx, key) => judge(edit state, key, tx.now),
    )
  )
}

// Gives a day its one chance of a rise, once it's old enough.
fn judge(edit state: State, key: DayKey, now: Moment) {
  (sender, provider, day) = key
  if now < ladder.judged_at(day) { return }  // The clock was just set back.

  tally = state.tally(sender, provider, day)
  if tally.verdict != :pending { panic("only a pending day is due") }

  is_on_probation = state.is_on_probation(sender)
  higher = ladder.rise(state.standing(sender, provider), day, tally, is_on_probation, now)
    else return state.tallies.put(key, Tally { ..tally, verdict: :held })

  // Other senders' days can delay the job, so the exact time would tell of their mail.
  move_to(edit state, key, higher, at: time.date(now).start_of_day())
  state.tallies.put(key, Tally { ..tally, verdict: :raised })
}

// A fall doesn't wait for the day to be old enough, since more feedback could only make it worse.
pub fn lower_if_bad(edit state: State, key: DayKey, now: Moment) {
  (sender, provider, day) = key
  tally = state.tally(sender, provider, day)
  lower = ladder.fall(state.standing(sender, provider), day, tally, now) else return
  move_to(edit state, key, lower, at: now)
  state.tallies.put(key, Tally { ..tally, verdict: :lowered })
}

// Saves the standing that a day has led to, and records why. A fall from the lowest rung is
// recorded too, though it goes nowhere.
fn move_to(edit state: State, key: DayKey, standing: Standing, at: Moment) {
  (sender, provider, day) = key
  from = ladder.allowance(state.standing(sender, provider).rung, is_on_probation: false)
  to = ladder.allowance(standing.rung, is_on_probation: false)
  move = Move { at, provider, day, from, to }
  entry: Entry = if to > from { :raised(move) } else { :lowered(move) }
  state.add_to_history(sender, entry)
  state.standings.put((sender, provider), standing)
}
