// Applies the ladder's rules to the stored tallies and standings.
import server/http
import server/jobs
import server/saved_state { Tx }
import ./ladder { Standing, Tally }
import ./state { database, DayKey, Entry, Move, State }

pub fn add_job(edit router: http.Router<Text>) {
  router.background(
    () => jobs.when_due(database, state => state.tallies.times(it => it.to_judge), judge)
  )
}

// Gives a day its one chance of a rise, once it's old enough.
fn judge(edit state: State, edit tx: Tx, key: DayKey) {
  (sender, provider, day) = key
  if tx.now < ladder.judged_at(day) { return }  // The clock was just set back.

  tally = state.tally(sender, provider, day)
  if tally.verdict != :pending { panic("only a pending day is due") }

  is_on_probation = state.is_on_probation(sender)
  higher = ladder.rise(state.standing(sender, provider), day, tally, is_on_probation, tx.now)
    else return state.tallies.put(key, Tally { ..tally, verdict: :held })

  move_to(edit state, edit tx, key, higher)
  state.tallies.put(key, Tally { ..tally, verdict: :raised })
}

// A fall doesn't wait for the day to be old enough, since more feedback could only make it worse.
pub fn lower_if_bad(edit state: State, edit tx: Tx, key: DayKey) {
  (sender, provider, day) = key
  tally = state.tally(sender, provider, day)
  lower = ladder.fall(state.standing(sender, provider), day, tally, tx.now) else return
  move_to(edit state, edit tx, key, lower)
  state.tallies.put(key, Tally { ..tally, verdict: :lowered })
}

// Saves the standing that a day has led to, and records why. A fall from the lowest rung is
// recorded too, though it goes nowhere.
fn move_to(edit state: State, edit tx: Tx, key: DayKey, standing: Standing) {
  (sender, provider, day) = key
  from = ladder.allowance(state.standing(sender, provider).rung, is_on_probation: false)
  to = ladder.allowance(standing.rung, is_on_probation: false)
  move = Move { at: tx.now, provider, day, from, to }
  entry: Entry = if to > from { :raised(move) } else { :lowered(move) }
  state.history.insert((sender, tx.new_id()), entry)
  state.standings.put((sender, provider), standing)
}
