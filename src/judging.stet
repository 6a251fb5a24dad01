// Applies the ladder's rules to the stored tallies and standings.
import server/http
import server/jobs
import server/saved_state { Tx }
import ./ladder { Tally }
import ./state { database, DayKey, State }

pub fn add_job(edit router: http.Router<Text>) {
  router.background(
    () => jobs.when_due(database, state => state.tallies.times(it => it.to_judge), judge)
  )
}

// Gives a day its one chance of a rise, once it's old enough.
fn judge(edit state: State, edit tx: Tx, key: DayKey) {
  (sender, provider, day) = key
  if tx.now < ladder.judged_at(day) { return }  // The clock was just set back.

  tally = state.tally(sender, provider, day)
  is_on_probation = state.is_on_probation(sender)
  higher = ladder.rise(state.standing(sender, provider), day, tally, is_on_probation, tx.now)
    else return state.tallies.put(key, Tally { ..tally, verdict: :held })

  state.standings.put((sender, provider), higher)
  state.tallies.put(key, Tally { ..tally, verdict: :raised })
}

// A fall doesn't wait for the day to be old enough, since more feedback could only make it worse.
pub fn lower_if_bad(edit state: State, edit tx: Tx, key: DayKey) {
  (sender, provider, day) = key
  tally = state.tally(sender, provider, day)
  lower = ladder.fall(state.standing(sender, provider), day, tally, tx.now) else return
  state.standings.put((sender, provider), lower)
  state.tallies.put(key, Tally { ..tally, verdict: :lowered })
}
