// Applies the ladder's rules to the stored tallies and standings.
import server/saved_state { Tx }
import ./ladder { Tally }
import ./state { DayKey, State }

// A fall doesn't wait for the day to be old enough, since more feedback could only make it worse.
pub fn lower_if_bad(edit state: State, edit tx: Tx, key: DayKey) {
  (sender, provider, day) = key
  tally = state.tally(sender, provider, day)
  lower = ladder.fall(state.standing(sender, provider), day, tally, tx.now) else return
  state.standings.put((sender, provider), lower)
  state.tallies.put(key, Tally { ..tally, verdict: :lowered })
}
