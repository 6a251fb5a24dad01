// The stored data, and the rules that every change to it has to follow.
import server/saved_state { Tx }
import server/store

pub data Sender { joined_at: Moment }

pub type State { pub senders: store.Table<Text, Sender> = store.Table() }
pub State is store.Tables

pub const database = saved_state.Database<State>.new()

pub State is saved_state.Stored {
  fn rules(before: State, after: State, edit tx: Tx) {
    // A new table won't compile until it's listed here.
    State { senders } = after

    senders_stay = senders.all_changes(before.senders, (_, _, sender) => sender is not none)
    kept_senders_stay = tx.keeps_rule("a sender is never removed", senders_stay)
    proved require kept_senders_stay
  }
}
