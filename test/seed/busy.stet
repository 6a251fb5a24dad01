// Adds a sender's standings and queues at the providers p0 to p19 to the data in DATA. A script
// can't move the built server's clock to let it climb, and asking for every batch takes long.
//
//     busy SENDER RUNG MESSAGES URGENT_BATCHES ALL_BATCHES
import time
import server/rules
import server/saved_state
import server/saved_state_disk
import server/store
import /src/ladder { Standing }
import /src/portion { Portion }
import /src/state { Part, PartKey, Terms }

type Seed {
  standings: store.Table<(Text, Text), Standing> = store.Table(),
  parts: store.Table<PartKey, Part, store.OnDisk> = store.Table(),
}

Seed is store.Tables

Seed is saved_state.Stored {
  fn rules(_before: Seed, _after: Seed, edit _tx: saved_state.Tx) {}
}

fn main() {
  args = Env.args()
  sender = args[0].utf8() else panic("a sender's name is text")
  [rung, size, urgent, batches] =
    args[1..].filter_map(arg => arg.to_int()) else panic("four numbers follow the sender")

  database = saved_state.Database<Seed>.new()
  with saved_state.Store = saved_state_disk.open(database) {
    database.change(rules.no_caller(), (state, tx) => {
      providers = List.filled_by(20, number => "p{number}")
      for provider in providers {
        state.standings.insert((sender, provider), Standing { rung })
      }

      for batch in 0..batches {
        part = Part {
          place: tx.new_id(),
          portion: Portion(size),
          called_on: time.date(tx.now),
          terms: Terms { is_urgent: batch < urgent },
        }

        for provider in providers { state.parts.insert((sender, "b{batch}", provider), part) }
      }
    })
  }
}
