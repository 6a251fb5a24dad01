// Makes a data folder in DATA in which the senders rung-0 to rung-13 are on those rungs at the
// providers p0 to p19. A script can't move the built server's clock, to let them climb there.
import server/rules
import server/saved_state
import server/saved_state_disk
import server/store
import /src/ladder { Standing, top_rung }

type Seed { standings: store.Table<(Text, Text), Standing> = store.Table() }
Seed is store.Tables

Seed is saved_state.Stored {
  fn rules(_before: Seed, _after: Seed, edit _tx: saved_state.Tx) {}
}

fn main() {
  database = saved_state.Database<Seed>.new()
  with saved_state.Store = saved_state_disk.open(database) {
    database.change(rules.no_caller(), (state, _) => {
      for rung in 0..=top_rung {
        for provider in 0..20 {
          state.standings.put(("rung-{rung}", "p{provider}"), Standing { rung })
        }
      }
    })
  }
}
