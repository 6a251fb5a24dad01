// Starts the server on data that was saved before calls were recorded.
import server/rules
import server/saved_state
import server/saved_state_disk
import server/scenarios { day, kill, move_clock, start }
import server/store
import ./main
import ./portion { Portion }
import ./scenes { ask, is_refused, pass, release_batch, split }
import ./state { PartKey, Sender }

data OldPart { place: Text, portion: Portion, is_canceled: Bool = false }

type OldState {
  senders: store.Table<Text, Sender> = store.Table(),
  parts: store.Table<PartKey, OldPart, store.OnDisk> = store.Table(),
}

OldState is store.Tables

OldState is saved_state.Stored {
  fn rules(_before: OldState, _after: OldState, edit _tx: saved_state.Tx) {}
}

fn save_old_batch() {
  database = saved_state.Database<OldState>.new()
  with saved_state.Store = saved_state_disk.open(database) {
    database.change(rules.no_caller(), (state, tx) => {
      state.senders.insert("acme", Sender { joined_at: tx.now })
      state.parts.insert(("acme", "old", "gmail"), OldPart {
        place: tx.new_id(),
        portion: Portion(10_000),
      })
    })
  }
}

fn either_build() -> u8 {
  if Env.args().is_empty() { return main.main() }
  save_old_batch() catch e { panic("couldn't save the old data: {e}") }
  0
}

test "an older batch counts as called on the day that this version first runs" with scenarios {
  scenarios.run(either_build, autostart: false, settings: scenes.staff_settings(), () => {
    expect scenarios.start_command("old").wait_for_exit(10s) == 0
    move_clock(day * 30)
    start([])
    expect split(ask("new", 60)) == (0, 60)

    kill()
    move_clock(day * 3)
    start([])
    expect split(release_batch("new")) == (0, 60)
    pass(day)
    expect split(release_batch("new")) == (60, 0)
    expect split(release_batch("old")) == (40, 9_960)
  })
}

test "an older batch is ordinary, with no last day" with scenarios {
  scenarios.run(either_build, autostart: false, settings: scenes.staff_settings(), () => {
    expect scenarios.start_command("old").wait_for_exit(10s) == 0
    start([])
    again = ask("old", 10_000)
    expect again.status() == 200 and again.body.contains(`"urgent":false,"last_day":null`)
    expect scenes.queue() == `[{"batch":"old","messages":10000,"dormant":false,"urgent":false}]`
    expect split(ask("reset", 1, is_urgent: true)) == (1, 0)
    expect split(release_batch("old")) == (99, 9_901)
  })
}

test "an older batch counts toward the limits of ordinary mail alone" with scenarios {
  scenarios.run(either_build, autostart: false, settings: scenes.staff_settings(), () => {
    expect scenarios.start_command("old").wait_for_exit(10s) == 0
    start([])
    for i in 0..9 { expect ask("news-{i}", 10_000_000).status() == 201 }
    expect is_refused(ask("more", 9_990_001), "queue_full")
    expect ask("more", 9_990_000).status() == 201

    for i in 0..10 {
      expect ask("alert-{i}", 10_000_000, is_urgent: true).status() == 201
    }

    expect is_refused(ask("codes", 101, is_urgent: true), "queue_full")
    expect ask("codes", 100, is_urgent: true).status() == 201
  })
}
