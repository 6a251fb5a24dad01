import system { FakeDisk }
import server/rules
import server/saved_state
import server/saved_state_disk
import ./state { database }

with Fs, Disk, FileInfo, FileControl = FakeDisk.new()

fn march(day: time.Day) -> Date { Date { year: 2027, month: 3, day } }

// The batch's name is its place in the queue too.
fn State.ask(edit self, batch: Str, size: Messages, today: Date) {
  add_batch(edit self, "acme", batch, Map.of_pairs([("gmail", size)]), batch, today)
}

// Every other writer waits for a change, so its cost mustn't grow with the queue.
test "a change reads no other batch that's too far back to go today" {
  var opened = saved_state_disk.open_in(database, "data")
  with saved_state.Store = edit opened {
    for batch in ["a", "b", "c", "d-unreadable", "e"] {
      database.change(rules.no_caller(), (state, _) => state.ask(batch, 70, march(1)))
    }
  }

  opened.fail_reads("unreadable")
  (write, batch, today) = (each(0..3), each("b", "c", "e"), march(each(1, 2)))
  with saved_state.Store = edit opened {
    database.change(rules.no_caller(), (state, _) => match write {
      0 => state.ask("f", 70, today)
      1 => release_batch(edit state, "acme", batch, today)
      else => cancel_batch(edit state, "acme", batch)
    })
  }
}
