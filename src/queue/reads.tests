// Every other writer waits for a change, so its cost mustn't grow with the queue. Each of these
// tests breaks the reads of the batches that a change has no need of.
import system { FakeDisk }
import tasks
import time
import server/rules
import server/saved_state
import server/saved_state_disk
import ../portion { Count, Messages }
import ../samples { ask_for }
import ../sending
import ../state { database, Ask, ReservePercent, Sender, State, Terms }

with Fs, Disk, FileInfo, FileControl = FakeDisk.new()

// The sender acme, in a store of its own. Each method that takes a batch makes one change, and
// returns what that batch has been permitted by then.
type Acme { opened: saved_state_disk.OpenStore<State> }

fn Acme.new(reserve_percent: ReservePercent = 0) -> Acme {
  var opened = saved_state_disk.open_in(database, "data")
  with saved_state.Store = edit opened {
    database.change(rules.no_caller(), (state, tx) => {
      state.senders.insert("acme", Sender { joined_at: tx.now, reserve_percent })
    })
  }

  Acme { opened }
}

// From now on, a read fails if it's of a batch that has "unreadable" in its name.
fn Acme.break_reads(edit self) { @opened.fail_reads("unreadable") }

type Change = ask(Ask) | release | cancel

// The batch's name is its place in the queue too.
fn Acme.change(edit self, batch: Str, change: Change) -> Count {
  with saved_state.Store = edit @opened {
    database.change(rules.no_caller(), (state, tx) => {
      today = time.date(tx.now)
      match change {
        :ask(ask) => sending.add_batch(edit state, "acme", batch, ask, batch, today)
        :release => sending.release_batch(edit state, "acme", batch, today)
        :cancel => sending.cancel_batch(edit state, "acme", batch)
      }

      state.parts.get(("acme", batch, "gmail"))?.portion.permitted else panic("no such batch")
    })
  }
}

fn Acme.ask(edit self, batch: Str, size: Messages, terms: Terms = Terms {}) -> Count {
  @change(batch, :ask(ask_for(size, terms: terms)))
}

fn Acme.release(edit self, batch: Str) -> Count { @change(batch, :release) }
fn Acme.cancel(edit self, batch: Str) -> Count { @change(batch, :cancel) }

test "a change reads no other batch that's too far back to go today" {
  var acme = Acme()
  for batch in ["a", "b", "c", "d-unreadable", "e"] { _ = acme.ask(batch, 70) }
  acme.break_reads()
  is_next_day = each(false, true)
  if is_next_day { _ = tasks.sleep(24h) }

  expect acme.ask("f", 70) == 0
  for (batch, today, next_day) in [("e", 0, 0), ("c", 0, 60), ("b", 30, 70)] {
    expect acme.release(batch) == if is_next_day { next_day } else { today }
  }

  expect acme.cancel("f") == 0
}

test "a change reads no other batch of a kind that has no room left today" {
  var acme = Acme(reserve_percent: each(0, 20))
  _ = acme.ask("a-unreadable", 101)
  acme.break_reads()
  expect acme.ask("b", 1) == 0 and acme.release("b") == 0
}

test "a change reads no other batch that's dormant" {
  var acme = Acme()
  for batch in ["a-unreadable", "b", "c-unreadable"] { _ = acme.ask(batch, 170) }
  acme.break_reads()
  _ = tasks.sleep(96h)
  expect acme.ask("d", 70) == 70 and acme.release("b") == 30
}

test "a change reads no other batch that has expired, even one that was called since" {
  var acme = Acme()
  last_day = time.date(Clock.now())
  _ = acme.ask("a-unreadable", 170, Terms { last_day })
  _ = acme.ask("b-unreadable", 170, Terms { is_urgent: true, last_day })
  _ = tasks.sleep(24h)
  _ = acme.release("a-unreadable")
  acme.break_reads()
  expect acme.ask("c", 170) == 100
}

test "a change for urgent mail reads no ordinary batch" {
  var acme = Acme()
  _ = acme.ask("a-unreadable", 1_000)
  acme.break_reads()
  _ = tasks.sleep(24h)
  expect acme.ask("b", 130, Terms { is_urgent: true }) == 100
}
