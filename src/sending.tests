import system { FakeDisk }
import tasks
import server/rules
import server/saved_state
import server/saved_state_disk
import ./dates { march }
import ./state { database, Sender }

with Fs, Disk, FileInfo, FileControl = FakeDisk.new()

// The batch's name is its place in the queue too.
fn State.ask(edit self, batch: Str, size: Messages, today: Date, terms: Terms = Terms {}) {
  add_batch(edit self, "acme", batch, Map.of_pairs([("gmail", size)]), batch, today, terms)
}

// Every other writer waits for a change, so its cost mustn't grow with the queue.
test "a change reads no other batch that's too far back to go today" {
  var opened = saved_state_disk.open_in(database, "data")
  with saved_state.Store = edit opened {
    for batch in ["a", "b", "c", "d-unreadable", "e"] {
      database.change(rules.no_caller(), (state, tx) => state.ask(batch, 70, time.date(tx.now)))
    }
  }

  opened.fail_reads("unreadable")
  is_next_day = each(false, true)
  if is_next_day { _ = tasks.sleep(24h) }
  with saved_state.Store = edit opened {
    database.change(rules.no_caller(), (state, tx) => state.ask("f", 70, time.date(tx.now)))
    for (batch, today, next_day) in [("e", 0, 0), ("c", 0, 60), ("b", 30, 70)] {
      permitted = database.change(rules.no_caller(), (state, tx) => {
        release_batch(edit state, "acme", batch, time.date(tx.now))
        state.parts.get(("acme", batch, "gmail"))?.portion.permitted
      })

      expect permitted == some(if is_next_day { next_day } else { today })
    }

    database.change(rules.no_caller(), (state, _) => cancel_batch(edit state, "acme", "f"))
  }
}

test "a change reads no other batch of a kind that has no room left today" {
  reserve_percent = each(0, 20)
  var opened = saved_state_disk.open_in(database, "data")
  with saved_state.Store = edit opened {
    database.change(rules.no_caller(), (state, tx) => {
      state.senders.insert("acme", Sender { joined_at: tx.now, reserve_percent })
    })

    database.change(rules.no_caller(), (state, tx) => {
      state.ask("a-unreadable", 101, time.date(tx.now))
    })
  }

  opened.fail_reads("unreadable")
  with saved_state.Store = edit opened {
    permitted = database.change(rules.no_caller(), (state, tx) => {
      state.ask("b", 1, time.date(tx.now))
      release_batch(edit state, "acme", "b", time.date(tx.now))
      state.parts.get(("acme", "b", "gmail"))?.portion.permitted
    })

    expect permitted == some(0)
  }
}

test "a release calls a batch at all of its providers, even if it permits nothing" {
  var state = State {}
  (first, second) = (march(1), march(2))
  state.ask("a", 1_000, first)
  add_batch(edit state, "acme", "b", Map.of_pairs([("gmail", 10), ("yahoo", 10)]), "b", first)
  release_batch(edit state, "acme", "b", second)
  expect state.parts.all().values().map(part => (part.portion.permitted, part.called_on))
    == [(100, first), (0, second), (10, second)]
}

test "a change reads no other batch that's dormant" {
  var opened = saved_state_disk.open_in(database, "data")
  with saved_state.Store = edit opened {
    for batch in ["a-unreadable", "b", "c-unreadable"] {
      database.change(rules.no_caller(), (state, tx) => state.ask(batch, 170, time.date(tx.now)))
    }
  }

  opened.fail_reads("unreadable")
  _ = tasks.sleep(96h)
  with saved_state.Store = edit opened {
    database.change(rules.no_caller(), (state, tx) => state.ask("d", 70, time.date(tx.now)))
    permitted = database.change(rules.no_caller(), (state, tx) => {
      release_batch(edit state, "acme", "b", time.date(tx.now))
      state.parts.get(("acme", "b", "gmail"))?.portion.permitted
    })

    expect permitted == some(30)
  }
}

test "a change reads no other batch that has expired, even one that was called since" {
  var opened = saved_state_disk.open_in(database, "data")
  with saved_state.Store = edit opened {
    for batch, is_urgent in Map.of_pairs([("a-unreadable", false), ("b-unreadable", true)]) {
      database.change(rules.no_caller(), (state, tx) => {
        today = time.date(tx.now)
        state.ask(batch, 170, today, Terms { is_urgent, last_day: today })
      })
    }

    _ = tasks.sleep(24h)
    database.change(rules.no_caller(), (state, tx) => {
      release_batch(edit state, "acme", "a-unreadable", time.date(tx.now))
    })
  }

  opened.fail_reads("unreadable")
  with saved_state.Store = edit opened {
    permitted = database.change(rules.no_caller(), (state, tx) => {
      state.ask("c", 170, time.date(tx.now))
      state.parts.get(("acme", "c", "gmail"))?.portion.permitted
    })

    expect permitted == some(100)
  }
}

test "a change for urgent mail reads no ordinary batch" {
  var opened = saved_state_disk.open_in(database, "data")
  with saved_state.Store = edit opened {
    database.change(rules.no_caller(), (state, tx) => {
      state.ask("a-unreadable", 1_000, time.date(tx.now))
    })
  }

  opened.fail_reads("unreadable")
  _ = tasks.sleep(24h)
  with saved_state.Store = edit opened {
    permitted = database.change(rules.no_caller(), (state, tx) => {
      state.ask("b", 130, time.date(tx.now), Terms { is_urgent: true })
      state.parts.get(("acme", "b", "gmail"))?.portion.permitted
    })

    expect permitted == some(100)
  }
}

test "a batch that was saved with no call counts as called on the day that calls began" {
  var state = State {}
  saved = Part { place: "a", portion: Portion(1_000) }
  state.parts.insert(("acme", "a", "gmail"), saved)
  state.begin_calls(march(10))

  (day, is_dormant) = each((10, false), (13, false), (14, true))
  today = march(day)
  state.begin_calls(today)
  state.ask("b", 60, today)
  expect parts_of(state, "acme", "b").get("gmail")?.portion.permitted
    == some(if is_dormant { 60 } else { 0 })
  expect queue(state, "acme", "gmail", today)[0]
    == Waiting { batch: "a", messages: 1_000, dormant: is_dormant, urgent: false }

  release_batch(edit state, "acme", "a", today)
  expect queue(state, "acme", "gmail", today)[0] == Waiting {
    batch: "a",
    messages: if is_dormant { 960 } else { 900 },
    dormant: false,
    urgent: false,
  }
}
