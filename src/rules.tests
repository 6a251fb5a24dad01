// Helpers for the tests in rules/, which break each rule on purpose. The routes never do, so
// nothing else would notice if a rule were weakened or removed.
import ./portion { Portion }
import ./samples { ask_for, march }
import ./sending
import ./state { Decision, Report, Sender }

const sent_on = march(1)
const day_key: DayKey = ("acme", "gmail", sent_on)
const part_key: PartKey = ("acme", "a", "gmail")

// A sender that has sent 60 messages, in one batch.
fn sample_state() -> State {
  var state = State {}
  state.senders.insert("acme", Sender { joined_at: Moment.epoch() })
  sending.add_batch(edit state, "acme", "a", ask_for(60), "1", sent_on)
  state
}

// The name of the first rule that a mailer's edit breaks, or "" if it breaks none. `age` is the
// time since `sent_on` began.
fn broken_by(before: State, age: Duration, make_edit: fn(edit State)) -> Text {
  var after = copy before
  var tx = saved_state.fake_tx("mailer:mta", sent_on.start_of_day() + age, access.mailer_role)
  make_edit(edit after)
  saved_state.run_rules(before, after, edit tx)
  tx.broken_rule?.text() else ""
}

fn broken(make_edit: fn(edit State)) -> Text { broken_by(sample_state(), 1h, make_edit) }

fn State.edit_tally(edit self, change: fn(edit Tally)) { expect @tallies.update(day_key, change) }

fn State.edit_part(edit self, change: fn(edit Part)) { expect @parts.update(part_key, change) }

// Has a batch of 100 send `messages` more on `sent_on`, and adds `sampled` to that day's sample.
fn State.send(edit self, batch: Str, messages: Messages, sampled: Int) {
  var part = @parts.get(("acme", batch, "gmail")) else Part { place: batch, portion: Portion(100) }
  part.portion.release(sent_on, messages)
  part.called_on = sent_on
  @parts.put(("acme", batch, "gmail"), part)
  @edit_tally(tally => {
    tally.sent += messages
    tally.sampled += sampled
  })
}

// Gives batch "a" these releases, as days in March and messages, and counts any more in `today`.
fn State.set_releases(edit self, releases: [(time.Day, Messages)], today: Date) {
  var portion = Portion(60)
  for (day, messages) in releases { portion.release(march(day), messages) }
  added = portion.permitted - (@parts.get(part_key)?.portion.permitted else 0)
  @parts.put(part_key, Part { place: "1", portion, called_on: today })
  if added > 0 {
    @tallies.put(("acme", "gmail", today), Tally { sent: added })
  }
}

fn State.add_report(edit self, kind: Kind, day: Date, message: Messages = 1) {
  @reports.put(("acme", "a", "gmail", message, kind.name), Report {
    kind,
    counted_in: ("acme", "gmail", day),
  })
}

fn State.impose_probation(edit self) {
  probation = Decision { by: "reviewer:rita", at: Moment.epoch(), reason: "spam" }
  @senders.put("acme", Sender { joined_at: Moment.epoch(), probation })
}
