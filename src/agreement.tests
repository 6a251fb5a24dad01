// Takes the same steps on the server and on a plain model, and compares all that a sender can read.
// Each sender has a model of its own, which the other's steps never touch.
import codec
import json { Json }
import sha256
import time { Date }
import server/scenarios { Reply, day, kill, start }
import ./model {
  Accepted, Ask, Day, Entry, Model, Provider, Release, Split, Standing, Waiting, batch_name, date,
}
import ./scenes { SentEvent, mailer, pass, reviewer, with_server }

with scenarios

// These are on each side of the sizes at which the rules change.
table BatchSize | messages: Int {
  tiny          | 1
  too_small     | 24
  just_sampled  | 25
  half          | 50
  full          | 100
  over          | 130
  large         | 600
}

// One name is the start of the other, and both use the same names for their batches.
type Sender = acme | acme2

type Pick = Int where 0 <= it <= 7
type Percent = Int where 0 <= it <= 50
type Few = Int where 1 <= it <= 6

// Feedback about `count` messages in a row.
data Burst { provider: Provider, first: BatchSize, count: Few, is_bounce: Bool }

// A last day is given in days from the ask.
data Terms { is_urgent: Bool = false, last_day: Pick? = none }

type Action =
  | ask(Provider, BatchSize, Terms)
  | ask_both(gmail: BatchSize, yahoo: BatchSize, terms: Terms)
  | retry(Pick)
  | retry_late(Pick)
  | repeat_under_key(Pick)
  | ask_again(Pick, Provider, BatchSize, Terms)
  | cancel_and_ask_again(Pick, Provider, BatchSize, Terms)
  | release(Pick)
  | cancel(Pick)
  | report(Pick, Burst)
  | report_several(Pick, Burst, Burst, Burst)
  | toggle_probation
  | set_reserve(Percent)

type Step = by_acme(Action) | by_acme2(Action) | by_both(Action) | wait(days: Few) | crash
type Steps = List<Step> where 10 <= it.size <= 30

fn act(edit model: Model, sender: Sender, action: Action) {
  batches = "/senders/{sender.name}/batches"
  match action {
    :ask(provider, size, terms) =>
      ask(edit model, sender, model.batches, new_ask(model, [(provider, size)], terms))
    :ask_both(gmail, yahoo, terms) => {
      asked = new_ask(model, [(:yahoo, yahoo), (:gmail, gmail)], terms)
      ask(edit model, sender, model.batches, asked)
    }
    :retry(pick) => {
      batch = pick % model.batches
      ask(edit model, sender, batch, model.ask_of(batch))
    }
    :retry_late(pick) => {
      Accepted { batch, asked, .. } = latest_but(model, pick)
      ask(edit model, sender, batch, asked)
    }
    :repeat_under_key(pick) => {
      first = latest_but(model, pick)
      reply = post_ask(sender, first.batch, first.asked, has_key: true)
      expect reply.status() == model.repeat(first)
      if reply.status() != 409 { compare_batch(model, first.batch, reply) }
    }
    :ask_again(pick, provider, size, terms) =>
      ask(edit model, sender, pick % model.batches, new_ask(model, [(provider, size)], terms))
    :cancel_and_ask_again(pick, provider, size, terms) => {
      act(edit model, sender, :cancel(pick))
      return act(edit model, sender, :ask_again(pick, provider, size, terms))
    }
    :release(pick) => {
      batch = pick % model.batches
      model.release(batch)
      compare_batch(model, batch, mailer().post("{batches}/{batch_name(batch)}/release", ""))
    }
    :cancel(pick) => {
      batch = pick % model.batches
      model.cancel(batch)
      compare_batch(model, batch, mailer().post("{batches}/{batch_name(batch)}/cancel", ""))
    }
    :report(pick, burst) => report(edit model, sender, pick % model.batches, [burst])
    :report_several(pick, first, second, third) =>
      report(edit model, sender, pick % model.batches, [first, second, third])
    :toggle_probation => {
      path =
        "/senders/{sender.name}/probation/{if model.is_on_probation { "lift" } else { "impose" }}"
      expect reviewer().post(path, `{"reason":"reviewed"}`).status() == 200
      model.toggle_probation()
    }
    :set_reserve(percent) => {
      expect scenes.set_reserve(percent, sender.name).int_at("reserve_percent") == percent
      model.reserve_percent = percent
    }
  }

  compare(model, sender)
}

// One of the latest asks that made a batch, which a correction may have replaced since.
fn latest_but(model: Model, pick: Pick) -> Accepted {
  model.accepted.reversed()[pick % model.accepted.size]
}

data NewBatch is Json { name: Text, messages: Map<Text, Int>, urgent: Bool, last_day: Date? }

fn new_ask(model: Model, sizes: [(Provider, BatchSize)], terms: Terms) -> Ask {
  Ask {
    sizes: Map.of(sizes, ((provider, size)) => (provider, size.messages)),
    is_urgent: terms.is_urgent,
    last_day: terms.last_day.map(days => model.today + days),
  }
}

// An ask that makes a batch goes under an idempotency key, so that it can be repeated.
fn ask(edit model: Model, sender: Sender, batch: Int, asked: Ask) {
  status = model.ask(batch, asked)
  reply = post_ask(sender, batch, asked, has_key: status == 201)
  expect reply.status() == status
  if status != 409 { compare_batch(model, batch, reply) }
}

fn post_ask(sender: Sender, batch: Int, asked: Ask, has_key: Bool) -> Reply {
  body = json.encode(NewBatch {
    name: batch_name(batch),
    messages: Map.of_pairs(asked.sizes.map((provider, size) => (copy provider.name, size))),
    urgent: asked.is_urgent,
    last_day: asked.last_day.map(it => date(it)),
  })

  key = "{sender.name}-{codec.hex(sha256.sha256(body))}"
  client = if has_key { scenes.under_key(key) } else { mailer() }
  client.post("/senders/{sender.name}/batches", body)
}

fn report(edit model: Model, sender: Sender, batch: Int, bursts: [Burst]) {
  var events = List<SentEvent>(), outcomes = List<Text>()
  for Burst { provider, first, count, is_bounce } in bursts {
    for message in first.messages..first.messages + count {
      kind = if is_bounce { "bounce" } else { "complaint" }
      events.push(SentEvent { provider: provider.name, message, kind })
      outcomes.push(model.report(batch, provider, message, is_bounce))
    }
  }

  path = "/senders/{sender.name}/batches/{batch_name(batch)}/feedback"
  reply = mailer().post(path, json.object().put("events", events).finish())
  expect reply.json_at("outcomes") == json.encode(outcomes)
}

data Run is Json { from: Date, through: Date, per_day: Int }

fn compare_batch(model: Model, batch: Int, reply: Reply) {
  splits = json.decode<Map<Text, Split>>(reply.json_at("providers"))
  for provider in Provider.all {
    expect splits.get(provider.name).map(split => by_day(split)) == model.split(batch, provider)
    if not splits.has(provider.name) { continue }

    runs = json.decode<List<Run>>(reply.json_at("providers.{provider.name}.schedule"))
    expect runs.flat_map(run => run.from.through(run.through).map(it => (it, run.per_day)))
      == model.schedule(batch, provider)
  }
}

// Joins the releases of one day. There may be several, if more room came up in the course of it.
fn by_day(split: Split) -> Split {
  var releases = List<Release>()
  for release in split.releases {
    if edit releases.last() is some(last)
        and last.day == release.day
        and last.last + 1 == release.first {
      last.last = release.last
    } else {
      releases.push(release)
    }
  }

  Split { ..split, releases }
}

fn list_at<T: Json + Owned>(path: Str, field: Str = "items") -> List<T> {
  json.decode<List<T>>(reviewer().get(path).json_at(field))
}

fn compare(model: Model, sender: Sender) {
  path = "/senders/{sender.name}"
  expect list_at<Standing>("{path}/providers") == model.standings()
  expect list_at<Entry>("{path}/history?limit=200") == model.history
  for provider in Provider.all {
    at_provider = "{path}/providers/{provider.name}"
    expect reviewer().get(at_provider).body == json.encode(model.standing(provider))
    expect list_at<Day>("{at_provider}/days") == model.days(provider)
    expect list_at<Waiting>("{at_provider}/queue", "batches") == model.queue(provider)
  }

  for batch in 0..model.batches {
    compare_batch(model, batch, reviewer().get("{path}/batches/{batch_name(batch)}"))
  }
}

// Returns acme's model, as the steps leave it.
fn play(steps: [Step]) -> Model {
  var models = [Model(), Model()]
  for sender in Sender.all {
    expect scenes.register(sender.name).status() == 201
    act(edit models[Int(sender)], sender, :ask(:gmail, :over, Terms {}))
  }

  for step in steps {
    match step {
      :by_acme(action) => act(edit models[0], :acme, action)
      :by_acme2(action) => act(edit models[1], :acme2, action)
      :by_both(action) => for sender in Sender.all { act(edit models[Int(sender)], sender, action) }
      :wait(days) => for _ in 0..days {
        pass(day)
        for edit model in models { model.begin_next_day() }
      }
      :crash => {
        kill()
        start([])
      }
    }

    if step is :wait(_) | :crash {
      for sender in Sender.all { compare(models[Int(sender)], sender) }
    }
  }

  for sender in Sender.all { compare(models[Int(sender)], sender) }
  models[0]
}

test "the server agrees with a model that keeps every message" (steps: Steps) {
  set_time_limit(5m)
  with_server(() => { _ = play(steps) })
}

data Correction { provider: Provider, size: BatchSize, terms: Terms }
type Corrections = List<Correction> where 1 <= it.size <= 4

// Generated steps seldom correct a batch, cancel it again and then retry an earlier ask.
test "they agree when every ask of a run of corrections is retried late" (
  corrections: Corrections,
  is_next_day: Bool,
) {
  set_time_limit(5m)
  var steps: List<Step> = [
    :by_both(:ask(:yahoo, :large, Terms {})),
    :by_both(:ask_both(gmail: :half, yahoo: :large, terms: Terms {})),
  ]

  for Correction { provider, size, terms } in corrections {
    steps.push(:by_acme(:cancel_and_ask_again(2, provider, size, terms)))
  }

  steps.push(if is_next_day { :wait(1) } else { :crash })
  for pick in 0..=corrections.size {
    steps += [:by_acme(:cancel(2)), :by_both(:retry_late(pick)), :by_both(:repeat_under_key(pick))]
  }

  with_server(() => { _ = play(steps) })
}

fn complain(provider: Provider, first: BatchSize) -> Burst {
  Burst { provider, first, count: 2, is_bounce: false }
}

// Generated steps seldom climb this far.
test "they agree when one report makes several days bad, at two providers" {
  steps: List<Step> = [
    :by_both(:cancel(0)),
    :wait(4),
    :by_both(:ask_both(gmail: :large, yahoo: :large, terms: Terms {})),
    :wait(4),
    :by_both(:release(1)),
    :wait(4),
    :by_acme(
      :report_several(1, complain(:gmail, :tiny), complain(:yahoo, :tiny), complain(:yahoo, :over))
    ),
    :wait(4),
  ]

  with_server(() => {
    moves = play(steps).history.first_items(3).map(entry => (entry.provider, entry.from, entry.to))
    expect moves == [
      (some("yahoo"), some(100), some(50)),
      (some("yahoo"), some(500), some(100)),
      (some("gmail"), some(1000), some(250)),
    ]
  })
}

test "they agree when one sender corrects a batch that the other has under the same name" {
  steps: List<Step> = [
    :by_both(:ask(:yahoo, :full, Terms {})),
    :by_both(:ask_both(gmail: :half, yahoo: :half, terms: Terms {})),
    :by_both(:ask(:gmail, :over, Terms {})),
    :by_both(:cancel(2)),
    :by_both(:retry(2)),
    :by_acme(:ask_again(2, :gmail, :too_small, Terms {})),
    :by_acme2(:cancel_and_ask_again(0, :gmail, :tiny, Terms {})),
    :crash,
    :wait(1),
    :by_both(:release(2)),
  ]

  with_server(() => {
    expect play(steps).queue(:gmail).map(it => it.batch) == ["batch-0", "batch-3", "batch-2"]
  })
}
