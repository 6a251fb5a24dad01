// A slow, plain version of README.md's rules for one sender. It keeps every message, works out each
// total afresh, and calls none of the server's code. Days count from 0.
import json { Json }
import time { Date }
import ./samples { march }

const ladder: List<Int> = [
  50, 100, 250, 500, 1_000, 2_500, 5_000, 10_000, 25_000, 50_000, 100_000, 250_000, 500_000,
  1_000_000,
]

pub type Provider = gmail | yahoo

// These are read from the server's replies, to compare with the model's.
pub data Release { day: Date, first: Int, last: Int }

pub data Split {
  messages: Int,
  permitted: Int,
  deferred: Int,
  canceled: Bool,
  dormant: Bool,
  expired: Bool,
  unscheduled: Int,
  releases: List<Release>,
}

pub data Standing { provider: Text, rung: Int, allowance: Int, sent_today: Int, reserve: Int }
pub data Day { day: Date, sent: Int, sampled: Int, bounces: Int, complaints: Int, verdict: Text }
pub data Waiting { batch: Text, messages: Int, dormant: Bool, urgent: Bool }

pub data Entry {
  kind: Text,
  provider: Text? = none,
  day: Date? = none,
  from: Int? = none,
  to: Int? = none,
}

pub Split is Json
pub Standing is Json
pub Day is Json
pub Waiting is Json
pub Entry is Json { kind as "type" }

data Message {
  batch: Int,
  number: Int,
  is_urgent: Bool,
  last_day: Int?,
  sent_on: Int? = none,
  is_canceled: Bool = false,
  is_expired: Bool = false,
  is_called_today: Bool = true,
  quiet_days: Int = 0,  // the whole days that have passed with no call
  has_bounced: Bool = false,
  has_complaint: Bool = false,
}

fn Message.is_waiting(self) -> Bool { @sent_on is none and not @is_canceled and not @is_expired }
fn Message.is_dormant(self) -> Bool { @is_waiting() and @quiet_days >= 3 }

// The sender's mail for one provider, and its place on that provider's ladder.
data Lane {
  messages: List<Message> = [],  // in the order that they were asked for
  has_had_batch: Bool = false,
  rung: Int = 1,
  first_day_on_rung: Int = 0,
  raising_days: List<Int> = [],
  lowering_days: List<Int> = [],
}

fn Lane.mail_of(self, day: Int) -> List<Message> {
  @messages.filter(message => message.sent_on == day)
}

pub type Model {
  pub readonly is_on_probation: Bool = false,
  pub readonly batches: Int = 0,
  pub readonly history: List<Entry> = [],      // with the latest first
  pub readonly accepted: List<Accepted> = [],  // every ask that has made a batch, in order
  pub reserve_percent: Int = 0,
  pub readonly today: Int = 0,
  lanes: List<Lane> = [Lane {}, Lane {}],  // by provider
}

pub fn Model.new() -> Model { Model {} }

pub fn batch_name(batch: Int) -> Text { "batch-{batch}" }

pub fn date(day: Int) -> Date { march(1).plus_days(day) else panic("no test is that long") }

fn Model.allowance(self, provider: Provider) -> Int {
  if @is_on_probation { 50 } else { ladder[@lanes[Int(provider)].rung] }
}

fn Model.reserve(self, provider: Provider) -> Int { @allowance(provider) * @reserve_percent / 100 }

// The mail that waits, with the next to go first.
fn Model.line(self, provider: Provider) -> List<Message> {
  waiting = @lanes[Int(provider)].messages.filter(message => message.is_waiting())
  waiting.filter(it => it.is_urgent) + waiting.filter(it => not it.is_urgent)
}

// A day's mail, permitted plus scheduled.
data Load { urgent: Int = 0, ordinary: Int = 0 }

fn Model.has_room(self, provider: Provider, load: Load, is_urgent: Bool) -> Bool {
  kept = if is_urgent { load.urgent } else { max(@reserve(provider), load.urgent) }
  load.ordinary < @allowance(provider) - kept
}

// The day on which each of a batch's messages will go, found by sending the whole queue in turn.
fn Model.planned_days(self, batch: Int, provider: Provider) -> List<Int> {
  sent = @lanes[Int(provider)].mail_of(@today)
  urgent = sent.count(message => message.is_urgent)
  var loads: List<Load> = [Load { urgent, ordinary: sent.size - urgent }]  // from today on
  var days = List<Int>()
  for mail in @line(provider).chunks_by(it => it.batch) {
    if mail[0].is_dormant() and mail[0].batch != batch { continue }
    var at = 0
    for message in mail {
      while not @has_room(provider, loads[at], message.is_urgent) {
        at += 1
        if at == loads.size { loads.push(Load {}) }
      }

      if message.last_day is some(last_day) and @today + at > last_day { continue }
      if message.is_urgent { loads[at].urgent += 1 } else { loads[at].ordinary += 1 }
      if message.batch == batch { days.push(@today + at) }
    }
  }

  days
}

// ## Changes

pub data Ask { sizes: Map<Provider, Int>, is_urgent: Bool, last_day: Int? }
pub data Accepted { batch: Int, asked: Ask, day: Int }

// Returns the reply's status. A name that hasn't been used is `@batches`.
pub fn Model.ask(edit self, batch: Int, asked: Ask) -> Int {
  if batch < @batches and @ask_of(batch) == asked { return 200 }
  if @messages_of(batch).any(it => not it.is_canceled or it.sent_on is not none) { return 409 }

  // No ask makes a batch twice under one name.
  if @accepted.any(it => it.batch == batch and it.asked == asked) { return 409 }
  @accepted.push(Accepted { batch, asked, day: @today })

  for edit lane in @lanes { lane.messages.retain(message => message.batch != batch) }
  Ask { sizes, is_urgent, last_day } = asked
  for provider, size in sizes {
    edit lane = @lanes[Int(provider)]
    lane.has_had_batch = true
    for number in 1..=size {
      lane.messages.push(Message { batch, number, is_urgent, last_day })
    }
  }

  @release(batch)
  if batch == @batches { @batches += 1 }
  201
}

// The status for a repeat under the ask's idempotency key, which lasts a day.
pub fn Model.repeat(self, first: Accepted) -> Int {
  if @ask_of(first.batch) != first.asked { return 409 }
  if first.day == @today { 201 } else { 200 }
}

fn Model.messages_of(self, batch: Int) -> List<Message> {
  @lanes.flat_map(lane => lane.messages.filter(message => message.batch == batch))
}

// The ask that made the batch which now has this name.
pub fn Model.ask_of(self, batch: Int) -> Ask {
  var sizes = Map<Provider, Int>()
  for provider in Provider.all {
    size = @lanes[Int(provider)].messages.count(message => message.batch == batch)
    if size > 0 { sizes[provider] = size }
  }

  Message { is_urgent, last_day, .. } = @messages_of(batch)[0]
  Ask { sizes, is_urgent, last_day }
}

pub fn Model.release(edit self, batch: Int) {
  for provider in Provider.all {
    for edit message in @lanes[Int(provider)].messages {
      if message.batch != batch { continue }
      message.is_called_today = true
      message.quiet_days = 0
    }

    var due = @planned_days(batch, provider).count(day => day == @today)
    for edit message in @lanes[Int(provider)].messages {
      if due == 0 or message.batch != batch or not message.is_waiting() { continue }
      message.sent_on = @today
      due -= 1
    }
  }
}

pub fn Model.cancel(edit self, batch: Int) {
  for edit lane in @lanes {
    for edit message in lane.messages {
      if message.batch == batch { message.is_canceled = true }
    }
  }
}

pub fn Model.toggle_probation(edit self) {
  @is_on_probation = not @is_on_probation
  kind = if @is_on_probation { "probation_imposed" } else { "probation_lifted" }
  @history.insert(0, Entry { kind })
}

pub fn Model.report(
  edit self,
  batch: Int,
  provider: Provider,
  number: Int,
  is_bounce: Bool,
) -> Text {
  edit lane = @lanes[Int(provider)]
  at = lane.messages.find_where(it => it.batch == batch and it.number == number)
    else return "not_sent"
  edit message = lane.messages[at]
  day = message.sent_on else return "not_sent"
  edit is_reported = if is_bounce { message.has_bounced } else { message.has_complaint }
  if is_reported { return "duplicate" }
  is_reported = true

  if is_bad(lane.mail_of(day)) and not lane.lowering_days.has(day) {
    lane.lowering_days.push(day)
    lane.first_day_on_rung = @today + 1
    rung = max(lane.rung - 1 - lane.raising_days.count(it => it == day), 0)
    @move("lowered", provider, day, rung)
  }

  "counted"
}

pub fn Model.begin_next_day(edit self) {
  for edit lane in @lanes {
    for edit message in lane.messages {
      if not message.is_called_today { message.quiet_days += 1 }
      message.is_called_today = false
      if message.last_day == @today and message.is_waiting() { message.is_expired = true }
    }
  }

  @today += 1
  day = @today - 4
  for provider in Provider.all {
    edit lane = @lanes[Int(provider)]
    if @is_on_probation or day < lane.first_day_on_rung or lane.rung == ladder.size - 1 { continue }
    if earns_rise(lane.mail_of(day), ladder[lane.rung]) {
      lane.raising_days.push(day)
      lane.first_day_on_rung = @today
      rung = lane.rung + 1
      @move("raised", provider, day, rung)
    }
  }
}

fn Model.move(edit self, kind: Str, provider: Provider, day: Int, rung: Int) {
  (from, to) = (ladder[@lanes[Int(provider)].rung], ladder[rung])
  @history.insert(0, Entry { kind, provider: provider.name, day: date(day), from, to })
  @lanes[Int(provider)].rung = rung
}

fn is_bad(mail: [Message]) -> Bool {
  (bounces, complaints) = (mail.count(it => it.has_bounced), mail.count(it => it.has_complaint))
  bounces >= max(5, (mail.size * 5).ceil_div(100))
    or complaints >= max(2, (mail.size * 3).ceil_div(1000))
}

// A batch's messages are next to each other.
fn sample_of(mail: [Message]) -> Int {
  mail.chunks_by(it => it.batch).sum(batch => if batch.size >= 25 { batch.size } else { 0 })
}

fn earns_rise(mail: [Message], allowance: Int) -> Bool {
  sampled = sample_of(mail)
  sampled >= allowance / 2
    and mail.count(it => it.has_bounced) <= sampled * 2 / 100
    and mail.count(it => it.has_complaint) <= sampled / 1000
}

// ## What the server should show

// A batch's part for a provider, if it has one, with one release for each day.
pub fn Model.split(self, batch: Int, provider: Provider) -> Split? {
  own = @lanes[Int(provider)].messages.filter(message => message.batch == batch)
  first = try own.first()
  releases = own.chunks_by(it => it.sent_on).filter_map(mail => {
    Release {
      day: date(try mail[0].sent_on),
      first: mail[0].number,
      last: mail[mail.size - 1].number,
    }
  })

  Split {
    messages: own.size,
    permitted: own.count(message => message.sent_on is not none),
    deferred: own.count(message => message.sent_on is none),
    canceled: first.is_canceled,
    dormant: own.any(message => message.is_dormant()),
    expired: own.any(message => message.is_expired and not message.is_canceled),
    unscheduled: own.count(message => message.is_waiting()) - @planned_days(batch, provider).size,
    releases,
  }
}

// How many of a batch's messages will go on each day.
pub fn Model.schedule(self, batch: Int, provider: Provider) -> List<(Date, Int)> {
  @planned_days(batch, provider).chunks_by(it => it).map(mail => (date(mail[0]), mail.size))
}

pub fn Model.queue(self, provider: Provider) -> List<Waiting> {
  @line(provider).chunks_by(it => it.batch).map(mail => Waiting {
    batch: batch_name(mail[0].batch),
    messages: mail.size,
    dormant: mail[0].is_dormant(),
    urgent: mail[0].is_urgent,
  })
}

pub fn Model.standing(self, provider: Provider) -> Standing {
  lane = @lanes[Int(provider)]
  Standing {
    provider: provider.name,
    rung: lane.rung,
    allowance: @allowance(provider),
    sent_today: lane.mail_of(@today).size,
    reserve: @reserve(provider),
  }
}

// The standings at the providers that the sender has had a batch for.
pub fn Model.standings(self) -> List<Standing> {
  Provider.all.filter(it => @lanes[Int(it)].has_had_batch).map(it => @standing(it))
}

// The days on which mail went, with the latest first.
pub fn Model.days(self, provider: Provider) -> List<Day> {
  lane = @lanes[Int(provider)]
  sending_days = Set.of(lane.messages.filter_map(message => message.sent_on)).keys()
  sending_days.sorted().reversed().map(day => {
    mail = lane.mail_of(day)
    verdict = if lane.lowering_days.has(day) {
      "lowered"
    } else if lane.raising_days.has(day) {
      "raised"
    } else if day + 4 <= @today {
      "held"
    } else {
      "pending"
    }

    Day {
      day: date(day),
      sent: mail.size,
      sampled: sample_of(mail),
      bounces: mail.count(it => it.has_bounced),
      complaints: mail.count(it => it.has_complaint),
      verdict,
    }
  })
}
