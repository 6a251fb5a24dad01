// A slow, plain version of README.md's rules for one sender at one provider. It keeps every
// message, works out each total afresh, and calls none of the server's code. Days count from 0.

const ladder: List<Int> = [
  50, 100, 250, 500, 1_000, 2_500, 5_000, 10_000, 25_000, 50_000, 100_000, 250_000, 500_000,
  1_000_000,
]

data Message {
  batch: Int,
  number: Int,
  sent_on: Int? = none,
  is_canceled: Bool = false,
  has_bounced: Bool = false,
  has_complaint: Bool = false,
}

pub type Model {
  pub is_on_probation: Bool = false,
  pub readonly batches: Int = 0,
  messages: List<Message> = [],  // in the order that they were asked for
  today: Int = 0,
  rung: Int = 1,
  first_day_on_rung: Int = 0,
  raising_days: List<Int> = [],
  lowering_days: List<Int> = [],
}

pub fn Model.new() -> Model { Model {} }

pub fn Model.allowance(self) -> Int {
  if @is_on_probation { 50 } else { ladder[@rung] }
}

// How many of a batch's messages are permitted, and how many deferred.
pub fn Model.split(self, batch: Int) -> (Int, Int) {
  own = @messages.filter(message => message.batch == batch)
  (own.count(message => message.sent_on is not none), own.count(message => message.sent_on is none))
}

fn Model.mail_of(self, day: Int) -> List<Message> {
  @messages.filter(message => message.sent_on == day)
}

pub fn Model.ask(edit self, size: Int) {
  for number in 1..=size { @messages.push(Message { batch: @batches, number }) }
  @release(@batches)
  @batches += 1
}

pub fn Model.release(edit self, batch: Int) {
  var room = @allowance() - @mail_of(@today).size
  for edit message in @messages {
    if room <= 0 or message.sent_on is not none or message.is_canceled { continue }
    room -= 1
    if message.batch == batch { message.sent_on = @today }
  }
}

pub fn Model.cancel(edit self, batch: Int) {
  for edit message in @messages {
    if message.batch == batch { message.is_canceled = true }
  }
}

pub fn Model.report(edit self, batch: Int, number: Int, is_bounce: Bool) -> Text {
  at = @messages.find_where(it => it.batch == batch and it.number == number) else return "not_sent"
  edit message = @messages[at]
  day = message.sent_on else return "not_sent"
  edit is_reported = if is_bounce { message.has_bounced } else { message.has_complaint }
  if is_reported { return "duplicate" }
  is_reported = true

  if is_bad(@mail_of(day)) and not @lowering_days.has(day) {
    @lowering_days.push(day)
    @rung = max(@rung - 1 - @raising_days.count(it => it == day), 0)
    @first_day_on_rung = @today + 1
  }

  "counted"
}

pub fn Model.begin_next_day(edit self) {
  @today += 1
  day = @today - 4
  if @is_on_probation or day < @first_day_on_rung or @rung == ladder.size - 1 { return }
  if earns_rise(@mail_of(day), @allowance()) {
    @raising_days.push(day)
    @rung += 1
    @first_day_on_rung = @today
  }
}

fn is_bad(mail: [Message]) -> Bool {
  (bounces, complaints) = (mail.count(it => it.has_bounced), mail.count(it => it.has_complaint))
  bounces >= max(5, (mail.size * 5).ceil_div(100))
    or complaints >= max(2, (mail.size * 3).ceil_div(1000))
}

fn earns_rise(mail: [Message], allowance: Int) -> Bool {
  sampled = mail.count(message => mail.count(other => other.batch == message.batch) >= 25)
  sampled >= allowance / 2
    and mail.count(it => it.has_bounced) <= sampled * 2 / 100
    and mail.count(it => it.has_complaint) <= sampled / 1000
}
