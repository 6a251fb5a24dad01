// The stored data. Every change to it has to follow the rules in rules.stet.
import error
import json { Json }
import time { Date }
import server/saved_state { Tx }
import server/store
import ./ladder { Allowance, DayCount, Standing, Tally }
import ./portion { Count, Messages, Portion }
import ./queue/queue { PartIndexes }
import ./rules

pub type Reason = Text
  where not it.is_blank() and it.size <= 1_000, "must be some text of up to 1,000 bytes"

// A reviewer's decision to impose or lift probation.
pub data Decision { by: Text, at: Moment, reason: Reason }
pub Decision is Json

// The share of each allowance that's kept for urgent mail.
pub type ReservePercent = Int where 0 <= it <= 50

pub data Sender {
  joined_at: Moment,
  probation: Decision? = none,
  key_hash: Text? = none,
  reserve_percent: ReservePercent = 0,
}

pub data SenderIndexes { key_hash: store.Index<Text> }

pub SenderIndexes is store.Indexes<Text, Sender> {
  fn add_keys(edit self, _name: Text, sender: Sender) {
    if sender.key_hash is some(hash) { @key_hash.add_unique(hash) }
  }
}

// A move on a ladder, from one allowance to another, because of the mail that was sent on `day`.
pub data Move { at: Moment, provider: Text, day: Date, from: Allowance, to: Allowance }
pub Move is Json

// An entry in a sender's history.
pub type Entry =
  | raised(Move)
  | lowered(Move)
  | probation_imposed(Decision)
  | probation_lifted(Decision)

pub Entry is Json { tag = :member("type") }

// What an ask says of its whole batch.
pub data Terms { is_urgent: Bool = false, last_day: Date? = none }

// Dates stop here, so even the schedule of a batch with no last day has to.
const last_date = Date { year: 9999, month: 12, day: 31 }

pub fn Terms.final_day(self) -> Date { @last_day else last_date }

// How many days are left for its mail to go, counting today.
pub fn Terms.days_left(self, today: Date) -> Size {
  max(@final_day().day_number() - today.day_number() + 1, 0)
}

// What a mailer asks for under a batch's name. Two asks that are equal are the same ask.
pub data Ask { sizes: Map<Text, Messages>, terms: Terms }

// This is saved in keys, so it must never change. A provider's name has no space or "=".
pub fn Ask.key(self) -> Text {
  kind = if @terms.is_urgent { "urgent" } else { "ordinary" }
  last_day = if @terms.last_day is some(day) { "{day}" } else { "-" }
  sizes = @sizes.map((provider, size) => "{provider}={size}").sorted().join(" ")
  "{kind} {last_day} {sizes}"
}

// A batch has a part for each of its providers. `place` orders it among the sender's other batches.
pub data Part {
  place: Text,
  portion: Portion,
  is_canceled: Bool = false,
  called_on: Date = undated,  // The day of the batch's latest release, or else of its first ask.
  terms: Terms = Terms {},
}

// Stands for the day of a call that was made before calls were recorded. `queue.is_recent` works
// out which day it counts as.
pub const undated = Date { year: 0, month: 1, day: 1 }

// How many of its messages are waiting or expired. A canceled batch's are neither.
pub fn Part.outstanding(self) -> Count {
  if @is_canceled { 0 } else { @portion.deferred }
}

pub fn Part.is_expired(self, today: Date) -> Bool {
  // Some of its mail is left, and the midnight that ends its last day has come.
  spec is_over = @terms.last_day is some(day) and today.start_of_day() >= day.start_of_day() + 24h
  claim result == (@portion.deferred > 0 and not @is_canceled and is_over)

  @outstanding() > 0 and today > @terms.final_day()
}

// How many of its messages are in line to be sent. Canceled and expired ones stay deferred.
pub fn Part.waiting(self, today: Date) -> Count {
  if @is_expired(today) { 0 } else { @outstanding() }
}

// Whether a correction may take its key. Feedback finds a message by that key and its number, and
// is never too late, so a part that was permitted any mail has to stay.
pub fn Part.is_replaceable(self) -> Bool { @is_canceled and @portion.permitted == 0 }

pub type PartKey = (Text, Text, Text)  // sender, batch and provider
pub type DayKey = (Text, Text, Date)   // sender, provider and the day that the mail was sent

// The sender, the batch, the provider, the message's number and the kind's name.
pub type ReportKey = (Text, Text, Text, Messages, Text)

// The sender, the batch's name and the key of an ask that a correction has replaced.
pub type ReplacedKey = (Text, Text, Text)
pub data Replaced {}

pub type Kind = bounce | complaint
pub Kind is Json

// A bounce or a complaint that has been counted.
pub data Report { kind: Kind, counted_in: DayKey }

pub data TallyIndexes { to_judge: store.Due }

pub TallyIndexes is store.Indexes<DayKey, Tally> {
  fn add_keys(edit self, key: DayKey, tally: Tally) {
    (_, _, day) = key
    if tally.verdict == :pending { @to_judge.add(ladder.judged_at(day)) }
  }
}

pub type State {
  pub senders: store.Table<Text, Sender, store.InMemory, SenderIndexes> = store.Table(),
  pub standings: store.Table<(Text, Text), Standing> = store.Table(),  // by sender and provider
  pub parts: store.Table<PartKey, Part, store.OnDisk, PartIndexes> = store.Table(),
  pub tallies: store.Table<DayKey, Tally, store.OnDisk, TallyIndexes> = store.Table(),
  pub reports: store.Table<ReportKey, Report, store.OnDisk> = store.Table(),
  pub history: store.Table<(Text, Text), Entry, store.OnDisk> = store.Table(),  // by sender and id
  pub replaced: store.Table<ReplacedKey, Replaced, store.OnDisk> = store.Table(),

  // The day that the server first recorded calls. An `undated` call counts as made then.
  pub calls_began: Date? = none,
}

pub State is store.Tables

pub const database = saved_state.Database<State>.new()

pub fn State.tally(self, sender: Str, provider: Str, day: Date) -> Tally {
  @tallies.get((sender, provider, day)) else Tally {}
}

// The same as `tally`, for a claim, which can't read the disk.
pub spec fn State.tally_at(self, key: DayKey) -> Tally { @tallies.row(key) else Tally {} }

// A batch's parts, by provider. It's empty if there's no such batch.
pub fn State.parts_of(self, sender: Str, batch: Str) -> Map<Text, Part> {
  Map.of(@parts.all().under((sender, batch)).to_list(), ((key, part)) => (key.2, part))
}

// The ask that made the batch which now has this name, if there is one.
pub fn State.ask_of(self, sender: Str, batch: Str) -> Ask? {
  var sizes = Map<Text, Messages>(), terms: Terms? = none
  for provider, part in @parts_of(sender, batch) {
    sizes[provider] = part.portion.whole
    terms = part.terms
  }

  Ask { sizes, terms: try terms }
}

pub fn State.was_replaced(self, sender: Str, batch: Str, ask: Ask) -> Bool {
  @replaced.has((sender, batch, ask.key()))
}

pub fn State.standing(self, sender: Str, provider: Str) -> Standing {
  @standings.get((sender, provider)) else Standing {}
}

pub fn State.is_on_probation(self, sender: Str) -> Bool {
  @senders.get(sender) is some(row) and row.probation is not none
}

pub fn State.allowance(self, sender: Str, provider: Str) -> Allowance {
  // The rules use this too, so it's checked against the rows themselves.
  claim result
    == if @senders.row(sender)?.probation is not none {
      50
    } else {
      ladder.allowance(@standings.row((sender, provider))?.rung else 1, false)
    }

  ladder.allowance(@standing(sender, provider).rung, @is_on_probation(sender))
}

// How many of a day's messages are kept for urgent mail.
pub fn State.reserve(self, sender: Str, provider: Str) -> DayCount {
  // It's the stored percentage of the allowance, rounded down. The rules use this too.
  spec share = @allowance(sender, provider) * (@senders.row(sender)?.reserve_percent else 0)
  claim result * 100 <= share < (result + 1) * 100
  claim result * 2 <= @allowance(sender, provider)

  @allowance(sender, provider) * (@senders.get(sender)?.reserve_percent else 0) / 100
}

// A page's cursor shows an entry's id, so each sender's entries are numbered on their own. An id
// from `tx.new_id()` can tell when another sender was last active. The oldest entries have those,
// which are in hex, so the "n" sorts the numbered ones after them.
pub fn State.add_to_history(edit self, sender: Str, take entry: Entry) {
  @history.insert((sender, "n{@history.count_under(sender).zero_pad(19)}"), entry)
}

pub State is saved_state.Stored {
  fn check_caller(self, user: saved_state.AppUser, _now: Moment) {
    if user.key_hash is not none { fail error.forbidden("A sender's key can only read.") }
  }

  fn rules(before: State, after: State, edit tx: Tx) {
    proved require true  // `rules.check` says why.
    rules.check(before, after, edit tx)
  }
}
