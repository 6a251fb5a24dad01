// The stored data, and the rules that every change to it has to follow.
import error
import json { Json }
import time { Date }
import server/saved_state { Tx }
import server/store
import ./access
import ./ladder { Allowance, DayCount, Standing, Tally, Verdict }
import ./portion { Count, Messages, Portion, max_messages }
import ./rules

pub type Reason = Text
  where not it.is_blank() and it.size <= 1_000, "must be some text of up to 1,000 bytes"

// A reviewer's decision to impose or lift probation.
pub data Decision { by: Text, at: Moment, reason: Reason }
pub Decision is Json

// The share of each allowance that's kept for urgent mail.
pub type ReservePercent = Int where 0 <= it <= 50

pub data Sender {
  joined_at: Moment,
  probation: Decision? = none,
  key_hash: Text? = none,
  reserve_percent: ReservePercent = 0,
}

pub data SenderIndexes { key_hash: store.Index<Text> }

pub SenderIndexes is store.Indexes<Text, Sender> {
  fn add_keys(edit self, _name: Text, sender: Sender) {
    if sender.key_hash is some(hash) { @key_hash.add_unique(hash) }
  }
}

// A move on a ladder, from one allowance to another, because of the mail that was sent on `day`.
pub data Move { at: Moment, provider: Text, day: Date, from: Allowance, to: Allowance }
pub Move is Json

// An entry in a sender's history.
pub type Entry =
  | raised(Move)
  | lowered(Move)
  | probation_imposed(Decision)
  | probation_lifted(Decision)

pub Entry is Json { tag = :member("type") }

// What an ask says of its whole batch.
pub data Terms { is_urgent: Bool = false, last_day: Date? = none }

// Dates stop here, so even the schedule of a batch with no last day has to.
const last_date = Date { year: 9999, month: 12, day: 31 }

pub fn Terms.final_day(self) -> Date { @last_day else last_date }

// How many days are left for its mail to go, counting today.
pub fn Terms.days_left(self, today: Date) -> Size {
  max(@final_day().day_number() - today.day_number() + 1, 0)
}

// What a mailer asks for under a batch's name. Two asks that are equal are the same ask.
pub data Ask { sizes: Map<Text, Messages>, terms: Terms }

// This is saved in keys, so it must never change. A provider's name has no space or "=".
pub fn Ask.key(self) -> Text {
  kind = if @terms.is_urgent { "urgent" } else { "ordinary" }
  last_day = if @terms.last_day is some(day) { "{day}" } else { "-" }
  sizes = @sizes.map((provider, size) => "{provider}={size}").sorted().join(" ")
  "{kind} {last_day} {sizes}"
}

// A batch has a part for each of its providers. `place` orders it among the sender's other batches.
pub data Part {
  place: Text,
  portion: Portion,
  is_canceled: Bool = false,
  called_on: Date = undated,  // The day of the batch's latest release, or else of its first ask.
  terms: Terms = Terms {},
}

// Stands for the day of a call that was made before calls were recorded.
pub const undated = Date { year: 0, month: 1, day: 1 }

// How many of its messages are waiting or expired. A canceled batch's are neither.
fn Part.outstanding(self) -> Count {
  if @is_canceled { 0 } else { @portion.deferred }
}

pub fn Part.is_expired(self, today: Date) -> Bool {
  // Some of its mail is left, and the midnight that ends its last day has come.
  spec is_over = @terms.last_day is some(day) and today.start_of_day() >= day.start_of_day() + 24h
  claim result == (@portion.deferred > 0 and not @is_canceled and is_over)

  @outstanding() > 0 and today > @terms.final_day()
}

// How many of its messages are in line to be sent. Canceled and expired ones stay deferred.
pub fn Part.waiting(self, today: Date) -> Count {
  if @is_expired(today) { 0 } else { @outstanding() }
}

// Whether a correction may take its key. Feedback finds a message by that key and its number, and
// is never too late, so a part that was permitted any mail has to stay.
pub fn Part.is_replaceable(self) -> Bool { @is_canceled and @portion.permitted == 0 }

// The day that the queue's index has it under. That's the day of its latest call, or an earlier one
// if it will expire before it's dormant. Either way it's ahead of others just while this is recent.
pub fn Part.queue_day(self) -> Date {
  if @terms.last_day is some(day) { min(@called_on, awake_from(day)) } else { @called_on }
}

pub type PartKey = (Text, Text, Text)  // sender, batch and provider
pub type DayKey = (Text, Text, Date)   // sender, provider and the day that the mail was sent

// The sender, the batch, the provider, the message's number and the kind's name.
pub type ReportKey = (Text, Text, Text, Messages, Text)

// The sender, the batch's name and the key of an ask that a correction has replaced.
pub type ReplacedKey = (Text, Text, Text)
pub data Replaced {}

pub type Kind = bounce | complaint
pub Kind is Json

// A bounce or a complaint that has been counted.
pub data Report { kind: Kind, counted_in: DayKey }

pub data PartIndexes {
  // By sender, provider, urgency, `queue_day` and place, so a walk can leave out ordinary, dormant
  // or expired mail.
  queue: store.Index<(Text, Text, Bool, Date, Text)>,

  // A queue's totals, by sender, provider and, last, urgency. They include expired mail, since no
  // row changes when it expires, so the next three total the mail by when it does.
  backlog: store.Index<(Text, Text, Bool)>,
  final_day: store.Index<(Text, Text, Date, Bool)>,
  last_month: store.Index<(Text, Text, Int, Int, Bool)>,
  last_year: store.Index<(Text, Text, Int, Bool)>,
}

pub PartIndexes is store.Indexes<PartKey, Part> {
  fn add_keys(edit self, key: PartKey, part: Part) {
    (sender, _, provider) = key
    messages = part.outstanding()
    if messages == 0 { return }
    is_urgent = part.terms.is_urgent
    @queue.add((sender, provider, is_urgent, part.queue_day(), part.place))
    @backlog.add_amount((sender, provider, is_urgent), messages)
    @final_day.add_amount((sender, provider, part.terms.final_day(), is_urgent), messages)
    if part.terms.last_day is some(day) {
      @last_month.add_amount((sender, provider, day.year, day.month, is_urgent), messages)
      @last_year.add_amount((sender, provider, day.year, is_urgent), messages)
    }
  }
}

pub data TallyIndexes { to_judge: store.Due }

pub TallyIndexes is store.Indexes<DayKey, Tally> {
  fn add_keys(edit self, key: DayKey, tally: Tally) {
    (_, _, day) = key
    if tally.verdict == :pending { @to_judge.add(ladder.judged_at(day)) }
  }
}

pub type State {
  pub senders: store.Table<Text, Sender, store.InMemory, SenderIndexes> = store.Table(),
  pub standings: store.Table<(Text, Text), Standing> = store.Table(),  // by sender and provider
  pub parts: store.Table<PartKey, Part, store.OnDisk, PartIndexes> = store.Table(),
  pub tallies: store.Table<DayKey, Tally, store.OnDisk, TallyIndexes> = store.Table(),
  pub reports: store.Table<ReportKey, Report, store.OnDisk> = store.Table(),
  pub history: store.Table<(Text, Text), Entry, store.OnDisk> = store.Table(),  // by sender and id
  pub replaced: store.Table<ReplacedKey, Replaced, store.OnDisk> = store.Table(),

  // The day that the server first recorded calls. An `undated` call counts as made then.
  pub calls_began: Date? = none,
}

pub State is store.Tables

pub const database = saved_state.Database<State>.new()

pub fn State.tally(self, sender: Str, provider: Str, day: Date) -> Tally {
  @tallies.get((sender, provider, day)) else Tally {}
}

// The same as `tally`, for a claim, which can't read the disk.
pub spec fn State.tally_at(self, key: DayKey) -> Tally { @tallies.row(key) else Tally {} }

// The ask that made the batch which now has this name, if there is one.
pub fn State.ask_of(self, sender: Str, batch: Str) -> Ask? {
  parts = @parts.all().under((sender, batch)).to_list()
  (_, first) = try parts.first()
  Ask { sizes: Map.of(parts, ((key, part)) => (key.2, part.portion.whole)), terms: first.terms }
}

pub fn State.was_replaced(self, sender: Str, batch: Str, ask: Ask) -> Bool {
  @replaced.has((sender, batch, ask.key()))
}

pub fn State.standing(self, sender: Str, provider: Str) -> Standing {
  @standings.get((sender, provider)) else Standing {}
}

pub fn State.is_on_probation(self, sender: Str) -> Bool {
  @senders.get(sender) is some(row) and row.probation is not none
}

pub fn State.allowance(self, sender: Str, provider: Str) -> Allowance {
  // The rules use this too, so it's checked against the rows themselves.
  claim result
    == if @senders.row(sender)?.probation is not none {
      50
    } else {
      ladder.allowance(@standings.row((sender, provider))?.rung else 1, false)
    }

  ladder.allowance(@standing(sender, provider).rung, @is_on_probation(sender))
}

// How many of a day's messages are kept for urgent mail.
pub fn State.reserve(self, sender: Str, provider: Str) -> DayCount {
  // It's the stored percentage of the allowance, rounded down. The rules use this too.
  spec share = @allowance(sender, provider) * (@senders.row(sender)?.reserve_percent else 0)
  claim result * 100 <= share < (result + 1) * 100
  claim result * 2 <= @allowance(sender, provider)

  @allowance(sender, provider) * (@senders.get(sender)?.reserve_percent else 0) / 100
}

// Only the first start counts, so that a restart wakes no batch.
pub fn State.begin_calls(edit self, today: Date) {
  if @calls_began is none { @calls_began = today }
}

// The earliest day on which a call still keeps a batch awake today.
pub fn awake_from(today: Date) -> Date {
  today.plus_days(-3) else panic("the clock is past the first days of the year 0")
}

// Whether a batch whose latest call was on `called_on` is still awake.
pub fn State.is_recent(self, called_on: Date, today: Date) -> Bool {
  if called_on != undated { return called_on >= awake_from(today) }
  not (@calls_began is some(day) and day < awake_from(today))
}

pub fn State.is_dormant(self, part: Part, today: Date) -> Bool {
  // Its mail waits, and the day of its latest call ended at least 72 hours before today began.
  spec latest = if part.called_on == undated { @calls_began } else { some(part.called_on) }
  spec is_forgotten =
    latest is some(day) and today.start_of_day() - (day.start_of_day() + 24h) >= 72h
  spec waits = part.portion.deferred > 0 and not part.is_canceled and not part.is_expired(today)
  claim result == (waits and is_forgotten)

  // A mailer that calls every day never finds its batch dormant.
  claim if latest is some(day) and today.day_number() <= day.day_number() + 1 { not result }

  part.waiting(today) > 0 and not @is_recent(part.called_on, today)
}

// A page's cursor shows an entry's id, so each sender's entries are numbered on their own. An id
// from `tx.new_id()` can tell when another sender was last active. The oldest entries have those,
// which are in hex, so the "n" sorts the numbered ones after them.
pub fn State.add_to_history(edit self, sender: Str, take entry: Entry) {
  @history.insert((sender, "n{@history.count_under(sender).zero_pad(19)}"), entry)
}

// What a part was before a change, or none if it's new. One that's canceled with nothing permitted
// may be removed, or give way to a new one. That's written apart from `Part.is_replaceable`, so
// that a slip there can't pass the rules.
pub fn unless_replaced(old_part: Part?, new_part: Part?) -> Part? {
  was = try old_part
  is_still_canceled = new_part is some(part) and part.is_canceled
  if was.is_canceled and was.portion.permitted == 0 and not is_still_canceled { none } else { was }
}

// Whether a part has all of the releases that it had, and any others are on `day`.
pub fn only_adds_releases(old_part: Part?, new_part: Part?, day: Date) -> Bool {
  part = new_part else return old_part is none
  releases = part.portion.releases
  was = old_part else return releases.all(release => release.day == day)
  kept = was.portion.releases.size
  kept <= releases.size
    and releases[..kept] == was.portion.releases
    and releases[kept..].all(release => release.day == day)
}

// Whether a part has the place and the terms that it had. It has to be called on `day` if it's new
// or has sent more, and any other call has to be on `day` too.
pub fn keeps_place_and_dates_calls(old_part: Part?, new_part: Part?, day: Date) -> Bool {
  part = new_part else return old_part is none
  was = old_part else return part.called_on == day
  is_uncalled = part.called_on == was.called_on and part.portion.permitted == was.portion.permitted
  part.place == was.place and part.terms == was.terms and (is_uncalled or part.called_on == day)
}

// Whether a part has been permitted no more, or else `day` isn't after its last day.
pub fn is_sent_in_time(old_part: Part?, new_part: Part?, day: Date) -> Bool {
  (new_part?.portion.permitted else 0) == (old_part?.portion.permitted else 0)
    or not (new_part?.terms.last_day is some(last_day) and day > last_day)
}

// What a part adds to a day's sample. It's written apart from `Tally.add_sent` and
// `Portion.sent_on`, so that a slip there can't pass the rule. A proof can only follow a table's
// total of this if it plainly can't overflow, hence the i128 and the limit that every portion
// meets.
pub fn sample_of(part: Part?, day: Date) -> Int {
  found = part else return 0
  sent = found.portion.releases.sum(release => {
    if release.day == day { i128(release.messages) } else { 0 }
  })

  if 25 <= sent <= max_messages { Int(sent) } else { 0 }
}

// How many of a part's messages have been permitted as urgent mail.
pub fn urgent_of(part: Part?) -> Count {
  if part is some(found) and found.terms.is_urgent { found.portion.permitted } else { 0 }
}

// Whether a day's urgent and ordinary mail have only grown, and any more ordinary mail leaves the
// whole reserve.
pub fn spares_reserve(was: Tally, tally: Tally, allowance: Allowance, reserve: DayCount) -> Bool {
  (old_ordinary, ordinary) = (was.sent - was.urgent, tally.sent - tally.urgent)
  tally.urgent >= was.urgent
    and (ordinary == old_ordinary or old_ordinary < ordinary <= allowance - reserve)
}

// The tallies have grown by just as much as the parts have, in all.
pub spec fn has_equal_totals(before: State, after: State, today: Date) -> Bool {
  after.parts.sum_change(before.parts, part => part.portion.permitted) is some(permitted)
    and after.tallies.sum_change(before.tallies, tally => tally.sent) == some(permitted)
    and after.parts.sum_change(before.parts, part => sample_of(part, today)) is some(sampled)
    and after.tallies.sum_change(before.tallies, tally => tally.sampled) == some(sampled)
}

fn totals_match_parts(before: State, after: State, today: Date) -> Bool {
  claim if has_equal_totals(before, after, today) { result }
  claim if identical(after.parts, before.parts) and identical(after.tallies, before.tallies) {
    result
  }

  permitted = after.parts.total_change(before.parts, part => part.portion.permitted)
  sent = after.tallies.total_change(before.tallies, tally => tally.sent)
  large = after.parts.total_change(before.parts, part => sample_of(part, today))
  sampled = after.tallies.total_change(before.tallies, tally => tally.sampled)
  prove if after.parts.sum_change(before.parts, part => sample_of(part, today)) is some(change) {
    change == large
  }

  prove if has_equal_totals(before, after, today) {
    after.parts.sum_change(before.parts, part => sample_of(part, today))
      == after.tallies.sum_change(before.tallies, tally => tally.sampled)
  }

  prove if has_equal_totals(before, after, today) { large == sampled }
  permitted == sent and large == sampled
}

// Each tally has grown by just what its own parts have, however many of them the change has edited.
fn each_tally_matches_its_parts(before: State, after: State, today: Date) -> Bool {
  var uncounted = Map<DayKey, Int>()
  _ = after.parts.all_changes(before.parts, ((sender, _, provider), was, part) => {
    uncounted.get_or_insert((sender, provider, today), 0) += (part?.portion.permitted else 0)
      - (was?.portion.permitted else 0)
    true
  })

  _ = after.tallies.all_changes(before.tallies, (key, was, tally) => {
    uncounted.get_or_insert(key, 0) -= (tally?.sent else 0) - (was?.sent else 0)
    true
  })

  uncounted.all((_, messages) => messages == 0)
}

// Each batch that's no longer canceled has given way, as a whole, to a different ask that's further
// back in line. The old ask is remembered as replaced, and the new one never has been.
fn only_corrections_return(before: State, after: State) -> Bool {
  var returned = Set<(Text, Text)>()
  _ = after.parts.all_changes(before.parts, ((sender, batch, _), was, part) => {
    if was?.is_canceled == true and part?.is_canceled != true { returned.add((sender, batch)) }
    true
  })

  returned.all(batch => {
    canceled = before.parts.all().under(batch).to_list()
    corrected = after.parts.all().under(batch).to_list()
    not corrected.is_empty()
      and asked_for(corrected) != asked_for(canceled)
      and corrected.all(((_, part)) => canceled.all(((_, was)) => part.place > was.place))
      and before.ask_of(batch.0, batch.1) is some(old_ask)
      and after.ask_of(batch.0, batch.1) is some(new_ask)
      and after.was_replaced(batch.0, batch.1, old_ask)
      and not after.was_replaced(batch.0, batch.1, new_ask)
  })
}

fn asked_for(parts: [(PartKey, Part)]) -> List<(PartKey, Messages, Terms)> {
  parts.map(((key, part)) => (key, part.portion.whole, part.terms))
}

// Each day's count of this kind of feedback has gone up by its new reports.
pub spec fn has_counted_reports(before: State, after: State, kind: Kind) -> Bool {
  after.tallies.has_same_origin(before.tallies) and every day: DayKey {
    added = after.reports.sum_change(before.reports, report => {
      if report.counted_in == day and report.kind == kind { 1 } else { 0 }
    })

    added == some(count_of(kind, after.tally_at(day)) - count_of(kind, before.tally_at(day)))
  }
}

fn count_of(kind: Kind, tally: Tally) -> Int {
  match kind {
    :bounce => tally.bounces
    :complaint => tally.complaints
  }
}

// The claim lets a route's proof work with `has_counted_reports`, which a loop can keep true.
fn totals_match_reports(before: State, after: State, kind: Kind) -> Bool {
  claim if has_counted_reports(before, after, kind) { result }

  after.reports.totals_match(
    before.reports,
    key: report => report.counted_in,
    amount: report => if report.kind == kind { 1 } else { 0 },
    totals: after.tallies,
    totals_before: before.tallies,
    total: tally => count_of(kind, tally),
  )
}

pub State is saved_state.Stored {
  fn check_caller(self, user: saved_state.AppUser, _now: Moment) {
    if user.key_hash is not none { fail error.forbidden("A sender's key can only read.") }
  }

  fn rules(before: State, after: State, edit tx: Tx) {
    // A new table won't compile until it's listed here.
    State { senders, standings: _, parts, tallies, reports, history, replaced, calls_began } = after
    today = time.date(tx.now)

    senders_stay = senders.all_changes(before.senders, (_, _, sender) => sender is not none)
    kept_senders_stay = tx.keeps_rule("a sender is never removed", senders_stay)
    proved require kept_senders_stay

    // Portion's own claim says that the permitted and deferred messages add up to this whole.
    whole_is_fixed = parts.all_changes(before.parts, (_, old_part, new_part) => {
      was = unless_replaced(old_part, new_part)?.portion else return true
      new_part is some(part)
        and part.portion.whole == was.whole
        and part.portion.permitted >= was.permitted
    })

    kept_whole_is_fixed =
      tx.keeps_rule("a batch keeps its size and what was permitted", whole_is_fixed)
    proved require kept_whole_is_fixed

    // A report's day is read from the releases.
    is_dated = parts.all_changes(before.parts, (_, old_part, new_part) => {
      only_adds_releases(unless_replaced(old_part, new_part), new_part, today)
    })

    kept_is_dated = tx.keeps_rule("a release is dated today, and keeps its day", is_dated)
    proved require kept_is_dated

    is_counted = parts.all_changes(before.parts, ((sender, _, provider), old_part, new_part) => {
      permitted = (new_part?.portion.permitted else 0) - (old_part?.portion.permitted else 0)
      permitted
        == after.tally(sender, provider, today).sent - before.tally(sender, provider, today).sent
    })

    kept_is_counted = tx.keeps_rule("what's permitted is counted in today's mail", is_counted)
    proved require kept_is_counted

    is_sampled = parts.all_changes(before.parts, ((sender, _, provider), old_part, new_part) => {
      (was, tally) = (before.tally(sender, provider, today), after.tally(sender, provider, today))
      sample_of(new_part, today) - sample_of(old_part, today) == tally.sampled - was.sampled
    })

    kept_is_sampled = tx.keeps_rule("a day's sample is the mail of its large batches", is_sampled)
    proved require kept_is_sampled

    sample_follows_mail = tallies.all_changes(before.tallies, (_, old_tally, new_tally) => {
      (was, tally) = (old_tally else Tally {}, new_tally else Tally {})
      tally.sampled == was.sampled or (tally.sampled > was.sampled and tally.sent > was.sent)
    })

    kept_sample_follows_mail =
      tx.keeps_rule("a day's sample only grows, and only with its mail", sample_follows_mail)
    proved require kept_sample_follows_mail

    within_allowance = tallies.all_changes(
      before.tallies,
      ((sender, provider, day), old_tally, new_tally) => {
        (was, sent) = (old_tally?.sent else 0, new_tally?.sent else 0)
        sent == was or (day == today and was < sent <= before.allowance(sender, provider))
      },
    )
    kept_within_allowance =
      tx.keeps_rule("a day's mail stays within the allowance", within_allowance)
    proved require kept_within_allowance

    // The rules above start from a batch, so they'd miss a tally that grew without one.
    has_no_other_mail = totals_match_parts(before, after, today)
    kept_has_no_other_mail =
      tx.keeps_rule("all of a day's mail and sample is from batches", has_no_other_mail)
    proved require kept_has_no_other_mail

    is_in_place = parts.all_changes(before.parts, (_, old_part, new_part) => {
      keeps_place_and_dates_calls(unless_replaced(old_part, new_part), new_part, today)
    })

    kept_is_in_place =
      tx.keeps_rule("a batch keeps its place and terms, and a call is dated today", is_in_place)
    proved require kept_is_in_place

    is_in_time =
      parts.all_changes(before.parts, (_, was, part) => is_sent_in_time(was, part, today))
    kept_is_in_time = tx.keeps_rule("nothing is permitted after its last day", is_in_time)
    proved require kept_is_in_time

    urgent_is_counted = parts.all_changes(
      before.parts,
      ((sender, _, provider), old_part, new_part) => {
        (was, tally) = (before.tally(sender, provider, today), after.tally(sender, provider, today))
        urgent_of(new_part) - urgent_of(old_part) == tally.urgent - was.urgent
      },
    )

    kept_urgent_is_counted =
      tx.keeps_rule("a day's urgent mail is that of its urgent batches", urgent_is_counted)
    proved require kept_urgent_is_counted

    reserve_is_spared = tallies.all_changes(before.tallies, ((sender, provider, _), was, tally) => {
      (allowance, reserve) = (before.allowance(sender, provider), before.reserve(sender, provider))
      spares_reserve(was else Tally {}, tally else Tally {}, allowance, reserve)
    })

    kept_reserve_is_spared =
      tx.keeps_rule("ordinary mail stays out of the reserve", reserve_is_spared)
    proved require kept_reserve_is_spared

    calls_begin_once = calls_began == before.calls_began
      or (before.calls_began is none and calls_began == some(today))
    kept_calls_begin_once = tx.keeps_rule("the day that calls began is set once", calls_begin_once)
    proved require kept_calls_begin_once

    // A report's key has room for only one of each kind for a message.
    is_tied = reports.all_changes(
      before.reports,
      ((sender, batch, provider, message, kind), old_report, new_report) => {
        report = new_report else return false
        part = parts.get((sender, batch, provider)) else return false
        day = part.portion.day_of(message) else return false
        old_report is none
          and report.kind.name == kind
          and report.counted_in == (sender, provider, day)
      },
    )
    kept_is_tied =
      tx.keeps_rule("a report is saved once, for the day its message was sent", is_tied)
    proved require kept_is_tied

    bounces_add_up = totals_match_reports(before, after, :bounce)
    kept_bounces_add_up =
      tx.keeps_rule("a day's bounces are those that were reported", bounces_add_up)
    proved require kept_bounces_add_up

    complaints_add_up = totals_match_reports(before, after, :complaint)
    kept_complaints_add_up =
      tx.keeps_rule("a day's complaints are those that were reported", complaints_add_up)
    proved require kept_complaints_add_up

    rules.check(before, after, edit tx)

    by_reviewer = senders.all_changes(before.senders, (_, was, sender) => {
      was?.probation == sender?.probation or tx.role == access.reviewer_role
    })

    kept_by_reviewer = tx.keeps_rule("only a reviewer imposes or lifts probation", by_reviewer)
    proved require kept_by_reviewer

    history_is_fixed = history.all_old_rows(before.history, _ => false)
    kept_history_is_fixed = tx.keeps_rule("history is never rewritten", history_is_fixed)
    proved require kept_history_is_fixed

    none_is_forgotten = replaced.all_old_rows(before.replaced, _ => false)
    kept_none_is_forgotten = tx.keeps_rule("a replaced ask is never forgotten", none_is_forgotten)
    proved require kept_none_is_forgotten

    // The proved totals would let an error at one provider cancel out an error at another.
    tx.guard_rule(
      "each provider's mail is that of its own batches",
      each_tally_matches_its_parts(before, after, today),
    )

    // The proved rules see one part at a time, and a correction is of a whole batch.
    tx.guard_rule(
      "a canceled batch returns only corrected, and further back",
      only_corrections_return(before, after),
    )
  }
}
