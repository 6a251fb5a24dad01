// The ladder of allowances, and what moves a sender up or down it at one provider.
import json { Json }
import time { Date }

pub const lowest_allowance = 50
pub const highest_allowance = 1_000_000
pub const top_rung = 13

pub type Allowance = Int where lowest_allowance <= it <= highest_allowance
pub type Rung = Int where 0 <= it <= top_rung

const allowances: [Allowance; 14] = [
  50, 100, 250, 500, 1_000, 2_500, 5_000, 10_000, 25_000, 50_000, 100_000, 250_000, 500_000,
  1_000_000,
]

// The fewest messages that a batch has to send to a provider in a day, to help that day earn a
// rise.
pub const min_sample = 25

// How long feedback is given to arrive, after the end of the day that the mail was sent.
const feedback_wait = 72h

// Where a sender is on one provider's ladder. A new one starts on rung 1, so that it can fall.
pub data Standing {
  rung: Rung = 1,
  since: Date? = none,     // Mail from before this day was sent on another rung, and earns nothing.
  moved_by: Date? = none,  // The day whose mail caused the latest move.
}

// What a day's mail has done to the standing. Late feedback can turn any other into `lowered`.
pub type Verdict = pending | held | raised | lowered
pub Verdict is Json

pub type DayCount = Int where 0 <= it <= highest_allowance

// How the mail fared that a sender sent to one provider on one day.
pub data Tally {
  sent: DayCount = 0,
  sampled: DayCount = 0,  // The part of `sent` that's from batches large enough to judge.
  bounces: DayCount = 0,
  complaints: DayCount = 0,
  verdict: Verdict = :pending,
  urgent: DayCount = 0,  // The part of `sent` that's from urgent batches.
}

// Counts `messages` more from a batch that had already sent `earlier` on this day.
pub fn Tally.add_sent(edit self, messages: DayCount, earlier: DayCount, is_urgent: Bool) {
  claim @sent == old @sent + messages
  claim @urgent == old @urgent + if is_urgent { messages } else { 0 }
  claim if earlier + messages < 25 { @sampled == old @sampled }
  claim if earlier < 25 <= earlier + messages { @sampled == old @sampled + earlier + messages }
  claim if earlier >= 25 { @sampled == old @sampled + messages }

  @sent += messages
  if is_urgent { @urgent += messages }
  @sampled += sample(earlier + messages) - sample(earlier)
}

fn sample(sent_by_batch: Int) -> Int {
  if sent_by_batch >= min_sample { sent_by_batch } else { 0 }
}

pub fn allowance(rung: Rung, is_on_probation: Bool) -> Allowance {
  claim if is_on_probation { result == 50 }

  if is_on_probation { lowest_allowance } else { allowances[rung] }
}

pub proof fn a_higher_rung_allows_more(low: Rung, high: Rung) {
  claim if low < high { allowance(low, false) < allowance(high, false) }
}

// The moment at which a day's mail is old enough to judge.
pub fn judged_at(day: Date) -> Moment { day.start_of_day() + 24h + feedback_wait }

// Up to 2% may bounce and 0.1% complain. All of the day's feedback is set against only the sampled
// mail, so that small batches can spoil a rise but never help one.
fn Tally.is_clean(self) -> Bool { @bounces * 50 <= @sampled and @complaints * 1000 <= @sampled }

// At least 5% bounced or 0.3% complained. The least counts keep one unlucky message on a quiet day
// from costing a rung.
fn Tally.is_bad(self) -> Bool {
  (@bounces >= 5 and @bounces * 20 >= @sent)
    or (@complaints >= 2 and @complaints * 1000 >= @sent * 3)
}

// README.md's conditions for a rise, with its numbers written out.
spec fn deserves_rise(standing: Standing, day: Date, tally: Tally, now: Moment) -> Bool {
  is_old_enough = now - day.start_of_day() >= 96h
  is_large_enough = 2 * tally.sampled >= allowance(standing.rung, false)
  fared_well = 100 * tally.bounces <= 2 * tally.sampled and 1000 * tally.complaints <= tally.sampled
  is_unused = tally.verdict == :pending and not (standing.since is some(since) and day < since)
  is_old_enough and is_large_enough and fared_well and is_unused and standing.rung < 13
}

// Returns the standing that the mail sent on `day` has earned, or none if it earns no rise.
pub fn rise(
  standing: Standing,
  day: Date,
  tally: Tally,
  is_on_probation: Bool,
  now: Moment,
) -> Standing? {
  claim (result is not none) == (deserves_rise(standing, day, tally, now) and not is_on_probation)
  claim if result is some(higher) {
    higher.rung == standing.rung + 1 and higher.moved_by == some(day)
  }

  // Every day before today is set aside, so the other days that were sent on this rung earn
  // nothing.
  claim if result is some(higher) { higher.since == some(time.date(now)) }

  // Neither a handful of messages nor a day that would cost a rung ever earns one.
  claim if result is not none { tally.sampled >= 25 }
  claim if result is not none and tally.sampled <= tally.sent { not tally.is_bad() }

  if is_on_probation or standing.rung == top_rung { return none }
  if tally.verdict != :pending or now < judged_at(day) { return none }
  if standing.since is some(since) and day < since { return none }
  if tally.sampled * 2 < allowances[standing.rung] or not tally.is_clean() { return none }
  Standing { rung: standing.rung + 1, since: time.date(now), moved_by: day }
}

// README.md's conditions for a fall, with its numbers written out.
spec fn deserves_fall(tally: Tally) -> Bool {
  bounced = tally.bounces >= 5 and 100 * tally.bounces >= 5 * tally.sent
  complained = tally.complaints >= 2 and 1000 * tally.complaints >= 3 * tally.sent
  (bounced or complained) and tally.verdict != :lowered
}

// Returns the standing that a bad day leaves, or none if the day isn't bad or was already paid for.
// A day that had earned a rise gives that back too, so that slow complaints cost as much as quick
// ones.
pub fn fall(standing: Standing, day: Date, tally: Tally, now: Moment) -> Standing? {
  claim (result is not none) == deserves_fall(tally)
  claim if result is some(lower) {
    lower.rung == max(standing.rung - (if tally.verdict == :raised { 2 } else { 1 }), 0)
      and lower.moved_by == some(day)
  }

  // Today is set aside too, and so is every day that already was, but no other.
  claim if result is some(lower) {
    lower.since is some(since)
      and since >= time.date(now + 24h)
      and (standing.since is not some(earlier) or earlier <= since)
      and (since == time.date(now + 24h) or standing.since == some(since))
  }

  if tally.verdict == :lowered or not tally.is_bad() { return none }
  rungs = if tally.verdict == :raised { 2 } else { 1 }
  tomorrow = time.date(now + 24h)
  since = max(tomorrow, standing.since else tomorrow)  // The clock may have been set back.
  Standing { rung: max(standing.rung - rungs, 0), since, moved_by: day }
}

// However long judging is held up, a second rise takes mail from the day of the first or later, so
// nobody climbs twice in three days.
pub proof fn a_rung_earns_one_rise(
  standing: Standing,
  day: Date,
  tally: Tally,
  now: Moment,
  next_day: Date,
  next_tally: Tally,
  later: Moment,
) {
  require time.date(now).year < 9999  // Dates stop there, though moments go on.
  claim if rise(standing, day, tally, false, now) is some(higher)
      and rise(higher, next_day, next_tally, false, later) is not none {
    next_day >= time.date(now) and later - now > 72h
  }
}
