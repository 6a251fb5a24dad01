// How much mail may go today, and when the rest will. Mail goes in the order it was asked for.
import ./ladder { Allowance, DayCount }

// The most messages that a sender may have waiting at one provider. At the lowest allowance, the
// last of them still has a date before the year 9999.
pub const max_waiting_messages = 100_000_000

pub type Backlog = Int where 0 <= it <= max_waiting_messages

// What a batch finds at a provider today. `sent` is over `allowance` if that was lowered today.
// `ahead` is the mail of earlier batches that's still waiting.
pub data Room { allowance: Allowance, sent: DayCount, ahead: Backlog }

// Each day has a slot for each message that it allows. This counts those that are spoken for, from
// the start of today.
fn Room.taken_slots(self) -> Int { min(@sent, @allowance) + @ahead }

// How many of `wanted` messages may go now.
pub fn Room.permits(self, wanted: Backlog) -> DayCount {
  claim result <= wanted

  // The allowance is never exceeded, even once the earlier batches have had their turn.
  claim result == 0 or @sent + @ahead + result <= @allowance

  // Nothing is held back while there's room for it.
  claim result == wanted or @sent + @ahead + result >= @allowance

  min(wanted, max(@allowance - @taken_slots(), 0))
}

// `per_day` messages go on each of `days` days in a row, from `start` days after today.
pub data Run { start: Int, days: Int, per_day: Int }

// When `waiting` messages will go, if the allowance stays as it is.
pub fn Room.plan(self, waiting: Backlog) -> List<Run> {
  claim result.sum(run => run.days * run.per_day) == waiting
  claim every run in result {
    run.start >= 0 and run.days >= 1 and 1 <= run.per_day <= @allowance
  }

  var runs = List<Run>(), start = @taken_slots() / @allowance, left: Int = waiting

  // The first day may be shared with earlier mail.
  taken = @taken_slots() % @allowance
  if taken > 0 and left > 0 {
    per_day = min(left, @allowance - taken)
    runs.push(Run { start, days: 1, per_day })
    start += 1
    left -= per_day
  }

  (full_days, rest) = (left / @allowance, left % @allowance)
  if full_days > 0 {
    runs.push(Run { start, days: full_days, per_day: @allowance })
  }

  if rest > 0 {
    runs.push(Run { start: start + full_days, days: 1, per_day: rest })
  }

  runs
}
