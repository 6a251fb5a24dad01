// How much mail may go today, and when the rest will. This is only arithmetic: queue.stet finds the
// mail that's ahead.
import ../ladder { DayCount }
import ./limits { max_waiting_messages }

pub type Backlog = Int where 0 <= it <= max_waiting_messages

// How many messages of one kind may go in a day.
type PerDay = Int where 1 <= it <= ladder.highest_allowance

// What a batch finds at a provider today. `sent` is over `allowance` if that was lowered today.
// `ahead` is the room that's taken by the schedules of the mail that goes before it.
pub data Room { allowance: PerDay, sent: DayCount, ahead: Size }

// Each day has a slot for each message that it allows. This counts those that are spoken for, from
// the start of today.
fn Room.taken_slots(self) -> Int { min(@sent, @allowance) + @ahead }

// How many more messages today has room for, once the mail ahead has had its turn.
pub fn Room.left_today(self) -> DayCount { max(@allowance - @taken_slots(), 0) }

// How many of `wanted` messages may go now.
pub fn Room.permits(self, wanted: Backlog) -> DayCount {
  claim result <= wanted

  // The allowance is never exceeded, even once the earlier batches have had their turn.
  claim result == 0 or @sent + @ahead + result <= @allowance

  // Nothing is held back while there's room for it.
  claim result == wanted or @sent + @ahead + result >= @allowance

  min(wanted, @left_today())
}

// `per_day` messages go on each of `days` days in a row, from `start` days after today.
pub data Run { start: Int, days: Int, per_day: Int }

// How many messages a schedule has for the day that's `day` days after today.
pub spec fn planned_on(runs: [Run], day: Int) -> Int {
  runs.sum(run => if run.start <= day < run.start + run.days { run.per_day } else { 0 })
}

// How many of the first `queued` messages in line go on that day, if each day is filled in turn.
spec fn Room.share_of(self, queued: Int, day: Int) -> Int {
  if day < 0 { return 0 }
  room_today = max(@allowance - @sent, 0)
  if day == 0 { return min(queued, room_today) }
  min(max(queued - room_today - (day - 1) * @allowance, 0), @allowance)
}

// When `waiting` messages will go, if the allowance stays as it is.
pub fn Room.plan(self, waiting: Backlog) -> List<Run> {
  claim result.sum(run => run.days * run.per_day) == waiting
  claim every run in result {
    run.start >= 0 and run.days >= 1 and 1 <= run.per_day <= @allowance
  }

  // The entries are in order, and no two share a day or have a day between them.
  claim every i in 1..result.size { result[i].start == result[i - 1].start + result[i - 1].days }

  // On each day, the batch gets just the room that the mail ahead of it leaves.
  claim every day: Int {
    planned_on(result, day) == @share_of(@ahead + waiting, day) - @share_of(@ahead, day)
  }

  var runs = List<Run>(), start = @taken_slots() / @allowance, left: Int = waiting

  // The first day may be shared with earlier mail.
  taken = @taken_slots() % @allowance
  if taken > 0 and left > 0 {
    per_day = min(left, @allowance - taken)
    runs.push(Run { start, days: 1, per_day })
    start += 1
    left -= per_day
  }

  (full_days, rest) = (left / @allowance, left % @allowance)
  if full_days > 0 {
    runs.push(Run { start, days: full_days, per_day: @allowance })
  }

  if rest > 0 {
    runs.push(Run { start: start + full_days, days: 1, per_day: rest })
  }

  runs
}

// How many of `waiting` messages there's room for in the first `days` days, counting today.
pub fn Room.fitting(self, waiting: Backlog, days: Size) -> Backlog {
  claim result <= waiting

  min(waiting, max(days * @allowance - @taken_slots(), 0))
}

// Another batch's waiting mail, which has `days` days left to go in.
pub data Queued { place: Text, waiting: Backlog, days: Size }

// The room that's left once these have had their turns. What doesn't fit in its days takes none.
pub fn Room.behind(self, queue: [Queued]) -> Room {
  claim result.allowance == @allowance and result.sent == @sent

  // Even unscheduled mail keeps its place: later mail gets none of today's room while it waits.
  spec total = queue.sum(mail => mail.waiting)
  claim @ahead <= result.ahead <= @ahead + total
  claim if queue.all(mail => mail.days >= 1) {
    result.ahead == @ahead + total or result.taken_slots() >= @allowance
  }

  var room = self
  for mail in queue { room.ahead += room.fitting(mail.waiting, mail.days) }
  room
}

// How many more messages the day has room for, once the mail ahead has had its turn.
spec fn Room.left_on(self, day: Int) -> Int {
  (if day == 0 { max(@allowance - @sent, 0) } else { @allowance }) - @share_of(@ahead, day)
}

// The room for ordinary mail, if all that's ahead in this one is the urgent mail that's scheduled.
// Ordinary mail has an allowance of its own, without the reserve, and urgent mail takes from that
// only what doesn't fit in a day's reserve.
pub fn Room.for_ordinary(self, reserve: DayCount, urgent_sent: DayCount) -> Room {
  require reserve < @allowance and urgent_sent <= @sent
  claim result.allowance == @allowance - reserve and result.sent == @sent - urgent_sent

  // A day's ordinary mail gets the allowance less the larger of the reserve and its urgent mail.
  claim every day: Size {
    urgent = @share_of(@ahead, day) + if day == 0 { urgent_sent } else { 0 }
    ordinary_sent = if day == 0 { @sent - urgent_sent } else { 0 }
    result.left_on(day) == max(@allowance - max(reserve, urgent) - ordinary_sent, 0)
  }

  (allowance, sent) = (@allowance - reserve, @sent - urgent_sent)
  (full_days, rest) = (@taken_slots() / @allowance, @taken_slots() % @allowance)
  ahead = if full_days == 0 {
    max(urgent_sent + @ahead - reserve, 0)
  } else {
    max(allowance - sent, 0) + (full_days - 1) * allowance + max(rest - reserve, 0)
  }

  Room { allowance, sent, ahead }
}

// A schedule has as much for today as a release would permit.
pub proof fn today_goes_as_planned(room: Room, waiting: Backlog) {
  claim planned_on(room.plan(waiting), 0) == room.permits(waiting)
}

// A last day cuts a schedule off, and changes nothing of it until then.
pub proof fn a_schedule_stops_at_its_last_day(room: Room, waiting: Backlog, days: Size, day: Int) {
  claim planned_on(room.plan(room.fitting(waiting, days)), day)
    == if day < days { planned_on(room.plan(waiting), day) } else { 0 }
}

pub proof fn no_run_ends_late(room: Room, waiting: Backlog, days: Size) {
  claim every run in room.plan(room.fitting(waiting, days)) { run.start + run.days <= days }
}

// A batch is never told to use the room of one that's ahead of it, or to go before it.
pub proof fn schedules_fit_together(
  room: Room,
  waiting: Backlog,
  later_room: Room,
  later_waiting: Backlog,
  day: Int,
  next: Int,
) {
  require later_room.allowance == room.allowance and later_room.sent == room.sent
  require later_room.ahead >= room.ahead + waiting

  spec (first, second) = (room.plan(waiting), later_room.plan(later_waiting))
  spec free = if day == 0 { max(room.allowance - room.sent, 0) } else { room.allowance }
  claim planned_on(first, day) + planned_on(second, day) <= free
  claim if planned_on(second, day) > 0 and day < next { planned_on(first, next) == 0 }
}
