// How a batch is shown, with its schedule as of today.
import error
import json { Json }
import time { Date }
import ./portion { Portion, Release }
import ./queue/queue
import ./queue/schedule { Room, Run }
import ./state { Part, State }

pub data BatchReply { name: Text, urgent: Bool, last_day: Date?, providers: Map<Text, PartReply> }
pub BatchReply is Json { writes_null = true }

data PartReply {
  messages: Int,
  permitted: Int,
  deferred: Int,
  canceled: Bool,
  dormant: Bool,
  expired: Bool,
  unscheduled: Int,
  releases: List<ReleaseReply>,
  schedule: List<RunReply>,
}

data ReleaseReply { day: Date, first: Int, last: Int }
data RunReply { from: Date, through: Date, per_day: Int }

// Fails with 404 if there's no such batch.
pub fn describe(state: State, sender: Str, batch: Str, today: Date) -> BatchReply {
  parts = state.parts_of(sender, batch)
  terms = error.found(parts.values().first()).terms
  var providers = Map<Text, PartReply>()
  for provider, part in parts {
    room = queue.room_for_schedule(state, sender, provider, part, today)
    providers[provider] = describe_part(part, queue.is_dormant(state, part, today), room, today)
  }

  BatchReply { name: batch, urgent: terms.is_urgent, last_day: terms.last_day, providers }
}

fn describe_part(part: Part, is_dormant: Bool, room: Room, today: Date) -> PartReply {
  claim result.permitted + result.deferred == result.messages == part.portion.whole
  claim result.permitted == part.portion.permitted

  // The reply's schedule is the plan for the mail that fits, with its days counted from today.
  spec plan = room.plan(room.fitting(part.waiting(today), part.terms.days_left(today)))
  claim result.schedule.size == plan.size
  claim every at, run in plan {
    shown = result.schedule[at]
    shown.per_day == run.per_day
      and shown.from.day_number() == today.day_number() + run.start
      and shown.through.day_number() == today.day_number() + run.start + run.days - 1
  }

  // The schedule and the unscheduled mail cover all that waits, and no date is past the last day.
  claim result.unscheduled >= 0
  claim result.unscheduled + plan.sum(run => run.days * run.per_day) == part.waiting(today)
  claim if part.terms.last_day is some(last_day) {
    every shown in result.schedule { shown.through.day_number() <= last_day.day_number() }
  }

  waiting = part.waiting(today)
  scheduled = room.fitting(waiting, part.terms.days_left(today))
  proof schedule.no_run_ends_late(room, waiting, part.terms.days_left(today))
  PartReply {
    messages: part.portion.whole,
    permitted: part.portion.permitted,
    deferred: part.portion.deferred,
    canceled: part.is_canceled,
    dormant: is_dormant,
    expired: part.is_expired(today),
    unscheduled: waiting - scheduled,
    releases: describe_releases(part.portion),
    schedule: room.plan(scheduled).map(run => describe_run(run, today)),
  }
}

fn describe_releases(portion: Portion) -> List<ReleaseReply> {
  var replies = List<ReleaseReply>(), done = 0
  for Release { day, messages } in portion.releases {
    replies.push(ReleaseReply { day, first: done + 1, last: done + messages })
    done += messages
  }

  replies
}

fn describe_run(run: Run, today: Date) -> RunReply {
  RunReply {
    from: days_after(today, run.start),
    through: days_after(today, run.start + run.days - 1),
    per_day: run.per_day,
  }
}

fn days_after(today: Date, days: Int) -> Date {
  today.plus_days(days) else panic("a schedule stops at its final day")
}
