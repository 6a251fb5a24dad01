// The routes by which a mailer asks how much of a batch may go.
import error
import json { Json }
import time { Date }
import server/http { Body, Request, Response, Staff }
import server/saved_state
import server/verbs { Verbs }
import ./access { Mailer, Viewer }
import ./bodies
import ./names { Name }
import ./portion { Messages, Portion, Release }
import ./queue/queue
import ./queue/schedule { Room, Run }
import ./sending
import ./state { database, Ask, Part, Replaced, State, Terms }
import ./turns

pub fn add_routes(edit router: http.Router<Text>) {
  router.with(turns.options, group => {
    group.write("POST /senders/:sender/batches", create)
    group.read("GET /senders/:sender/batches/:batch", show)
    group.write("POST /senders/:sender/batches/:batch/release", release)
    group.write("POST /senders/:sender/batches/:batch/cancel", cancel)
  })
}

// A batch's reply reads the queue of each of its providers.
type Sizes = Map<Name, Messages> where 1 <= it.size <= 20, "must have 1 to 20 providers"
data NewBatch is Json { name: Name, messages: Sizes, urgent: Bool = false, last_day: Date? = none }

// A batch that's asked for again uses no more of the allowance, so a mailer can always retry.
fn create(mailer: Mailer, request: Request, sender: Name, new: NewBatch) -> Response {
  terms = Terms { is_urgent: new.urgent, last_day: new.last_day }
  ask = Ask { sizes: Map.of_pairs(new.messages.map((name, size) => (Text(name), size))), terms }
  saved = write_in_turn(request, mailer, sender, ask.sizes.keys(), (state, tx) => {
    _ = error.found(state.senders.get(sender))
    known = state.ask_of(sender, new.name)
    if known == some(ask) { return http.empty(200) }
    if state.was_replaced(sender, new.name, ask) { fail ask_was_replaced() }

    // If the new batch is refused, the change fails as a whole, and a canceled one stays.
    sending.free_name(edit state, sender, new.name)
    if known is some(earlier) {
      state.replaced.insert((sender, new.name, earlier.key()), Replaced {})
    }

    today = time.date(tx.now)
    if terms.final_day() < today { fail error.bad_request("That last day has passed.") }
    sending.add_batch(edit state, sender, new.name, new.messages, tx.new_id(), today, terms)
    http.empty(201)
  })

  http.json_of(saved.status, read_batch(request, sender, new.name, made_by: ask))
}

fn ask_was_replaced() -> error.Error {
  error.conflict(
    "A correction has replaced that ask. To ask for it again, use a new name.",
    code: "batch_exists",
  )
}

fn show(viewer: Viewer, request: Request, batch: Name) -> BatchReply {
  read_batch(request, viewer.sender, batch)
}

fn release(mailer: Mailer, request: Request, sender: Name, batch: Name, body: Body) -> BatchReply {
  bodies.check_empty(body)
  providers = database.read(request, state => sending.parts_of(state, sender, batch).keys())
  _ = write_in_turn(request, mailer, sender, providers, (state, tx) => {
    sending.check_batch(state, sender, batch)
    sending.release_batch(edit state, sender, batch, time.date(tx.now))
    http.empty(200)
  })

  read_batch(request, sender, batch)
}

fn cancel(
  caller: Staff<Text>,
  request: Request,
  sender: Name,
  batch: Name,
  body: Body,
) -> BatchReply {
  bodies.check_empty(body)
  _ = database.write(request, caller, (state, _) => {
    sending.check_batch(state, sender, batch)
    sending.cancel_batch(edit state, sender, batch)
    http.empty(200)
  })

  read_batch(request, sender, batch)
}

// Makes a write that may walk the whole queue of each of these providers.
fn write_in_turn(
  request: Request,
  mailer: Mailer,
  sender: Str,
  providers: [Text],
  change: saved_state.Edit<State, Response>,
) -> Response {
  today = time.date(Clock.now())
  waiting = database.read(request, state => {
    providers.sum(provider => queue.length(state, sender, provider, today))
  })

  turns.change(sender, reads: waiting, writes: providers.size, () => {
    database.write(request, mailer.caller, change)
  })
}

// A write reads its reply once it's saved, so that other writers don't wait for its schedules. A
// correction may have the name by then, above all on a repeat, so an ask says which batch it means.
fn read_batch(request: Request, sender: Str, batch: Str, made_by: Ask? = none) -> BatchReply {
  turns.read(sender, () => {
    today = time.date(Clock.now())
    database.read(request, state => {
      if made_by is not none and state.ask_of(sender, batch) != made_by { fail ask_was_replaced() }
      describe(state, sender, batch, today)
    })
  })
}

data BatchReply { name: Text, urgent: Bool, last_day: Date?, providers: Map<Text, PartReply> }
BatchReply is Json { writes_null = true }

data PartReply {
  messages: Int,
  permitted: Int,
  deferred: Int,
  canceled: Bool,
  dormant: Bool,
  expired: Bool,
  unscheduled: Int,
  releases: List<ReleaseReply>,
  schedule: List<RunReply>,
}

data ReleaseReply { day: Date, first: Int, last: Int }
data RunReply { from: Date, through: Date, per_day: Int }

// Fails with 404 if there's no such batch.
fn describe(state: State, sender: Str, batch: Str, today: Date) -> BatchReply {
  parts = sending.parts_of(state, sender, batch)
  terms = error.found(parts.values().first()).terms
  var providers = Map<Text, PartReply>()
  for provider, part in parts {
    room = queue.room_for_schedule(state, sender, provider, part, today)
    providers[provider] = describe_part(part, queue.is_dormant(state, part, today), room, today)
  }

  BatchReply { name: batch, urgent: terms.is_urgent, last_day: terms.last_day, providers }
}

fn describe_part(part: Part, is_dormant: Bool, room: Room, today: Date) -> PartReply {
  claim result.permitted + result.deferred == result.messages == part.portion.whole
  claim result.permitted == part.portion.permitted

  // The reply's schedule is the plan for the mail that fits, with its days counted from today.
  spec plan = room.plan(room.fitting(part.waiting(today), part.terms.days_left(today)))
  claim result.schedule.size == plan.size
  claim every at, run in plan {
    shown = result.schedule[at]
    shown.per_day == run.per_day
      and shown.from.day_number() == today.day_number() + run.start
      and shown.through.day_number() == today.day_number() + run.start + run.days - 1
  }

  // The schedule and the unscheduled mail cover all that waits, and no date is past the last day.
  claim result.unscheduled >= 0
  claim result.unscheduled + plan.sum(run => run.days * run.per_day) == part.waiting(today)
  claim if part.terms.last_day is some(last_day) {
    every shown in result.schedule { shown.through.day_number() <= last_day.day_number() }
  }

  waiting = part.waiting(today)
  scheduled = room.fitting(waiting, part.terms.days_left(today))
  proof schedule.no_run_ends_late(room, waiting, part.terms.days_left(today))
  PartReply {
    messages: part.portion.whole,
    permitted: part.portion.permitted,
    deferred: part.portion.deferred,
    canceled: part.is_canceled,
    dormant: is_dormant,
    expired: part.is_expired(today),
    unscheduled: waiting - scheduled,
    releases: describe_releases(part.portion),
    schedule: room.plan(scheduled).map(run => describe_run(run, today)),
  }
}

fn describe_releases(portion: Portion) -> List<ReleaseReply> {
  var replies = List<ReleaseReply>(), done = 0
  for Release { day, messages } in portion.releases {
    replies.push(ReleaseReply { day, first: done + 1, last: done + messages })
    done += messages
  }

  replies
}

fn describe_run(run: Run, today: Date) -> RunReply {
  RunReply {
    from: days_after(today, run.start),
    through: days_after(today, run.start + run.days - 1),
    per_day: run.per_day,
  }
}

fn days_after(today: Date, days: Int) -> Date {
  today.plus_days(days) else panic("a schedule stops at its final day")
}
