// The routes by which a mailer asks how much of a batch may go.
import error
import json { Json }
import time { Date }
import server/http { Body, Request, Response, Staff }
import server/saved_state
import server/verbs { Verbs }
import ./access { Mailer, Viewer }
import ./batch_replies { BatchReply }
import ./bodies
import ./names { Name }
import ./portion { Messages }
import ./queue/queue
import ./sending
import ./state { database, Ask, Replaced, State, Terms }
import ./turns

pub fn add_routes(edit router: http.Router<Text>) {
  router.with(turns.options, group => {
    group.write("POST /senders/:sender/batches", create)
    group.read("GET /senders/:sender/batches/:batch", show)
    group.write("POST /senders/:sender/batches/:batch/release", release)
    group.write("POST /senders/:sender/batches/:batch/cancel", cancel)
  })
}

// A batch's reply reads the queue of each of its providers.
type Sizes = Map<Name, Messages> where 1 <= it.size <= 20, "must have 1 to 20 providers"
data NewBatch is Json { name: Name, messages: Sizes, urgent: Bool = false, last_day: Date? = none }

// A batch that's asked for again uses no more of the allowance, so a mailer can always retry.
fn create(mailer: Mailer, request: Request, sender: Name, new: NewBatch) -> Response {
  terms = Terms { is_urgent: new.urgent, last_day: new.last_day }
  ask = Ask { sizes: Map.of_pairs(new.messages.map((name, size) => (Text(name), size))), terms }
  saved = write_in_turn(request, mailer, sender, ask.sizes.keys(), (state, tx) => {
    _ = error.found(state.senders.get(sender))
    known = state.ask_of(sender, new.name)
    if known == some(ask) { return http.empty(200) }
    if state.was_replaced(sender, new.name, ask) { fail ask_was_replaced() }

    // If the new batch is refused, the change fails as a whole, and a canceled one stays.
    sending.free_name(edit state, sender, new.name)
    if known is some(earlier) {
      state.replaced.insert((sender, new.name, earlier.key()), Replaced {})
    }

    today = time.date(tx.now)
    if terms.final_day() < today { fail error.bad_request("That last day has passed.") }
    sending.add_batch(edit state, sender, new.name, new.messages, tx.new_id(), today, terms)
    http.empty(201)
  })

  http.json_of(saved.status, read_batch(request, sender, new.name, made_by: ask))
}

fn ask_was_replaced() -> error.Error {
  error.conflict(
    "A correction has replaced that ask. To ask for it again, use a new name.",
    code: "batch_exists",
  )
}

fn show(viewer: Viewer, request: Request, batch: Name) -> BatchReply {
  read_batch(request, viewer.sender, batch)
}

fn release(mailer: Mailer, request: Request, sender: Name, batch: Name, body: Body) -> BatchReply {
  bodies.check_empty(body)
  providers = database.read(request, state => state.parts_of(sender, batch).keys())
  _ = write_in_turn(request, mailer, sender, providers, (state, tx) => {
    sending.check_batch(state, sender, batch)
    sending.release_batch(edit state, sender, batch, time.date(tx.now))
    http.empty(200)
  })

  read_batch(request, sender, batch)
}

fn cancel(
  caller: Staff<Text>,
  request: Request,
  sender: Name,
  batch: Name,
  body: Body,
) -> BatchReply {
  bodies.check_empty(body)
  _ = database.write(request, caller, (state, _) => {
    sending.check_batch(state, sender, batch)
    sending.cancel_batch(edit state, sender, batch)
    http.empty(200)
  })

  read_batch(request, sender, batch)
}

// Makes a write that may walk the whole queue of each of these providers.
fn write_in_turn(
  request: Request,
  mailer: Mailer,
  sender: Str,
  providers: [Text],
  change: saved_state.Edit<State, Response>,
) -> Response {
  today = time.date(Clock.now())
  waiting = database.read(request, state => {
    providers.sum(provider => queue.length(state, sender, provider, today))
  })

  turns.change(sender, reads: waiting, writes: providers.size, () => {
    database.write(request, mailer.caller, change)
  })
}

// A write reads its reply once it's saved, so that other writers don't wait for its schedules. A
// correction may have the name by then, above all on a repeat, so an ask says which batch it means.
fn read_batch(request: Request, sender: Str, batch: Str, made_by: Ask? = none) -> BatchReply {
  turns.read(sender, () => {
    today = time.date(Clock.now())
    database.read(request, state => {
      if made_by is not none and state.ask_of(sender, batch) != made_by { fail ask_was_replaced() }
      batch_replies.describe(state, sender, batch, today)
    })
  })
}
