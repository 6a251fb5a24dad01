// The routes by which a mailer asks how much of a batch may go.
import json { Json }
import time { Date }
import server/http { Body, Request, Response, Staff }
import server/saved_state
import server/verbs { Verbs }
import ./access { Mailer, Viewer }
import ./asks
import ./batch_replies { BatchReply }
import ./bodies
import ./names { Name }
import ./portion { Messages }
import ./queue/queue
import ./sending
import ./state { database, Ask, State, Terms }
import ./turns

pub fn add_routes(edit router: http.Router<Text>) {
  router.with(turns.options, group => {
    group.write("POST /senders/:sender/batches", create)
    group.read("GET /senders/:sender/batches/:batch", show)
    group.write("POST /senders/:sender/batches/:batch/release", release)
    group.write("POST /senders/:sender/batches/:batch/cancel", cancel)
  })
}

// A batch's reply reads the queue of each of its providers.
type Sizes = Map<Name, Messages> where 1 <= it.size <= 20, "must have 1 to 20 providers"
data NewBatch is Json { name: Name, messages: Sizes, urgent: Bool = false, last_day: Date? = none }

fn NewBatch.ask(self) -> Ask {
  Ask {
    sizes: Map.of_pairs(@messages.map((name, size) => (Text(name), size))),
    terms: Terms { is_urgent: @urgent, last_day: @last_day },
  }
}

fn create(mailer: Mailer, request: Request, sender: Name, new: NewBatch) -> Response {
  ask = new.ask()
  saved = write_in_turn(request, mailer, sender, ask.sizes.keys(), (state, tx) => {
    match asks.accept(edit state, edit tx, sender, new.name, ask) {
      :new_batch => http.empty(201)
      :retry => http.empty(200)
    }
  })

  reply = read_in_turn(request, sender, (state, today) => {
    asks.check_still_current(state, sender, new.name, ask)
    batch_replies.describe(state, sender, new.name, today)
  })

  http.json_of(saved.status, reply)
}

fn show(viewer: Viewer, request: Request, batch: Name) -> BatchReply {
  read_batch(request, viewer.sender, batch)
}

fn release(mailer: Mailer, request: Request, sender: Name, batch: Name, body: Body) -> BatchReply {
  bodies.check_empty(body)
  providers = database.read(request, state => state.parts_of(sender, batch).keys())
  _ = write_in_turn(request, mailer, sender, providers, (state, tx) => {
    sending.check_batch(state, sender, batch)
    sending.release_batch(edit state, sender, batch, time.date(tx.now))
    http.empty(200)
  })

  read_batch(request, sender, batch)
}

fn cancel(
  caller: Staff<Text>,
  request: Request,
  sender: Name,
  batch: Name,
  body: Body,
) -> BatchReply {
  bodies.check_empty(body)
  _ = database.write(request, caller, (state, _) => {
    sending.check_batch(state, sender, batch)
    sending.cancel_batch(edit state, sender, batch)
    http.empty(200)
  })

  read_batch(request, sender, batch)
}

// Makes a write that may walk the whole queue of each of these providers.
fn write_in_turn(
  request: Request,
  mailer: Mailer,
  sender: Str,
  providers: [Text],
  change: saved_state.Edit<State, Response>,
) -> Response {
  today = time.date(Clock.now())
  waiting = database.read(request, state => {
    providers.sum(provider => queue.length(state, sender, provider, today))
  })

  turns.change(sender, reads: waiting, writes: providers.size, () => {
    database.write(request, mailer.caller, change)
  })
}

// A write reads its reply once it's saved, so that other writers don't wait for its schedules.
fn read_in_turn<E: Copy>(
  request: Request,
  sender: Str,
  read: fn(State, Date) -> BatchReply fails E,
) -> BatchReply {
  turns.read(sender, () => {
    today = time.date(Clock.now())
    database.read(request, state => read(state, today))
  })
}

fn read_batch(request: Request, sender: Str, batch: Str) -> BatchReply {
  read_in_turn(
    request,
    sender,
    (state, today) => batch_replies.describe(state, sender, batch, today),
  )
}
