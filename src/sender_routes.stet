// The routes that register and show senders.
import error
import json { Json }
import server/http { Request, Response, Staff }
import server/verbs { Verbs }
import ./names { Name }
import ./paging { Listing, Wanted }
import ./state { database, Decision, Entry, Sender }

pub fn add_routes(edit router: http.Router<Text>) {
  router.write("POST /senders", register)
  router.read("GET /senders", list)
  router.read("GET /senders/:sender", show)
  router.read("GET /senders/:sender/history", list_history)
}

data NewSender is Json { name: Name }

data SenderReply { name: Text, joined_at: Moment, probation: Decision? }
SenderReply is Json { writes_null = true }

fn describe(name: Str, sender: Sender) -> SenderReply {
  SenderReply { name, joined_at: sender.joined_at, probation: sender.probation }
}

fn register(caller: Staff<Text>, request: Request, new: NewSender) -> Response {
  database.write(request, caller, (state, tx) => {
    if state.senders.has(new.name) {
      fail error.conflict("There's already a sender with that name.", code: "sender_exists")
    }

    sender = Sender { joined_at: tx.now }
    state.senders.insert(new.name, sender)
    http.json_of(201, describe(new.name, sender))
  })
}

fn list(_: Staff<Text>, request: Request, wanted: Wanted) -> Listing<SenderReply> {
  database.read(request, state => {
    page = state.senders.all().page(wanted.from, wanted.limit, (name, row) => describe(name, row))
    Listing { items: page.items, next: page.next }
  })
}

fn show(_: Staff<Text>, request: Request, sender: Name) -> SenderReply {
  database.read(request, state => describe(sender, error.found(state.senders.get(sender))))
}

fn list_history(_: Staff<Text>, request: Request, sender: Name, wanted: Wanted) -> Listing<Entry> {
  database.read(request, state => {
    _ = error.found(state.senders.get(sender))
    rows = state.history.all().under(sender).reversed()
    page = rows.page(wanted.from, wanted.limit, (_, entry) => entry)
    Listing { items: page.items, next: page.next }
  })
}
