// The routes that register and show senders, and set their reserves.
import codec
import error
import json { Json }
import server/auth
import server/http { Body, Request, Response, Staff }
import server/verbs { Verbs }
import ./access { Viewer }
import ./bodies
import ./names { Name }
import ./paging { Listing, Wanted }
import ./state { database, Decision, Entry, ReservePercent, Sender, State }

pub fn add_routes(edit router: http.Router<Text>) {
  router.write("POST /senders", register)
  router.write("POST /senders/:sender/key", issue_key)
  router.write("POST /senders/:sender/reserve", set_reserve)
  router.read("GET /senders", list)
  router.read("GET /senders/:sender", show)
  router.read("GET /senders/:sender/history", list_history)
}

data NewSender is Json { name: Name }

pub data SenderReply { name: Text, joined_at: Moment, probation: Decision?, reserve_percent: Int }
SenderReply is Json { writes_null = true }

fn describe(name: Str, sender: Sender) -> SenderReply {
  SenderReply {
    name,
    joined_at: sender.joined_at,
    probation: sender.probation,
    reserve_percent: sender.reserve_percent,
  }
}

fn register(caller: Staff<Text>, request: Request, new: NewSender) -> Response {
  database.write(request, caller, (state, tx) => {
    if state.senders.has(new.name) {
      fail error.conflict("There's already a sender with that name.", code: "sender_exists")
    }

    sender = Sender { joined_at: tx.now }
    state.senders.insert(new.name, sender)
    http.json_of(201, describe(new.name, sender))
  })
}

// The new key replaces any that the sender had.
fn issue_key(caller: Staff<Text>, request: Request, sender: Name, body: Body) -> Response {
  bodies.check_empty(body)
  token = auth.new_token()
  database.write(request, caller, (state, _) => {
    var row = error.found(state.senders.get(sender))
    row.key_hash = codec.hex(token.hash)
    state.senders.put(sender, row)
    http.json(201, json.object().put("sender", sender).finish()).with_token("key", token)
  })
}

data NewReserve is Json { percent: ReservePercent }

fn set_reserve(caller: Staff<Text>, request: Request, sender: Name, new: NewReserve) -> Response {
  database.write(request, caller, (state, _) => {
    var row = error.found(state.senders.get(sender))
    row.reserve_percent = new.percent
    state.senders.put(sender, row)
    http.json_of(200, describe(sender, row))
  })
}

fn list(_: Staff<Text>, request: Request, wanted: Wanted) -> Listing<SenderReply> {
  database.read(request, state => {
    page = state.senders.all().page(wanted.from, wanted.limit, (name, row) => describe(name, row))
    Listing { items: page.items, next: page.next }
  })
}

fn show(viewer: Viewer, request: Request) -> SenderReply {
  database.read(request, state => look_up(state, viewer.sender))
}

pub fn look_up(state: State, name: Str) -> SenderReply {
  describe(name, error.found(state.senders.get(name)))
}

fn list_history(viewer: Viewer, request: Request, wanted: Wanted) -> Listing<Entry> {
  database.read(request, state => {
    rows = state.history.all().under(viewer.sender).reversed()
    page = rows.page(wanted.from, wanted.limit, (_, entry) => entry)
    Listing { items: page.items, next: page.next }
  })
}
