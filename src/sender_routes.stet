// The routes that register and show senders.
import error
import json { Json }
import server/http { Request, Response, Staff }
import server/verbs { Verbs }
import ./names { Name }
import ./state { database, Sender }

pub fn add_routes(edit router: http.Router<Text>) { router.write("POST /senders", register) }

data NewSender is Json { name: Name }
data SenderReply is Json { name: Text, joined_at: Moment }

fn register(caller: Staff<Text>, request: Request, new: NewSender) -> Response {
  database.write(request, caller, (state, tx) => {
    if state.senders.has(new.name) {
      fail error.conflict("There's already a sender with that name.", code: "sender_exists")
    }

    state.senders.insert(new.name, Sender { joined_at: tx.now })
    http.json_of(201, SenderReply { name: new.name, joined_at: tx.now })
  })
}
