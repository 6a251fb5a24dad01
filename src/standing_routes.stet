// The routes that show where a sender stands at each provider.
import error
import json { Json }
import time { Date }
import server/http { Request, Staff }
import server/verbs { Verbs }
import ./names { Name }
import ./paging { Listing, Wanted }
import ./sending { Waiting }
import ./state { database, State }

pub fn add_routes(edit router: http.Router<Text>) {
  router.read("GET /senders/:sender/providers", list)
  router.read("GET /senders/:sender/providers/:provider", show)
  router.read("GET /senders/:sender/providers/:provider/queue", show_queue)
}

data StandingReply is Json { provider: Text, rung: Int, allowance: Int, sent_today: Int }

fn describe(state: State, sender: Str, provider: Str, today: Date) -> StandingReply {
  StandingReply {
    provider,
    rung: state.standing(sender, provider).rung,
    allowance: state.allowance(sender, provider),
    sent_today: state.tally(sender, provider, today).sent,
  }
}

fn list(_: Staff<Text>, request: Request, sender: Name, wanted: Wanted) -> Listing<StandingReply> {
  today = time.date(Clock.now())
  database.read(request, state => {
    _ = error.found(state.senders.get(sender))
    page = state.standings.all()
      .under(sender)
      .page(wanted.from, wanted.limit, ((_, provider), _) => {
        describe(state, sender, provider, today)
      })

    Listing { items: page.items, next: page.next }
  })
}

fn show(_: Staff<Text>, request: Request, sender: Name, provider: Name) -> StandingReply {
  today = time.date(Clock.now())
  database.read(request, state => {
    _ = error.found(state.senders.get(sender))
    describe(state, sender, provider, today)
  })
}

data QueueReply is Json { batches: List<Waiting> }

fn show_queue(_: Staff<Text>, request: Request, sender: Name, provider: Name) -> QueueReply {
  database.read(request, state => {
    _ = error.found(state.senders.get(sender))
    QueueReply { batches: sending.queue(state, sender, provider) }
  })
}
