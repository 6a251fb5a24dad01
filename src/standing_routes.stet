// The routes that show where a sender stands at each provider.
import json { Json }
import time { Date }
import server/http { Request }
import server/verbs { Verbs }
import ./access { Viewer }
import ./names { Name }
import ./paging { Listing, Wanted }
import ./queue/queue { Waiting }
import ./state { database, State }

pub fn add_routes(edit router: http.Router<Text>) {
  router.read("GET /senders/:sender/providers", list)
  router.read("GET /senders/:sender/providers/:provider", show)
  router.read("GET /senders/:sender/providers/:provider/queue", show_queue)
}

pub data StandingReply is Json {
  provider: Text,
  rung: Int,
  allowance: Int,
  sent_today: Int,
  reserve: Int,
}

pub fn describe(state: State, sender: Str, provider: Str, today: Date) -> StandingReply {
  StandingReply {
    provider,
    rung: state.standing(sender, provider).rung,
    allowance: state.allowance(sender, provider),
    sent_today: state.tally(sender, provider, today).sent,
    reserve: state.reserve(sender, provider),
  }
}

fn list(viewer: Viewer, request: Request, wanted: Wanted) -> Listing<StandingReply> {
  today = time.date(Clock.now())
  database.read(request, state => {
    page = state.standings.all()
      .under(viewer.sender)
      .page(wanted.from, wanted.limit, ((_, provider), _) => {
        describe(state, viewer.sender, provider, today)
      })

    Listing { items: page.items, next: page.next }
  })
}

fn show(viewer: Viewer, request: Request, provider: Name) -> StandingReply {
  today = time.date(Clock.now())
  database.read(request, state => { describe(state, viewer.sender, provider, today) })
}

data QueueReply is Json { batches: List<Waiting> }

fn show_queue(viewer: Viewer, request: Request, provider: Name) -> QueueReply {
  today = time.date(Clock.now())
  database.read(request, state => {
    QueueReply { batches: queue.list(state, viewer.sender, provider, today) }
  })
}
