// The routes that take bounces and complaints, and show how each day's mail has fared.
import json { Json }
import time { Date }
import server/http { Request, Response }
import server/verbs { Verbs }
import ./access { Mailer, Viewer }
import ./feedback { Event, Outcome }
import ./ladder { Tally, Verdict }
import ./names { Name }
import ./paging { Listing, Wanted }
import ./sending
import ./state { database }
import ./turns

pub fn add_routes(edit router: http.Router<Text>) {
  router.read("GET /senders/:sender/providers/:provider/days", list_days)
  router.with(http.Options { ..turns.options, max_body: 256 << 10 }, group => {
    group.write("POST /senders/:sender/batches/:batch/feedback", report)
  })
}

type Events = List<Event> where 1 <= it.size <= 1_000
data NewFeedback is Json { events: Events }
data FeedbackReply is Json { outcomes: List<Outcome> }

// Each event has its own outcome, so that one stray event doesn't lose the rest.
fn report(
  mailer: Mailer,
  request: Request,
  sender: Name,
  batch: Name,
  new: NewFeedback,
) -> Response {
  turns.change(sender, reads: 0, writes: new.events.size, () => {
    database.write(request, mailer.caller, (state, tx) => {
      sending.check_batch(state, sender, batch)
      outcomes = feedback.record_all(edit state, sender, batch, new.events, tx.now)
      http.json_of(200, FeedbackReply { outcomes })
    })
  })
}

data DayReply is Json {
  day: Date,
  sent: Int,
  sampled: Int,
  bounces: Int,
  complaints: Int,
  verdict: Verdict,
}

fn list_days(
  viewer: Viewer,
  request: Request,
  provider: Name,
  wanted: Wanted,
) -> Listing<DayReply> {
  database.read(request, state => {
    rows = state.tallies.all().under((viewer.sender, provider)).reversed()
    page = rows.page(wanted.from, wanted.limit, ((_, _, day), tally) => {
      Tally { sent, sampled, bounces, complaints, verdict, urgent: _ } = tally
      DayReply { day, sent, sampled, bounces, complaints, verdict }
    })

    Listing { items: page.items, next: page.next }
  })
}
