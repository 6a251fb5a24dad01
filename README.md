# Earned Sending Limits

An HTTP service that raises or lowers each sender's daily email allowance at each receiving provider, according to how their earlier batches fared there. Mailers ask how much of a batch may go, and report bounces and complaints. Senders see a schedule for the remainder, and reviewers impose or lift probation.

## Running it

    stet build
    export MAILER=$(openssl rand -hex 16) REVIEWER=$(openssl rand -hex 16)
    MAILER_TOKENS=mta:$MAILER REVIEWER_TOKENS=rita:$REVIEWER tmp/main &

Those two settings are lists of `name:token`, separated by commas. It listens on `HOST` and `PORT` (127.0.0.1:8080), and keeps its data in the folder `DATA` (data). Set `HOSTS` to the names that it's called by.

- **Keep the clock right, because it's trusted.** If it's set ahead, days are judged early, and batches go dormant and expire early. A sender that moves meanwhile can't rise again until that date really comes, and nobody can reset a standing. A batch that's called meanwhile stays awake until after that date, unless it's called again.
- **An outage counts as time for feedback.** After a long one, a day can earn a rise before the mailers deliver the feedback that they held, and only a fall takes a rise back.
- **Back up `DATA` before you upgrade.** An older version won't start on data that it would lose, such as a replaced ask or an urgent batch. The first start rebuilds the queues' indexes. If the older version had no dormant batches, its batches count as called on that day.

To register a sender and ask for a batch:

    api() { curl -s -H "Authorization: Bearer $1" "127.0.0.1:8080$2" "${@:3}"; }
    api $MAILER /senders --json '{"name":"acme"}'
    api $MAILER /senders/acme/batches --json '{"name":"spring","messages":{"gmail":330}}'

```json
{"name": "spring", "urgent": false, "last_day": null, "providers": {"gmail": {
  "messages": 330, "permitted": 100, "deferred": 230,
  "canceled": false, "dormant": false, "expired": false, "unscheduled": 0,
  "releases": [{"day": "2027-01-06", "first": 1, "last": 100}],
  "schedule": [{"from": "2027-01-07", "through": "2027-01-08", "per_day": 100},
               {"from": "2027-01-09", "through": "2027-01-09", "per_day": 30}]}}}
```

The mailer numbers a batch's messages for each provider from 1, and sends those up to `permitted` that it hasn't sent yet. It calls `release` for more. It reports feedback by the message's number, so the service never sees an address. All three calls are safe to repeat.

**Mailers should release every waiting batch once a day, whatever its schedule says,** since a rise brings its dates forward. That also keeps it from going dormant.

**Release them in the queue's order.** A later batch leaves room for the earlier ones, but urgent mail, a fall, probation or a larger reserve can take that room before they're released. An earlier batch could then miss its last day, though the later one's mail went.

    api $MAILER /senders/acme/batches/spring/release -X POST
    api $MAILER /senders/acme/batches/spring/feedback --json '{"events":[{"provider":"gmail","message":7,"kind":"complaint"}]}'
    api $REVIEWER /senders/acme/probation/impose --json '{"reason":"Bought a list"}'

### Getting a password reset through

Set a reserve before the newsletter is asked for, so that it can't spend the whole day's allowance. Then ask for the reset as urgent.

    api $MAILER /senders --json '{"name":"shop"}'
    api $MAILER /senders/shop/reserve --json '{"percent":20}'
    api $MAILER /senders/shop/batches --json '{"name":"news","messages":{"gmail":50000}}'
    api $MAILER /senders/shop/batches --json '{"name":"reset-1","messages":{"gmail":1},"urgent":true}'

`news` is permitted 80 of the day's 100, and `reset-1` is permitted at once. With no reserve it would be first in line, but for tomorrow. If a late reset is of no use, also give today's date as its `"last_day"`.

### Correcting a batch

Cancel it, and ask again under the same name with different counts, providers, urgency or last day. Here `spring` has had all of today's allowance, so `sale` is permitted nothing.

    api $MAILER /senders/acme/batches --json '{"name":"sale","messages":{"gmail":5000}}'
    api $MAILER /senders/acme/batches/sale/cancel -X POST
    api $MAILER /senders/acme/batches --json '{"name":"sale","messages":{"gmail":500}}'

The corrected ask gets 201, and is a new batch: it's called today, joins the back of the line for its kind, and numbers its messages from 1. It replaces the canceled batch at every provider, and the name means the new one from then on.

- **A batch that was permitted any mail can't be corrected,** even at just one of its providers. Feedback on that mail still comes under its name, so the ask gets 409 `batch_exists`. The cancel's reply shows what was permitted. Ask for the rest under a new name.
- A batch that isn't canceled keeps its name too, even if it's dormant or expired.
- An ask that's the same as the canceled batch is a retry. It gets 200, and the batch stays canceled.
- An ask that's the same as any that a correction has replaced, under that sender and name, gets 409 `batch_exists` for good, even after its last day, and even as a repeat under its `idempotency-key`. To ask for it again, use a new name.
- A correction can be refused as any new batch can, and the canceled batch then stays as it was.
- A cancel that's repeated after the correction cancels the new batch, unless both cancels have the same `idempotency-key`.

## Routes

Staff are mailers and reviewers, and `…` stands for `/senders/:sender`.

| Route | Who | What it does |
|-|-|-|
| `POST /senders`, `GET /senders` | staff | Registers a sender, or lists them |
| `POST …/key` | staff | Issues the sender's read-only bearer key, in place of any earlier one |
| `POST …/reserve` | staff | Sets the `percent` of each allowance that's kept for urgent mail, from 0 to 50 |
| `POST …/batches` | mailer | Splits a new batch into permitted and deferred parts. It may be `urgent`, have a `last_day`, and correct a canceled batch |
| `POST …/batches/:batch/release` | mailer | Wakes the batch if it's dormant, and permits what may go today of the remainder |
| `POST …/batches/:batch/cancel` | staff | Takes the remainder out of the queue |
| `POST …/batches/:batch/feedback` | mailer | Takes events of kind `bounce` or `complaint`. Each is `counted`, `duplicate` or `not_sent` |
| `POST …/probation/impose`, `…/probation/lift` | reviewer | Each takes a `reason` |
| `GET …`, `…/history` | staff, that sender | Its probation and reserve, and every rise, fall and decision |
| `GET …/batches/:batch` | staff, that sender | The batch, with its schedule as of now |
| `GET …/providers`, `…/providers/:provider` | staff, that sender | The rung, the allowance, today's mail and the reserve in messages |
| `GET …/providers/:provider/days`, `…/providers/:provider/queue` | staff, that sender | How each day fared, and the batches that wait |

Lists other than the queue are `{"items": […], "next": …}`, and take `?limit=` and `?from=NEXT`. An error is `{"error": CODE, "message": …}`. A body with an unknown field gets 400, and changes nothing. A release, a cancel and the issue of a key take an empty body or `{}`.

A batch has up to 20 providers, with 10 million messages for each, and feedback has up to 1,000 events a request. At a provider, a sender may have 1,000 batches and 100 million messages of urgent mail waiting, and as much again of ordinary mail.

## The ladder

The allowances are 50, 100, 250, 500, 1,000, 2,500 and so on, up to 1,000,000 for each UTC day. A sender starts at 100 at each provider. Urgent mail goes before ordinary mail, and each kind in the order that it was asked for.

- **A rise.** A day is judged 72 hours after it ends. Its *sample* is the mail of the batches that each sent at least 25 messages to that provider on that day. It earns one rung if the sample is at least half the allowance, the day's bounces are at most 2% of the sample and its complaints at most 0.1%, and the sender hasn't moved on that ladder since. History dates it 00:00 UTC of the day when it's made.
- **A fall.** A day costs one rung as soon as 5% of its mail has bounced (and at least 5 messages), or 0.3% has drawn complaints (and at least 2). If it had earned a rise, it costs two.
- **Probation** holds a sender to 50 a day at every provider, with no rises.

## Dormant batches

A batch is *called* when it's first asked for, and by each release, even one that permits nothing. A read, feedback, a repeated ask and a release that gets 400 aren't calls. Its waiting mail is *dormant* once three whole UTC days have passed with no call, even if the server was down. So a batch that was last called on March 1 is dormant from 00:00 on March 5. Its reply and its entry in the queue then say `"dormant": true`, at each provider where mail waits.

- Other batches are permitted and scheduled as if dormant mail weren't there.
- It stays deferred, keeps its place, and counts toward the queue's limits. The batch can be canceled, and takes feedback. Its own schedule is the one that it would have if it were awake, so it may overlap others'.
- A release wakes it in its old place, and permits what it may then have of today's remaining room. What others were permitted meanwhile stands, but their waiting mail is behind it again.

## Urgent mail, the reserve and a last day

A batch's urgency and last day cover all of its providers, and never change.

- **Urgent mail** is ahead of all ordinary mail, and may use the whole allowance. Dormancy, probation and the ladder treat both kinds alike. Each kind has its own limits on waiting mail, so only urgent mail can get an urgent ask refused with `queue_full`.
- **The reserve** is a percentage of the allowance now in force at each provider, rounded down. It starts at 0, and a change applies at once, taking back nothing. A day's ordinary mail gets the allowance less the larger of the reserve and that day's urgent mail, permitted plus scheduled. Unused reserve is lost.
- **A last day,** such as `"2027-03-03"`, is the last UTC day when a batch's mail may be permitted. A new batch gets 400 if that has passed.
- **Unscheduled mail** is what waits but doesn't fit by the last day, or by 9999-12-31 if there's none. It keeps its place and counts toward the queue's limits, since room may open, but takes no room from others' schedules.
- **Expired mail** is what still waited when the last day ended, even if the server was down. It stays deferred, leaves the queue and its limits, and is neither dormant nor unscheduled. A release permits nothing, and feedback still counts.

## What's checked

**Proved for every route and job.** These are the rules in src/rules/, which are also checked on every change. A *part* is a batch's mail for one provider.
- A part is removed or replaced only if it's canceled and was permitted nothing. Below, its replacement counts as a new batch.
- A batch's permitted and deferred mail add up to the whole. Nothing changes the whole, or takes back what was permitted. A new release is dated today, and earlier ones keep their days.
- A batch keeps its place, its urgency and its last day, and is permitted nothing after that day.
- A batch counts as called today whenever it's first stored or is permitted more, and no call is given another date. Batches from before calls were recorded share one date, which is set only once.
- A day's count of mail grows only on that day, by what its batches were permitted, and never past the allowance then in force. Its sample is the mail of the batches that sent at least 25 that day.
- A day's count of urgent mail grows by what its urgent batches were permitted. Its ordinary mail never grows past the allowance less the reserve then in force.
- A bounce or a complaint is saved once and for good, and only for a message that was permitted. It adds exactly one to the day that the message was sent, and nothing else changes that day's feedback.
- A rise is one rung, never on probation, and takes a day that's old, large and clean enough. No day earns two. A day is marked `held` only once it's old enough, and only if it has earned nothing.
- After a rise, only mail from that day on can earn another. After a fall, even on the lowest rung, only mail from the next day on can. Neither rules out any later day.
- A day is marked `lowered` exactly when feedback takes it to a threshold, and only once. It costs that provider a rung, or two if it had earned one, down to the lowest. Nobody falls without such a day, or further than those days cost.
- Only a change made in the reviewer's role imposes or lifts probation, and history is never rewritten.
- An ask that has been recorded as replaced is never forgotten.

It's also proved that a reply's schedules and the listing of a queue are worked out in a read, which no writer waits for (src/main.stet). Deciding what an ask or a release permits can walk a whole queue too, and other writers do wait for that. So it's proved that this, a reply's schedules and the counting of feedback run only under a limit on work at once (src/turns.stet). That the limit is each sender's own, and is low enough, is only tested.

**Proved of single functions.** That the routes give them the right inputs, and pass their answers on, is only tested.
- A new batch is stored with the sizes, urgency, last day and place that it's given, and isn't canceled. A reply is made from the stored counts of permitted and deferred mail.
- A name is freed for a correction just when its batch is canceled and was permitted nothing, at all of its providers. Nothing is then left of that batch, and no other is touched.
- A release records a call at all of the batch's providers.
- A part is dormant just when its mail waits and three whole days have passed since its recorded call. It's expired just when its last day has ended, and it has deferred mail that wasn't canceled.
- An allowance is that of the stored rung, or 50 on probation, and a higher rung allows more. A reserve is the stored percentage of that, rounded down.
- Given today's count and the mail that's ahead in the queue, nothing is deferred while there's room for it. Mail that's ahead keeps today's room from later mail, even if it's partly unscheduled.
- Given how much mail waits, the schedule and the unscheduled mail add up to it. On each day, a schedule takes just the room that the mail ahead leaves, and no two of its entries share a day.
- No schedule has a date after its batch's last day, and cutting one short changes none of its earlier days.
- Given the urgent mail that's permitted and scheduled, each day's room for ordinary mail is the allowance less the larger of that and the reserve, less any ordinary mail that's been sent.
- Every event of a well-formed feedback request is counted, unless it's a repeat or its message never went. One malformed event, such as message 0, gets the whole request a 400, and then none is counted.
- The check on a sender's key lets it in only to its own sender. No other sender's data affects whether it's refused, how it's refused, or what it's told by `GET …` and `GET …/providers/:provider` (src/privacy.stet).

**Where the proofs stop**
- They take the store's word for its tables, and the clock's for the time. They're about each change, so they trust the rows that were saved before a rule was added.
- Two rules are proved only of a change's totals, over all providers: that nobody falls further than its bad days cost, and that a day counts no mail but its batches'. For each provider alone, they're proved of counting an event and of releasing a batch, and checked on every change.
- A canceled batch returns only as a whole, as a different ask, and further back in line than it was. Its old ask is then recorded as replaced, and the new one isn't one of those. That's checked on every change, but not proved.
- The proof of privacy trusts sign-in to name the caller, and each route to make the check and then read the sender that was let in. Nothing checks what a sender could learn from how long a reply or the job takes.

**Only tested**
- Sign-in, who may call which route, the ladder's values, refusing a body that a route doesn't take, and writing a reply as JSON.
- That a cancel takes a batch out of line, that all of a waiting batch's deferred mail counts as waiting, and that a schedule may use the last day itself.
- Finding the mail that's ahead in the queue. So it's only tested that dormant and expired mail delay nothing, that ordinary mail never delays urgent mail, that unscheduled mail takes no room from others' schedules, and that a later batch takes no room that's being kept for an earlier one, except urgent from ordinary.
- That an ask or a release permits all that there's room for, and the message numbers in a reply's `releases`.
- That nothing but a first ask or a release is a call, and that replies show whether a part is dormant or expired.
- That every day gets judged when it's due, and that each move is recorded in history, with a rise at the start of its day.
- The queue's limits, that each kind of mail has its own, and that expired mail leaves them. Refusing a past last day, or a repeated ask that differs, and setting the reserve.
- Telling a retry from a correction or from an ask that was replaced, that an ask is shown only its own batch, that a correction's place is the very back of its line, and that a refused one leaves the canceled batch as it was.
- That the other replies (batches, queues, days, history and the list of providers, with their paging) don't depend on another sender. The same requests are made with and without that sender's data, and every reply has to be the same.
- Races, crashes, the largest requests, and a start on older data.
- That another sender's ask is answered within a second, behind one sender's burst of asks, releases or feedback. The bursts have up to 256 calls, at allowances from 100 to 1,000,000.

The server is also compared with a plain model that keeps every message, for two senders at two providers. That covers splits, releases, schedules, dormancy, urgency, reserves, last days, retries, corrections, queues, standings, each day's counts and the history.
