# Earned Sending Limits

An email platform starts new customers on small daily allowances, and lets them earn larger ones. This HTTP service keeps those allowances. It raises or lowers each one according to how the customer's earlier mail fared. It sends no mail itself, and never sees an address.

- A **sender** is a customer. It has its own allowance at each receiving **provider**, such as gmail.
- A **mailer** is one of the platform's programs that send mail. It asks how much of a **batch** may go, and later reports the bounces and complaints.
- A **reviewer** is a person who can put a sender on probation, or lift it.

The part of a batch that may go is *permitted*. The rest is *deferred*, and waits in a queue with a schedule. All days are UTC days.

## Sending a first batch

These commands are for bash, and need `stet`, `openssl` and `curl` 7.82 or later. Build the server, start it with a token for one mailer and one reviewer, and wait until it answers.

```sh
stet build
export MAILER=$(openssl rand -hex 16) REVIEWER=$(openssl rand -hex 16)
MAILER_TOKENS=mta:$MAILER REVIEWER_TOKENS=rita:$REVIEWER tmp/main > server.log 2>&1 &
curl -s -w '\n' --retry 10 --retry-connrefused 127.0.0.1:8080/healthz
api() { curl -s -w '\n' -H "Authorization: Bearer $1" "127.0.0.1:8080$2" "${@:3}"; }
```

**Register a sender, and ask for a batch** of 330 messages to gmail.

```sh
api $MAILER /senders --json '{"name":"acme"}'
api $MAILER /senders/acme/batches --json '{"name":"spring","messages":{"gmail":330}}'
```

A new sender may send 100 a day, so 100 are permitted and the rest are scheduled. On January 7, 2027, the reply is this:

```json
{"name": "spring", "urgent": false, "last_day": null, "providers": {"gmail": {
  "messages": 330, "permitted": 100, "deferred": 230,
  "canceled": false, "dormant": false, "expired": false, "unscheduled": 0,
  "releases": [{"day": "2027-01-07", "first": 1, "last": 100}],
  "schedule": [{"from": "2027-01-08", "through": "2027-01-09", "per_day": 100},
               {"from": "2027-01-10", "through": "2027-01-10", "per_day": 30}]}}}
```

The mailer numbers a batch's messages for each provider from 1. It sends those up to `permitted` that it hasn't sent yet.

**Release the batch** to be permitted more. Today's allowance is used up, so the reply is the same for now. Tomorrow this call would take `permitted` to 200.

```sh
api $MAILER /senders/acme/batches/spring/release -X POST
```

**Report feedback** by the message's number, and see where the sender stands.

```sh
api $MAILER /senders/acme/batches/spring/feedback --json '{"events":[
  {"provider":"gmail","message":7,"kind":"complaint"},
  {"provider":"gmail","message":8,"kind":"complaint"}]}'
api $MAILER /senders/acme/providers/gmail
```

```json
{"outcomes": ["counted", "counted"]}
{"provider": "gmail", "rung": 0, "allowance": 50, "sent_today": 100, "reserve": 0}
```

Two complaints in 100 messages make a bad day, so the allowance has fallen to 50. With no bounces or complaints, it would have risen to 250 on January 11.

The examples below go on from here. When you're done, `kill %1` stops the server. Its data stays in the folder `data`, so remove that before you start over.

## How an allowance moves

The allowances form a ladder, and each step on it is a **rung**. Rung 0 allows 50 messages a day. The next ones allow 100, 250, 500, 1,000, 2,500 and so on, up to 1,000,000 on rung 13. A sender starts on rung 1 at each provider. What's judged is one day's mail at one provider.

- **A rise.** A day is judged 72 hours after it ends. Its *sample* is the mail of the batches that each sent at least 25 messages to that provider on that day. It earns one rung if the sample is at least half the allowance, the day's bounces are at most 2% of the sample and its complaints at most 0.1%, and the sender hasn't moved on that ladder since.
- **A fall.** A day costs one rung as soon as 5% of its mail so far has bounced (and at least 5 messages), or 0.3% has drawn complaints (and at least 2). Clean mail later in the day doesn't undo that. Feedback is never too late to count, and a day that had earned a rise costs two rungs.
- **Probation** holds a sender to 50 a day at every provider, with no rises. Lifting it gives back what the sender had earned, less any falls since.

A message counts as sent on the day that it's permitted, and a mailer can't say that it didn't go. So **mail that was permitted and never sent can earn a rise.**

## Writing a mailer

- **Release every waiting batch once a day, whatever its schedule says.** A schedule isn't a promise of dates: it moves with the allowance, the reserve and the mail ahead. A daily release also keeps a batch from going dormant.
- **Release them in the queue's order.** A later batch leaves room for the earlier ones. But urgent mail, a fall, probation, a larger reserve or a batch that wakes can take that room before they're released. An earlier batch could then miss its last day, though the later one's mail went.
- **Agree on one spelling for each provider.** Mailers decide which provider an address belongs to, and each name has its own allowance, even on probation. So `gmail` and `gmail.com` would get a full day's mail each.
- **Report only hard bounces,** since every reported bounce counts. A message can have one bounce and one complaint. One malformed event, such as message 0, gets the whole request a 400, and none of it is counted.

### Retrying

An ask, a release and feedback are all safe to repeat. An ask with the same name, counts, providers, urgency and last day gets 200 and the batch as it stands, even if that's expired or canceled. Any other ask under that name gets 409 `batch_exists`, unless it's a correction.

A write may also have an `idempotency-key` header, which is a text that the caller makes up for that one request. Once that request has succeeded, a repeat under the same key changes nothing, even where a second release or cancel would. A key lasts a day, and a different request under that key gets 409 `key_reused`. **A mailer gets 429 after 100,000 writes under a key in a day,** counted over all senders.

### Getting a password reset through

Set a reserve before the newsletter is asked for, so that it can't spend the whole day's allowance. Then ask for the reset as urgent.

```sh
api $MAILER /senders --json '{"name":"shop"}'
api $MAILER /senders/shop/reserve --json '{"percent":20}'
api $MAILER /senders/shop/batches --json '{"name":"news","messages":{"gmail":50000}}'
api $MAILER /senders/shop/batches --json '{"name":"reset-1","messages":{"gmail":1},"urgent":true}'
```

`news` is permitted 80 of the day's 100, and `reset-1` is permitted at once. With no reserve it would be first in line, but for tomorrow. If a late reset is of no use, also give today's date as its `"last_day"`.

- **A fall can leave no room for urgent mail that day, whatever the reserve.** If `news` drew two complaints, the allowance would be 50, and more than that has already gone.
- **A reserve of 50 percent can stop all rises.** Ordinary mail then gets just the half that a rise needs, so one small batch a day leaves the sample short.

### Correcting a batch

Cancel it, and ask again under the same name with different counts, providers, urgency or last day. Here `spring` has had all of today's allowance, so `sale` is permitted nothing.

```sh
api $MAILER /senders/acme/batches --json '{"name":"sale","messages":{"gmail":5000}}'
api $MAILER /senders/acme/batches/sale/cancel -X POST
api $MAILER /senders/acme/batches --json '{"name":"sale","messages":{"gmail":500}}'
```

The corrected ask gets 201, and is a new batch: it joins the back of the line for its kind, and numbers its messages from 1. It replaces the canceled batch at every provider. It can be refused as any new batch can, and the canceled batch then stays as it was.

- **A batch that was permitted any mail can't be corrected,** even at just one of its providers, because feedback on that mail still comes under its name. Nor can one that isn't canceled, even if it's dormant or expired. The ask gets 409 `batch_exists`, so ask for the rest under a new name.
- **An ask that a correction has replaced gets 409 `batch_exists` for good,** under that sender and name. That holds after its last day, and for a repeat under its `idempotency-key`.
- **A late cancel or release acts on the correction,** unless it's a repeat under its `idempotency-key`. Even then its reply shows the correction.

## The queue

A sender has a queue at each provider. Urgent mail goes before ordinary mail, and each kind goes in the order that it was asked for. A queue may have 1,000 batches and 100 million messages of each kind waiting. An ask that would overfill its own kind gets 409 `queue_full`.

- **Urgent mail** may use the whole allowance. Dormancy, probation and the ladder treat both kinds alike. A batch's urgency and last day cover all of its providers, and never change.
- **The reserve** is a percentage of the allowance now in force at each provider, rounded down. It starts at 0, and a change applies at once, taking back nothing. A day's ordinary mail gets the allowance less the larger of the reserve and that day's urgent mail, permitted plus scheduled. Unused reserve is lost.
- **A last day,** such as `"2027-03-03"`, is the last day when a batch's mail may be permitted. A new batch gets 400 if that has passed.
- **Unscheduled mail** is what waits but doesn't fit by the last day, or by 9999-12-31 if there's none. No ask is refused for it. It keeps its place and counts toward the queue's limits, since room may open, but takes no room from others' schedules.
- **Expired mail** is what still waited when the last day ended, even if the server was down. It stays deferred, leaves the queue and its limits, and is neither dormant nor unscheduled. A release permits nothing, and feedback still counts.

### Dormant batches

A batch is *called*, at all of its providers, when it's first asked for or corrected, and by each release, even one that permits nothing. A read, feedback, a repeated ask, a release that gets 400 and a repeat under an `idempotency-key` aren't calls.

Its waiting mail is *dormant* once three whole days have passed with no call, even if the server was down. So a batch that was last called on March 1 is dormant from 00:00 on March 5. Its reply and its entry in the queue then say `"dormant": true`, at each provider where mail waits.

- Other batches, even dormant ones, are permitted and scheduled as if dormant mail weren't there.
- It stays deferred, keeps its place, and counts toward the queue's limits. The batch can be canceled, and takes feedback. Its own schedule is the one that it would have if it were awake, so it may overlap others'.
- A release wakes it in its old place, and permits what it may then have of today's remaining room. What others were permitted meanwhile stands, but their waiting mail is behind it again.

## Routes

Staff are mailers and reviewers, and `…` stands for `/senders/:sender`. Callers send their token or key as `Authorization: Bearer`.

| Route | Who | What it does |
|-|-|-|
| `GET /healthz` | anyone, with no token | Answers 200 while the server is up |
| `POST /senders`, `GET /senders` | staff | Registers a sender, or lists them |
| `POST …/key` | staff | Issues the sender's read-only key, in place of any earlier one |
| `POST …/reserve` | staff | Sets the `percent` of each allowance that's kept for urgent mail, from 0 to 50 |
| `POST …/batches` | mailer | Splits a new batch into permitted and deferred parts. It may be `urgent`, have a `last_day`, and correct a canceled batch |
| `POST …/batches/:batch/release` | mailer | Wakes the batch if it's dormant, and permits what may go today of the remainder |
| `POST …/batches/:batch/cancel` | staff | Takes the remainder out of the queue |
| `POST …/batches/:batch/feedback` | mailer | Takes events of kind `bounce` or `complaint`. Each is `counted`, `duplicate` or `not_sent` |
| `POST …/probation/impose`, `…/probation/lift` | reviewer | Imposes or lifts probation. Each takes a `reason` |
| `GET …` | staff, that sender | Shows its probation and its reserve |
| `GET …/history` | staff, that sender | Lists its rises, falls and decisions on probation, and nothing else |
| `GET …/batches/:batch` | staff, that sender | Shows the batch, with its schedule as of now |
| `GET …/providers`, `…/providers/:provider` | staff, that sender | Shows the rung, the allowance, today's mail and the reserve in messages |
| `GET …/providers/:provider/days`, `…/providers/:provider/queue` | staff, that sender | Lists how each day fared, or the batches that wait |

Lists other than the queue are `{"items": […], "next": …}`. A page has 50 items, or up to 200 with `?limit=`. Pass `next` as `?from=` for the next page, until it's null.

An error is `{"error": CODE, "message": …}`. A body with an unknown field gets 400, and changes nothing. A release, a cancel and the issue of a key take an empty body or `{}`. A batch has up to 20 providers, with 10 million messages for each, and feedback has up to 1,000 events a request.

## Running it for real

`MAILER_TOKENS` and `REVIEWER_TOKENS` are lists of `name:token`, separated by commas. The server listens on `HOST` and `PORT` (127.0.0.1:8080), and keeps its data in the folder `DATA` (data). Set `HOSTS` to the names that it's called by.

- **Keep the clock right, because it's trusted.** If it's set ahead, days are judged early, and batches go dormant and expire early. A sender that moves meanwhile can't rise again until that date really comes, and nobody can reset a standing. A batch that's called meanwhile stays awake until after that date, unless it's called again.
- **An outage counts as time for feedback.** After a long one, a day can earn a rise before the mailers deliver the feedback that they held, and only a fall takes a rise back.
- **Back up `DATA` before you upgrade.** An older version won't start on data that it would lose, such as a replaced ask or an urgent batch. The first start may be slow, if it has to rebuild the queues' indexes.

## What's proved, and what's only tested

There are three degrees of sureness here.

- **Proved** means that `stet prove` shows it for every input. A rule that's proved *for every route* covers the background job too, and is also checked on every change. Where something is proved *of a function*, it's only tested that the routes give that function the right inputs, and pass its answer on.
- **Checked** means that the store tests every change, and saves none that breaks the rule. A bug could still make a request fail.
- **Tested** means that `stet test --scripts` tries examples and generated cases.

These are the rules that must always hold, by their numbers in [NOTES.md](NOTES.md).

| Rule | How sure | Where that stops |
|-|-|-|
| 1. A batch's parts add up, and its schedule covers what waits | Partly proved | That the parts always add up is proved. That the schedule and the unscheduled mail cover what waits is proved of a function. That all of a waiting batch's deferred mail counts as waiting is only tested. |
| 2. A day's mail stays within the allowance | Proved for every route, in part by totals | That a day counts its batches' mail and no other is proved of a change's total over all providers. For each provider alone, it's proved of releasing a batch, and checked. The ladder's values are only tested. |
| 3. A rise takes a large, old and clean day, sent since the last move | Proved for every route, in part by totals | That samples hold no mail but their batches' is proved of a change's total, and for each provider alone, of releasing a batch. That every day gets judged when it's due is only tested. |
| 4. Feedback counts once, against the day it was sent | Proved for every route | That no event of a request is left out is proved of a function. |
| 5. Only a bad day lowers an allowance, once, by what it costs | Proved for every route, in part by totals | That nobody falls too far is proved of a change's total over all providers. For each provider alone, it's proved of counting an event, and checked. |
| 6. Only a reviewer decides probation, and nobody climbs on it | Proved for every route | That sign-in gives the reviewer's role only to reviewers is only tested. |
| 7. No other sender sees my batches or standing | Partly proved | It's proved of functions that a key is let in only to its own sender, and that no other sender's data affects a refusal, `GET …` or `GET …/providers/:provider`. Sign-in, that each route makes the check, and the other replies are only tested. Nothing checks what a sender could learn from timing. |
| 8. A dormant batch delays no other mail | Only tested | It's proved of a function when mail is dormant, but not that the queue then skips it. |
| 9. Going dormant loses no mail and no place | Proved for every route | This is about the stored size and place. That the queue follows those places is only tested. |
| 10. A later batch takes no room that's kept for an earlier one | Only tested | The arithmetic is proved of functions, given the mail that's ahead. Finding that mail isn't. |
| 11. One sender's full queues don't hold up another's writes | Only tested | It's proved that replies' schedules and a queue's listing are worked out in a read, which no writer waits for. It's also proved that asks, releases, schedules and feedback run under a limit on work at once, but not that it's each sender's own, or low enough. The tests allow a wait of under a second, behind bursts of up to 256 calls. |
| 12. Ordinary mail stays out of the reserve | Proved for every route | This rests on the day's count of mail, as in rule 2. Setting the reserve is only tested. |
| 13. Nothing is permitted after its last day | Proved for every route | That a schedule may use the last day itself is only tested. |
| 14. Ordinary mail never delays urgent mail, or gets it refused | Only tested | Neither finding the mail that's ahead nor the queue's limits are proved. |
| 15. A retry never brings back canceled mail, or shows another batch | Partly checked | It's checked that a canceled batch returns only as a different ask that was never replaced, and proved for every route that a replaced ask is never forgotten. What a retry is shown is only tested. |
| 16. A correction gets no better place than a new name would | Partly checked | It's checked that it's further back than the canceled batch was. That it's at the very back is only tested. |

**These are proved for every route too.** A batch is removed only if it's canceled and was permitted nothing. Otherwise it keeps its size, urgency, last day and releases, and each new release and call is dated today. A day that's judged gets any rise that it has earned, and a bad day always costs its rungs. History is never rewritten. All of the store's rules are in [src/rules/](src/rules/).

**These are proved of functions too.** A new batch is stored as it was asked for, and a name is freed just when its batch may be corrected. Mail expires just when its last day ends. Given the mail that's ahead, nothing is deferred while there's room for it, and a schedule takes just the room that's left each day, up to its last day.

**Take anything else as only tested.** That includes who may call which route, reading requests and writing replies, that a cancel takes a batch out of line, that an ask or a release permits all that there's room for, and that each move is recorded in history. The tests also cover races, crashes, the largest requests and a start on older data, and compare the server with a plain model that keeps every message.

**The proofs trust** the store's tables and the clock. They're about each change, so they also trust the rows that were saved before a rule was added.
