# Earned Sending Limits

An HTTP service that raises or lowers each sender's daily email allowance at each receiving provider, according to how their earlier batches fared there. Mailers ask how much of a batch may go, and report bounces and complaints. Senders see a schedule for the remainder, and reviewers impose or lift probation.

## Running it

    stet build
    export MAILER=$(openssl rand -hex 16) REVIEWER=$(openssl rand -hex 16)
    MAILER_TOKENS=mta:$MAILER REVIEWER_TOKENS=rita:$REVIEWER tmp/main &

Those two settings are lists of `name:token`, separated by commas. It listens on `HOST` and `PORT` (127.0.0.1:8080), and keeps its data in the folder `DATA` (data). Set `HOSTS` to the names that it's called by.

    api() { curl -s -H "Authorization: Bearer $1" "127.0.0.1:8080$2" "${@:3}"; }
    api $MAILER /senders --json '{"name":"acme"}'
    api $MAILER /senders/acme/batches --json '{"name":"spring","messages":{"gmail":330}}'

```json
{"name": "spring", "providers": {"gmail": {
  "messages": 330, "permitted": 100, "deferred": 230, "canceled": false,
  "releases": [{"day": "2027-01-06", "first": 1, "last": 100}],
  "schedule": [{"from": "2027-01-07", "through": "2027-01-08", "per_day": 100},
               {"from": "2027-01-09", "through": "2027-01-09", "per_day": 30}]}}}
```

The mailer numbers a batch's messages for each provider from 1, and sends those up to `permitted` that it hasn't sent yet. On each scheduled day it calls `release` for more. It reports feedback by the message's number, so the service never sees an address. All three calls are safe to repeat.

    api $MAILER /senders/acme/batches/spring/release -X POST
    api $MAILER /senders/acme/batches/spring/feedback --json '{"events":[{"provider":"gmail","message":7,"kind":"complaint"}]}'
    api $REVIEWER /senders/acme/probation/impose --json '{"reason":"Bought a list"}'

## Routes

Staff are mailers and reviewers, and `…` stands for `/senders/:sender`.

| Route | Who | What it does |
|-|-|-|
| `POST /senders`, `GET /senders` | staff | Registers a sender, or lists them |
| `POST …/key` | staff | Issues the sender's read-only bearer key, in place of any earlier one |
| `POST …/batches` | mailer | Splits a new batch into permitted and deferred parts |
| `POST …/batches/:batch/release` | mailer | Permits what may go today of the remainder |
| `POST …/batches/:batch/cancel` | staff | Takes the remainder out of the queue |
| `POST …/batches/:batch/feedback` | mailer | Takes events of kind `bounce` or `complaint`. Each is `counted`, `duplicate` or `not_sent` |
| `POST …/probation/impose`, `…/probation/lift` | reviewer | Each takes a `reason` |
| `GET …`, `…/history` | staff, that sender | Its probation, and every rise, fall and decision |
| `GET …/batches/:batch` | staff, that sender | The batch, with its schedule as of now |
| `GET …/providers`, `…/providers/:provider` | staff, that sender | The rung, the allowance and today's mail |
| `GET …/providers/:provider/days`, `…/providers/:provider/queue` | staff, that sender | How each day fared, and the batches that wait |

Lists other than the queue are `{"items": […], "next": …}`, and take `?limit=` and `?from=NEXT`. An error is `{"error": CODE, "message": …}`.

A batch has up to 20 providers, with 10 million messages for each, and feedback has up to 1,000 events a request. A sender may have 1,000 batches and 100 million messages waiting at a provider.

## The ladder

The allowances are 50, 100, 250, 500, 1,000, 2,500 and so on, up to 1,000,000 for each UTC day. A sender starts at 100 at each provider. Waiting mail goes in the order that it was asked for.

- **A rise.** A day is judged 72 hours after it ends. Its *sample* is the mail of the batches that each sent at least 25 messages to that provider on that day. It earns one rung if the sample is at least half the allowance, the day's bounces are at most 2% of the sample and its complaints at most 0.1%, and the sender hasn't moved on that ladder since.
- **A fall.** A day costs one rung as soon as 5% of its mail has bounced (and at least 5 messages), or 0.3% has drawn complaints (and at least 2). If it had earned a rise, it costs two.
- **Probation** holds a sender to 50 a day at every provider, with no rises.

## What's checked

**Proved**
- A batch's permitted and deferred parts add up to the whole, as stored and in the reply's record. No route changes the whole, or takes back what was permitted.
- A day's count of mail grows only on that day, and never past the allowance then in force. Given that count and the mail that's ahead in the queue, nothing is deferred while there's room for it.
- A schedule adds up to the mail that waits, and no entry has more for a day than the allowance.
- No route or job raises a sender by more than a rung at once, while it's on probation, or without a day whose stored counts show that it's old, large and clean enough. No day earns two rises. A batch adds nothing to the sample until its count for the day reaches 25.
- The functions that decide on a rise or a fall do so exactly at the thresholds above. Each fall is charged to a day at that provider which hasn't caused one before.
- Counting an event adds exactly one to one day, and only if it has no stored report yet.
- Only a change made in the reviewer's role imposes or lifts probation, and history is never rewritten.

**Checked on every change,** which is refused if it fails: that what's permitted is added to today's count, that a report is kept for good and names the day its message was sent, and that each day's bounces and complaints match its reports.

**Only tested:** sign-in and keeping senders apart, the ladder's values and looking up a sender's allowance and probation, the queue's order, a schedule's dates, adding up a batch's mail for the sample, how far a fall goes, that a move sets earlier days aside, that every rise or fall that's due is made and recorded, and behavior under races and crashes. The server is also compared with a plain model that keeps every message.
