# Reviews

## 2027-01-07, of 4aa43f9

### Bug: a full queue of small batches holds up other senders' writes
**Input.** A sender has an allowance of 1,000,000 at each of 20 providers, and has used today's. It has 1,000 batches waiting, each with 1,000 messages for each provider, which is within the limits. Its mailers release the last 256 of them, several at a time, as README.md tells them to each day. Meanwhile another sender asks for one urgent message, again and again.

**The right answer.** The other sender is answered at once, by NOTES.md's rule 11: "One sender's full queues, dormant or not, don't hold up another's writes."

**What it did.** The other sender's longest wait, on 4 cores:

| The busy sender's allowance | Messages in a batch, at each provider | 32 releases at a time | 128 | 256 |
|-|-|-|-|-|
| 1,000,000 | 1,000 | 1.3 s | 4.4 s | 7.6 s |
| 1,000 | 1 | 1.5 s | 5.4 s | 7.5 s |
| 1,000 | 1,000 | 0.03 s | 0.02 s | 0.01 s |
| 100 | 1,000 | 0.02 s | 0.02 s | 0.01 s |

New asks do it too: behind 8 at a time, the wait was 0.4 s. At 4 providers it was about a fifth as long. No request failed. The last row has the allowance and the sizes that test/full_queues.py uses.

To save weeks of climbing, the rungs were written into a new data folder by a scratch copy. The committed program then ran on that folder, and did all the rest.

### For the owner to decide
Each of these was seen, and README.md or NOTES.md allows it, but it could hurt a user. The worst is first.
1. **A correction usually fails if the wrong ask found room.** A new sender asks for 250, is permitted 100, cancels, and asks for 25. It gets 409 `batch_exists`, where the ticket says 201. This is NOTES.md's open question.
2. **A late retry can bring back mail that was canceled.** Ask for `sale` with 5,000, cancel, correct it to 500, and cancel that. A late retry of the first ask, with no `idempotency-key`, gets 201, and all 5,000 are back in line.
3. **A late retry can be told of another batch's mail.** Ask for 5,000 at gmail under a key, cancel, and correct it to 30 at aol. The first ask's repeat gets 201, with the correction's 30 permitted. A mailer that doesn't compare the reply with its ask could send the wrong mail, or send it twice.
4. **A late repeat of a cancel cancels the correction,** unless it has the first one's key. Keys have a limit that neither page gives: after 100,000 keyed writes in a day under one mailer's name, its next one gets 429 `too_many`, for any sender.
5. **Forgotten batches can block a password reset.** With 100 million messages dormant for a month, and today's allowance used, an urgent ask for 1 gets 409 `queue_full`, and no place in line.
6. **A day can fall on its first few messages.** At 1,000 a day, 5 messages go and all bounce. Then 495 go cleanly. The day ends at 1% bounced, which is clean enough for a rise, but it has cost a rung.
7. **An outage can earn a rise that held feedback would have stopped.** Send 100, and keep the server down for five days. The allowance rises to 250 at the start, and stays there when 4 bounces and a complaint arrive.
8. **A clock that was once a year ahead stops rises for that year.** A rise was made meanwhile, and a later day of 250 clean messages out of 250 was `held`. A batch that was called meanwhile still held up others after 12 days with no call.
9. **One malformed event loses a whole feedback request,** unless the mailer mends it and sends it again. A `message` of 0 beside a good complaint gets 400. README.md now says so.

### What else was tried, with no bug found
- On the built server: odd counts, dates, reasons and cursors, repeated JSON members, 1,000 events under a repeated key, and reads and writes by a stranger, a sender's key and a reviewer.
- Races of asks, of one complaint and of 16 corrections of one name. A kill and a restart, a second server on the same data, and `DATA` through a link.
- Each data file cut short. With half of the journal gone, the server starts without those batches, and logs that it removed an incomplete end. With nearly all of it gone, it refuses to start.
- In scenes: probation lifted between two asks, a retry and a correction after the last day, and a correction after the clock went back and the power failed.
- In a scratch copy, three slips together passed `stet prove`: a schedule that stops a day before the last day, at most 5,000 of a batch's messages counted as waiting, and a cancel that does nothing once mail was permitted. README.md now lists those jobs as only tested.

## 2027-01-07, second review, of 7b9e6ad

**No new bug was found.** The code hasn't changed since the review above, so its bug is still open.

Where a case needed earlier days or a high rung, a scratch copy wrote those into a new data folder. The committed program then ran on that folder, and did all the rest.

### For the owner to decide
Each of these was seen, and could hurt a user. The worst is first.
1. **A batch that's released every day can lose its turn to a later one, and so miss its last day.** With 100 a day, `a` has 30 waiting and its last day is today. `b` was asked for later, and has 70 waiting. `b` is released first, and is permitted all 70, with 30 kept for `a`. Then an urgent batch takes those 30, or a fall does. `a`'s release permits nothing, and all 30 are unscheduled. Rule 10, as it's worded, rules this out. It isn't listed as a bug because it follows from deferring nothing while there's room, and NOTES.md accepts the same of a batch that wakes. If that goes for urgent mail and falls too, the rule should say so.
2. **A fall uses up the reserve for the rest of the day.** With a reserve of 20 percent, `news` is permitted 80 and draws 2 complaints. The allowance falls to 50, and an urgent ask for 1 waits until tomorrow. The standing still shows a reserve of 10, though no urgent mail has gone.
3. **A reserve of 50 percent can stop all rises.** Ordinary mail then gets just the half that a rise needs. A sender sent all that it could for 27 days, as a batch of 1 and a batch of 49, with no bounce or complaint. Every day was `held`, with a sample of 49.
4. **Mail that never went can earn a rise.** Ask for 250, be permitted 100, send none and cancel. Four days later the allowance is 250. A mailer has no way to say that permitted mail didn't go.
5. **A fall takes no account of a day's size or age.** 20 complaints, about ten days of 100 messages from a year ago, took an allowance from 1,000,000 to 500. But yesterday's 1,000,000 messages, with 300,000 bounces and 700,000 complaints, left it at 500,000.
6. **A cancel ignores its body.** One that's sent with `{"providers":["g"]}` gets 200, and cancels the batch at every provider, for good. Neither page offers such a field, but nothing tells the caller so.
7. **Each spelling of a provider has its own allowance, even on probation.** One ask was permitted a full day's mail at each of `gmail`, `gmail.com`, `gmail.com.` and `googlemail.com`.
8. **A burst of feedback holds up other senders' writes.** Behind 64 requests at a time, of 1,000 events each, another sender's ask waited 1.3 s. Behind 8 it waited 0.2 s. Rule 11 covers only queues.

### What else was tried, with no bug found
- **A second model,** written in Python from README.md, which fills one day at a time. It agreed with the built server on 30,000 random steps for 600 senders, on every rung: asks, retries, corrections, releases, cancels, reserves and probation, among dormant and expired batches.
- **Upgrades from real older builds,** 2206135 and 4bd90b1, after a clean stop and after a kill. Every old field of every reply that was compared stayed the same, and the queue's limit counted the old batches. Going back is refused whenever it would lose data. Until a new field is used, 4bd90b1 does start again, though README.md says that it won't.
- **25 kills at random moments,** under 8 mailers. None of 5,703 answered asks or 5,628 answered feedback requests was lost, and no request was half saved. With `DATA` removed or replaced while in use, writes get 503.
- **Size and age.** 200,000 days that were due at once were judged in about 30 s, and no write waited over 0.01 s. 1,000 events on a batch with ten years of daily releases took 0.15 s. Neither 80,000 expired batches nor 10,000 canceled ones slowed a queue. 700 reads at a time of a full queue, by its sender's key, held up no write.
- **Keys and settings:** a key's issue repeated under its `idempotency-key`, a replaced key, another sender's cursors, senders whose names begin alike, escaped paths, `?sender=`, and empty or repeated tokens. A token that's in both lists is taken as a mailer's.
