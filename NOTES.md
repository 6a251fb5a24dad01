# Notes

## Open questions
- **May a batch that wakes take room that was being kept for another?** It does, since it wakes in its old place. Say `old` is dormant, `daily` has 100 waiting, and `new` is permitted the other 150 of the day's 250. If `old` wakes before `daily` is released, it takes those 100. `new` took no room that `daily` was due then, so this isn't counted as breaking rule 10, but its mail has gone first.

## Rules that must always hold
1. The permitted and deferred parts of my batch always add up to the whole, and my schedule covers all that still waits.
2. I'm never permitted more in a day at a provider than my allowance there.
3. My allowance rises only on batches that are large enough and old enough to judge, and that fared well. The days that I sent before a move earn no further rise.
4. A complaint or a bounce counts once, against the day its message was sent.
5. Only a bad day lowers my allowance, only once, only at that provider, and by no more than that day costs.
6. Only a reviewer imposes or lifts probation, and nobody climbs the ladder while on it.
7. No other sender sees my batches or my standing.
8. A batch that nobody has called for three whole days never delays my other mail.
9. Going dormant loses none of a batch's mail, nor its place in line.
10. A batch that's released every day is never overtaken by a later one.
11. One sender's full queues, dormant or not, don't hold up another's writes.

## Other rules
- Names are 1 to 64 of a-z, 0-9, `.`, `_` and `-`, and begin with a letter or a digit. Mailers decide which provider an address belongs to, and each provider's name has its own allowance.
- A batch's name is its sender's for good. Asking again with the same counts gets 200 and the batch as it stands, and with others, 409 `batch_exists`.
- The reply to an ask, a release or a cancel shows the batch as it stands once that's saved, even for a repeat under an `idempotency-key`. So one that gets 503 may have been saved, and should be repeated.
- A batch is called, at all of its providers, when it's first asked for and by each release. Its waiting mail is dormant once three whole UTC days have passed with no call, whether or not the server was up.
- Dormant mail is ahead of nobody, not even of other dormant mail, but counts toward the queue's limits. A release wakes it in its old place.
- A release that's repeated under its `idempotency-key`, which lasts a day, changes nothing, so it isn't another call.
- A batch that was saved before calls were recorded counts as called on the day that a version which records them first ran.
- A batch that would overfill any provider's queue is refused whole, with 409 `queue_full`.
- A schedule holds a place in line, and isn't a promise of dates. It moves when the allowance does, and when mail ahead goes dormant or wakes.
- A message is sent on the UTC day that it's permitted, even if its mailer holds it past midnight.
- Unused allowance isn't carried over, and mail that was permitted before a fall isn't taken out of the next day's.
- A canceled batch's remainder stays `deferred`, with no schedule. What it was permitted still counts, and still takes feedback.
- A message can have one bounce and one complaint. Every reported bounce counts, so mailers should report only hard ones.
- Feedback is never too late. It counts, and can lower an allowance, whenever it comes, so nothing is ever deleted.
- What's judged is one day's mail at one provider, by README.md's ladder and thresholds. A sender of nothing but tiny batches never rises.
- A fall is judged on the mail that has been sent so far that day, so a day may fall on its first few messages. Clean mail later in the day doesn't undo it.
- After a fall, even at the lowest rung, only mail from the next day on can earn a rise. After a rise, that day's can. Setting the clock back doesn't bring an earlier day back.
- A day has one chance of a rise, just after midnight UTC or when the server is next running. One that's judged during probation earns nothing. If several good days are due after an outage, any one of them may earn the rise.
- An outage counts as time for feedback, and a rise is taken back only by a fall.
- The clock is trusted, and there's no reset of a standing. A call is dated by the clock, even if that's been set back since the last one.
- Lifting probation gives back what the sender had earned, less any falls since.
- History shows the allowances of the rungs, even during probation. A sender sees its reviewers' names and reasons.
- Imposing probation twice, or lifting it when there's none, gets 409.
