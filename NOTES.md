# Notes

## Open questions
SPEC.md is a brief, so these were decided without the owner.

- **What are the ladder and the thresholds?** The spec gives no numbers. README.md lists the ones chosen.
- **When was a message sent?** On the UTC day that it was permitted. A mailer that holds permitted mail past midnight still has it, and its complaints, counted on that day.
- **What is judged, when a batch spans days or a day has many batches?** One day's mail at one provider, since that's what a complaint counts against. Only batches that were large enough on that day help it earn a rise, so a sender of nothing but tiny batches never rises.
- **Is a schedule a promise?** It holds a place in line, and not a date. It assumes today's allowance, so it moves when that does. A batch that its mailer abandons holds up those behind it until someone cancels it.
- **What does probation do?** It holds the sender to the lowest allowance at every provider and stops rises. Lifting it gives back what they had earned, less any falls since.
- **Is feedback ever too late?** No. It counts, and can lower an allowance, whenever it comes. So nothing is ever deleted.
- **Should a day fall on its first few messages?** It does: 5 bounces from the day's first 5 messages cost a rung, though the same 5 would cost nothing once 250 had gone. The alternative is to wait for more mail or for the day's end, which gives a bad sender longer.
- **Should time that the server was down count as time for feedback?** It does, so after a long outage a day can earn a rise before the mailers deliver the feedback that they held. That rise stays unless the day then reaches a fall's threshold. The alternatives are a wait after each start, or taking back a rise whose day is no longer clean.
- **What if the clock is wrongly set ahead?** It's trusted. Days are judged early, and a sender that moves meanwhile can't rise again until that date really comes. Nobody can undo that. The alternative is a route by which a reviewer resets a standing.

## Rules that must always hold
1. The permitted and deferred parts of my batch always add up to the whole, and my schedule covers all that still waits.
2. I'm never permitted more in a day at a provider than my allowance there.
3. My allowance rises only on batches that are large enough and old enough to judge, and that fared well. The days that I sent before a move earn no further rise.
4. A complaint or a bounce counts once, against the day its message was sent.
5. Only a bad day lowers my allowance, only once, only at that provider, and by no more than that day costs.
6. Only a reviewer imposes or lifts probation, and nobody climbs the ladder while on it.
7. No other sender sees my batches or my standing.

## Other rules
- Names are 1 to 64 of a-z, 0-9, `.`, `_` and `-`, and begin with a letter or a digit. Mailers decide which provider an address belongs to, and each provider's name has its own allowance.
- A batch's name is its sender's for good. Asking again with the same counts gets 200 and the batch as it stands, and with others, 409 `batch_exists`.
- The reply to an ask, a release or a cancel shows the batch as it stands once that's saved, even for a repeat under an `idempotency-key`. So one that gets 503 may have been saved, and should be repeated.
- A batch that would overfill any provider's queue is refused whole, with 409 `queue_full`.
- Unused allowance isn't carried over, and mail that was permitted before a fall isn't taken out of the next day's.
- A canceled batch's remainder stays `deferred`, with no schedule. What it was permitted still counts, and still takes feedback.
- A message can have one bounce and one complaint. Every reported bounce counts, so mailers should report only hard ones.
- A fall is judged on the mail that has been sent so far that day, and clean mail later in the day doesn't undo it.
- After a fall, even at the lowest rung, only mail from the next day on can earn a rise. After a rise, that day's can. Setting the clock back doesn't bring an earlier day back.
- A day has one chance of a rise, just after midnight UTC or when the server is next running. One that's judged during probation earns nothing. If several good days are due after an outage, any one of them may earn the rise.
- History shows the allowances of the rungs, even during probation. A sender sees its reviewers' names and reasons.
- Imposing probation twice, or lifting it when there's none, gets 409.
