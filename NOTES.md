# Notes

## Open questions
None.

## Rules that must always hold
1. The permitted and deferred parts of my batch always add up to the whole, and my schedule and my unscheduled mail together cover all that waits.
2. I'm never permitted more in a day at a provider than my allowance there, even as urgent mail.
3. My allowance rises only on batches that are large enough and old enough to judge, and that fared well. The days that I sent before a move earn no further rise.
4. A complaint or a bounce counts once, against the day its message was sent.
5. Only a bad day lowers my allowance, only once, only at that provider, and by no more than that day costs.
6. Only a reviewer imposes or lifts probation, and nobody climbs the ladder while on it.
7. No other sender sees my batches or my standing.
8. A batch that nobody has called for three whole days never delays my other mail.
9. Going dormant loses none of a batch's mail, nor its place in line.
10. When a later batch is permitted, it takes no room that's then being kept for an earlier one, except an urgent batch from an ordinary one.
11. One sender's full queues, dormant or not, don't hold up another's writes, whatever its allowance and the sizes of its batches.
12. Ordinary mail is never permitted out of my reserve.
13. No message is permitted after its batch's last day.
14. Waiting ordinary mail never delays my urgent mail, nor gets my urgent ask refused.
15. Retrying an ask never brings back mail that I canceled, and never shows me another ask's batch.
16. A corrected batch gets no better place in line than it would under a new name.

## Other rules
These are the ones that neither SPEC.md nor README.md gives.

### Requests
- Names are 1 to 64 of a-z, 0-9, `.`, `_` and `-`, and begin with a letter or a digit.
- An ask's `"last_day": null` means that there's none, as in a reply. `"urgent": null` gets 400.
- An ask that can't have its name gets 409 `batch_exists`, and not 400, even if the last day that it gives has passed.
- The reply to an ask, a release or a cancel shows the batch as it stands once that's saved, even for a repeat under an `idempotency-key`. So one that gets 503 may have been saved, and should be repeated. An ask whose batch has been replaced by then gets 409 `batch_exists`, even on its first try.
- A sender's asks, releases, feedback and replies about a batch take turns with each other, so a burst of them can delay that sender's own urgent ask. One that hasn't finished in two minutes is given up, and should be repeated.
- Imposing probation twice, or lifting it when there's none, gets 409.

### Batches
- A batch that would overfill a queue at any provider is refused whole. One that leaves nothing waiting there is never refused for it.
- Unused allowance isn't carried over, and mail that was permitted before a fall isn't taken out of the next day's.
- A canceled batch's remainder stays `deferred`, with no schedule. What it was permitted still counts.
- A part shows as expired only if mail was still waiting there. It can be canceled afterward, and then shows as canceled instead.
- A provider that a correction leaves out stays in the sender's list of providers.

### The ladder and its history
- After a fall, even at the lowest rung, only mail from the next day on can earn a rise. After a rise, that day's can.
- A day has one chance of a rise, just after midnight UTC or when the server is next running. One that's judged during probation earns nothing. If several good days are due after an outage, any one of them may earn the rise.
- A rise's `at` is 00:00 UTC of the day when it's made, so history can list it as later than a fall or a decision whose `at` is after its own.
- History shows the allowances of the rungs, even during probation. A sender sees its reviewers' names and reasons.

### A clock that's set back
- A day that a move has ruled out still earns no rise.
- A call is dated by the clock, even if that's earlier than the batch's last call.
- Expired mail waits again if it's no longer past its last day, even if that takes the queue over its limits.

### Data from older versions
- A batch that was saved before there were urgent batches is ordinary, with no last day.
- A batch that was saved before calls were recorded counts as called on the day that a version which records them first ran.
- An ask that was replaced before the server began to remember them can still correct a canceled batch.
