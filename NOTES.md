# Notes

## Open questions
None.

## Rules that must always hold
1. The permitted and deferred parts of my batch always add up to the whole, and my schedule and my unscheduled mail together cover all that waits.
2. I'm never permitted more in a day at a provider than my allowance there, even as urgent mail.
3. My allowance rises only on batches that are large enough and old enough to judge, and that fared well. The days that I sent before a move earn no further rise.
4. A complaint or a bounce counts once, against the day its message was sent.
5. Only a bad day lowers my allowance, only once, only at that provider, and by no more than that day costs.
6. Only a reviewer imposes or lifts probation, and nobody climbs the ladder while on it.
7. No other sender sees my batches or my standing.
8. A batch that nobody has called for three whole days never delays my other mail.
9. Going dormant loses none of a batch's mail, nor its place in line.
10. When a later batch is permitted, it takes no room that's then being kept for an earlier one, except an urgent batch from an ordinary one.
11. One sender's full queues, dormant or not, don't hold up another's writes, whatever its allowance and the sizes of its batches.
12. Ordinary mail is never permitted out of my reserve.
13. No message is permitted after its batch's last day.
14. Waiting ordinary mail never delays my urgent mail, nor gets my urgent ask refused.
15. Retrying an ask never brings back mail that I canceled, and never shows me another ask's batch.
16. A corrected batch gets no better place in line than it would under a new name.

## Other rules
- Names are 1 to 64 of a-z, 0-9, `.`, `_` and `-`, and begin with a letter or a digit. Mailers decide which provider an address belongs to, and each provider's name has its own allowance.
- Asking again with the same counts, providers, urgency and last day gets 200 and the batch as it stands, even after expiry or a cancel. With any of them different it gets 409 `batch_exists`, even if the last day that's given has passed, unless the batch is canceled and was permitted nothing. Then an ask that has never been replaced under that name is a correction, which replaces the batch or is refused as a new batch would be.
- Asks that were replaced before the server began to remember them can still correct a canceled batch.
- A late release or cancel acts on the correction, unless it's a repeat under its `idempotency-key`. Even then its reply shows the correction, since it names no ask.
- A provider that a correction leaves out stays in the sender's list of providers. A correction isn't recorded in history.
- An ask's `"last_day": null` means that there's none, as in a reply. `"urgent": null` gets 400.
- A batch that was saved before there were urgent batches is ordinary, with no last day.
- The reply to an ask, a release or a cancel shows the batch as it stands once that's saved, even for a repeat under an `idempotency-key`. So one that gets 503 may have been saved, and should be repeated. An ask whose batch has been replaced by then gets 409 `batch_exists`, even on its first try.
- A sender's asks, releases, feedback and replies about a batch take turns with each other, so a burst of them can delay that sender's own urgent ask. One that hasn't finished in two minutes is given up, and should be repeated.
- A batch is called, at all of its providers, when it's first asked for and by each release. Its waiting mail is dormant once three whole UTC days have passed with no call, whether or not the server was up.
- Dormant mail is ahead of nobody, not even of other dormant mail, but counts toward the queue's limits. A release wakes it in its old place.
- Room that's kept for a batch is its own only once it's released. Until then urgent mail, a fall, probation, a larger reserve or an earlier batch that wakes may take it, even if a later batch has been permitted meanwhile. That doesn't break rule 10.
- A release that's repeated under its `idempotency-key`, which lasts a day, changes nothing, so it isn't another call.
- A batch that was saved before calls were recorded counts as called on the day that a version which records them first ran.
- A batch that would take its kind of mail over a limit at any provider is refused whole, with 409 `queue_full`. One that leaves nothing waiting there is never refused for it.
- Mail that wouldn't go by 9999-12-31 is unscheduled, and no ask is refused for it.
- A schedule holds a place in line, and isn't a promise of dates. It moves when the allowance or the reserve does, when urgent mail is asked for, and when mail ahead goes dormant or wakes.
- A message is sent on the UTC day that it's permitted, even if its mailer holds it past midnight.
- Unused allowance isn't carried over, and mail that was permitted before a fall isn't taken out of the next day's.
- A canceled batch's remainder stays `deferred`, with no schedule. What it was permitted still counts, and still takes feedback.
- A part shows as expired only if mail was still waiting there. It can be canceled afterward, and then shows as canceled instead.
- A message can have one bounce and one complaint. Every reported bounce counts, so mailers should report only hard ones.
- Feedback is never too late. It counts, and can lower an allowance, whenever it comes, so no batch that was permitted mail is ever deleted.
- What's judged is one day's mail at one provider, by README.md's ladder and thresholds. A sender of nothing but tiny batches never rises.
- A fall is judged on the mail that has been sent so far that day, so a day may fall on its first few messages. Clean mail later in the day doesn't undo it.
- After a fall, even at the lowest rung, only mail from the next day on can earn a rise. After a rise, that day's can. Setting the clock back doesn't bring an earlier day back.
- A day has one chance of a rise, just after midnight UTC or when the server is next running. One that's judged during probation earns nothing. If several good days are due after an outage, any one of them may earn the rise.
- A rise's `at` is 00:00 UTC of the day when it's made, so history can list it as later than a fall or a decision whose `at` is after its own. Rises from before this rule keep their times.
- An outage counts as time for feedback, and a rise is taken back only by a fall.
- The clock is trusted, and there's no reset of a standing. A call is dated by the clock, even if that's been set back since the last one. If it's set back to a batch's last day or earlier, the expired mail waits again, even if that takes the queue over its limits.
- Lifting probation gives back what the sender had earned, less any falls since.
- History shows the allowances of the rungs, even during probation. A sender sees its reviewers' names and reasons.
- A change of the reserve isn't recorded in history.
- Imposing probation twice, or lifting it when there's none, gets 409.
