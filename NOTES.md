# Notes

## Open questions
SPEC.md is a brief, so these were decided without the owner.

- **What are the ladder and the thresholds?** The spec gives no numbers. README.md lists the ones chosen.
- **When was a message sent?** On the UTC day that it was permitted. A mailer that holds permitted mail past midnight still has it, and its complaints, counted on that day.
- **What is judged, when a batch spans days or a day has many batches?** One day's mail at one provider, since that's what a complaint counts against. Only batches that were large enough on that day help it earn a rise, so a sender of nothing but tiny batches never rises.
- **Is a schedule a promise?** It holds a place in line, and not a date. It assumes today's allowance, so it moves when that does. A batch that its mailer abandons holds up those behind it until someone cancels it.
- **What does probation do?** It holds the sender to the lowest allowance at every provider and stops rises. Lifting it gives back what they had earned, less any falls since.
- **Is feedback ever too late?** No. It counts, and can lower an allowance, whenever it comes. So nothing is ever deleted.

## Rules that must always hold
1. The permitted and deferred parts of my batch always add up to the whole, and my schedule covers all that still waits.
2. I'm never permitted more in a day at a provider than my allowance there.
3. My allowance rises only on batches that are large enough and old enough to judge, and that fared well.
4. A complaint or a bounce counts once, against the day its message was sent.
5. One bad day lowers my allowance only once, and only at that provider.
6. Only a reviewer imposes or lifts probation, and nobody climbs the ladder while on it.
7. No other sender sees my batches or my standing.

## Other rules
