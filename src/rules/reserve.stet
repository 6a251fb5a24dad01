// The rules for urgent mail, and for the reserve that's kept for it.
part of rules

fn check_reserve(before: State, after: State, edit tx: Tx) {
  today = time.date(tx.now)

  urgent_is_counted = after.parts.all_changes(
    before.parts,
    ((sender, _, provider), old_part, new_part) => {
      (was, tally) = (before.tally(sender, provider, today), after.tally(sender, provider, today))
      urgent_of(new_part) - urgent_of(old_part) == tally.urgent - was.urgent
    },
  )

  kept_urgent_is_counted =
    tx.keeps_rule("a day's urgent mail is that of its urgent batches", urgent_is_counted)
  proved require kept_urgent_is_counted

  reserve_is_spared = after.tallies.all_changes(
    before.tallies,
    ((sender, provider, _), was, tally) => {
      (allowance, reserve) = (before.allowance(sender, provider), before.reserve(sender, provider))
      spares_reserve(was else Tally {}, tally else Tally {}, allowance, reserve)
    },
  )

  kept_reserve_is_spared =
    tx.keeps_rule("ordinary mail stays out of the reserve", reserve_is_spared)
  proved require kept_reserve_is_spared
}

// How many of a part's messages have been permitted as urgent mail.
pub fn urgent_of(part: Part?) -> Count {
  if part is some(found) and found.terms.is_urgent { found.portion.permitted } else { 0 }
}

// Whether a day's urgent and ordinary mail have only grown, and any more ordinary mail leaves the
// whole reserve.
pub fn spares_reserve(was: Tally, tally: Tally, allowance: Allowance, reserve: DayCount) -> Bool {
  (old_ordinary, ordinary) = (was.sent - was.urgent, tally.sent - tally.urgent)
  tally.urgent >= was.urgent
    and (ordinary == old_ordinary or old_ordinary < ordinary <= allowance - reserve)
}
