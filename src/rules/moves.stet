// The rules for a day's verdict, and for the falls and rises that it leads to.
part of rules

// ## Any move

fn check_moves(before: State, after: State, edit tx: Tx) {
  // `ladder.fall` passes over a day that's marked as lowered, and `ladder.rise` any that's marked.
  verdicts_stand = after.tallies.all_changes(before.tallies, (_, old_tally, new_tally) => {
    (was, verdict) = (old_tally?.verdict else :pending, new_tally?.verdict else :pending)
    verdict == was or was == :pending or verdict == :lowered
  })

  kept_verdicts_stand =
    tx.keeps_rule("a day's verdict can only be changed to lowered", verdicts_stand)
  proved require kept_verdicts_stand

  // With `earns_rise`, this lets the days that were sent on one rung earn only one rise.
  days_are_set_aside = after.standings.all_changes(before.standings, ((sender, provider), _, _) => {
    sets_days_aside(before.standing(sender, provider), after.standing(sender, provider), tx.now)
  })

  kept_days_are_set_aside =
    tx.keeps_rule("a move sets the earlier days aside for good", days_are_set_aside)
  proved require kept_days_are_set_aside

  check_falls(before, after, edit tx)
  check_rises(before, after, edit tx)

  // The proved total of rungs would let an error at one provider cancel out an error at another.
  tx.guard_rule(
    "each ladder moves by what its own days are worth",
    each_ladder_matches_its_days(before, after),
  )
}

// A rise leaves just the days from today on able to earn another, and any other move just those
// from tomorrow on. No day that was set aside comes back.
pub fn sets_days_aside(was: Standing, standing: Standing, now: Moment) -> Bool {
  if standing == was { return true }
  since = standing.since else return false
  earliest = if standing.rung > was.rung { time.date(now) } else { time.date(now + 24h) }
  since == max(earliest, was.since else earliest)
}

// The rungs that a day has won or lost. So one that's lowered after it was raised costs two.
pub table worth(verdict: Verdict) -> Int {
  :raised           => 1
  :pending or :held => 0
  :lowered          => -1
}

fn each_ladder_matches_its_days(before: State, after: State) -> Bool {
  var moves = Map<(Text, Text), Int>()
  _ = after.tallies.all_changes(before.tallies, ((sender, provider, _), was, tally) => {
    moves.get_or_insert((sender, provider), 0) += worth(tally?.verdict else :pending)
      - worth(was?.verdict else :pending)
    true
  })

  moves.all(((sender, provider), rungs) => {
    after.standing(sender, provider).rung == max(before.standing(sender, provider).rung + rungs, 0)
  })
}

// ## Falls

fn check_falls(before: State, after: State, edit tx: Tx) {
  only_bad_days = after.tallies.all_changes(before.tallies, (_, old_tally, new_tally) => {
    (was, tally) = (old_tally else Tally {}, new_tally else Tally {})
    has_feedback = tally.bounces != was.bounces or tally.complaints != was.complaints
    was.verdict == :lowered or (tally.verdict == :lowered) == (has_feedback and fared_badly(tally))
  })

  kept_only_bad_days =
    tx.keeps_rule("a day is lowered just when feedback makes it bad", only_bad_days)
  proved require kept_only_bad_days

  falls_are_owed = after.standings.all_changes(before.standings, ((sender, provider), _, _) => {
    standing = after.standing(sender, provider)
    if standing.rung >= before.standing(sender, provider).rung { return true }
    day = standing.moved_by else return false
    before.tally(sender, provider, day).verdict != :lowered
      and after.tally(sender, provider, day).verdict == :lowered
  })

  kept_falls_are_owed =
    tx.keeps_rule("each fall is for a new bad day at that provider", falls_are_owed)
  proved require kept_falls_are_owed

  falls_are_made = after.tallies.all_changes(
    before.tallies,
    ((sender, provider, _), old_tally, new_tally) => {
      cost = worth(old_tally?.verdict else :pending) - worth(new_tally?.verdict else :pending)
      (was, standing) = (before.standing(sender, provider), after.standing(sender, provider))
      cost <= 0 or has_paid(was, standing, cost, tx.now)
    },
  )
  kept_falls_are_made = tx.keeps_rule("a bad day costs a rung, and its rise", falls_are_made)
  proved require kept_falls_are_made

  falls_are_fair = falls_match_days(before, after)
  kept_falls_are_fair =
    tx.keeps_rule("nobody is left lower than its days have earned", falls_are_fair)
  proved require kept_falls_are_fair
}

// This is written apart from `ladder.fall`, so that a slip there can't pass the rules.
pub fn fared_badly(tally: Tally) -> Bool {
  tally.bounces >= max(5, (tally.sent * 5).ceil_div(100))
    or tally.complaints >= max(2, (tally.sent * 3).ceil_div(1000))
}

// Even on the lowest rung, where there's none to lose, a bad day sets aside the mail sent so far.
pub fn has_paid(was: Standing, standing: Standing, rungs: Int, now: Moment) -> Bool {
  standing.rung <= max(was.rung - rungs, 0)
    and standing.since is some(since)
    and since >= time.date(now + 24h)
}

// In all, the standings have lost no more rungs than the days have. They may lose fewer, since a
// fall stops at the lowest rung. Rungs are counted from 1, where a new standing starts.
pub spec fn has_fair_falls(before: State, after: State) -> Bool {
  after.standings.sum_change(before.standings, standing => standing.rung - 1) is some(rungs)
    and after.tallies.sum_change(before.tallies, tally => worth(tally.verdict)) is some(owed)
    and rungs >= owed
}

fn falls_match_days(before: State, after: State) -> Bool {
  claim if has_fair_falls(before, after) { result }
  claim if identical(after.standings, before.standings)
      and identical(after.tallies, before.tallies) {
    result
  }

  after.standings.total_change(before.standings, standing => standing.rung - 1)
    >= after.tallies.total_change(before.tallies, tally => worth(tally.verdict))
}

// ## Rises

fn check_rises(before: State, after: State, edit tx: Tx) {
  rises_are_earned = after.standings.all_changes(before.standings, ((sender, provider), _, _) => {
    (was, standing) = (before.standing(sender, provider), after.standing(sender, provider))
    if standing.rung <= was.rung { return true }
    day = standing.moved_by else return false
    tally = before.tally(sender, provider, day)
    standing.rung == was.rung + 1
      and tx.now - day.start_of_day() >= 96h
      and earns_rise(was, before.allowance(sender, provider), day, tally)
      and tally.verdict == :pending
      and after.tally(sender, provider, day).verdict == :raised
  })

  kept_rises_are_earned =
    tx.keeps_rule("each rise is for a day of large, old and clean batches", rises_are_earned)
  proved require kept_rises_are_earned

  // A day has one chance, so a sender would lose a rise for good if its day were wrongly held.
  no_rise_is_lost = after.tallies.all_changes(
    before.tallies,
    ((sender, provider, day), old_tally, new_tally) => {
      (was, tally) = (old_tally else Tally {}, new_tally else Tally {})
      if was.verdict != :pending or tally.verdict != :held { return true }
      standing = before.standing(sender, provider)
      is_owed = standing.rung < ladder.top_rung
        and not before.is_on_probation(sender)
        and earns_rise(standing, before.allowance(sender, provider), day, was)
      tx.now - day.start_of_day() >= 96h and not is_owed
    },
  )
  kept_no_rise_is_lost =
    tx.keeps_rule("a day is held only once it's old and has earned nothing", no_rise_is_lost)
  proved require kept_no_rise_is_lost

  none_climb = after.standings.all_changes(before.standings, ((sender, provider), _, _) => {
    not before.is_on_probation(sender)
      or after.standing(sender, provider).rung <= before.standing(sender, provider).rung
  })

  kept_none_climb = tx.keeps_rule("nobody climbs while on probation", none_climb)
  proved require kept_none_climb
}

// Whether a day was large and clean enough, and hasn't been set aside. This is written apart from
// `ladder.rise`, so that a slip there can't pass the rules.
fn earns_rise(standing: Standing, allowance: Allowance, day: Date, tally: Tally) -> Bool {
  tally.sampled * 2 >= allowance
    and tally.bounces * 50 <= tally.sampled
    and tally.complaints * 1000 <= tally.sampled
    and not (standing.since is some(since) and day < since)
}
