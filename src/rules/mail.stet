// The rules for a day's count of mail: what it's made of, and how large it may be.
part of rules

fn check_mail(before: State, after: State, edit tx: Tx) {
  today = time.date(tx.now)

  is_counted = after.parts.all_changes(
    before.parts,
    ((sender, _, provider), old_part, new_part) => {
      permitted = (new_part?.portion.permitted else 0) - (old_part?.portion.permitted else 0)
      permitted
        == after.tally(sender, provider, today).sent - before.tally(sender, provider, today).sent
    },
  )

  kept_is_counted = tx.keeps_rule("what's permitted is counted in today's mail", is_counted)
  proved require kept_is_counted

  is_sampled = after.parts.all_changes(
    before.parts,
    ((sender, _, provider), old_part, new_part) => {
      (was, tally) = (before.tally(sender, provider, today), after.tally(sender, provider, today))
      sample_of(new_part, today) - sample_of(old_part, today) == tally.sampled - was.sampled
    },
  )

  kept_is_sampled = tx.keeps_rule("a day's sample is the mail of its large batches", is_sampled)
  proved require kept_is_sampled

  sample_follows_mail = after.tallies.all_changes(before.tallies, (_, old_tally, new_tally) => {
    (was, tally) = (old_tally else Tally {}, new_tally else Tally {})
    tally.sampled == was.sampled or (tally.sampled > was.sampled and tally.sent > was.sent)
  })

  kept_sample_follows_mail =
    tx.keeps_rule("a day's sample only grows, and only with its mail", sample_follows_mail)
  proved require kept_sample_follows_mail

  within_allowance = after.tallies.all_changes(
    before.tallies,
    ((sender, provider, day), old_tally, new_tally) => {
      (was, sent) = (old_tally?.sent else 0, new_tally?.sent else 0)
      sent == was or (day == today and was < sent <= before.allowance(sender, provider))
    },
  )
  kept_within_allowance = tx.keeps_rule("a day's mail stays within the allowance", within_allowance)
  proved require kept_within_allowance

  check_totals(before, after, edit tx)
}

// What a part adds to a day's sample. It's written apart from `Tally.add_sent` and
// `Portion.sent_on`, so that a slip there can't pass the rule. A proof can only follow a table's
// total of this if it plainly can't overflow, hence the i128 and the limit that every portion
// meets.
pub fn sample_of(part: Part?, day: Date) -> Int {
  found = part else return 0
  sent = found.portion.releases.sum(release => {
    if release.day == day { i128(release.messages) } else { 0 }
  })

  if 25 <= sent <= max_messages { Int(sent) } else { 0 }
}

// ## Totals

fn check_totals(before: State, after: State, edit tx: Tx) {
  today = time.date(tx.now)

  // The rules above start from a batch, so they'd miss a tally that grew without one.
  has_no_other_mail = totals_match_parts(before, after, today)
  kept_has_no_other_mail =
    tx.keeps_rule("all of a day's mail and sample is from batches", has_no_other_mail)
  proved require kept_has_no_other_mail

  // The proved totals would let an error at one provider cancel out an error at another.
  tx.guard_rule(
    "each provider's mail is that of its own batches",
    each_tally_matches_its_parts(before, after, today),
  )
}

// The tallies have grown by just as much as the parts have, in all.
pub spec fn has_equal_totals(before: State, after: State, today: Date) -> Bool {
  after.parts.sum_change(before.parts, part => part.portion.permitted) is some(permitted)
    and after.tallies.sum_change(before.tallies, tally => tally.sent) == some(permitted)
    and after.parts.sum_change(before.parts, part => sample_of(part, today)) is some(sampled)
    and after.tallies.sum_change(before.tallies, tally => tally.sampled) == some(sampled)
}

fn totals_match_parts(before: State, after: State, today: Date) -> Bool {
  claim if has_equal_totals(before, after, today) { result }
  claim if identical(after.parts, before.parts) and identical(after.tallies, before.tallies) {
    result
  }

  permitted = after.parts.total_change(before.parts, part => part.portion.permitted)
  sent = after.tallies.total_change(before.tallies, tally => tally.sent)
  large = after.parts.total_change(before.parts, part => sample_of(part, today))
  sampled = after.tallies.total_change(before.tallies, tally => tally.sampled)
  prove if after.parts.sum_change(before.parts, part => sample_of(part, today)) is some(change) {
    change == large
  }

  prove if has_equal_totals(before, after, today) {
    after.parts.sum_change(before.parts, part => sample_of(part, today))
      == after.tallies.sum_change(before.tallies, tally => tally.sampled)
  }

  prove if has_equal_totals(before, after, today) { large == sampled }
  permitted == sent and large == sampled
}

// Each tally has grown by just what its own parts have, however many of them the change has edited.
fn each_tally_matches_its_parts(before: State, after: State, today: Date) -> Bool {
  var uncounted = Map<DayKey, Int>()
  _ = after.parts.all_changes(before.parts, ((sender, _, provider), was, part) => {
    uncounted.get_or_insert((sender, provider, today), 0) += (part?.portion.permitted else 0)
      - (was?.portion.permitted else 0)
    true
  })

  _ = after.tallies.all_changes(before.tallies, (key, was, tally) => {
    uncounted.get_or_insert(key, 0) -= (tally?.sent else 0) - (was?.sent else 0)
    true
  })

  uncounted.all((_, messages) => messages == 0)
}
