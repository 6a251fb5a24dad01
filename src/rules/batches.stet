// The rules for a batch's size, and for what it's permitted. A part that a correction may replace
// is let off, by `unless_replaced` in corrections.stet.
part of rules

fn check_batches(before: State, after: State, edit tx: Tx) {
  today = time.date(tx.now)

  // Portion's own claim says that the permitted and deferred messages add up to this whole.
  whole_is_fixed = after.parts.all_changes(before.parts, (_, old_part, new_part) => {
    was = unless_replaced(old_part, new_part)?.portion else return true
    new_part is some(part)
      and part.portion.whole == was.whole
      and part.portion.permitted >= was.permitted
  })

  kept_whole_is_fixed =
    tx.keeps_rule("a batch keeps its size and what was permitted", whole_is_fixed)
  proved require kept_whole_is_fixed

  // A report's day is read from the releases.
  is_dated = after.parts.all_changes(before.parts, (_, old_part, new_part) => {
    only_adds_releases(unless_replaced(old_part, new_part), new_part, today)
  })

  kept_is_dated = tx.keeps_rule("a release is dated today, and keeps its day", is_dated)
  proved require kept_is_dated

  is_in_time =
    after.parts.all_changes(before.parts, (_, was, part) => is_sent_in_time(was, part, today))
  kept_is_in_time = tx.keeps_rule("nothing is permitted after its last day", is_in_time)
  proved require kept_is_in_time
}

// Whether a part has all of the releases that it had, and any others are on `day`.
pub fn only_adds_releases(old_part: Part?, new_part: Part?, day: Date) -> Bool {
  part = new_part else return old_part is none
  releases = part.portion.releases
  was = old_part else return releases.all(release => release.day == day)
  kept = was.portion.releases.size
  kept <= releases.size
    and releases[..kept] == was.portion.releases
    and releases[kept..].all(release => release.day == day)
}

// Whether a part has been permitted no more, or else `day` isn't after its last day.
pub fn is_sent_in_time(old_part: Part?, new_part: Part?, day: Date) -> Bool {
  (new_part?.portion.permitted else 0) == (old_part?.portion.permitted else 0)
    or not (new_part?.terms.last_day is some(last_day) and day > last_day)
}
