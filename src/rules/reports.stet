// The rules for feedback: each bounce and complaint counts once, against the day it was sent.
part of rules

fn check_reports(before: State, after: State, edit tx: Tx) {
  // A report's key has room for only one of each kind for a message.
  is_tied = after.reports.all_changes(
    before.reports,
    ((sender, batch, provider, message, kind), old_report, new_report) => {
      report = new_report else return false
      part = after.parts.get((sender, batch, provider)) else return false
      day = part.portion.day_of(message) else return false
      old_report is none
        and report.kind.name == kind
        and report.counted_in == (sender, provider, day)
    },
  )
  kept_is_tied = tx.keeps_rule("a report is saved once, for the day its message was sent", is_tied)
  proved require kept_is_tied

  bounces_add_up = totals_match_reports(before, after, :bounce)
  kept_bounces_add_up =
    tx.keeps_rule("a day's bounces are those that were reported", bounces_add_up)
  proved require kept_bounces_add_up

  complaints_add_up = totals_match_reports(before, after, :complaint)
  kept_complaints_add_up =
    tx.keeps_rule("a day's complaints are those that were reported", complaints_add_up)
  proved require kept_complaints_add_up
}

// Each day's count of this kind of feedback has gone up by its new reports.
pub spec fn has_counted_reports(before: State, after: State, kind: Kind) -> Bool {
  after.tallies.has_same_origin(before.tallies) and every day: DayKey {
    added = after.reports.sum_change(before.reports, report => {
      if report.counted_in == day and report.kind == kind { 1 } else { 0 }
    })

    added == some(count_of(kind, after.tally_at(day)) - count_of(kind, before.tally_at(day)))
  }
}

fn count_of(kind: Kind, tally: Tally) -> Int {
  match kind {
    :bounce => tally.bounces
    :complaint => tally.complaints
  }
}

// The claim lets a route's proof work with `has_counted_reports`, which a loop can keep true.
fn totals_match_reports(before: State, after: State, kind: Kind) -> Bool {
  claim if has_counted_reports(before, after, kind) { result }

  after.reports.totals_match(
    before.reports,
    key: report => report.counted_in,
    amount: report => if report.kind == kind { 1 } else { 0 },
    totals: after.tallies,
    totals_before: before.tallies,
    total: tally => count_of(kind, tally),
  )
}
