import ../samples { march }
import ../state { Report, ReportKey }

test "feedback is counted once, on the day it was sent" {
  next_day = march(2)
  expect broken(state => state.add_report(:complaint, next_day)).contains("the day its message")
  expect broken(state => state.add_report(:complaint, sent_on)).contains("a day's complaints")
  expect broken(state => state.add_report(:bounce, sent_on)).contains("a day's bounces")

  for complaints in [1, 2] {
    rule = broken(state => {
      state.add_report(:complaint, sent_on)
      state.edit_tally(tally => { tally.complaints = complaints })
    })

    expect rule.is_empty() == (complaints == 1)
  }
}

test "a report is for a message that went, under its own kind, and is kept for good" {
  complaint = Report { kind: :complaint, counted_in: day_key }
  key: ReportKey = each(
    ("acme", "a", "gmail", 61, "complaint"),
    ("acme", "b", "gmail", 1, "complaint"),
    ("acme", "a", "gmail", 1, "bounce"),
  )
  expect broken(state => state.reports.put(key, complaint)).contains("saved once")

  var before = sample_state()
  before.add_report(:complaint, sent_on)
  before.edit_tally(tally => { tally.complaints = 1 })
  expect broken_by(
    before,
    1h,
    state => state.reports.remove(("acme", "a", "gmail", 1, "complaint")),
  ).contains("saved once")
  expect broken_by(before, 1h, state => state.edit_tally(tally => { tally.complaints = 0 }))
    .contains("a day's complaints")
}
