// The rules that every change to the stored data has to follow, with a file in rules/ for each
// subject. A rule that has `keeps_rule` and `proved require` is proved for every route and job, and
// is also checked on every change. One that has `guard_rule` is only checked.
part rules/senders, rules/batches, rules/mail, rules/calls, rules/reserve, rules/reports
part rules/moves, rules/corrections

import time { Date }
import server/saved_state { Tx }
import ./access
import ./ladder { Allowance, DayCount, Standing, Tally, Verdict }
import ./portion { Count, Messages, max_messages }
import ./state { DayKey, Kind, Part, PartKey, State, Terms }

// The log names only the first rule that a change breaks, and so do the tests.
pub fn check(before: State, after: State, edit tx: Tx) {
  // A new table won't compile until it's listed here, as a reminder to give it rules.
  State {
    senders: _,
    standings: _,
    parts: _,
    tallies: _,
    reports: _,
    history: _,
    replaced: _,
    calls_began: _,
  } = after

  // A function that has such a line passes those of the functions that it calls on to its callers,
  // and so in the end to each route. Without it they would have to hold of any change at all.
  proved require true

  check_senders(before, after, edit tx)
  check_batches(before, after, edit tx)
  check_mail(before, after, edit tx)
  check_calls(before, after, edit tx)
  check_reserve(before, after, edit tx)
  check_reports(before, after, edit tx)
  check_moves(before, after, edit tx)
  check_corrections(before, after, edit tx)
}
