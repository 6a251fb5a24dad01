// The rules that every change to the stored data has to follow, with a file in rules/ for each
// subject. A rule that has `keeps_rule` and `proved require` is proved for every route and job, and
// is also checked on every change. One that has `guard_rule` is only checked.
part rules/moves

import time { Date }
import server/saved_state { Tx }
import ./ladder { Allowance, Standing, Tally, Verdict }
import ./state { State }

pub fn check(before: State, after: State, edit tx: Tx) { check_moves(before, after, edit tx) }
