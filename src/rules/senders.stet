// The rules for a sender, its probation and its history.
part of rules

fn check_senders(before: State, after: State, edit tx: Tx) {
  senders_stay = after.senders.all_changes(before.senders, (_, _, sender) => sender is not none)
  kept_senders_stay = tx.keeps_rule("a sender is never removed", senders_stay)
  proved require kept_senders_stay

  by_reviewer = after.senders.all_changes(before.senders, (_, was, sender) => {
    was?.probation == sender?.probation or tx.role == access.reviewer_role
  })

  kept_by_reviewer = tx.keeps_rule("only a reviewer imposes or lifts probation", by_reviewer)
  proved require kept_by_reviewer

  history_is_fixed = after.history.all_old_rows(before.history, _ => false)
  kept_history_is_fixed = tx.keeps_rule("history is never rewritten", history_is_fixed)
  proved require kept_history_is_fixed
}
