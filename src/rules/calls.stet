// The rules for a batch's place in line and its calls, from which the queue is worked out.
part of rules

fn check_calls(before: State, after: State, edit tx: Tx) {
  today = time.date(tx.now)

  is_in_place = after.parts.all_changes(before.parts, (_, old_part, new_part) => {
    keeps_place_and_dates_calls(unless_replaced(old_part, new_part), new_part, today)
  })

  kept_is_in_place =
    tx.keeps_rule("a batch keeps its place and terms, and a call is dated today", is_in_place)
  proved require kept_is_in_place

  calls_begin_once = after.calls_began == before.calls_began
    or (before.calls_began is none and after.calls_began == some(today))
  kept_calls_begin_once = tx.keeps_rule("the day that calls began is set once", calls_begin_once)
  proved require kept_calls_begin_once
}

// Whether a part has the place and the terms that it had. It has to be called on `day` if it's new
// or has sent more, and any other call has to be on `day` too.
pub fn keeps_place_and_dates_calls(old_part: Part?, new_part: Part?, day: Date) -> Bool {
  part = new_part else return old_part is none
  was = old_part else return part.called_on == day
  is_uncalled = part.called_on == was.called_on and part.portion.permitted == was.portion.permitted
  part.place == was.place and part.terms == was.terms and (is_uncalled or part.called_on == day)
}
