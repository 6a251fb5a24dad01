// The rules for a correction, by which a new ask takes the name of a canceled batch.
part of rules

fn check_corrections(before: State, after: State, edit tx: Tx) {
  none_is_forgotten = after.replaced.all_old_rows(before.replaced, _ => false)
  kept_none_is_forgotten = tx.keeps_rule("a replaced ask is never forgotten", none_is_forgotten)
  proved require kept_none_is_forgotten

  // The proved rules see one part at a time, and a correction is of a whole batch.
  tx.guard_rule(
    "a canceled batch returns only corrected, and further back",
    only_corrections_return(before, after),
  )
}

// What a part was before a change, or none if it's new. One that's canceled with nothing permitted
// may be removed, or give way to a new one. The rules in batches.stet and calls.stet hold any other
// part to what it was. This is written apart from `Part.is_replaceable`, so that a slip there can't
// pass the rules.
fn unless_replaced(old_part: Part?, new_part: Part?) -> Part? {
  was = try old_part
  is_still_canceled = new_part is some(part) and part.is_canceled
  if was.is_canceled and was.portion.permitted == 0 and not is_still_canceled { none } else { was }
}

// Each batch that's no longer canceled has given way, as a whole, to a different ask that's further
// back in line. The old ask is remembered as replaced, and the new one never has been.
fn only_corrections_return(before: State, after: State) -> Bool {
  var returned = Set<(Text, Text)>()
  _ = after.parts.all_changes(before.parts, ((sender, batch, _), was, part) => {
    if was?.is_canceled == true and part?.is_canceled != true { returned.add((sender, batch)) }
    true
  })

  returned.all(batch => {
    canceled = before.parts.all().under(batch).to_list()
    corrected = after.parts.all().under(batch).to_list()
    not corrected.is_empty()
      and asked_for(corrected) != asked_for(canceled)
      and corrected.all(((_, part)) => canceled.all(((_, was)) => part.place > was.place))
      and before.ask_of(batch.0, batch.1) is some(old_ask)
      and after.ask_of(batch.0, batch.1) is some(new_ask)
      and after.was_replaced(batch.0, batch.1, old_ask)
      and not after.was_replaced(batch.0, batch.1, new_ask)
  })
}

fn asked_for(parts: [(PartKey, Part)]) -> List<(PartKey, Messages, Terms)> {
  parts.map(((key, part)) => (key, part.portion.whole, part.terms))
}
