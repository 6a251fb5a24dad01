// The routes by which a reviewer imposes and lifts probation.
import error
import json { Json }
import server/http { Request, Response }
import server/verbs { Verbs }
import ./access { Reviewer }
import ./names { Name }
import ./state { database, Decision, Entry, Reason }

pub fn add_routes(edit router: http.Router<Text>) {
  router.write("POST /senders/:sender/probation/impose", impose)
  router.write("POST /senders/:sender/probation/lift", lift)
}

data Grounds is Json { reason: Reason }

fn impose(reviewer: Reviewer, request: Request, sender: Name, grounds: Grounds) -> Response {
  decide(reviewer, request, sender, grounds, imposes: true)
}

fn lift(reviewer: Reviewer, request: Request, sender: Name, grounds: Grounds) -> Response {
  decide(reviewer, request, sender, grounds, imposes: false)
}

fn decide(
  reviewer: Reviewer,
  request: Request,
  name: Name,
  grounds: Grounds,
  imposes: Bool,
) -> Response {
  database.write(request, reviewer.caller, (state, tx) => {
    access.check_reviewer(tx.role)  // A proof of the rules knows the role only from `tx`.
    var sender = error.found(state.senders.get(name))
    if imposes and sender.probation is not none {
      fail error.conflict("That sender is already on probation.", code: "on_probation")
    }

    if not imposes and sender.probation is none {
      fail error.conflict("That sender isn't on probation.", code: "not_on_probation")
    }

    decision = Decision { by: tx.user_id, at: tx.now, reason: grounds.reason }
    sender.probation = if imposes { decision } else { none }
    state.senders.put(name, sender)
    entry: Entry = if imposes { :probation_imposed(decision) } else { :probation_lifted(decision) }
    state.add_to_history(name, entry)
    http.json_of(200, decision)
  })
}
