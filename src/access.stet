// Who is calling, and what they may do. Mailers and reviewers work for the platform, and serve
// every sender. A sender has a key, with which it can read about itself and change nothing.
import codec
import error
import server/auth
import server/config
import server/http { SignedIn }
import server/verbs { NoDatabase }
import ./names { Name }
import ./state { database, State }

pub const sender_role = 0
pub const mailer_role = 1
pub const reviewer_role = 2

pub type StaffTokens { mailers: config.Tokens, reviewers: config.Tokens }

pub fn read_staff_tokens() -> StaffTokens {
  StaffTokens {
    mailers: config.tokens_from_env("MAILER_TOKENS"),
    reviewers: config.tokens_from_env("REVIEWER_TOKENS"),
  }
}

// Each kind of caller has a prefix, so that a mailer and a reviewer may have the same name.
pub fn sign_in(tokens: StaffTokens, request: http.SignInRequest) -> auth.SignIn<Text> {
  if auth.verify_token(request.bearer(), tokens.mailers) is some(proof) {
    return auth.by_proof_lookup(proof, mailer => :found("mailer:{mailer.id}", mailer_role))
  }

  if auth.verify_token(request.bearer(), tokens.reviewers) is some(proof) {
    return auth.by_proof_lookup(proof, reviewer => :found("reviewer:{reviewer.id}", reviewer_role))
  }

  auth.by_hash(request.bearer(), hash => {
    (name, _) =
      database.state().senders.find(it => it.key_hash, codec.hex(hash)) else return :unknown
    :found("sender:{name}", sender_role)
  })
}

pub check Mailer { pub readonly caller: SignedIn<Text> }

pub Mailer is verbs.Caller<Text> {
  checks = ["mailer"]

  fn admit(take by: SignedIn<Text>, _given: (), edit _tx: NoDatabase) -> Mailer {
    if by.role != mailer_role { fail error.forbidden("Only a mailer may do that.") }
    Mailer { caller: by }
  }
}

pub fn check_reviewer(role: Int) {
  if role != reviewer_role { fail error.forbidden("Only a reviewer may do that.") }
}

pub check Reviewer { pub readonly caller: SignedIn<Text> }

pub Reviewer is verbs.Caller<Text> {
  checks = ["reviewer"]

  fn admit(take by: SignedIn<Text>, _given: (), edit _tx: NoDatabase) -> Reviewer {
    check_reviewer(by.role)
    Reviewer { caller: by }
  }
}

// Another sender gets 404, as if this one didn't exist.
pub fn check_viewer(state: State, id: Str, role: Int, sender: Str) {
  claim succeeds
    == ((role >= 1 or id == "sender:{sender}") and state.senders.row(sender) is not none)

  may_see = role >= mailer_role or id == "sender:{sender}"
  if not may_see or not state.senders.has(sender) { fail error.not_found() }
}

// Someone who may read about the sender in the path: its own key's holder, or the platform's staff.
pub check Viewer { pub readonly sender: Name }

data InPath { sender: Name }

pub Viewer is verbs.Caller<Text> {
  checks = ["the sender or staff"]

  fn admit(take by: SignedIn<Text>, given: InPath, edit _tx: NoDatabase) -> Viewer {
    check_viewer(database.state(), by.id, by.role, given.sender)
    Viewer { sender: given.sender }
  }
}
