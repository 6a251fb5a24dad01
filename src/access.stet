// Who is calling, and what they may do. Mailers and reviewers work for the platform, and serve
// every sender.
import error
import server/auth
import server/config
import server/http { SignedIn }
import server/verbs { NoDatabase }

pub const mailer_role = 1
pub const reviewer_role = 2

pub type StaffTokens { mailers: config.Tokens, reviewers: config.Tokens }

pub fn read_staff_tokens() -> StaffTokens {
  StaffTokens {
    mailers: config.tokens_from_env("MAILER_TOKENS"),
    reviewers: config.tokens_from_env("REVIEWER_TOKENS"),
  }
}

// Each kind of caller has a prefix, so that a mailer and a reviewer may have the same name.
pub fn sign_in(tokens: StaffTokens, request: http.SignInRequest) -> auth.SignIn<Text> {
  if auth.verify_token(request.bearer(), tokens.mailers) is some(proof) {
    return auth.by_proof_lookup(proof, mailer => :found("mailer:{mailer.id}", mailer_role))
  }

  proof = auth.verify_token(request.bearer(), tokens.reviewers)
  auth.by_proof_lookup(proof, reviewer => :found("reviewer:{reviewer.id}", reviewer_role))
}

pub check Mailer { pub readonly caller: SignedIn<Text> }

pub Mailer is verbs.Caller<Text> {
  checks = ["mailer"]

  fn admit(take by: SignedIn<Text>, _given: (), edit _tx: NoDatabase) -> Mailer {
    if by.role != mailer_role { fail error.forbidden("Only a mailer may do that.") }
    Mailer { caller: by }
  }
}

pub check Reviewer { pub readonly caller: SignedIn<Text> }

pub Reviewer is verbs.Caller<Text> {
  checks = ["reviewer"]

  fn admit(take by: SignedIn<Text>, _given: (), edit _tx: NoDatabase) -> Reviewer {
    if by.role != reviewer_role { fail error.forbidden("Only a reviewer may do that.") }
    Reviewer { caller: by }
  }
}
