// Who may do what. Everyone who's signed in works for the one court and may read its records. A
// handler that changes them takes one of these callers.
import error
import server/http { SignedIn }
import server/verbs
import ./roles { Role }

pub check Administrator { pub caller: SignedIn<Text> }

pub Administrator is verbs.Caller<Text> {
  checks = ["administrator"]

  fn admit(take by: SignedIn<Text>, _given: (), edit _tx: verbs.NoDatabase) -> Administrator {
    require_role(by, :administrator)
    Administrator { caller: by }
  }
}

fn require_role(caller: SignedIn<Text>, role: Role) {
  claim succeeds == (caller.role == role.number)

  if caller.role != role.number {
    fail error.forbidden("your role can't do this", code: "wrong_role")
  }
}
