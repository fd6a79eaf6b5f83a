// Who may do what. Everyone who's signed in works for the one court and may read its records. A
// handler that changes them takes one of these callers.
import error
import server/http { Staff }
import server/verbs
import ./roles { Role }

pub check Administrator { pub staff: Staff<Text> }

pub Administrator is verbs.Caller<Text> {
  checks = ["administrator"]

  fn admit(take by: Staff<Text>, _given: (), edit _tx: verbs.NoDatabase) -> Administrator {
    require_role(by, :administrator)
    Administrator { staff: by }
  }
}

pub check Technician { pub staff: Staff<Text> }

pub Technician is verbs.Caller<Text> {
  checks = ["technician"]

  fn admit(take by: Staff<Text>, _given: (), edit _tx: verbs.NoDatabase) -> Technician {
    require_role(by, :technician)
    Technician { staff: by }
  }
}

pub check Clerk { pub staff: Staff<Text> }

pub Clerk is verbs.Caller<Text> {
  checks = ["clerk"]

  fn admit(take by: Staff<Text>, _given: (), edit _tx: verbs.NoDatabase) -> Clerk {
    require_role(by, :clerk)
    Clerk { staff: by }
  }
}

fn require_role(staff: Staff<Text>, role: Role) {
  claim succeeds == (staff.role == role.number)

  if staff.role != role.number {
    fail error.forbidden("your role can't do this", code: "wrong_role")
  }
}
