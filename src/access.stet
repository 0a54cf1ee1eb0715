// Who may do what. Everyone who has an account may read the whole register.
import error
import server/http { SignedIn }
import server/verbs

// `rank` is the number that server/members saves for the role, so it mustn't change.
pub table Role  | rank: Int {
  notary        | 0
  registrar     | 1
  administrator | 2
}

pub check Administrator { pub caller: SignedIn<Text> }

pub Administrator is verbs.Caller<Text> {
  checks = ["administrator"]

  fn admit(take by: SignedIn<Text>, _given: (), edit _tx: verbs.NoDatabase) -> Administrator {
    if by.role != Role.administrator.rank {
      fail error.forbidden("only an administrator may do this")
    }

    Administrator { caller: by }
  }
}
