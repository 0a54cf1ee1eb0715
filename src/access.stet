// Who may do what. Everyone who has an account may read the whole register. A route that's for an
// administrator takes an `http.Staff`.
import error
import server/http { SignedIn }
import server/verbs

// `rank` is the number that server/members saves for the role, so it mustn't change. An
// administrator's may be higher, since that module only lets a member disable those of lower rank.
pub table Role  | rank: Int {
  notary        | 0
  registrar     | 1
  administrator | 2
}

pub fn Role.of_rank(rank: Int) -> Role {
  Role.all.last_where(role => role.rank <= rank) else panic("no rank is negative")
}

// `ranks` has every member's, including those who are disabled.
pub fn next_administrator_rank(ranks: [Int]) -> Int {
  claim result >= Role.administrator.rank
  claim every rank in ranks { rank < result }

  highest = ranks.max() else return Role.administrator.rank
  max(highest + 1, Role.administrator.rank)
}

// An administrator isn't one, so that whoever sets the fields' rules doesn't also apply them.
pub check Registrar { pub caller: SignedIn<Text> }

pub Registrar is verbs.Caller<Text> {
  checks = ["registrar"]

  fn admit(take by: SignedIn<Text>, _given: (), edit _tx: verbs.NoDatabase) -> Registrar {
    if by.role != Role.registrar.rank { fail error.forbidden("only a registrar may do this") }
    Registrar { caller: by }
  }
}
