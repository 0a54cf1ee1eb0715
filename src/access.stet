// Who may do what. Everyone who has an account may read the whole register. A route that's for an
// administrator takes an `http.Staff`.

// `rank` is the number that server/members saves for the role, so it mustn't change.
pub table Role  | rank: Int {
  notary        | 0
  registrar     | 1
  administrator | 2
}

pub fn Role.of_rank(rank: Int) -> Role {
  Role.all.first_where(role => role.rank == rank) else panic("members only get these ranks")
}
