import ./rows { giver, owner }
import ./fields

// The owners after a transfer, or else its refusal. Each list is like "ana=1/3 luis=2/3".
fn outcome(owners: Str, from: Str, to: Str) -> Text {
  givers = listed(from).map(one => giver(one.id, "{one.share}"))
  after = {
    check_parties(givers, listed(to))
    owners_after(listed(owners), givers, listed(to))
  } catch e {
    return "{e.status} {e.code} {error.field_of(e)}".trim()
  }

  after.map(one => "{one.id}={one.share}").join(" ")
}

fn listed(shares: Str) -> List<Owner> {
  shares.words().map(word => {
    (id, share) = word.cut('=')
    owner(fields.Label.of(id) else panic("that's an id"), share else panic("it has a share"))
  })
}

test "owners keep their places and ids, and newcomers go last" {
  expect outcome("a=1/4 b=1/4 c=1/2", "A.=1/4 c=1/4", "z=1/8 B-=1/4 y=1/8")
    == "b=1/2 c=1/4 z=1/8 y=1/8"
}

test "only the shares that change are put in lowest terms" {
  expect outcome("a=2/8 b=2/8 c=4/8", "c=2/8", "b=2/16 d=2/16") == "a=2/8 b=3/8 c=1/4 d=1/8"
}

test "someone who's listed twice holds the sum, and a transfer joins the listings" {
  expect outcome("1.0=1/4 b=1/2 10=1/4", "10=3/8", "c=3/8") == "1.0=1/8 b=1/2 c=3/8"
  expect outcome("1.0=1/4 b=1/2 10=1/4", "b=1/4", "1-0=1/4") == "1.0=3/4 b=1/4"
  expect outcome("1.0=1/4 b=1/2 10=1/4", "b=1/2", "c=1/2") == "1.0=1/2 c=1/2"
  expect outcome("1.0=1/4 b=1/2 10=1/4", "10=5/8", "c=5/8") == "409 share_too_large 10"
}

test "a giver's id needn't be well formed, but a receiver's does" {
  expect outcome("4/1=1", "4/1=1", "a=1") == "a=1/1"
  expect outcome("4/1=1/2 a=1/2", "a=1/2", "b=1/4 4/1=1/4") == "400  to[1].id"
}

test "nobody appears twice, and the totals are equal" {
  expect outcome("a=1", "a=1/4 A=1/4", "b=1/2") == "400 repeated_owner from"
  expect outcome("a=1", "a=1/2", each("b=1/4 B.=1/4", "b=1/4 -a=1/4")) == "400 repeated_owner to"
  expect outcome("a=1", "a=1/2", each("b=1/3", "b=1/3 c=1/5")) == "400 shares_dont_add_up to"
}

test "the first giver who can't give is named as they were sent" {
  expect outcome("a=1/2 b=1/2", "a=1/4 X.=1/8 B.=5/8", "c=1") == "409 not_an_owner X."
  expect outcome("a=1/2 b=1/2", "a=1/4 B.=5/8 X.=1/8", "c=1") == "409 share_too_large B."
  expect outcome("a=1/2 b=1/2", "a=1 b=1", "c=1 d=1") == "409 share_too_large a"
}

test "a share is too fine just if its lowest terms are" {
  finest = "1/18446744073709551615"
  expect outcome("a=1", "a={finest}", "b={finest}")
    == "a=18446744073709551614/18446744073709551615 b={finest}"
  expect outcome("a=1/2 b=1/2", "a={finest}", "c={finest}") == "409 share_too_fine"

  // The receiver's share is too fine, though the giver has nothing left.
  owners = "a=1/8589934622 b=1/8589934714 c=2147483655/4294967311 d=2147483678/4294967357"
  expect outcome(owners, "a=1/8589934622", "b=1/8589934622") == "409 share_too_fine"

  // The totals need over 64 bits, but no share does.
  expect outcome(owners, "a=1/8589934622 b=1/8589934714", "c=1/8589934622 d=1/8589934714")
    == "c=1/2 d=1/2"
}
