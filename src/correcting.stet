// Works out a parcel's owners after a correction of one's id or name. It changes nothing.
import error
import ./fields { Label }
import ./owner_checks
import ./owner_ids { is_well_formed, owner_key }
import ./owners { Identity, Owner, Owners }
import ./promises
import ./records { Correction }

// `owner` is the id that the parcel has now, in any spelling. A value that's none is kept.
pub data CorrectionRequest { owner: Label, new_id: Label?, new_name: Label? }

// Checks what can be told from the request alone.
pub fn check(wanted: CorrectionRequest) {
  if wanted.new_id is some(id) {
    if not is_well_formed(id) { fail owner_checks.malformed_id("new_id") }
  } else if wanted.new_name is none {
    fail error.bad_request("a correction needs a new_id, a new_name or both")
  }
}

pub fn correct(owners: Owners, wanted: CorrectionRequest) -> (Owners, Correction) {
  // One listing changes, and it gets the values that were sent.
  claim if succeeds {
    any at in 0..owners.size {
      is_meant(owners, wanted.owner, at)
        and promises.is_corrected(owners, result.0, at, result.1)
        and result.0[at].id == (wanted.new_id else owners[at].id)
        and result.0[at].name == (wanted.new_name else owners[at].name)
    }
  }

  // Naming an id as the parcel shows it never overwrites someone who's shown with another.
  claim if succeeds and owners.any(owner => owner.id == wanted.owner) {
    every i in 0..owners.size { owners[i].id == wanted.owner or result.0[i] == owners[i] }
  }

  // No two listings that were different people's are one person's now.
  claim if succeeds {
    every i in 0..owners.size {
      every j in 0..owners.size {
        if result.0[i].key() == result.0[j].key() { owners[i].key() == owners[j].key() }
      }
    }
  }

  at = find_listing(owners, wanted.owner)
  was = owners[at].identity()
  now = Identity { id: wanted.new_id else was.id, name: wanted.new_name else was.name }
  check_id_is_free(owners, at, now.id)

  var corrected = copy owners
  corrected[at] = Owner { ..owners[at], id: now.id, name: now.name }
  (corrected, Correction { was, now })
}

// An earlier release may have listed one id in two spellings, which may even be two people's.
fn find_listing(owners: [Owner], id: Str) -> Size {
  if owners.find_where(owner => owner.id == id) is some(at) { return at }
  key = owner_key(id)
  owners.find_where(owner => owner.key() == key) else fail error.with_field(
    error.conflict("this person doesn't own the parcel", code: "not_an_owner"),
    id,
  )
}

// Another owner's id would give one person the shares of two. Someone whom an earlier release
// listed twice may stay so, but no two listings are spelled alike.
fn check_id_is_free(owners: [Owner], at: Size, id: Str) {
  (key, old_key) = (owner_key(id), owners[at].key())
  for i, other in owners {
    if i != at and (other.id == id or (key != old_key and other.key() == key)) {
      taken = error.conflict("the parcel already lists this owner", code: "repeated_owner")
      fail error.with_field(taken, id)
    }
  }
}

// The listing is that person's. It's spelled as it was sent, or else it's their first.
spec fn is_meant(owners: [Owner], id: Str, at: Int) -> Bool {
  0 <= at < owners.size
    and owners[at].key() == owner_key(id)
    and (owners[at].id == id or every i in 0..at { owners[i].key() != owner_key(id) })
}
