// Checks the owners and the ids in a request, and words the errors. Each `path` is the place in the
// request that an error names.
import error
import ./fields { Label }
import ./owner_ids { owner_key }
import ./owners { Owner, ids_are_well_formed_and_distinct }
import ./shares { adds_up_to_one }

pub fn check_new_owners(owners: [Owner], path: Str) {
  claim succeeds
    == (ids_are_well_formed_and_distinct(owners)
      and adds_up_to_one(owners.map(owner => owner.share)))

  check_ids_well_formed(owners, path)
  if not ids_are_well_formed_and_distinct(owners) { fail repeated_owner(path) }
  if not adds_up_to_one(owners.map(owner => owner.share)) {
    fail error.with_field(
      error.bad_request("the shares must add up to exactly 1", code: "shares_dont_add_up"),
      path,
    )
  }
}

pub fn check_ids_well_formed(owners: [Owner], path: Str) {
  if owners.find_where(owner => not owner.has_well_formed_id()) is some(at) {
    fail malformed_id("{path}[{at}].id")
  }
}

pub fn check_listed_once(ids: [Label], path: Str) {
  if Set.of(ids.map(id => owner_key(id))).size != ids.size { fail repeated_owner(path) }
}

pub fn malformed_id(path: Str) -> error.Error {
  malformed = error.bad_request(
    "must have a letter from A to Z or a digit, and otherwise only spaces, dots and hyphens"
  )
  error.with_field(malformed, path)
}

fn repeated_owner(path: Str) -> error.Error {
  error.with_field(error.bad_request("an owner is listed twice", code: "repeated_owner"), path)
}

pub fn not_an_owner(id: Str) -> error.Error {
  error.with_field(error.conflict("this giver owns none of the land", code: "not_an_owner"), id)
}
