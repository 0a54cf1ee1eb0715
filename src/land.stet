// What a registrar says about a parcel: its number, its area, and its owners' shares.
import error
import json { Json }
import unicode
import ./fields { Label }
import ./fractions { Fraction }
import ./shares { Share, adds_up_to_one }

// Lower case is ruled out so that one parcel can't be registered under two spellings.
pub type ParcelNumber = Text
  where 1 <= it.size <= 40 and it.bytes.all(b => b is 'A'..='Z' | '0'..='9' | '-'),
    "must be 1 to 40 capital letters, digits or hyphens"

pub type SquareMeters = Decimal(2)

// This has room for all of Peru, in the 15 digits that any JSON reader keeps.
pub type Area = SquareMeters where 0.01 <= it <= 9_999_999_999_999.99

// `id` is the number of an identity document, such as a DNI or a RUC. One that was saved by an
// earlier release may be any Label.
pub data Owner is Json { id: Label, name: Label, share: Share }

pub data Identity is Json { id: Label, name: Label }

pub fn Owner.identity(self) -> Identity { Identity { id: @id, name: @name } }

// Two ids are one owner's if they have the same key.
pub fn owner_key(id: Str) -> Text {
  id.bytes.filter(b => b is not ' ' | '.' | '-').map(b => b.lower_ascii()).into_text()
    else panic("only whole characters were left out")
}

pub fn Owner.key(self) -> Text { owner_key(@id) }

fn Owner.has_good_id(self) -> Bool { is_good_id(@id) }

pub fn is_good_id(id: Str) -> Bool {
  key = owner_key(id)
  not key.is_empty() and key.bytes.all(b => b is 'a'..='z' | '0'..='9')
}

pub fn are_told_apart(owners: [Owner]) -> Bool {
  claim result
    == (owners.all(owner => owner.has_good_id()) and owners.all_distinct(owner => owner.key()))

  owners.all(owner => owner.has_good_id())
    and Set.of(owners.map(owner => owner.key())).size == owners.size
}

// An id with no letter or digit says nothing of whose it is. So two of those with one key, such as
// "-" and "...", may well be two people's, though they'd be counted as one's.
pub fn are_identified(owners: [Owner]) -> Bool {
  keys = owners.filter(owner => is_punctuation(owner.id)).map(owner => owner.key())
  Set.of(keys).size == keys.size
}

fn is_punctuation(id: Str) -> Bool {
  not id.chars.any(c => unicode.is_letter(c) or unicode.is_digit(c))
}

// One whom an earlier release listed twice holds the sum.
pub fn share_of(owners: [Owner], key: Str) -> Fraction {
  shares = owners.filter_map(owner => if owner.key() == key { some(owner.share) } else { none })
  if shares is [only] { only.fraction() } else { Share.total(shares).in_lowest_terms() }
}

pub const max_owners = 500

pub type Owners = List<Owner> where 1 <= it.size <= max_owners

// Someone who gives up a share of the whole parcel in a transfer. The id needn't be well formed,
// since that of an owner from an earlier release may not be.
pub data Giver is Json { id: Label, share: Share }

pub type Givers = List<Giver> where 1 <= it.size <= max_owners

pub data NewParcel is Json { number: ParcelNumber, area: Area, owners: Owners }

// `path` is where the owners are in the request.
pub fn check_owners(owners: [Owner], path: Str) {
  claim succeeds == (are_told_apart(owners) and adds_up_to_one(owners.map(owner => owner.share)))

  check_ids(owners, path)
  if not are_told_apart(owners) { fail repeated_owner(path) }
  if not adds_up_to_one(owners.map(owner => owner.share)) {
    fail error.with_field(
      error.bad_request("the shares must add up to exactly 1", code: "shares_dont_add_up"),
      path,
    )
  }
}

pub fn check_ids(owners: [Owner], path: Str) {
  if owners.find_where(owner => not owner.has_good_id()) is some(at) {
    fail bad_id("{path}[{at}].id")
  }
}

pub fn check_id(id: Str, path: Str) {
  if not is_good_id(id) { fail bad_id(path) }
}

pub fn bad_id(path: Str) -> error.Error {
  malformed = error.bad_request(
    "must have a letter from A to Z or a digit, and otherwise only spaces, dots and hyphens"
  )
  error.with_field(malformed, path)
}

pub fn check_listed_once(ids: [Label], path: Str) {
  if Set.of(ids.map(id => owner_key(id))).size != ids.size { fail repeated_owner(path) }
}

fn repeated_owner(path: Str) -> error.Error {
  error.with_field(error.bad_request("an owner is listed twice", code: "repeated_owner"), path)
}

pub fn not_an_owner(id: Str) -> error.Error {
  error.with_field(error.conflict("this giver owns none of the land", code: "not_an_owner"), id)
}
