// The people who own a parcel, or who give up a share of one.
import json { Json }
import ./fields { Label }
import ./fractions { Fraction }
import ./owner_ids { is_punctuation, is_well_formed, owner_key }
import ./shares { Share }

pub data Owner is Json { id: Label, name: Label, share: Share }

pub data Identity is Json { id: Label, name: Label }

pub fn Owner.identity(self) -> Identity { Identity { id: @id, name: @name } }

pub fn Owner.key(self) -> Text { owner_key(@id) }

pub fn Owner.has_well_formed_id(self) -> Bool { is_well_formed(@id) }

pub const max_owners = 500

pub type Owners = List<Owner> where 1 <= it.size <= max_owners

// Someone who gives up a share of the whole parcel in a transfer. The id needn't be well formed,
// since that of an owner from an earlier release may not be.
pub data Giver is Json { id: Label, share: Share }

pub type Givers = List<Giver> where 1 <= it.size <= max_owners

// One whom an earlier release listed twice holds the sum.
pub fn share_of(owners: [Owner], key: Str) -> Fraction {
  held = owners.filter_map(owner => if owner.key() == key { some(owner.share) } else { none })
  if held is [only] { only.fraction() } else { Share.total(held).in_lowest_terms() }
}

// What's asked of a new parcel's owners.
pub fn ids_are_well_formed_and_distinct(owners: [Owner]) -> Bool {
  claim result
    == (owners.all(owner => owner.has_well_formed_id())
      and owners.all_distinct(owner => owner.key()))

  owners.all(owner => owner.has_well_formed_id())
    and Set.of(owners.map(owner => owner.key())).size == owners.size
}

// The little that's asked of an old parcel's owners, before it's transferred, divided or joined.
// Two such ids with one key, such as "-" and "...", may well be two people's, but would count as
// one's.
pub fn punctuation_ids_are_distinct(owners: [Owner]) -> Bool {
  keys = owners.filter(owner => is_punctuation(owner.id)).map(owner => owner.key())
  Set.of(keys).size == keys.size
}
