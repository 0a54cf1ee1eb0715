// What a custom field is: the kind of value that it holds, and what happens to that value when land
// is split or joined.
import json { Json }

pub type FieldKey = Text
  where 1 <= it.size <= 40 and it.bytes.all(b => b is 'a'..='z' | '0'..='9' | '_'),
    "must be 1 to 40 lower-case letters, digits or underscores"

pub type Label = Text
  where not it.is_blank() and it.size <= 200, "must have 1 to 200 bytes, and not be blank"

pub type Places = Int where 0 <= it <= 6
pub type Choices = List<Label> where 1 <= it.size <= 2_000

pub data AmountKind { places: Places }
pub data ChoiceKind { choices: Choices }

pub type Kind = amount(AmountKind) | text | date | choice(ChoiceKind)
pub Kind is Json { tag = :member("type") }

pub type OnSplit = by_area | equal_parts | stated_parts | every_piece | one_piece | ask | drop
pub type OnMerge = sum | keep_all | must_match | ask | drop

pub data Field {
  label: Label,
  kind: Kind,
  on_split: OnSplit,
  on_merge: OnMerge,
  follows_land: Bool,
} where conflict(kind, on_split, on_merge, follows_land) is none

pub table OnSplit.shares_out(self) -> Bool {
  :by_area or :equal_parts or :stated_parts   => true
  :every_piece or :one_piece or :ask or :drop => false
}

// Says why a field's behaviors can't go together, or returns none if they can.
pub fn conflict(kind: Kind, on_split: OnSplit, on_merge: OnMerge, follows_land: Bool) -> Literal? {
  if follows_land and (on_split != :every_piece or on_merge != :keep_all) {
    "a burden that follows the land needs on_split every_piece and on_merge keep_all"
  } else if on_split.shares_out() and on_merge != :sum {
    "an amount that is shared out needs on_merge sum"
  } else if on_merge == :sum and not on_split.shares_out() and on_split != :one_piece {
    "an amount that is summed has to be shared out or given to one piece"
  } else if on_merge == :sum and kind is not :amount(_) {
    "only an amount can be shared out or summed"
  } else {
    none
  }
}

// Pieces that are left with no value agree with any others that have none, wherever they came from.
// This isn't one of the conflicts above, since an earlier release may have saved such a field.
pub fn Field.loses_match(self) -> Bool {
  @on_merge == :must_match and @on_split is :one_piece | :drop
}

// For claims. Either behavior is enough, so they'd notice if `conflict` let a bad pair through.
pub spec fn Field.is_divisible(self) -> Bool {
  @on_merge == :sum or @on_split is :by_area | :equal_parts | :stated_parts
}

// A merger can leave several entries in such a field, so a parcel may be given several too.
pub fn Field.holds_many(self) -> Bool { @on_merge == :keep_all }

// Whether entries that were made under this definition mean the same under the new one.
pub fn Field.may_become(self, new: Field) -> Bool {
  keeps_values = match (@kind, new.kind) {
    (:choice(before), :choice(after)) => Set.of(after.choices).has_all(Set.of(before.choices))
    (before, after) => before == after
  }

  keeps_values
    and (@on_split, @on_merge, @follows_land) == (new.on_split, new.on_merge, new.follows_land)
}
