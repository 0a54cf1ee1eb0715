// The words in which claims speak of shares. They count a parcel in equal slices, so that each
// share that fits is a whole number of them. None of this runs.
import ./fractions { Slices }
import ./owners { Owner }
import ./shares { Share }

pub spec fn fits(slices: Slices, share: Share) -> Bool {
  slices.count > 0 and slices.count % share.denominator == 0
}

pub spec fn slices_in(slices: Slices, share: Share) -> Int {
  slices.count / share.denominator * share.numerator
}

pub spec fn each_fits(slices: Slices, shares: [Share]) -> Bool {
  slices.count > 0 and every share in shares { fits(slices, share) }
}

pub spec fn slices_in_all(slices: Slices, shares: [Share]) -> Int {
  shares.sum(share => slices_in(slices, share))
}

pub spec fn all_fit(slices: Slices, owners: [Owner]) -> Bool {
  every owner in owners { fits(slices, owner.share) }
}

// All that one person holds, under any spelling of their id.
pub spec fn slices_held(slices: Slices, owners: [Owner], key: Text) -> Int {
  owners.sum(owner => if owner.key() == key { slices_in(slices, owner.share) } else { 0 })
}
