// What a registrar says about a parcel: its number, its area and its owners.
import json { Json }
import ./owners { Owners }

// Lower case is ruled out so that one parcel can't be registered under two spellings.
pub type ParcelNumber = Text
  where 1 <= it.size <= 40 and it.bytes.all(b => b is 'A'..='Z' | '0'..='9' | '-'),
    "must be 1 to 40 capital letters, digits or hyphens"

pub type SquareMeters = Decimal(2)

// This has room for all of Peru, in the 15 digits that any JSON reader keeps.
pub type Area = SquareMeters where 0.01 <= it <= 9_999_999_999_999.99

pub data NewParcel is Json { number: ParcelNumber, area: Area, owners: Owners }
