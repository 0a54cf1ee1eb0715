// What becomes of one field's entries when parcels are joined.
import ./fields { Field }
import ./records { How }
import ./values { Units, Value, units_in }

// An entry of one of the old parcels.
pub data Held { id: Text, original: Text, value: Value }

// An entry of the new parcel. `original` is none unless it's a copy of one entry.
pub data Joined { value: Value, how: How, original: Text?, from: List<Text> }

pub type Refusal = disagree | too_large | unanswered

// A parcel that has no value disagrees with one that has.
pub fn agree(parcels: [List<Held>]) -> Bool {
  require parcels.size > 0

  first = parcels[0].map(held => held.value)
  parcels.all(parcel => parcel.map(held => held.value) == first)
}

pub fn needs_answer(field: Field, parcels: [List<Held>]) -> Bool {
  field.on_merge == :ask and not agree(parcels)
}

// `parcels` has each old parcel's entries in the field. An answer of `some(none)` is for no entry.
pub fn join(field: Field, parcels: [List<Held>], answer: Value??) -> List<Joined> {
  require parcels.any(parcel => parcel.size > 0)

  // No part of a divisible amount is gained or lost.
  claim if succeeds and field.is_divisible() {
    result.sum(joined => units_in(joined.value))
      == parcels.sum(parcel => parcel.sum(held => units_in(held.value)))
  }

  // An amount is only refused if its sum would have over 15 digits.
  claim if field.is_divisible() {
    succeeds
      == (parcels.sum(parcel => parcel.sum(held => units_in(held.value))) < 1_000_000_000_000_000)
  }

  // Every burden on any of the parcels is on the new one, whatever a registrar answers.
  claim if field.follows_land {
    succeeds and every parcel in parcels {
      every held in parcel {
        any joined in result {
          joined.original == held.original and joined.value == held.value
        }
      }
    }
  }

  // Nothing is kept that none of the parcels had, and copies of one entry are only kept once.
  claim if field.on_merge == :keep_all {
    succeeds
      and result.all_distinct(joined => (joined.original, joined.value))
      and every joined in result {
        any parcel in parcels {
          any held in parcel {
            joined.original == held.original and joined.value == held.value
          }
        }
      }
  }

  // Each entry names its sources, and one that's kept is a copy of them.
  claim if succeeds {
    every joined in result {
      joined.from.size > 0 and every id in joined.from {
        any parcel in parcels {
          any held in parcel {
            held.id == id
              and if field.on_merge == :keep_all {
                joined.original == held.original and joined.value == held.value
              }
          }
        }
      }
    }
  }

  // Parcels are refused just when they disagree, and no answer gets round that.
  claim if field.on_merge == :must_match {
    succeeds == every one in parcels {
      every other in parcels { one.map(held => held.value) == other.map(held => held.value) }
    }
  }

  // The new parcel has the value that they agree on, so it can't be joined with one that differs.
  claim if succeeds and field.on_merge == :must_match {
    result.size == 1
      and every parcel in parcels { parcel.size > 0 and parcel[0].value == result[0].value }
  }

  all = parcels.flat_map(parcel => parcel)
  from = all.map(held => held.id)
  match field.on_merge {
    :keep_all => keep_all(all)
    :drop => []
    :sum => {
      total = parcels.sum(parcel => parcel.sum(held => Int(held.value.units())))
      value = Value.amount(Units.of(total) else fail Refusal.too_large)
      [Joined { value, how: :summed, original: none, from }]
    }
    :must_match | :ask if agree(parcels) => [
      Joined { value: parcels[0][0].value, how: :carried, original: none, from },
    ]
    :must_match => fail Refusal.disagree
    :ask => {
      chosen = answer else fail Refusal.unanswered
      if chosen is some(value) {
        [Joined { value, how: :answered, original: none, from }]
      } else {
        []
      }
    }
  }
}

// Copies of one entry become one again, so rejoined pieces don't carry their mortgage twice. Two
// entries that only read the same stay apart, since each has to be released by itself.
fn keep_all(all: [Held]) -> List<Joined> {
  all.group_by(held => (held.original, held.value)).map((key, copies) => Joined {
    value: key.1,
    how: :carried,
    original: key.0,
    from: copies.map(held => held.id),
  })
}
