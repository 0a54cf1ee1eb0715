// What becomes of one entry when its parcel is divided.
import ./fields { Field, OnSplit }
import ./land { Area }
import ./values { Units, Value, units_in }

// What a registrar is asked, where the behavior alone can't settle the pieces' values.
pub type Ask = which_piece | parts | values

pub table ask_for(on_split: OnSplit) -> Ask? {
  :one_piece    => :which_piece
  :stated_parts => :parts
  :ask          => :values
  :by_area or :equal_parts or :every_piece or :drop => none
}

pub type BadAnswer = missing | not_one_piece | parts_dont_add_up

// Returns each piece's value, or none for a piece that gets no entry. An answer has the same form.
pub fn split(field: Field, value: Value, areas: [Area], answer: List<Value?>?) -> List<Value?> {
  require areas.size > 0
  require if answer is some(stated) { stated.size == areas.size }
  claim if succeeds { result.size == areas.size }

  // Whatever a registrar answers, no part of a divisible amount is gained or lost.
  claim if succeeds and field.is_divisible() {
    result.sum(part => units_in(part)) == units_in(value)
  }

  // A burden is on every piece, and no answer is needed or heeded.
  claim if field.follows_land {
    succeeds and every part in result { part == value }
  }

  // What goes to one piece is neither copied, changed nor lost.
  claim if succeeds and field.on_split == :one_piece {
    result.count(part => part is not none) == 1 and result.has(value)
  }

  // Each piece is less than one unit from its exact share.
  claim if field.on_split == :by_area {
    succeeds and every i in 0..areas.size {
      is_nearest(
        units_in(result[i]),
        units_in(value),
        areas[i].units,
        areas.sum(area => area.units),
      )
    }
  }

  // Equal parts need no answer, and no piece gets over one unit more than another.
  claim if field.on_split == :equal_parts {
    succeeds and every one in result {
      one is some(:amount(units)) and every other in result { units <= units_in(other) + 1 }
    }
  }

  // Every good answer is accepted, and no other.
  claim if field.on_split == :stated_parts {
    succeeds == (answer is some(stated) and stated.sum(part => units_in(part)) == units_in(value))
  }

  claim if field.on_split == :one_piece {
    succeeds
      == (answer is some(stated)
        and stated.count(part => part is not none) == 1
        and stated.has(value))
  }

  claim if field.on_split == :ask { succeeds == (answer is not none) }

  // Each piece gets what the registrar said that it should.
  claim if succeeds and field.on_split is :stated_parts | :one_piece | :ask { answer == result }

  claim if field.on_split == :every_piece {
    succeeds and every part in result { part == value }
  }

  claim if field.on_split == :drop {
    succeeds and every part in result { part is none }
  }

  match field.on_split {
    :by_area => share_out(value.units(), areas.map(area => area.units))
    :equal_parts => share_out(value.units(), List.filled(areas.size, 1))
    :every_piece => areas.map(_ => some(value))
    :drop => areas.map(_ => none)
    :ask => answer else fail BadAnswer.missing
    :one_piece => {
      stated = answer else fail BadAnswer.missing
      if stated.count(part => part is not none) != 1 or not stated.has(value) {
        fail BadAnswer.not_one_piece
      }

      stated
    }
    :stated_parts => {
      stated = answer else fail BadAnswer.missing
      total = stated.sum(part => if part is some(amount) { Int(amount.units()) } else { 0 })
      if total != value.units() { fail BadAnswer.parts_dont_add_up }
      stated
    }
  }
}

spec fn is_nearest(part: Int, total: Int, weight: Int, all_weights: Int) -> Bool {
  (part - 1) * all_weights < total * weight < (part + 1) * all_weights
}

type Count = Decimal(0)

// The units that are left after rounding down go to the pieces that lost the most by it.
fn share_out(total: Units, weights: [Int]) -> List<Value?> {
  shares = Count.units(total).split_by_weights(weights) else panic("every piece has some weight")
  shares.map(share => some(Value.amount(share.units)))
}
