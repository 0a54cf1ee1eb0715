// The values that fields hold. Clients send and get each as text, so that no amount is rounded.
import error
import json
import time
import ./fields { AmountKind, Kind, Places }

// An amount, counted in its field's last decimal place, such as céntimos.
pub type Units = Int where 0 <= it <= 999_999_999_999_999

// A date or a choice is kept as its text.
pub type Value = amount(Units) | text(Text)

const max_text_bytes = 1_000

fn parse_amount(text: Str, places: Places) -> Units? {
  (whole, after_point) = text.cut('.')
  fraction = after_point else ""
  if whole.is_empty() or after_point == "" or fraction.size > places { return none }
  Units.of(try "{whole}{fraction.pad_end(places, '0')}".to_u64())
}

// Returns none if a field of this kind can't hold the text.
pub fn parse(kind: Kind, text: Str) -> Value? {
  is_valid = match kind {
    :amount(amount) => return :amount(try parse_amount(text, amount.places))
    :text => not text.is_blank() and text.size <= max_text_bytes
    :date => time.Date.parse(text) is not none
    :choice(choice) => choice.choices.any(allowed => allowed == text)
  }

  if is_valid { :text(text) } else { none }
}

// Says what `parse` accepts.
pub fn expected(kind: Kind) -> error.Sentence {
  match kind {
    :amount(amount) =>
      "must be an amount of up to 15 digits, of which {amount.places} are decimal places"
    :text => "must have 1 to {max_text_bytes} bytes, and not be blank"
    :date => "must be a date, such as 2027-01-31"
    :choice(_) => "must be one of the field's choices"
  }
}

// Whether a field of this kind has a value that takes one byte between its quotes in JSON.
pub fn can_be_one_byte(kind: Kind) -> Bool {
  match kind {
    :amount(_) | :text => true
    :date => false
    :choice(choice) => choice.choices.any(allowed => json.quote(allowed).size == `"x"`.size)
  }
}

pub fn Value.units(self) -> Units {
  :amount(units) = self else panic("only an amount is shared out or summed")
  units
}

// How much of an amount a parcel has, for claims.
pub spec fn units_in(value: Value?) -> Int {
  if value is some(:amount(units)) { units } else { 0 }
}

pub fn Value.format(self, kind: Kind) -> Text {
  match self {
    :text(text) => text
    :amount(units) => {
      :amount(AmountKind { places }) = kind else panic("a field that's in use keeps its kind")
      if places == 0 { return "{units}" }
      digits = units.zero_pad(places + 1)
      "{digits[..digits.size - places]}.{digits[digits.size - places..]}"
    }
  }
}
