// The rows of the register.
import json { Json }
import server/saved_state { Tx }
import ./fields { Label }
import ./land { Area, Owners }
import ./values { Value }

// Which registrar wrote something in the register, when, and on the strength of which document.
pub data Act is Json { by: Text, at: Moment, document: Label }

pub fn Act.new(tx: Tx, document: Label) -> Act {
  member = tx.members.get(tx.user_id) else panic("only a member changes the register")
  Act { by: member.name, at: tx.now, document }
}

pub data Parcel { area: Area, owners: Owners, created: Act }

// How an entry came to be written.
pub type How = recorded

pub type Reason = replaced
pub data Ending is Json { reason: Reason, act: Act }

// One value of one field, on one parcel. It's open until it has an ending.
pub data Entry {
  parcel: Text,
  field: Text,
  value: Value,
  how: How,
  act: Act,
  ending: Ending? = none,
}
