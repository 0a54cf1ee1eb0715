// The rows of the register.
import json { Json }
import server/saved_state { Tx }
import server/store
import ./fields { Label }
import ./land { Area, NewParcel }
import ./owners { Givers, Identity, Owners }
import ./values { Value }

// What a registrar may cite.
pub type Document = Label
  where it.bytes.any(b => b is 'A'..='Z' | 'a'..='z' | '0'..='9'),
    "must have a letter from A to Z, or a digit"

// Which registrar wrote something in the register, when, and on the strength of which document.
// One that was saved by an earlier release may cite any Label.
pub data Act is Json { by: Text, at: Moment, document: Label }

pub fn Act.new(tx: Tx, document: Document) -> Act {
  Act { by: member_name(tx), at: tx.now, document }
}

// An operation is completed or withdrawn under the document that it was submitted with.
pub fn Act.closing(tx: Tx, operation: Operation) -> Act {
  Act { by: member_name(tx), at: tx.now, document: operation.submitted.document }
}

fn member_name(tx: Tx) -> Text {
  member = tx.members.get(tx.user_id) else panic("only a member changes the register")
  member.name
}

// `made_by` and `retired_by` are operations' ids. A parcel is current until it's retired, and from
// then on it's only history.
pub data Parcel {
  area: Area,
  owners: Owners,  // as its last revision left them
  created: Act,
  made_by: Text? = none,
  retired_by: Text? = none,
  revision_count: Int = 0,
}

// The count was saved under this name when a transfer was the only kind of revision.
pub Parcel is store.Row { revision_count as "transfer_count" }

// What a parcel adds to the land that's current, less what it added to the land that was
// registered, in hundredths of a square meter. Over all parcels this has to come to 0.
pub fn Parcel.land_gained(self) -> Int {
  current = if @retired_by is none { @area.units } else { 0 }
  registered = if @made_by is none { @area.units } else { 0 }
  current - registered
}

// `from` and `to` are as they were sent.
pub data Transfer { from: Givers, to: Owners }

pub data Correction { was: Identity, now: Identity }

pub type Cause = transfer(Transfer) | correction(Correction)

// A change to a parcel's owners. Those that it replaced are kept here, and not with the parcel,
// since a merger has to rewrite 500 parcels in one change.
pub data Revision { cause: Cause, act: Act, owners_before: Owners }

pub Revision is store.Row {
  version = 2

  fn upgrade(take old: RevisionV1) -> Revision {
    cause = Cause.transfer(Transfer { from: old.from, to: old.to })
    Revision { cause, act: old.act, owners_before: old.owners_before }
  }
}

// An earlier release only saved transfers.
data RevisionV1 { from: Givers, to: Owners, act: Act, owners_before: Owners }
pub RevisionV1 is store.Row

// How an entry came to be written.
pub type How = recorded | carried | shared_out | summed | answered

pub type Reason = replaced | canceled | released
pub data Ending is Json { reason: Reason, act: Act }

// One value of one field, on one parcel. It's open until it has an ending.
pub data Entry {
  parcel: Text,
  field: Text,
  value: Value,
  how: How,
  act: Act,
  original: Text,         // the id of the entry that this one is a copy of, or else its own
  from: List<Text> = [],  // the ids of the old parcels' entries that it was worked out from
  ending: Ending? = none,
}

pub type OperationKind = division | merger
pub type Status = pending | completed | withdrawn

// It retires the parcels whose numbers are in `sources`, and makes those in `results`.
pub data Operation {
  kind: OperationKind,
  sources: List<Text>,
  results: List<NewParcel>,
  submitted: Act,
  status: Status = :pending,
  closed: Act? = none,  // who completed it or withdrew it
  // The ids of those who may lose land by it, as they were sent. Earlier releases didn't ask.
  givers: List<Label>? = none,
  // How many revisions each of `sources` had when it began to wait, so that outdated.stet can tell
  // which corrections came later. Earlier releases didn't say.
  revision_counts: List<Int>? = none,
}
