import ./fields { Field }
import ./rows { deed, loan, mortgage, mortgaged }

test "a parcel has room for 1,000 entries in force" {
  var state = mortgaged(), tx = saved_state.fake_tx("rosa", Moment.epoch())
  state.fields.put("address", Field { ..mortgage, on_merge: :ask, follows_land: false })
  for i in 0..998 {
    state.entries.put("loan {i}", Entry { ..loan, original: "loan {i}" })
  }

  expect record(edit state, edit tx, "A", "address", "Av. Sol 100", deed) succeeds
  expect record(edit state, edit tx, "A", "mortgage", "Caja Cusco", deed) fails error.Error {
    status: 409,
    code: "too_many_entries",
    ..,
  }

  // A value can still be replaced, and an entry that has ended takes no room.
  expect record(edit state, edit tx, "A", "address", "Av. Sol 102", deed) succeeds
  _ = release(edit state, "loan", :this_parcel, deed)
  expect record(edit state, edit tx, "A", "mortgage", "Caja Cusco", deed) succeeds
}
