import ./fields { AmountKind, Kind, OnMerge }

fn field(on_merge: OnMerge) -> Field {
  kind = Kind.amount(AmountKind { places: 0 })
  on_split = if on_merge == :sum { fields.OnSplit.by_area } else { :every_piece }
  Field { label: "A field", kind, on_split, on_merge, follows_land: on_merge == :keep_all }
}

// Each parcel has one entry or none, and its id is the parcel's position.
fn holding(amounts: [Units?]) -> List<List<Held>> {
  List.filled_by(amounts.size, i => {
    units = amounts[i] else return List<Held>()
    [Held { id: "{i}", original: "{i}", value: :amount(units) }]
  })
}

test "amounts are summed, up to the largest that a field can hold" {
  expect join(field(:sum), holding([3, none, 4]), none)
    == [Joined { value: :amount(7), how: :summed, original: none, from: ["0", "2"] }]
  expect join(field(:sum), holding([999_999_999_999_999, 1]), none) fails :too_large
}

test "a must-match field needs the same value on every parcel" {
  expect join(field(:must_match), holding([3, 3]), none)
    == [Joined { value: :amount(3), how: :carried, original: none, from: ["0", "1"] }]
  expect join(field(:must_match), holding([3, 3, 4]), some(some(:amount(3)))) fails :disagree
  expect join(field(:must_match), holding([none, 3]), none) fails :disagree
}

test "a registrar is only asked if the parcels disagree" {
  expect not needs_answer(field(:ask), holding([3, 3]))
    and needs_answer(field(:ask), holding([3, none]))
  expect join(field(:ask), holding([3, 3]), none)[0].value == :amount(3)
  expect join(field(:ask), holding([3, 4]), none) fails :unanswered
  expect join(field(:ask), holding([3, 4]), some(some(:amount(5))))[0].value == :amount(5)
  expect join(field(:ask), holding([3, 4]), some(none)).is_empty()
}

test "copies of one burden become one, and two that look alike stay two" {
  var parcels = holding([3, 3, 3])
  parcels[2][0].original = "0"
  expect join(field(:keep_all), parcels, none).map(joined => joined.from) == [["0", "2"], ["1"]]
}

expect join(field(:drop), holding([3, 4]), none).is_empty()
