import ./fields { AmountKind, Kind, OnMerge }

fn field(on_split: OnSplit, on_merge: OnMerge) -> Field {
  kind = Kind.amount(AmountKind { places: 2 })
  Field { label: "A field", kind, on_split, on_merge, follows_land: false }
}

fn amounts(all: [Units]) -> List<Value?> { all.map(units => some(Value.amount(units))) }

test "an amount is shared out by area, and a leftover unit goes to the piece that lost most" {
  by_area = field(:by_area, :sum)
  expect split(by_area, :amount(1_000), [600, 400], none) == amounts([600, 400])
  expect split(by_area, :amount(100), [1, 2], none) == amounts([33, 67])
  expect split(by_area, :amount(100), [5, 5, 5], none) == amounts([34, 33, 33])
  expect split(by_area, :amount(0), [1, 2], none) == amounts([0, 0])
}

test "the largest amount is shared over the largest area" {
  parts =
    split(field(:by_area, :sum), :amount(999_999_999_999_999), [9_999_999_999_999.98, 0.01], none)
  expect parts == amounts([999_999_999_999_998, 1])
}

test "equal parts take no account of area" {
  expect split(field(:equal_parts, :sum), :amount(5), [1, 900], none) == amounts([3, 2])
}

test "stated parts have to add up" {
  stated = field(:stated_parts, :sum)
  expect split(stated, :amount(10), [1, 1], amounts([9, 1])) == amounts([9, 1])
  expect split(stated, :amount(10), [1, 1], amounts([9, each(0, 2)])) fails :parts_dont_add_up
  expect split(stated, :amount(10), [1, 1], none) fails :missing
}

test "one piece gets the whole value" {
  one = field(:one_piece, :keep_all)
  second: List<Value?> = [none, :amount(7)]
  expect split(one, :amount(7), [1, 1], second) == second
  expect split(one, :amount(8), [1, 1], second) fails :not_one_piece
  expect split(one, :amount(7), [1, 1], amounts([7, 7])) fails :not_one_piece
}

test "a value is copied, dropped or asked for" {
  expect split(field(:every_piece, :ask), :amount(7), [1, 2], none) == amounts([7, 7])
  expect split(field(:drop, :ask), :amount(7), [1, 2], none).all(part => part is none)
  expect split(field(:ask, :ask), :amount(7), [1, 2], amounts([8, 9])) == amounts([8, 9])
}
