fn is_allowed(
  kind: Kind,
  on_split: OnSplit,
  on_merge: OnMerge,
  follows_land: Bool = false,
) -> Bool {
  conflict(kind, on_split, on_merge, follows_land) is none
}

const money: Kind = :amount(AmountKind { places: 2 })

test "the spec's three fields are allowed" {
  expect is_allowed(money, :by_area, :sum)
  expect is_allowed(:text, :every_piece, :keep_all, follows_land: true)
  expect is_allowed(:text, :one_piece, :keep_all)
}

test "a burden can have no behavior that might lose it" {
  (on_split, on_merge) = (each(OnSplit.all), each(OnMerge.all))
  expect is_allowed(money, on_split, on_merge, follows_land: true)
    == (on_split == :every_piece and on_merge == :keep_all)
}

test "splitting and joining again can't multiply an amount, or lose it" {
  expect not is_allowed(money, each(:every_piece, :ask, :drop), :sum)
  expect not is_allowed(
    money,
    each(:by_area, :equal_parts, :stated_parts),
    each(:keep_all, :must_match, :ask, :drop),
  )
}

test "only an amount is divisible" {
  expect not is_allowed(each(:text, :date), each(:by_area, :one_piece), :sum)
}
