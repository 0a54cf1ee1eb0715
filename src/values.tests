import ./fields { ChoiceKind }

const money: Kind = :amount(AmountKind { places: 2 })

expect parse(money, "1500.5") == :amount(150_050)
expect parse(money, "0") == :amount(0)
expect parse(money, "9999999999999.99") == :amount(999_999_999_999_999)
expect Value.amount(5).format(money) == "0.05"
expect parse(:date, "2028-02-29") == :text("2028-02-29")
expect parse(:date, "2027-02-29") is none
expect parse(:text, " ") is none
expect parse(:text, "a".repeat(1_001)) is none

test "an amount is never rounded or guessed at" {
  text = each(
    "",
    ".",
    "1.",
    ".5",
    "1.005",
    "1.000",
    "1,50",
    "1.2.3",
    "-1",
    "+1",
    "1e3",
    " 1",
    "10000000000000",
    "9".repeat(30),
  )
  expect parse(money, text) is none
}

test "an amount reads back as it was written" (units: Units, places: Places) {
  kind: Kind = :amount(AmountKind { places })
  expect parse(kind, Value.amount(units).format(kind)) == :amount(units)
}

test "a choice is spelled as the field has it" {
  district: Kind = :choice(ChoiceKind { choices: ["Písac", "Calca"] })
  expect parse(district, "Písac") == :text("Písac")
  expect parse(district, each("Pisac", "calca", "")) is none
}
