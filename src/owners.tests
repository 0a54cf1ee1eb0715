import ./rows

test "owners are unidentified just if two ids with no letter or digit would count as one" {
  (one, other, expected): (Label, Label, Bool) = each(
    ("-", "...", false),
    (". -", "--", false),
    ("?", "?.", false),
    ("—", "-—-", false),
    ("-", "2", true),
    ("-", "?", true),
    ("40/1", "4.0/1", true),
    ("Ñ", "Ñ.", true),
    ("٧", "٧.", true),
  )
  expect punctuation_ids_are_distinct([one, "1", other].map(id => rows.owner(id, "1/3")))
    == expected
}
