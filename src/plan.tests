// Takes operations to the limits on their size, and one step past each.
import ./fields { AmountKind, ChoiceKind, Kind, OnMerge }
import ./land { ParcelNumber }
import ./rows { deed, loan, mortgaged, parcel_of }

// Adds a field of amounts, whose key is the name of its behavior for a split.
fn define(edit state: State, on_split: OnSplit, on_merge: OnMerge) {
  kind = fields.Kind.amount(AmountKind { places: 0 })
  state.fields.put(on_split.name, Field {
    label: "A field",
    kind,
    on_split,
    on_merge,
    follows_land: false,
  })
}

fn add_entries(edit state: State, parcel: Str, field: Str, count: Int, units: values.Units = 7) {
  for _ in 0..count {
    id = "{state.entries.size()}"
    state.entries.put(id, Entry { ..loan, parcel, field, value: :amount(units), original: id })
  }
}

fn new_parcel(number: Str) -> NewParcel {
  NewParcel {
    number: ParcelNumber.of(number) else panic("a bad number"),
    area: 1,
    owners: parcel_of(1).owners,
  }
}

fn division_of_a(piece_count: Int) -> Operation {
  results = List.filled_by(piece_count, i => new_parcel("A-{i}"))
  Operation { kind: :division, sources: ["A"], results, submitted: deed }
}

fn merger_of(sources: [Text]) -> Operation {
  Operation { kind: :merger, sources, results: [new_parcel("M")], submitted: deed }
}

// Returns the code that a new operation is refused with, or "" if it's let through.
fn refusal(
  state: State,
  operation: Operation,
  max_bytes: Int = questions.max_request_bytes,
) -> Text {
  _ = questions_to_ask(state, operation, max_bytes) catch e { return e.code }
  ""
}

// Returns the code that a pending operation is blocked with, or "" if it isn't.
fn blocked(state: State, operation: Operation) -> Text {
  check_completable(state, operation) catch e { return e.code }
  ""
}

test "a division is only asked about if some answers would write at most 10,000 entries" {
  var state = mortgaged()
  define(edit state, :every_piece, :keep_all)
  define(edit state, :one_piece, :keep_all)
  define(edit state, :stated_parts, :sum)
  define(edit state, :ask, :keep_all)
  define(edit state, :drop, :keep_all)

  // With the mortgage, that's 100 entries on each of 99 pieces, and 100 on just one piece each.
  add_entries(edit state, "A", "every_piece", 99)
  add_entries(edit state, "A", "one_piece", 100)

  // These needn't leave an entry on any piece.
  add_entries(edit state, "A", each("ask", "drop", "stated_parts"), 1, units: 0)
  expect refusal(state, division_of_a(99)) == ""

  add_entries(edit state, "A", each("one_piece", "stated_parts"), 1)
  expect refusal(state, division_of_a(99)) == "too_many_entries"
}

test "a merger is only asked about if some answers would leave at most 1,000 entries" {
  var state = State {}
  define(edit state, :every_piece, :keep_all)
  define(edit state, :ask, :ask)
  for parcel in ["A", "B"] { add_entries(edit state, parcel, "every_piece", 500) }
  add_entries(edit state, "A", "ask", 1)
  merger = merger_of(["A", "B"])
  [question] = questions_to_ask(state, merger) else panic("the parcels differ in one field")

  // The last place has gone, so the question can only be answered with no value.
  answer = questions.Answer.values(Map.of_pairs([(Text("M"), some(Text("5")))]))
  answers = Map.of_pairs([(questions.id_for(question.entries), answer)])
  expect drafts(state, merger, answers) fails error.Error { code: "too_many_entries", .. }

  add_entries(edit state, "B", "every_piece", 1)
  expect refusal(state, merger) == "too_many_entries"
}

test "an operation reads at most 10,000 entries, even if it would write none" {
  var state = State {}
  define(edit state, :drop, :drop)
  numbers = List.filled_by(11, i => "P-{i}")
  for parcel in numbers[..10] { add_entries(edit state, parcel, "drop", 1_000) }
  expect drafts(state, merger_of(numbers), Map()).is_empty()

  add_entries(edit state, numbers[10], "drop", 1)
  expect refusal(state, merger_of(numbers)) == "too_many_entries"
  expect drafts(state, merger_of(numbers), Map()) fails error.Error { code: "too_many_entries", .. }
}

test "a pending merger is blocked just when it's past a limit, whether or not it has a question" {
  var state = State {}
  define(edit state, :ask, :ask)
  add_entries(edit state, "P-0", "ask", each(0, 1))
  numbers = List.filled_by(11, i => "P-{i}")
  (key, code) = each(
    ("every_piece", "too_many_entries"),
    ("drop", "too_many_entries"),
    ("by_area", "amount_too_large"),
  )

  define(edit state, :every_piece, :keep_all)
  define(edit state, :drop, :drop)
  define(edit state, :by_area, :sum)
  match key {
    "every_piece" => for parcel in numbers[..10] { add_entries(edit state, parcel, key, 100) }
    "drop" => add_entries(edit state, "P-1", key, 10_000 - state.entries.size())
    else => add_entries(edit state, "P-1", key, 1, units: 999_999_999_999_999)
  }

  expect blocked(state, merger_of(numbers)) == ""
  add_entries(edit state, "P-10", key, 1, units: 1)
  expect blocked(state, merger_of(numbers)) == code
}

test "a merger that has outgrown the limit while it waited asks nothing" {
  var state = State {}
  define(edit state, :drop, :drop)
  define(edit state, :ask, :ask)
  numbers = List.filled_by(11, i => "P-{i}")
  merger = merger_of(numbers)
  add_entries(edit state, numbers[10], "ask", 1)
  for parcel in numbers[..9] { add_entries(edit state, parcel, "drop", 1_000) }
  add_entries(edit state, numbers[9], "drop", 999)
  expect open_questions(state, merger).size == 1

  add_entries(edit state, numbers[9], "drop", 1)
  expect open_questions(state, merger).is_empty()
  expect drafts(state, merger, Map()) fails error.Error { code: "too_many_entries", .. }
}

fn request_bytes(answers: Answers) -> Int { "\{\"answers\":{json.encode(answers)}}".size }

fn choice_of(take choices: fields.Choices) -> Kind { :choice(ChoiceKind { choices }) }

const soles = Kind.amount(AmountKind { places: 2 })

// A field's kind and behavior, and an entry in it.
const samples: List<(Kind, OnSplit, Value)> = [
  (:text, :one_piece, :text("Well")),
  (:text, :ask, :text("Sign")),
  (:date, :ask, :text("2027-01-31")),
  (choice_of(["Yes", "N"]), :ask, :text("Yes")),
  (choice_of(["Yes", "No", "\""]), :ask, :text("Yes")),
  (soles, :ask, :amount(350)),
  (soles, :stated_parts, :amount(0)),
  (soles, :stated_parts, :amount(350)),
  (soles, :stated_parts, :amount(7_000)),
]

type Sample = Int where 0 <= it < samples.size
type Length = Int where 1 <= it <= 3

// Every answer for two pieces that can be made from some short values.
fn short_answers(one: ParcelNumber, other: ParcelNumber) -> List<Answer> {
  texts: List<Text?> = [none, "0", "3", "7", "70", "0.5", "3.5", "3.50", "N", "No", "\""]
  stated = texts.flat_map(first => texts.map(second => {
    Answer.values(Map.of_pairs([(Text(one), first), (Text(other), second)]))
  }))

  stated + [:piece(one), :piece(other)]
}

test "a division is refused just when no answers that complete it fit in a request" (
  lengths: (Length, Length),
  picks: [Sample; 3],
) {
  results = [new_parcel("B".repeat(lengths.0)), new_parcel("C".repeat(lengths.1))]
  division = Operation { kind: :division, sources: ["A"], results, submitted: deed }
  var state = State {}, shortest = Answers()
  for at, pick in picks {
    (kind, on_split, value) = samples[pick]
    key = "{at}"
    on_merge: OnMerge = if on_split == :stated_parts { :sum } else { :ask }
    state.fields.put(key, Field { label: "A field", kind, on_split, on_merge, follows_land: false })
    state.entries.put(key, Entry { ..loan, field: key, value, original: key })

    id = questions.id_for([key])
    for answer in short_answers(results[0].number, results[1].number) {
      var tried = copy shortest
      tried[id] = answer
      _ = drafts(state, division, tried) catch _ { continue }
      if not shortest.has(id) or request_bytes(tried) < request_bytes(shortest) { shortest = tried }
    }
  }

  expect shortest.size == picks.size
  expect refusal(state, division, request_bytes(shortest)) == ""
  expect refusal(state, division, request_bytes(shortest) - 1) == "too_many_questions"
}

test "a value only stands in for a longer null while there's room to write it" {
  var state = mortgaged()
  define(edit state, :every_piece, :keep_all)
  define(edit state, :ask, :ask)
  add_entries(edit state, "A", "every_piece", 100)
  add_entries(edit state, "A", "ask", 1)

  // 101 entries on each of 99 pieces leave room for one more.
  division = division_of_a(99)
  var stated: Map<Text, Text?> = Map.of(division.results, piece => (piece.number, none))
  stated["A-0"] = "0"
  answers = Map.of(open_questions(state, division), asked => {
    (questions.id_for(asked.entries), Answer.values(stated))
  })

  expect drafts(state, division, answers).size == 10_000
  expect refusal(state, division, request_bytes(answers)) == ""
  expect refusal(state, division, request_bytes(answers) - 1) == "too_many_questions"
}
