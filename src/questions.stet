// What a registrar is asked about the values that can't be settled, and how the answers are read.
import codec
import error
import json { Json }
import sha256
import ./fields { Kind }
import ./land { NewParcel, ParcelNumber }
import ./splitting { Ask }
import ./values { Value }

// `entries` has the ids of the old parcels' entries that it's about.
pub data Question { field: Text, ask: Ask, entries: List<Text> }

// A question's id changes whenever its entries do, so an answer that was given for an old value is
// never applied to a new one.
pub fn id_for(entry_ids: [Text]) -> Text { codec.hex(sha256.sha256(entry_ids.join(" "))[..16]) }

// `values` is by the new parcels' numbers, and none leaves that parcel without an entry.
pub type Answer = piece(ParcelNumber) | values(Map<Text, Text?>)
pub Answer is Json

// By question id.
pub type Answers = Map<Text, Answer>

// The most that an operation's routes accept. All of its answers have to come in one request.
pub const max_request_bytes = 2_000_000

pub fn bad_answer(question_id: Str, reason: error.Sentence) -> error.Error {
  error.with_field(error.bad_request(reason, code: "bad_answer"), "answers.{question_id}")
}

// Fails unless every question is answered, and nothing else is.
pub fn check_answered(asked: [Question], answers: Answers) {
  ids = Set.of(asked.map(question => id_for(question.entries)))
  for id, _ in answers {
    if ids.has(id) { continue }
    outdated = error.conflict(
      "this isn't being asked, so read the operation again",
      code: "unknown_question",
    )
    fail error.with_field(outdated, "answers.{id}")
  }

  for id in ids {
    if answers.has(id) { continue }
    fail error.with_field(
      error.conflict("this needs an answer", code: "unanswered"),
      "answers.{id}",
    )
  }
}

// Reads an answer that names a piece, as a value for each piece.
pub fn read_piece(answers: Answers, id: Str, pieces: [NewParcel], value: Value) -> List<Value?> {
  some(:piece(number)) = answers.get(id) else fail bad_answer(id, "must name a piece")
  pieces.map(piece => if piece.number == number { some(value) } else { none })
}

// Reads an answer that has a value for each new parcel. None may be left out, since one that was
// forgotten would lose its entry.
pub fn read_values(answers: Answers, id: Str, parcels: [NewParcel], kind: Kind) -> List<Value?> {
  some(:values(stated)) = answers.get(id) else fail bad_answer(id, "must have values")
  if stated.size != parcels.size or not parcels.all(parcel => stated.has(parcel.number)) {
    fail bad_answer(id, "must have a value or null for each new parcel, and no others")
  }

  parcels.map(parcel => {
    text = try stated[parcel.number]
    some(values.parse(kind, text) else fail bad_answer(id, values.expected(kind)))
  })
}
