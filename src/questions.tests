import json
import server/scenarios { Reply }
import ./deeds { plot }
import ./office { Office, column, definition, money, refusal, text, with_office }

with scenarios

// Parcel A has a well, and is being divided into B and C.
fn divide_with_well(office: Office) -> Reply {
  office.define_usual_fields()
  office.register(plot("A", "2"))
  _ = office.record("A", "well", "North well")
  office.divide("A", [plot("B", "1"), plot("C", "1")])
}

test "a division waits until the registrar says which piece gets the well" {
  with_office(office => {
    pending = divide_with_well(office)
    expect pending.status() == 202 and pending.text_at("status") == "pending"
    expect pending.text_at("questions.0.ask") == "which_piece"
    expect pending.text_at("questions.0.entries.0.value") == "North well"
    expect office.notary.get("/parcels/B").status() == 404
    expect office.notary.get("/operations?status=pending").int_at("items.size") == 1

    expect refusal(office.answer(pending, [])) == "409 unanswered"
    for bad in [`{"piece":"A"}`, `{"values":{"B":"North well","C":null}}`] {
      expect refusal(office.answer(pending, [bad])) == "400 bad_answer"
    }

    expect office.answer(pending, [`{"piece":"C"}`]).text_at("status") == "completed"
    expect office.values("B", "well").is_empty() and office.values("C", "well") == ["North well"]
    expect refusal(office.answer(pending, [`{"piece":"B"}`])) == "409 not_pending"
    expect office.notary.get("/operations?status=pending").int_at("items.size") == 0
    expect office.notary.get("/operations").int_at("items.size") == 1
  })
}

test "a pending division holds its parcel and its numbers until it's withdrawn" {
  with_office(office => {
    pending = divide_with_well(office)
    expect office.notary.get("/parcels/A").text_at("held_by") == pending.text_at("id")
    expect refusal(office.divide("A", [plot("D", "1"), plot("E", "1")])) == "409 held"
    expect refusal(office.try_register(plot("B", "5"))) == "409 number_taken"

    expect office.withdraw(pending).text_at("status") == "withdrawn"
    expect refusal(office.answer(pending, [`{"piece":"C"}`])) == "409 not_pending"
    expect refusal(office.withdraw(pending)) == "409 not_pending"
    expect office.divide("A", [plot("B", "1"), plot("C", "1")]).status() == 202
  })
}

test "a mortgage that's recorded while a division waits still reaches every piece" {
  with_office(office => {
    pending = divide_with_well(office)
    _ = office.record("A", "mortgage", "Agrobanco")
    expect office.answer(pending, [`{"piece":"B"}`]).status() == 200
    for piece in ["B", "C"] { expect office.values(piece, "mortgage") == ["Agrobanco"] }
  })
}

test "stated parts have to add up to the amount as it is now" {
  with_office(office => {
    office.define("tax", definition(money, "stated_parts", "sum"))
    office.register(plot("A", "2"))
    _ = office.record("A", "tax", "10")
    outdated = office.divide("A", [plot("B", "1"), plot("C", "1")])
    _ = office.record("A", "tax", "12")
    expect refusal(office.answer(outdated, [`{"values":{"B":"4","C":"6"}}`]))
      == "409 unknown_question"

    pending = office.read_again(outdated)
    for bad in [
      `{"values":{"B":"4","C":"6"}}`,
      `{"values":{"B":"12"}}`,
      `{"values":{"B":"12","D":"0"}}`,
      `{"values":{"B":"13","C":"-1"}}`,
      `{"piece":"B"}`,
    ] {
      expect refusal(office.answer(pending, [bad])) == "400 bad_answer"
    }

    expect office.answer(pending, [`{"values":{"C":"7.99","B":"4.01"}}`]).status() == 200
    expect office.values("B", "tax") == ["4.01"] and office.values("C", "tax") == ["7.99"]
  })
}

test "a registrar gives each piece a value of its own, or none" {
  with_office(office => {
    office.define("address", definition(text, "ask", "ask"))
    office.register(plot("A", "2"))
    _ = office.record("A", "address", "Av. Sol 100")
    pending = office.divide("A", [plot("B", "1"), plot("C", "1")])
    expect office.answer(pending, [`{"values":{"B":"Av. Sol 102","C":null}}`]).status() == 200
    expect office.values("B", "address") == ["Av. Sol 102"]
      and office.values("C", "address").is_empty()
  })
}

// The request search can't make up a question's id, so this tries answers with real ones.
test "a division takes just the answers that fit its question, and saves what they say" {
  set_time_limit(2m)
  on_split = each("one_piece", "stated_parts", "ask")
  with_office(office => {
    office.define("tax", definition(money, on_split, if on_split == "ask" { "ask" } else { "sum" }))
    for n, given in possible_answers() {
      (whole, left, right) = ("A{n}", "B{n}", "C{n}")
      office.register(plot(whole, "2"))
      _ = office.record(whole, "tax", "3")
      pending = office.divide(whole, [plot(left, "1"), plot(right, "1")])
      reply = office.answer(pending, [json.encode(numbered(given, n))])
      if outcome_of(on_split, given) is some(parts) {
        expect reply.status() == 200
        expect (office.values(left, "tax"), office.values(right, "tax")) == parts
      } else {
        expect refusal(reply) == "400 bad_answer"
        expect office.notary.get("/parcels/{whole}").text_at("held_by") == pending.text_at("id")
      }
    }
  })
}

// Each of A, B and C is named as the piece, or else is left out or given a good or a bad value.
fn possible_answers() -> List<Answer> {
  choices: List<Text??> = [none, some(none), "1.00", "2.00", "3.00", "1.001"]
  var all: List<Answer> = [:piece("A"), :piece("B"), :piece("C")]
  for for_a in choices[..2] {
    for for_b in choices {
      for for_c in choices {
        var stated = Map<Text, Text?>()
        for (parcel, choice) in [("C", for_c), ("B", for_b), ("A", for_a)] {
          if choice is some(value) { stated[parcel] = value }
        }

        all.push(:values(stated))
      }
    }
  }

  all
}

fn numbered(given: Answer, n: Int) -> Answer {
  match given {
    :piece(parcel) => :piece(ParcelNumber.of("{parcel}{n}") else panic("that's a number"))
    :values(stated) => :values(Map.of_pairs(stated.map((parcel, value) => ("{parcel}{n}", value))))
  }
}

// What B and C get of A's 3.00, or none if the answer has to be refused.
fn outcome_of(on_split: Str, given: Answer) -> (List<Text>, List<Text>)? {
  if on_split == "one_piece" {
    if given == :piece("B") { return (["3.00"], []) }
    if given == :piece("C") { return ([], ["3.00"]) }
    return none
  }

  :values(stated) = given else return none
  if stated.keys().sorted() != ["B", "C"] { return none }
  (on_b, on_c) = ([stated["B"]].filter_map(it => it), [stated["C"]].filter_map(it => it))
  both = (on_b + on_c).sorted()
  if both.has("1.001") { return none }
  if on_split == "stated_parts" and both != ["3.00"] and both != ["1.00", "2.00"] { return none }
  (on_b, on_c)
}

// A and B are in Calca, and have different addresses.
fn merge_with_addresses(office: Office) -> Reply {
  office.define_usual_fields()
  office.define("address", definition(text, "ask", "ask"))
  for number in ["A", "B"] {
    office.register(plot(number, "1"))
    _ = office.record(number, "district", "Calca")
    _ = office.record(number, "address", "Lot {number}")
  }

  office.merge(["A", "B"], plot("M", "2"))
}

test "a merger asks for a value where the parcels differ" {
  with_office(office => {
    pending = merge_with_addresses(office)
    expect column(pending, "questions.0.entries", "value") == ["Lot A", "Lot B"]
    expect office.answer(pending, [`{"values":{"M":"Lots A and B"}}`]).status() == 200
    expect office.values("M", "address") == ["Lots A and B"]
  })
}

test "parcels that come to disagree while a merger waits aren't joined" {
  with_office(office => {
    pending = merge_with_addresses(office)
    _ = office.record("B", "district", "Urubamba")
    expect refusal(office.answer(pending, [`{"values":{"M":"Lot M"}}`])) == "409 must_match"

    // Nor is a question asked that couldn't help.
    _ = office.withdraw(pending)
    expect refusal(office.merge(["A", "B"], plot("M", "2"))) == "409 must_match"
  })
}

test "a merger whose question has gone is completed by no answers" {
  with_office(office => {
    pending = merge_with_addresses(office)
    _ = office.record("B", "address", "Lot A")
    expect refusal(office.answer(pending, [`{"values":{"M":"Lot B"}}`])) == "409 unknown_question"
    expect office.answer(pending, []).status() == 200
    expect office.values("M", "address") == ["Lot A"]
  })
}

test "a division that would write too many entries is refused before anything is asked" {
  with_office(office => {
    office.define_usual_fields()
    office.register(plot("A", "500"))
    _ = office.record("A", "value", "1000")
    _ = office.record("A", "well", "North well")
    for _ in 0..20 { _ = office.record("A", "mortgage", "Agrobanco") }

    numbers = List.filled_by(500, i => "A-{i}")
    expect refusal(office.divide("A", numbers.map(number => plot(number, "1"))))
      == "409 too_many_entries"
    expect office.notary.get("/parcels/A").json_at("held_by") == "null"
  })
}

test "a merger says that it's blocked for as long as its parcels disagree" {
  with_office(office => {
    pending = merge_with_addresses(office)
    expect pending.status() == 202 and pending.json_at("blocked") == "null"

    _ = office.record("B", "district", "Tarma")
    blocked = office.read_again(pending)
    expect blocked.text_at("status") == "pending"
    expect blocked.json_at("questions") == pending.json_at("questions")
    expect blocked.text_at("blocked.error") == "must_match"
    expect blocked.text_at("blocked.field") == "district"
    expect not office.notary.get("/operations").contains("blocked")

    if each(false, true) {
      expect office.withdraw(pending).json_at("blocked") == "null"
      expect office.merge(["A", "B"], plot("M", "2")).body == blocked.json_at("blocked")
    } else {
      _ = office.record("B", "district", "Calca")
      expect office.read_again(pending).json_at("blocked") == "null"
      done = office.answer(pending, [`{"values":{"M":"Lot M"}}`])
      expect done.text_at("status") == "completed" and done.json_at("blocked") == "null"
    }
  })
}

test "a division says that it's blocked while it would write too much, even with nothing to ask" {
  set_time_limit(2m)
  with_office(office => {
    office.define_usual_fields()
    office.register(plot("A", "500"))
    well = office.record("A", "well", "North well")
    numbers = List.filled_by(500, i => "A-{i}")
    pieces = numbers.map(number => plot(number, "1"))
    pending = office.divide("A", pieces)
    for _ in 0..19 { _ = office.record("A", "mortgage", "Agrobanco") }
    expect office.read_again(pending).json_at("blocked") == "null"

    _ = office.record("A", "mortgage", "Agrobanco")
    expect office.read_again(pending).text_at("blocked.error") == "too_many_entries"

    _ = office.cancel(well)
    unasked = office.read_again(pending)
    expect unasked.int_at("questions.size") == 0 and unasked.json_at("blocked") == "null"

    last = office.record("A", "mortgage", "Agrobanco")
    blocked = office.read_again(pending)
    expect blocked.text_at("blocked.error") == "too_many_entries"
    expect office.answer(pending, []).body == blocked.json_at("blocked")

    _ = office.release(last, "this_parcel")
    expect office.answer(pending, []).status() == 200
  })
}

test "a division is only asked about if its answers fit in one request" {
  set_time_limit(2m)
  with_office(office => {
    office.define("sign", definition(text, "ask", "keep_all"))
    office.register(plot("A", "500"))
    numbers = List.filled_by(500, i => i.zero_pad(40))
    pieces = numbers.map(number => plot(number, "1"))

    // An answer has to name every piece, which takes 24 KB.
    signs = List.filled_by(84, _ => office.record("A", "sign", "For sale"))
    expect refusal(office.divide("A", pieces)) == "409 too_many_questions"

    _ = office.cancel(signs[0])
    nulls = numbers.map(number => "\"{number}\":null").join(",")
    answer = "\{\"values\":\{{nulls}}}"
    pending = office.divide("A", pieces)
    extra = office.record("A", "sign", "For sale")
    expect office.read_again(pending).text_at("blocked.error") == "too_many_questions"

    _ = office.cancel(extra)
    expect office.answer(pending, List.filled(83, answer[..])).status() == 200
  })
}

test "a division isn't blocked if only its shortest answers fit in a request" {
  set_time_limit(2m)
  with_office(office => {
    office.define_usual_fields()
    office.define("sign", definition(text, "ask", "keep_all"))
    office.register(plot("A", "500"))
    numbers = List.filled_by(499, i => i.zero_pad(40)) + ["B"]
    for _ in 0..83 { _ = office.record("A", "sign", "For sale") }
    pending = office.divide("A", numbers.map(number => plot(number, "1")))

    // These would overfill the request if they went to any piece but B.
    for _ in 0..140 { _ = office.record("A", "well", "A well") }
    nulls = numbers.map(number => "\"{number}\":null").join(",")
    answer = "\{\"values\":\{{nulls}}}"
    shown = office.read_again(pending)
    answers = List.filled(83, answer[..]) + List.filled(140, `{"piece":"B"}`)
    expect office.answer(shown, answers).status() == 200
    expect shown.json_at("blocked") == "null"
  })
}
