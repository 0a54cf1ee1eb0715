import server/scenarios
import ./deeds { Plot, ana, owner, plot, plot_of, registration }
import ./office { blame, refusal, shares, with_office }

with scenarios

test "a registrar registers a parcel once, and a notary reads it" {
  with_office(office => {
    expect office.try_register(plot("P-1", "1200.50")).status() == 201
    expect refusal(office.try_register(plot("P-1", "7"))) == "409 number_taken"

    parcel = office.notary.get("/parcels/P-1")
    expect parcel.json_at("area") == "1200.50"
    expect parcel.text_at("owners.0.share") == "1/1"
    expect parcel.text_at("created.by") == "rosa"
    expect office.notary.get("/parcels").int_at("items.size") == 1
    expect office.notary.get("/parcels/P-2").status() == 404
  })
}

test "a bad number or area is refused" {
  with_office(office => {
    for area in ["0", "-1", "1.005", "10000000000000"] {
      expect office.try_register(plot("P-1", area)).status() == 400
    }

    for number in ["", "p-1", "P/1"] {
      expect office.try_register(plot(number, "1")).status() == 400
    }
  })
}

test "the owners' shares have to make one whole" {
  with_office(office => {
    expect refusal(office.try_register(plot("P-1", "9", "1=1/3 2=1/3"))) == "400 shares_dont_add_up"
    expect refusal(office.try_register(plot("P-1", "9", "1=1/2 1=1/2"))) == "400 repeated_owner"

    whole = registration(plot("P-1", "9", "1=1/3 2=2/3"))
    expect office.notary.post("/parcels", whole).status() == 403
    expect office.admin.post("/parcels", whole).status() == 403
    expect office.registrar.post("/parcels", whole).status() == 201
  })
}

fn in_halves(one: Str, other: Str) -> Plot {
  plot_of("P-1", "9", [owner(one, "1/2"), owner(other, "1/2")])
}

test "an owner doesn't get a second share under another spelling of their id" {
  with_office(office => {
    for (one, other, code, field) in [
      ("40123456", "40123456 ", "repeated_owner", "owners"),
      ("40123456", "\u{a0}40123456", "bad_request", "owners[1].id"),
      ("40123456", "40123456\u{200b}", "bad_request", "owners[1].id"),
      ("CE-001234", "ce-001234", "repeated_owner", "owners"),
    ] {
      reply = office.try_register(in_halves(one, other))
      expect reply.status() == 400 and refusal(reply) == "400 {code}"
      expect reply.text_at("field") == field
    }

    expect office.try_register(in_halves("CE-001234", "001234")).text_at("owners.0.id")
      == "CE-001234"
  })
}

test "an id is one owner's however it's punctuated, and its leading zeros count" {
  with_office(office => {
    for (one, other) in [("40123456", "40.123.456"), ("ce-001 234", "CE001234")] {
      reply = office.try_register(in_halves(one, other))
      expect reply.status() == 400 and refusal(reply) == "400 repeated_owner"
    }

    new = each(in_halves("04012345", "4012345"), plot("P-1", "9", "40.123.456"))
    office.register(new)
    expect office.notary.get("/parcels/P-1").text_at("owners.0.id") == new.owners[0].id
  })
}

test "a search by owner finds just their parcels, in any spelling, a page at a time" {
  with_office(office => {
    for (number, owners) in [("A", "ce-1=2/4 9=1/2"), ("B", "ce-10"), ("C", "9=2/3 C.E.1=1/3")] {
      office.register(plot(number, "1", owners))
    }

    expect office.holdings_of("CE 1") == "A=2/4 C=1/3"
    first = office.admin.get("/parcels?owner=ce1&limit=1")
    second = office.registrar.get("/parcels?owner=ce1&limit=1&from={first.text_at("next")}")
    expect shares(first, "items", "number") == "A=2/4"
    expect second.body
      == `{"items":[{"number":"C","area":1.00,"is_current":true,"share":"1/3"}],"next":null}`
    expect not office.notary.get("/parcels?from=").contains("share")

    for id in ["ce", "0ce1", "1".repeat(30_000)] { expect office.holdings_of(id) == "" }
  })
}

test "a search for a malformed id doesn't say that its owner has nothing" {
  with_office(office => {
    office.register(plot("A", "300"))
    for id in ["{ana}\u{200b}", "{ana}\n", "40,123,456", "", "ce/1", "Ñ", " ", "-", "\u{0}"] {
      reply = office.notary.get("/parcels?owner={id.percent_encode()}")
      expect reply.status() == 400 and blame(reply) == "400 bad_request owner"
    }

    expect office.holdings_of("40.123.456") == "A=1/1" and office.holdings_of("99") == ""
  })
}

test "whatever is pasted into an id, only a well-formed one is said to own nothing" (
  pasted: [Char; 20],
  at: u8,
) {
  set_time_limit(2m)
  with_office(office => {
    office.register(plot("A", "300"))
    for stray in pasted {
      var id = Text(ana)
      id.insert(at % (id.size + 1), "{stray}")
      reply = office.notary.get("/parcels?owner={id.percent_encode()}")
      match stray {
        ' ' | '.' | '-' => expect shares(reply, "items", "number") == "A=1/1"
        'A'..='Z' | 'a'..='z' | '0'..='9' => expect reply.int_at("items.size") == 0
        else => expect reply.status() == 400 and blame(reply) == "400 bad_request owner"
      }
    }
  })
}
