// These tests run the real server on a simulated network, disk and clock.
import tasks
import server/access_test { Customer }
import server/request_search
import server/scenarios { Reply, TestClient, anonymous, kill, start }
import ./deeds { ana, division, eva, luis, merger, plot }
import ./office {
  Office, definition, hire, log_in, money, new_member, refusal, text, with_office, with_server,
}

test "an administrator defines a field, and it survives a crash" with scenarios {
  with_server(() => {
    admin = log_in("admin")
    value = definition(money, "by_area", "sum")
    expect anonymous().put("/fields/value", value).status() == 401
    expect admin.put("/fields/value", value).status() == 201

    kill()
    start([])
    expect admin.get("/fields").text_at("items.0.on_split") == "by_area"
    expect admin.put("/fields/value", value).status() == 200
    expect refusal(admin.put("/fields/well", definition(text, "by_area", "sum")))
      == "400 behaviors_conflict"
  })
}

test "only an administrator adds members and defines fields" with scenarios {
  with_server(() => {
    admin = log_in("admin")
    member = hire(admin, "rosa", each("registrar", "notary"))
    expect member.get("/fields").status() == 200
    expect member.put("/fields/value", definition(money, "by_area", "sum")).status() == 403
    expect member.post("/members", new_member("eve", "registrar")).status() == 403
    expect refusal(admin.post("/members", new_member("eve", "administrator"))) == "400 bad_role"
    expect refusal(admin.post("/members", new_member("rosa", "notary"))) == "409 taken"

    first = admin.get("/members?limit=1")
    second = admin.get("/members?limit=1&from={first.text_at("next")}")
    expect [first.text_at("items.0.name"), second.text_at("items.0.name")].sorted()
      == ["admin", "rosa"]
  })
}

test "a disabled member is shut out until they're enabled" with scenarios {
  with_server(() => {
    admin = log_in("admin")
    id = admin.post("/members", new_member("rosa", "registrar")).text_at("id")
    rosa = log_in("rosa")
    expect admin.post("/members/{id}/disable", "").status() == 204
    expect rosa.get("/fields").status() == 401
    expect admin.post("/members/{id}/enable", "").status() == 204
    expect log_in("rosa").get("/fields").status() == 200
  })
}

test "a member replaces the password that the administrator chose" with scenarios {
  with_server(() => {
    rosa = hire(log_in("admin"), "rosa", "registrar")
    change = `{"old_password":"rosa's long password","new_password":"only rosa knows it"}`
    expect rosa.post("/password", change).status() == 200
    expect anonymous().post("/login", `{"name":"rosa","password":"rosa's long password"}`).status()
      == 401
    expect anonymous().post("/login", `{"name":"rosa","password":"only rosa knows it"}`).status()
      == 200
  })
}

// `simulate` runs each of these many times. With `only: []`, just the order of the tasks changes.
test "when registrars race for one parcel, only one of them gets it" with scenarios {
  with_office(office => {
    for number in ["A", "Z"] { office.register(plot(number, "2")) }
    registrars = [office.registrar, hire(office.admin, "raul", "registrar"), office.registrar]
    calls: List<(Text, Text)> = [
      ("/divisions", division("A", [plot("B", "1"), plot("C", "1")])),
      ("/divisions", division("A", [plot("D", "1"), plot("E", "1")])),
      ("/mergers", merger(["A", "Z"], plot("M", "4"))),
    ]

    statuses = simulate(
      only: [],
      () => tasks.map_index(3, i => registrars[i].post(calls[i].0, calls[i].1).status()),
    )
    expect statuses.sorted() == [201, 409, 409]
  })
}

test "a mortgage that races with a division is either refused or on every piece" with scenarios {
  with_office(office => {
    office.define_usual_fields()
    office.register(plot("A", "2"))
    _ = office.record("A", "well", "North well")
    pending = office.divide("A", [plot("B", "1"), plot("C", "1")])
    statuses = simulate(only: [], () => tasks.map_index(2, i => {
      reply = if i == 0 {
        office.try_record("A", "mortgage", "Agrobanco")
      } else {
        office.answer(pending, [`{"piece":"B"}`])
      }

      reply.status()
    }))

    expect statuses == [201, 200] or statuses == [409, 200]
    for piece in ["B", "C"] {
      expect office.values(piece, "mortgage").size == if statuses[0] == 201 { 1 } else { 0 }
    }
  })
}

fn divide_once(registrar: TestClient) -> Reply {
  registrar.with_header("idempotency-key", "k")
    .post("/divisions", division("A", [plot("B", "1"), plot("C", "3")]))
}

// This tries a crash, a power loss, a full disk and a failed sync at each write in turn.
test "whatever fails, a division is saved whole or not at all, and a retry finishes it"
    with scenarios {
  with_office(office => {
    office.define_usual_fields()
    office.register(plot("A", "4"))
    _ = office.record("A", "value", "100")
    _ = office.record("A", "mortgage", "Agrobanco")
    reply = simulate(() => divide_once(office.registrar))

    is_divided = office.notary.get("/parcels/A").json_at("retired_by") != "null"
    if reply.end is :status(201) { expect is_divided }
    expect office.notary.get("/parcels").int_at("items.size") == if is_divided { 3 } else { 1 }

    expect divide_once(office.registrar).status() == 201
    expect office.notary.get("/operations").int_at("items.size") == 1
    expect office.values("B", "value") == ["25.00"] and office.values("C", "value") == ["75.00"]
    for piece in ["B", "C"] { expect office.values(piece, "mortgage") == ["Agrobanco"] }
  })
}

// The register starts with some mergers that empty answers will complete.
fn with_register(scene: fn()) {
  with_office(office => {
    office.define_usual_fields()
    office.define("address", definition(text, "ask", "ask"))
    for i in 0..6 { _ = merger_whose_question_has_gone(office, "OLD-{i}-M") }
    scene()
  })
}

// The search sends the set-up's requests again, but a parcel is only divided or joined once, and
// the search can't make up a question's id. So these leave operations that it can still complete.
fn leave_work_open(office: Office, prefix: Str) {
  // The merger and the division are withdrawn, so their numbers are free. If they're sent again,
  // the merger is completed at once, and the division waits.
  _ = office.withdraw(merger_whose_question_has_gone(office, "{prefix}-W"))
  whole = "{prefix}-D"
  office.register(plot(whole, "2"))
  _ = office.record(whole, "well", "A well")
  _ = office.withdraw(office.divide(whole, [plot("{whole}1", "1"), plot("{whole}2", "1")]))

  // This id comes from a list, so when it's sent again it's that of the next merger that's waiting.
  oldest = office.registrar.get("/operations?status=pending").text_at("items.0.id")
  expect office.registrar.post("/operations/{oldest}/answers", `{"answers":{}}`).status() == 200
}

fn merger_whose_question_has_gone(office: Office, into: Str) -> Reply {
  (one, other) = ("{into}1", "{into}2")
  for number in [one, other] { office.register(plot(number, "1")) }
  _ = office.record(one, "value", "3")
  _ = office.record(other, "mortgage", "A bank")
  address = office.record(one, "address", "Av. Sol 100")
  pending = office.merge([one, other], plot(into, "2"))
  expect pending.status() == 202 and office.cancel(address).status() == 200
  pending
}

// Sends each route a request that works, for the next two tests to start from. There's only one
// register, so a "customer" here is just some staff and the parcels that they work on.
fn set_up_customer(name: Str) -> Customer {
  admin = log_in("admin")
  registrar = hire(admin, "{name}_registrar", "registrar")
  notary = hire(admin, "{name}_notary", "notary")
  office = Office { admin, registrar, notary }
  office.define("unused_{name}", definition(money, "stated_parts", "sum"))

  office.define("gone_{name}", definition(text, "drop", "drop"))
  _ = admin.delete("/fields/gone_{name}")
  spare = admin.post("/members", new_member("{name}_spare", "notary")).text_at("id")
  for action in ["disable", "enable", "disable"] { _ = admin.post("/members/{spare}/{action}", "") }

  numbers = List.filled_by(10, i => "{name.upper_ascii()}-{i}")
  office.register(plot(numbers[0], "2"))
  _ = office.record(numbers[0], "value", "3")
  _ = office.record(numbers[0], "well", "{name}'s well")
  _ = office.cancel(office.record(numbers[0], "district", "Calca"))
  _ = office.record(numbers[0], "mortgage", "{name}'s bank")
  _ = office.release(office.record(numbers[0], "mortgage", "{name}'s old bank"), "everywhere")
  pieces = [plot(numbers[1], "1"), plot(numbers[2], "1")]
  _ = office.withdraw(office.divide(numbers[0], pieces))
  _ = office.answer(office.divide(numbers[0], pieces), ["\{\"piece\":\"{numbers[1]}\"}"])
  _ = office.merge([numbers[1], numbers[2]], plot(numbers[3], "2"))
  _ = office.divide(numbers[3], [plot(numbers[4], "1"), plot(numbers[5], "1")])
  office.register(plot(numbers[6], "2"))
  _ = office.transfer(numbers[6], "{ana}=1/4", "{luis}=1/8 {eva}=1/8")
  _ = office.transfer(numbers[6], "{ana}=1/9 {eva}=1/9", "{luis}=2/9")
  _ = office.correct(numbers[6], eva, new_id: "70.000.001")
  _ = office.correct(numbers[6], ana, new_name: "Ana Quispe Rojas")
  _ = office.correct(numbers[6], luis, "40654312", "Luis Mamani")
  halves = [7, 8].map(i => plot(numbers[i], "0.5", eva))
  _ = office.divide(numbers[4], halves, ana)
  both = plot(numbers[9], "2", luis)
  _ = office.merge([numbers[5], numbers[7], numbers[8]], both, "{ana} {eva}")
  leave_work_open(office, name.upper_ascii())

  Customer {
    people: [admin, registrar, notary],
    refused: [
      (notary, "POST PUT DELETE /* except /login /logout /password"),
      (registrar, "POST PUT DELETE /fields/* /members/*"),
      (admin, "POST /parcels/* /entries/* /divisions /mergers /operations/*"),
    ],
  }
}

test "each route refuses a stranger, and the roles that it isn't for" with scenarios {
  set_time_limit(5m)
  access_test.run(with_register, set_up_customer, [:shared("/*")])
}

// This fails if a request breaks one of the store's rules, causes a panic or gets a 500.
test "no sequence of requests breaks a rule" (seed: request_search.Seed) with scenarios {
  set_time_limit(5m)
  request_search.run(with_register, seed, set_up_customer, requests: 1_000)
}
